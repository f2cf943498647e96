// Tests the optimized library from C++, where the vector code and real threads run.
#include <algorithm>
#include <atomic>
#include <climits>
#include <cstdio>
#include <cstdlib>
#include <cstring>
#include <optional>
#include <random>
#include <set>
#include <thread>
#include <utility>
#include <vector>

#include "greenscreen.hpp"
#include "scene.hpp"

using namespace greenscreen;

#define EXPECT(condition) \
  ((condition) ? void() : (std::printf("line %d: failed: %s\n", __LINE__, #condition), std::exit(1)))

static bool operator==(Pixel a, Pixel b) { return std::memcmp(&a, &b, sizeof a) == 0; }
static bool operator==(Area a, Area b) { return std::memcmp(&a, &b, sizeof a) == 0; }

namespace {

constexpr Pixel wall{40, 180, 60, 255}, gray_floor{120, 120, 120, 255};
constexpr Pixel transparent{0, 0, 0, 0};
constexpr Pixel mint{180, 215, 185, 255}, red{200, 40, 60, 255};

// How many blocks of memory the library holds.
std::atomic<int> blocks_held;

constexpr greenscreen_Allocator counting_allocator{
    .allocate = [](size_t size) { blocks_held++; return std::malloc(size); },
    .allocate_zeros = [](size_t size) { blocks_held++; return std::calloc(size, 1); },
    .resize = [](void *block, size_t size) { return std::realloc(block, size); },
    .release = [](void *block) { blocks_held--; std::free(block); },
};

int distance(Pixel a, Pixel b) {
  return std::max({std::abs(a.red - b.red), std::abs(a.green - b.green), std::abs(a.blue - b.blue)});
}

Pixel opaque(Pixel color) { return {color.red, color.green, color.blue, 255}; }

// The two buffers that keying writes to.
struct Output {
  std::vector<Pixel> frame;
  std::vector<uint8_t> similar;

  bool operator==(const Output &) const = default;
};

// `at` is a pixel's position in a frame, and `byte` is its position in a mask.
struct Place { int x, y, at, byte; };

// Some rows of a frame, and their part of each buffer.
struct Strip {
  int top, rows;
  std::span<Pixel> frame;
  std::span<const uint8_t> mask;
  std::span<uint8_t> similar;
};

// A noisy plate, and a frame that mixes its colors, colors near them and any colors at all. If there are
// swatches, every fifth pixel has the color of one.
struct Confetti {
  Confetti(int width, int height, int stride, std::span<const Swatch> swatches = {})
      : width(width), height(height), stride(stride), plate(size_t(stride) * height), frame(plate.size()),
        mask(size_t(width) * height) {
    std::mt19937 rng(width);
    auto near = [&](int level, int spread) {
      return uint8_t(std::clamp(level + int(rng() % (2 * spread + 1)) - spread, 0, 255));
    };
    for (size_t at = 0; at < plate.size(); at++) {
      int light = 20 + 220 * int(at % stride) / stride;
      Pixel color = plate[at] = {near(light / 4, 3), near(light, 3), near(light / 3, 3), 255};
      int spread = rng() % 3 == 0 ? 255 : rng() % 30;
      frame[at] = {near(color.red, spread), near(color.green, spread), near(color.blue, spread),
                   uint8_t(rng())};
      if (at % 5 == 0 && !swatches.empty()) frame[at] = swatches[at % swatches.size()].color;
    }
    for (uint8_t &byte : mask) byte = rng() % 4 == 0 ? uint8_t(rng()) : 0;
  }

  Keyer keyer() const { return Keyer(plate, width, height, stride); }

  // A copy of the frame to key. Its marks start as `stale`, to show any that aren't written.
  Output unkeyed(uint8_t stale) const { return {frame, std::vector<uint8_t>(mask.size(), stale)}; }

  // Calls `check` with the Place of each pixel, and expects the padding to be as it was.
  void check_each_pixel(const Output &keyed, auto check) const {
    for (int at = 0; at < stride * height; at++) {
      int x = at % stride, y = at / stride;
      if (x < width) {
        check(Place{x, y, at, y * width + x});
      } else {
        EXPECT(keyed.frame[at] == frame[at]);
      }
    }
  }

  // Cuts the buffers into strips, from the top down. The last one may have fewer rows.
  std::vector<Strip> strips_of(Output &output, int strip_rows) const {
    std::vector<Strip> strips;
    for (int top = 0; top < height; top += strip_rows) {
      int rows = std::min(strip_rows, height - top);
      strips.push_back({top, rows, std::span(output.frame).subspan(top * stride, rows * stride),
                        std::span(mask).subspan(top * width, rows * width),
                        std::span(output.similar).subspan(top * width, rows * width)});
    }
    return strips;
  }

  int width, height, stride;
  std::vector<Pixel> plate, frame;
  std::vector<uint8_t> mask;
};

bool agree_at(Place place, const Output &a, const Output &b) {
  return a.frame[place.at] == b.frame[place.at] && a.similar[place.byte] == b.similar[place.byte];
}

// Deals the strips out to four threads, which key them at the same time, and waits for them.
void key_on_threads(const std::vector<Strip> &strips, auto key) {
  const size_t threads = 4;
  std::vector<std::jthread> workers;
  for (size_t first = 0; first < threads; first++) {
    workers.emplace_back([&, first] {
      for (size_t at = first; at < strips.size(); at += threads) key(strips[at]);
    });
  }
}

// As many swatches as are allowed.
std::vector<Swatch> swatches_over(Area area) {
  std::vector<Swatch> swatches;
  for (Pixel color : {mint, red, Pixel{0, 0, 0, 0}, Pixel{255, 255, 255, 0}, Pixel{107, 142, 35, 0},
                      Pixel{136, 96, 60, 0}, Pixel{30, 60, 200, 0}, Pixel{224, 172, 140, 0}}) {
    swatches.push_back({color, area});
  }
  return swatches;
}

// The same, each in a rectangle of its own, which may reach outside the frame.
std::vector<Swatch> scattered_swatches(int width, int height) {
  std::mt19937 rng(width);
  std::vector<Swatch> swatches = swatches_over({});
  for (Swatch &swatch : swatches) {
    swatch.area = {int(rng() % width) - width / 4, int(rng() % height) - height / 4,
                   int(rng() % width) + 1, int(rng() % height) + 1};
  }
  return swatches;
}

bool has(Area area, int x, int y) {
  return area.left <= x && x < area.left + area.width && area.top <= y && y < area.top + area.height;
}

void test_the_rules_hold(int width, int height, int stride) {
  const Confetti shot(width, height, stride);
  const Keyer keyer = shot.keyer();
  Output keyed = shot.unkeyed(1);
  std::vector<Pixel> empty_set = shot.plate;
  keyer.key_strip(0, height, empty_set, stride, std::vector<uint8_t>(shot.mask.size()), keyed.similar);
  keyer.key_strip(0, height, keyed.frame, stride, shot.mask, keyed.similar);

  shot.check_each_pixel(keyed, [&](Place place) {
    Pixel seen = shot.frame[place.at], out = keyed.frame[place.at];
    if (shot.mask[place.byte] != 0) {
      EXPECT(out == opaque(seen) && keyed.similar[place.byte] == 0);
    } else {
      EXPECT(out.green <= seen.green && out.green <= std::max(out.red, out.blue));
      EXPECT(empty_set[place.at] == transparent);
      if (distance(seen, shot.plate[place.at]) <= default_settings().tolerance) {
        EXPECT(out == transparent && keyed.similar[place.byte] == 0);
      }
    }
  });
}

void test_the_rules_hold_with_swatches(int width, int height, int stride) {
  const std::vector<Swatch> swatches = scattered_swatches(width, height);
  const Confetti shot(width, height, stride, swatches);
  const Keyer keyer = shot.keyer();
  Output keyed = shot.unkeyed(1), plain = keyed;
  keyer.key_frame_with_swatches(keyed.frame, stride, shot.mask, keyed.similar, swatches);
  keyer.key_frame(plain.frame, stride, shot.mask, plain.similar);

  shot.check_each_pixel(keyed, [&](Place place) {
    Pixel seen = shot.frame[place.at], out = keyed.frame[place.at];
    int from_plate = distance(seen, shot.plate[place.at]);
    auto is_over_it = [&](Swatch swatch) { return has(swatch.area, place.x, place.y); };
    if (shot.mask[place.byte] != 0 || from_plate <= 17 || std::ranges::none_of(swatches, is_over_it)) {
      EXPECT(agree_at(place, keyed, plain));
    } else {
      EXPECT(out.green <= seen.green && std::max({out.red, out.green, out.blue}) <= out.alpha);
      EXPECT(out.alpha == 0 || out.alpha == 255 || keyed.similar[place.byte] == 255);

      // The mean is within 10 levels of the plate's pixel, so this stands out from both. No swatch is
      // too green for this wall.
      if (place.at % 5 == 0 && is_over_it(swatches[place.at % 8]) && from_plate > 27) {
        EXPECT(out == opaque(seen) && keyed.similar[place.byte] == 0);
      }
    }
  });
}

void test_the_rules_hold_in_a_window(int width, int height, int stride, Area window) {
  const std::vector<Swatch> swatches = scattered_swatches(width, height);
  const Confetti shot(width, height, stride, swatches);
  const Keyer keyer = shot.keyer();
  Output keyed = shot.unkeyed(255), plain = keyed;
  auto areas = keyer.key_frame_in_window(keyed.frame, stride, shot.mask, keyed.similar, window, swatches);
  keyer.key_frame_with_swatches(plain.frame, stride, shot.mask, plain.similar, swatches);
  EXPECT(areas == keyer.find_areas(keyed.similar));

  shot.check_each_pixel(keyed, [&](Place place) {
    if (has(window, place.x, place.y)) {
      EXPECT(agree_at(place, keyed, plain));
    } else {
      Pixel expected = shot.mask[place.byte] != 0 ? opaque(shot.frame[place.at]) : transparent;
      EXPECT(keyed.frame[place.at] == expected && keyed.similar[place.byte] == 0);
    }
  });
}

void test_threads_keying_strips_give_the_whole_frames_bytes() {
  const Confetti shot(1917, 1080, 1920);
  const Keyer keyer = shot.keyer();
  Output whole = shot.unkeyed(1), in_strips = shot.unkeyed(2);
  std::vector<Area> areas = keyer.key_frame(whole.frame, shot.stride, shot.mask, whole.similar);

  key_on_threads(shot.strips_of(in_strips, 7), [&](Strip strip) {
    keyer.key_strip(strip.top, strip.rows, strip.frame, shot.stride, strip.mask, strip.similar);
  });
  EXPECT(in_strips == whole);
  EXPECT(!areas.empty() && keyer.find_areas(in_strips.similar) == areas);
}

// The threads share one keyer, and each keys a frame of its own with other swatches.
void test_threads_may_each_have_their_own_swatches() {
  const Confetti shot(1917, 270, 1920);
  const Keyer keyer = shot.keyer();
  std::vector<std::jthread> workers;
  for (int count : {1, 2, 5, max_swatches}) {
    std::vector<Swatch> swatches = scattered_swatches(shot.width, shot.height);
    swatches.resize(count);
    Output whole = shot.unkeyed(1);
    keyer.key_frame_with_swatches(whole.frame, shot.stride, shot.mask, whole.similar, swatches);
    std::ranges::reverse(swatches);

    workers.emplace_back([&, swatches, whole] {
      for (int round = 0; round < 10; round++) {
        Output in_strips = shot.unkeyed(2);
        std::vector<Strip> strips = shot.strips_of(in_strips, 9);
        std::ranges::reverse(strips);
        for (Strip strip : strips) {
          keyer.key_strip_with_swatches(strip.top, strip.rows, strip.frame, shot.stride, strip.mask,
                                        strip.similar, swatches);
        }
        EXPECT(in_strips == whole);
      }
    });
  }
}

// The threads share one keyer and one frame, whose window moves each time.
void test_threads_keying_strips_in_a_window_give_the_whole_frames_bytes() {
  const Confetti shot(1917, 270, 1920);
  const Keyer keyer = shot.keyer();
  const std::vector<Swatch> swatches = scattered_swatches(shot.width, shot.height);
  for (int round = 0; round < 20; round++) {
    const Area window{round * 131 - 500, round * 17 - 50, 1001, 100};
    Output whole = shot.unkeyed(1), in_strips = shot.unkeyed(2);
    keyer.key_frame_in_window(whole.frame, shot.stride, shot.mask, whole.similar, window, swatches);

    key_on_threads(shot.strips_of(in_strips, 9), [&](Strip strip) {
      keyer.key_strip_in_window(strip.top, strip.rows, strip.frame, shot.stride, strip.mask, strip.similar,
                                window, swatches);
    });
    EXPECT(in_strips == whole);
  }
}

// A frame that's one pixel wide is too narrow for the vector code, so it checks a wide one.
void test_vector_code_agrees_with_scalar_code(Settings settings, std::span<const Swatch> swatches) {
  const int size = 1 << 20;
  Confetti shot(size, 1, size);
  std::vector<Pixel> row = shot.frame, column = shot.frame;
  std::vector<uint8_t> row_similar(size), column_similar(size);
  Keyer(shot.plate, size, 1, size, settings)
      .key_strip_with_swatches(0, 1, row, size, shot.mask, row_similar, swatches);
  Keyer(shot.plate, 1, size, 1, settings)
      .key_strip_with_swatches(0, size, column, 1, shot.mask, column_similar, swatches);
  EXPECT(row == column && row_similar == column_similar);
}

void test_the_demos_scene() {
  using scene::height, scene::width;
  const std::vector<Pixel> seen = scene::film(scene::dressed_set, 2);
  std::vector<Pixel> frame = seen;
  std::vector<uint8_t> similar(frame.size());
  Keyer keyer(scene::film(scene::empty_set, 1), width, height, width);
  std::vector<Area> areas = keyer.key_frame(frame, width, scene::protection_mask(), similar);

  for (int y = 0; y < height; y++) {
    for (int x = 0; x < width; x++) {
      Pixel out = frame[y * width + x];
      if (y < 330 || y > 810) EXPECT(out == transparent);  // The wall, its seam and the floor.
      if (scene::shirt_depth(x, y, scene::white_shirt) > 10) EXPECT(out.alpha == 255);
      if (scene::shirt_depth(x, y, scene::red_shirt) > 1) EXPECT(out == seen[y * width + x]);
    }
  }

  // The middle of the goblet was drawn 22% opaque, which is 56 of 255.
  EXPECT(std::abs(frame[470 * width + scene::goblet].alpha - 56) <= 8);

  auto is_reported = [&](int x, int y) {
    return std::ranges::any_of(areas, [&](Area area) { return has(area, x, y); });
  };
  EXPECT(is_reported(scene::bare_shirt, 550) && !is_reported(scene::protected_shirt, 550));
  EXPECT(!is_reported(scene::white_shirt, 550) && !is_reported(scene::red_shirt, 550));
}

void test_the_demos_swatches() {
  using scene::height, scene::width;
  std::vector<Pixel> frame = scene::film(scene::paired_set, 3);
  std::vector<uint8_t> mask(frame.size()), similar(frame.size());
  Keyer keyer(scene::film(scene::empty_set, 1), width, height, width);
  std::vector<Area> areas = keyer.key_frame_with_swatches(frame, width, mask, similar, scene::swatches());
  EXPECT(areas.size() == 1 && has(areas[0], scene::bare_mint, 550));

  for (int y = 0; y < height; y++) {
    for (int x = 0; x < width; x++) {
      Pixel out = frame[y * width + x];
      int tint = out.green - std::max(out.red, out.blue);
      auto depth = [&](int center) { return scene::shirt_depth(x, y, center); };
      if (depth(scene::bare_mint) > 2) EXPECT(out.alpha < 255 && tint <= 0);
      if (depth(scene::swatched_mint) > 30) EXPECT(out.alpha == 255 && tint >= 20);
      if (depth(scene::swatched_red) > 10) EXPECT(out.alpha == 255);

      // A red shirt's outline is half wall. With no swatch, it's an olive ring that's mostly solid.
      if (std::abs(depth(scene::bare_red)) < 0.1) EXPECT(out.alpha > 170 && out.green > out.red / 2);
      if (std::abs(depth(scene::swatched_red)) < 0.1) EXPECT(out.alpha < 140 && out.green < out.red / 3);
    }
  }
}

void test_an_area_may_fill_an_8k_frame() {
  const int width = 7680, height = 4320;
  std::vector<Pixel> frame(size_t(width) * height, wall);
  std::vector<uint8_t> mask(frame.size()), similar(frame.size());
  Keyer keyer(frame, width, height, width);
  std::fill(frame.begin(), frame.end(), Pixel{30, 130, 50, 255});
  EXPECT((keyer.key_frame(frame, width, mask, similar) == std::vector<Area>{{0, 0, width, height}}));
}

void test_eight_swatches_may_fill_an_8k_frame() {
  const int width = 7680, height = 4320;
  std::vector<Pixel> frame(size_t(width) * height, wall);
  std::vector<uint8_t> mask(frame.size()), similar(frame.size());
  Keyer keyer(frame, width, height, width);
  std::ranges::fill(frame, mint);
  std::vector<Swatch> swatches = swatches_over({-1, -1, INT_MAX, INT_MAX});
  EXPECT(keyer.key_frame_with_swatches(frame, width, mask, similar, swatches).empty());
  EXPECT(std::ranges::all_of(frame, [](Pixel out) { return out == mint; }));
}

void test_the_settings_reach_the_library() {
  auto keyed_with = [](Settings settings) {
    std::vector<Pixel> frame{{100, 132, 100, 255}};  // This has 68/255 of the wall.
    std::vector<uint8_t> mask(1), similar(1);
    Keyer({&wall, 1}, 1, 1, 1, settings).key_frame(frame, 1, mask, similar);
    return std::pair<int, int>(frame[0].alpha, similar[0]);
  };
  Settings defaults = default_settings();
  EXPECT(defaults.tolerance == 10 && defaults.spill_share == 32 && defaults.similar_share == 33);
  EXPECT(keyed_with(defaults) == std::pair(187, 255));
  EXPECT(keyed_with({.tolerance = 10, .spill_share = 32, .similar_share = 85}) == std::pair(187, 0));
  EXPECT(keyed_with({.tolerance = 60, .spill_share = 32, .similar_share = 85}) == std::pair(0, 0));
  EXPECT(keyed_with({.tolerance = 10, .spill_share = 68, .similar_share = 85}) == std::pair(255, 0));
  EXPECT(keyed_with({.tolerance = 10, .spill_share = 32, .similar_share = 68}) == std::pair(187, 255));
}

// Each thread keys its own frames with a copy of one keyer. The original and its plate are gone.
void test_copies_of_a_keyer_report_every_area() {
  const int width = 640, height = 480;
  std::vector<Pixel> seen(width * height, wall);
  std::vector<Area> squares;
  for (int top = 0; top < height; top += 16) {
    for (int left = 0; left < width; left += 16) {
      squares.push_back({left, top, 8, 8});
      for (int y = top; y < top + 8; y++) std::fill_n(&seen[y * width + left], 8, Pixel{30, 130, 50, 255});
    }
  }

  std::vector<Keyer> copies(4, Keyer(std::vector<Pixel>(seen.size(), wall), width, height, width));
  std::vector<std::jthread> workers;
  for (const Keyer &keyer : copies) {
    workers.emplace_back([&] {
      std::vector<uint8_t> mask(seen.size()), similar(seen.size());
      for (int round = 0; round < 20; round++) {
        std::vector<Pixel> frame = seen;
        EXPECT(keyer.key_frame(frame, width, mask, similar) == squares);
      }
    });
  }
}

// What a call throws, if anything. An error of another type ends the tests.
template <typename Error>
std::optional<Error> thrown_by(auto call) {
  try {
    call();
  } catch (const Error &error) {
    return error;
  }
  return std::nullopt;
}

bool throws_invalid_argument(auto call) { return thrown_by<std::invalid_argument>(call).has_value(); }

bool is_refused(greenscreen_Problem problem, const char *words, auto call) {
  std::optional<Refused> refusal = thrown_by<Refused>(call);
  return refusal && refusal->problem == problem && std::strstr(refusal->what(), words) != nullptr;
}

void test_wrong_sizes_are_refused() {
  std::vector<Pixel> frame(6, wall);
  std::vector<uint8_t> mask(6), similar(6);
  EXPECT(is_refused(greenscreen_Problem_empty_plate, "at least 1", [&] { Keyer({}, 0, 0, 0); }));
  EXPECT(is_refused(greenscreen_Problem_wrong_plate_size, "plate's buffer", [&] { Keyer(frame, 3, 3, 3); }));

  Keyer keyer(frame, 3, 2, 3);
  EXPECT(is_refused(greenscreen_Problem_strip_outside_frame, "strip's rows",
                    [&] { keyer.key_strip(-1, 2, frame, 3, mask, similar); }));
  EXPECT(is_refused(greenscreen_Problem_wrong_mask_size, "protection mask",
                    [&] { keyer.key_strip(0, 2, frame, 3, {}, similar); }));
  EXPECT(is_refused(greenscreen_Problem_short_stride, "stride is less",
                    [&] { keyer.key_frame(frame, -3, mask, similar); }));
  EXPECT(is_refused(greenscreen_Problem_wrong_frame_size, "frame's buffer",
                    [&] { keyer.key_frame(frame, INT_MAX, mask, similar); }));
  EXPECT(is_refused(greenscreen_Problem_wrong_similar_size, "similar pixels", [&] { keyer.find_areas({}); }));
  keyer.key_strip(2, 0, {}, 3, {}, {});  // An empty strip is fine, even with null buffers.
  EXPECT(frame == std::vector<Pixel>(6, wall));
}

void test_bad_swatches_are_refused() {
  std::vector<Pixel> frame(6, wall);
  std::vector<uint8_t> mask(6), similar(6, 9);
  Keyer keyer(frame, 3, 2, 3);
  auto are_refused = [&](greenscreen_Problem problem, const char *words, std::vector<Swatch> swatches) {
    return is_refused(problem, words, [&] { keyer.key_frame_with_swatches(frame, 3, mask, similar, swatches); }) &&
           is_refused(problem, words, [&] { keyer.key_strip_with_swatches(0, 2, frame, 3, mask, similar, swatches); });
  };
  EXPECT(are_refused(greenscreen_Problem_too_many_swatches, "more than 8", {9, {mint, {0, 0, 3, 2}}}));
  EXPECT(are_refused(greenscreen_Problem_empty_swatch, "swatch's width", {{mint, {0, 0, 0, 2}}}));
  EXPECT(are_refused(greenscreen_Problem_empty_swatch, "swatch's width", {{mint, {0, 0, 3, -1}}}));
  EXPECT(frame == std::vector<Pixel>(6, wall) && similar == std::vector<uint8_t>(6, 9));
}

void test_a_bad_call_with_a_window_is_refused() {
  std::vector<Pixel> frame(6, wall);
  std::vector<uint8_t> mask(6), similar(6, 9);
  Keyer keyer(frame, 3, 2, 3);
  auto are_refused = [&](greenscreen_Problem problem, const char *words, Area window, std::vector<Swatch> swatches) {
    return is_refused(problem, words, [&] { keyer.key_frame_in_window(frame, 3, mask, similar, window, swatches); }) &&
           is_refused(problem, words, [&] { keyer.key_strip_in_window(0, 2, frame, 3, mask, similar, window, swatches); }) &&
           is_refused(problem, words, [&] { keyer.key_strip_in_window(0, 0, {}, 3, {}, {}, window, swatches); });
  };
  EXPECT(are_refused(greenscreen_Problem_empty_window, "window's width", {0, 0, 0, 2}, {}));
  EXPECT(are_refused(greenscreen_Problem_empty_window, "window's width", {0, 0, 3, -1}, {}));
  EXPECT(are_refused(greenscreen_Problem_too_many_swatches, "more than 8", {0, 0, 3, 2}, {9, {mint, {0, 0, 3, 2}}}));

  EXPECT(throws_invalid_argument([&] { keyer.key_frame_in_window(frame, 3, similar, similar, {0, 0, 3, 2}); }));
  EXPECT(throws_invalid_argument([&] { keyer.key_strip_in_window(0, 2, frame, 3, similar, similar, {0, 0, 3, 2}); }));
  EXPECT(frame == std::vector<Pixel>(6, wall) && similar == std::vector<uint8_t>(6, 9));
}

Keyer keyer_of_32_by_32(Pixel set) { return Keyer(std::vector<Pixel>(32 * 32, set), 32, 32, 32); }

// Makes every call on a keyer of 32 by 32, whose set has to be the wall.
void expect_every_call_to_work(const Keyer &keyer) {
  const Pixel faded{170, 170, 170, 193};
  const Area whole{0, 0, 32, 32}, top_half{0, 0, 32, 16};
  const std::vector<Swatch> swatches{{mint, whole}};
  const std::vector<uint8_t> mask(32 * 32);
  std::vector<Pixel> frame(mask.size(), mint);
  std::vector<uint8_t> similar(mask.size(), 9);

  // Checks the colors of the frame's two halves, and fills it with mint for the next call.
  auto became = [&](Pixel upper, Pixel lower) {
    for (size_t at = 0; at < frame.size(); at++) {
      Pixel expected = at < frame.size() / 2 ? upper : lower;
      if (std::exchange(frame[at], mint) != expected) return false;
      if (std::exchange(similar[at], 9) != (expected == faded ? 255 : 0)) return false;
    }
    return true;
  };
  EXPECT(keyer.key_frame(frame, 32, mask, similar) == std::vector{whole} && became(faded, faded));
  EXPECT(keyer.key_frame_with_swatches(frame, 32, mask, similar, swatches).empty() && became(mint, mint));
  EXPECT(keyer.key_frame_in_window(frame, 32, mask, similar, top_half) == std::vector{top_half} &&
         became(faded, transparent));

  keyer.key_strip(0, 32, frame, 32, mask, similar);
  EXPECT(keyer.find_areas(similar) == std::vector{whole} && became(faded, faded));
  keyer.key_strip_with_swatches(0, 32, frame, 32, mask, similar, swatches);
  EXPECT(became(mint, mint));
  keyer.key_strip_in_window(0, 32, frame, 32, mask, similar, top_half, swatches);
  EXPECT(became(mint, transparent));

  EXPECT(is_refused(greenscreen_Problem_short_stride, "stride is less",
                    [&] { keyer.key_frame(frame, 31, mask, similar); }));
  EXPECT(is_refused(greenscreen_Problem_strip_outside_frame, "strip's rows",
                    [&] { keyer.key_strip(1, 32, frame, 32, mask, similar); }));
  EXPECT(is_refused(greenscreen_Problem_wrong_similar_size, "similar pixels", [&] { keyer.find_areas({}); }));
}

void test_a_keyer_works_after_it_is_moved() {
  Keyer a = keyer_of_32_by_32(wall);
  std::optional<Keyer> b(std::move(a));
  expect_every_call_to_work(*b);
  expect_every_call_to_work(a);

  std::optional<Keyer> c(keyer_of_32_by_32(gray_floor));
  *c = std::move(a);
  b.reset();
  expect_every_call_to_work(*c);
  expect_every_call_to_work(a);

  c.reset();
  expect_every_call_to_work(a);

  Keyer &also_a = a;  // Compilers warn of `a = std::move(a)`.
  a = std::move(also_a);
  expect_every_call_to_work(a);
}

// Each way to copy, move, assign, swap or drop an item. `from` and `to` may be the same.
constexpr int ways_to_pass_around = 9;

template <typename Item>
void pass_around(std::vector<Item> &items, int way, int from, int to) {
  switch (way) {
    case 0: items.push_back(Item(items[from])); break;
    case 1: items.push_back(Item(std::move(items[from]))); break;
    case 2: items[to] = items[from]; break;
    case 3: items[to] = std::move(items[from]); break;
    case 4: std::ranges::swap(items[to], items[from]); break;
    case 5: items.insert(items.begin() + to, Item(std::move(items[from]))); break;
    case 6: [](Item) {}(std::move(items[from])); break;  // The new one is gone at once.
    case 7: items.erase(items.begin() + from); break;
    case 8: items.erase(items.begin() + from, items.end()); break;
  }
}

// Keyers have to be passed around just as the colors of their sets are, which a move leaves alone.
void test_keyers_may_be_passed_around_in_any_way(unsigned seed) {
  std::mt19937 rng(seed);
  Settings exact = default_settings();
  exact.tolerance = 0;
  auto keyer_for = [&](Pixel set) { return Keyer({&set, 1}, 1, 1, 1, exact); };
  std::vector<Pixel> sets{wall};
  std::vector<Keyer> keyers{keyer_for(wall)};
  const int blocks_per_model = blocks_held;
  EXPECT(blocks_per_model > 0);

  for (uint8_t step = 0; step < 100; step++) {
    if (sets.empty() || rng() % 4 == 0) {
      sets.push_back({step, step, step, 255});
      keyers.push_back(keyer_for(sets.back()));
    } else {
      int way = rng() % ways_to_pass_around, from = rng() % sets.size(), to = rng() % sets.size();
      pass_around(sets, way, from, to);
      pass_around(keyers, way, from, to);
    }

    // With no tolerance, only a keyer's own set vanishes.
    std::set<int> models;
    for (size_t at = 0; at < sets.size(); at++) {
      Pixel seen = sets[at];
      uint8_t mask = 0, similar = 9;
      keyers[at].key_frame({&seen, 1}, 1, {&mask, 1}, {&similar, 1});
      EXPECT(seen == transparent && similar == 0);
      models.insert(sets[at].green);
    }

    // Each model is held once, and only while some keyer has it.
    EXPECT(blocks_held == int(models.size()) * blocks_per_model);
  }
}

// The swatch's own bytes serve as each of the other buffers in turn. Only the mask is never written.
void test_a_swatch_in_a_written_buffer_throws() {
  Swatch swatch{mint, {0, 0, 1, 1}};
  Pixel seen = mint;
  uint8_t mask = 0, similar = 0;
  Keyer keyer({&wall, 1}, 1, 1, 1);
  auto throws = [&](Pixel *frame, uint8_t *protection, uint8_t *mark) {
    return throws_invalid_argument(
        [&] { keyer.key_frame_with_swatches({frame, 1}, 1, {protection, 1}, {mark, 1}, {&swatch, 1}); });
  };
  EXPECT(throws(&swatch.color, &mask, &similar) && throws(&seen, &mask, &swatch.color.red));
  EXPECT(!throws(&seen, &swatch.color.red, &similar));
}

// Tries each place for the two masks in one block of memory, which has the frame in its middle.
void test_overlapping_buffers_throw(bool is_strip) {
  Keyer keyer(std::vector<Pixel>(6, wall), 3, 2, 3);
  const int frame_at = 12, frame_bytes = 24, last_at = 42;
  for (int mask_at = 0; mask_at <= last_at; mask_at++) {
    for (int similar_at = 0; similar_at <= last_at; similar_at++) {
      std::vector<Pixel> block(12, transparent);
      std::span<Pixel> frame = std::span(block).subspan(frame_at / sizeof(Pixel), 6);
      std::ranges::fill(frame, wall);
      const std::vector<Pixel> before = block;
      uint8_t *bytes = reinterpret_cast<uint8_t *>(block.data());
      std::span<uint8_t> mask(bytes + mask_at, 6), similar(bytes + similar_at, 6);

      bool has_thrown = throws_invalid_argument([&] {
        if (is_strip) {
          keyer.key_strip(0, 2, frame, 3, mask, similar);
        } else {
          keyer.key_frame(frame, 3, mask, similar);
        }
      });

      auto is_in_frame = [&](int at) { return frame_at - 6 < at && at < frame_at + frame_bytes; };
      EXPECT(has_thrown ==
             (is_in_frame(mask_at) || is_in_frame(similar_at) || std::abs(mask_at - similar_at) < 6));
      EXPECT(block == (has_thrown ? before : std::vector<Pixel>(12, transparent)));
    }
  }
}

}  // namespace

int main() {
  greenscreen_use_allocator(&counting_allocator);
  for (int width = 1; width <= 70; width++) test_the_rules_hold(width, 5, width + width % 3);
  test_the_rules_hold(3840, 2160, 3840);
  for (int width = 1; width <= 600; width++) test_the_rules_hold_with_swatches(width, 5, width + width % 3);
  test_the_rules_hold_with_swatches(1920, 1080, 1920);
  for (int width = 1; width <= 600; width++) {
    test_the_rules_hold_in_a_window(width, 5, width + width % 3, {width % 71 - 5, 1, width * 3 / 4 + 1, 3});
  }
  test_the_rules_hold_in_a_window(64, 64, 70, {INT_MIN, INT_MIN, INT_MAX, INT_MAX});
  test_the_rules_hold_in_a_window(64, 64, 70, {-8, -8, INT_MAX, INT_MAX});
  test_the_rules_hold_in_a_window(7680, 4320, 7680, {301, 203, 7001, 4001});
  test_threads_keying_strips_give_the_whole_frames_bytes();
  test_threads_keying_strips_in_a_window_give_the_whole_frames_bytes();
  test_threads_may_each_have_their_own_swatches();
  for (Settings settings : {default_settings(), Settings{0, 0, 0}, Settings{3, 200, 255}}) {
    test_vector_code_agrees_with_scalar_code(settings, {});
    test_vector_code_agrees_with_scalar_code(settings, swatches_over({0, 0, INT_MAX, INT_MAX}));
  }
  test_the_demos_scene();
  test_the_demos_swatches();
  test_an_area_may_fill_an_8k_frame();
  test_eight_swatches_may_fill_an_8k_frame();
  test_the_settings_reach_the_library();
  test_copies_of_a_keyer_report_every_area();
  test_wrong_sizes_are_refused();
  test_bad_swatches_are_refused();
  test_a_bad_call_with_a_window_is_refused();
  for (unsigned seed = 0; seed < 1000; seed++) test_keyers_may_be_passed_around_in_any_way(seed);
  test_a_keyer_works_after_it_is_moved();
  test_a_swatch_in_a_written_buffer_throws();
  for (bool is_strip : {false, true}) test_overlapping_buffers_throw(is_strip);
  EXPECT(blocks_held == 0);  // None of the tests leaked.
  std::puts("The C++ tests passed.");
}
