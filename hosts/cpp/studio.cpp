// A small stand-in for the studio's program. It keys two frames, the second with swatches, and prints
// the areas that were too similar. It saves a picture with each camera frame above its composite.
#include <chrono>
#include <cstdio>
#include <fstream>

#include "greenscreen.hpp"
#include "scene.hpp"

using greenscreen::Pixel;
using scene::height, scene::width;
using Clock = std::chrono::steady_clock;

// The keyed color is premultiplied, so it's added to what shows of the background.
static Pixel over(Pixel keyed, Pixel background) {
  auto blend = [&](int front, int back) { return uint8_t(front + (back * (255 - keyed.alpha) + 127) / 255); };
  return {blend(keyed.red, background.red), blend(keyed.green, background.green),
          blend(keyed.blue, background.blue), 255};
}

static Pixel striped_background(int x, int y) {
  int stripe = (x + y) / 60 % 2 * 25;
  return {uint8_t(50 + y / 8 + stripe), uint8_t(45 + stripe), uint8_t(120 + stripe), 255};
}

static void write_pixels(std::ofstream &file, const std::vector<Pixel> &pixels) {
  for (Pixel pixel : pixels) file.put(pixel.red).put(pixel.green).put(pixel.blue);
}

static double milliseconds_since(Clock::time_point start) {
  return std::chrono::duration<double, std::milli>(Clock::now() - start).count();
}

// Keys one frame, and adds it to the picture before and after.
static void show(std::ofstream &file, const greenscreen::Keyer &keyer, std::vector<Pixel> frame,
                 const std::vector<uint8_t> &mask, const std::vector<greenscreen::Swatch> &swatches) {
  write_pixels(file, frame);
  std::vector<uint8_t> similar(mask.size());
  auto start = Clock::now();
  std::vector<greenscreen::Area> areas = keyer.key_frame_with_swatches(frame, width, mask, similar, swatches);
  std::fprintf(stderr, "Keyed a frame with %zu swatches in %.1f ms.\n", swatches.size(), milliseconds_since(start));
  for (greenscreen::Area area : areas) {
    std::printf("Too similar: %d by %d at (%d, %d)\n", area.width, area.height, area.left, area.top);
  }

  for (int at = 0; at < width * height; at++) {
    frame[at] = over(frame[at], striped_background(at % width, at / width));
  }
  write_pixels(file, frame);
}

int main(int argc, char **argv) {
  if (argc != 2) {
    std::fputs("usage: studio PICTURE.ppm\n", stderr);
    return 2;
  }
  const std::vector<Pixel> plate = scene::film(scene::empty_set, 1);
  auto start = Clock::now();
  greenscreen::Keyer keyer(plate, width, height, width);
  std::fprintf(stderr, "Modeled the set in %.0f ms.\n", milliseconds_since(start));

  std::ofstream file(argv[1], std::ios::binary);
  file << "P6\n" << width << ' ' << 4 * height << "\n255\n";
  std::puts("Shirts and a goblet, with a mask over one green shirt:");
  show(file, keyer, scene::film(scene::dressed_set, 2), scene::protection_mask(), {});
  std::puts("Mint and red shirts, without swatches on the left and with them on the right:");
  show(file, keyer, scene::film(scene::paired_set, 3), std::vector<uint8_t>(width * height), scene::swatches());
  file.close();
  if (!file) {
    std::fprintf(stderr, "studio: couldn't write %s\n", argv[1]);
    return 1;
  }
}
