// A C++20 face for the library's C header. It owns the keyer, and throws when a call is refused.
#pragma once

#include <cstdint>
#include <functional>
#include <memory>
#include <span>
#include <stdexcept>
#include <string>
#include <vector>

// The C types are otherwise hidden, and g++ would warn about each class that holds a Keyer.
#ifndef STET_HIDES_NOTHING
#define STET_HIDES_NOTHING
#endif
#include "greenscreen.h"

namespace greenscreen {

using Area = greenscreen_Area;
using Pixel = greenscreen_Pixel;
using Settings = greenscreen_Settings;
using Swatch = greenscreen_Swatch;

inline constexpr int max_swatches = greenscreen_max_swatches;

// Start from these and change what you need, since `Settings{}` is all zeros.
inline Settings default_settings() { return greenscreen_default_settings(); }

// A call had the wrong sizes, bad swatches or an empty window, and changed nothing.
class Refused : public std::invalid_argument {
 public:
  explicit Refused(greenscreen_Problem why) : std::invalid_argument(message(why)), problem(why) {}

  greenscreen_Problem problem;

 private:
  static std::string message(greenscreen_Problem why) {
    greenscreen_Str text = greenscreen_describe(why);
    return {text.data, text.size};
  }
};

// The model of one set. Several threads may use it at once, and its copies share the model.
// Strides are in pixels. A call whose buffers overlap throws std::invalid_argument.
class Keyer {
 public:
  Keyer(std::span<const Pixel> plate, int width, int height, int stride,
        const Settings &settings = default_settings())
      : owner_(make(plate, width, height, stride, settings)) {}

  // Declaring these makes every move a copy, so a keyer that was moved from goes on working. A real
  // move would leave its `owner_` null.
  Keyer(const Keyer &) = default;
  Keyer &operator=(const Keyer &) = default;

  // Keys a whole frame in place, and returns the areas that are too similar to separate. A pixel is
  // protected if its byte of `mask` isn't 0. `similar` gets 255 for each similar pixel, or else 0.
  // Key each pixel only once, so copy a held frame first. The alpha that comes in is ignored, and a
  // second keying would turn the cleared wall solid black, with no report.
  std::vector<Area> key_frame(std::span<Pixel> frame, int stride, std::span<const uint8_t> mask,
                              std::span<uint8_t> similar) const {
    return key_frame_with_swatches(frame, stride, mask, similar, {});
  }

  // The same, with each product's color and the rectangle in which that applies.
  // Key each pixel only once, so copy a held frame first.
  std::vector<Area> key_frame_with_swatches(std::span<Pixel> frame, int stride,
                                            std::span<const uint8_t> mask, std::span<uint8_t> similar,
                                            std::span<const Swatch> swatches) const {
    check_apart(frame, mask, similar, swatches);
    return take(greenscreen_Keyer_key_frame_with_swatches(
        &owner_->handle, {frame.data(), frame.size()}, stride, {mask.data(), mask.size()},
        {similar.data(), similar.size()}, {swatches.data(), swatches.size()}));
  }

  // The same inside `window`. Outside it nothing is marked, and each pixel is cleared unless it's
  // protected. Key each pixel only once, so copy a held frame first.
  std::vector<Area> key_frame_in_window(std::span<Pixel> frame, int stride, std::span<const uint8_t> mask,
                                        std::span<uint8_t> similar, Area window,
                                        std::span<const Swatch> swatches = {}) const {
    check_apart(frame, mask, similar, swatches);
    return take(greenscreen_Keyer_key_frame_in_window(
        &owner_->handle, {frame.data(), frame.size()}, stride, {mask.data(), mask.size()},
        {similar.data(), similar.size()}, &window, {swatches.data(), swatches.size()}));
  }

  // Keys `rows` rows in place, starting at row `top`. Each buffer holds just those rows.
  // As with key_frame, key each pixel only once: strips mustn't overlap, and copy a held frame first.
  void key_strip(int top, int rows, std::span<Pixel> strip, int stride,
                 std::span<const uint8_t> mask, std::span<uint8_t> similar) const {
    key_strip_with_swatches(top, rows, strip, stride, mask, similar, {});
  }

  // The same, with swatches whose rectangles are in the whole frame's coordinates.
  // Key each pixel only once: strips mustn't overlap, and copy a held frame first.
  void key_strip_with_swatches(int top, int rows, std::span<Pixel> strip, int stride,
                               std::span<const uint8_t> mask, std::span<uint8_t> similar,
                               std::span<const Swatch> swatches) const {
    check_apart(strip, mask, similar, swatches);
    throw_if_refused(greenscreen_Keyer_key_strip_with_swatches(
        &owner_->handle, top, rows, {strip.data(), strip.size()}, stride, {mask.data(), mask.size()},
        {similar.data(), similar.size()}, {swatches.data(), swatches.size()}));
  }

  // The same inside `window`, which is in the whole frame's coordinates too.
  // Key each pixel only once: strips mustn't overlap, and copy a held frame first.
  void key_strip_in_window(int top, int rows, std::span<Pixel> strip, int stride,
                           std::span<const uint8_t> mask, std::span<uint8_t> similar, Area window,
                           std::span<const Swatch> swatches = {}) const {
    check_apart(strip, mask, similar, swatches);
    throw_if_refused(greenscreen_Keyer_key_strip_in_window(
        &owner_->handle, top, rows, {strip.data(), strip.size()}, stride, {mask.data(), mask.size()},
        {similar.data(), similar.size()}, &window, {swatches.data(), swatches.size()}));
  }

  // Returns what key_frame would have, from the `similar` bytes of all of a frame's strips.
  std::vector<Area> find_areas(std::span<const uint8_t> similar) const {
    return take(greenscreen_Keyer_find_areas(&owner_->handle, {similar.data(), similar.size()}));
  }

 private:
  struct Owner {
    explicit Owner(greenscreen_KeyerOrProblem made) {
      if (made.kind == greenscreen_KeyerOrProblem_failed) throw Refused(made.failed);
      handle = made.ok;
    }
    Owner(const Owner &) = delete;
    ~Owner() { greenscreen_drop_Keyer(&handle); }

    greenscreen_Keyer handle;
  };

  static std::shared_ptr<const Owner> make(std::span<const Pixel> plate, int width, int height,
                                           int stride, const Settings &settings) {
    return std::make_shared<Owner>(
        greenscreen_Keyer_new({plate.data(), plate.size()}, width, height, stride, &settings));
  }

  // The C header would abort the process instead, as when one buffer is passed for both masks.
  static void check_apart(std::span<const Pixel> frame, std::span<const uint8_t> mask,
                          std::span<const uint8_t> similar, std::span<const Swatch> swatches) {
    auto overlap = [](auto a, auto b) {
      std::less<const void *> is_before;
      return !a.empty() && !b.empty() && is_before(a.data(), b.data() + b.size()) &&
             is_before(b.data(), a.data() + a.size());
    };
    if (overlap(frame, mask) || overlap(frame, similar) || overlap(mask, similar)) {
      throw std::invalid_argument("the frame and the two masks each need a buffer of their own");
    }
    if (overlap(swatches, frame) || overlap(swatches, similar)) {
      throw std::invalid_argument("the swatches can't be in a buffer that the call writes to");
    }
  }

  static void throw_if_refused(greenscreen_NothingOrProblem done) {
    if (done.kind == greenscreen_NothingOrProblem_failed) throw Refused(done.failed);
  }

  static std::vector<Area> take(greenscreen_AreaListOrProblem found) {
    if (found.kind == greenscreen_AreaListOrProblem_failed) throw Refused(found.failed);
    std::unique_ptr<greenscreen_AreaList, decltype(&greenscreen_drop_AreaList)> list(
        &found.ok, greenscreen_drop_AreaList);
    return std::vector<Area>(list->data, list->data + list->size);
  }

  std::shared_ptr<const Owner> owner_;
};

}  // namespace greenscreen
