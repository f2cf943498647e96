// Draws what a camera would see in the studio, so that the demo needs no footage.
#pragma once

#include <algorithm>
#include <cmath>
#include <random>
#include <vector>

#include "greenscreen.hpp"

namespace scene {

using greenscreen::Pixel;

constexpr int width = 1920, height = 1080;

struct Color { double red, green, blue; };

inline Color operator*(Color c, double k) { return {c.red * k, c.green * k, c.blue * k}; }
inline Color operator+(Color a, Color b) { return {a.red + b.red, a.green + b.green, a.blue + b.blue}; }
inline Color mix(Color from, Color to, double part) { return from * (1 - part) + to * part; }

// How much of a pixel a shape covers, given how far inside the shape the pixel is.
inline double coverage(double depth) { return std::clamp(0.5 + depth / 2, 0.0, 1.0); }

// A wall that's lit from the upper left and has a seam, above a gray floor.
inline Color empty_set(int x, int y) {
  double light = 0.5 + 0.65 * std::exp(-(std::pow(x - 600, 2) + std::pow(y - 250, 2)) / 9e5);
  if (y >= 960) return Color{140, 144, 138} * light;
  return Color{42, 185, 62} * (light * (std::abs(x - 1130) < 3 ? 0.75 : 1));
}

// How far a point is inside a T-shirt that hangs at `center`.
inline double shirt_depth(int x, int y, int center) {
  double side = std::abs(x - center), down = y - 330 - side * 0.3;
  double body = std::min({115 - side, down, 760.0 - y});
  double sleeves = std::min({(190 - side - down * 0.3), down, 125 - down});
  return std::min(std::max(body, sleeves), std::hypot(side, y - 322) - 48);
}

// The cloth has folds, and the wall's light spills onto its edges.
inline Color with_shirt(Color behind, int x, int y, int center, Color cloth) {
  double depth = shirt_depth(x, y, center);
  if (depth < -1) return behind;
  Color lit = cloth * (0.92 + 0.08 * std::sin(x / 14.0 + std::sin(y / 70.0)));
  return mix(behind, lit + behind * (0.11 * std::exp(-depth / 30)), coverage(depth));
}

// A goblet of smoked glass, which is denser toward its outline and has a highlight.
inline Color with_glass(Color behind, int x, int y, int center) {
  double side = std::abs(x - center);
  double bowl = std::min(110 * (1 - std::hypot(side / 110, (y - 450) / 170.0)), y - 360.0);
  double stem = std::min({9 - side, y - 600.0, 790.0 - y});
  double foot = 14 * (1 - std::hypot(side / 90, (y - 790) / 14.0));
  double depth = std::max({bowl, stem, foot});
  if (depth < -1) return behind;
  double density = 0.22 + 0.7 * std::exp(-std::max(depth, 0.0) / 12);
  double shine = 150 * std::exp(-std::pow((x - center + 55) / 9.0, 2) - std::pow((y - 460) / 55.0, 2));
  return mix(behind, Color{205, 205, 205}, density * coverage(depth)) + Color{shine, shine, shine};
}

// Where each product's center is. The last two are nearly the wall's green.
constexpr int white_shirt = 210, red_shirt = 610, goblet = 960, protected_shirt = 1310, bare_shirt = 1710;

inline Color dressed_set(int x, int y) {
  Color color = with_shirt(empty_set(x, y), x, y, white_shirt, {228, 228, 228});
  color = with_shirt(color, x, y, red_shirt, {205, 40, 60});
  color = with_glass(color, x, y, goblet);
  color = with_shirt(color, x, y, protected_shirt, {60, 150, 85});
  return with_shirt(color, x, y, bare_shirt, {60, 150, 85});
}

// A second shot has two pairs of shirts. Only the right pair gets swatches.
constexpr int bare_mint = 270, bare_red = 700, swatched_mint = 1220, swatched_red = 1650;

inline Color paired_set(int x, int y) {
  Color color = empty_set(x, y);
  for (int center : {bare_mint, swatched_mint}) color = with_shirt(color, x, y, center, {180, 215, 185});
  for (int center : {bare_red, swatched_red}) color = with_shirt(color, x, y, center, {200, 40, 60});
  return color;
}

inline std::vector<greenscreen::Swatch> swatches() {
  return {{{180, 215, 185, 255}, {swatched_mint - 200, 320, 400, 460}},
          {{200, 40, 60, 255}, {swatched_red - 200, 320, 400, 460}}};
}

// Takes a picture, with new noise for each seed.
inline std::vector<Pixel> film(Color (*color_at)(int, int), unsigned seed) {
  std::minstd_rand rng(seed);
  auto level = [&](double light) {
    return uint8_t(std::clamp(std::lround(light) + long(rng() % 5) - 2, 0L, 255L));
  };
  std::vector<Pixel> picture;
  for (int y = 0; y < height; y++) {
    for (int x = 0; x < width; x++) {
      Color color = color_at(x, y);
      picture.push_back({level(color.red), level(color.green), level(color.blue), 255});
    }
  }
  return picture;
}

inline std::vector<uint8_t> protection_mask() {
  std::vector<uint8_t> mask;
  for (int y = 0; y < height; y++) {
    for (int x = 0; x < width; x++) mask.push_back(shirt_depth(x, y, protected_shirt) > 0);
  }
  return mask;
}

}  // namespace scene
