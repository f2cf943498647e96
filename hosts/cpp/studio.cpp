// A small stand-in for the studio's program. It keys one frame, composites it, and prints the areas
// that were too similar. It saves a picture with the camera's frame above the composite.
#include <chrono>
#include <cstdio>
#include <fstream>

#include "greenscreen.hpp"
#include "scene.hpp"

using greenscreen::Pixel;
using scene::height, scene::width;

// The keyed color is premultiplied, so it's added to what shows of the background.
static Pixel over(Pixel keyed, Pixel background) {
  auto blend = [&](int front, int back) { return uint8_t(front + (back * (255 - keyed.alpha) + 127) / 255); };
  return {blend(keyed.red, background.red), blend(keyed.green, background.green),
          blend(keyed.blue, background.blue), 255};
}

static Pixel striped_background(int x, int y) {
  int stripe = (x + y) / 60 % 2 * 25;
  return {uint8_t(50 + y / 8 + stripe), uint8_t(45 + stripe), uint8_t(120 + stripe), 255};
}

static void write_pixels(std::ofstream &file, const std::vector<Pixel> &pixels) {
  for (Pixel pixel : pixels) file.put(pixel.red).put(pixel.green).put(pixel.blue);
}

int main(int argc, char **argv) {
  if (argc != 2) {
    std::fputs("usage: studio PICTURE.ppm\n", stderr);
    return 2;
  }
  const std::vector<Pixel> plate = scene::film(scene::empty_set, 1);
  const std::vector<Pixel> seen = scene::film(scene::dressed_set, 2);
  const std::vector<uint8_t> mask = scene::protection_mask();
  std::vector<uint8_t> similar(mask.size());
  std::vector<Pixel> frame = seen;

  auto start = std::chrono::steady_clock::now();
  greenscreen::Keyer keyer(plate, width, height, width);
  auto modeled = std::chrono::steady_clock::now();
  std::vector<greenscreen::Area> areas = keyer.key_frame(frame, width, mask, similar);
  auto keyed = std::chrono::steady_clock::now();

  using Milliseconds = std::chrono::duration<double, std::milli>;
  std::fprintf(stderr, "Modeled the set in %.0f ms, and keyed the frame in %.1f ms.\n",
               Milliseconds(modeled - start).count(), Milliseconds(keyed - modeled).count());
  for (greenscreen::Area area : areas) {
    std::printf("Too similar: %d by %d at (%d, %d)\n", area.width, area.height, area.left, area.top);
  }

  for (int at = 0; at < width * height; at++) {
    frame[at] = over(frame[at], striped_background(at % width, at / width));
  }
  std::ofstream file(argv[1], std::ios::binary);
  file << "P6\n" << width << ' ' << 2 * height << "\n255\n";
  write_pixels(file, seen);
  write_pixels(file, frame);
  file.close();
  if (!file) {
    std::fprintf(stderr, "studio: couldn't write %s\n", argv[1]);
    return 1;
  }
}
