// Keys one frame, for test/speed.sh to count the instructions. It prints how many pixels that was.
#include <cstdio>
#include <vector>

#include "greenscreen.hpp"

using greenscreen::Pixel;

int main() {
  const int width = 1920, height = 120;
  const Pixel wall{40, 180, 60, 255}, white{228, 228, 228, 255}, green{30, 140, 70, 255};

  // A quarter each of the wall, a white shirt, a green one and a protected green one.
  const Pixel quarters[] = {wall, white, green, green};
  std::vector<Pixel> frame;
  std::vector<uint8_t> mask, similar(width * height);
  for (int at = 0; at < width * height; at++) {
    int quarter = at % width * 4 / width;
    frame.push_back(quarters[quarter]);
    mask.push_back(quarter == 3);
  }

  greenscreen::Keyer keyer(std::vector<Pixel>(frame.size(), wall), width, height, width);
  keyer.key_frame(frame, width, mask, similar);
  std::printf("%zu\n", frame.size());
}
