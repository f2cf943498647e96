// Keys one frame, for test/speed.sh to count the instructions. It prints how many pixels that was.
// Its arguments are how many of its two swatches to use, and the width of a window, if there is one.
#include <cstdio>
#include <cstdlib>
#include <vector>

#include "greenscreen.hpp"

using greenscreen::Pixel;

int main(int argc, char **argv) {
  if (argc != 2 && argc != 3) return 2;
  const int width = 1920, height = 120;
  const Pixel wall{40, 180, 60, 255}, white{228, 228, 228, 255}, green{30, 140, 70, 255};

  // A quarter each of the wall, a white shirt, a green one and a protected green one.
  const Pixel quarters[] = {wall, white, green, green};
  std::vector<Pixel> frame;
  std::vector<uint8_t> mask, similar(width * height);
  for (int at = 0; at < width * height; at++) {
    int quarter = at % width * 4 / width;
    frame.push_back(quarters[quarter]);
    mask.push_back(quarter == 3);
  }

  greenscreen::Keyer keyer(std::vector<Pixel>(frame.size(), wall), width, height, width);

  // Each covers a quarter of the frame. They cross every row, and start and end between vectors.
  std::vector<greenscreen::Swatch> swatches{{white, {477, 0, width / 4, height}},
                                            {{200, 40, 60, 255}, {963, 0, width / 4, height}}};
  swatches.resize(std::atoi(argv[1]));
  if (argc == 3) {
    keyer.key_frame_in_window(frame, width, mask, similar, {1, 0, std::atoi(argv[2]), height}, swatches);
  } else {
    keyer.key_frame_with_swatches(frame, width, mask, similar, swatches);
  }
  std::printf("%zu\n", frame.size());
}
