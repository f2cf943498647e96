#include <cstdio>

#include "greenscreen.hpp"

int main() {
  const int width = 24, height = 8, stride = 24;  // The stride is the pixels from one row to the next.
  const greenscreen::Pixel wall{40, 180, 60, 255}, red{200, 40, 60, 255}, mint{180, 215, 185, 255};

  // Make a keyer once, and again whenever the set or its light changes.
  std::vector<greenscreen::Pixel> empty_set(stride * height, wall);
  greenscreen::Keyer keyer(empty_set, width, height, stride);

  const greenscreen::Pixel thirds[] = {wall, red, mint};
  std::vector<greenscreen::Pixel> frame;
  for (int at = 0; at < stride * height; at++) frame.push_back(thirds[at % stride / 8]);

  std::vector<uint8_t> mask(width * height);     // Any byte but 0 protects its pixel.
  std::vector<uint8_t> similar(width * height);  // This gets 255 where a pixel is too similar.
  std::vector<greenscreen::Area> areas = keyer.key_frame(frame, stride, mask, similar);

  for (int x : {0, 8, 16}) {
    greenscreen::Pixel out = frame[x];
    std::printf("Column %d became (%d, %d, %d, %d)\n", x, out.red, out.green, out.blue, out.alpha);
  }
  for (greenscreen::Area area : areas) {
    std::printf("Too similar: %d by %d at (%d, %d)\n", area.width, area.height, area.left, area.top);
  }
}
