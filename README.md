# greenscreen

A library that keys a green screen out of studio frames, for a program in C++. It models the
backdrop's color at each pixel from a picture of the empty set, estimates how much of it shows
through each pixel of a frame, and subtracts that share. The frame is rewritten in place with soft
transparency, and the areas that were too similar to separate are reported.

## Try it

    stet release --lib c greenscreen.stet -o dist/c
    c++ -std=c++20 -O2 -Idist/c hosts/cpp/studio.cpp dist/c/libgreenscreen.a -pthread -o dist/studio
    dist/studio dist/studio.ppm

The demo draws shirts and a goblet in front of an unevenly lit wall, and keys them. It prints the
areas that were too similar, and saves a picture of the frame before and after.

## Use it

Include hosts/cpp/greenscreen.hpp, and link as above. C can use dist/c/greenscreen.h directly.

```cpp
#include "greenscreen.hpp"

int main() {
  const int width = 1920, height = 1080, stride = 1920;  // A stride is counted in pixels.
  std::vector<greenscreen::Pixel> empty_set(stride * height, {40, 180, 60, 255});
  greenscreen::Keyer keyer(empty_set, width, height, stride);  // Once, until the set or light changes.

  std::vector<greenscreen::Pixel> frame = empty_set;
  std::vector<uint8_t> mask(width * height);     // Any byte but 0 protects its pixel.
  std::vector<uint8_t> similar(width * height);  // Gets 255 where a pixel is too similar.
  std::vector<greenscreen::Area> areas = keyer.key_frame(frame, stride, mask, similar);
  return areas.empty() && frame[0].alpha == 0 ? 0 : 1;
}
```

- Pixels are 8-bit RGBA or BGRA. They come back **premultiplied**, so composite them as
  `keyed + background * (255 - alpha) / 255`.
- `key_strip` keys some of the rows, in any order and from any number of threads. Once all the strips
  are done, `find_areas(similar)` gives the report.
- A call with the wrong sizes throws `greenscreen::Refused`, and changes nothing.
- To tune it, change `default_settings()` and pass them to the Keyer:

| Setting | Default | What it is |
|-|-|-|
| `tolerance` | 10 | How many levels a channel may differ by and still match the backdrop. Keep it above the camera's noise |
| `spill_share` | 32 | The share of the backdrop, in 255ths, up to which a pixel is solid with spill on it |
| `similar_share` | 85 | The share, in 255ths, from which a pixel that doesn't match is too similar |

On one core of a Xeon with AVX2, a 1080p frame takes about 5 ms and a 4K one 20 ms. Making a Keyer
takes about 0.3 s and 1 s.

The share is read from green that's above both red and blue. So spill that's too weak to make a
color greenish, as on skin or red cloth, stays, and the blurred edge of a strongly colored product
comes out more solid and duller than it really is.

## What's proved

For every frame, mask and setting (proved.stet, and the claims on the exports):

- A protected pixel is fully opaque, with exactly its original color.
- An unprotected pixel that's within the tolerance of the backdrop's model becomes fully transparent.
  The picture of the empty set is always within it, so keying it leaves nothing.
- No pixel's green goes up, and no unprotected pixel is left with more green than both red and blue.
- Any strip gets the same bytes as its rows do in the whole frame, in both the frame and `similar`.
- A pixel with no green tint, and 8 levels or more beyond the tolerance, stays opaque and keeps its color.
- An unprotected pixel that doesn't match the backdrop, and loses `similar_share` of its opacity or
  more, is marked in `similar`.
- A call is refused exactly when its sizes don't fit, and then changes nothing. Padding is left alone,
  and each area lies inside the frame.
- Every call ends without a panic, and `key_strip` never allocates. Running out of memory in another
  call does abort the process.

## What's only tested

How close the opacity and color of glass are to the truth, how well the model removes noise, and
whether the marked pixels are reported as the right areas, or at all. So are the C++ header and keying
from several threads, by test/hosts.sh. All the tests use drawn pictures, and none uses real footage.
