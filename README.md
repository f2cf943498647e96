# greenscreen

A library that keys a green screen out of studio frames, for a program in C++. It models the
backdrop's color at each pixel from a picture of the empty set, estimates how much of it shows
through each pixel of a frame, and subtracts that share. The frame is rewritten in place with soft
transparency, and the areas that were too similar to separate are reported.

## Try it

    stet release --lib c greenscreen.stet -o dist/c
    c++ -std=c++20 -O2 -Idist/c hosts/cpp/studio.cpp dist/c/libgreenscreen.a -pthread -o dist/studio
    dist/studio dist/studio.ppm

The demo draws shirts and a goblet in front of an unevenly lit wall, and keys them. It prints the
areas that were too similar, and saves a picture of the frame before and after.

## Use it

Include hosts/cpp/greenscreen.hpp, and link as above. C can use dist/c/greenscreen.h directly.

```cpp
#include "greenscreen.hpp"

int main() {
  const int width = 1920, height = 1080, stride = 1920;  // A stride is counted in pixels.
  std::vector<greenscreen::Pixel> empty_set(stride * height, {40, 180, 60, 255});
  greenscreen::Keyer keyer(empty_set, width, height, stride);  // Once, until the set or light changes.

  std::vector<greenscreen::Pixel> frame = empty_set;
  std::vector<uint8_t> mask(width * height);     // Any byte but 0 protects its pixel.
  std::vector<uint8_t> similar(width * height);  // Gets 255 where a pixel is too similar.
  std::vector<greenscreen::Area> areas = keyer.key_frame(frame, stride, mask, similar);
  return areas.empty() && frame[0].alpha == 0 ? 0 : 1;
}
```

- Pixels are 8-bit RGBA or BGRA. They come back **premultiplied**, so composite them as
  `keyed + background * (255 - alpha) / 255`.
- `key_strip` keys some of the rows, in any order and from any number of threads. Once all the strips
  are done, `find_areas(similar)` gives the report.
- For the report, the frame is cut into tiles of 8 by 8. A tile *counts* if it's more than half marked
  in `similar`, or is in any block of 3 by 3 tiles that are each at least a quarter marked, as on a
  striped shirt. A tile that the frame's edge cuts short is measured by the pixels that it has, and a
  block needs all nine tiles in the frame. Counted tiles that touch make one area.
- A call with the wrong sizes throws `greenscreen::Refused`, and changes nothing.
- To tune it, change `default_settings()` and pass them to the Keyer:

| Setting | Default | What it is |
|-|-|-|
| `tolerance` | 10 | How many levels a channel may differ by and still match the backdrop. The empty set always vanishes if two pictures of it never differ by more |
| `spill_share` | 32 | The share of the backdrop, in 255ths, up to which a pixel is solid with spill on it |
| `similar_share` | 33 | The share, in 255ths, from which a pixel that doesn't match is too similar. One more than `spill_share` marks whatever is partly see-through, including spill of over an eighth of the wall. 85 overlooks spill up to a third, but also pale mint or olive cloth, which then fades with no report |

On one core of a Xeon with AVX2, a 1080p frame takes about 5 ms and a 4K one 20 ms. Making a Keyer
takes about 0.3 s and 1 s.

The share is read from green that's above both red and blue. So spill that's too weak to make a
color greenish, as on skin or red cloth, stays, and the blurred edge of a strongly colored product
comes out more solid and duller than it really is. On yellow, spill is overestimated, so the cloth
turns slightly see-through a little sooner than a gray one would.

**An empty report doesn't mean that the key is right.** With the defaults, these may get no area:

- Red or blue glass and sheer cloth, which can come out solid, with the wall's light in their color.
- Green cloth that's so pale that it stays opaque. It's taken for spill, and loses its green tint,
  which is up to 15 levels on a wall of (40, 180, 60), or 32 on a gray floor. Protect it.
- Green pinstripes that cover under a quarter of a tile, a green strap that's up to 8 pixels wide, and
  a striped patch that's under 31 pixels across. Stripes with 8 pixels or more between them can be missed
  too. They all turn into holes, which are marked in `similar`. Protect them too.
- A product within the tolerance of the backdrop, which vanishes unless it's protected.
- Glass in front of a gray floor or a very dark part of the wall, which comes out solid. Light the wall
  so that its green is everywhere at least 24 levels above its red and blue.

## What's proved

The model has two colors for each place: the empty set's own pixel, and the mean around it. A pixel
*matches* if it's within the tolerance of either, and *stands out* if it's 8 levels or more beyond the
tolerance of both. What's subtracted from a pixel is a share of the mean. A color's *tint* is how far
its green is above both its red and its blue.

**Each pixel,** for every frame, mask and setting (proved.stet, pixel.stet and the exports' claims):

- A protected pixel is fully opaque, with exactly its original color, and isn't marked in `similar`.
- An unprotected pixel that matches becomes fully transparent, and isn't marked.
- Any other pixel gets exactly the color, opacity and mark that `is_separated` in pixel.stet gives.
  It loses its share of the backdrop, and then any tint that's left. It's marked if and only if that
  share is `similar_share` or more, or the tint that was left is over 32 levels.
- No pixel's green goes up, and no unprotected pixel is left with a tint.
- A pixel that stands out and has no tint stays opaque and keeps its color. It isn't marked, unless
  `similar_share` is 0.
- An unprotected pixel that doesn't match, and loses `similar_share` of its opacity or more, is marked.
- With the defaults, every pixel that comes out partly see-through is marked.
- Any strip gets the same bytes as its rows do in the whole frame, in both the frame and `similar`.

**What that does to an unprotected product** (optics.stet):

- Take a gray or white product or glass that stands out from a backdrop with a tint of 24 or more.
  Its own color comes back to within a margin of 255 / tint levels, rounded up, which is 3 on a wall
  of (40, 180, 60) and 11 at worst. So does its opacity, if it has no highlight and lets through at
  least twice `spill_share` plus the margin.
- Spill on it leaves it opaque up to `spill_share` less the margin, and unmarked below
  `similar_share` less the margin. With the defaults, a twelfth of the wall's light leaves it opaque
  and unmarked. With a `similar_share` of 85 instead, a quarter is never marked.
- With the defaults, a pixel of any color that doesn't match and isn't marked stays fully opaque. It
  loses at most an eighth of the backdrop's color, to within a level, and 32 more levels of green.
  With a `similar_share` of 85 instead, it stays over two thirds opaque, and loses at most a third of
  the backdrop's color, and those 32 levels.
- On a backdrop with less tint than 24, a pixel that stands out stays opaque and only loses its tint.
  It's marked if that was over 32 levels.
- Raising `spill_share` can only make a pixel more opaque, and raising `similar_share` can only take
  its mark away. Neither changes its premultiplied color.

The claims about gray suppose that light adds up in the frame's levels, with no noise and no channel
clipped at 255, and that the mean is the backdrop's true color. They say nothing about colored glass,
or spill on colored cloth.

**The model** (the claims on `Keyer.new`, and proved.stet):

- The mean at each place is of the empty set's 5 by 5 pixels around it, rounded, and leaves out those
  that aren't within the tolerance of the middle one.
- An unprotected pixel that's within the tolerance of the empty set's pixel at its place vanishes,
  whatever creases or texture the wall has. So keying the picture of the empty set leaves nothing.

**The report** (`is_report` in areas.stet, which `key_frame` and `find_areas` both claim):

- Each tile that counts lies within an area. So a marked patch of 12 by 12 always has an area on it,
  and so does one of 31 by 31 that marked stripes run across, with at most 3 rows between them.
- Each area lies inside the frame and is made of whole tiles, with one that counts in each of its
  rows and columns. So it has no margin, and a frame in which no tile counts has no areas.

**The calls:**

- A call is refused exactly when its sizes don't fit, and then changes nothing. Padding is left alone.
- Every call ends without a panic, and `key_strip` never allocates. Running out of memory in another
  call does abort the process.

## What's only tested

- That tiles which touch make one area, that each group has just one, and the order of the areas.
- That one band of marks, 4 pixels wide and straight across or down, gets no area, away from tiles
  that are cut short.
- How much noise the model's mean removes, and which problem a refusal names.
- The C++ header, the compiled vector code and keying from several threads, by test/hosts.sh. The
  proofs are about the Stet source, and stop at the C interface.
- That keying keeps its vector code, by test/speed.sh. It reads the compiler's notes, and counts the
  instructions that a frame takes, so a busy machine makes no difference. The count needs valgrind and
  AVX2, and without them the script says that it was skipped.

All the tests use drawn pictures, and none uses real footage.

## What's checked at run time

Besides the sizes, each call checks that the frame and the two masks don't overlap. If they do, the C++
header throws `std::invalid_argument`, and a direct call from C aborts the process. Nothing can check
that a buffer is really as long as its caller says.
