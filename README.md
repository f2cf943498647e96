# greenscreen

This library takes a green screen out of studio frames, for a program in C++ or C. You give it a picture
of the empty set, and then each frame. It makes the wall transparent, even where it's unevenly lit, keeps
glass see-through and removes green spill. It leaves alone the pixels that you protect, and reports the
areas that were too similar to the wall to separate. Your program does the compositing.

## Key a frame

This program, hosts/cpp/example.cpp, keys a red cloth and a mint one in front of a green wall.

```cpp
#include <cstdio>

#include "greenscreen.hpp"

int main() {
  const int width = 24, height = 8, stride = 24;  // The stride is the pixels from one row to the next.
  const greenscreen::Pixel wall{40, 180, 60, 255}, red{200, 40, 60, 255}, mint{180, 215, 185, 255};

  // Make a keyer once, and again whenever the set or its light changes.
  std::vector<greenscreen::Pixel> empty_set(stride * height, wall);
  greenscreen::Keyer keyer(empty_set, width, height, stride);

  const greenscreen::Pixel thirds[] = {wall, red, mint};
  std::vector<greenscreen::Pixel> frame;
  for (int at = 0; at < stride * height; at++) frame.push_back(thirds[at % stride / 8]);

  std::vector<uint8_t> mask(width * height);     // Any byte but 0 protects its pixel.
  std::vector<uint8_t> similar(width * height);  // This gets 255 where a pixel is too similar.
  std::vector<greenscreen::Area> areas = keyer.key_frame(frame, stride, mask, similar);

  for (int x : {0, 8, 16}) {
    greenscreen::Pixel out = frame[x];
    std::printf("Column %d became (%d, %d, %d, %d)\n", x, out.red, out.green, out.blue, out.alpha);
  }
  for (greenscreen::Area area : areas) {
    std::printf("Too similar: %d by %d at (%d, %d)\n", area.width, area.height, area.left, area.top);
  }
}
```

Build it and run it from this folder:

```sh
stet release --lib c greenscreen.stet -o dist/c
c++ -std=c++20 -O2 -Idist/c hosts/cpp/example.cpp dist/c/libgreenscreen.a -pthread -o dist/example
dist/example
```

It prints this:

```text
Column 0 became (0, 0, 0, 0)
Column 8 became (200, 40, 60, 255)
Column 16 became (170, 170, 170, 193)
Too similar: 8 by 8 at (16, 0)
```

The wall is gone, and the red cloth is untouched. The mint cloth looks like a gray veil over the wall, so
it fades. Its pixels are *marked* in `similar`, and an *area* reports them. To keep it, protect it or give
it a swatch.

- Pixels are 8-bit RGBA or BGRA. They come back **premultiplied**, so composite them as
  `keyed + background * (255 - alpha) / 255`.
- The frame is rewritten in place, so **key each pixel only once.**
- `key_strip` keys some of the rows, in any order and from any number of threads. Once all the strips are
  done, `find_areas(similar)` gives the areas.
- A call with the wrong sizes, more than 8 swatches, or a rectangle whose width or height is under 1
  throws `greenscreen::Refused`, and changes nothing.
- Nothing else that you pass may overlap the frame or `similar`. If it does, C++ throws
  `std::invalid_argument`, and C aborts. Nothing checks that a buffer is as long as you say.
- Copies of a Keyer share its model. Moving one just copies it, so the old one keeps the model too.

C uses dist/c/greenscreen.h directly. hosts/cpp/studio.cpp is a larger demo, which builds in the same way
and saves a picture to the .ppm file that you name.

### Swatches and a window

A *swatch* says what color a product is, and in which rectangle. Mint, olive or teal cloth then stays
solid and keeps its color, red or blue cloth loses its ring, and spill comes off skin. Take the color from
the camera's frame at the product's brightest part, away from edges, shine and spill. Give each color of a
pattern its own swatch, and draw the rectangle tightly around the product and its soft edge.

A *window* says which part of the frame is wanted. It has a hard edge, and each unprotected pixel outside
it is cleared.

Pass them to `key_frame_with_swatches` or `key_frame_in_window`, which takes both. Strips have the same
two calls. A rectangle is `{left, top, width, height}` in the whole frame's coordinates, and a swatch is
`{color, rectangle}`. They may reach outside the frame, and may change with every frame.

### Settings

Change what `default_settings()` returns, and pass it to the Keyer. A *share* is how much of the backdrop
is in a pixel, in 255ths.

| Setting | Default | What it does |
|-|-|-|
| `tolerance` | 10 | A pixel *matches* the backdrop if no channel differs by more than this. Set it a little above the camera's noise. |
| `spill_share` | 32 | Up to this share, a pixel is taken to be solid, with spill on it. |
| `similar_share` | 33 | From this share on, a pixel that doesn't match is marked. |

## When the picture goes wrong

**An empty report doesn't mean that the key is right.** The numbers here are for the defaults and a wall
of (40, 180, 60). A color's *tint* is how far its green is above both its red and its blue.

### A product has holes, fades or vanishes

- **A product within the tolerance of the wall or floor vanishes,** with no mark. Protect it.
- **Green stripes, straps, checks and dots become marked holes, and may get no area.** That goes for
  stripes that cover under a quarter of the cloth or are 8 pixels or more apart, a striped patch under 31
  pixels across, a strap up to 8 wide, and squares of 3 pixels in every 6 or 5 in every 16. An area may
  also come and go as the cloth moves. Protect every green pattern.
- **Noise and spill make pinholes in front of a dim wall.** Raise `spill_share`, and `similar_share` with it.
- **Spill of over an eighth of the wall makes cloth see-through,** and a little less does on yellow. Raise
  the same two settings.
- **Lowering `spill_share` alone leaves fading unmarked.** Keep `similar_share` one above it.
- **A `similar_share` of 85 lets mint or olive cloth fade unmarked,** as the price of overlooking spill of
  up to a third of the wall. Give the cloth a swatch.
- **Cloth that's brighter than its swatch still fades.** Take the swatch from its brightest part.
- **A swatch that's too green is ignored,** with no error. That's when its tint over its green is more than
  two thirds of the wall's, as for anything greener than (50, 90, 50). Protect the product instead.
- **A swatch that's right at that limit of green speckles.** Protect that product too.
- **A red swatch makes a brown belt see-through,** and marked, since it looks like the red's soft edge.
  Give the belt a swatch too. Keep its rectangle tight, since the red's edge is then solid and unmarked
  wherever it has the belt's color.
- **What a window cuts off isn't marked or reported,** even part of a product. Widen the window.

### A color changes

- **Green or teal cloth with little tint loses it,** with no mark, however pale or dark it is. That's a tint
  of up to 15, or 32 on a gray floor, so bottle green of (20, 45, 30) turns nearly black. Give it a swatch.
  The very darkest greens, such as (10, 25, 10), are too green for one, so protect those.
- **A red dress's swatch turns tan arms and brown hair red and see-through,** and marks them. Add a swatch
  of the skin, which mends both.
- **A swatch can recolor anything else in its rectangle,** with no mark. A skin swatch turns khaki brown.
  Under a mint swatch, gray can keep a green tint, and light spill on it can be misjudged. Look at the
  keyed picture, and give other cloth its own swatch.
- **A mint swatch turns a white veil into solid green,** even if the veil has a swatch. Keep the veil out of
  the mint's rectangle.
- **Weak spill stays on skin or red cloth.** Give it a swatch.

### Glass, sheer cloth or an edge is too solid

- **Red or blue glass and sheer cloth can come out solid,** with the wall's light in their color and no
  mark. Give them a swatch of their own color, taken with no wall behind it.
- **Glass comes out solid in front of a gray floor or a very dark wall.** Light the wall so that its tint is
  at least 24 everywhere.
- **Gamma makes sheer white cloth too solid,** since levels are used as they come, with no conversion.
- **A strongly colored product has a dull, solid ring** at its blurred edge. Give it a swatch. The edge is
  then marked, and can get small areas if it's blurred over 4 pixels and has spill beside it.
- **With 4:2:2 video, a swatch leaves part of a sharp edge's ring.** Use full color, or a softer edge.

### Something goes on air that shouldn't

- **The wall turns solid black if it's keyed twice,** and glass turns solid, with no report. Don't let strips
  overlap. To hold a frame, key a fresh copy of the camera's picture each time.
- **A gray floor goes on air once its light changes by about 15%.** Make a new Keyer from the relit set.
- **A protected pixel stays opaque outside the window.** To cut it off, zero the mask there.

### Frames come late

At 60 frames a second, a frame has 16.7 ms. On one idle core of a Xeon with AVX2, a 1080p frame takes
about 5 ms and a 4K one 20 ms. Swatches cost by the area that they cover. At 1080p, a frame takes 9 ms with
two that each cover a quarter of it, 11.5 ms with one over all of it, and 50 ms with eight. A window adds up
to 1 ms, and a small one saves time. Making a Keyer takes about 0.3 s, or 1 s at 4K.

**Key in strips on several threads** if the swatches add up to a whole frame, or the machine is busy or
has no AVX2.

## What's proved

`stet prove` proves these for every input. Most are in proved.stet, optics.stet and swatch_rules.stet. A
pixel *stands out* if it's 8 levels or more past the tolerance, from both the empty set's pixel at its
place and the mean around that.

- A protected pixel is opaque and unmarked, with exactly its original color.
- An unprotected pixel that matches the empty set at its place becomes fully transparent.
- No pixel's green goes up.
- A strip gets the same bytes as its rows do in the whole frame, with the swatches in any order.
- Outside a window nothing is marked, and each unprotected pixel is cleared. Inside, it changes nothing.
- Swatches make no difference to a pixel that's far from every mix of a swatch's color and the backdrop.
- A marked patch of 12 by 12 pixels always has an area on it, and a frame with no marks has no areas.
- A call is refused exactly when its sizes, swatches or window are wrong, and then changes nothing.
- Every call ends without a panic, and leaves the rows' padding alone. Keying a strip never allocates,
  but running out of memory in another call aborts the process.

These are proved of each unprotected pixel that no window cuts off:

- With the defaults, it's marked if it comes out partly see-through.
- If it stands out and has no tint, and there are no swatches, it stays opaque and keeps its color.
- So does one that stands out and is exactly the color of a swatch over it, unless that swatch is ignored.
- With no swatches, gray or white cloth or glass that stands out from a green wall gets its own color back.
  That's to within 3 levels on the wall above, and 11 on one with a tint of 24. It's proved only for an
  ideal picture, with no noise, gamma or clipping.

## What's only tested

- A swatch's folds, soft edges and spill are recognized, and get the right share.
- Reported patches that touch make one area, and the areas come in order. A large patch of close vertical
  or diagonal stripes gets an area, and a thin, straight edge doesn't.
- The model of the set removes most of the camera's noise, and a refusal names the right problem.
- The C++ header, the compiled vector code and keying from several threads work. The proofs are about the
  Stet source, and stop at the C interface.
- Keying keeps its speed. test/speed.sh counts a frame's instructions if the machine has valgrind and AVX2.
  The times above were measured by hand.

`stet test --scripts` runs all the tests. They use drawn pictures, and no real footage.
