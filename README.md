# greenscreen

A library that keys a green screen out of studio frames, for a program in C++. It models the
backdrop's color at each pixel from a picture of the empty set, estimates how much of it shows
through each pixel of a frame, and subtracts that share. The frame is rewritten in place with soft
transparency, and the areas that were too similar to separate are reported.

## Try it

    stet release --lib c greenscreen.stet -o dist/c
    c++ -std=c++20 -O2 -Idist/c hosts/cpp/studio.cpp dist/c/libgreenscreen.a -pthread -o dist/studio
    dist/studio dist/studio.ppm

The demo draws shirts and a goblet in front of an unevenly lit wall, and keys them. A second frame has
a mint and a red shirt twice, without swatches on the left and with them on the right. It prints the
areas that were too similar, and saves a picture of each frame before and after.

## Use it

Include hosts/cpp/greenscreen.hpp, and link as above. C can use dist/c/greenscreen.h directly.

```cpp
#include "greenscreen.hpp"

int main() {
  const int width = 1920, height = 1080, stride = 1920;  // A stride is counted in pixels.
  std::vector<greenscreen::Pixel> empty_set(stride * height, {40, 180, 60, 255});
  greenscreen::Keyer keyer(empty_set, width, height, stride);  // Once, until the set or light changes.

  std::vector<greenscreen::Pixel> frame = empty_set;
  std::vector<uint8_t> mask(width * height);     // Any byte but 0 protects its pixel.
  std::vector<uint8_t> similar(width * height);  // Gets 255 where a pixel is too similar.
  std::vector<greenscreen::Area> areas = keyer.key_frame(frame, stride, mask, similar);
  return areas.empty() && frame[0].alpha == 0 ? 0 : 1;
}
```

- Pixels are 8-bit RGBA or BGRA. They come back **premultiplied**, so composite them as
  `keyed + background * (255 - alpha) / 255`.
- **Key each pixel only once.** The alpha that comes in is ignored, so keying a buffer again turns the
  cleared wall solid black, (0, 0, 0, 255), and makes what was see-through solid, with nothing reported.
  To hold a frame, keep the camera's picture, and key a fresh copy of it each time.
- `key_strip` keys some of the rows, in any order and from any number of threads. **Strips mustn't
  overlap,** since the rows that they share would be keyed twice. Once all the strips are done,
  `find_areas(similar)` gives the report.
- For the report, the frame is cut into tiles of 8 by 8. A tile *counts* if it's more than half marked
  in `similar`, or is in any block of 3 by 3 tiles that are each at least a quarter marked, as on a
  striped shirt. A tile that the frame's edge cuts short is measured by the pixels that it has, and a
  block needs all nine tiles in the frame. Counted tiles that touch make one area.
- Copies of a Keyer share its model, which is freed with the last of them. Moving one just copies it, so
  the old one goes on working, and keeps the model until it's destroyed or assigned to.
- A call with the wrong sizes throws `greenscreen::Refused`, and changes nothing.
- To tune it, change `default_settings()` and pass them to the Keyer:

| Setting | Default | What it is |
|-|-|-|
| `tolerance` | 10 | How many levels a channel may differ by and still match the backdrop. The empty set always vanishes if two pictures of it never differ by more |
| `spill_share` | 32 | The share of the backdrop, in 255ths, up to which a pixel is solid with spill on it |
| `similar_share` | 33 | The share, in 255ths, from which a pixel that doesn't match is too similar. One more than `spill_share` marks whatever is partly see-through, including spill of over an eighth of the wall. 85 overlooks spill up to a third, but also pale mint or olive cloth, which then fades with no report |

On one core of a Xeon with AVX2, a 1080p frame takes about 5 ms and a 4K one 20 ms. Making a Keyer
takes about 0.3 s and 1 s. **The promise of 60 frames a second on one core is for a processor with
AVX2.** Without it, key each frame in strips on several threads.

With no swatch, the share is read from green that's above both red and blue. So spill that's too weak
to make a color greenish, as on skin or red cloth, stays, and the blurred edge of a strongly colored
product comes out more solid and duller than it really is. On yellow, spill is overestimated, so the
cloth turns slightly see-through a little sooner than a gray one would.

**An empty report doesn't mean that the key is right.** With the defaults and no swatches, these may
get no area:

- Red or blue glass and sheer cloth, which can come out solid, with the wall's light in their color.
- Any green or teal cloth with so little tint that it stays opaque, however pale or dark it is. That's
  when its green is above the larger of its red and blue by up to 15 levels on a wall of (40, 180, 60),
  or 32 on a gray floor. The tint is taken for spill, so the cloth changes color, with no mark. On that
  wall, a bottle green coat of (20, 45, 30) comes out nearly black, as (15, 23, 23), and teal of
  (0, 150, 136) comes out bluer, as (0, 129, 129). A swatch of its own color mends it. Only the very
  darkest greens, such as (10, 25, 10), are too green for a swatch (see below), and have to be
  protected.
- Green pinstripes that cover under a quarter of a tile, a green strap that's up to 8 pixels wide, and
  a striped patch that's under 31 pixels across. Stripes with 8 pixels or more between them can be missed
  too. They all turn into holes, which are marked in `similar`. Protect them too.
- Green checks and dots, which turn into marked holes as well. On white cloth, squares of (30, 140, 70)
  get no area if they're 3 pixels wide in every 6, or 5 in every 16. **As the cloth moves, a pattern may
  be reported in one place and not in another,** since that depends on how it falls on the tiles. So a
  green pattern has to be protected, even while it has no area.
- A product within the tolerance of the backdrop, which vanishes unless it's protected.
- Glass in front of a gray floor or a very dark part of the wall, which comes out solid. Light the wall
  so that its green is everywhere at least 24 levels above its red and blue.
- Anything that a window cuts off.
- A wall that has turned black because it was keyed twice. Copy a held frame first.

## Swatches

A swatch says what color a product is, and in which rectangle. Mint, olive, bottle green or teal cloth
then stays solid and keeps its color, red or blue cloth loses its ring, and spill comes off skin.

```cpp
std::vector<greenscreen::Swatch> swatches{
    {.color = {180, 215, 185, 255}, .area = {.left = 200, .top = 100, .width = 600, .height = 900}}};
areas = keyer.key_frame_with_swatches(frame, stride, mask, similar, swatches);
```

- A frame may have up to 8, and they may change with every frame. More than that, or a width or height
  under 1, throws `greenscreen::Refused`.
- `key_strip_with_swatches` takes them too. A rectangle is always in the whole frame's coordinates, and
  may reach outside it.
- A *mix* is the swatch's color at any brightness from black to its own, plus any share of the backdrop,
  or none where the empty set isn't green. A pixel in the rectangle *fits* if the nearest mix is within
  the tolerance in every channel, unless it's protected or doesn't stand out, as defined below.
- A pixel that fits loses that share, and then any tint beyond the swatch's own. Its opacity and mark
  follow from the share as usual. If several swatches fit, the least share wins, and then the most tint.

**To pick one,** take the color from the camera's frame, in its channel order, at the product's
brightest part. Darker folds are mixes, but anything brighter than the swatch either doesn't fit or is
put down to the wall showing through. Stay away from edges and shiny spots, and from spill, which would
be kept as the product's own. Give each color of a pattern its own swatch. Draw the rectangle around
the product and its soft edge, with as little else in it as you can. **Skin, hair and other cloth that
are left in the rectangle may each need a swatch too,** so look at them in the keyed picture.

**Their limits:**

- One frame can't tell a brown belt from the soft edge of a red dress, since both are red plus wall.
  With a red swatch the belt is see-through and marked, until it has a swatch too. The dress's edge is
  then solid wherever it has the belt's color, with no mark, so keep the belt's rectangle tight.
- **A swatch can spoil the person who wears the clothes,** and no rectangle can leave them out. With a
  red dress's swatch of (200, 40, 60), tan arms of (198, 134, 96) turn red and see-through, and so does
  brown hair of (60, 40, 30). Both are marked. Adding a swatch of that skin mends both.
- **A swatch can recolor something with no mark,** since anything in the rectangle that fits is taken for
  the product. With a skin swatch of (224, 172, 140), khaki trousers of (120, 110, 80) turn brown, and
  stay solid and unmarked. A swatch of the khaki mends that. Likewise, gray that's near a mint swatch's
  mixes can keep a green tint, and light spill on it can be misjudged.
- A soft edge that fits is see-through, so it's marked like any other. One that's blurred over 4 pixels
  and has spill beside it can get small areas, where a solid ring got none.
- On a green wall, a swatch is ignored, with no error, if its tint over its green is more than two
  thirds of the wall's. On (40, 180, 60), that's anything greener than (50, 90, 50). Protect it instead.

**Their cost** goes by the area that they cover, and a row that has none pays nothing. For a 1080p
frame, on the same core when it's otherwise idle:

| Swatches | Time |
|-|-|
| None | 5.5 ms |
| Two, each over a quarter of the frame | 9 ms |
| One over the whole frame | 11.5 ms |
| Eight over the whole frame | 50 ms |

At 60 frames a second, a frame has 16.7 ms. Once the rectangles add up to a whole frame, or the machine
is busy or has no AVX2, key it in strips on several threads.

## A window

A window says which part of the frame is wanted. It keeps a microphone or the next rail of clothes off
the air, and out of the report.

```cpp
greenscreen::Area window{.left = 160, .top = 60, .width = 1600, .height = 1020};
areas = keyer.key_frame_in_window(frame, stride, mask, similar, window);  // Swatches may follow it.
```

- Inside it, nothing changes. Outside it, each unprotected pixel is cleared to (0, 0, 0, 0), whatever
  its color. The edge is hard.
- **What it cuts off isn't marked or reported,** even if that's part of a product. An area is made of
  whole tiles, so one may still reach a little past the window.
- **A protected pixel stays opaque, even outside it.** To cut that off too, zero the mask there.
- `key_strip_in_window` takes one too. It's always in the whole frame's coordinates, may lie partly or
  wholly outside the frame, and may change with every frame. A width or height under 1 throws
  `greenscreen::Refused`.
- It adds up to about 1 ms to a 1080p frame with two quarter-frame swatches. A small one saves time,
  since clearing a whole frame takes only about 1 ms.

## What's proved

The model has two colors for each place: the empty set's own pixel, and the mean around it. Below:

- The *backdrop* is that mean, right behind the pixel. A *share* is a part of it, in 255ths.
- A pixel *matches* if every channel is within the tolerance of one of the two colors. It *stands out*
  if, for each of the two, some channel is 8 levels or more beyond the tolerance.
- A color's *tint* is how far its green is above both its red and its blue.
- A keyed pixel's *color* is its premultiplied bytes.
- *Marked* means marked in `similar`. Thin or scattered marks may get no area in the report.

With a window, the rules about a pixel hold inside it. The outside has its own rules, further down.

**Each pixel, with no swatches,** for every frame, mask and setting (proved.stet, pixel.stet and the
exports' claims):

- A protected pixel is fully opaque, with exactly its original color, and isn't marked in `similar`.
- An unprotected pixel that matches becomes fully transparent, and isn't marked.
- Any other pixel gets exactly the color, opacity and mark that `is_separated` in pixel.stet gives.
  It loses its share of the backdrop, and then any tint that's left. It's marked if and only if that
  share is `similar_share` or more, or the tint that was left is over 32 levels.
- No pixel's green goes up, and no unprotected pixel is left with a tint.
- A pixel that stands out and has no tint stays opaque and keeps its color. It isn't marked, unless
  `similar_share` is 0.
- An unprotected pixel that doesn't match is marked if its alpha is at most 255 minus `similar_share`.
- With the defaults, every pixel that comes out partly see-through is marked.
- Any strip gets the same bytes as its rows do in the whole frame, in both the frame and `similar`.

**What that does to an unprotected product,** with no swatches (optics.stet):

- Gray or white cloth or glass gets its own color back, to within a *margin*, if it stands out from a
  backdrop with a tint of 24 or more. The margin is 255 divided by that tint, rounded up. That's 3 levels
  on a wall of (40, 180, 60), and 11 at worst.
- Such glass gets its true opacity too, to within the margin, if it has no highlight and lets through a
  share of at least twice `spill_share` plus the margin.
- Spill on such cloth leaves it opaque up to a share of `spill_share` less the margin, and unmarked below
  `similar_share` less the margin. With the defaults, a twelfth of the backdrop leaves it opaque and
  unmarked. With a `similar_share` of 85 instead, a quarter is never marked.
- With the defaults, a pixel of any color that doesn't match and isn't marked stays fully opaque. It
  loses at most an eighth of the backdrop's color, to within a level, and 32 more levels of green.
  With a `similar_share` of 85 instead, it stays over two thirds opaque, and loses at most a third of
  the backdrop's color, and those 32 levels.
- On a backdrop with less tint than 24, a pixel that stands out stays opaque and only loses its tint.
  It's marked if that was over 32 levels.
- Raising `spill_share` can only make a pixel more opaque, and raising `similar_share` can only take
  its mark away. Neither changes its premultiplied color.

The first three are proved only for an ideal picture. The product's red, green and blue are equal, and
the light added to it is exactly a share of the backdrop, with no noise and no channel clipped at 255.
So they don't cover colored glass or cloth, and noise can still make pinholes in white cloth. Also, the
same spill is a larger share of a dim backdrop, so it can make cloth see-through there.

**Each pixel, with any swatches** (proved.stet, swatch_rules.stet, swatches.stet and mixes.stet):

- Swatches make no difference to a pixel that's protected or doesn't stand out. Nor do they to one that's
  farther than the tolerance plus 2 levels from all of their mixes. Only the swatches that cover the
  pixel, and aren't ignored there, count.
- A pixel of exactly a swatch's color, in its rectangle, stays opaque and keeps that color, whatever
  other swatches there are, unless it doesn't stand out or the swatch is ignored. It isn't marked,
  unless `similar_share` is 0.
- Of the swatches that a pixel is found to fit, the one with the least share wins, and then the one with
  the most tint. The pixel loses that share, and then any tint beyond that swatch's, exactly as
  `has_lost` in pixel.stet says. It's within the tolerance plus 2 levels of some mix with that share.
- No color channel goes up, nor does the tint, and no channel is above the alpha.
- An unprotected pixel that doesn't match is marked if its alpha is at most 255 minus `similar_share`.
- With the defaults, every pixel that comes out partly see-through is marked. One that doesn't match and
  isn't marked loses at most an eighth of the backdrop's color, to within a level, and 32 more levels of
  green.
- On a backdrop with less tint than 24, a pixel that stands out stays opaque.
- Any strip gets the same bytes as its rows do in the whole frame, with the swatches in any order.

Only a swatch's exact color is proved to fit it. That its folds, soft edges and spill fit too, and get
the right share, is only tested.

**With any window,** and any swatches (proved.stet):

- A pixel inside it gets exactly the bytes and mark that it gets with no window.
- No pixel outside it is marked, and an unprotected one becomes (0, 0, 0, 0).
- A protected pixel is fully opaque, with exactly its original color, inside it or outside.
- Any strip gets the same bytes as its rows do in the whole frame.

**The model** (the claims on `Keyer.new`, and proved.stet):

- The mean at each place is of the empty set's 5 by 5 pixels around it, rounded, and leaves out those
  that aren't within the tolerance of the middle one.
- An unprotected pixel that's within the tolerance of the empty set's pixel at its place vanishes,
  whatever creases or texture the wall has. So keying the picture of the empty set leaves nothing.

**The report** (`is_report` in areas.stet, which `find_areas` and each call that keys a frame claim):

- Each tile that counts lies within an area. So a marked patch of 12 by 12 always has an area on it,
  and so does a patch of 31 by 31 with marked horizontal stripes that are at most 3 rows apart. The area
  may not cover all of the patch.
- Each area lies inside the frame and is made of whole tiles, with one that counts in each of its
  rows and columns. So a frame in which no tile counts has no areas.

**The calls:**

- A call is refused exactly when its sizes don't fit, or it has over 8 swatches, or a swatch or a
  window has a width or height under 1. It then changes nothing. Padding is left alone.
- Every call ends without a panic, and keying a strip never allocates. Running out of memory in another
  call does abort the process.

## What's only tested

- That tiles which touch make one area, that each group has just one, and the order of the areas.
- That a patch of vertical or diagonal stripes has tiles that count.
- That one band of marks, 4 pixels wide and straight across or down, gets no area, away from tiles
  that are cut short.
- That folds, soft edges and spill are found to fit their swatch, with the nearest mix's share. They're
  compared with a slow search, and agree to within 0.75 of a 255th in the share, and 0.6 of a level in
  where fitting stops.
- How much noise the model's mean removes, and which problem a refusal names.
- The C++ header, the compiled vector code and keying from several threads, by test/hosts.sh. The
  proofs are about the Stet source, and stop at the C interface. So it's only tested that a Keyer works
  however it's copied, moved, assigned or swapped, and that its model is shared and then freed.
- That keying keeps its vector code, with no swatches, with two, and with two in a window, by
  test/speed.sh. It reads the compiler's notes, and counts the instructions that a frame takes, so a busy
  machine makes no difference. The count needs valgrind and AVX2, and without them the script says that
  it was skipped. The times above were measured by hand.

All the tests use drawn pictures, and none uses real footage.

## What's checked at run time

Besides the sizes, each call checks that the frame and the two masks don't overlap, and that the
swatches aren't in the frame or in `similar`. Otherwise the C++ header throws `std::invalid_argument`,
and a direct call from C aborts the process. C passes a window by its address, so the same goes for
that, while the C++ header copies it. Nothing can check that a buffer is really as long as its caller
says.
