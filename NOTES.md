# Notes

## Open questions about the spec
None.

## Rules that must always hold
1. A protected pixel stays fully opaque, with exactly its original color, even outside a window. Any
   other pixel outside one becomes (0, 0, 0, 0), whatever its color, and no pixel there is marked.
2. An unprotected pixel that matches the backdrop at its place becomes fully transparent. Being within
   the tolerance of the empty set's own pixel there is always enough. So the empty set vanishes,
   however unevenly it's lit and however it's creased.
3. Removing spill never adds green.
4. A frame gets the same bytes whether it's keyed whole or in strips, and whatever the order of its
   swatches.
5. A product with no green in it, and unlike the backdrop, stays solid and keeps its color, unless it
   fits a swatch or is outside a window.
6. Nothing that can be told from the backdrop fades far without being marked as too similar, unless it's
   outside a window. With the defaults, every pixel that comes out partly see-through is marked.
7. A call with the wrong sizes is refused and changes nothing. So is one with more than 8 swatches, or
   with a swatch or a window whose width or height is under 1. It never crashes the studio's program.
8. Every tile that counts lies within an area, and no area is reported without one. Wherever a patch
   of 12 by 12 pixels is marked, an area is reported.
9. Light spill on a gray or white product makes no hole in it, and isn't marked as too similar,
   unless it fits a swatch or is outside a window. With the defaults, spill is light up to about an
   eighth of the wall.
10. A frame is keyed in time for live video, so the loops over its pixels keep their vector code. With
    no swatches or no window it pays nothing for them. With two swatches, each over a quarter of a 1080p
    frame, one core of a processor with AVX2 keys 60 frames a second, with a window or without.
11. An unprotected pixel of exactly a swatch's color, in its rectangle, stays opaque and keeps that
    color, whatever other swatches there are. The only exceptions are where it doesn't stand out, it's
    outside a window, or the swatch is ignored as too green.
12. No way of copying, moving, assigning or swapping C++ keyers leaves one that crashes when it's used.
    One that was moved from works as a copy does. The model is shared, and freed once no keyer has it.

## Other rules that a user would notice
### Pixels
- The alpha of the frame, the plate and a swatch is ignored on the way in.
- The model has two colors for each place, and a pixel may match either. One is the empty set's own pixel.
  The other, which is what gets subtracted, is the rounded mean of the 5 by 5 pixels around it, leaving out
  those that aren't within the tolerance of the middle one.
- A pixel that isn't protected and doesn't match loses its share of the backdrop, and then any tint that's
  left. With no swatch, its share is its tint over the backdrop's.
- Just past the tolerance of the nearer of the model's two colors, a pixel counts as mostly backdrop,
  by 32/255 less for each level. So it fades in over 8 levels, unless its tint gives a larger share.
- Transparency starts above `spill_share`, and grows twice as fast as the share until it has caught up.
  Neither `spill_share` nor `similar_share` changes a pixel's premultiplied color.
- A highlight on glass is made as opaque as it's bright, so no channel is ever above the alpha.
- Where the empty set isn't green (its tint is under 24), as on a gray floor, a pixel that stands out stays
  opaque. It loses its tint, or just what's beyond the tint of a swatch that it fits.

### Swatches
- A *mix* is the swatch's color at any brightness from black to its own, plus any share of the backdrop, or
  none where the empty set isn't green. A pixel in the rectangle *fits* if the nearest mix is within the
  tolerance in every channel, unless it's protected or doesn't stand out.
- A pixel that fits loses that mix's share, and then any tint beyond that of the swatch as it was given,
  even in a dark fold. Its opacity and mark follow from the share as usual.
- If several swatches fit, the least share wins, in whole 255ths, and then the most tint.
- No swatch is ignored as too green where the empty set isn't green.

### Marks and areas
- Clear glass and a shadow on the wall are reported as too similar, since one frame can't tell them
  from a green product.
- A pixel is also too similar if it loses over 32 levels of green that the backdrop's share doesn't
  explain, as a green shoe on a gray floor does. That holds for one that fits a swatch too, though it
  takes a tolerance well above the default for such a pixel to lose so much.
- For the report, the frame is cut into tiles of 8 by 8. A tile *counts* if it's more than half marked, or
  is in a block of 3 by 3 tiles that are each at least a quarter marked. A tile that the frame's edge cuts
  short is measured by the pixels that it has, and a block needs all nine tiles in the frame.
- An area is the rectangle around a group of counted tiles that touch, even at a corner, so it may reach
  a little past a window. Areas are in the reading order of each group's first tile.
- Soft edges and specks are marked in `similar`, but mostly aren't reported as areas. They can be at a
  sharp corner, in a tile that the frame's right or bottom edge cuts short, or where several run close
  together. An edge that's blurred over more than 4 pixels can be too.

### Refusals
- A buffer that's longer than its rows is refused, as a short one is. The last row may lack its padding.
- Bad swatches or a bad window are refused even for a strip that has no rows, or that they don't touch.
  So are bad swatches that lie outside the window.
