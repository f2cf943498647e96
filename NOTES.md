# Notes

## Open questions about the spec
None.

## Rules that must always hold
1. A protected pixel stays fully opaque, with exactly its original color, even outside a window. Any
   other pixel outside one becomes (0, 0, 0, 0), whatever its color, and no pixel there is marked.
2. An unprotected pixel that matches the backdrop at its place becomes fully transparent. Being within
   the tolerance of the empty set's own pixel there is always enough. So the empty set vanishes,
   however unevenly it's lit and however it's creased.
3. Removing spill never adds green.
4. A frame gets the same bytes whether it's keyed whole or in strips, and whatever the order of its
   swatches.
5. A product with no green in it, and unlike the backdrop, stays solid and keeps its color, unless it
   fits a swatch or is outside a window.
6. Nothing that can be told from the backdrop fades far without being marked as too similar, unless it's
   outside a window. With the defaults, every pixel that comes out partly see-through is marked.
7. A call with the wrong sizes is refused and changes nothing. So is one with more than 8 swatches, or
   with a swatch or a window whose width or height is under 1. It never crashes the studio's program.
8. Every tile that counts lies within an area, and no area is reported without one. Wherever a patch
   of 12 by 12 pixels is marked, an area is reported.
9. Light spill on a gray or white product makes no hole in it, and isn't marked as too similar,
   unless it fits a swatch or is outside a window. With the defaults, spill is light up to about an
   eighth of the wall.
10. A frame is keyed in time for live video, so the loops over its pixels keep their vector code. With
    no swatches or no window it pays nothing for them. With two swatches, each over a quarter of a 1080p
    frame, one core of a processor with AVX2 keys 60 frames a second, with a window or without.
11. An unprotected pixel of exactly a swatch's color, in its rectangle, stays opaque and keeps that
    color, whatever other swatches there are. The only exceptions are where it doesn't stand out, it's
    outside a window, or the swatch is ignored as too green.
12. No way of copying, moving, assigning or swapping C++ keyers leaves one that crashes when it's used.
    One that was moved from works as a copy does. The model is shared, and freed once no keyer has it.

## Other rules that a user would notice
- The alpha of the frame, the plate and a swatch is ignored on the way in. Levels are used as they are,
  with no gamma conversion.
- Clear glass and a shadow on the wall are reported as too similar, since one frame can't tell them
  from a green product.
- The mask is all or nothing. A protected pixel keeps its spill, and is never marked as too similar.
- A product that matches the backdrop within the tolerance vanishes with no report, unless it's
  protected. Nothing in a frame tells it from the wall.
- Where the empty set isn't green (its green is less than 24 levels above the larger of red and
  blue), as on a gray floor, what matches it still vanishes. What clearly differs stays opaque, and
  loses its green tint, or just what's beyond the tint of a swatch that it fits.
- A pixel is also too similar if it loses over 32 levels of green that the backdrop's share doesn't
  explain, as a green shoe on a gray floor does. That holds for one that fits a swatch too, though it
  takes a tolerance well above the default for such a pixel to lose so much.
- Transparency starts above `spill_share`, and grows twice as fast as the share until it has caught up.
- Just past the tolerance of the nearer of the model's two colors, a pixel counts as mostly backdrop,
  by 32/255 less for each level. So it fades in over 8 levels, unless its tint gives a larger share.
- A `similar_share` of 0 marks every unprotected pixel that doesn't match, whatever its color, unless
  it's outside a window.
- A highlight on glass is made as opaque as it's bright, so no channel is ever above the alpha.
- An area is the rectangle around a group of counted tiles that touch, even at a corner, whichever way
  they count. Areas are in the reading order of each group's first tile.
- Soft edges and specks are marked in `similar`, but mostly aren't reported as areas. They can be at a
  sharp corner, in a tile that the frame's right or bottom edge cuts short, or where several run close
  together. An edge that's blurred over more than 4 pixels can be too.
- A buffer that's longer than its rows is refused, as a short one is. The last row may lack its padding.
- The tint that a pixel may keep is that of the swatch as it was given, even in a dark fold.
- Swatches are compared by their shares in whole 255ths. So where two shares round alike, the swatch
  with more tint wins.
- A swatch that's ignored as too green raises no error. Its product is keyed as with no swatch.
- Bad swatches or a bad window are refused even for a strip that has no rows, or that they don't touch.
  So are bad swatches that lie outside the window.
