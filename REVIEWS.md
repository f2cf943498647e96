# Reviews

## 2027-01-07, at 2ac6309

**No bug found.**

### What I tried
All of it was from C++, against the release build, with drawn pictures and no real footage.

- 20,000 random frames (81 million pixels) against a separate, slow model of the rules. They had uneven
  and noisy sets, any settings, masks, padding, up to 8 swatches, and rectangles out to an int's limits.
  Every area agreed, in order. So did every pixel and mark, but for 127 that lie on a rounding tie in a
  swatch's fit, which the swatches' ticket allows.
- The same frames in random strips on several threads with the swatches shuffled, as BGRA, and without
  their window. Every byte that should be the same was.
- Glass, spill and soft edges built from a known answer, stripes, README.md's examples and the demo.
- Wrong and extreme sizes, buffers that are empty, adjacent or overlapping, a small stack, a host that
  traps float errors, and 3,000 keyers each made on one thread and freed on another. Nothing crashed.
- Speed. A 1080p frame with two quarter swatches and a window took 8 to 12 ms, and an 8K one about
  0.2 s. Frames of 1 by 2,000,000 and 2,000,000 by 1 took less.

### Gaps, for the owner to decide
Each follows from the rules as they're written, but could spoil a picture. The wall is (40, 180, 60),
with the defaults and no swatch, unless it says otherwise.

**With no area in the report:**

1. **A protected pixel goes on air outside the window.** Protected red stays (200, 40, 60, 255) there,
   so a masked rail of clothes isn't cut off. This is the open question in NOTES.md.
2. **Camera noise makes pinholes in solid cloth, even when it's within the tolerance.** Of 1,024 pixels,
   this many came out partly see-through. They were marked, but too scattered for an area.

   | Cloth | Wall | Noise | Pinholes |
   |-|-|-|-|
   | White (240, 240, 240) | (16, 72, 24) | ±5 | 16 |
   | Gray with a twelfth of spill, (153, 165, 155) | (40, 180, 60) | ±5 | 72 |
   | Olive (107, 142, 35), with its swatch | (16, 72, 24) | ±5 | 117 |
   | (50, 90, 50), with its swatch, the greenest allowed | (40, 180, 60) | ±3 | 231 |

3. **A pale green swatch turns sheer white cloth into solid green.** A white veil that lets a quarter
   through is seen as (181, 216, 186). With a swatch of (228, 228, 228), it rightly becomes
   (171, 171, 171, 191), marked. Add a mint swatch of (180, 215, 185) over it, and it becomes
   (181, 215, 186, 255), unmarked. Half-clear glass does the same under a swatch of (130, 205, 140).
4. **Broad green stripes and dots become holes.** With (30, 140, 70), stripes 8 rows wide and 16 apart
   get no area if they start 4 rows into a tile, though they cover a third of the cloth. Nor do dots of
   5 by 5 in every 16 by 16. All are marked.
5. **The floor takes products with no mark.** On an empty set of (120, 120, 120), a shoe of
   (128, 128, 128) vanishes, and mint becomes (180, 185, 185, 255).
6. **Lowering `spill_share` alone leaves fading unmarked.** At 0, (100, 115, 100) gets an alpha of 224.

**With an area, so the operator is told:**

7. **A red dress's swatch spoils the hair and skin in its rectangle.** With a swatch of (200, 40, 60),
   tan skin of (198, 134, 96) becomes (176, 33, 62, 176), and brown hair of (60, 40, 30) becomes
   (53, 10, 20, 233). It's README.md's brown belt, but a rectangle can hardly leave out the model's arms.
8. **Spill is judged against the wall right behind the pixel.** Gray with a twelfth of the bright wall's
   light, (153, 165, 155), is opaque in front of it. It gets an alpha of 193 in front of a dim part,
   (13, 60, 20), and of 157 on a floor that the wall has tinted to (120, 146, 120).
9. **A swatch that's a little too dark, or too green, gives no error and little help.** Mint that's a
   tenth brighter than its swatch becomes (187, 188, 188, 188). Cloth of (49, 90, 49) with its own swatch
   becomes (35, 29, 29, 168).

The limits that earlier tickets accepted are as README.md says: colored glass, a very dark wall, very
pale green cloth, pinstripes and a narrow strap.
