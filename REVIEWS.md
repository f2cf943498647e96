# Reviews

## 2027-01-07, at 2ac6309

**No bug found.**

### What I tried
All of it was from C++, against the release build, with drawn pictures and no real footage.

- 20,000 random frames (81 million pixels) against a separate, slow model of the rules. They had uneven
  and noisy sets, any settings, masks, padding, up to 8 swatches, and rectangles out to an int's limits.
  Every area agreed, in order. So did every pixel and mark, but for 127 that lie on a rounding tie in a
  swatch's fit, which the swatches' ticket allows.
- The same frames in random strips on several threads with the swatches shuffled, as BGRA, and without
  their window. Every byte that should be the same was.
- Glass, spill and soft edges built from a known answer, stripes, README.md's examples and the demo.
- Wrong and extreme sizes, buffers that are empty, adjacent or overlapping, a small stack, a host that
  traps float errors, and 3,000 keyers each made on one thread and freed on another. Nothing crashed.
- Speed. A 1080p frame with two quarter swatches and a window took 8 to 12 ms, and an 8K one about
  0.2 s. Frames of 1 by 2,000,000 and 2,000,000 by 1 took less.

### Gaps, for the owner to decide
Each follows from the rules as they're written, but could spoil a picture. The wall is (40, 180, 60),
with the defaults and no swatch, unless it says otherwise.

**With no area in the report:**

1. **A protected pixel goes on air outside the window.** Protected red stays (200, 40, 60, 255) there,
   so a masked rail of clothes isn't cut off. This is the open question in NOTES.md.
2. **Camera noise makes pinholes in solid cloth, even when it's within the tolerance.** Of 1,024 pixels,
   this many came out partly see-through. They were marked, but too scattered for an area.

   | Cloth | Wall | Noise | Pinholes |
   |-|-|-|-|
   | White (240, 240, 240) | (16, 72, 24) | ±5 | 16 |
   | Gray with a twelfth of spill, (153, 165, 155) | (40, 180, 60) | ±5 | 72 |
   | Olive (107, 142, 35), with its swatch | (16, 72, 24) | ±5 | 117 |
   | (50, 90, 50), with its swatch, the greenest allowed | (40, 180, 60) | ±3 | 231 |

3. **A pale green swatch turns sheer white cloth into solid green.** A white veil that lets a quarter
   through is seen as (181, 216, 186). With a swatch of (228, 228, 228), it rightly becomes
   (171, 171, 171, 191), marked. Add a mint swatch of (180, 215, 185) over it, and it becomes
   (181, 215, 186, 255), unmarked. Half-clear glass does the same under a swatch of (130, 205, 140).
4. **Broad green stripes and dots become holes.** With (30, 140, 70), stripes 8 rows wide and 16 apart
   get no area if they start 4 rows into a tile, though they cover a third of the cloth. Nor do dots of
   5 by 5 in every 16 by 16. All are marked.
5. **The floor takes products with no mark.** On an empty set of (120, 120, 120), a shoe of
   (128, 128, 128) vanishes, and mint becomes (180, 185, 185, 255).
6. **Lowering `spill_share` alone leaves fading unmarked.** At 0, (100, 115, 100) gets an alpha of 224.

**With an area, so the operator is told:**

7. **A red dress's swatch spoils the hair and skin in its rectangle.** With a swatch of (200, 40, 60),
   tan skin of (198, 134, 96) becomes (176, 33, 62, 176), and brown hair of (60, 40, 30) becomes
   (53, 10, 20, 233). It's README.md's brown belt, but a rectangle can hardly leave out the model's arms.
8. **Spill is judged against the wall right behind the pixel.** Gray with a twelfth of the bright wall's
   light, (153, 165, 155), is opaque in front of it. It gets an alpha of 193 in front of a dim part,
   (13, 60, 20), and of 157 on a floor that the wall has tinted to (120, 146, 120).
9. **A swatch that's a little too dark, or too green, gives no error and little help.** Mint that's a
   tenth brighter than its swatch becomes (187, 188, 188, 188). Cloth of (49, 90, 49) with its own swatch
   becomes (35, 29, 29, 168).

The limits that earlier tickets accepted are as README.md says: colored glass, a very dark wall, very
pale green cloth, pinstripes and a narrow strap.

## 2027-01-07, a second review, at 7eb7628

**No bug found.**

### What I tried
I looked where the first review didn't, again against the release build and with no real footage.

- All 16.7 million colors against an exact model, for each of 200 pairs of a backdrop and a swatch. Most
  swatches were the greenest allowed, which is hardest on the floats. Others were black, white or on a
  gray floor. Every pixel and mark agreed, apart from the rounding that the swatches' ticket allows.
- The code for processors without AVX2, forced on this one, and a host that changes the rounding mode.
  Each gave the same bytes and areas on 3,000 random frames.
- Other hosts: plain C, `-O0`, `-ffast-math`, `-flto`, `-static`, sanitizers, valgrind, keying before
  `main`, and two plugins that were loaded, used on threads and unloaded 300 times. All worked.
- A million small frames, among new keyers and refused calls. The heap didn't grow. A stride of
  2,147,483,647 worked too.
- Frames that are hard on the report (all marked, 8,160 areas, blocks that just miss), thin swatches and
  unaligned buffers. At 1080p the median for each was under 10 ms.
- What a real camera and studio do: gamma, 4:2:2 and 4:2:0 color, light that drifts, a camera that's
  nudged, something left in the picture of the empty set, and a frame that's keyed twice.

### More gaps, for the owner to decide
These follow from the rules as they're written too, and the first nine still stand. The wall and the
defaults are as above.

**With no mark and no area:**

10. **Keying a pixel twice turns the wall solid black.** The alpha is ignored on the way in, so a cleared
    (0, 0, 0, 0) becomes (0, 0, 0, 255). Mint goes from (170, 170, 170, 193), marked, to
    (170, 170, 170, 255), and its area is gone. A studio would meet this if it keyed a held frame's buffer
    again, or if its strips overlapped. README.md doesn't warn of it.
11. **A gray floor goes on air once its light changes enough.** On an empty set of (120, 120, 120), a floor
    that's a tenth darker is reported. But at (102, 102, 102) or (138, 138, 138) it's solid, like any gray
    product. So is the band of floor that moves up over the wall when the camera is nudged.
12. **Dark green and teal cloth change color.** README.md warns only of pale cloth, but what matters is a
    tint of 15 or less. Bottle green of (20, 45, 30) becomes (15, 23, 23, 255), which is nearly black, and
    (0, 150, 136) becomes (0, 129, 129, 255). A swatch mends both.
13. **A swatch recolors other cloth that stays solid.** With a skin swatch of (224, 172, 140), khaki of
    (120, 110, 80) becomes brown, (115, 89, 73, 255). With no swatch it keeps its color. Unlike in gap 7,
    the operator isn't told.
14. **With 4:2:2 video, a swatch leaves part of the ring.** On a disc of (30, 40, 200) with its swatch and
    an edge 2 pixels wide, 96 of the 427 edge pixels that should be clearly see-through were solid. With
    full color none were. Red had 20 of 218 on an edge 1 pixel wide. Neither had any at 4 pixels.
15. **Gamma makes sheer white cloth too solid.** With the light mixed first and then encoded as BT.709, a
    white veil that lets a fifth through is seen as (205, 219, 206), and comes out opaque. Dark cloth errs
    the other way, though it's reported: (20, 20, 20) with a twelfth of spill gets an alpha of 205.

**Others:**

16. **Green squares that cover a quarter of a cloth can get no area,** like the dots in gap 4. Squares of
    3 pixels, 3 apart, never got one. Squares of 8, 8 apart, got none at 104 of their 256 offsets.
17. **Without AVX2, two swatches can miss 60 frames a second.** With two quarter swatches and a window, the
    median for 1080p was 12 to 17 ms over five runs, against under 9 with AVX2. NOTES.md's rule 10 names no
    processor.
18. **Using a C++ Keyer after `std::move` crashes the studio's program,** with a segmentation fault. That's
    the caller's mistake, but the header throws for the others that it can see.
