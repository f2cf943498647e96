// Cuts a frame down to its window, by which the operator says which part of it is wanted.
//
// A window is a rectangle in the whole frame's coordinates, and may reach outside it.

must not panic

import ./areas { Area }
import ./layout { Length }
import ./pixel { Pixel, transparent }
import ./swatches { covers }

// The columns of row `y` that are inside the window, from the first up to but not including the
// second. They're equal if there are none.
pub fn columns_inside(window: Area, y: Length, width: Length) -> (Length, Length) {
  claim result.0 <= result.1 <= width
  claim every x in 0..width { (result.0 <= x < result.1) == covers(window, x, y) }

  if not (window.top <= y < Int(window.top) + window.height) { return (0, 0) }
  from = Int(window.left).clamp(0, width)
  (from, (Int(window.left) + window.width).clamp(from, width))
}

// What a pixel outside the window becomes. Protection outranks the window.
pub spec fn cut_off(seen: Pixel, is_protected: Bool) -> Pixel {
  if is_protected { Pixel { ..seen, alpha: 255 } } else { transparent }
}

// Clears a run of pixels that's outside the window, except for those that are protected.
pub simd fn clear(edit run: [Pixel], mask: [u8], edit similar: [u8]) {
  require mask.size == run.size, similar.size == run.size
  claim every x in 0..run.size {
    run[x] == cut_off((old run)[x], mask[x] != 0) and similar[x] == 0
  }

  for x in 0..run.size {
    opaque = Pixel { ..run[x], alpha: 255 }
    run[x] = if mask[x] != 0 { opaque } else { Pixel { red: 0, green: 0, blue: 0, alpha: 0 } }
    similar[x] = 0
  }
}
