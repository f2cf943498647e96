// Cuts a frame down to its window, by which the operator says which part of it is wanted.

must not panic

import ./pixel { Pixel, transparent }

// What a pixel outside the window becomes. Protection outranks the window.
pub spec fn cut_off(seen: Pixel, is_protected: Bool) -> Pixel {
  if is_protected { Pixel { ..seen, alpha: 255 } } else { transparent }
}

// Clears a run of pixels that's outside the window, except for those that are protected.
pub simd fn clear(edit run: [Pixel], mask: [u8], edit similar: [u8]) {
  require mask.size == run.size, similar.size == run.size
  claim every x in 0..run.size {
    run[x] == cut_off((old run)[x], mask[x] != 0) and similar[x] == 0
  }

  for x in 0..run.size {
    opaque = Pixel { ..run[x], alpha: 255 }

    // This spells out `transparent` for speed. The constant would be loaded from memory, which
    // stops vectorization.
    run[x] = if mask[x] != 0 { opaque } else { Pixel { red: 0, green: 0, blue: 0, alpha: 0 } }
    similar[x] = 0
  }
}
