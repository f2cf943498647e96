// The rules of NOTES.md, stated about the calls that the studio's program makes. A claim can't call
// a function that edits its argument, so each rule has a function that makes the calls on copies.

import ./areas
import ./backdrop
import ./greenscreen { Area, Keyer, Length, Pixel, Settings, Swatch, are_allowed, default_settings }
import ./layout { Layout }
import ./pixel { Keyed, is_separated, is_within }
import ./swatch_rules { applies, is_near_a_mix }
import ./swatches as swatching

// What a whole frame became.
pub data Output { frame: List<Pixel>, similar: List<u8> }

// Rules 1, 2, 3, 5 and 6, for each pixel of a frame.
pub fn keyed_frame(keyer: Keyer, seen: [Pixel], stride: i32, mask: [u8], stale: [u8]) -> Output {
  claim if succeeds {
    every y in 0..keyer.height {
      every x in 0..keyer.width {
        spec before = seen[y * stride + x]
        spec after = result.frame[y * stride + x]
        spec is_marked = result.similar[y * keyer.width + x] == 255
        spec is_untouched = after == Pixel { ..before, alpha: 255 }
        spec is_plainly_product = before.green <= max(before.red, before.blue)
          and not keyer.is_near_backdrop(before, x, y, keyer.settings.tolerance + 7)

        after.green <= before.green
          and if mask[y * keyer.width + x] != 0 {
            is_untouched and not is_marked
          } else if keyer.is_near_backdrop(before, x, y, keyer.settings.tolerance) {
            after == Pixel { red: 0, green: 0, blue: 0, alpha: 0 } and not is_marked
          } else {
            after.green <= max(after.red, after.blue)
              and (is_untouched or not is_plainly_product)
              and (is_marked or 255 - after.alpha < keyer.settings.similar_share)
          }
      }
    }
  }

  // Every other pixel loses the backdrop's share, and is marked exactly when the rule says so.
  claim if succeeds {
    every y in 0..keyer.height {
      every x in 0..keyer.width {
        spec before = seen[y * stride + x]
        spec byte = result.similar[y * keyer.width + x]
        spec keyed = Keyed { pixel: result.frame[y * stride + x], is_too_similar: byte == 255 }

        (byte == 0 or byte == 255)
          and (mask[y * keyer.width + x] != 0
            or keyer.is_near_backdrop(before, x, y, keyer.settings.tolerance)
            or is_separated(keyed, before, keyer.backdrop_at(x, y), keyer.settings))
      }
    }
  }

  // With the defaults, whatever is partly see-through is marked.
  claim if succeeds and keyer.settings == default_settings() {
    every y in 0..keyer.height {
      every x in 0..keyer.width {
        if 0 < result.frame[y * stride + x].alpha < 255 {
          result.similar[y * keyer.width + x] == 255
        }
      }
    }
  }

  var frame = copy seen, similar = copy stale
  _ = keyer.key_frame(edit frame, stride, mask, edit similar)
  Output { frame, similar }
}

// Rule 2: keying the picture of the empty set, with nothing protected, leaves nothing.
pub fn keyed_plate(
  plate: [Pixel],
  width: i32,
  height: i32,
  stride: i32,
  settings: Settings,
  mask: [u8],
  stale: [u8],
) -> Output {
  require 1 <= width <= stride,
    1 <= height,
    Int(height - 1) * stride + width <= plate.size <= Int(height) * stride
  require mask.size == Int(height) * width, stale.size == mask.size, mask.all(byte => byte == 0)
  claim succeeds and result.frame.size == plate.size
  claim if succeeds {
    every y in 0..height {
      every x in 0..width { result.frame[y * stride + x].alpha == 0 }
    }
  }

  keyed_frame(Keyer.new(plate, width, height, stride, settings), plate, stride, mask, stale)
}

// Rule 2, for a later frame, and in terms of what the studio passes in: an unprotected pixel that
// matches the plate's pixel at its place vanishes, whatever is around it.
pub fn keyed_against_plate(
  plate: [Pixel],
  shape: Layout,
  settings: Settings,
  seen: [Pixel],
  mask: [u8],
  stale: [u8],
) -> Output {
  require shape.fits(plate.size), shape.rows >= 1, seen.size == plate.size
  require mask.size == shape.rows * shape.width, stale.size == mask.size
  claim succeeds and result.frame.size == seen.size and result.similar.size == mask.size
  claim if succeeds {
    every y in 0..shape.rows {
      every x in 0..shape.width {
        spec at = y * shape.stride + x

        if mask[y * shape.width + x] == 0 and is_within(seen[at], plate[at], settings.tolerance) {
          result.frame[at] == Pixel { red: 0, green: 0, blue: 0, alpha: 0 }
            and result.similar[y * shape.width + x] == 0
        }
      }
    }
  }

  keyer = Keyer.new(plate, i32(shape.width), i32(shape.rows), i32(shape.stride), settings)
  keyed_frame(keyer, seen, i32(shape.stride), mask, stale)
}

// Rule 2, for a later picture with noise of its own: a color that matches the plate all around a
// place matches the backdrop there, so `keyed_frame` says that it vanishes.
pub fn keyer_that_matches(
  seen: Pixel,
  plate: [Pixel],
  shape: Layout,
  x: Length,
  y: Length,
  settings: Settings,
) -> Keyer {
  require shape.fits(plate.size), x < shape.width, y < shape.rows
  proved require backdrop.matches_around(seen, plate, shape, x, y, settings.tolerance)
  claim succeeds
    and result.width == shape.width
    and result.height == shape.rows
    and result.is_near_backdrop(seen, x, y, settings.tolerance)

  keyer = Keyer.new(plate, i32(shape.width), i32(shape.rows), i32(shape.stride), settings)
  proof backdrop.the_mean_is_no_farther(
    seen,
    keyer.backdrop_at(x, y).color,
    plate,
    shape,
    x,
    y,
    settings.tolerance,
  )
  keyer
}

// Rule 4: any strip, keyed by itself, gets the bytes that its rows get in the whole frame.
pub fn keyed_both_ways(
  keyer: Keyer,
  seen: [Pixel],
  stride: i32,
  mask: [u8],
  stale: [u8],
  top: i32,
  rows: i32,
) -> (Output, Output) {
  require 0 <= top, 1 <= rows, top + rows <= keyer.height, keyer.width <= stride
  require (keyer.height - 1) * stride + keyer.width <= seen.size <= keyer.height * stride
  require mask.size == keyer.height * keyer.width, stale.size == mask.size
  claim succeeds
    and result.0.frame.size == seen.size
    and result.1.similar.size == rows * keyer.width

  claim if succeeds {
    spec whole = result.0
    spec strip = result.1
    every y in 0..rows {
      every x in 0..keyer.width {
        strip.frame[y * stride + x] == whole.frame[(top + y) * stride + x]
          and strip.similar[y * keyer.width + x] == whole.similar[(top + y) * keyer.width + x]
      }
    }
  }

  var frame = copy seen, similar = copy stale
  _ = keyer.key_frame(edit frame, stride, mask, edit similar)

  first_pixel = Int(top) * stride
  first_byte = top * keyer.width
  bytes = rows * keyer.width
  var strip = copy seen[first_pixel..first_pixel + Int(rows - 1) * stride + keyer.width]
  var strip_similar = List.filled(bytes, u8(0))
  keyer.key_strip(
    top,
    rows,
    edit strip,
    stride,
    mask[first_byte..first_byte + bytes],
    edit strip_similar,
  )

  (Output { frame, similar }, Output { frame: strip, similar: strip_similar })
}

// Rules 1, 2, 3, 6 and 11, for each pixel of a frame that has swatches.
pub fn keyed_with_swatches(
  keyer: Keyer,
  seen: [Pixel],
  stride: i32,
  mask: [u8],
  stale: [u8],
  swatches: [Swatch],
) -> Output {
  claim if succeeds {
    every y in 0..keyer.height {
      every x in 0..keyer.width {
        spec before = seen[y * stride + x]
        spec after = result.frame[y * stride + x]
        spec is_marked = result.similar[y * keyer.width + x] == 255

        after.green <= before.green
          and max(after.red, max(after.green, after.blue)) <= after.alpha
          and if mask[y * keyer.width + x] != 0 {
            after == Pixel { ..before, alpha: 255 } and not is_marked
          } else if keyer.is_near_backdrop(before, x, y, keyer.settings.tolerance) {
            after == Pixel { red: 0, green: 0, blue: 0, alpha: 0 } and not is_marked
          } else {
            is_marked or 255 - after.alpha < keyer.settings.similar_share
          }
      }
    }
  }

  // With the defaults, whatever is partly see-through is marked.
  claim if succeeds and keyer.settings == default_settings() {
    every y in 0..keyer.height {
      every x in 0..keyer.width {
        if 0 < result.frame[y * stride + x].alpha < 255 {
          result.similar[y * keyer.width + x] == 255
        }
      }
    }
  }

  // A pixel of a swatch's color keeps it.
  claim if succeeds {
    every y in 0..keyer.height {
      every x in 0..keyer.width {
        spec before = seen[y * stride + x]
        spec is_a_swatch = any swatch in swatches {
          applies(swatch, keyer.backdrop_at(x, y).color, x, y)
            and is_within(before, swatch.color, 0)
        }

        if is_a_swatch and not keyer.is_near_backdrop(before, x, y, keyer.settings.tolerance + 7) {
          result.frame[y * stride + x] == Pixel { ..before, alpha: 255 }
        }
      }
    }
  }

  var frame = copy seen, similar = copy stale
  _ = keyer.key_frame_with_swatches(edit frame, stride, mask, edit similar, swatches)
  prove every y in 0..keyer.height {
    every x in 0..keyer.width {
      spec keyed = Keyed {
        pixel: frame[y * stride + x],
        is_too_similar: similar[y * keyer.width + x] == 255,
      }

      keyed == swatching.keyed_at(
        seen[y * stride + x],
        keyer.backdrop_at(x, y),
        mask[y * keyer.width + x] != 0,
        keyer.settings,
        swatches,
        x,
        y,
      )
    }
  }

  Output { frame, similar }
}

// A pixel that can't fit a swatch gets the bytes that `key_frame` gives it.
pub fn keyed_with_and_without(
  keyer: Keyer,
  seen: [Pixel],
  stride: i32,
  mask: [u8],
  stale: [u8],
  swatches: [Swatch],
) -> (Output, Output) {
  claim if succeeds {
    every y in 0..keyer.height {
      every x in 0..keyer.width {
        spec at = y * stride + x
        spec byte = y * keyer.width + x
        spec behind = keyer.backdrop_at(x, y).color
        spec may_fit = mask[byte] == 0
          and not keyer.is_near_backdrop(seen[at], x, y, keyer.settings.tolerance + 7)
          and any swatch in swatches {
            applies(swatch, behind, x, y)
              and is_near_a_mix(seen[at], swatch.color, behind, keyer.settings.tolerance + 2)
          }

        may_fit
          or (result.0.frame[at] == result.1.frame[at]
            and result.0.similar[byte] == result.1.similar[byte])
      }
    }
  }

  var frame = copy seen, similar = copy stale
  _ = keyer.key_frame_with_swatches(edit frame, stride, mask, edit similar, swatches)
  var plain = copy seen, plain_similar = copy stale
  _ = keyer.key_frame(edit plain, stride, mask, edit plain_similar)
  (Output { frame, similar }, Output { frame: plain, similar: plain_similar })
}

// Rule 4: any strip gets the bytes that its rows get in the whole frame, even if it's given
// the swatches in another order.
pub fn keyed_both_ways_with_swatches(
  keyer: Keyer,
  seen: [Pixel],
  stride: i32,
  mask: [u8],
  stale: [u8],
  top: i32,
  rows: i32,
  swatches: [Swatch],
  reordered: [Swatch],
) -> (Output, Output) {
  require 0 <= top, 1 <= rows, top + rows <= keyer.height, keyer.width <= stride
  require (keyer.height - 1) * stride + keyer.width <= seen.size <= keyer.height * stride
  require mask.size == keyer.height * keyer.width, stale.size == mask.size
  proved require are_allowed(swatches) and is_permutation(swatches, reordered)
  claim succeeds
    and result.0.frame.size == seen.size
    and result.1.similar.size == rows * keyer.width

  claim if succeeds {
    spec whole = result.0
    spec strip = result.1
    every y in 0..rows {
      every x in 0..keyer.width {
        strip.frame[y * stride + x] == whole.frame[(top + y) * stride + x]
          and strip.similar[y * keyer.width + x] == whole.similar[(top + y) * keyer.width + x]
      }
    }
  }

  var frame = copy seen, similar = copy stale
  _ = keyer.key_frame_with_swatches(edit frame, stride, mask, edit similar, swatches)

  first_pixel = Int(top) * stride
  first_byte = top * keyer.width
  bytes = rows * keyer.width
  var strip = copy seen[first_pixel..first_pixel + Int(rows - 1) * stride + keyer.width]
  var strip_similar = List.filled(bytes, u8(0))
  keyer.key_strip_with_swatches(
    top,
    rows,
    edit strip,
    stride,
    mask[first_byte..first_byte + bytes],
    edit strip_similar,
    reordered,
  )

  prove every y in 0..rows {
    every x in 0..keyer.width {
      spec before = seen[(top + y) * stride + x]
      spec behind = keyer.backdrop_at(x, top + y).color
      swatching.best_fit(before, behind, keyer.settings.tolerance, swatches, x, top + y)
        == swatching.best_fit(before, behind, keyer.settings.tolerance, reordered, x, top + y)
    }
  } by {
    swatch_rules.the_order_never_matters(
      seen[(top + y) * stride + x],
      keyer.backdrop_at(x, top + y).color,
      keyer.settings.tolerance,
      swatches,
      reordered,
      x,
      top + y,
    )
  }

  (Output { frame, similar }, Output { frame: strip, similar: strip_similar })
}

// Rule 1, for a window. A pixel inside it gets the bytes that it gets with no window.
pub fn keyed_in_window_and_without(
  keyer: Keyer,
  seen: [Pixel],
  stride: i32,
  mask: [u8],
  stale: [u8],
  window: Area,
  swatches: [Swatch],
) -> (Output, Output) {
  claim succeeds
    == (keyer.width <= stride
      and (keyer.height - 1) * stride + keyer.width <= seen.size <= keyer.height * stride
      and mask.size == keyer.height * keyer.width
      and stale.size == mask.size
      and are_allowed(swatches)
      and window.width >= 1
      and window.height >= 1)

  claim if succeeds {
    every y in 0..keyer.height {
      every x in 0..keyer.width {
        spec at = y * stride + x
        spec byte = y * keyer.width + x

        if 0 <= x - window.left < window.width and 0 <= y - window.top < window.height {
          result.0.frame[at] == result.1.frame[at]
            and result.0.similar[byte] == result.1.similar[byte]
        } else {
          result.0.similar[byte] == 0
            and (mask[byte] != 0
              or result.0.frame[at] == Pixel { red: 0, green: 0, blue: 0, alpha: 0 })
        }
      }
    }
  }

  // No window, however badly it's placed, takes a protected product off the air.
  claim if succeeds {
    every y in 0..keyer.height {
      every x in 0..keyer.width {
        if mask[y * keyer.width + x] != 0 {
          result.0.frame[y * stride + x] == Pixel { ..seen[y * stride + x], alpha: 255 }
        }
      }
    }
  }

  var frame = copy seen, similar = copy stale
  _ = keyer.key_frame_in_window(edit frame, stride, mask, edit similar, window, swatches)
  var plain = copy seen, plain_similar = copy stale
  _ = keyer.key_frame_with_swatches(edit plain, stride, mask, edit plain_similar, swatches)
  (Output { frame, similar }, Output { frame: plain, similar: plain_similar })
}

// Rule 4: with any window, any strip gets the bytes that its rows get in the whole frame.
pub fn keyed_both_ways_in_window(
  keyer: Keyer,
  seen: [Pixel],
  stride: i32,
  mask: [u8],
  stale: [u8],
  top: i32,
  rows: i32,
  window: Area,
  swatches: [Swatch],
) -> (Output, Output) {
  require 0 <= top, 1 <= rows, top + rows <= keyer.height, keyer.width <= stride
  require (keyer.height - 1) * stride + keyer.width <= seen.size <= keyer.height * stride
  require mask.size == keyer.height * keyer.width, stale.size == mask.size
  proved require are_allowed(swatches) and window.width >= 1 and window.height >= 1
  claim succeeds
    and result.0.frame.size == seen.size
    and result.1.similar.size == rows * keyer.width

  claim if succeeds {
    spec whole = result.0
    spec strip = result.1
    every y in 0..rows {
      every x in 0..keyer.width {
        strip.frame[y * stride + x] == whole.frame[(top + y) * stride + x]
          and strip.similar[y * keyer.width + x] == whole.similar[(top + y) * keyer.width + x]
      }
    }
  }

  var frame = copy seen, similar = copy stale
  _ = keyer.key_frame_in_window(edit frame, stride, mask, edit similar, window, swatches)

  first_pixel = Int(top) * stride
  first_byte = top * keyer.width
  bytes = rows * keyer.width
  var strip = copy seen[first_pixel..first_pixel + Int(rows - 1) * stride + keyer.width]
  var strip_similar = List.filled(bytes, u8(0))
  keyer.key_strip_in_window(
    top,
    rows,
    edit strip,
    stride,
    mask[first_byte..first_byte + bytes],
    edit strip_similar,
    window,
    swatches,
  )

  (Output { frame, similar }, Output { frame: strip, similar: strip_similar })
}

// Rule 8: wherever a patch of 12 by 12 pixels is marked, the report has an area on it.
pub proof fn a_patch_is_reported(
  found: [Area],
  similar: [u8],
  width: Length,
  height: Length,
  left: Length,
  top: Length,
) {
  require similar.size == height * width, areas.misses_nothing(found, similar, width, height)
  require left + 12 <= width, top + 12 <= height
  require every y in top..top + 12 {
    every x in left..left + 12 { similar[y * width + x] != 0 }
  }

  claim any area in found {
    area.left <= left + 6 < area.left + area.width and area.top <= top + 6 < area.top + area.height
  }

  areas.a_patch_fills_a_tile(similar, width, height, left, top)
}

// Rule 8, for stripes: wherever marked stripes run across a patch of 31 by 31 pixels, with at most
// 3 rows between them, the report has an area on it.
pub proof fn stripes_are_reported(
  found: [Area],
  similar: [u8],
  width: Length,
  height: Length,
  left: Length,
  top: Length,
) {
  require similar.size == height * width, areas.misses_nothing(found, similar, width, height)
  require left + 31 <= width, top + 31 <= height
  require areas.is_striped(similar, width, left, top)

  claim any area in found {
    area.left <= left + 15 < area.left + area.width
      and area.top <= top + 15 < area.top + area.height
  }

  areas.stripes_fill_a_block(similar, width, height, left, top)
}
