// The rules of NOTES.md, stated about the calls that the studio's program makes. A claim can't call
// a function that edits its argument, so each rule has a function that makes the calls on copies.
// `seen` is the camera's frame, and `stale` is whatever `similar` held before the call.

import ./areas
import ./backdrop
import ./greenscreen {
  Area, Keyer, Length, Pixel, Settings, Swatch, are_allowed, default_settings, has_pixels,
}
import ./layout { Layout }
import ./pixel { Keyed, is_separated, is_within }
import ./swatch_rules { applies, is_near_a_mix }
import ./swatches as swatching

// What a frame or a strip became.
pub data Output { frame: List<Pixel>, similar: List<u8> }

// One frame, keyed with swatches or a window, and again without.
pub data Comparison { given: Output, without: Output }

pub data BothWays { whole: Output, strip: Output }

// One of the three exported calls for a frame, or for a strip, with the arguments that set it
// apart. A rule that takes any Call is proved of each.
pub type Call = plain | with_swatches(List<Swatch>) | in_window(Area, List<Swatch>)

spec fn Call.swatches(self) -> [Swatch] {
  match self {
    :plain => []
    :with_swatches(swatches) | :in_window(_, swatches) => swatches
  }
}

spec fn Call.window(self) -> Area? {
  if self is :in_window(window, _) { window } else { none }
}

spec fn Call.is_allowed(self) -> Bool {
  are_allowed(@swatches()) and if @window() is some(window) { has_pixels(window) } else { true }
}

// This and the next function make the calls. Their claims pass on those of the exports, so that no
// rule's proof has to go through each kind of call.
fn key_copy_of_frame(
  keyer: Keyer,
  seen: [Pixel],
  stride: i32,
  mask: [u8],
  stale: [u8],
  call: Call,
) -> Output {
  claim succeeds == (keyer.accepts_frame(seen, stride, mask, stale) and call.is_allowed())
  claim if succeeds {
    result.frame.size == seen.size
      and result.similar.size == mask.size
      and keyer.has_keyed(
        0,
        keyer.height,
        seen,
        result.frame,
        stride,
        mask,
        result.similar,
        call.window(),
        call.swatches(),
      )
  }

  var frame = copy seen, similar = copy stale
  _ = match call {
    :plain => keyer.key_frame(edit frame, stride, mask, edit similar)
    :with_swatches(swatches) =>
      keyer.key_frame_with_swatches(edit frame, stride, mask, edit similar, swatches)
    :in_window(window, swatches) =>
      keyer.key_frame_in_window(edit frame, stride, mask, edit similar, window, swatches)
  }

  Output { frame, similar }
}

fn key_copy_of_strip(
  keyer: Keyer,
  top: i32,
  rows: i32,
  seen: [Pixel],
  stride: i32,
  mask: [u8],
  call: Call,
) -> Output {
  claim succeeds == (keyer.accepts_strip(top, rows, seen, stride, mask, mask) and call.is_allowed())
  claim if succeeds {
    result.frame.size == seen.size
      and result.similar.size == mask.size
      and keyer.has_keyed(
        top,
        rows,
        seen,
        result.frame,
        stride,
        mask,
        result.similar,
        call.window(),
        call.swatches(),
      )
  }

  var frame = copy seen, similar = List.filled(mask.size, u8(0))
  match call {
    :plain => keyer.key_strip(top, rows, edit frame, stride, mask, edit similar)
    :with_swatches(swatches) =>
      keyer.key_strip_with_swatches(top, rows, edit frame, stride, mask, edit similar, swatches)
    :in_window(window, swatches) =>
      keyer.key_strip_in_window(top, rows, edit frame, stride, mask, edit similar, window, swatches)
  }

  Output { frame, similar }
}

// Rules 1, 2, 3, 5, 6 and 11, for each pixel of a frame. `keyed_in_window_and_without` carries them
// over to the inside of a window.
pub fn keyed_frame(
  keyer: Keyer,
  seen: [Pixel],
  stride: i32,
  mask: [u8],
  stale: [u8],
  call: Call,
) -> Output {
  proved require call.window() is none
  claim if succeeds {
    every y in 0..keyer.height {
      every x in 0..keyer.width {
        spec before = seen[y * stride + x]
        spec after = result.frame[y * stride + x]
        spec is_marked = result.similar[y * keyer.width + x] == 255

        after.green <= before.green
          and max(after.red, max(after.green, after.blue)) <= after.alpha
          and if mask[y * keyer.width + x] != 0 {
            after == Pixel { ..before, alpha: 255 } and not is_marked
          } else if keyer.is_near_backdrop(before, x, y, keyer.settings.tolerance) {
            after == Pixel { red: 0, green: 0, blue: 0, alpha: 0 } and not is_marked
          } else {
            is_marked or 255 - after.alpha < keyer.settings.similar_share
          }
      }
    }
  }

  // With the defaults, whatever is partly see-through is marked.
  claim if succeeds and keyer.settings == default_settings() {
    every y in 0..keyer.height {
      every x in 0..keyer.width {
        if 0 < result.frame[y * stride + x].alpha < 255 {
          result.similar[y * keyer.width + x] == 255
        }
      }
    }
  }

  // With no swatches, a pixel that isn't protected and doesn't match loses the backdrop's share and
  // all of its tint. So one that's plainly a product is untouched.
  claim if succeeds and call.swatches().is_empty() {
    every y in 0..keyer.height {
      every x in 0..keyer.width {
        spec before = seen[y * stride + x]
        spec after = result.frame[y * stride + x]
        spec byte = result.similar[y * keyer.width + x]
        spec keyed = Keyed { pixel: after, is_too_similar: byte == 255 }
        spec is_plainly_product = before.green <= max(before.red, before.blue)
          and not keyer.is_near_backdrop(before, x, y, keyer.settings.tolerance + 7)

        (byte == 0 or byte == 255)
          and (mask[y * keyer.width + x] != 0
            or keyer.is_near_backdrop(before, x, y, keyer.settings.tolerance)
            or (is_separated(keyed, before, keyer.backdrop_at(x, y), keyer.settings)
              and after.green <= max(after.red, after.blue)
              and (after == Pixel { ..before, alpha: 255 } or not is_plainly_product)))
      }
    }
  }

  // A pixel of a swatch's color keeps it.
  claim if succeeds {
    every y in 0..keyer.height {
      every x in 0..keyer.width {
        spec before = seen[y * stride + x]
        spec is_a_swatch = any swatch in call.swatches() {
          applies(swatch, keyer.backdrop_at(x, y).color, x, y)
            and is_within(before, swatch.color, 0)
        }

        if is_a_swatch and not keyer.is_near_backdrop(before, x, y, keyer.settings.tolerance + 7) {
          result.frame[y * stride + x] == Pixel { ..before, alpha: 255 }
        }
      }
    }
  }

  out = key_copy_of_frame(keyer, seen, stride, mask, stale, call)
  prove every y in 0..keyer.height {
    every x in 0..keyer.width {
      spec keyed = Keyed {
        pixel: out.frame[y * stride + x],
        is_too_similar: out.similar[y * keyer.width + x] == 255,
      }

      keyed == swatching.keyed_at(
        seen[y * stride + x],
        keyer.backdrop_at(x, y),
        mask[y * keyer.width + x] != 0,
        keyer.settings,
        call.swatches(),
        x,
        y,
      )
    }
  }

  out
}

// Rule 2, for a later frame, and in terms of what the studio passes in: an unprotected pixel that
// matches the plate's pixel at its place vanishes, whatever is around it.
pub fn keyed_against_plate(
  plate: [Pixel],
  shape: Layout,
  settings: Settings,
  seen: [Pixel],
  mask: [u8],
  stale: [u8],
) -> Output {
  require shape.fits(plate.size), shape.rows >= 1, seen.size == plate.size
  require mask.size == shape.rows * shape.width, stale.size == mask.size
  claim succeeds and result.frame.size == seen.size and result.similar.size == mask.size
  claim if succeeds {
    every y in 0..shape.rows {
      every x in 0..shape.width {
        spec at = y * shape.stride + x

        if mask[y * shape.width + x] == 0 and is_within(seen[at], plate[at], settings.tolerance) {
          result.frame[at] == Pixel { red: 0, green: 0, blue: 0, alpha: 0 }
            and result.similar[y * shape.width + x] == 0
        }
      }
    }
  }

  keyer = Keyer.new(plate, i32(shape.width), i32(shape.rows), i32(shape.stride), settings)
  keyed_frame(keyer, seen, i32(shape.stride), mask, stale, :plain)
}

// Rule 2, for a later picture with noise of its own: a color that matches the plate all around a
// place matches the backdrop there, so `keyed_frame` says that it vanishes.
pub fn keyer_that_matches(
  seen: Pixel,
  plate: [Pixel],
  shape: Layout,
  x: Length,
  y: Length,
  settings: Settings,
) -> Keyer {
  require shape.fits(plate.size), x < shape.width, y < shape.rows
  proved require backdrop.matches_around(seen, plate, shape, x, y, settings.tolerance)
  claim succeeds
    and result.width == shape.width
    and result.height == shape.rows
    and result.is_near_backdrop(seen, x, y, settings.tolerance)

  keyer = Keyer.new(plate, i32(shape.width), i32(shape.rows), i32(shape.stride), settings)
  proof backdrop.the_mean_is_no_farther(
    seen,
    keyer.backdrop_at(x, y).color,
    plate,
    shape,
    x,
    y,
    settings.tolerance,
  )
  keyer
}

// A pixel that can't fit a swatch gets the bytes that `key_frame` gives it.
pub fn keyed_with_and_without(
  keyer: Keyer,
  seen: [Pixel],
  stride: i32,
  mask: [u8],
  stale: [u8],
  swatches: [Swatch],
) -> Comparison {
  claim succeeds == (keyer.accepts_frame(seen, stride, mask, stale) and are_allowed(swatches))
  claim if succeeds {
    every y in 0..keyer.height {
      every x in 0..keyer.width {
        spec at = y * stride + x
        spec byte = y * keyer.width + x
        spec behind = keyer.backdrop_at(x, y).color
        spec may_fit = mask[byte] == 0
          and not keyer.is_near_backdrop(seen[at], x, y, keyer.settings.tolerance + 7)
          and any swatch in swatches {
            applies(swatch, behind, x, y)
              and is_near_a_mix(seen[at], swatch.color, behind, keyer.settings.tolerance + 2)
          }

        may_fit
          or (result.given.frame[at] == result.without.frame[at]
            and result.given.similar[byte] == result.without.similar[byte])
      }
    }
  }

  Comparison {
    given: key_copy_of_frame(keyer, seen, stride, mask, stale, :with_swatches(swatches)),
    without: key_copy_of_frame(keyer, seen, stride, mask, stale, :plain),
  }
}

// Rule 1, for a window. A pixel inside it gets the bytes that it gets with no window.
pub fn keyed_in_window_and_without(
  keyer: Keyer,
  seen: [Pixel],
  stride: i32,
  mask: [u8],
  stale: [u8],
  window: Area,
  swatches: [Swatch],
) -> Comparison {
  claim succeeds
    == (keyer.accepts_frame(seen, stride, mask, stale)
      and are_allowed(swatches)
      and has_pixels(window))

  claim if succeeds {
    every y in 0..keyer.height {
      every x in 0..keyer.width {
        spec at = y * stride + x
        spec byte = y * keyer.width + x

        if 0 <= x - window.left < window.width and 0 <= y - window.top < window.height {
          result.given.frame[at] == result.without.frame[at]
            and result.given.similar[byte] == result.without.similar[byte]
        } else {
          result.given.similar[byte] == 0
            and (mask[byte] != 0
              or result.given.frame[at] == Pixel { red: 0, green: 0, blue: 0, alpha: 0 })
        }
      }
    }
  }

  // No window, however badly it's placed, takes a protected product off the air.
  claim if succeeds {
    every y in 0..keyer.height {
      every x in 0..keyer.width {
        if mask[y * keyer.width + x] != 0 {
          result.given.frame[y * stride + x] == Pixel { ..seen[y * stride + x], alpha: 255 }
        }
      }
    }
  }

  Comparison {
    given: key_copy_of_frame(keyer, seen, stride, mask, stale, :in_window(window, swatches)),
    without: key_copy_of_frame(keyer, seen, stride, mask, stale, :with_swatches(swatches)),
  }
}

// Rule 4: any strip, keyed by itself, gets the bytes that its rows get in the whole frame, even if
// it's given the swatches in another order.
pub fn keyed_both_ways(
  keyer: Keyer,
  seen: [Pixel],
  stride: i32,
  mask: [u8],
  stale: [u8],
  top: i32,
  rows: i32,
  for_whole: Call,
  for_strip: Call,
) -> BothWays {
  require 0 <= top, 1 <= rows, top + rows <= keyer.height
  proved require keyer.accepts_frame(seen, stride, mask, stale) and for_whole.is_allowed()
  proved require for_strip.window() == for_whole.window()
  proved require is_permutation(for_whole.swatches(), for_strip.swatches())
  claim succeeds
    and result.whole.frame.size == seen.size
    and result.strip.similar.size == rows * keyer.width

  claim if succeeds {
    spec whole = result.whole
    spec strip = result.strip
    every y in 0..rows {
      every x in 0..keyer.width {
        strip.frame[y * stride + x] == whole.frame[(top + y) * stride + x]
          and strip.similar[y * keyer.width + x] == whole.similar[(top + y) * keyer.width + x]
      }
    }
  }

  whole = key_copy_of_frame(keyer, seen, stride, mask, stale, for_whole)

  first_pixel = Int(top) * stride
  first_byte = top * keyer.width
  pixels = seen[first_pixel..first_pixel + Int(rows - 1) * stride + keyer.width]
  strip_mask = mask[first_byte..first_byte + rows * keyer.width]
  strip = key_copy_of_strip(keyer, top, rows, pixels, stride, strip_mask, for_strip)

  spec tolerance = keyer.settings.tolerance
  prove every y in 0..rows {
    every x in 0..keyer.width {
      spec before = seen[(top + y) * stride + x]
      spec behind = keyer.backdrop_at(x, top + y).color
      swatching.best_fit(before, behind, tolerance, for_whole.swatches(), x, top + y)
        == swatching.best_fit(before, behind, tolerance, for_strip.swatches(), x, top + y)
    }
  } by {
    swatch_rules.the_order_never_matters(
      seen[(top + y) * stride + x],
      keyer.backdrop_at(x, top + y).color,
      tolerance,
      for_whole.swatches(),
      for_strip.swatches(),
      x,
      top + y,
    )
  }

  BothWays { whole, strip }
}

// Rule 8: wherever a patch of 12 by 12 pixels is marked, the report has an area on it.
pub proof fn a_patch_is_reported(
  found: [Area],
  similar: [u8],
  width: Length,
  height: Length,
  left: Length,
  top: Length,
) {
  require similar.size == height * width, areas.misses_nothing(found, similar, width, height)
  require left + 12 <= width, top + 12 <= height
  require every y in top..top + 12 {
    every x in left..left + 12 { similar[y * width + x] != 0 }
  }

  claim any area in found {
    area.left <= left + 6 < area.left + area.width and area.top <= top + 6 < area.top + area.height
  }

  areas.a_patch_fills_a_tile(similar, width, height, left, top)
}

// Rule 8, for stripes: wherever marked stripes run across a patch of 31 by 31 pixels, with at most
// 3 rows between them, the report has an area on it.
pub proof fn stripes_are_reported(
  found: [Area],
  similar: [u8],
  width: Length,
  height: Length,
  left: Length,
  top: Length,
) {
  require similar.size == height * width, areas.misses_nothing(found, similar, width, height)
  require left + 31 <= width, top + 31 <= height
  require areas.is_striped(similar, width, left, top)

  claim any area in found {
    area.left <= left + 15 < area.left + area.width
      and area.top <= top + 15 < area.top + area.height
  }

  areas.stripes_fill_a_block(similar, width, height, left, top)
}
