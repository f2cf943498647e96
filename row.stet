// Keys one row of a frame. Nearly all of a frame's time goes in the loops that start here.
//
// `colors` and `samples` are the two halves of each pixel's Backdrop.

must not panic

import ./layout { Length }
import ./mixes { Fit, no_fit }
import ./pixel { Backdrop, Keyed, Pixel, Settings }
import ./rectangles { Area, covered_part, covers, has_row }
import ./swatches as swatching { Swatch }
import ./window { clear, cut_off }

// A row that has swatches is keyed this many pixels at a time, so that their fits need no heap.
pub const block_size = 256

// What a pixel becomes at this place in a frame that has a window.
pub spec fn keyed_at(
  seen: Pixel,
  backdrop: Backdrop,
  is_protected: Bool,
  settings: Settings,
  window: Area,
  swatches: [Swatch],
  x: Int,
  y: Int,
) -> Keyed {
  if covers(window, x, y) {
    swatching.keyed_at(seen, backdrop, is_protected, settings, swatches, x, y)
  } else {
    Keyed { pixel: cut_off(seen, is_protected), is_too_similar: false }
  }
}

// Keys the part of row `y` that's inside the window, and clears the rest.
pub fn key_in_window(
  edit row: [Pixel],
  colors: [Pixel],
  samples: [Pixel],
  mask: [u8],
  edit similar: [u8],
  settings: Settings,
  window: Area,
  swatches: [Swatch],
  y: Length,
) {
  require colors.size == row.size, samples.size == row.size
  require mask.size == row.size, similar.size == row.size, row.size < 1 << 31
  claim every x in 0..row.size {
    spec behind = Backdrop { color: colors[x], sample: samples[x] }
    spec keyed = keyed_at((old row)[x], behind, mask[x] != 0, settings, window, swatches, x, y)
    row[x] == keyed.pixel and similar[x] == mark(keyed)
  }

  // An empty run isn't cleared, so that a frame with no window doesn't pay for the calls.
  (from, to) = covered_part(window, 0, y, row.size)
  if from > 0 { clear(edit row[..from], mask[..from], edit similar[..from]) }
  if to < row.size { clear(edit row[to..], mask[to..], edit similar[to..]) }

  edit inside = row[from..to]
  edit marks = similar[from..to]
  if swatches.any(swatch => has_row(swatch.area, y)) {
    key_with_swatches(
      edit inside,
      colors[from..to],
      samples[from..to],
      mask[from..to],
      edit marks,
      settings,
      swatches,
      from,
      y,
    )
  } else {
    key_without_swatches(
      edit inside,
      colors[from..to],
      samples[from..to],
      mask[from..to],
      edit marks,
      settings,
    )
  }
}

// This is `key_block` with no fits. It's a copy for speed, so that a row with no swatches pays
// nothing for them.
simd fn key_without_swatches(
  edit row: [Pixel],
  colors: [Pixel],
  samples: [Pixel],
  mask: [u8],
  edit similar: [u8],
  settings: Settings,
) {
  require colors.size == row.size, samples.size == row.size
  require mask.size == row.size, similar.size == row.size
  claim every x in 0..row.size {
    spec behind = Backdrop { color: colors[x], sample: samples[x] }
    spec keyed = pixel.key((old row)[x], behind, mask[x] != 0, settings)
    row[x] == keyed.pixel and similar[x] == mark(keyed)
  }

  for x in 0..row.size {
    behind = Backdrop { color: colors[x], sample: samples[x] }
    keyed = pixel.key(row[x], behind, mask[x] != 0, settings)
    row[x] = keyed.pixel
    similar[x] = mark(keyed)
  }
}

// Keys some pixels, which start at column `left` of row `y`.
fn key_with_swatches(
  edit row: [Pixel],
  colors: [Pixel],
  samples: [Pixel],
  mask: [u8],
  edit similar: [u8],
  settings: Settings,
  swatches: [Swatch],
  left: Length,
  y: Length,
) {
  require colors.size == row.size, samples.size == row.size
  require mask.size == row.size, similar.size == row.size, left + row.size < 1 << 31
  claim every x in 0..row.size {
    spec behind = Backdrop { color: colors[x], sample: samples[x] }
    spec keyed =
      swatching.keyed_at((old row)[x], behind, mask[x] != 0, settings, swatches, left + x, y)
    row[x] == keyed.pixel and similar[x] == mark(keyed)
  }

  var block = [no_fit; block_size]
  var from = 0
  while from < row.size {
    invariant every x in from..row.size { row[x] == (old row)[x] }
    invariant every x in 0..from {
      spec behind = Backdrop { color: colors[x], sample: samples[x] }
      spec keyed =
        swatching.keyed_at((old row)[x], behind, mask[x] != 0, settings, swatches, left + x, y)
      row[x] == keyed.pixel and similar[x] == mark(keyed)
    }

    to = min(from + block_size, row.size)
    edit fits = block[..to - from]
    swatching.find_fits(
      row[from..to],
      colors[from..to],
      left + from,
      y,
      swatches,
      settings.tolerance,
      edit fits,
    )
    key_block(
      edit row[from..to],
      colors[from..to],
      samples[from..to],
      mask[from..to],
      edit similar[from..to],
      settings,
      fits,
    )
    from = to
  }
}

// Keys some pixels, given the best fit of each.
simd fn key_block(
  edit block: [Pixel],
  colors: [Pixel],
  samples: [Pixel],
  mask: [u8],
  edit similar: [u8],
  settings: Settings,
  fits: [Fit],
) {
  require colors.size == block.size, samples.size == block.size, fits.size == block.size
  require mask.size == block.size, similar.size == block.size
  claim every x in 0..block.size {
    spec behind = Backdrop { color: colors[x], sample: samples[x] }
    spec keyed = swatching.key((old block)[x], behind, mask[x] != 0, settings, fits[x])
    block[x] == keyed.pixel and similar[x] == mark(keyed)
  }

  for x in 0..block.size {
    behind = Backdrop { color: colors[x], sample: samples[x] }
    keyed = swatching.key(block[x], behind, mask[x] != 0, settings, fits[x])
    block[x] = keyed.pixel
    similar[x] = mark(keyed)
  }
}

// A pixel's byte of `similar`.
pub inline fn mark(keyed: Keyed) -> u8 {
  claim result == if keyed.is_too_similar { 255 } else { 0 }

  if keyed.is_too_similar { 255 } else { 0 }
}
