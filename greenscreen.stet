// Keys a green screen out of studio frames.
//
// Make a Keyer from a picture of the empty set, and give it each frame, whole or in strips. Rows
// run from the top down. A `stride` is the distance from one row of a picture to the next, in
// pixels. A mask has one byte for each pixel, with no padding.

pub module

must not panic
must terminate

import ./areas
import ./backdrop
import ./layout { Layout }
import ./pixel { Keyed }
import ./rectangles
import ./row { mark }
import ./swatches as swatching

pub type Area = rectangles.Area
pub type Backdrop = pixel.Backdrop
pub type Length = layout.Length
pub type Pixel = pixel.Pixel
pub type Settings = pixel.Settings
pub type Swatch = swatching.Swatch

export const max_swatches = 8

// Why a call was refused. A refused call changes nothing.
pub table Problem     | message: Str {
  empty_plate         | "the plate's width and height have to be at least 1"
  short_stride        | "the stride is less than the width"
  wrong_plate_size    | "the plate's buffer doesn't fit its width, height and stride"
  strip_outside_frame | "the strip's rows aren't all inside the frame"
  wrong_frame_size    | "the frame's buffer doesn't fit the keyer's width, the rows and the stride"
  wrong_mask_size     | "the protection mask needs one byte for each pixel"
  wrong_similar_size  | "the mask of similar pixels needs one byte for each pixel"
  too_many_swatches   | "there can't be more than 8 swatches"
  empty_swatch        | "a swatch's width and height have to be at least 1"
  empty_window        | "the window's width and height have to be at least 1"
}

export fn describe(problem: Problem) -> Str { problem.message }

export fn default_settings() -> Settings { Settings {} }

// The model of one set. Keying only reads it, so several threads may share one.
pub type Keyer {
  pub readonly width: Length,
  pub readonly height: Length,
  pub readonly settings: Settings,
  // These are each place's Backdrop. As one list of records, they'd stop a row's loop from being
  // vectorized, and a frame would take four times as long.
  colors: List<Pixel>,
  samples: List<Pixel>,
} where width >= 1 and height >= 1 and colors.size == height * width and samples.size == colors.size

// Models the backdrop from `plate`, a picture of the empty set, which isn't needed afterward.
export fn Keyer.new(
  plate: [Pixel],
  width: i32,
  height: i32,
  stride: i32,
  settings: Settings,
) -> Keyer fails Problem {
  claim succeeds
    == (1 <= width <= stride
      and height >= 1
      and (height - 1) * stride + width <= plate.size <= height * stride)

  claim if succeeds {
    result.width == width and result.height == height and result.settings == settings
  }

  // The plate's own pixels are kept, so whatever matches one vanishes. The average matches it too.
  claim if succeeds {
    every y in 0..height {
      every x in 0..width {
        spec here = result.backdrop_at(x, y)
        here.sample == plate[y * stride + x]
          and pixel.is_within(here.sample, here.color, settings.tolerance)
      }
    }
  }

  // The camera's noise is averaged away, over the neighbors that are within the tolerance.
  claim if succeeds {
    spec shape = Layout { width, rows: height, stride }
    every y in 0..height {
      every x in 0..width {
        spec color = result.backdrop_at(x, y).color
        backdrop.is_local_mean(color, plate, shape, x, y, settings.tolerance)
      }
    }
  }

  if width < 1 or height < 1 { fail :empty_plate }
  if stride < width { fail :short_stride }
  shape = Layout { width, rows: height, stride }
  if not shape.fits(plate.size) { fail :wrong_plate_size }

  colors = backdrop.model(plate, shape, settings.tolerance)
  Keyer { width, height, settings, colors, samples: backdrop.samples(plate, shape) }
}

// Keys `rows` rows in place, starting at row `top` of the frame. Each buffer holds just those rows.
// A pixel is protected if its byte of `mask` isn't 0. Its byte of `similar` is set to 255 if it's
// too similar to the backdrop to separate, and otherwise to 0.
// Key each pixel only once: strips mustn't overlap, and copy a held frame first.
// The alpha that comes in is ignored, so a second keying turns the cleared wall solid black.
export fn Keyer.key_strip(
  self,
  top: i32,
  rows: i32,
  edit frame: [Pixel],
  stride: i32,
  mask: [u8],
  edit similar: [u8],
) fails Problem {
  claim succeeds == @accepts_strip(top, rows, frame, stride, mask, similar)
  claim never allocates
  claim if fails { frame == old frame and similar == old similar }
  claim if succeeds {
    @has_keyed(top, rows, old frame, frame, stride, mask, similar, none, [])
  }

  claim if succeeds { @has_same_padding(old frame, frame, stride) }

  @key_strip_with_swatches(top, rows, edit frame, stride, mask, edit similar, [])
}

// Keys a strip as `key_strip` does, except for the pixels that fit one of up to 8 swatches. Their
// rectangles are in the whole frame's coordinates.
// Key each pixel only once: strips mustn't overlap, and copy a held frame first.
export fn Keyer.key_strip_with_swatches(
  self,
  top: i32,
  rows: i32,
  edit frame: [Pixel],
  stride: i32,
  mask: [u8],
  edit similar: [u8],
  swatches: [Swatch],
) fails Problem {
  claim succeeds
    == (@accepts_strip(top, rows, frame, stride, mask, similar) and are_allowed(swatches))
  claim never allocates
  claim if fails { frame == old frame and similar == old similar }
  claim if succeeds {
    @has_keyed(top, rows, old frame, frame, stride, mask, similar, none, swatches)
  }

  claim if succeeds { @has_same_padding(old frame, frame, stride) }

  @key_strip_in_window(top, rows, edit frame, stride, mask, edit similar, @whole_frame(), swatches)
}

// Keys a strip as `key_strip_with_swatches` does inside `window`, which is in the whole frame's
// coordinates. Outside it nothing is marked, and each pixel is cleared unless it's protected.
// Key each pixel only once: strips mustn't overlap, and copy a held frame first.
export fn Keyer.key_strip_in_window(
  self,
  top: i32,
  rows: i32,
  edit frame: [Pixel],
  stride: i32,
  mask: [u8],
  edit similar: [u8],
  window: Area,
  swatches: [Swatch],
) fails Problem {
  claim succeeds
    == (@accepts_strip(top, rows, frame, stride, mask, similar)
      and are_allowed(swatches)
      and has_pixels(window))
  claim never allocates
  claim if fails { frame == old frame and similar == old similar }
  claim if succeeds {
    @has_keyed(top, rows, old frame, frame, stride, mask, similar, window, swatches)
  }

  claim if succeeds { @has_same_padding(old frame, frame, stride) }

  if top < 0 or rows < 0 or rows > @height - top { fail :strip_outside_frame }
  if stride < @width { fail :short_stride }
  shape = Layout { width: @width, rows, stride }
  if not shape.fits(frame.size) { fail :wrong_frame_size }
  if mask.size != shape.rows * @width { fail :wrong_mask_size }
  if similar.size != mask.size { fail :wrong_similar_size }
  if swatches.size > max_swatches { fail :too_many_swatches }
  if swatches.any(swatch => rectangles.is_empty(swatch.area)) { fail :empty_swatch }
  if rectangles.is_empty(window) { fail :empty_window }

  for y in 0..shape.rows {
    invariant every done in 0..y {
      every x in 0..@width {
        spec seen = (old frame)[done * stride + x]
        spec keyed = @keyed_at(seen, x, top + done, mask[done * @width + x], window, swatches)
        frame[done * stride + x] == keyed.pixel and similar[done * @width + x] == mark(keyed)
      }
    }

    invariant every at in 0..frame.size {
      (at < y * stride and at % stride < @width) or frame[at] == (old frame)[at]
    }

    in_frame = y * shape.stride
    in_mask = y * @width
    in_model = (top + y) * @width
    row.key_in_window(
      edit frame[in_frame..in_frame + @width],
      @colors[in_model..in_model + @width],
      @samples[in_model..in_model + @width],
      mask[in_mask..in_mask + @width],
      edit similar[in_mask..in_mask + @width],
      @settings,
      window,
      swatches,
      top + y,
    )
  }
}

// Returns the areas that are too similar to separate, from the whole frame's `similar` mask, once
// all of its strips have been keyed. They're rectangles on a grid of 8 pixels, and may overlap.
export fn Keyer.find_areas(self, similar: [u8]) -> List<Area> fails Problem {
  claim succeeds == (similar.size == @height * @width)
  claim if succeeds { areas.is_report(result, similar, @width, @height) }

  if similar.size != @height * @width { fail :wrong_similar_size }
  areas.find(similar, @width, @height)
}

// Keys a whole frame in place, as one strip, and returns the areas that are too similar to
// separate.
// Key each pixel only once, so copy a held frame first.
// The alpha that comes in is ignored, so a second keying turns the cleared wall solid black.
export fn Keyer.key_frame(
  self,
  edit frame: [Pixel],
  stride: i32,
  mask: [u8],
  edit similar: [u8],
) -> List<Area> fails Problem {
  claim succeeds == @accepts_frame(frame, stride, mask, similar)
  claim if fails { frame == old frame and similar == old similar }
  claim if succeeds { areas.is_report(result, similar, @width, @height) }
  claim if succeeds { @has_same_padding(old frame, frame, stride) }

  @key_frame_with_swatches(edit frame, stride, mask, edit similar, [])
}

// Keys a frame as `key_frame` does, except for the pixels that fit one of up to 8 swatches.
// Key each pixel only once, so copy a held frame first.
export fn Keyer.key_frame_with_swatches(
  self,
  edit frame: [Pixel],
  stride: i32,
  mask: [u8],
  edit similar: [u8],
  swatches: [Swatch],
) -> List<Area> fails Problem {
  claim succeeds == (@accepts_frame(frame, stride, mask, similar) and are_allowed(swatches))
  claim if fails { frame == old frame and similar == old similar }
  claim if succeeds { areas.is_report(result, similar, @width, @height) }
  claim if succeeds { @has_same_padding(old frame, frame, stride) }

  @key_frame_in_window(edit frame, stride, mask, edit similar, @whole_frame(), swatches)
}

// Keys a frame as `key_frame_with_swatches` does inside `window`. Outside it nothing is marked, and
// each pixel is cleared unless it's protected.
// Key each pixel only once, so copy a held frame first.
export fn Keyer.key_frame_in_window(
  self,
  edit frame: [Pixel],
  stride: i32,
  mask: [u8],
  edit similar: [u8],
  window: Area,
  swatches: [Swatch],
) -> List<Area> fails Problem {
  claim succeeds
    == (@accepts_frame(frame, stride, mask, similar)
      and are_allowed(swatches)
      and has_pixels(window))
  claim if fails { frame == old frame and similar == old similar }
  claim if succeeds { areas.is_report(result, similar, @width, @height) }
  claim if succeeds { @has_same_padding(old frame, frame, stride) }

  @key_strip_in_window(0, i32(@height), edit frame, stride, mask, edit similar, window, swatches)
  @find_areas(similar)
}

// The window of a call that has none.
fn Keyer.whole_frame(self) -> Area {
  Area { left: 0, top: 0, width: i32(@width), height: i32(@height) }
}

// The rest of this file defines the terms that the claims use. The first four spell out the sizes
// for themselves, so that a slip in `Layout.fits`, `is_empty` or `max_swatches` is caught.

// Whether the strip lies in the frame, and each buffer holds just its rows.
pub spec fn Keyer.accepts_strip(
  self,
  top: Int,
  rows: Int,
  frame: [Pixel],
  stride: Int,
  mask: [u8],
  similar: [u8],
) -> Bool {
  0 <= top
    and 0 <= rows
    and top + rows <= @height
    and stride >= @width
    and (if rows == 0 { 0 } else { (rows - 1) * stride + @width }) <= frame.size <= rows * stride
    and mask.size == rows * @width
    and similar.size == rows * @width
}

pub spec fn Keyer.accepts_frame(
  self,
  frame: [Pixel],
  stride: Int,
  mask: [u8],
  similar: [u8],
) -> Bool {
  @accepts_strip(0, @height, frame, stride, mask, similar)
}

// Whether a call accepts these swatches.
pub spec fn are_allowed(swatches: [Swatch]) -> Bool {
  swatches.size <= 8 and every swatch in swatches { has_pixels(swatch.area) }
}

pub spec fn has_pixels(area: Area) -> Bool { area.width >= 1 and area.height >= 1 }

// Whether what lies between one row and the next was left alone.
spec fn Keyer.has_same_padding(self, before: [Pixel], after: [Pixel], stride: Int) -> Bool {
  require stride >= 1, after.size == before.size

  every at in 0..after.size { at % stride < @width or after[at] == before[at] }
}

// Whether each pixel of a strip got its bytes and its mark. They depend on its own color, place and
// protection, and not on the strip.
pub spec fn Keyer.has_keyed(
  self,
  top: Int,
  rows: Int,
  before: [Pixel],
  after: [Pixel],
  stride: Int,
  mask: [u8],
  similar: [u8],
  window: Area?,
  swatches: [Swatch],
) -> Bool {
  require @accepts_strip(top, rows, after, stride, mask, similar), after.size == before.size

  every y in 0..rows {
    every x in 0..@width {
      spec keyed =
        @keyed_at(before[y * stride + x], x, top + y, mask[y * @width + x], window, swatches)
      after[y * stride + x] == keyed.pixel and similar[y * @width + x] == mark(keyed)
    }
  }
}

// The model at this place in the frame.
pub spec fn Keyer.backdrop_at(self, x: Int, y: Int) -> Backdrop {
  require 0 <= x < @width, 0 <= y < @height

  Backdrop { color: @colors[y * @width + x], sample: @samples[y * @width + x] }
}

// Whether `color` is within `levels` of the plate's pixel at this place, or of the average there.
pub spec fn Keyer.is_near_backdrop(self, color: Pixel, x: Int, y: Int, levels: Int) -> Bool {
  require 0 <= x < @width, 0 <= y < @height

  pixel.is_near(color, @backdrop_at(x, y), levels)
}

// What `color` becomes at this place in the frame, given its byte of the mask.
spec fn Keyer.keyed_at(
  self,
  color: Pixel,
  x: Int,
  y: Int,
  protection: u8,
  window: Area?,
  swatches: [Swatch],
) -> Keyed {
  require 0 <= x < @width, 0 <= y < @height

  behind = @backdrop_at(x, y)
  if window is some(area) {
    row.keyed_at(color, behind, protection != 0, @settings, area, swatches, x, y)
  } else {
    swatching.keyed_at(color, behind, protection != 0, @settings, swatches, x, y)
  }
}
