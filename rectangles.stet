// Says which pixels a rectangle covers. Swatches, windows and the report's areas are all
// rectangles.
//
// Each is in the whole frame's coordinates. One that a caller gives may reach outside the frame, as
// far as an int does, so its right and bottom edges are worked out as Ints.

must not panic

import ./layout { Length }

// A rectangle of the frame, in pixels.
pub data Area { left: i32, top: i32, width: i32, height: i32 }

pub spec fn covers(area: Area, x: Int, y: Int) -> Bool {
  area.left <= x < area.left + area.width and area.top <= y < area.top + area.height
}

pub fn is_empty(area: Area) -> Bool { area.width < 1 or area.height < 1 }

pub fn has_row(area: Area, y: Length) -> Bool { area.top <= y < Int(area.top) + area.height }

// Which of `size` pixels are covered, if they start at column `left` of row `y`. It's those from
// the first position up to but not including the second, which are equal if there are none.
pub fn covered_part(area: Area, left: Length, y: Length, size: Size) -> (Size, Size) {
  claim result.0 <= result.1 <= size
  claim every at in 0..size { (result.0 <= at < result.1) == covers(area, left + at, y) }

  if not has_row(area, y) { return (0, 0) }
  to = (area.left - left + area.width).clamp(0, size)
  ((area.left - left).clamp(0, to), to)
}
