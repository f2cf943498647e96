// Models the backdrop's color at each pixel, from a picture of the empty set (the plate).
//
// The plate has as much noise as any frame, and comparing the two directly would add their noise
// together. So each pixel is averaged with its neighbors, but only with those that match it. A
// plain blur would smear a seam, a shadow's edge or the line of the floor, and leave it in the key.
// A crease that's within the tolerance is still smeared, so the plate's own pixels are kept too.

must not panic

part proofs/backdrop

import ./layout { Layout, Length }
import ./pixel { Pixel, distance_between, is_within }

// A neighborhood of 5 by 5 leaves a fifth of the noise.
const radius = 2

// Whether `color` is the mean of the 5 by 5 pixels around this place, leaving out those that don't
// match the middle one.
pub spec fn is_local_mean(
  color: Pixel,
  plate: [Pixel],
  layout: Layout,
  x: Int,
  y: Int,
  tolerance: Int,
) -> Bool {
  require layout.fits(plate.size), 0 <= x < layout.width, 0 <= y < layout.rows

  around = band(plate, layout, x, max(y - 2, 0), min(y + 3, layout.rows))
  totals = totals_of(around, plate[y * layout.stride + x], tolerance)
  is_nearest(color.red, totals.red, totals.count)
    and is_nearest(color.green, totals.green, totals.count)
    and is_nearest(color.blue, totals.blue, totals.count)
}

// The pixels that are up to 2 columns from `x`, in the rows from `top` up to `bottom`.
spec fn band(plate: [Pixel], layout: Layout, x: Int, top: Int, bottom: Int) -> [Pixel] {
  require layout.fits(plate.size), 0 <= x < layout.width, 0 <= top <= bottom <= layout.rows
  decreases bottom

  if bottom == top { return [] }
  start = (bottom - 1) * layout.stride
  band(plate, layout, x, top, bottom - 1)
    + plate[start + max(x - 2, 0)..start + min(x + 3, layout.width)]
}

spec data Totals { red: Int, green: Int, blue: Int, count: Int }

// Adds up the pixels that match `center`.
spec fn totals_of(pixels: [Pixel], center: Pixel, tolerance: Int) -> Totals {
  alike = pixels.filter(near => is_within(near, center, tolerance))
  Totals {
    red: alike.sum(near => near.red),
    green: alike.sum(near => near.green),
    blue: alike.sum(near => near.blue),
    count: alike.size,
  }
}

// Whether `level` is the nearest one to `sum / count`. A half rounds up.
spec fn is_nearest(level: Int, sum: Int, count: Int) -> Bool {
  -count <= 2 * (sum - level * count) < count
}

// Whether `seen` matches each of the plate's 5 by 5 pixels around this place, apart from those that
// don't match the middle one.
pub spec fn matches_around(
  seen: Pixel,
  plate: [Pixel],
  layout: Layout,
  x: Int,
  y: Int,
  tolerance: Int,
) -> Bool {
  require layout.fits(plate.size), 0 <= x < layout.width, 0 <= y < layout.rows

  every near in band(plate, layout, x, max(y - 2, 0), min(y + 3, layout.rows)) {
    if is_within(near, plate[y * layout.stride + x], tolerance) { is_within(near, seen, tolerance) }
  }
}

// Returns the plate's own pixels, row by row with no padding.
pub fn samples(plate: [Pixel], layout: Layout) -> List<Pixel> {
  proved require layout.fits(plate.size)
  claim result.size == layout.rows * layout.width
  claim every y in 0..layout.rows {
    every x in 0..layout.width { result[y * layout.width + x] == plate[y * layout.stride + x] }
  }

  List.filled_by(layout.rows * layout.width, at => {
    plate[at / layout.width * layout.stride + at % layout.width]
  })
}

// Returns the backdrop's averaged colors, row by row with no padding.
pub fn model(plate: [Pixel], layout: Layout, tolerance: u8) -> List<Pixel> {
  proved require layout.fits(plate.size)
  claim result.size == layout.rows * layout.width

  // The plate matches its own model everywhere.
  claim every y in 0..layout.rows {
    every x in 0..layout.width {
      is_within(plate[y * layout.stride + x], result[y * layout.width + x], tolerance)
    }
  }

  claim every y in 0..layout.rows {
    every x in 0..layout.width {
      is_local_mean(result[y * layout.width + x], plate, layout, x, y, tolerance)
    }
  }

  List.filled_by(layout.rows * layout.width, at => {
    local_color(plate, layout, at % layout.width, at / layout.width, tolerance)
  })
}

fn local_color(plate: [Pixel], layout: Layout, x: Length, y: Length, tolerance: u8) -> Pixel {
  proved require layout.fits(plate.size) and x < layout.width and y < layout.rows
  claim is_within(plate[y * layout.stride + x], result, tolerance)
  claim is_local_mean(result, plate, layout, x, y, tolerance)

  center = plate[y * layout.stride + x]

  var red = 0, green = 0, blue = 0, count = 0
  spec var visited: [Pixel] = []
  for near_y in max(y - radius, 0)..min(y + radius + 1, layout.rows) {
    invariant 0 <= count <= 5 * (near_y - max(y - radius, 0))
    invariant if near_y > y { count > 0 }
    invariant is_sum_near(red, count, center.red, tolerance)
    invariant is_sum_near(green, count, center.green, tolerance)
    invariant is_sum_near(blue, count, center.blue, tolerance)
    invariant visited == band(plate, layout, x, max(y - 2, 0), near_y)
    invariant Totals { red, green, blue, count } == totals_of(visited, center, tolerance)

    spec above = visited
    spec start = near_y * layout.stride
    for near_x in max(x - radius, 0)..min(x + radius + 1, layout.width) {
      invariant visited == above + plate[start + max(x - 2, 0)..start + near_x]
      invariant Totals { red, green, blue, count } == totals_of(visited, center, tolerance)

      near = plate[near_y * layout.stride + near_x]
      proof totals_of_one_more(visited, near, center, tolerance)
      spec visited = visited + [near]
      if distance_between(near, center) <= tolerance {
        red += near.red
        green += near.green
        blue += near.blue
        count += 1
      }
    }
  }

  Pixel { red: mean(red, count), green: mean(green, count), blue: mean(blue, count), alpha: 255 }
}

// Whether `count` levels, each within the tolerance of `center`, could add up to `sum`.
spec fn is_sum_near(sum: Int, count: Int, center: Int, tolerance: Int) -> Bool {
  0 <= sum <= 255 * count and count * (center - tolerance) <= sum <= count * (center + tolerance)
}

// Rounds to the nearest level.
fn mean(sum: Int, count: Length) -> u8 {
  proved require count > 0 and 0 <= sum <= 255 * count
  claim is_nearest(result, sum, count)

  u8((sum + count / 2) / count)
}
