// Models the backdrop's color at each pixel, from a picture of the empty set (the plate).
//
// The plate has as much noise as any frame, and comparing the two directly would add their noise
// together. So each pixel is averaged with its neighbors, but only with those that match it. A
// plain blur would smear a seam, a shadow's edge or the line of the floor, and leave it in the key.

must not panic

import ./layout { Layout, Length }
import ./pixel { Pixel, distance_between, is_within }

// A neighborhood of 5 by 5 leaves a fifth of the noise.
const radius = 2

// Returns the backdrop's colors, row by row with no padding.
pub fn model(plate: [Pixel], layout: Layout, tolerance: u8) -> List<Pixel> {
  proved require layout.fits(plate.size)
  claim result.size == layout.rows * layout.width

  // The plate matches its own model everywhere.
  claim every y in 0..layout.rows {
    every x in 0..layout.width {
      is_within(plate[y * layout.stride + x], result[y * layout.width + x], tolerance)
    }
  }

  List.filled_by(layout.rows * layout.width, at => {
    local_color(plate, layout, at % layout.width, at / layout.width, tolerance)
  })
}

fn local_color(plate: [Pixel], layout: Layout, x: Length, y: Length, tolerance: u8) -> Pixel {
  proved require layout.fits(plate.size) and x < layout.width and y < layout.rows
  claim is_within(plate[y * layout.stride + x], result, tolerance)

  center = plate[y * layout.stride + x]

  var red = 0, green = 0, blue = 0, count = 0
  for near_y in max(y - radius, 0)..min(y + radius + 1, layout.rows) {
    invariant 0 <= count <= 5 * (near_y - max(y - radius, 0))
    invariant if near_y > y { count > 0 }
    invariant is_sum_near(red, count, center.red, tolerance)
    invariant is_sum_near(green, count, center.green, tolerance)
    invariant is_sum_near(blue, count, center.blue, tolerance)

    for near_x in max(x - radius, 0)..min(x + radius + 1, layout.width) {
      invariant 0 <= count <= 5 * (near_y - max(y - radius, 0)) + near_x - max(x - radius, 0)
      invariant if near_y > y or (near_y == y and near_x > x) { count > 0 }
      invariant is_sum_near(red, count, center.red, tolerance)
      invariant is_sum_near(green, count, center.green, tolerance)
      invariant is_sum_near(blue, count, center.blue, tolerance)

      near = plate[near_y * layout.stride + near_x]
      if distance_between(near, center) <= tolerance {
        red += near.red
        green += near.green
        blue += near.blue
        count += 1
      }
    }
  }

  Pixel { red: mean(red, count), green: mean(green, count), blue: mean(blue, count), alpha: 255 }
}

// Whether `count` levels, each within the tolerance of `center`, could add up to `sum`.
spec fn is_sum_near(sum: Int, count: Int, center: Int, tolerance: Int) -> Bool {
  0 <= sum <= 255 * count and count * (center - tolerance) <= sum <= count * (center + tolerance)
}

// Rounds to the nearest level.
fn mean(sum: Int, count: Length) -> u8 {
  proved require count > 0 and 0 <= sum <= 255 * count

  u8((sum + count / 2) / count)
}
