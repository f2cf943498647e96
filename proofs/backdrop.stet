// The lemmas of backdrop.stet.

part of backdrop

proof fn totals_of_one_more(pixels: [Pixel], near: Pixel, center: Pixel, tolerance: Int) {
  spec before = totals_of(pixels, center, tolerance)
  claim totals_of(pixels + [near], center, tolerance)
    == if is_within(near, center, tolerance) {
      Totals {
        red: before.red + near.red,
        green: before.green + near.green,
        blue: before.blue + near.blue,
        count: before.count + 1,
      }
    } else {
      before
    }
}

// A color that matches all of the plate around a place matches the model there. It needn't match
// what's across a seam.
pub proof fn the_mean_is_no_farther(
  seen: Pixel,
  color: Pixel,
  plate: [Pixel],
  layout: Layout,
  x: Length,
  y: Length,
  tolerance: u8,
) {
  require layout.fits(plate.size), x < layout.width, y < layout.rows
  require is_local_mean(color, plate, layout, x, y, tolerance)
  require matches_around(seen, plate, layout, x, y, tolerance)
  claim is_within(seen, color, tolerance)

  spec center = plate[y * layout.stride + x]
  spec top = max(y - 2, 0)
  spec bottom = min(y + 3, layout.rows)
  spec alike =
    band(plate, layout, x, top, bottom).filter(near => is_within(near, center, tolerance))
  sum_bounds(alike, near => near.red, Int(seen.red) - tolerance, Int(seen.red) + tolerance)
  sum_bounds(alike, near => near.green, Int(seen.green) - tolerance, Int(seen.green) + tolerance)
  sum_bounds(alike, near => near.blue, Int(seen.blue) - tolerance, Int(seen.blue) + tolerance)
}
