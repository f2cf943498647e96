// Keys pixels against swatches, by which the operator says what color each product is.
//
// Each swatch says how a pixel fits it, and the best fit gives the pixel its share of the backdrop.
// A pixel that fits none is keyed as if there were no swatches.

must not panic

import ./layout { Length }
import ./mixes { Fit, better, fit_of, is_as_good, no_fit }
import ./pixel { Backdrop, Keyed, Pixel, Settings, has_lost, is_near }
import ./rectangles { Area, covered_part, covers }

// `color` is from the product's brightest part, in the frame's channel order, and its alpha is
// ignored. `area` is where it applies, in the whole frame's coordinates, and may reach outside it.
pub data Swatch { color: Pixel, area: Area }

// The best of the fits of the swatches that cover this place.
pub spec fn best_fit(
  seen: Pixel,
  backdrop: Pixel,
  tolerance: u8,
  swatches: [Swatch],
  x: Int,
  y: Int,
) -> Fit {
  claim result == no_fit or any swatch in swatches {
    covers(swatch.area, x, y) and result == fit_of(seen, swatch.color, backdrop, tolerance)
  }

  // The least share wins, and then the most tint.
  claim every swatch in swatches {
    if covers(swatch.area, x, y) {
      is_as_good(result, fit_of(seen, swatch.color, backdrop, tolerance))
    }
  }

  last = swatches.last() else return no_fit
  best = best_fit(seen, backdrop, tolerance, swatches[..swatches.size - 1], x, y)
  fit = fit_of(seen, last.color, backdrop, tolerance)
  if covers(last.area, x, y) { better(best, fit) } else { best }
}

// What a pixel becomes at this place in the frame.
pub spec fn keyed_at(
  seen: Pixel,
  backdrop: Backdrop,
  is_protected: Bool,
  settings: Settings,
  swatches: [Swatch],
  x: Int,
  y: Int,
) -> Keyed {
  fit = best_fit(seen, backdrop.color, settings.tolerance, swatches, x, y)
  key(seen, backdrop, is_protected, settings, fit)
}

// Finds the best fit for each of some pixels, which start at column `left` of row `y`.
pub simd fn find_fits(
  seen: [Pixel],
  colors: [Pixel],
  left: Length,
  y: Length,
  swatches: [Swatch],
  tolerance: u8,
  edit fits: [Fit],
) {
  require colors.size == seen.size, fits.size == seen.size
  claim every at in 0..seen.size {
    fits[at] == best_fit(seen[at], colors[at], tolerance, swatches, left + at, y)
  }

  fits.fill(no_fit)
  for swatch in swatches {
    (from, to) = covered_part(swatch.area, left, y, seen.size)
    for at in from..to {
      fits[at] = better(fits[at], fit_of(seen[at], swatch.color, colors[at], tolerance))
    }
  }
}

// What a pixel becomes, given its best fit.
pub inline fn key(
  seen: Pixel,
  backdrop: Backdrop,
  is_protected: Bool,
  settings: Settings,
  fit: Fit,
) -> Keyed {
  spec is_fitted =
    fit != no_fit and not is_protected and not is_near(seen, backdrop, settings.tolerance + 7)

  claim if is_fitted {
    has_lost(result, seen, backdrop.color, fit.share(), fit.tint(), settings)
  } else {
    result == pixel.key(seen, backdrop, is_protected, settings)
  }

  does_fit = fit.is_found() & pixel.stands_out(seen, backdrop, settings.tolerance)
  share = if does_fit {
    fit.share()
  } else {
    pixel.estimated_share(seen, backdrop, settings.tolerance)
  }

  own_tint = if does_fit { fit.tint() } else { 0 }
  pixel.key_by_share(seen, backdrop, is_protected, settings, share, own_tint)
}
