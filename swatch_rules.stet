// What the operator can rely on from swatches, for one pixel at one place in the frame.
//
// These don't say how the best fit is found. proved.stet carries them over to whole frames.

import ./mixes { is_ignored, is_near_mix, no_fit }
import ./pixel { Backdrop, Pixel, Settings, is_near, is_within, tint_of }
import ./rectangles { covers }
import ./swatches { Swatch, best_fit, keyed_at }

// Whether a swatch covers this place, and isn't too green for the backdrop there.
pub spec fn applies(swatch: Swatch, backdrop: Pixel, x: Int, y: Int) -> Bool {
  covers(swatch.area, x, y) and not is_ignored(swatch.color, backdrop)
}

// Whether `seen` is within `levels` of any mix at all of this color and the backdrop.
pub spec fn is_near_a_mix(seen: Pixel, color: Pixel, backdrop: Pixel, levels: Int) -> Bool {
  any share in 0..=255 {
    (share == 0 or tint_of(backdrop) >= 24) and any brightness in 0..=255 {
      is_near_mix(seen, color, brightness, backdrop, share, levels)
    }
  }
}

// Rule 11.
pub proof fn a_swatchs_color_is_kept(
  seen: Pixel,
  backdrop: Backdrop,
  is_protected: Bool,
  settings: Settings,
  swatches: [Swatch],
  x: Int,
  y: Int,
) {
  spec keyed = keyed_at(seen, backdrop, is_protected, settings, swatches, x, y)
  spec is_a_swatch = any swatch in swatches {
    applies(swatch, backdrop.color, x, y) and is_within(seen, swatch.color, 0)
  }

  claim if is_a_swatch and not is_near(seen, backdrop, settings.tolerance + 7) {
    keyed.pixel == Pixel { ..seen, alpha: 255 }
      and (settings.similar_share == 0 or not keyed.is_too_similar)
  }

  spec best = best_fit(seen, backdrop.color, settings.tolerance, swatches, x, y)

  // Its own swatch fits with no share, so another can only win by having none too, and more tint.
  prove if is_a_swatch {
    best != no_fit and best.share() == 0 and best.tint() >= tint_of(seen)
  }
}

// A pixel that can't fit a swatch is keyed as with none. The 2 levels are for rounding.
pub proof fn other_pixels_are_left_alone(
  seen: Pixel,
  backdrop: Backdrop,
  is_protected: Bool,
  settings: Settings,
  swatches: [Swatch],
  x: Int,
  y: Int,
) {
  spec may_fit = any swatch in swatches {
    applies(swatch, backdrop.color, x, y)
      and is_near_a_mix(seen, swatch.color, backdrop.color, settings.tolerance + 2)
  }

  claim if is_protected or is_near(seen, backdrop, settings.tolerance + 7) or not may_fit {
    keyed_at(seen, backdrop, is_protected, settings, swatches, x, y)
      == pixel.key(seen, backdrop, is_protected, settings)
  }
}

// Rule 4, for the order of the swatches. Giving a swatch twice makes no difference either.
pub proof fn the_order_never_matters(
  seen: Pixel,
  backdrop: Pixel,
  tolerance: u8,
  a: [Swatch],
  b: [Swatch],
  x: Int,
  y: Int,
) {
  require a.all(swatch => b.has(swatch)), b.all(swatch => a.has(swatch))
  claim best_fit(seen, backdrop, tolerance, a, x, y) == best_fit(seen, backdrop, tolerance, b, x, y)
}

// Rules 3 and 6, however badly the swatches were picked.
pub proof fn no_swatch_does_silent_harm(
  seen: Pixel,
  backdrop: Backdrop,
  is_protected: Bool,
  settings: Settings,
  swatches: [Swatch],
  x: Int,
  y: Int,
) {
  spec keyed = keyed_at(seen, backdrop, is_protected, settings, swatches, x, y)
  spec out = keyed.pixel
  spec is_silent = not keyed.is_too_similar
    and not is_protected
    and not is_near(seen, backdrop, settings.tolerance)

  // No green is added, either as a level or as a tint.
  claim out.red <= seen.red and out.green <= seen.green and out.blue <= seen.blue
  claim tint_of(out) <= tint_of(seen)

  // A compositor that adds this color to a background can't overflow.
  claim out.red <= out.alpha and out.green <= out.alpha and out.blue <= out.alpha

  claim if is_silent { 255 - out.alpha < settings.similar_share }
  claim if is_silent and settings == Settings {} {
    out.alpha == 255
      and seen.red - out.red <= backdrop.color.red / 8 + 1
      and seen.blue - out.blue <= backdrop.color.blue / 8 + 1
      and seen.green - out.green - 32 <= backdrop.color.green / 8 + 1
  }

  // Nothing shows through a product on a gray floor.
  claim if tint_of(backdrop.color) < 24 and not is_near(seen, backdrop, settings.tolerance + 7) {
    out.alpha == 255
  }

  spec best = best_fit(seen, backdrop.color, settings.tolerance, swatches, x, y)
  prove best == no_fit or tint_of(backdrop.color) >= 24 or best.share() == 0
}
