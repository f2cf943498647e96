// Finds out whether a pixel is a mix of a swatch's color and the backdrop.
//
// A mix is `brightness * color + share * backdrop`, where each amount is from none to all, and is
// counted in 255ths. Nothing here returns early, so that a loop over a row can be vectorized.

must not panic

import ./pixel { Pixel, min_backdrop_tint, scaled, tint }

data Mix { brightness: u8, share: u8 }

// What a swatch says of a pixel that fits it: how much of the backdrop is in the pixel, and how
// much tint is the product's own.
pub data Fit { share: u16, tint: u16 }

// This has more than all of the backdrop, so that any real fit has less.
pub const no_fit = Fit { share: 256, tint: 0 }

// How `seen` fits a swatch of this color, in front of the backdrop's mean color.
pub inline fn fit_of(seen: Pixel, color: Pixel, backdrop: Pixel, tolerance: u8) -> Fit {
  mix = nearest_mix(seen, color, backdrop)
  error = max(
    error_of(mix, seen.red, color.red, backdrop.red),
    max(
      error_of(mix, seen.green, color.green, backdrop.green),
      error_of(mix, seen.blue, color.blue, backdrop.blue),
    ),
  )

  if (error > tolerance) | is_too_green(color, backdrop) {
    // The constant `no_fit` would be loaded from memory here, which stops vectorization.
    Fit { share: 256, tint: 0 }
  } else {
    Fit { share: mix.share, tint: tint(color) }
  }
}

// The mix with the least sum of squared differences from `seen`. This uses floats because exact
// integers need 64 bits, and take three times as long.
inline fn nearest_mix(seen: Pixel, color: Pixel, backdrop: Pixel) -> Mix {
  (seen_color, seen_backdrop) = (dot(seen, color), dot(seen, backdrop))
  (color_color, color_backdrop) = (dot(color, color), dot(color, backdrop))
  backdrop_backdrop = dot(backdrop, backdrop)

  // This is the best share if the brightness could be anything. A brighter swatch leaves less for
  // the backdrop to explain, so holding the brightness between black and the swatch's own holds the
  // share between the best ones at those two ends.
  free = quotient(
    seen_backdrop * color_color - color_backdrop * seen_color,
    backdrop_backdrop * color_color - color_backdrop * color_backdrop,
  )

  per_backdrop = quotient(1.0, backdrop_backdrop)
  at_black = seen_backdrop * per_backdrop
  at_brightest = (seen_backdrop - color_backdrop) * per_backdrop
  held = if free < at_brightest { at_brightest } else if free > at_black { at_black } else { free }
  share = if is_green(backdrop) { nearest_amount(255.0 * held) } else { 0 }

  // Starting from the rounded share lets the brightness make up for some of that rounding.
  brightness = quotient(255.0 * seen_color - F32(share) * color_backdrop, color_color)
  Mix { brightness: nearest_amount(brightness), share }
}

// How far one channel of a pixel is from that of a mix.
inline fn error_of(mix: Mix, seen: u8, color: u8, backdrop: u8) -> u16 {
  level = u16(scaled(color, mix.brightness)) + scaled(backdrop, mix.share)
  max(level, seen) - min(level, seen)
}

// Whether the tint over the green is more than two thirds of the same figure for a green backdrop.
inline fn is_too_green(color: Pixel, backdrop: Pixel) -> Bool {
  swatch_side = u16(tint(color)) * backdrop.green
  backdrop_side = u16(tint(backdrop)) * color.green
  is_green(backdrop) & (3 * i32(swatch_side) > 2 * i32(backdrop_side))
}

inline fn is_green(backdrop: Pixel) -> Bool { tint(backdrop) >= min_backdrop_tint }

inline fn dot(a: Pixel, b: Pixel) -> F32 {
  F32(a.red) * F32(b.red) + F32(a.green) * F32(b.green) + F32(a.blue) * F32(b.blue)
}

// Each divisor is a whole number. It's 0 for a black swatch, whose brightness makes no difference,
// and otherwise only where the share goes unused.
inline fn quotient(dividend: F32, divisor: F32) -> F32 {
  dividend / if divisor > 1.0 { divisor } else { 1.0 }
}

inline fn nearest_amount(amount: F32) -> u8 { u8((amount + 0.5).to_int_clamped(0, 255)) }
