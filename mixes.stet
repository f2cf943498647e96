// Finds out whether a pixel is a mix of a swatch's color and the backdrop.
//
// Nothing here returns early, so that a loop over a row can be vectorized. A mix is worked out in
// 32 bits, since narrower numbers would have to be packed and unpacked. Exact integers would need
// 64, and take four times as long as floats.

must not panic

part proofs/mixes

import ./pixel { Pixel, is_within, min_backdrop_tint, tint, tint_of }

// This is `brightness * color + share * backdrop`, where each amount is from 0 to 1.
data Mix { brightness: F32, share: F32 }

// What a swatch says of a pixel: how much of the backdrop is in it, in 255ths, and how much tint is
// the product's own. They're packed so that a lower rank has less share, or the same and more tint.
pub data Fit { rank: Rank }

pub type Rank = i32 where 0 <= it <= no_rank

const no_rank = 256 * 256

pub const no_fit = Fit { rank: no_rank }

pub inline fn Fit.new(share: u8, tint: u8) -> Fit {
  claim result != no_fit and result.share() == share and result.tint() == tint

  Fit { rank: 256 * i32(share) + (255 - i32(tint)) }
}

pub inline fn Fit.is_found(self) -> Bool { @rank < no_rank }

pub inline fn Fit.share(self) -> u8 { u8(@rank / 256 % 256) }

pub inline fn Fit.tint(self) -> u8 { u8(255 - @rank % 256) }

// Two fits that are as good as each other are equal, so the order never matters.
pub inline fn better(a: Fit, b: Fit) -> Fit {
  claim result == if is_as_good(a, b) { a } else { b }

  Fit { rank: min(a.rank, b.rank) }
}

pub spec fn is_as_good(a: Fit, b: Fit) -> Bool {
  if a == no_fit or b == no_fit { return b == no_fit }
  a.share() < b.share() or (a.share() == b.share() and a.tint() >= b.tint())
}

// Whether a swatch is too green to separate from this backdrop. It compares the two ratios of tint
// to green without dividing.
pub spec fn is_ignored(color: Pixel, backdrop: Pixel) -> Bool {
  tint_of(backdrop) >= 24
    and 3 * tint_of(color) * backdrop.green > 2 * tint_of(backdrop) * color.green
}

// Whether `seen` is within `levels` of the mix that has these amounts, in 255ths.
pub spec fn is_near_mix(
  seen: Pixel,
  color: Pixel,
  brightness: Int,
  backdrop: Pixel,
  share: Int,
  levels: Int,
) -> Bool {
  (255 * seen.red - brightness * color.red - share * backdrop.red).abs() <= 255 * levels
    and (255 * seen.green - brightness * color.green - share * backdrop.green).abs() <= 255 * levels
    and (255 * seen.blue - brightness * color.blue - share * backdrop.blue).abs() <= 255 * levels
}

// How `seen` fits a swatch of this color, in front of the backdrop's mean color.
pub inline fn fit_of(seen: Pixel, color: Pixel, backdrop: Pixel, tolerance: u8) -> Fit {
  claim if is_ignored(color, backdrop) { result == no_fit }
  claim if result != no_fit { result.tint() == tint_of(color) }
  claim if result != no_fit and tint_of(backdrop) < 24 { result.share() == 0 }

  // The swatch's own color always fits, with none of the backdrop.
  claim if is_within(seen, color, 0) and not is_ignored(color, backdrop) {
    result != no_fit and result.share() == 0
  }

  // Nothing fits unless it's really near a mix that has this share. Rounding adds 2 levels.
  claim if result != no_fit {
    any brightness in 0..=255 {
      is_near_mix(seen, color, brightness, backdrop, result.share(), tolerance + 2)
    }
  }

  mix = nearest_mix(seen, color, backdrop)
  is_unfit = (not is_close(mix, seen, color, backdrop, tolerance)) | is_too_green(color, backdrop)
  fit = Fit.new(in_255ths(mix.share), tint(color))
  Fit { rank: if is_unfit { no_rank } else { fit.rank } }
}

// The mix with the least sum of squared differences from `seen`.
inline fn nearest_mix(seen: Pixel, color: Pixel, backdrop: Pixel) -> Mix {
  claim 0.0 <= result.brightness <= 1.0 and 0.0 <= result.share <= 1.0
  claim if tint_of(backdrop) < 24 { result.share == 0.0 }
  claim if is_within(seen, color, 0) { is_just(result, color) }

  (seen_color, seen_backdrop) = (dot(seen, color), dot(seen, backdrop))
  (color_color, color_backdrop) = (dot(color, color), dot(color, backdrop))
  backdrop_backdrop = dot(backdrop, backdrop)

  spec is_own = is_within(seen, color, 0)
  prove if is_own {
    seen_color == color_color and seen_backdrop == color_backdrop
  }

  prove if is_own {
    seen_backdrop * color_color - color_backdrop * seen_color == 0.0
  }

  proof only_black_has_no_length(color)

  // This is the best share if the brightness could be anything. A brighter swatch leaves less for
  // the backdrop to explain, so holding the brightness between black and the swatch's own holds the
  // share between the best ones at those two ends.
  free = quotient(
    seen_backdrop * color_color - color_backdrop * seen_color,
    backdrop_backdrop * color_color - color_backdrop * color_backdrop,
  )

  per_backdrop = quotient(1.0, backdrop_backdrop)
  at_black = seen_backdrop * per_backdrop
  at_brightest = (seen_backdrop - color_backdrop) * per_backdrop
  held = smaller(larger(free, at_brightest), at_black)
  prove if is_own { free == 0.0 }
  prove if is_own { at_brightest == 0.0 }
  prove if is_own { held <= 0.0 }
  share = if is_green(backdrop) { from_none_to_all(held) } else { 0.0 }
  brightness = (seen_color - share * color_backdrop) * quotient(1.0, color_color)
  prove if is_own { share == 0.0 }
  prove if is_own and color_color >= 0.9999 { brightness >= 0.999 }
  Mix { brightness: from_none_to_all(brightness), share }
}

// Whether a mix is within the tolerance of `seen` in every channel.
inline fn is_close(mix: Mix, seen: Pixel, color: Pixel, backdrop: Pixel, tolerance: u8) -> Bool {
  proved require 0.0 <= mix.brightness <= 1.0 and 0.0 <= mix.share <= 1.0
  claim if is_within(seen, color, 0) and is_just(mix, color) { result }
  claim if result {
    is_near_mix(
      seen,
      color,
      in_255ths(mix.brightness),
      backdrop,
      in_255ths(mix.share),
      tolerance + 2,
    )
  }

  red = error_of(mix, seen.red, color.red, backdrop.red)
  green = error_of(mix, seen.green, color.green, backdrop.green)
  blue = error_of(mix, seen.blue, color.blue, backdrop.blue)
  proof error_is_true(mix, seen.red, color.red, backdrop.red, tolerance)
  proof error_is_true(mix, seen.green, color.green, backdrop.green, tolerance)
  proof error_is_true(mix, seen.blue, color.blue, backdrop.blue, tolerance)

  // A camera rounds a mix to whole levels, so the error is rounded too.
  larger(red, larger(green, blue)) <= F32(tolerance) + 0.5
}

// How far one channel of a pixel is from that of a mix.
inline fn error_of(mix: Mix, seen: u8, color: u8, backdrop: u8) -> F32 {
  (F32(seen) - mix.share * F32(backdrop) - mix.brightness * F32(color)).abs()
}

// Whether the tint over the green is more than two thirds of the same figure for a green backdrop.
inline fn is_too_green(color: Pixel, backdrop: Pixel) -> Bool {
  claim result == is_ignored(color, backdrop)

  is_green(backdrop)
    & (3 * i32(tint(color)) * i32(backdrop.green) > 2 * i32(color.green) * i32(tint(backdrop)))
}

inline fn is_green(backdrop: Pixel) -> Bool { tint(backdrop) >= min_backdrop_tint }

inline fn dot(a: Pixel, b: Pixel) -> F32 {
  claim 0.0 <= result <= 200_000.0

  F32(a.red) * F32(b.red) + F32(a.green) * F32(b.green) + F32(a.blue) * F32(b.blue)
}

// Each divisor is a whole number. It's 0 for a black swatch, whose brightness makes no difference,
// and otherwise only where the answer goes unused.
inline fn quotient(dividend: F32, divisor: F32) -> F32 { dividend / larger(divisor, 1.0) }

inline fn in_255ths(amount: F32) -> u8 {
  claim if amount == 0.0 { result == 0 }

  u8((255.0 * amount + 0.5).to_int_clamped(0, 255))
}

inline fn from_none_to_all(amount: F32) -> F32 { smaller(larger(amount, 0.0), 1.0) }

// Nothing here is NaN. `max` and `min` allow for one, which takes more instructions.
inline fn larger(a: F32, b: F32) -> F32 {
  if a > b { a } else { b }
}

inline fn smaller(a: F32, b: F32) -> F32 {
  if a < b { a } else { b }
}
