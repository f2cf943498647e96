import random { Rng }
import ./helpers { any_color, brown, gray_floor, mint, red_cloth, rgb, wall }

fn on_wall(seen: Pixel, color: Pixel) -> Fit { fit_of(seen, color, wall, 10) }

test "a swatch's color and its folds have none of the backdrop" {
  expect on_wall(each(mint, rgb(144, 172, 148), rgb(0, 0, 0)), mint) == Fit.new(0, 30)
}

test "a soft edge has its share of the backdrop" {
  expect on_wall(rgb(124, 201, 135), mint) == Fit.new(102, 30)
  expect on_wall(brown, red_cloth) == Fit.new(102, 0)
  expect on_wall(rgb(72, 152, 60), red_cloth) == Fit.new(204, 0)
  expect on_wall(rgb(40, 120, 150), red_cloth) == no_fit
}

test "a mix is no brighter than the swatch, and has no more than all of the backdrop" {
  beyond = each(0..=20)
  expect (on_wall(rgb(200 + beyond, 0, 0), rgb(200, 0, 0)) != no_fit) == (beyond <= 10)
  expect (fit_of(rgb(0, 180 + beyond, 0), red_cloth, rgb(0, 180, 0), 10) != no_fit)
    == (beyond <= 10)
}

test "each channel has to be within the tolerance" {
  (tolerance, off) = (each(0, 10, 40), each(0..=41))
  seen = each(rgb(off, 0, 0), rgb(0, off, 0), rgb(0, 0, off))
  fit = fit_of(seen, rgb(0, 0, 0), gray_floor, u8(tolerance))
  expect (fit != no_fit) == (off <= tolerance)
}

test "a mix has a share only of a backdrop with 24 levels of tint" {
  // This is half of the dim corner's light behind a gray veil.
  (glass, gray) = (rgb(55, 70, 58), rgb(100, 100, 100))
  expect fit_of(glass, gray, rgb(10, 40, 16), 10).share() == 128
  expect fit_of(glass, gray, rgb(10, 39, 16), 10).share() == 0
}

test "a swatch is ignored once it's over two thirds as green as a green backdrop" {
  (usable, too_green) = (rgb(50, 90, 50), rgb(49, 90, 49))
  expect on_wall(usable, usable) == Fit.new(0, 40)
  expect on_wall(too_green, too_green) == no_fit
  expect fit_of(wall, wall, rgb(100, 123, 100), 10) == Fit.new(0, 120)
  expect fit_of(wall, wall, rgb(100, 124, 100), 10) == no_fit
}

// A slow model of `fit_of`, which searches and rounds nothing. The nearest mix is the one with the
// least sum of squared differences, and a pixel fits if that's within the tolerance in every
// channel.
data ExactMix { share: F64, error: F64 }

fn levels(color: Pixel) -> [F64; 3] { [F64(color.red), F64(color.green), F64(color.blue)] }

// Where a convex function is least, from 0 up to `end`.
fn lowest_point(end: F64, height: fn(F64) -> F64) -> F64 {
  var low = 0.0, high = end
  for _ in 0..40 {
    third = (high - low) / 3.0
    if height(low + third) <= height(high - third) { high -= third } else { low += third }
  }

  low
}

fn has_green(backdrop: Pixel) -> Bool {
  Int(backdrop.green) - max(backdrop.red, backdrop.blue) >= 24
}

fn exact_mix(seen: Pixel, color: Pixel, backdrop: Pixel) -> ExactMix {
  (s, c, b) = (levels(seen), levels(color), levels(backdrop))
  share = lowest_point(if has_green(backdrop) { 1.0 } else { 0.0 }, tried => {
    least_differences(s, c, b, tried).sum(d => d * d)
  })

  errors = least_differences(s, c, b, share)
  ExactMix { share, error: max(errors[0].abs(), max(errors[1].abs(), errors[2].abs())) }
}

// What's left in each channel with this share, at the best brightness.
fn least_differences(seen: [F64; 3], color: [F64; 3], backdrop: [F64; 3], share: F64) -> List<F64> {
  left = List.filled_by(3, i => seen[i] - share * backdrop[i])
  along = left[0] * color[0] + left[1] * color[1] + left[2] * color[2]
  brightness = if along > 0.0 { min(along / color.sum(level => level * level), 1.0) } else { 0.0 }
  List.filled_by(3, i => left[i] - brightness * color[i])
}

fn is_ignored_by_model(color: Pixel, backdrop: Pixel) -> Bool {
  has_green(backdrop)
    and color.green > 0
    and greenness(color) > greenness(backdrop) * 2.0 / 3.0 + 1e-9
}

fn greenness(color: Pixel) -> F64 {
  (F64(color.green) - F64(max(color.red, color.blue))) / F64(color.green)
}

fn expect_as_model(seen: Pixel, color: Pixel, backdrop: Pixel, tolerance: u8) {
  fit = fit_of(seen, color, backdrop, tolerance)
  exact = exact_mix(seen, color, backdrop)
  if fit == no_fit {
    expect is_ignored_by_model(color, backdrop) or exact.error > F64(tolerance) + 0.4
  } else {
    expect not is_ignored_by_model(color, backdrop) and exact.error < F64(tolerance) + 0.6
    expect (F64(fit.share()) - 255.0 * exact.share).abs() < 0.75
    expect fit.tint() == max(Int(color.green) - max(color.red, color.blue), 0)
  }
}

// A pixel near a mix, whose amounts may be a little under none or over all.
fn near_a_mix(color: Pixel, backdrop: Pixel, edit rng: Rng) -> Pixel {
  (brightness, share, noise) = (rng.below(320) - 32, rng.below(320) - 32, rng.below(16))
  channels = List.filled_by(3, i => {
    light = (levels(color)[i] * F64(brightness) + levels(backdrop)[i] * F64(share)) / 255.0
    (light + F64(rng.below(2 * noise + 1) - noise)).to_int_clamped(0, 255)
  })

  rgb(channels[0], channels[1], channels[2])
}

test "any pixel fits as it does in the slow model" (
  seen: Pixel,
  color: Pixel,
  backdrop: Pixel,
  tolerance: u8,
) {
  expect_as_model(seen, color, backdrop, tolerance)
}

test "a pixel near a mix fits as it does in the slow model" (seed: u32) {
  var rng = random.new(seed)
  for _ in 0..20 {
    color = any_color(edit rng)
    backdrop = if rng.below(2) == 0 { wall } else { any_color(edit rng) }
    expect_as_model(near_a_mix(color, backdrop, edit rng), color, backdrop, u8(rng.below(16)))
  }
}

// Rounding matters most for a swatch that's nearly black, or nearly in line with the backdrop.
test "the hardest swatches fit as they do in the slow model" {
  color = each(rgb(0, 0, 0), rgb(0, 0, 1), rgb(1, 1, 1), rgb(239, 255, 239), rgb(239, 255, 0))
  backdrop = each(rgb(231, 255, 231), rgb(231, 255, 0), rgb(0, 24, 0), rgb(0, 255, 0), rgb(0, 0, 0))
  var rng = random.new(1)
  for _ in 0..100 {
    expect_as_model(near_a_mix(color, backdrop, edit rng), color, backdrop, 10)
  }
}
