// Keys one pixel against the color that the backdrop has behind it.
//
// A camera sees `product + share * backdrop`, where the share is how much of the backdrop shows
// through, or spills onto the product. Unless a swatch says otherwise, an unprotected product is
// taken to have no green tint of its own, so the tint that's seen gives the share. Shares are
// counted in 255ths.
//
// A branch can stop a loop over a row from being vectorized. So the code here never returns early,
// and joins Bools by `|` and `&`, which work out both sides. So do mixes.stet and swatches.stet.

must not panic

// Red and blue are treated alike, so a BGRA buffer works as it is. Alpha is ignored on the way in.
// On the way out, the color is premultiplied by it.
pub data Pixel { red: u8, green: u8, blue: u8, alpha: u8 }

// What's known of the backdrop at one place. `color` is an average, which has less noise and is
// what gets subtracted. But it blurs a faint crease away, so a pixel may match `sample` instead,
// which is the empty set's own pixel there.
pub data Backdrop { color: Pixel, sample: Pixel }

// Every value of each setting is allowed.
pub data Settings {
  // A pixel matches the backdrop if no channel differs by more than this many levels. Set it a
  // little above the camera's noise.
  tolerance: u8 = 10,
  // A share of the backdrop up to this, in 255ths, is spill on something solid, which stays opaque.
  spill_share: u8 = 32,
  // A pixel that doesn't match the backdrop, and still has this share of it or more, in 255ths, is
  // too similar to separate. One more than `spill_share` marks whatever is partly see-through.
  similar_share: u8 = 33,
}

pub data Keyed { pixel: Pixel, is_too_similar: Bool }

pub const transparent = Pixel { red: 0, green: 0, blue: 0, alpha: 0 }

// A backdrop with less tint than this, such as a gray floor, would give shares that are mostly
// noise.
pub const min_backdrop_tint = 24

// Past the tolerance, a pixel fades in over this many levels, so that noise doesn't make it
// flicker.
const fade_levels = 8

// Green that the backdrop's share doesn't explain is spill up to this many levels. Beyond them it's
// probably the product's own color.
const max_stray_spill = 32

// How far a pixel's green is above both of its other channels. Yellow and cyan have none.
pub spec fn tint_of(pixel: Pixel) -> Int { max(0, pixel.green - max(pixel.red, pixel.blue)) }

pub spec fn is_within(a: Pixel, b: Pixel, levels: Int) -> Bool {
  -levels <= a.red - b.red <= levels
    and -levels <= a.green - b.green <= levels
    and -levels <= a.blue - b.blue <= levels
}

// Whether `seen` is within `levels` of either of the backdrop's colors.
pub spec fn is_near(seen: Pixel, backdrop: Backdrop, levels: Int) -> Bool {
  is_within(seen, backdrop.color, levels) or is_within(seen, backdrop.sample, levels)
}

spec fn distance_of(a: Pixel, b: Pixel) -> Int {
  max((Int(a.red) - b.red).abs(), max((Int(a.green) - b.green).abs(), (Int(a.blue) - b.blue).abs()))
}

// The next five functions state the keying rule for claims. They spell out their own numbers, so
// that a change to a constant above is caught.

// How much of the backdrop is in a pixel that doesn't match it. That's its part of the backdrop's
// tint, or more if it's only just past the tolerance.
pub spec fn share_of(seen: Pixel, backdrop: Backdrop, tolerance: Int) -> Int {
  distance = min(distance_of(seen, backdrop.color), distance_of(seen, backdrop.sample))
  max(tint_share_of(seen, backdrop.color), 255 - 32 * max(distance - tolerance, 0))
}

pub spec fn tint_share_of(seen: Pixel, backdrop: Pixel) -> Int {
  if tint_of(backdrop) < 24 { return 0 }
  if tint_of(seen) >= tint_of(backdrop) { 255 } else { 255 * tint_of(seen) / tint_of(backdrop) }
}

// This share of a level of the backdrop, to the nearest level.
pub spec fn part_of(level: Int, share: Int) -> Int { (level * share + 127) / 255 }

// Whether `keyed` is what an unprotected pixel that doesn't match the backdrop has to become.
pub spec fn is_separated(
  keyed: Keyed,
  seen: Pixel,
  backdrop: Backdrop,
  settings: Settings,
) -> Bool {
  share = share_of(seen, backdrop, settings.tolerance)
  has_lost(keyed, seen, backdrop.color, share, 0, settings)
}

// Whether `keyed` is `seen` without this share of the backdrop, and with at most `own_tint` left.
pub spec fn has_lost(
  keyed: Keyed,
  seen: Pixel,
  backdrop: Pixel,
  share: Int,
  own_tint: Int,
  settings: Settings,
) -> Bool {
  out = keyed.pixel
  green_left = max(seen.green - part_of(backdrop.green, share), 0)
  opacity = if share <= settings.spill_share {
    255
  } else if share >= 2 * settings.spill_share {
    255 - share
  } else {
    255 - 2 * (share - settings.spill_share)
  }

  out.red == max(seen.red - part_of(backdrop.red, share), 0)
    and out.blue == max(seen.blue - part_of(backdrop.blue, share), 0)
    and out.green == min(green_left, max(out.red, out.blue) + own_tint)
    and out.alpha == max(opacity, max(out.green, max(out.red, out.blue)))
    and keyed.is_too_similar == (share >= settings.similar_share or green_left - out.green > 32)
}

// What a pixel becomes with no swatches.
pub inline fn key(
  seen: Pixel,
  backdrop: Backdrop,
  is_protected: Bool,
  settings: Settings,
) -> Keyed {
  spec out = result.pixel
  spec is_match = is_near(seen, backdrop, settings.tolerance)

  claim if is_protected { out == Pixel { ..seen, alpha: 255 } }
  claim if not is_protected and is_match { out == transparent }
  claim if is_protected or is_match { not result.is_too_similar }
  claim if not is_protected and not is_match { is_separated(result, seen, backdrop, settings) }

  // No green is added, either as a level or as a tint.
  claim out.red <= seen.red and out.green <= seen.green and out.blue <= seen.blue
  claim is_protected or tint_of(out) == 0

  // A compositor that adds this color to a background can't overflow.
  claim out.red <= out.alpha and out.green <= out.alpha and out.blue <= out.alpha

  // A product that has no green tint, and is clearly not the backdrop, is left as it is. Only a
  // `similar_share` of 0, which marks everything, marks it.
  claim if tint_of(seen) == 0 and not is_near(seen, backdrop, settings.tolerance + 7) {
    out == Pixel { ..seen, alpha: 255 }
      and (settings.similar_share == 0 or not result.is_too_similar)
  }

  // Nothing that can be told from the backdrop fades far without being marked.
  claim if not is_match and 255 - out.alpha >= settings.similar_share and not is_protected {
    result.is_too_similar
  }

  share = estimated_share(seen, backdrop, settings.tolerance)
  key_by_share(seen, backdrop, is_protected, settings, share, 0)
}

// The backdrop's share of a pixel, if the product has no tint of its own.
pub inline fn estimated_share(seen: Pixel, backdrop: Backdrop, tolerance: u8) -> u8 {
  distance = distance_from(seen, backdrop)
  max(share_by_tint(seen, backdrop.color), share_by_distance(distance, tolerance))
}

// Separates a pixel, unless it's protected or matches the backdrop.
pub inline fn key_by_share(
  seen: Pixel,
  backdrop: Backdrop,
  is_protected: Bool,
  settings: Settings,
  share: u8,
  own_tint: u8,
) -> Keyed {
  if is_protected {
    Keyed { pixel: Pixel { ..seen, alpha: 255 }, is_too_similar: false }
  } else if distance_from(seen, backdrop) <= settings.tolerance {
    // The constant `transparent` would be loaded from memory here, which stops vectorization.
    Keyed { pixel: Pixel { red: 0, green: 0, blue: 0, alpha: 0 }, is_too_similar: false }
  } else {
    separate(seen, backdrop.color, share, own_tint, settings)
  }
}

// Takes this share of the backdrop out of a pixel, and then any tint beyond the product's own.
inline fn separate(
  seen: Pixel,
  backdrop: Pixel,
  share: u8,
  own_tint: u8,
  settings: Settings,
) -> Keyed {
  claim has_lost(result, seen, backdrop, share, own_tint, settings)

  red = subtract_share(seen.red, backdrop.red, share)
  green = subtract_share(seen.green, backdrop.green, share)
  blue = subtract_share(seen.blue, backdrop.blue, share)
  stray_spill = excess(excess(green, max(red, blue)), own_tint)
  green_kept = green - stray_spill

  // A highlight on glass is brighter than its share allows, and premultiplied color can't exceed
  // its alpha. Raising the alpha keeps the highlight.
  brightest = max(green_kept, max(red, blue))
  alpha = max(255 - transparency(share, settings.spill_share), brightest)

  Keyed {
    pixel: Pixel { red, green: green_kept, blue, alpha },
    is_too_similar: (share >= settings.similar_share) | (stray_spill > max_stray_spill),
  }
}

// Whether a pixel is past the levels over which it fades in.
pub inline fn stands_out(seen: Pixel, backdrop: Backdrop, tolerance: u8) -> Bool {
  claim result == not is_near(seen, backdrop, tolerance + 7)

  excess(distance_from(seen, backdrop), tolerance) >= fade_levels
}

inline fn distance_from(seen: Pixel, backdrop: Backdrop) -> u8 {
  min(distance_between(seen, backdrop.color), distance_between(seen, backdrop.sample))
}

// The largest difference in any one channel.
pub inline fn distance_between(a: Pixel, b: Pixel) -> u8 {
  max(gap(a.red, b.red), max(gap(a.green, b.green), gap(a.blue, b.blue)))
}

inline fn share_by_tint(seen: Pixel, backdrop: Pixel) -> u8 {
  full_tint = tint(backdrop)

  // This is worked out even where it goes unused, so the divisor has to be kept above 0.
  share = u16(min(tint(seen), full_tint)) * 255 / u16(max(full_tint, 1))
  if full_tint >= min_backdrop_tint { u8(share) } else { 0 }
}

inline fn share_by_distance(distance: u8, tolerance: u8) -> u8 {
  u8(255 - min(u16(excess(distance, tolerance)) * (256 / fade_levels), 255))
}

// Spill makes nothing transparent. Above it, transparency catches up with the share by twice the
// spill's share, so that there's no step at the threshold and glass keeps its true value.
inline fn transparency(share: u8, spill_share: u8) -> u8 {
  u8(min(u16(share), 2 * u16(excess(share, spill_share))))
}

// The share is an estimate, so it can ask for more of a channel than the pixel has.
inline fn subtract_share(level: u8, backdrop_level: u8, share: u8) -> u8 {
  excess(level, u8((u16(backdrop_level) * u16(share) + 127) / 255))
}

// The claims use `tint_of` and not this, so that a slip here is caught.
pub inline fn tint(pixel: Pixel) -> u8 { excess(pixel.green, max(pixel.red, pixel.blue)) }

// How far `level` is above `limit`, or 0 if it isn't.
inline fn excess(level: u8, limit: u8) -> u8 { max(level, limit) - limit }

inline fn gap(a: u8, b: u8) -> u8 { max(a, b) - min(a, b) }
