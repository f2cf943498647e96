// What the studio needs from a keyed pixel, stated from the light that reaches the camera.
//
// `pixel.is_separated` restates the keying rule, and would share a mistake in it, so no claim here
// mentions it. Those about glass and spill build a pixel from a known product, and get it back.

import ./pixel { Backdrop, Pixel, Settings, is_near, is_within, key, part_of, share_of, tint_of }

// Whether the camera would see this, to the nearest level, where a product gives off `gray` in each
// channel and `share` 255ths of the backdrop are added to it.
pub spec fn is_gray_over(seen: Pixel, gray: Int, backdrop: Pixel, share: Int) -> Bool {
  -128 < 255 * (seen.red - gray) - backdrop.red * share < 128
    and -128 < 255 * (seen.green - gray) - backdrop.green * share < 128
    and -128 < 255 * (seen.blue - gray) - backdrop.blue * share < 128
}

// One level of tint is worth this many 255ths of the backdrop, rounded up. It's 3 on a wall with a
// tint of 120, and 11 on the dimmest one that counts as green.
pub spec fn margin_on(backdrop: Pixel) -> Int { 255.ceil_div(max(tint_of(backdrop), 1)) }

// Whether the backdrop is green, and the pixel is past the levels over which it would fade in.
pub spec fn stands_out_on_green(seen: Pixel, backdrop: Backdrop, settings: Settings) -> Bool {
  tint_of(backdrop.color) >= 24 and not is_near(seen, backdrop, settings.tolerance + 7)
}

pub proof fn gray_is_recovered(
  seen: Pixel,
  gray: u8,
  backdrop: Backdrop,
  share: u8,
  settings: Settings,
) {
  require is_gray_over(seen, gray, backdrop.color, share),
    stands_out_on_green(seen, backdrop, settings)

  spec keyed = key(seen, backdrop, false, settings)
  spec margin = margin_on(backdrop.color)

  // The backdrop's light comes off, and the product's own stays.
  claim is_within(keyed.pixel, Pixel { red: gray, green: gray, blue: gray, alpha: 255 }, margin)

  // Glass is as opaque as it really is. A brighter gray than this would be a highlight.
  claim if share - margin >= 2 * settings.spill_share and gray <= 255 - share {
    -margin <= keyed.pixel.alpha - (255 - share) <= margin
  }

  // Spill makes no hole in a product, and raises no false alarm.
  claim if share + margin <= settings.spill_share { keyed.pixel.alpha == 255 }
  claim if share + margin < settings.similar_share { not keyed.is_too_similar }

  spec estimate = share_of(seen, backdrop, settings.tolerance)
  share_is_close(seen, gray, backdrop, share, settings)
  part_is_close(backdrop.color.red, share, estimate, margin)
  part_is_close(backdrop.color.green, share, estimate, margin)
  part_is_close(backdrop.color.blue, share, estimate, margin)
}

proof fn share_is_close(seen: Pixel, gray: u8, backdrop: Backdrop, share: u8, settings: Settings) {
  require is_gray_over(seen, gray, backdrop.color, share),
    stands_out_on_green(seen, backdrop, settings)

  spec estimate = share_of(seen, backdrop, settings.tolerance)
  claim -margin_on(backdrop.color) <= estimate - share <= margin_on(backdrop.color)
  claim 0 <= estimate <= 255

  prove estimate == pixel.tint_share_of(seen, backdrop.color)
  prove -255 < 255 * tint_of(seen) - tint_of(backdrop.color) * share < 255
}

proof fn part_is_close(level: u8, a: Int, b: Int, margin: Int) {
  require 0 <= a, 0 <= b, -margin <= a - b <= margin
  claim -margin <= part_of(level, a) - part_of(level, b) <= margin
}

// With the defaults, light spill makes no hole and is never marked, on any green wall.
pub proof fn by_default_a_twelfth_of_the_wall_is_not_marked(
  seen: Pixel,
  gray: u8,
  backdrop: Backdrop,
  share: u8,
) {
  require is_gray_over(seen, gray, backdrop.color, share), 12 * Int(share) <= 255
  require stands_out_on_green(seen, backdrop, Settings {})

  spec keyed = key(seen, backdrop, false, Settings {})

  claim keyed.pixel.alpha == 255 and not keyed.is_too_similar

  gray_is_recovered(seen, gray, backdrop, share, Settings {})
}

// For a studio that would rather miss pale green cloth than be told of heavy spill.
const lenient = Settings { similar_share: 85 }

// With those settings, far more spill goes unmarked.
pub proof fn when_lenient_a_quarter_of_the_wall_is_not_marked(
  seen: Pixel,
  gray: u8,
  backdrop: Backdrop,
  share: u8,
) {
  require is_gray_over(seen, gray, backdrop.color, share), share <= 64
  require stands_out_on_green(seen, backdrop, lenient)

  claim not key(seen, backdrop, false, lenient).is_too_similar

  gray_is_recovered(seen, gray, backdrop, share, lenient)
}

// With those settings, a product that isn't marked is still mostly there, and keeps most of its
// color. The backdrop may be any color.
pub proof fn when_lenient_an_unmarked_product_is_mostly_there(seen: Pixel, backdrop: Backdrop) {
  spec keyed = key(seen, backdrop, false, lenient)
  spec out = keyed.pixel

  claim if not keyed.is_too_similar and not is_near(seen, backdrop, 10) {
    3 * out.alpha > 2 * 255
      and 3 * (seen.red - out.red) <= backdrop.color.red + 1
      and 3 * (seen.blue - out.blue) <= backdrop.color.blue + 1
      and 3 * (seen.green - out.green - 32) <= backdrop.color.green + 1
  }
}

// With the defaults, a product that isn't marked is solid, and keeps nearly all of its color. The
// backdrop may be any color.
pub proof fn by_default_an_unmarked_product_is_solid(seen: Pixel, backdrop: Backdrop) {
  spec keyed = key(seen, backdrop, false, Settings {})
  spec out = keyed.pixel

  claim if not keyed.is_too_similar and not is_near(seen, backdrop, 10) {
    out.alpha == 255
      and seen.red - out.red <= backdrop.color.red / 8 + 1
      and seen.blue - out.blue <= backdrop.color.blue / 8 + 1
      and seen.green - out.green - 32 <= backdrop.color.green / 8 + 1
  }
}

// Nothing shows through a product on a gray floor. It only loses its tint, and a green one is
// reported, whatever the settings.
pub proof fn a_floor_makes_no_holes(seen: Pixel, floor: Backdrop, settings: Settings) {
  require tint_of(floor.color) < 24, not is_near(seen, floor, settings.tolerance + 7)

  spec keyed = key(seen, floor, false, settings)

  claim keyed.pixel
    == Pixel { ..seen, green: min(seen.green, max(seen.red, seen.blue)), alpha: 255 }
  claim if settings.similar_share > 0 { keyed.is_too_similar == (tint_of(seen) > 32) }
}

// Raising `spill_share` can only make a pixel more solid, and raising `similar_share` can only take
// its mark away. Neither changes anything else.
pub proof fn the_shares_are_independent(
  seen: Pixel,
  backdrop: Backdrop,
  low: Settings,
  high: Settings,
) {
  require low.tolerance == high.tolerance

  spec a = key(seen, backdrop, false, low)
  spec b = key(seen, backdrop, false, high)

  claim is_within(a.pixel, b.pixel, 0)
  claim if low.spill_share == high.spill_share { a.pixel == b.pixel }
  claim if low.similar_share == high.similar_share { a.is_too_similar == b.is_too_similar }
  claim if low.spill_share <= high.spill_share { a.pixel.alpha <= b.pixel.alpha }
  claim if low.similar_share <= high.similar_share and b.is_too_similar { a.is_too_similar }
}
