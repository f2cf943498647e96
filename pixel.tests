import ./helpers {
  even, faded_mint, faded_olive, gray_floor, marked, mint, olive, rgb, rgba, swapped, unmarked,
  wall,
}

fn on_wall(seen: Pixel) -> Keyed { key(seen, even(wall), false, Settings {}) }

test "a protected pixel keeps its color, even if that's the wall's" {
  expect key(rgba(40, 180, 60, 7), even(wall), true, Settings {}) == unmarked(wall)
}

test "the wall vanishes up to the tolerance, and then fades in" {
  expect on_wall(wall) == unmarked(transparent)
  expect on_wall(rgb(50, 170, 70)) == unmarked(transparent)
  expect on_wall(rgb(50, 169, 70)) == marked(rgba(15, 12, 18, 32))
}

test "a pixel fades in from the plate's own pixel as it does from the average" {
  floor = Backdrop { color: gray_floor, sample: rgb(110, 120, 120) }
  for (beyond, alpha) in [(0, 0), (1, 32), (4, 128), (7, 255), (8, 255)] {
    red = each(100 - beyond, 130 + beyond)
    expect key(rgb(red, 120, 120), floor, false, Settings {}).pixel.alpha == alpha
  }
}

test "the plate's noise doesn't reach glass" {
  glass = rgb(70, 140, 80)
  expect key(glass, Backdrop { color: wall, sample: rgb(45, 172, 66) }, false, Settings {})
    == on_wall(glass)
}

test "clothes with no green tint are untouched" {
  cloth = each(
    rgb(0, 0, 0),
    rgb(255, 255, 255),
    rgb(200, 30, 40),
    rgb(250, 220, 20),
    rgb(0, 200, 200),
    rgb(224, 172, 140),
  )

  expect on_wall(cloth) == unmarked(cloth)
}

test "spill comes off a white shirt, which stays opaque" {
  // This is a tenth of the wall's light on top of (220, 220, 220).
  expect on_wall(rgb(224, 238, 226)) == unmarked(rgb(220, 220, 220))
}

test "spill is overestimated on yellow, so it turns see-through a little sooner" {
  // These are 30/255 of the wall on top of (200, 200, 200) and (200, 200, 20).
  expect on_wall(rgb(205, 221, 207)).pixel.alpha == 255
  expect on_wall(rgb(205, 221, 27)).pixel.alpha == 251
}

test "a gray veil gets back its own color and opacity" {
  gray = each(0, 90, 200, 255)
  alpha = each(32..=191)
  own = gray * alpha / 255
  through = 255 - alpha
  seen = rgb(own + 40 * through / 255, own + 180 * through / 255, own + 60 * through / 255)

  out = on_wall(seen).pixel
  expect (Int(out.alpha) - alpha).abs() <= 3
  expect [out.red, out.green, out.blue].all(level => (Int(level) - own).abs() <= 2)
}

test "a highlight on glass keeps its brightness" {
  // This is 70 levels of white on top of the whole wall.
  expect on_wall(rgb(110, 250, 130)).pixel == rgba(70, 70, 70, 70)
}

test "green clothes are too similar" {
  spring_green = rgb(150, 220, 160)
  bottle_green = rgb(10, 60, 20)
  lime = rgb(60, 255, 40)
  expect on_wall(each(spring_green, bottle_green, lime)).is_too_similar
}

test "pale mint and olive cloth fade and are marked, but not with a similar_share of 85" {
  (cloth, faded) = each((mint, faded_mint), (olive, faded_olive))
  expect on_wall(cloth) == marked(faded)
  expect key(cloth, even(wall), false, Settings { similar_share: 85 }) == unmarked(faded)
}

test "red or blue glass is taken for something solid, with the wall's light in it" {
  // These are half of the wall behind half of (205, 40, 60) and of (30, 60, 200).
  glass = each(rgb(123, 110, 60), rgb(35, 120, 130))
  expect on_wall(glass) == unmarked(glass)
}

test "where the set isn't green, only what matches it vanishes" {
  floor = rgb(120, 124, 120)
  expect key(floor, even(floor), false, Settings {}) == unmarked(transparent)

  shoe_with_spill = key(rgb(30, 42, 30), even(floor), false, Settings {})
  expect shoe_with_spill == unmarked(rgb(30, 30, 30))

  green_shoe = key(rgb(30, 140, 30), even(floor), false, Settings {})
  expect green_shoe == marked(rgb(30, 30, 30))
}

test "glass is seen through down to a backdrop with 24 levels of tint" {
  // This is half of the dim corner's light behind a gray veil.
  glass = rgb(55, 70, 58)
  expect key(glass, even(rgb(10, 40, 16)), false, Settings {}) == marked(rgba(50, 50, 50, 128))
  expect key(glass, even(rgb(10, 39, 16)), false, Settings {}) == unmarked(rgb(55, 58, 58))
}

test "a product on a gray floor is reported once it loses over 32 levels of green" {
  green = each(30..=255)
  expect key(rgb(30, green, 30), even(rgb(120, 124, 120)), false, Settings {})
    == Keyed { pixel: rgb(30, 30, 30), is_too_similar: green > 62 }
}

// The wall's tint is 120, so each 8 levels of tint are 17/255 of the wall.
fn gray_with_tint(levels: Int) -> Pixel { rgb(100, 100 + levels, 100) }

test "by default, spill is solid and unreported up to an eighth of the wall" {
  levels = each(0..=120)
  keyed = on_wall(gray_with_tint(levels))
  expect (keyed.pixel.alpha == 255) == (levels < 16)
  expect keyed.is_too_similar == (levels >= 16)
}

test "with a similar_share of 85, spill is unreported up to a third of the wall" {
  levels = each(0..=120)
  keyed = key(gray_with_tint(levels), even(wall), false, Settings { similar_share: 85 })
  expect keyed.is_too_similar == (levels >= 40)
}

test "by default, the mark starts at the level where a pixel turns see-through" {
  expect on_wall(gray_with_tint(15)) == unmarked(rgb(95, 93, 93))
  expect on_wall(gray_with_tint(16)) == marked(rgba(95, 92, 92, 251))
}

test "the tolerance sets what vanishes" {
  tolerance = each(0, 10, 40)
  settings = Settings { tolerance: u8(tolerance) }
  expect key(rgb(40, 180 - tolerance, 60), even(wall), false, settings) == unmarked(transparent)
  expect key(rgb(40, 179 - tolerance, 60), even(wall), false, settings).pixel.alpha > 0
}

test "spill_share sets where transparency starts" {
  // This has 68/255 of the wall.
  seen = gray_with_tint(32)
  for (spill_share, alpha) in [(0, 187), (34, 187), (35, 189), (67, 253), (68, 255), (255, 255)] {
    expect key(seen, even(wall), false, Settings { spill_share: u8(spill_share) }).pixel
      == rgba(89, 84, 84, alpha)
  }
}

test "similar_share sets what's reported, and leaves the picture alone" {
  // This has 170/255 of the wall.
  seen = gray_with_tint(80)
  similar_share = each(0..=255)
  expect key(seen, even(wall), false, Settings { similar_share: u8(similar_share) })
    == Keyed { pixel: rgba(73, 60, 60, 85), is_too_similar: similar_share <= 170 }
}

test "a product keeps as much tint as is its own, and the alpha covers its green" {
  // This is 85/255 of the wall on top of (100, 195, 100).
  seen = rgb(113, 255, 120)
  for (own_tint, green, alpha) in [(0, 100, 170), (80, 180, 180), (95, 195, 195), (255, 195, 195)] {
    expect separate(seen, wall, 85, u8(own_tint), Settings {}).pixel == rgba(100, green, 100, alpha)
  }
}

test "only the tint beyond a product's own counts toward its mark" {
  own_tint = each(0..=100)
  expect separate(gray_with_tint(100), wall, 0, u8(own_tint), Settings {}).is_too_similar
    == (own_tint < 68)
}

test "BGRA gives what RGBA does" (seen: Pixel, other: Pixel, settings: Settings) {
  for backdrop in [wall, other] {
    keyed = key(seen, even(backdrop), false, settings)
    expect key(swapped(seen), even(swapped(backdrop)), false, settings)
      == Keyed { ..keyed, pixel: swapped(keyed.pixel) }
  }
}

test "the alpha that comes in is ignored" (seen: Pixel, alpha: u8, is_protected: Bool) {
  expect key(Pixel { ..seen, alpha }, even(Pixel { ..wall, alpha }), is_protected, Settings {})
    == key(seen, even(wall), is_protected, Settings {})
}
