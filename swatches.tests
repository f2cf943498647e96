import random
import ./helpers {
  any_color, brown, even, everywhere, gray_floor, is_in, marked, mint, rectangle, red_cloth, rgb,
  rgba, swapped, unmarked, wall,
}

// Keys the top left pixel of a frame, with a swatch of each of these colors over all of it.
fn keyed(seen: Pixel, backdrop: Backdrop, is_protected: Bool, colors: [Pixel]) -> Keyed {
  var fits = [no_fit]
  find_fits([seen], [backdrop.color], 0, 0, colors.map(everywhere), 10, edit fits)
  key(seen, backdrop, is_protected, Settings {}, fits[0])
}

fn on_wall(seen: Pixel, colors: [Pixel]) -> Keyed { keyed(seen, even(wall), false, colors) }

test "a soft edge loses its share of the wall, and is marked" {
  expect on_wall(rgb(124, 201, 135), [mint]) == marked(rgba(108, 129, 111, 153))
  expect on_wall(rgb(136, 96, 60), [red_cloth]) == marked(rgba(120, 24, 36, 153))
  expect on_wall(rgb(72, 152, 60), [red_cloth]) == marked(rgba(40, 8, 12, 51))
}

test "a color that doesn't fit stays as it is" {
  expect on_wall(rgb(40, 120, 150), [red_cloth]) == unmarked(rgb(40, 120, 150))
}

test "spill comes off skin" {
  skin = rgb(224, 172, 140)
  expect on_wall(rgb(228, 190, 146), [skin]) == unmarked(skin)
}

test "tint that's beyond the swatch's own comes off" {
  expect keyed(rgb(180, 223, 185), even(gray_floor), false, [mint]) == unmarked(mint)
}

test "the fit with the least share wins, in either order" {
  expect on_wall(brown, each([red_cloth, brown], [brown, red_cloth])) == unmarked(brown)
}

test "of two fits with the same share, the one with more tint wins, in either order" {
  bluer = rgb(178, 219, 195)
  expect on_wall(mint, [bluer]) == unmarked(rgb(180, 209, 185))
  expect on_wall(mint, each([mint, bluer], [bluer, mint])) == unmarked(mint)
}

test "a swatch that's too green to separate is ignored" {
  expect on_wall(rgb(50, 90, 50), [rgb(50, 90, 50)]) == unmarked(rgb(50, 90, 50))
  expect on_wall(rgb(49, 90, 49), [rgb(49, 90, 49)]) == marked(rgba(35, 29, 29, 168))
}

test "mint on a gray floor keeps its tint with a swatch, and loses it without" {
  floor = even(gray_floor)
  expect keyed(mint, floor, false, [mint]) == unmarked(mint)
  expect keyed(mint, floor, false, []) == unmarked(rgb(180, 185, 185))
}

test "only a pixel that stands out can fit" {
  mustard = rgb(200, 180, 60)
  expect on_wall(rgb(57, 180, 60), [mustard]) == marked(rgba(17, 0, 0, 17))
  expect on_wall(rgb(58, 180, 60), [mustard]) == marked(rgba(23, 20, 7, 29))

  // It has to stand out from the plate's own pixel too.
  creased = Backdrop { color: wall, sample: rgb(41, 180, 60) }
  expect keyed(rgb(58, 180, 60), creased, false, [mustard])
    == keyed(rgb(58, 180, 60), creased, false, [])
}

test "a protected pixel fits no swatch" {
  expect keyed(brown, even(wall), true, [red_cloth]) == unmarked(brown)
}

test "a highlight in front of the whole wall fits, with all of the wall as its share" {
  // This is half of the red on top of the whole wall.
  expect on_wall(rgb(140, 200, 90), [red_cloth]) == marked(rgba(100, 20, 30, 100))
}

test "BGRA gives what RGBA does, and no alpha that comes in matters" (seed: u32, alpha: u8) {
  var rng = random.new(seed)
  for _ in 0..200 {
    seen = any_color(edit rng)
    colors = List.filled_by(8, _ => any_color(edit rng))
    expected = on_wall(seen, colors)
    others = colors.map(color => Pixel { ..swapped(color), alpha })
    expect keyed(Pixel { ..swapped(seen), alpha }, even(swapped(wall)), false, others)
      == Keyed { ..expected, pixel: swapped(expected.pixel) }
  }
}

fn expect_to_apply_in(area: Area, left: Length, y: Length) {
  var fits = [no_fit; 8]
  find_fits([mint; 8], [wall; 8], left, y, [Swatch { color: mint, area }], 10, edit fits)
  for at, fit in fits { expect (fit != no_fit) == is_in(area, left + at, y) }
}

test "a swatch applies in its rectangle, and nowhere else" {
  area = rectangle(each(-2..14), 3, each(1, 3, 20), 2)
  expect_to_apply_in(area, 4, each(2..=5))
}

test "a rectangle may reach as far as an int does" {
  (least, most) = (i32.min_value(), i32.max_value())
  start = each(least, -1, 6, most)
  expect_to_apply_in(rectangle(start, 0, most, most), 4, 6)
  expect_to_apply_in(rectangle(0, start, most, most), 4, 6)
}
