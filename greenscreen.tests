import random { Rng }
import ./helpers {
  any_color, everywhere, faded_mint, faded_olive, gray_floor, is_in, mint, olive, rectangle,
  red_cloth, rgb, rgba, wall,
}

// A set whose light falls off to the left and the top, with a seam and a gray floor.
fn set_color(x: Int, y: Int) -> Pixel {
  if y >= 20 { return rgb(120, 124, 120) }
  light = 100 + 2 * x + 3 * y - if x == 9 { 40 } else { 0 }
  rgb(light / 4, light, light / 3)
}

const width = 45
const height = 24

fn with_noise(color: Pixel, levels: Int, edit rng: Rng) -> Pixel {
  rgb(
    color.red + rng.below(2 * levels + 1) - levels,
    color.green + rng.below(2 * levels + 1) - levels,
    color.blue + rng.below(2 * levels + 1) - levels,
  )
}

fn film_set(edit rng: Rng) -> List<Pixel> {
  List.filled_by(width * height, at => with_noise(set_color(at % width, at / width), 3, edit rng))
}

fn keyer_for(plate: [Pixel]) -> Keyer { Keyer.new(plate, width, height, width, Settings {}) }

fn filled_mask(byte: u8) -> List<u8> { List.filled(width * height, byte) }

// About half of the pixels stay the backdrop's, and the rest get any color.
fn with_confetti(frame: [Pixel], edit rng: Rng) -> List<Pixel> {
  frame.map(color => {
    if rng.below(2) == 0 { return color }
    rgba(rng.below(256), rng.below(256), rng.below(256), rng.below(256))
  })
}

fn any_rectangle(columns: Int, rows: Int, edit rng: Rng) -> Area {
  (left, top) = (rng.below(columns + 40) - 40, rng.below(rows + 1) - 1)
  rectangle(left, top, 1 + rng.below(columns), 1 + rng.below(rows))
}

// The two walls are too unlike to be averaged together.
fn patchy_plate(size: Int, edit rng: Rng) -> List<Pixel> {
  List.filled_by(size, _ => if rng.below(2) == 0 { wall } else { rgb(20, 120, 30) })
}

fn mint_swatch(columns: Int, rows: Int) -> Swatch {
  Swatch { color: mint, area: rectangle(0, 0, columns, rows) }
}

// A picture of 64 by 64.
fn with_rectangle<T: Copy>(area: Area, inside: T, outside: T) -> List<T> {
  List.filled_by(64 * 64, at => if is_in(area, at % 64, at / 64) { inside } else { outside })
}

const middle = rectangle(16, 16, 32, 32)
const all_mint = List.filled(64 * 64, mint)

fn keyer_for_square(side: i32, settings: Settings = default_settings()) -> Keyer {
  Keyer.new(List.filled(side * side, wall), side, side, side, settings)
}

data Output { frame: List<Pixel>, similar: List<u8>, found: List<Area> }

// Keys a square frame in front of the wall, by the simplest call that takes what's given. The marks
// start as 9, so each 0 or 255 was written.
fn keyed_square(
  seen: [Pixel],
  settings: Settings = default_settings(),
  protected: Area = rectangle(0, 0, 0, 0),
  swatches: [Swatch] = [],
  window: Area? = none,
) -> Output {
  side = i32(seen.size.isqrt())
  keyer = keyer_for_square(side, settings)
  mask =
    List.filled_by(seen.size, at => u8(if is_in(protected, at % side, at / side) { 1 } else { 0 }))
  var frame = copy seen, similar = List.filled(seen.size, u8(9))
  found = if window is some(area) {
    keyer.key_frame_in_window(edit frame, side, mask, edit similar, area, swatches)
  } else if swatches.is_empty() {
    keyer.key_frame(edit frame, side, mask, edit similar)
  } else {
    keyer.key_frame_with_swatches(edit frame, side, mask, edit similar, swatches)
  }

  Output { frame, similar, found }
}

// The same in these strips, each from its top row up to its bottom one.
fn keyed_in_strips(seen: [Pixel], strips: [(Int, Int)], swatches: [Swatch] = []) -> Output {
  side = i32(seen.size.isqrt())
  keyer = keyer_for_square(side)
  var frame = copy seen, similar = List.filled(seen.size, u8(9))
  for (top, bottom) in strips {
    edit strip = frame[top * side..bottom * side]
    edit marks = similar[top * side..bottom * side]
    (rows, mask) = (i32(bottom - top), List.filled(strip.size, u8(0)))
    if swatches.is_empty() {
      keyer.key_strip(i32(top), rows, edit strip, side, mask, edit marks)
    } else {
      keyer.key_strip_with_swatches(i32(top), rows, edit strip, side, mask, edit marks, swatches)
    }
  }

  Output { frame, similar, found: keyer.find_areas(similar) }
}

// What one pixel becomes by itself, with swatches of these colors, and its mark.
fn keyed_alone(
  seen: Pixel,
  colors: [Pixel] = [],
  behind: Pixel = wall,
  protection: u8 = 0,
  settings: Settings = default_settings(),
) -> (Pixel, u8) {
  keyer = Keyer.new([behind], 1, 1, 1, settings)
  swatches = colors.map(everywhere)
  var frame = [seen], similar = [u8(9)]
  keyer.key_strip_with_swatches(0, 1, edit frame, 1, [protection], edit similar, swatches)
  (frame[0], similar[0])
}

test "a later frame of the empty set vanishes" (seed: u32) {
  var rng = random.new(seed)
  keyer = keyer_for(film_set(edit rng))
  var frame = film_set(edit rng), similar = filled_mask(1)
  keyer.key_strip(0, height, edit frame, width, filled_mask(0), edit similar)
  expect frame.all(color => color == pixel.transparent)
  expect similar == filled_mask(0)
}

test "a faint crease in the wall vanishes in a later frame" {
  // The crease is 10 levels darker than the wall, and the later frame has 3 levels of noise on it.
  plate = List.filled_by(25, at => if at % 5 == 2 { rgb(40, 170, 60) } else { wall })
  keyer = Keyer.new(plate, 5, 5, 5, Settings {})
  var frame = copy plate, similar = [u8(9); 25]
  frame[12] = rgb(40, 167, 60)
  keyer.key_strip(0, 5, edit frame, 5, [0; 25], edit similar)
  expect frame[12] == pixel.transparent and similar[12] == 0
}

// Each pixel of the plate is up to `roughness` levels from the wall's color, in every channel.
test "whatever the wall's texture, noise within the tolerance vanishes" (seed: u32) {
  var rng = random.new(seed)
  tolerance = rng.below(21)
  roughness = rng.below(21)
  plate = List.filled_by(width * height, _ => with_noise(wall, roughness, edit rng))
  keyer = Keyer.new(plate, width, height, width, Settings { tolerance: u8(tolerance) })
  var frame = plate.map(color => with_noise(color, tolerance, edit rng)), similar = filled_mask(1)
  keyer.key_strip(0, height, edit frame, width, filled_mask(0), edit similar)
  expect frame.count(color => color != pixel.transparent) == 0
  expect similar == filled_mask(0)
}

test "a frame may match the plate's own pixel or the mean around it, and nothing else" {
  // The two pixels match each other, so the backdrop's green is 180.5 at both, which rounds up.
  plate = [rgb(40, 166, 60), rgb(40, 195, 60)]
  keyer = Keyer.new(plate, 2, 1, 2, Settings { tolerance: 30 })
  green = each(130..=230)
  var frame = List.filled(2, rgb(40, green, 60)), similar = [u8(0); 2]
  keyer.key_strip(0, 1, edit frame, 2, [0; 2], edit similar)
  for at, (lowest, highest) in [(136, 211), (151, 225)] {
    expect (frame[at] == pixel.transparent and similar[at] == 0) == (lowest <= green <= highest)
  }
}

test "the bright corner's green isn't the backdrop in the dark corner" {
  var rng = random.new(1)
  keyer = keyer_for(film_set(edit rng))
  var frame = film_set(edit rng), similar = filled_mask(0)
  frame[0] = set_color(44, 19)
  keyer.key_strip(0, height, edit frame, width, filled_mask(0), edit similar)
  expect frame[0].alpha > 0 and similar[0] == 255
}

test "the defaults are those in README.md" {
  expect default_settings() == Settings { tolerance: 10, spill_share: 32, similar_share: 33 }
}

test "any byte but 0 protects a pixel" (protection: u8) {
  keyer = Keyer.new([wall], 1, 1, 1, Settings {})
  var frame = [Pixel { ..wall, alpha: 0 }], similar = [u8(9)]
  keyer.key_strip(0, 1, edit frame, 1, [protection], edit similar)
  expect frame[0] == if protection == 0 { pixel.transparent } else { wall }
  expect similar[0] == 0
}

test "strips in any order give the whole frame's bytes" (seed: u32) {
  var rng = random.new(seed)
  keyer = keyer_for(film_set(edit rng))
  seen = with_confetti(film_set(edit rng), edit rng)
  mask = List.filled_by(width * height, _ => u8(rng.below(4) / 3))

  var whole = copy seen, whole_similar = filled_mask(1)
  keyer.key_strip(0, height, edit whole, width, mask, edit whole_similar)

  // Two cuts may fall together, which makes an empty strip.
  cuts = ([0, height] + List.filled_by(rng.below(30), _ => rng.below(height))).sorted()
  var strips = List.filled_by(cuts.size - 1, i => (cuts[i], cuts[i + 1]))
  rng.shuffle(edit strips)

  var frame = copy seen, similar = filled_mask(2)
  for (top, bottom) in strips {
    (from, to) = (top * width, bottom * width)
    keyer.key_strip(
      i32(top),
      i32(bottom - top),
      edit frame[from..to],
      width,
      mask[from..to],
      edit similar[from..to],
    )
  }

  expect frame == whole and similar == whole_similar
}

test "keying a buffer again turns the cleared wall black, with no mark" {
  keyer = Keyer.new([wall, wall], 2, 1, 2, Settings {})
  var frame = [wall, mint], similar = [u8(9); 2]
  _ = keyer.key_frame(edit frame, 2, [0; 2], edit similar)
  expect frame == [pixel.transparent, faded_mint] and similar == [0, 255]

  expect keyer.key_frame(edit frame, 2, [0; 2], edit similar) == []
  expect frame == [rgb(0, 0, 0), rgb(170, 170, 170)] and similar == [0, 0]
}

test "the wall turns black where two strips overlap, with no mark" {
  keyer = Keyer.new([wall; 3], 1, 3, 1, Settings {})
  var frame = [wall; 3], similar = [u8(9); 3]
  keyer.key_strip(0, 2, edit frame[..2], 1, [0; 2], edit similar[..2])
  keyer.key_strip(1, 2, edit frame[1..], 1, [0; 2], edit similar[1..])
  expect frame == [pixel.transparent, rgb(0, 0, 0), pixel.transparent] and similar == [0; 3]
}

test "a green product is reported until it's protected" {
  var rng = random.new(1)
  keyer = keyer_for(film_set(edit rng))
  scarf = rgb(30, 110, 60)
  var seen = film_set(edit rng), mask = filled_mask(0), similar = filled_mask(0)
  for y in 0..16 {
    seen[y * width + 16..y * width + 32].fill(scarf)
    mask[y * width + 16..y * width + 32].fill(1)
  }

  var bare = copy seen
  expect keyer.key_frame(edit bare, width, filled_mask(0), edit similar)
    == [rectangle(16, 0, 16, 16)]
  expect keyer.key_frame(edit seen, width, mask, edit similar) == []
  for at, color in seen {
    expect color == if mask[at] == 1 { scarf } else { pixel.transparent }
  }
}

const pale_cloths = [(mint, faded_mint), (olive, faded_olive)]

test "pale green cloth fades, and is reported" {
  (cloth, faded) = each(pale_cloths)
  out = keyed_square(with_rectangle(middle, cloth, wall))
  expect out.frame == with_rectangle(middle, faded, pixel.transparent)
  expect out.similar == with_rectangle(middle, u8(255), 0) and out.found == [middle]
}

test "with a similar_share of 85, pale green cloth fades with no report" {
  (cloth, faded) = each(pale_cloths)
  out = keyed_square(with_rectangle(middle, cloth, wall), Settings { similar_share: 85 })
  expect out.frame == with_rectangle(middle, faded, pixel.transparent)
  expect out.similar == [0; 4096] and out.found == []
}

test "pale green cloth that's protected keeps its color, with no report" {
  cloth = each(mint, olive)
  out = keyed_square(with_rectangle(middle, cloth, wall), protected: middle)
  expect out.frame == with_rectangle(middle, cloth, pixel.transparent)
  expect out.similar == [0; 4096] and out.found == []
}

const pattern_green = rgb(30, 140, 70)
const white_cloth = rgb(228, 228, 228)

// A white shirt with green stripes, which take up some of every 8 rows.
fn striped_square(green_rows: Int) -> List<Pixel> {
  List.filled_by(64 * 64, at => {
    if not is_in(middle, at % 64, at / 64) { return wall }
    if at / 64 % 8 < green_rows { pattern_green } else { white_cloth }
  })
}

test "a shirt is reported if a quarter of it is green stripes, whole or in strips" {
  (green_rows, reported) = each((4, true), (2, true), (1, false))
  expected: List<Area> = if reported { [middle] } else { [] }
  shirt = striped_square(green_rows)
  expect keyed_square(shirt).found == expected
  expect keyed_in_strips(shirt, List.filled_by(16, i => (4 * i, 4 * i + 4))).found == expected
}

// A picture of 48 by 48, with a check of `size` in every `period`, moved up and left by `shift`.
fn with_checks<T: Copy>(size: Int, period: Int, shift: Int, inside: T, outside: T) -> List<T> {
  List.filled_by(48 * 48, at => {
    is_inside = (at % 48 + shift) % period < size and (at / 48 + shift) % period < size
    if is_inside { inside } else { outside }
  })
}

test "green checks and dots become marked holes with no area, until they're protected" {
  (size, period, marked) = each((3, 6, 576), (5, 16, 225))
  cloth = with_checks(size, period, 0, pattern_green, white_cloth)
  out = keyed_square(cloth)
  expect out.frame == with_checks(size, period, 0, rgba(7, 35, 35, 107), white_cloth)
  expect out.similar == with_checks(size, period, 0, u8(255), 0)
  expect out.similar.count(byte => byte == 255) == marked and out.found == []

  expect keyed_square(cloth, protected: rectangle(0, 0, 48, 48))
    == Output { frame: cloth, similar: List.filled(48 * 48, u8(0)), found: [] }
}

test "the same checks are reported in one place and not in another" {
  (shift, area_count) = each((0, 9), (3, 0))
  out = keyed_square(with_checks(8, 16, shift, pattern_green, white_cloth))
  expect out.similar == with_checks(8, 16, shift, u8(255), 0) and out.found.size == area_count
}

test "a frame's padding is left alone" {
  keyer = Keyer.new(List.filled(4, wall), 2, 2, 2, Settings {})
  var frame = List.filled(each(5, 6), wall), similar = [u8(0); 4]
  keyer.key_strip(0, 2, edit frame, 3, [0; 4], edit similar)
  for at, color in frame {
    expect color == if at % 3 == 2 { wall } else { pixel.transparent }
  }
}

test "the plate and a frame may have different strides" {
  plate = [wall, wall, red_cloth, red_cloth, gray_floor, gray_floor]
  keyer = Keyer.new(plate, 2, 2, 4, Settings {})
  var frame = [wall, mint, wall, gray_floor, mint], similar = [u8(9); 4]
  expect keyer.key_frame(edit frame, 3, [0; 4], edit similar) == []
  expect frame == [pixel.transparent, faded_mint, wall, pixel.transparent, rgb(180, 185, 185)]
  expect similar == [0, 255, 0, 0]
}

test "a plate with the wrong sizes is refused" {
  plate = List.filled(6, wall)
  largest = i32.max_value()
  expect Keyer.new(plate, each(0, -3), 2, 3, Settings {}) fails :empty_plate
  expect Keyer.new(plate, 3, each(0, -2), 3, Settings {}) fails :empty_plate
  expect Keyer.new(plate, 3, 2, 2, Settings {}) fails :short_stride
  expect Keyer.new(plate, 3, each(1, 3), 3, Settings {}) fails :wrong_plate_size
  expect Keyer.new(plate, largest, largest, largest, Settings {}) fails :wrong_plate_size
}

test "a strip with the wrong sizes is refused, and nothing changes" {
  keyer = Keyer.new(List.filled(6, wall), 3, 2, 3, Settings {})
  var frame = List.filled(6, wall), similar = [u8(9); 6]
  mask = [u8(0); 6]
  largest = i32.max_value()
  for (top, rows) in [(i32(-1), i32(2)), (1, 2), (0, -1), (largest, largest)] {
    expect keyer.key_strip(top, rows, edit frame, 3, mask, edit similar) fails :strip_outside_frame
  }

  expect keyer.key_strip(0, 2, edit frame, 2, mask, edit similar) fails :short_stride
  expect keyer.key_strip(0, 2, edit frame, 4, mask, edit similar) fails :wrong_frame_size
  expect keyer.key_strip(0, 1, edit frame, 3, mask, edit similar) fails :wrong_frame_size
  expect keyer.key_strip(0, 2, edit frame, 3, mask[1..], edit similar) fails :wrong_mask_size
  expect keyer.key_strip(0, 2, edit frame, 3, mask, edit similar[1..]) fails :wrong_similar_size
  expect keyer.key_frame(edit frame[3..], 3, mask[3..], edit similar[3..]) fails :wrong_frame_size
  expect keyer.find_areas(similar[1..]) fails :wrong_similar_size
  expect frame == List.filled(6, wall) and similar == [9; 6]
}

test "mint cloth and its folds keep their color with a swatch, and aren't reported" {
  fold = rgb(144, 172, 148)
  seen = List.filled_by(64 * 64, at => {
    if not is_in(middle, at % 64, at / 64) { return wall }
    if at % 2 == 0 { mint } else { fold }
  })

  out = keyed_square(seen, swatches: [everywhere(mint)])
  expect out.frame == seen.map(color => if color == wall { pixel.transparent } else { color })
  expect out.similar == [0; 4096] and out.found == []
}

test "a swatch's rectangle is in the whole frame's coordinates, even for a strip" {
  seen = with_rectangle(middle, mint, wall)
  corner = Swatch { color: mint, area: rectangle(-8, 0, 40, 32) }
  out = keyed_in_strips(seen, [(0, 64)], [corner])
  expect out.frame[31 * 64 + 31] == mint and out.similar[31 * 64 + 31] == 0
  for at in [31 * 64 + 32, 32 * 64 + 31] {
    expect out.frame[at] == faded_mint and out.similar[at] == 255
  }

  expect keyed_in_strips(seen, [(20, 64), (0, 20)], [corner]) == out
}

test "a swatch that's outside the frame changes nothing" {
  seen = with_rectangle(middle, mint, wall)
  outside = Swatch { color: mint, area: rectangle(64, 0, 2147483647, 64) }
  expect keyed_in_strips(seen, [(0, 64)], [outside]) == keyed_in_strips(seen, [(0, 64)])
}

test "in a wide frame, each pixel gets just the swatches that cover it, in any order" (seed: u32) {
  var rng = random.new(seed)
  wide = row.block_size + rng.below(row.block_size)
  var swatches = List.filled_by(rng.below(9), _ => {
    Swatch { area: any_rectangle(wide, 2, edit rng), color: any_color(edit rng) }
  })

  plate = patchy_plate(2 * wide, edit rng)
  seen = plate.map(_ => (rng.choice(swatches) else everywhere(mint)).color)
  mask = plate.map(_ => u8(rng.below(4) / 3))
  var frame = copy seen, similar = List.filled(2 * wide, u8(9))
  keyer = Keyer.new(plate, i32(wide), 2, i32(wide), Settings {})
  _ = keyer.key_frame_with_swatches(edit frame, i32(wide), mask, edit similar, swatches)

  rng.shuffle(edit swatches)
  for at in 0..frame.size {
    over_it = swatches.filter(swatch => is_in(swatch.area, at % wide, at / wide))
    expect (frame[at], similar[at])
      == keyed_alone(seen[at], over_it.map(swatch => swatch.color), plate[at], mask[at])
  }
}

test "a gray floor is marked if its light changes a little, and goes on air if it changes by 15%" {
  expect keyed_alone(rgb(108, 108, 108), behind: gray_floor) == (rgba(18, 18, 18, 64), 255)

  relit = each(rgb(102, 102, 102), rgb(138, 138, 138))
  expect keyed_alone(relit, behind: gray_floor) == (relit, 0)
}

test "a shadow on the wall is see-through black, and marked" {
  expect keyed_alone(rgb(32, 144, 48)) == (rgba(0, 0, 0, 51), 255)
}

test "a white veil that's seen through gamma comes out solid, with no mark" {
  expect keyed_alone(rgb(205, 219, 206)) == (rgb(201, 200, 200), 0)
}

test "spill makes a hole in front of a dim wall, until the shares are raised" {
  (spilled, gray, dim_wall) = (rgb(153, 165, 155), rgb(150, 150, 150), rgb(13, 60, 20))
  expect keyed_alone(spilled) == (gray, 0)
  expect keyed_alone(spilled, behind: dim_wall) == (rgba(150, 150, 150, 193), 255)

  one_raised = Settings { spill_share: 64 }
  both_raised = Settings { spill_share: 64, similar_share: 65 }
  expect keyed_alone(spilled, behind: dim_wall, settings: one_raised) == (gray, 255)
  expect keyed_alone(spilled, behind: dim_wall, settings: both_raised) == (gray, 0)
}

test "lowering spill_share alone leaves fading unmarked" {
  expect keyed_alone(rgb(100, 115, 100), settings: Settings { spill_share: 0 })
    == (rgba(95, 93, 93, 224), 0)
}

test "dark green and teal cloth change color with no mark, until they have a swatch" {
  bottle_green = (rgb(20, 45, 30), rgb(15, 23, 23))
  teal = (rgb(0, 150, 136), rgb(0, 129, 129))
  (cloth, changed) = each(bottle_green, teal)
  expect keyed_alone(cloth) == (changed, 0)
  expect keyed_alone(cloth, [cloth]) == (cloth, 0)
}

test "the very darkest green is too green for a swatch, and has to be protected" {
  cloth = rgb(10, 25, 10)
  expect keyed_alone(cloth, [cloth]) == (rgb(5, 3, 3), 0)
  expect keyed_alone(cloth, protection: 1) == (cloth, 0)
}

test "a red swatch turns skin and hair red and see-through, until the skin has a swatch too" {
  skin = rgb(198, 134, 96)
  hair = rgb(60, 40, 30)
  (seen, spoiled) = each((skin, rgba(176, 33, 62, 176)), (hair, rgba(53, 10, 20, 233)))
  expect keyed_alone(seen, [red_cloth]) == (spoiled, 255)
  expect keyed_alone(seen, [red_cloth, skin]) == (seen, 0)
}

test "a skin swatch turns khaki brown with no mark, until the khaki has a swatch too" {
  skin = rgb(224, 172, 140)
  khaki = rgb(120, 110, 80)
  expect keyed_alone(khaki, [skin]) == (rgb(115, 89, 73), 0)
  expect keyed_alone(khaki, [skin, khaki]) == (khaki, 0)
}

test "a mint swatch turns a white veil into solid green, with no mark" {
  veil = rgb(181, 216, 186)
  expect keyed_alone(veil, [white_cloth]) == (rgba(171, 171, 171, 191), 255)
  expect keyed_alone(veil, [white_cloth, mint]) == (rgb(181, 215, 186), 0)
}

test "eight swatches are accepted, and the last one counts" {
  expect keyed_alone(mint, List.filled(7, red_cloth) + [mint]) == (mint, 0)
}

test "nine swatches are refused, as is an empty one, and nothing changes" {
  (swatches, problem) = each(
    (List.filled(9, mint_swatch(1, 1)), Problem.too_many_swatches),
    (List.filled(1, mint_swatch(0, 1)), Problem.empty_swatch),
    (List.filled(1, mint_swatch(1, -1)), Problem.empty_swatch),
    (List.filled(7, mint_swatch(1, 1)) + [mint_swatch(1, 0)], Problem.empty_swatch),
  )

  keyer = Keyer.new([wall], 1, 1, 1, Settings {})
  var frame = [wall], similar = [u8(9)], problems = List<Problem>()
  keyer.key_strip_with_swatches(0, 1, edit frame, 1, [0], edit similar, swatches) catch e {
    problems.push(e)
  }

  keyer.key_strip_with_swatches(0, 0, edit frame[..0], 1, [], edit similar[..0], swatches) catch e {
    problems.push(e)
  }

  _ = keyer.key_frame_with_swatches(edit frame, 1, [0], edit similar, swatches) catch e {
    problems.push(e)
  }

  expect problems == [problem; 3]
  expect frame == [wall] and similar == [9]
}

test "red cloth is cleared outside a window, and is back in the next frame that has none" {
  keyer = keyer_for_square(64)
  var frame = List.filled(4096, red_cloth), similar = [u8(9); 4096]
  window = rectangle(16, 8, 32, 40)
  expect keyer.key_frame_in_window(edit frame, 64, [0; 4096], edit similar, window, []) == []
  expect similar == [0; 4096]
  for (x, y) in [(16, 8), (47, 47)] { expect frame[y * 64 + x] == red_cloth }
  for (x, y) in [(15, 8), (16, 7), (48, 47), (47, 48)] {
    expect frame[y * 64 + x] == pixel.transparent
  }

  frame.fill(red_cloth)
  expect keyer.key_frame(edit frame, 64, [0; 4096], edit similar) == []
  expect frame == List.filled(4096, red_cloth)
}

test "only what's inside a window is marked, though its area may reach past it" {
  (window, marked, areas_found) = each(
    (rectangle(19, 16, 26, 32), 832, List.filled(1, middle)),
    (rectangle(20, 16, 8, 32), 256, List<Area>()),
  )

  out = keyed_square(all_mint, window: window)
  expect out.frame == with_rectangle(window, faded_mint, pixel.transparent)
  expect out.similar == with_rectangle(window, u8(255), 0)
  expect out.similar.count(byte => byte == 255) == marked and out.found == areas_found
}

test "a swatch's own color is cleared outside a window" {
  out = keyed_square(all_mint, swatches: [mint_swatch(64, 64)], window: rectangle(0, 0, 32, 64))
  expect out.frame[31] == mint and out.frame[32] == pixel.transparent
  expect out.similar == [0; 4096] and out.found == []
}

test "a window is in the whole frame's coordinates, even for a strip with padding" {
  window = rectangle(19, 16, 26, 32)
  keyer = keyer_for_square(64)
  var frame = List.filled(64 * 70, mint), similar = List.filled(4096, u8(255))
  for (top, bottom) in [(48, 64), (20, 48), (0, 20)] {
    keyer.key_strip_in_window(
      i32(top),
      i32(bottom - top),
      edit frame[top * 70..bottom * 70],
      70,
      List.filled((bottom - top) * 64, u8(0)),
      edit similar[top * 64..bottom * 64],
      window,
      [],
    )
  }

  whole = keyed_square(all_mint, window: window)
  expect similar == whole.similar
  for at, color in frame {
    expect color == if at % 70 < 64 { whole.frame[at / 70 * 64 + at % 70] } else { mint }
  }
}

test "a window that covers the frame changes nothing" {
  window = rectangle(-8, -8, 2147483647, 2147483647)
  expect keyed_square(all_mint, window: window) == keyed_square(all_mint)
}

test "a window that misses the frame clears all of it" {
  out = keyed_square(all_mint, window: rectangle(each(64, -2147483648), 0, 2147483647, 64))
  expect out.frame == List.filled(4096, pixel.transparent)
  expect out.similar == [0; 4096] and out.found == []
}

test "a protected pixel stays opaque outside a window" {
  cloth = each(red_cloth, mint, wall)
  window = each(rectangle(0, 0, 32, 32), rectangle(30, 30, 4, 4), rectangle(64, 64, 1, 1))
  keyer = keyer_for_square(64)
  var frame = with_rectangle(middle, Pixel { ..cloth, alpha: 7 }, wall), similar = [u8(9); 4096]
  mask = with_rectangle(middle, u8(1), 0)
  expect keyer.key_frame_in_window(edit frame, 64, mask, edit similar, window, []) == []
  expect frame == with_rectangle(middle, cloth, pixel.transparent) and similar == [0; 4096]
}

test "a similar_share of 0 marks nothing that matches, is protected or is outside a window" {
  keyer = Keyer.new([wall; 4], 4, 1, 4, Settings { similar_share: 0 })
  var frame = [red_cloth, wall, red_cloth, red_cloth], similar = [u8(9); 4]
  window = rectangle(0, 0, 3, 1)
  expect keyer.key_frame_in_window(edit frame, 4, [0, 0, 1, 0], edit similar, window, []) == []
  expect frame == [red_cloth, pixel.transparent, red_cloth, pixel.transparent]
  expect similar == [255, 0, 0, 0]
}

test "a window leaves what's inside it as it was, with any swatches, mask and settings" (
  seed: u32,
  settings: Settings,
) {
  var rng = random.new(seed)
  wide = row.block_size + rng.below(row.block_size)
  window = any_rectangle(wide, 3, edit rng)
  swatches = List.filled_by(rng.below(4), _ => {
    Swatch { color: any_color(edit rng), area: any_rectangle(wide, 3, edit rng) }
  })

  plate = patchy_plate(3 * wide, edit rng)
  cloth = plate.map(_ => (rng.choice(swatches) else everywhere(mint)).color)
  seen = with_confetti(cloth, edit rng)
  mask = plate.map(_ => u8(rng.below(4) / 3))
  keyer = Keyer.new(plate, i32(wide), 3, i32(wide), settings)
  var frame = copy seen, similar = List.filled(seen.size, u8(9))
  _ = keyer.key_frame_in_window(edit frame, i32(wide), mask, edit similar, window, swatches)
  var plain = copy seen, plain_similar = List.filled(seen.size, u8(9))
  _ = keyer.key_frame_with_swatches(edit plain, i32(wide), mask, edit plain_similar, swatches)

  for at in 0..frame.size {
    if is_in(window, at % wide, at / wide) or mask[at] != 0 {
      expect frame[at] == plain[at] and similar[at] == plain_similar[at]
    } else {
      expect frame[at] == pixel.transparent and similar[at] == 0
    }
  }
}

test "an empty window is refused, as is a good one with nine swatches, and nothing changes" {
  (window, count, problem) = each(
    (rectangle(0, 0, 0, 64), 0, Problem.empty_window),
    (rectangle(0, 0, 64, -1), 0, Problem.empty_window),
    (rectangle(0, 0, -1, 64), 1, Problem.empty_window),
    (rectangle(0, 0, 64, 0), 1, Problem.empty_window),
    (rectangle(16, 8, 32, 40), 9, Problem.too_many_swatches),
  )

  swatches = List.filled(count, mint_swatch(1, 1))
  keyer = keyer_for_square(64)
  var frame = List.filled(4096, mint), similar = [u8(9); 4096], problems = List<Problem>()
  _ = keyer.key_frame_in_window(edit frame, 64, [0; 4096], edit similar, window, swatches) catch e {
    problems.push(e)
  }

  for rows in [20, 0] {
    edit strip = frame[..rows * 64]
    edit marks = similar[..rows * 64]
    mask = List.filled(rows * 64, u8(0))
    keyer.key_strip_in_window(
      0,
      i32(rows),
      edit strip,
      64,
      mask,
      edit marks,
      window,
      swatches,
    ) catch e {
      problems.push(e)
    }
  }

  expect problems == [problem; 3]
  expect frame == List.filled(4096, mint) and similar == [9; 4096]
}

test "a call with every fault is refused for each in turn, and accepted once all are mended" {
  in_order: List<Problem> = [
    :strip_outside_frame,
    :short_stride,
    :wrong_frame_size,
    :wrong_mask_size,
    :wrong_similar_size,
    :too_many_swatches,
    :empty_swatch,
    :empty_window,
  ]

  mended = each(0..=8)
  top = i32(if mended >= 1 { 0 } else { 1 })
  stride = i32(if mended >= 2 { 3 } else { 2 })
  var frame = List.filled(if mended >= 3 { 6 } else { 5 }, wall)
  mask = List.filled(if mended >= 4 { 6 } else { 5 }, u8(0))
  var similar = List.filled(if mended >= 5 { 6 } else { 5 }, u8(9))
  swatch_count = if mended >= 6 { 1 } else { 9 }
  swatch = Swatch { color: mint, area: rectangle(2, 1, if mended >= 7 { 1 } else { 0 }, 1) }
  window = rectangle(0, 0, if mended >= 8 { 1 } else { 0 }, 1)

  keyer = Keyer.new([wall; 6], 3, 2, 3, Settings {})
  swatches = List.filled(swatch_count, swatch)
  var refusal: Problem? = none
  keyer.key_strip_in_window(
    top,
    2,
    edit frame,
    stride,
    mask,
    edit similar,
    window,
    swatches,
  ) catch e {
    refusal = e
  }

  expect refusal == in_order.get(mended)
  (color, byte) = if refusal is none { (pixel.transparent, u8(0)) } else { (wall, u8(9)) }
  expect frame == List.filled(frame.size, color) and similar == List.filled(similar.size, byte)
}
