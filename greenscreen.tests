import random { Rng }
import ./helpers { any_color, everywhere, mint, rectangle, red_cloth, rgb, rgba, wall }

// A set whose light falls off to the left and the top, with a seam and a gray floor.
fn set_color(x: Int, y: Int) -> Pixel {
  if y >= 20 { return rgb(120, 124, 120) }
  light = 100 + 2 * x + 3 * y - if x == 9 { 40 } else { 0 }
  rgb(light / 4, light, light / 3)
}

const width = 45
const height = 24

fn with_noise(color: Pixel, levels: Int, edit rng: Rng) -> Pixel {
  rgb(
    color.red + rng.below(2 * levels + 1) - levels,
    color.green + rng.below(2 * levels + 1) - levels,
    color.blue + rng.below(2 * levels + 1) - levels,
  )
}

fn film_set(edit rng: Rng) -> List<Pixel> {
  List.filled_by(width * height, at => with_noise(set_color(at % width, at / width), 3, edit rng))
}

fn keyer_for(plate: [Pixel]) -> Keyer { Keyer.new(plate, width, height, width, Settings {}) }

fn filled_mask(byte: u8) -> List<u8> { List.filled(width * height, byte) }

// About half of the pixels stay the backdrop's, and the rest get any color.
fn with_confetti(frame: [Pixel], edit rng: Rng) -> List<Pixel> {
  frame.map(color => {
    if rng.below(2) == 0 { return color }
    rgba(rng.below(256), rng.below(256), rng.below(256), rng.below(256))
  })
}

test "a later frame of the empty set vanishes" (seed: u32) {
  var rng = random.new(seed)
  keyer = keyer_for(film_set(edit rng))
  var frame = film_set(edit rng), similar = filled_mask(1)
  keyer.key_strip(0, height, edit frame, width, filled_mask(0), edit similar)
  expect frame.all(color => color == pixel.transparent)
  expect similar == filled_mask(0)
}

test "a faint crease in the wall vanishes in a later frame" {
  // The crease is 10 levels darker than the wall, and the later frame has 3 levels of noise on it.
  plate = List.filled_by(25, at => if at % 5 == 2 { rgb(40, 170, 60) } else { wall })
  keyer = Keyer.new(plate, 5, 5, 5, Settings {})
  var frame = copy plate, similar = [u8(9); 25]
  frame[12] = rgb(40, 167, 60)
  keyer.key_strip(0, 5, edit frame, 5, [0; 25], edit similar)
  expect frame[12] == pixel.transparent and similar[12] == 0
}

// Each pixel of the plate is up to `roughness` levels from the wall's color, in every channel.
test "whatever the wall's texture, noise within the tolerance vanishes" (seed: u32) {
  var rng = random.new(seed)
  tolerance = rng.below(21)
  roughness = rng.below(21)
  plate = List.filled_by(width * height, _ => with_noise(wall, roughness, edit rng))
  keyer = Keyer.new(plate, width, height, width, Settings { tolerance: u8(tolerance) })
  var frame = plate.map(color => with_noise(color, tolerance, edit rng)), similar = filled_mask(1)
  keyer.key_strip(0, height, edit frame, width, filled_mask(0), edit similar)
  expect frame.count(color => color != pixel.transparent) == 0
  expect similar == filled_mask(0)
}

test "a frame may match the plate's own pixel or the mean around it, and nothing else" {
  // The two pixels match each other, so the backdrop's green is 180.5 at both, which rounds up.
  plate = [rgb(40, 166, 60), rgb(40, 195, 60)]
  keyer = Keyer.new(plate, 2, 1, 2, Settings { tolerance: 30 })
  green = each(130..=230)
  var frame = List.filled(2, rgb(40, green, 60)), similar = [u8(0); 2]
  keyer.key_strip(0, 1, edit frame, 2, [0; 2], edit similar)
  for at, (lowest, highest) in [(136, 211), (151, 225)] {
    expect (frame[at] == pixel.transparent and similar[at] == 0) == (lowest <= green <= highest)
  }
}

test "the bright corner's green isn't the backdrop in the dark corner" {
  var rng = random.new(1)
  keyer = keyer_for(film_set(edit rng))
  var frame = film_set(edit rng), similar = filled_mask(0)
  frame[0] = set_color(44, 19)
  keyer.key_strip(0, height, edit frame, width, filled_mask(0), edit similar)
  expect frame[0].alpha > 0 and similar[0] == 255
}

test "the defaults are those in README.md" {
  expect default_settings() == Settings { tolerance: 10, spill_share: 32, similar_share: 33 }
}

test "any byte but 0 protects a pixel" (protection: u8) {
  keyer = Keyer.new([wall], 1, 1, 1, Settings {})
  var frame = [Pixel { ..wall, alpha: 0 }], similar = [u8(9)]
  keyer.key_strip(0, 1, edit frame, 1, [protection], edit similar)
  expect frame[0] == if protection == 0 { pixel.transparent } else { wall }
  expect similar[0] == 0
}

test "strips in any order give the whole frame's bytes" (seed: u32) {
  var rng = random.new(seed)
  keyer = keyer_for(film_set(edit rng))
  seen = with_confetti(film_set(edit rng), edit rng)
  mask = List.filled_by(width * height, _ => u8(rng.below(4) / 3))

  var whole = copy seen, whole_similar = filled_mask(1)
  keyer.key_strip(0, height, edit whole, width, mask, edit whole_similar)

  // Two cuts may fall together, which makes an empty strip.
  cuts = ([0, height] + List.filled_by(rng.below(30), _ => rng.below(height))).sorted()
  var strips = List.filled_by(cuts.size - 1, i => (cuts[i], cuts[i + 1]))
  rng.shuffle(edit strips)

  var frame = copy seen, similar = filled_mask(2)
  for (top, bottom) in strips {
    (from, to) = (top * width, bottom * width)
    keyer.key_strip(
      i32(top),
      i32(bottom - top),
      edit frame[from..to],
      width,
      mask[from..to],
      edit similar[from..to],
    )
  }

  expect frame == whole and similar == whole_similar
}

test "keying a buffer again turns the cleared wall black, with no mark" {
  keyer = Keyer.new([wall, wall], 2, 1, 2, Settings {})
  var frame = [wall, mint], similar = [u8(9); 2]
  _ = keyer.key_frame(edit frame, 2, [0; 2], edit similar)
  expect frame == [pixel.transparent, faded_mint] and similar == [0, 255]

  expect keyer.key_frame(edit frame, 2, [0; 2], edit similar) == []
  expect frame == [rgb(0, 0, 0), rgb(170, 170, 170)] and similar == [0, 0]
}

test "the wall turns black where two strips overlap, with no mark" {
  keyer = Keyer.new([wall; 3], 1, 3, 1, Settings {})
  var frame = [wall; 3], similar = [u8(9); 3]
  keyer.key_strip(0, 2, edit frame[..2], 1, [0; 2], edit similar[..2])
  keyer.key_strip(1, 2, edit frame[1..], 1, [0; 2], edit similar[1..])
  expect frame == [pixel.transparent, rgb(0, 0, 0), pixel.transparent] and similar == [0; 3]
}

test "a green product is reported until it's protected" {
  var rng = random.new(1)
  keyer = keyer_for(film_set(edit rng))
  scarf = rgb(30, 110, 60)
  var seen = film_set(edit rng), mask = filled_mask(0), similar = filled_mask(0)
  for y in 0..16 {
    seen[y * width + 16..y * width + 32].fill(scarf)
    mask[y * width + 16..y * width + 32].fill(1)
  }

  var bare = copy seen
  expect keyer.key_frame(edit bare, width, filled_mask(0), edit similar)
    == [Area { left: 16, top: 0, width: 16, height: 16 }]
  expect keyer.key_frame(edit seen, width, mask, edit similar) == []
  for at, color in seen {
    expect color == if mask[at] == 1 { scarf } else { pixel.transparent }
  }
}

fn is_in_square(at: Int) -> Bool { 16 <= at % 64 < 48 and 16 <= at / 64 < 48 }

// A picture of 64 by 64, with a square of 32 by 32 in its middle.
fn with_square<T: Copy>(inside: T, outside: T) -> List<T> {
  List.filled_by(64 * 64, at => if is_in_square(at) { inside } else { outside })
}

const square = Area { left: 16, top: 16, width: 32, height: 32 }

fn keyer_for_square(settings: Settings) -> Keyer {
  Keyer.new(with_square(wall, wall), 64, 64, 64, settings)
}

const olive = rgb(107, 142, 35)
const pale_cloths = [(mint, rgba(170, 170, 170, 193)), (olive, rgba(95, 90, 18, 181))]

test "pale green cloth fades, and is reported" {
  (cloth, faded) = each(pale_cloths)
  keyer = keyer_for_square(default_settings())
  var frame = with_square(cloth, wall), similar = [u8(9); 4096]
  expect keyer.key_frame(edit frame, 64, [0; 4096], edit similar) == [square]
  expect frame == with_square(faded, pixel.transparent) and similar == with_square(u8(255), 0)
}

test "with a similar_share of 85, pale green cloth fades with no report" {
  (cloth, faded) = each(pale_cloths)
  keyer = keyer_for_square(Settings { similar_share: 85 })
  var frame = with_square(cloth, wall), similar = [u8(9); 4096]
  expect keyer.key_frame(edit frame, 64, [0; 4096], edit similar) == []
  expect frame == with_square(faded, pixel.transparent) and similar == [0; 4096]
}

test "pale green cloth that's protected keeps its color, with no report" {
  cloth = each(mint, olive)
  keyer = keyer_for_square(default_settings())
  var frame = with_square(cloth, wall), similar = [u8(9); 4096]
  expect keyer.key_frame(edit frame, 64, with_square(u8(1), 0), edit similar) == []
  expect frame == with_square(cloth, pixel.transparent) and similar == [0; 4096]
}

// A white shirt with green stripes, which take up some of every 8 rows.
fn striped_square(green_rows: Int) -> List<Pixel> {
  List.filled_by(64 * 64, at => {
    if not is_in_square(at) { return wall }
    if at / 64 % 8 < green_rows { rgb(30, 140, 70) } else { rgb(228, 228, 228) }
  })
}

test "a shirt is reported if a quarter of it is green stripes, whole or in strips" {
  (green_rows, reported) = each((4, true), (2, true), (1, false))
  expected: List<Area> = if reported { [square] } else { [] }
  keyer = keyer_for_square(default_settings())
  var frame = striped_square(green_rows), similar = [u8(9); 4096]
  expect keyer.key_frame(edit frame, 64, [0; 4096], edit similar) == expected

  frame = striped_square(green_rows)
  similar.fill(9)
  for top in 0..64 by 4 {
    (from, to) = (top * 64, (top + 4) * 64)
    keyer.key_strip(i32(top), 4, edit frame[from..to], 64, [0; 256], edit similar[from..to])
  }

  expect keyer.find_areas(similar) == expected
}

const check_green = rgb(30, 140, 70)
const white_cloth = rgb(228, 228, 228)

// A picture of 48 by 48, with a check of `size` in every `period`, moved up and left by `shift`.
fn with_checks<T: Copy>(size: Int, period: Int, shift: Int, inside: T, outside: T) -> List<T> {
  List.filled_by(48 * 48, at => {
    is_inside = (at % 48 + shift) % period < size and (at / 48 + shift) % period < size
    if is_inside { inside } else { outside }
  })
}

// Keys a frame of 48 by 48 in front of the wall, with this byte all over its mask.
fn keyed_cloth(cloth: [Pixel], protection: u8) -> (List<Pixel>, List<u8>, List<Area>) {
  keyer = Keyer.new(List.filled(48 * 48, wall), 48, 48, 48, default_settings())
  var frame = copy cloth, similar = List.filled(48 * 48, u8(9))
  found = keyer.key_frame(edit frame, 48, List.filled(48 * 48, protection), edit similar)
  (frame, similar, found)
}

test "green checks and dots become marked holes with no area, until they're protected" {
  (size, period, marked) = each((3, 6, 576), (5, 16, 225))
  cloth = with_checks(size, period, 0, check_green, white_cloth)
  (frame, similar, found) = keyed_cloth(cloth, 0)
  expect frame == with_checks(size, period, 0, rgba(7, 35, 35, 107), white_cloth)
  expect similar == with_checks(size, period, 0, u8(255), 0)
  expect similar.count(byte => byte == 255) == marked and found == []

  expect keyed_cloth(cloth, 1) == (cloth, List.filled(48 * 48, u8(0)), List<Area>())
}

test "the same checks are reported in one place and not in another" {
  (shift, area_count) = each((0, 9), (3, 0))
  (_, similar, found) = keyed_cloth(with_checks(8, 16, shift, check_green, white_cloth), 0)
  expect similar == with_checks(8, 16, shift, u8(255), 0) and found.size == area_count
}

test "a frame's padding is left alone" {
  keyer = Keyer.new(List.filled(4, wall), 2, 2, 2, Settings {})
  var frame = List.filled(each(5, 6), wall), similar = [u8(0); 4]
  keyer.key_strip(0, 2, edit frame, 3, [0; 4], edit similar)
  for at, color in frame {
    expect color == if at % 3 == 2 { wall } else { pixel.transparent }
  }
}

test "a plate with the wrong sizes is refused" {
  plate = List.filled(6, wall)
  largest = i32.max_value()
  expect Keyer.new(plate, each(0, -3), 2, 3, Settings {}) fails :empty_plate
  expect Keyer.new(plate, 3, each(0, -2), 3, Settings {}) fails :empty_plate
  expect Keyer.new(plate, 3, 2, 2, Settings {}) fails :short_stride
  expect Keyer.new(plate, 3, each(1, 3), 3, Settings {}) fails :wrong_plate_size
  expect Keyer.new(plate, largest, largest, largest, Settings {}) fails :wrong_plate_size
}

test "a strip with the wrong sizes is refused, and nothing changes" {
  keyer = Keyer.new(List.filled(6, wall), 3, 2, 3, Settings {})
  var frame = List.filled(6, wall), similar = [u8(9); 6]
  mask = [u8(0); 6]
  largest = i32.max_value()
  for (top, rows) in [(i32(-1), i32(2)), (1, 2), (0, -1), (largest, largest)] {
    expect keyer.key_strip(top, rows, edit frame, 3, mask, edit similar) fails :strip_outside_frame
  }

  expect keyer.key_strip(0, 2, edit frame, 2, mask, edit similar) fails :short_stride
  expect keyer.key_strip(0, 2, edit frame, 4, mask, edit similar) fails :wrong_frame_size
  expect keyer.key_strip(0, 1, edit frame, 3, mask, edit similar) fails :wrong_frame_size
  expect keyer.key_strip(0, 2, edit frame, 3, mask[1..], edit similar) fails :wrong_mask_size
  expect keyer.key_strip(0, 2, edit frame, 3, mask, edit similar[1..]) fails :wrong_similar_size
  expect keyer.key_frame(edit frame[3..], 3, mask[3..], edit similar[3..]) fails :wrong_frame_size
  expect keyer.find_areas(similar[1..]) fails :wrong_similar_size
  expect frame == List.filled(6, wall) and similar == [9; 6]
}

test "mint cloth and its folds keep their color with a swatch, and aren't reported" {
  fold = rgb(144, 172, 148)
  cloth = List.filled_by(64 * 64, at => if at % 2 == 0 { mint } else { fold })
  var frame = List.filled_by(64 * 64, at => if is_in_square(at) { cloth[at] } else { wall })
  var similar = [u8(9); 4096]
  keyer = keyer_for_square(default_settings())
  expect keyer.key_frame_with_swatches(edit frame, 64, [0; 4096], edit similar, [everywhere(mint)])
    == []
  expect similar == [0; 4096]
  for at, color in frame {
    expect color == if is_in_square(at) { cloth[at] } else { pixel.transparent }
  }
}

// Keys the mint square in these strips, each from its top row up to its bottom one.
fn keyed_square(strips: [(Int, Int)], swatches: [Swatch]) -> (List<Pixel>, List<u8>) {
  keyer = keyer_for_square(default_settings())
  var frame = with_square(mint, wall), similar = List.filled(4096, u8(9))
  for (top, bottom) in strips {
    (from, to) = (top * 64, bottom * 64)
    mask = List.filled(to - from, u8(0))
    keyer.key_strip_with_swatches(
      i32(top),
      i32(bottom - top),
      edit frame[from..to],
      64,
      mask,
      edit similar[from..to],
      swatches,
    )
  }

  (frame, similar)
}

test "a swatch's rectangle is in the whole frame's coordinates, even for a strip" {
  corner = Swatch { color: mint, area: Area { left: -8, top: 0, width: 40, height: 32 } }
  (frame, similar) = keyed_square([(0, 64)], [corner])
  expect frame[31 * 64 + 31] == mint and similar[31 * 64 + 31] == 0
  for at in [31 * 64 + 32, 32 * 64 + 31] {
    expect frame[at] == rgba(170, 170, 170, 193) and similar[at] == 255
  }

  expect keyed_square([(20, 64), (0, 20)], [corner]) == (frame, similar)
}

test "a swatch that's outside the frame changes nothing" {
  area = Area { left: 64, top: 0, width: 2147483647, height: 64 }
  expect keyed_square([(0, 64)], [Swatch { color: mint, area }]) == keyed_square([(0, 64)], [])
}

// What one pixel becomes by itself, with swatches of these colors.
fn keyed_alone(seen: Pixel, behind: Pixel, protection: u8, colors: [Pixel]) -> (Pixel, u8) {
  var frame = [seen], similar = [u8(9)]
  keyer = Keyer.new([behind], 1, 1, 1, Settings {})
  keyer.key_strip_with_swatches(
    0,
    1,
    edit frame,
    1,
    [protection],
    edit similar,
    colors.map(everywhere),
  )
  (frame[0], similar[0])
}

test "in a wide frame, each pixel gets just the swatches that cover it, in any order" (seed: u32) {
  var rng = random.new(seed)
  wide = block_size + rng.below(block_size)
  var swatches = List.filled_by(rng.below(9), _ => {
    (left, top) = (i32(rng.below(wide + 40) - 40), i32(rng.below(3) - 1))
    area = Area { left, top, width: i32(1 + rng.below(wide)), height: i32(1 + rng.below(2)) }
    Swatch { color: any_color(edit rng), area }
  })

  // The two walls are too unlike to be averaged together.
  plate = List.filled_by(2 * wide, _ => if rng.below(2) == 0 { wall } else { rgb(20, 120, 30) })
  seen = plate.map(_ => (rng.choice(swatches) else everywhere(mint)).color)
  mask = plate.map(_ => u8(rng.below(4) / 3))
  var frame = copy seen, similar = List.filled(2 * wide, u8(9))
  keyer = Keyer.new(plate, i32(wide), 2, i32(wide), Settings {})
  _ = keyer.key_frame_with_swatches(edit frame, i32(wide), mask, edit similar, swatches)

  rng.shuffle(edit swatches)
  for at in 0..frame.size {
    over_it = swatches.filter(swatch => {
      0 <= at % wide - swatch.area.left < swatch.area.width
        and 0 <= at / wide - swatch.area.top < swatch.area.height
    })

    expect (frame[at], similar[at])
      == keyed_alone(seen[at], plate[at], mask[at], over_it.map(swatch => swatch.color))
  }
}

test "dark green and teal cloth change color with no mark, until they have a swatch" {
  bottle_green = (rgb(20, 45, 30), rgb(15, 23, 23))
  teal = (rgb(0, 150, 136), rgb(0, 129, 129))
  (cloth, changed) = each(bottle_green, teal)
  expect keyed_alone(cloth, wall, 0, []) == (changed, 0)
  expect keyed_alone(cloth, wall, 0, [cloth]) == (cloth, 0)
}

test "the very darkest green is too green for a swatch, and has to be protected" {
  cloth = rgb(10, 25, 10)
  expect keyed_alone(cloth, wall, 0, [cloth]) == (rgb(5, 3, 3), 0)
  expect keyed_alone(cloth, wall, 1, []) == (cloth, 0)
}

test "a red swatch turns skin and hair red and see-through, until the skin has a swatch too" {
  skin = rgb(198, 134, 96)
  hair = rgb(60, 40, 30)
  (seen, spoiled) = each((skin, rgba(176, 33, 62, 176)), (hair, rgba(53, 10, 20, 233)))
  expect keyed_alone(seen, wall, 0, [red_cloth]) == (spoiled, 255)
  expect keyed_alone(seen, wall, 0, [red_cloth, skin]) == (seen, 0)
}

test "a skin swatch turns khaki brown with no mark, until the khaki has a swatch too" {
  skin = rgb(224, 172, 140)
  khaki = rgb(120, 110, 80)
  expect keyed_alone(khaki, wall, 0, [skin]) == (rgb(115, 89, 73), 0)
  expect keyed_alone(khaki, wall, 0, [skin, khaki]) == (khaki, 0)
}

test "eight swatches are accepted, and the last one counts" {
  expect keyed_alone(mint, wall, 0, List.filled(7, red_cloth) + [mint]) == (mint, 0)
}

fn sized(columns: i32, rows: i32) -> Swatch {
  Swatch { color: mint, area: Area { left: 0, top: 0, width: columns, height: rows } }
}

test "nine swatches are refused, as is an empty one, and nothing changes" {
  (swatches, problem) = each(
    (List.filled(9, sized(1, 1)), Problem.too_many_swatches),
    (List.filled(1, sized(0, 1)), Problem.empty_swatch),
    (List.filled(1, sized(1, -1)), Problem.empty_swatch),
    (List.filled(7, sized(1, 1)) + [sized(1, 0)], Problem.empty_swatch),
  )

  keyer = Keyer.new([wall], 1, 1, 1, Settings {})
  var frame = [wall], similar = [u8(9)], problems = List<Problem>()
  keyer.key_strip_with_swatches(0, 1, edit frame, 1, [0], edit similar, swatches) catch e {
    problems.push(e)
  }

  keyer.key_strip_with_swatches(0, 0, edit frame[..0], 1, [], edit similar[..0], swatches) catch e {
    problems.push(e)
  }

  _ = keyer.key_frame_with_swatches(edit frame, 1, [0], edit similar, swatches) catch e {
    problems.push(e)
  }

  expect problems == [problem; 3]
  expect frame == [wall] and similar == [9]
}

// Keys a frame of 64 by 64 that's all one color. Its marks start as 255, so each 0 was written.
fn keyed_through(
  window: Area,
  color: Pixel,
  swatches: [Swatch],
) -> (List<Pixel>, List<u8>, List<Area>) {
  keyer = keyer_for_square(default_settings())
  var frame = List.filled(4096, color), similar = List.filled(4096, u8(255))
  found = keyer.key_frame_in_window(edit frame, 64, [0; 4096], edit similar, window, swatches)
  (frame, similar, found)
}

fn is_in(window: Area, x: Int, y: Int) -> Bool {
  0 <= x - window.left < window.width and 0 <= y - window.top < window.height
}

// A picture of 64 by 64.
fn with_window<T: Copy>(window: Area, inside: T, outside: T) -> List<T> {
  List.filled_by(4096, at => if is_in(window, at % 64, at / 64) { inside } else { outside })
}

const faded_mint = rgba(170, 170, 170, 193)

test "red cloth is cleared outside a window, and is back in the next frame that has none" {
  keyer = keyer_for_square(default_settings())
  var frame = List.filled(4096, red_cloth), similar = [u8(9); 4096]
  window = rectangle(16, 8, 32, 40)
  expect keyer.key_frame_in_window(edit frame, 64, [0; 4096], edit similar, window, []) == []
  expect similar == [0; 4096]
  for (x, y) in [(16, 8), (47, 47)] { expect frame[y * 64 + x] == red_cloth }
  for (x, y) in [(15, 8), (16, 7), (48, 47), (47, 48)] {
    expect frame[y * 64 + x] == pixel.transparent
  }

  frame.fill(red_cloth)
  expect keyer.key_frame(edit frame, 64, [0; 4096], edit similar) == []
  expect frame == List.filled(4096, red_cloth)
}

test "only what's inside a window is marked, though its area may reach past it" {
  (window, marked, areas_found) = each(
    (rectangle(19, 16, 26, 32), 832, List.filled(1, square)),
    (rectangle(20, 16, 8, 32), 256, List<Area>()),
  )

  (frame, similar, found) = keyed_through(window, mint, [])
  expect frame == with_window(window, faded_mint, pixel.transparent)
  expect similar == with_window(window, u8(255), 0) and similar.count(byte => byte == 255) == marked
  expect found == areas_found
}

test "a swatch's own color is cleared outside a window" {
  (frame, similar, found) = keyed_through(rectangle(0, 0, 32, 64), mint, [sized(64, 64)])
  expect frame[31] == mint and frame[32] == pixel.transparent
  expect similar == [0; 4096] and found == []
}

test "a window is in the whole frame's coordinates, even for a strip with padding" {
  window = rectangle(19, 16, 26, 32)
  keyer = keyer_for_square(default_settings())
  var frame = List.filled(64 * 70, mint), similar = List.filled(4096, u8(255))
  for (top, bottom) in [(48, 64), (20, 48), (0, 20)] {
    keyer.key_strip_in_window(
      i32(top),
      i32(bottom - top),
      edit frame[top * 70..bottom * 70],
      70,
      List.filled((bottom - top) * 64, u8(0)),
      edit similar[top * 64..bottom * 64],
      window,
      [],
    )
  }

  (whole, whole_similar, _) = keyed_through(window, mint, [])
  expect similar == whole_similar
  for at, color in frame {
    expect color == if at % 70 < 64 { whole[at / 70 * 64 + at % 70] } else { mint }
  }
}

test "a window that covers the frame changes nothing" {
  var frame = List.filled(4096, mint), similar = List.filled(4096, u8(9))
  found = keyer_for_square(default_settings()).key_frame(edit frame, 64, [0; 4096], edit similar)
  expect keyed_through(rectangle(-8, -8, 2147483647, 2147483647), mint, [])
    == (frame, similar, found)
}

test "a window that misses the frame clears all of it" {
  window = rectangle(each(64, -2147483648), 0, 2147483647, 64)
  (frame, similar, found) = keyed_through(window, mint, [])
  expect frame == List.filled(4096, pixel.transparent) and similar == [0; 4096] and found == []
}

test "a protected pixel stays opaque outside a window" {
  cloth = each(red_cloth, mint, wall)
  window = each(rectangle(0, 0, 32, 32), rectangle(30, 30, 4, 4), rectangle(64, 64, 1, 1))
  keyer = keyer_for_square(default_settings())
  var frame = with_square(Pixel { ..cloth, alpha: 7 }, wall), similar = [u8(9); 4096]
  mask = with_square(u8(1), 0)
  expect keyer.key_frame_in_window(edit frame, 64, mask, edit similar, window, []) == []
  expect frame == with_square(cloth, pixel.transparent) and similar == [0; 4096]
}

fn any_rectangle(columns: Int, rows: Int, edit rng: Rng) -> Area {
  (left, top) = (rng.below(columns + 40) - 40, rng.below(rows + 1) - 1)
  rectangle(i32(left), i32(top), i32(1 + rng.below(columns)), i32(1 + rng.below(rows)))
}

test "a window leaves what's inside it as it was, with any swatches, mask and settings" (
  seed: u32,
  settings: Settings,
) {
  var rng = random.new(seed)
  wide = block_size + rng.below(block_size)
  window = any_rectangle(wide, 3, edit rng)
  swatches = List.filled_by(rng.below(4), _ => {
    Swatch { color: any_color(edit rng), area: any_rectangle(wide, 3, edit rng) }
  })

  plate = List.filled_by(3 * wide, _ => if rng.below(2) == 0 { wall } else { rgb(20, 120, 30) })
  cloth = plate.map(_ => (rng.choice(swatches) else everywhere(mint)).color)
  seen = with_confetti(cloth, edit rng)
  mask = plate.map(_ => u8(rng.below(4) / 3))
  keyer = Keyer.new(plate, i32(wide), 3, i32(wide), settings)
  var frame = copy seen, similar = List.filled(seen.size, u8(9))
  _ = keyer.key_frame_in_window(edit frame, i32(wide), mask, edit similar, window, swatches)
  var plain = copy seen, plain_similar = List.filled(seen.size, u8(9))
  _ = keyer.key_frame_with_swatches(edit plain, i32(wide), mask, edit plain_similar, swatches)

  for at in 0..frame.size {
    if is_in(window, at % wide, at / wide) or mask[at] != 0 {
      expect frame[at] == plain[at] and similar[at] == plain_similar[at]
    } else {
      expect frame[at] == pixel.transparent and similar[at] == 0
    }
  }
}

test "an empty window is refused, as is a good one with nine swatches, and nothing changes" {
  (window, count, problem) = each(
    (rectangle(0, 0, 0, 64), 0, Problem.empty_window),
    (rectangle(0, 0, 64, -1), 0, Problem.empty_window),
    (rectangle(0, 0, -1, 64), 1, Problem.empty_window),
    (rectangle(0, 0, 64, 0), 1, Problem.empty_window),
    (rectangle(16, 8, 32, 40), 9, Problem.too_many_swatches),
  )

  swatches = List.filled(count, sized(1, 1))
  keyer = keyer_for_square(default_settings())
  var frame = List.filled(4096, mint), similar = [u8(9); 4096], problems = List<Problem>()
  _ = keyer.key_frame_in_window(edit frame, 64, [0; 4096], edit similar, window, swatches) catch e {
    problems.push(e)
  }

  for rows in [20, 0] {
    edit strip = frame[..rows * 64]
    edit marks = similar[..rows * 64]
    mask = List.filled(rows * 64, u8(0))
    keyer.key_strip_in_window(
      0,
      i32(rows),
      edit strip,
      64,
      mask,
      edit marks,
      window,
      swatches,
    ) catch e {
      problems.push(e)
    }
  }

  expect problems == [problem; 3]
  expect frame == List.filled(4096, mint) and similar == [9; 4096]
}
