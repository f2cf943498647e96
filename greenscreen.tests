import random { Rng }
import ./helpers { mint, rgb, rgba, wall }

// A set whose light falls off to the left and the top, with a seam and a gray floor.
fn set_color(x: Int, y: Int) -> Pixel {
  if y >= 20 { return rgb(120, 124, 120) }
  light = 100 + 2 * x + 3 * y - if x == 9 { 40 } else { 0 }
  rgb(light / 4, light, light / 3)
}

const width = 45
const height = 24

fn with_noise(color: Pixel, levels: Int, edit rng: Rng) -> Pixel {
  rgb(
    color.red + rng.below(2 * levels + 1) - levels,
    color.green + rng.below(2 * levels + 1) - levels,
    color.blue + rng.below(2 * levels + 1) - levels,
  )
}

fn film_set(edit rng: Rng) -> List<Pixel> {
  List.filled_by(width * height, at => with_noise(set_color(at % width, at / width), 3, edit rng))
}

fn keyer_for(plate: [Pixel]) -> Keyer { Keyer.new(plate, width, height, width, Settings {}) }

fn filled_mask(byte: u8) -> List<u8> { List.filled(width * height, byte) }

// About half of the pixels stay the backdrop's, and the rest get any color.
fn with_confetti(frame: [Pixel], edit rng: Rng) -> List<Pixel> {
  frame.map(color => {
    if rng.below(2) == 0 { return color }
    rgba(rng.below(256), rng.below(256), rng.below(256), rng.below(256))
  })
}

test "a later frame of the empty set vanishes" (seed: u32) {
  var rng = random.new(seed)
  keyer = keyer_for(film_set(edit rng))
  var frame = film_set(edit rng), similar = filled_mask(1)
  keyer.key_strip(0, height, edit frame, width, filled_mask(0), edit similar)
  expect frame.all(color => color == pixel.transparent)
  expect similar == filled_mask(0)
}

test "a faint crease in the wall vanishes in a later frame" {
  // The crease is 10 levels darker than the wall, and the later frame has 3 levels of noise on it.
  plate = List.filled_by(25, at => if at % 5 == 2 { rgb(40, 170, 60) } else { wall })
  keyer = Keyer.new(plate, 5, 5, 5, Settings {})
  var frame = copy plate, similar = [u8(9); 25]
  frame[12] = rgb(40, 167, 60)
  keyer.key_strip(0, 5, edit frame, 5, [0; 25], edit similar)
  expect frame[12] == pixel.transparent and similar[12] == 0
}

// Each pixel of the plate is up to `roughness` levels from the wall's color, in every channel.
test "whatever the wall's texture, noise within the tolerance vanishes" (seed: u32) {
  var rng = random.new(seed)
  tolerance = rng.below(21)
  roughness = rng.below(21)
  plate = List.filled_by(width * height, _ => with_noise(wall, roughness, edit rng))
  keyer = Keyer.new(plate, width, height, width, Settings { tolerance: u8(tolerance) })
  var frame = plate.map(color => with_noise(color, tolerance, edit rng)), similar = filled_mask(1)
  keyer.key_strip(0, height, edit frame, width, filled_mask(0), edit similar)
  expect frame.count(color => color != pixel.transparent) == 0
  expect similar == filled_mask(0)
}

test "a frame may match the plate's own pixel or the mean around it, and nothing else" {
  // The two pixels match each other, so the backdrop's green is 180.5 at both, which rounds up.
  plate = [rgb(40, 166, 60), rgb(40, 195, 60)]
  keyer = Keyer.new(plate, 2, 1, 2, Settings { tolerance: 30 })
  green = each(130..=230)
  var frame = List.filled(2, rgb(40, green, 60)), similar = [u8(0); 2]
  keyer.key_strip(0, 1, edit frame, 2, [0; 2], edit similar)
  for at, (lowest, highest) in [(136, 211), (151, 225)] {
    expect (frame[at] == pixel.transparent and similar[at] == 0) == (lowest <= green <= highest)
  }
}

test "the bright corner's green isn't the backdrop in the dark corner" {
  var rng = random.new(1)
  keyer = keyer_for(film_set(edit rng))
  var frame = film_set(edit rng), similar = filled_mask(0)
  frame[0] = set_color(44, 19)
  keyer.key_strip(0, height, edit frame, width, filled_mask(0), edit similar)
  expect frame[0].alpha > 0 and similar[0] == 255
}

test "the defaults are those in README.md" {
  expect default_settings() == Settings { tolerance: 10, spill_share: 32, similar_share: 33 }
}

test "any byte but 0 protects a pixel" (protection: u8) {
  keyer = Keyer.new([wall], 1, 1, 1, Settings {})
  var frame = [Pixel { ..wall, alpha: 0 }], similar = [u8(9)]
  keyer.key_strip(0, 1, edit frame, 1, [protection], edit similar)
  expect frame[0] == if protection == 0 { pixel.transparent } else { wall }
  expect similar[0] == 0
}

test "strips in any order give the whole frame's bytes" (seed: u32) {
  var rng = random.new(seed)
  keyer = keyer_for(film_set(edit rng))
  seen = with_confetti(film_set(edit rng), edit rng)
  mask = List.filled_by(width * height, _ => u8(rng.below(4) / 3))

  var whole = copy seen, whole_similar = filled_mask(1)
  keyer.key_strip(0, height, edit whole, width, mask, edit whole_similar)

  // Two cuts may fall together, which makes an empty strip.
  cuts = ([0, height] + List.filled_by(rng.below(30), _ => rng.below(height))).sorted()
  var strips = List.filled_by(cuts.size - 1, i => (cuts[i], cuts[i + 1]))
  rng.shuffle(edit strips)

  var frame = copy seen, similar = filled_mask(2)
  for (top, bottom) in strips {
    (from, to) = (top * width, bottom * width)
    keyer.key_strip(
      i32(top),
      i32(bottom - top),
      edit frame[from..to],
      width,
      mask[from..to],
      edit similar[from..to],
    )
  }

  expect frame == whole and similar == whole_similar
}

test "a green product is reported until it's protected" {
  var rng = random.new(1)
  keyer = keyer_for(film_set(edit rng))
  scarf = rgb(30, 110, 60)
  var seen = film_set(edit rng), mask = filled_mask(0), similar = filled_mask(0)
  for y in 0..16 {
    seen[y * width + 16..y * width + 32].fill(scarf)
    mask[y * width + 16..y * width + 32].fill(1)
  }

  var bare = copy seen
  expect keyer.key_frame(edit bare, width, filled_mask(0), edit similar)
    == [Area { left: 16, top: 0, width: 16, height: 16 }]
  expect keyer.key_frame(edit seen, width, mask, edit similar) == []
  for at, color in seen {
    expect color == if mask[at] == 1 { scarf } else { pixel.transparent }
  }
}

fn is_in_square(at: Int) -> Bool { 16 <= at % 64 < 48 and 16 <= at / 64 < 48 }

// A picture of 64 by 64, with a square of 32 by 32 in its middle.
fn with_square<T: Copy>(inside: T, outside: T) -> List<T> {
  List.filled_by(64 * 64, at => if is_in_square(at) { inside } else { outside })
}

const square = Area { left: 16, top: 16, width: 32, height: 32 }

fn keyer_for_square(settings: Settings) -> Keyer {
  Keyer.new(with_square(wall, wall), 64, 64, 64, settings)
}

const olive = rgb(107, 142, 35)
const pale_cloths = [(mint, rgba(170, 170, 170, 193)), (olive, rgba(95, 90, 18, 181))]

test "pale green cloth fades, and is reported" {
  (cloth, faded) = each(pale_cloths)
  keyer = keyer_for_square(default_settings())
  var frame = with_square(cloth, wall), similar = [u8(9); 4096]
  expect keyer.key_frame(edit frame, 64, [0; 4096], edit similar) == [square]
  expect frame == with_square(faded, pixel.transparent) and similar == with_square(u8(255), 0)
}

test "with a similar_share of 85, pale green cloth fades with no report" {
  (cloth, faded) = each(pale_cloths)
  keyer = keyer_for_square(Settings { similar_share: 85 })
  var frame = with_square(cloth, wall), similar = [u8(9); 4096]
  expect keyer.key_frame(edit frame, 64, [0; 4096], edit similar) == []
  expect frame == with_square(faded, pixel.transparent) and similar == [0; 4096]
}

test "pale green cloth that's protected keeps its color, with no report" {
  cloth = each(mint, olive)
  keyer = keyer_for_square(default_settings())
  var frame = with_square(cloth, wall), similar = [u8(9); 4096]
  expect keyer.key_frame(edit frame, 64, with_square(u8(1), 0), edit similar) == []
  expect frame == with_square(cloth, pixel.transparent) and similar == [0; 4096]
}

// A white shirt with green stripes, which take up some of every 8 rows.
fn striped_square(green_rows: Int) -> List<Pixel> {
  List.filled_by(64 * 64, at => {
    if not is_in_square(at) { return wall }
    if at / 64 % 8 < green_rows { rgb(30, 140, 70) } else { rgb(228, 228, 228) }
  })
}

test "a shirt is reported if a quarter of it is green stripes, whole or in strips" {
  (green_rows, reported) = each((4, true), (2, true), (1, false))
  expected: List<Area> = if reported { [square] } else { [] }
  keyer = keyer_for_square(default_settings())
  var frame = striped_square(green_rows), similar = [u8(9); 4096]
  expect keyer.key_frame(edit frame, 64, [0; 4096], edit similar) == expected

  frame = striped_square(green_rows)
  similar.fill(9)
  for top in 0..64 by 4 {
    (from, to) = (top * 64, (top + 4) * 64)
    keyer.key_strip(i32(top), 4, edit frame[from..to], 64, [0; 256], edit similar[from..to])
  }

  expect keyer.find_areas(similar) == expected
}

test "a frame's padding is left alone" {
  keyer = Keyer.new(List.filled(4, wall), 2, 2, 2, Settings {})
  var frame = List.filled(each(5, 6), wall), similar = [u8(0); 4]
  keyer.key_strip(0, 2, edit frame, 3, [0; 4], edit similar)
  for at, color in frame {
    expect color == if at % 3 == 2 { wall } else { pixel.transparent }
  }
}

test "a plate with the wrong sizes is refused" {
  plate = List.filled(6, wall)
  largest = i32.max_value()
  expect Keyer.new(plate, each(0, -3), 2, 3, Settings {}) fails :empty_plate
  expect Keyer.new(plate, 3, each(0, -2), 3, Settings {}) fails :empty_plate
  expect Keyer.new(plate, 3, 2, 2, Settings {}) fails :short_stride
  expect Keyer.new(plate, 3, each(1, 3), 3, Settings {}) fails :wrong_plate_size
  expect Keyer.new(plate, largest, largest, largest, Settings {}) fails :wrong_plate_size
}

test "a strip with the wrong sizes is refused, and nothing changes" {
  keyer = Keyer.new(List.filled(6, wall), 3, 2, 3, Settings {})
  var frame = List.filled(6, wall), similar = [u8(9); 6]
  mask = [u8(0); 6]
  largest = i32.max_value()
  for (top, rows) in [(i32(-1), i32(2)), (1, 2), (0, -1), (largest, largest)] {
    expect keyer.key_strip(top, rows, edit frame, 3, mask, edit similar) fails :strip_outside_frame
  }

  expect keyer.key_strip(0, 2, edit frame, 2, mask, edit similar) fails :short_stride
  expect keyer.key_strip(0, 2, edit frame, 4, mask, edit similar) fails :wrong_frame_size
  expect keyer.key_strip(0, 1, edit frame, 3, mask, edit similar) fails :wrong_frame_size
  expect keyer.key_strip(0, 2, edit frame, 3, mask[1..], edit similar) fails :wrong_mask_size
  expect keyer.key_strip(0, 2, edit frame, 3, mask, edit similar[1..]) fails :wrong_similar_size
  expect keyer.key_frame(edit frame[3..], 3, mask[3..], edit similar[3..]) fails :wrong_frame_size
  expect keyer.find_areas(similar[1..]) fails :wrong_similar_size
  expect frame == List.filled(6, wall) and similar == [9; 6]
}
