import random
import ./helpers { rectangle }

fn areas_in(width: Length, height: Length, is_marked: fn(Int, Int) -> Bool) -> List<Area> {
  marks = List.filled_by(
    width * height,
    at => u8(if is_marked(at % width, at / width) { 255 } else { 0 }),
  )
  find(marks, width, height)
}

test "a clean frame has no areas, and a marked one is a single area" {
  expect areas_in(21, 13, (_, _) => false) == []
  expect areas_in(21, 13, (_, _) => true) == [rectangle(0, 0, 21, 13)]
}

test "a tile counts once it's more than half marked" {
  expect areas_in(8, 8, (x, y) => y * 8 + x < 32) == []
  expect areas_in(8, 8, (x, y) => y * 8 + x < 33) == [rectangle(0, 0, 8, 8)]
}

test "a soft edge isn't an area" {
  offset = each(0..8)
  expect areas_in(32, 32, (x, _) => 0 <= x - offset < 3) == []
  expect areas_in(32, 32, (x, y) => 0 <= x - y - offset < 4) == []
}

test "a soft edge is an area where it turns a corner, or fills a tile that's cut short" {
  expect areas_in(8, 8, (x, y) => x < 3 or y < 3) == [rectangle(0, 0, 8, 8)]
  expect areas_in(13, 8, (x, _) => x >= 10) == [rectangle(8, 0, 5, 8)]
}

test "a block of 3 by 3 tiles counts once each is a quarter marked" {
  expect areas_in(24, 24, (_, y) => y % 4 == 0) == [rectangle(0, 0, 24, 24)]

  cleared = (each(0..24), 4 * each(0..6))
  expect areas_in(24, 24, (x, y) => y % 4 == 0 and (x, y) != cleared) == []
}

test "a block may have tiles that are cut short, but needs all nine" {
  expect areas_in(20, 20, (_, y) => y % 4 == 0) == [rectangle(0, 0, 20, 20)]
  expect areas_in(24, 16, (_, y) => y % 4 == 0) == []
  expect areas_in(16, 24, (_, y) => y % 4 == 0) == []
}

fn areas_of_stripes_and_tile(column: Int, row: Int) -> List<Area> {
  areas_in(40, 32, (x, y) => (x < 24 and y < 24 and y % 4 == 0) or (x / 8, y / 8) == (column, row))
}

test "a block and a full tile are one area if they touch" {
  expect areas_of_stripes_and_tile(3, 3) == [rectangle(0, 0, 32, 32)]
  expect areas_of_stripes_and_tile(4, 3) == [rectangle(0, 0, 24, 24), rectangle(32, 24, 8, 8)]
}

test "a straight band that's 4 pixels wide isn't an area, wherever it lies" {
  start = each(0..=60)
  expect areas_in(64, 64, (x, _) => 0 <= x - start < 4) == []
  expect areas_in(64, 64, (_, y) => 0 <= y - start < 4) == []
}

test "stripes on half of a cloth are an area, but a strap that two tiles share evenly isn't" {
  expect areas_in(64, 64, (_, y) => y % 8 < 4) == [rectangle(0, 0, 64, 64)]
  expect areas_in(64, 64, (x, _) => 4 <= x < 12) == []
  expect areas_in(64, 64, (x, _) => 4 <= x < 13) == [rectangle(8, 0, 8, 64)]
}

test "a patch of 12 by 12 is found wherever it is" {
  left = each(0..8)
  top = each(0..8)
  expect areas_in(24, 24, (x, y) => 0 <= x - left < 12 and 0 <= y - top < 12).size == 1
}

test "tiles that touch at a corner are one area, and those with a gap are two" {
  expect areas_in(16, 16, (x, y) => (x < 8) != (y < 8)) == [rectangle(0, 0, 16, 16)]
  expect areas_in(24, 16, (x, _) => x / 8 != 1) == [rectangle(0, 0, 8, 16), rectangle(16, 0, 8, 16)]
}

fn are_near(a: Area, b: Area) -> Bool {
  (a.left - b.left).abs() <= 8 and (a.top - b.top).abs() <= 8
}

// The tiles that count, in reading order. A block is found by its middle tile.
fn plain_tiles(marks: [u8], width: Int, height: Int) -> List<Area> {
  var over_half = List<Area>(), quarters = List<Area>()
  for top in 0..height by 8 {
    for left in 0..width by 8 {
      tile = rectangle(left, top, min(8, width - left), min(8, height - top))
      var marked = 0, clean = 0
      for y in top..top + tile.height {
        for x in left..left + tile.width {
          if marks[y * width + x] != 0 { marked += 1 } else { clean += 1 }
        }
      }

      if marked > clean { over_half.push(tile) }
      if 3 * marked >= clean { quarters.push(tile) }
    }
  }

  middles = quarters.filter(middle => quarters.count(tile => are_near(tile, middle)) == 9)
  quarters.filter(tile => over_half.has(tile) or middles.any(middle => are_near(tile, middle)))
}

// Lists the tiles that count, and then spreads the lowest position through each group.
fn plain_find(marks: [u8], width: Int, height: Int) -> List<Area> {
  tiles = plain_tiles(marks, width, height)
  var groups = List.filled_by(tiles.size, i => i)
  for _ in tiles {
    for i, a in tiles {
      for j, b in tiles {
        if are_near(a, b) { groups[i] = min(groups[i], groups[j]) }
      }
    }
  }

  var found = List<Area>()
  for first, tile in tiles {
    if groups[first] != first { continue }
    var left = tile.left, right = tile.left, bottom = tile.top
    for i, member in tiles {
      if groups[i] != first { continue }
      left = min(left, member.left)
      right = max(right, member.left + member.width)
      bottom = max(bottom, member.top + member.height)
    }

    found.push(rectangle(left, tile.top, right - left, bottom - tile.top))
  }

  found
}

test "random marks give the areas that a plain search does" (seed: u32) {
  var rng = random.new(seed)
  width = 1 + rng.below(70)
  height = 1 + rng.below(70)
  percent = 42 + rng.below(12)  // Near a half, tiles fall on both sides of the threshold.
  var marks = List.filled_by(
    width * height,
    _ => u8(if rng.below(100) < percent { 1 + rng.below(255) } else { 0 }),
  )
  expect find(marks, width, height) == plain_find(marks, width, height)

  // Those marks mostly make one large block. With a clean tile in each 3 by 3, they make none.
  for at in 0..marks.size {
    if at % width / 8 % 3 == 2 and at / width / 8 % 3 == 2 { marks[at] = 0 }
  }

  expect find(marks, width, height) == plain_find(marks, width, height)
}

test "tiles of mixed densities give the areas that a plain search does" (seed: u32) {
  var rng = random.new(seed)
  width = 1 + rng.below(70)
  height = 1 + rng.below(70)

  // Clean tiles break blocks up, and the others fall on both sides of a quarter and of a half.
  clean = rng.below(6)
  percents = List.filled_by(9 * 9, _ => if rng.below(10) < clean { 0 } else { 25 + rng.below(30) })
  marks = List.filled_by(width * height, at => {
    percent = percents[at / width / 8 * 9 + at % width / 8]
    u8(if rng.below(100) < percent { 1 + rng.below(255) } else { 0 })
  })

  expect find(marks, width, height) == plain_find(marks, width, height)
}

test "stripes on a quarter of a patch of 31 by 31 are found, wherever it is and however they run" {
  left = each(0..8)
  top = each(0..8)
  (across, down) = each((0, 1), (1, 0), (1, 1))
  found = areas_in(40, 40, (x, y) => {
    0 <= x - left < 31 and 0 <= y - top < 31 and (across * x + down * y) % 8 < 2
  })

  expect found.size == 1 and found[0].width >= 24 and found[0].height >= 24
}

test "every area is reported, however many there are" {
  found = areas_in(640, 480, (x, y) => x % 16 < 8 and y % 16 < 8)
  expect found == List.filled_by(40 * 30, at => rectangle(at % 40 * 16, at / 40 * 16, 8, 8))
}
