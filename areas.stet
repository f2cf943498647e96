// Groups the pixels that are too similar to the backdrop into areas that an operator can look at.
//
// Every product has a thin, soft edge that's mostly backdrop, and reporting those would hide what
// matters. So the frame is cut into tiles, and only a tile that's more than half similar counts.

must not panic

import ./layout { Length }

// A rectangle of the frame, in pixels.
pub data Area { left: i32, top: i32, width: i32, height: i32 }

// An edge that's 3 pixels wide doesn't fill half of a tile, and a patch of 12 by 12 always does.
const tile_size = 8

// A rectangle of tiles, which includes its last column and row.
type Bounds { left: Length, top: Length, right: Length, bottom: Length }

pub spec fn is_inside(area: Area, width: Int, height: Int) -> Bool {
  0 <= area.left < area.left + area.width <= width
    and 0 <= area.top < area.top + area.height <= height
}

// Returns a rectangle around each group of similar tiles that touch, even at a corner. They're in
// the reading order of each group's first tile.
pub fn find(similar: [u8], width: Length, height: Length) -> List<Area> {
  require similar.size == height * width
  claim every area in result { is_inside(area, width, height) }

  columns = width.ceil_div(tile_size)
  rows = height.ceil_div(tile_size)
  var tiles = similar_tiles(similar, width, height), found = List<Area>()
  for row in 0..rows {
    for column in 0..columns {
      if not tiles[row * columns + column] { continue }
      bounds = remove_group(edit tiles, columns, rows, column, row)
      found.push(Area {
        left: i32(bounds.left * tile_size),
        top: i32(bounds.top * tile_size),
        width: i32(min((bounds.right + 1) * tile_size, width) - bounds.left * tile_size),
        height: i32(min((bounds.bottom + 1) * tile_size, height) - bounds.top * tile_size),
      })
    }
  }

  found
}

// Says whether each tile is more than half similar, in reading order. The frame's right and bottom
// edges may cut tiles short.
fn similar_tiles(similar: [u8], width: Length, height: Length) -> List<Bool> {
  proved require similar.size == height * width
  claim result.size == height.ceil_div(tile_size) * width.ceil_div(tile_size)

  columns = width.ceil_div(tile_size)
  rows = height.ceil_div(tile_size)
  var tiles = List.filled(rows * columns, false), counts = List.filled(width, u8(0))
  for row in 0..rows {
    top = row * tile_size
    bottom = min(top + tile_size, height)
    counts.fill(0)
    for y in top..bottom {
      invariant every count in counts { count <= y - top }

      count_marks(similar[y * width..y * width + width], edit counts)
    }

    for column in 0..columns {
      in_tile = counts[column * tile_size..min((column + 1) * tile_size, width)]
      tiles[row * columns + column] =
        2 * in_tile.sum(count => Int(count)) > in_tile.size * (bottom - top)
    }
  }

  tiles
}

// Adds 1 to the count of each column that's marked in this row.
simd fn count_marks(marks: [u8], edit counts: [u8]) {
  require counts.size == marks.size
  proved require every count in counts { count < 255 }
  claim every x in 0..counts.size { counts[x] <= (old counts)[x] + 1 }

  for x in 0..marks.size { counts[x] += min(marks[x], 1) }
}

// Clears the tile at `column` and `row` and all that are joined to it, and returns their bounds.
// This keeps its own list, since a group may be far too long for a recursion.
fn remove_group(
  edit tiles: [Bool],
  columns: Length,
  rows: Length,
  column: Length,
  row: Length,
) -> Bounds {
  proved require tiles.size == rows * columns and column < columns and row < rows
  claim result.left <= result.right < columns and result.top <= result.bottom < rows

  var bounds = Bounds { left: column, top: row, right: column, bottom: row }
  var waiting: List<(Length, Length)> = [(column, row)]
  tiles[row * columns + column] = false
  while waiting.pop() is some((x, y)) {
    decreases waiting.size + tiles.count(is_similar => is_similar)

    for near_y in max(y - 1, 0)..min(y + 2, rows) {
      for near_x in max(x - 1, 0)..min(x + 2, columns) {
        if not tiles[near_y * columns + near_x] { continue }
        tiles[near_y * columns + near_x] = false
        waiting.push((near_x, near_y))
        bounds = bounds.including(near_x, near_y)
      }
    }
  }

  bounds
}

fn Bounds.including(self, x: Length, y: Length) -> Bounds {
  Bounds { left: min(@left, x), top: min(@top, y), right: max(@right, x), bottom: max(@bottom, y) }
}
