// Groups the pixels that are too similar to the backdrop into areas that an operator can look at.
//
// Every product has a thin, soft edge that's mostly backdrop, and reporting those would hide what
// matters. So the frame is cut into tiles, and a tile counts if it's more than half marked. Green
// stripes fill less of a tile, but are wider than an edge, so a block of 3 by 3 tiles counts too if
// each is at least a quarter marked.

must not panic

part proofs/areas

import ./layout { Length }
import ./rectangles { Area }

// An edge that's 3 pixels wide doesn't fill half of a tile, and a patch of 12 by 12 always does.
const tile_size = 8

// How much of a tile is marked.
type Fill = under_a_quarter | up_to_half | over_half

// A rectangle of tiles, which includes its last column and row.
type Bounds { left: Length, top: Length, right: Length, bottom: Length }

pub spec fn is_inside(area: Area, width: Int, height: Int) -> Bool {
  0 <= area.left < area.left + area.width <= width
    and 0 <= area.top < area.top + area.height <= height
}

// How many pixels are marked in column `x`, from row `top` up to `bottom`.
spec fn marks_in_column(similar: [u8], width: Int, x: Int, top: Int, bottom: Int) -> Int {
  range_list(top, bottom).count(y => (similar.get(y * width + x) else 0) != 0)
}

spec fn marks_in_tile(similar: [u8], width: Int, height: Int, column: Int, row: Int) -> Int {
  (left, right) = (8 * column, min(8 * column + 8, width))
  (top, bottom) = (8 * row, min(8 * row + 8, height))
  range_list(left, right).sum(x => marks_in_column(similar, width, x, top, bottom))
}

spec fn pixels_in_tile(width: Int, height: Int, column: Int, row: Int) -> Int {
  (min(8 * column + 8, width) - 8 * column) * (min(8 * row + 8, height) - 8 * row)
}

spec fn is_mostly_marked(similar: [u8], width: Int, height: Int, column: Int, row: Int) -> Bool {
  2 * marks_in_tile(similar, width, height, column, row)
    > pixels_in_tile(width, height, column, row)
}

spec fn is_quarter_marked(similar: [u8], width: Int, height: Int, column: Int, row: Int) -> Bool {
  4 * marks_in_tile(similar, width, height, column, row)
    >= pixels_in_tile(width, height, column, row)
}

// Whether the 3 by 3 tiles from this one are all in the frame, and each at least a quarter marked.
spec fn is_marked_block(similar: [u8], width: Int, height: Int, left: Int, top: Int) -> Bool {
  0 <= left <= width.ceil_div(8) - 3
    and 0 <= top <= height.ceil_div(8) - 3
    and every row in top..top + 3 {
      every column in left..left + 3 { is_quarter_marked(similar, width, height, column, row) }
    }
}

// Whether a tile counts, by itself or as one of a block.
pub spec fn is_counted_tile(similar: [u8], width: Int, height: Int, column: Int, row: Int) -> Bool {
  is_mostly_marked(similar, width, height, column, row) or any top in row - 2..=row {
    any left in column - 2..=column { is_marked_block(similar, width, height, left, top) }
  }
}

pub spec fn has_tile(area: Area, width: Int, height: Int, column: Int, row: Int) -> Bool {
  area.left <= 8 * column
    and min(8 * column + 8, width) <= area.left + area.width
    and area.top <= 8 * row
    and min(8 * row + 8, height) <= area.top + area.height
}

// Whether each counted tile lies within one of these areas.
pub spec fn misses_nothing(found: [Area], similar: [u8], width: Int, height: Int) -> Bool {
  every row in 0..height.ceil_div(8) {
    every column in 0..width.ceil_div(8) {
      if is_counted_tile(similar, width, height, column, row) {
        any area in found { has_tile(area, width, height, column, row) }
      }
    }
  }
}

// Whether an area is made of whole tiles, and has a counted one in each of its rows and columns. So
// it has no margin, and doesn't span a clean gap.
pub spec fn is_tight(area: Area, similar: [u8], width: Int, height: Int) -> Bool {
  (right, bottom) = (Int(area.left) + area.width, Int(area.top) + area.height)
  (first_column, end_column) = (Int(area.left) / 8, right.ceil_div(8))
  (first_row, end_row) = (Int(area.top) / 8, bottom.ceil_div(8))

  area.left == 8 * first_column
    and right == min(8 * end_column, width)
    and area.top == 8 * first_row
    and bottom == min(8 * end_row, height)
    and (every row in first_row..end_row {
      any column in first_column..end_column {
        is_counted_tile(similar, width, height, column, row)
      }
    })
    and every column in first_column..end_column {
      any row in first_row..end_row { is_counted_tile(similar, width, height, column, row) }
    }
}

// Whether these areas are a fair report of the marks in `similar`.
pub spec fn is_report(found: [Area], similar: [u8], width: Int, height: Int) -> Bool {
  misses_nothing(found, similar, width, height) and every area in found {
    is_inside(area, width, height) and is_tight(area, similar, width, height)
  }
}

// Returns a rectangle around each group of counted tiles that touch, even at a corner. They're in
// the reading order of each group's first tile.
pub fn find(similar: [u8], width: Length, height: Length) -> List<Area> {
  require similar.size == height * width
  claim is_report(result, similar, width, height)

  columns = width.ceil_div(tile_size)
  rows = height.ceil_div(tile_size)
  var tiles = counted_tiles(similar, width, height), found = List<Area>()
  for row in 0..rows {
    invariant every at in 0..row * columns { not tiles[at] }
    invariant has_cleared_tiles(found, tiles, similar, width, height)

    for column in 0..columns {
      invariant has_cleared_tiles(found, tiles, similar, width, height)
      invariant every area in found {
        is_inside(area, width, height) and is_tight(area, similar, width, height)
      }

      invariant are_counted(tiles, similar, width, height)

      if not tiles[row * columns + column] { continue }
      bounds = remove_group(edit tiles, columns, rows, column, row)
      found.push(Area {
        left: i32(bounds.left * tile_size),
        top: i32(bounds.top * tile_size),
        width: i32(min((bounds.right + 1) * tile_size, width) - bounds.left * tile_size),
        height: i32(min((bounds.bottom + 1) * tile_size, height) - bounds.top * tile_size),
      })
    }
  }

  found
}

// Says whether each tile counts, in reading order.
fn counted_tiles(similar: [u8], width: Length, height: Length) -> List<Bool> {
  proved require similar.size == height * width
  claim result.size == height.ceil_div(tile_size) * width.ceil_div(tile_size)
  claim every row in 0..height.ceil_div(8) {
    every column in 0..width.ceil_div(8) {
      result[row * width.ceil_div(8) + column]
        == is_counted_tile(similar, width, height, column, row)
    }
  }

  columns = width.ceil_div(tile_size)
  rows = height.ceil_div(tile_size)
  fills = tile_fills(similar, width, height)
  prove every row in 0..rows {
    every column in 0..columns {
      counts_by_fill(fills, columns, rows, column, row)
        == is_counted_tile(similar, width, height, column, row)
    }
  } by {
    the_fills_decide(fills, similar, width, height, column, row)
  }

  List.filled_by(rows * columns, at => does_count(fills, columns, rows, at % columns, at / columns))
}

fn does_count(fills: [Fill], columns: Length, rows: Length, column: Length, row: Length) -> Bool {
  proved require fills.size == rows * columns and column < columns and row < rows
  claim result == counts_by_fill(fills, columns, rows, column, row)

  match fills[row * columns + column] {
    :under_a_quarter => false
    :up_to_half => is_in_block(fills, columns, rows, column, row)
    :over_half => true
  }
}

// Whether this tile is one of 3 by 3 that are each at least a quarter marked.
fn is_in_block(fills: [Fill], columns: Length, rows: Length, column: Length, row: Length) -> Bool {
  proved require fills.size == rows * columns
  claim result == any top in row - 2..=row {
    any left in column - 2..=column { has_block_at(fills, columns, rows, left, top) }
  }

  for top in max(row - 2, 0)..min(row + 1, rows - 2) {
    for left in max(column - 2, 0)..min(column + 1, columns - 2) {
      if is_block(fills, columns, rows, left, top) { return true }
    }
  }

  false
}

fn is_block(fills: [Fill], columns: Length, rows: Length, left: Length, top: Length) -> Bool {
  proved require fills.size == rows * columns and left + 3 <= columns and top + 3 <= rows
  claim result == has_block_at(fills, columns, rows, left, top)

  for y in top..top + 3 {
    for x in left..left + 3 {
      if fills[y * columns + x] is :under_a_quarter { return false }
    }
  }

  true
}

// Says how much of each tile is marked, in reading order. The frame's right and bottom edges may
// cut tiles short.
fn tile_fills(similar: [u8], width: Length, height: Length) -> List<Fill> {
  proved require similar.size == height * width
  claim result.size == height.ceil_div(tile_size) * width.ceil_div(tile_size)
  claim are_fills_of(result, similar, width, height)

  columns = width.ceil_div(tile_size)
  rows = height.ceil_div(tile_size)
  var fills = List.filled(rows * columns, Fill.under_a_quarter), counts = List.filled(width, u8(0))
  for row in 0..rows {
    top = row * tile_size
    bottom = min(top + tile_size, height)
    counts.fill(0)
    for y in top..bottom {
      invariant every x in 0..width { counts[x] == marks_in_column(similar, width, x, top, y) }

      count_marks(similar[y * width..y * width + width], edit counts)
    }

    for column in 0..columns {
      invariant every r in 0..row {
        every c in 0..columns {
          is_fill_of(fills[r * columns + c], similar, width, height, c, r)
        }
      }

      invariant every c in 0..column {
        is_fill_of(fills[row * columns + c], similar, width, height, c, row)
      }

      in_tile = counts[column * tile_size..min((column + 1) * tile_size, width)]
      marks = in_tile.sum(count => Int(count))
      pixels = in_tile.size * (bottom - top)
      fills[row * columns + column] = if 2 * marks > pixels {
        :over_half
      } else if 4 * marks >= pixels {
        :up_to_half
      } else {
        :under_a_quarter
      }
    }
  }

  fills
}

// Adds 1 to the count of each column that's marked in this row.
simd fn count_marks(marks: [u8], edit counts: [u8]) {
  require counts.size == marks.size
  proved require every count in counts { count < 255 }
  claim every x in 0..counts.size { counts[x] == (old counts)[x] + min(marks[x], 1) }

  for x in 0..marks.size { counts[x] += min(marks[x], 1) }
}

// Clears the tile at `column` and `row` and all that are joined to it, and returns their bounds.
// This keeps its own list, since a group may be far too long for a recursion.
fn remove_group(
  edit tiles: [Bool],
  columns: Length,
  rows: Length,
  column: Length,
  row: Length,
) -> Bounds {
  proved require tiles.size == rows * columns and column < columns and row < rows
  proved require tiles[row * columns + column]
  claim result.left <= result.right < columns and result.top <= result.bottom < rows
  claim not tiles[row * columns + column]
  claim is_cleared_within(result, old tiles, tiles, columns, rows)
  claim is_spanned(result, old tiles, columns, rows)

  var bounds = Bounds { left: column, top: row, right: column, bottom: row }
  var waiting: List<(Length, Length)> = [(column, row)]
  tiles[row * columns + column] = false
  while waiting.pop() is some((x, y)) {
    decreases waiting.size + tiles.count(is_set => is_set)

    // The bounds hold every tile that has been cleared.
    invariant is_cleared_within(bounds, old tiles, tiles, columns, rows)

    // They only grow to take in a neighbor, so they never span a gap.
    invariant is_spanned(bounds, old tiles, columns, rows)

    spec work_left = waiting.size + tiles.count(is_set => is_set)
    for near_y in max(y - 1, 0)..min(y + 2, rows) {
      // A tile is cleared as it starts to wait, so only popping one changes the work that's left.
      invariant waiting.size + tiles.count(is_set => is_set) == work_left
      invariant every tile in waiting { bounds.has(tile.0, tile.1) }

      for near_x in max(x - 1, 0)..min(x + 2, columns) {
        // The same holds within a row of neighbors.
        invariant waiting.size + tiles.count(is_set => is_set) == work_left
        invariant is_cleared_within(bounds, old tiles, tiles, columns, rows)
        invariant is_spanned(bounds, old tiles, columns, rows)
        invariant bounds.has(x, y)

        if not tiles[near_y * columns + near_x] { continue }
        tiles[near_y * columns + near_x] = false
        waiting.push((near_x, near_y))
        proof a_neighbor_leaves_no_gap(bounds, old tiles, columns, rows, near_x, near_y)
        bounds = bounds.including(near_x, near_y)
      }
    }
  }

  bounds
}

fn Bounds.including(self, x: Length, y: Length) -> Bounds {
  Bounds { left: min(@left, x), top: min(@top, y), right: max(@right, x), bottom: max(@bottom, y) }
}
