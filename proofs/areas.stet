// The terms of the invariants in areas.stet, and its lemmas.

part of areas

spec fn is_fill_of(
  fill: Fill,
  similar: [u8],
  width: Int,
  height: Int,
  column: Int,
  row: Int,
) -> Bool {
  (fill is :over_half) == is_mostly_marked(similar, width, height, column, row)
    and (fill is not :under_a_quarter) == is_quarter_marked(similar, width, height, column, row)
}

spec fn are_fills_of(fills: [Fill], similar: [u8], width: Int, height: Int) -> Bool {
  require width >= 0, height >= 0, fills.size == height.ceil_div(8) * width.ceil_div(8)

  every row in 0..height.ceil_div(8) {
    every column in 0..width.ceil_div(8) {
      is_fill_of(fills[row * width.ceil_div(8) + column], similar, width, height, column, row)
    }
  }
}

// This is `is_marked_block`, in terms of the tiles' fills.
spec fn has_block_at(fills: [Fill], columns: Length, rows: Length, left: Int, top: Int) -> Bool {
  require fills.size == rows * columns

  0 <= left <= columns - 3 and 0 <= top <= rows - 3 and every y in top..top + 3 {
    every x in left..left + 3 { fills[y * columns + x] is not :under_a_quarter }
  }
}

// This is `is_counted_tile`, in terms of the tiles' fills.
spec fn counts_by_fill(
  fills: [Fill],
  columns: Length,
  rows: Length,
  column: Int,
  row: Int,
) -> Bool {
  require fills.size == rows * columns, 0 <= column < columns, 0 <= row < rows

  fills[row * columns + column] is :over_half or any top in row - 2..=row {
    any left in column - 2..=column { has_block_at(fills, columns, rows, left, top) }
  }
}

proof fn the_fills_decide(
  fills: [Fill],
  similar: [u8],
  width: Length,
  height: Length,
  column: Int,
  row: Int,
) {
  require fills.size == height.ceil_div(8) * width.ceil_div(8),
    are_fills_of(fills, similar, width, height)
  require 0 <= column < width.ceil_div(8), 0 <= row < height.ceil_div(8)

  spec columns = width.ceil_div(8)
  spec rows = height.ceil_div(8)
  claim counts_by_fill(fills, columns, rows, column, row)
    == is_counted_tile(similar, width, height, column, row)

  prove every top in row - 2..=row {
    every left in column - 2..=column {
      has_block_at(fills, columns, rows, left, top)
        == is_marked_block(similar, width, height, left, top)
    }
  }
}

// Whether each tile that's still in `tiles` counts.
spec fn are_counted(tiles: [Bool], similar: [u8], width: Int, height: Int) -> Bool {
  require width >= 0, height >= 0, tiles.size == height.ceil_div(8) * width.ceil_div(8)

  every row in 0..height.ceil_div(8) {
    every column in 0..width.ceil_div(8) {
      if tiles[row * width.ceil_div(8) + column] {
        is_counted_tile(similar, width, height, column, row)
      }
    }
  }
}

// Whether each counted tile that's gone from `tiles` lies within one of these areas.
spec fn has_cleared_tiles(
  found: [Area],
  tiles: [Bool],
  similar: [u8],
  width: Int,
  height: Int,
) -> Bool {
  require width >= 0, height >= 0, tiles.size == height.ceil_div(8) * width.ceil_div(8)

  every row in 0..height.ceil_div(8) {
    every column in 0..width.ceil_div(8) {
      if is_counted_tile(similar, width, height, column, row)
          and not tiles[row * width.ceil_div(8) + column] {
        any area in found { has_tile(area, width, height, column, row) }
      }
    }
  }
}

spec fn Bounds.has(self, x: Int, y: Int) -> Bool { @left <= x <= @right and @top <= y <= @bottom }

// Whether `after` is `before` with some of the tiles inside these bounds cleared.
spec fn is_cleared_within(
  bounds: Bounds,
  before: [Bool],
  after: [Bool],
  columns: Length,
  rows: Length,
) -> Bool {
  require before.size == rows * columns, after.size == before.size

  (every at in 0..after.size { before[at] or not after[at] }) and every y in 0..rows {
    every x in 0..columns {
      bounds.has(x, y) or after[y * columns + x] == before[y * columns + x]
    }
  }
}

// Whether each row and each column of these bounds has a tile that's set inside them.
spec fn is_spanned(bounds: Bounds, tiles: [Bool], columns: Length, rows: Length) -> Bool {
  require tiles.size == rows * columns

  bounds.right < columns
    and bounds.bottom < rows
    and (every y in bounds.top..=bounds.bottom {
      any x in bounds.left..=bounds.right { tiles[y * columns + x] }
    })
    and every x in bounds.left..=bounds.right {
      any y in bounds.top..=bounds.bottom { tiles[y * columns + x] }
    }
}

proof fn a_neighbor_leaves_no_gap(
  bounds: Bounds,
  tiles: [Bool],
  columns: Length,
  rows: Length,
  x: Length,
  y: Length,
) {
  require tiles.size == rows * columns, x < columns, y < rows, tiles[y * columns + x]
  require bounds.left - 1 <= x <= bounds.right + 1, bounds.top - 1 <= y <= bounds.bottom + 1
  require is_spanned(bounds, tiles, columns, rows)
  claim is_spanned(bounds.including(x, y), tiles, columns, rows)
}

// The tile at the middle of a patch of 12 by 12 has at least 6 of its columns and 6 of its rows.
pub proof fn a_patch_fills_a_tile(
  similar: [u8],
  width: Length,
  height: Length,
  left: Length,
  top: Length,
) {
  require similar.size == height * width, left + 12 <= width, top + 12 <= height
  require every y in top..top + 12 {
    every x in left..left + 12 { similar[y * width + x] != 0 }
  }

  spec column = (left + 6) / 8
  spec row = (top + 6) / 8
  claim is_counted_tile(similar, width, height, column, row)

  spec from = max(left, 8 * column)
  spec right = min(8 * column + 8, width)
  spec bottom = min(8 * row + 8, height)
  prove every x in from..from + 6 { marks_in_column(similar, width, x, 8 * row, bottom) >= 6 } by {
    a_run_is_counted(similar, width, x, 8 * row, bottom, max(top, 8 * row))
  }

  range_list_join(from, from + 6, right)
  sum_bounds(
    range_list(from, from + 6),
    x => marks_in_column(similar, width, x, 8 * row, bottom),
    6,
    8,
  )
  prove range_list(from + 6, right).sum(x => marks_in_column(similar, width, x, 8 * row, bottom))
    >= 0
}

proof fn a_run_is_counted(similar: [u8], width: Int, x: Int, top: Int, bottom: Int, from: Int) {
  require top <= from, from + 6 <= bottom
  require every y in from..from + 6 { (similar.get(y * width + x) else 0) != 0 }
  claim marks_in_column(similar, width, x, top, bottom) >= 6

  prove marks_in_column(similar, width, x, from, from + 6) == 6
}

// Whether each column of this patch of 31 by 31 has a mark in any 4 rows that are next to each
// other.
pub spec fn is_striped(similar: [u8], width: Int, left: Int, top: Int) -> Bool {
  every x in left..left + 31 {
    every from in top..top + 28 {
      any y in from..from + 4 { (similar.get(y * width + x) else 0) != 0 }
    }
  }
}

// A patch of 31 by 31 holds a block of whole tiles, and its middle is in that block.
pub proof fn stripes_fill_a_block(
  similar: [u8],
  width: Length,
  height: Length,
  left: Length,
  top: Length,
) {
  require left + 31 <= width, top + 31 <= height, is_striped(similar, width, left, top)
  claim is_counted_tile(similar, width, height, (left + 15) / 8, (top + 15) / 8)

  spec first_column = left.ceil_div(8)
  spec first_row = top.ceil_div(8)
  prove every row in first_row..first_row + 3 {
    every column in first_column..first_column + 3 {
      is_quarter_marked(similar, width, height, column, row)
    }
  } by {
    stripes_fill_a_quarter(similar, width, height, left, top, column, row)
  }

  prove is_marked_block(similar, width, height, first_column, first_row)
}

proof fn stripes_fill_a_quarter(
  similar: [u8],
  width: Length,
  height: Length,
  left: Length,
  top: Length,
  column: Int,
  row: Int,
) {
  require left + 31 <= width, top + 31 <= height, is_striped(similar, width, left, top)
  require left <= 8 * column <= left + 23, top <= 8 * row <= top + 23
  claim is_quarter_marked(similar, width, height, column, row)

  prove every x in 8 * column..8 * column + 8 {
    marks_in_column(similar, width, x, 8 * row, 8 * row + 8) >= 2
  } by {
    prove marks_in_column(similar, width, x, 8 * row, 8 * row + 4) >= 1
    prove marks_in_column(similar, width, x, 8 * row + 4, 8 * row + 8) >= 1
  }
}
