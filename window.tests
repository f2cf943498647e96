import ./helpers { mint, rectangle, red_cloth, rgba, wall }

test "a window has its left column and top row, and stops short of its right and bottom" {
  window = rectangle(16, 8, 32, 40)
  expect columns_inside(window, each(8, 47), 64) == (16, 48)
  expect columns_inside(window, each(7, 48), 64) == (0, 0)
}

test "a window is cut to the frame, however far it reaches" {
  (least, most) = (i32.min_value(), i32.max_value())
  expect columns_inside(rectangle(-8, -8, most, most), 0, 64) == (0, 64)
  expect columns_inside(rectangle(60, 1, most, most), 1, 64) == (60, 64)
  expect columns_inside(rectangle(most, 0, most, 1), 0, 64) == (64, 64)
  expect columns_inside(rectangle(least, 0, most, 1), 0, 64) == (0, 0)
  expect columns_inside(rectangle(0, least, 64, most), 0, 64) == (0, 0)
}

test "any color is cleared and unmarked, unless it's protected" {
  var run = [wall, mint, red_cloth, rgba(40, 180, 60, 7)], similar = [u8(255); 4]
  clear(edit run, [0, 0, 0, each(1, 255)], edit similar)
  expect run == [transparent, transparent, transparent, wall] and similar == [0; 4]
}
