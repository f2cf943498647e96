import ./helpers { rectangle }

test "a rectangle has its left column and top row, and stops short of its right and bottom" {
  area = rectangle(16, 8, 32, 40)
  expect covered_part(area, 0, each(8, 47), 64) == (16, 48)
  expect covered_part(area, 0, each(7, 48), 64) == (0, 0)
}

test "a rectangle is cut to the frame, however far it reaches" {
  (least, most) = (i32.min_value(), i32.max_value())
  expect covered_part(rectangle(-8, -8, most, most), 0, 0, 64) == (0, 64)
  expect covered_part(rectangle(60, 1, most, most), 0, 1, 64) == (60, 64)
  expect covered_part(rectangle(most, 0, most, 1), 0, 0, 64) == (64, 64)
  expect covered_part(rectangle(least, 0, most, 1), 0, 0, 64) == (0, 0)
  expect covered_part(rectangle(0, least, 64, most), 0, 0, 64) == (0, 0)
}

test "the covered part is counted from where the pixels start" {
  area = rectangle(16, 0, 32, 1)
  expect covered_part(area, 10, 0, 20) == (6, 20)
  expect covered_part(area, 40, 0, 20) == (0, 8)
  expect covered_part(area, 48, 0, 20) == (0, 0)
}
