test "a buffer holds its rows, with or without the last one's padding" {
  size = each(0..30)
  expect Layout { width: 4, rows: 3, stride: 6 }.fits(size) == (16 <= size <= 18)
  expect Layout { width: 4, rows: 3, stride: 4 }.fits(size) == (size == 12)
  expect Layout { width: 4, rows: 0, stride: 6 }.fits(size) == (size == 0)
}
