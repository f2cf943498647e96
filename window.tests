import ./helpers { mint, red_cloth, rgba, wall }

test "any color is cleared and unmarked, unless it's protected" {
  var run = [wall, mint, red_cloth, rgba(40, 180, 60, 7)], similar = [u8(255); 4]
  clear(edit run, [0, 0, 0, each(1, 255)], edit similar)
  expect run == [transparent, transparent, transparent, wall] and similar == [0; 4]
}
