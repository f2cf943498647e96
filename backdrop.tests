import random
import ./helpers { gray_floor, rgb, wall }

const square = Layout { width: 20, rows: 20, stride: 20 }

fn draw(color_at: fn(Int, Int) -> Pixel) -> List<Pixel> {
  List.filled_by(400, at => color_at(at % 20, at / 20))
}

test "the model follows uneven light" {
  plate = draw((x, y) => rgb(20 + x, 100 + 2 * x + 2 * y, 30 + y))
  colors = model(plate, square, 10)
  for y in 2..18 {
    for x in 2..18 { expect colors[y * 20 + x] == plate[y * 20 + x] }
  }
}

test "the model averages the camera's noise away" {
  var rng = random.new(1)
  plate = draw((_, _) => rgb(36 + rng.below(9), 176 + rng.below(9), 56 + rng.below(9)))
  colors = model(plate, square, 10)
  expect plate.count(color => distance_between(color, wall) > 2) > 300
  expect colors.count(color => distance_between(color, wall) > 2) < 8
}

test "a seam and the floor's edge stay sharp" {
  plate =
    draw((x, y) => if y >= 15 { gray_floor } else if x == 7 { rgb(30, 150, 50) } else { wall })

  expect model(plate, square, 10) == plate
}

test "padding is left out, even if it's nearly the wall's color" {
  padding = rgb(49, 189, 69)
  plate = [wall, wall, padding, wall, wall]
  layout = Layout { width: 2, rows: 2, stride: 3 }
  expect model(plate, layout, 10) == List.filled(4, wall)
  expect samples(plate, layout) == List.filled(4, wall)
}

test "a plate of one pixel is its own model" (color: Pixel, tolerance: u8) {
  expect model([color], Layout { width: 1, rows: 1, stride: 1 }, tolerance)
    == [Pixel { ..color, alpha: 255 }]
}
