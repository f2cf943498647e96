import random { Rng }
import ./pixel { Backdrop, Keyed, Pixel }
import ./rectangles { Area }
import ./swatches { Swatch }

pub const wall = rgb(40, 180, 60)
pub const gray_floor = rgb(120, 120, 120)
pub const mint = rgb(180, 215, 185)
pub const olive = rgb(107, 142, 35)
pub const red_cloth = rgb(200, 40, 60)
pub const brown = rgb(136, 96, 60)

// What these become in front of the wall, with no swatch.
pub const faded_mint = rgba(170, 170, 170, 193)
pub const faded_olive = rgba(95, 90, 18, 181)

// A backdrop with no noise or texture.
pub fn even(color: Pixel) -> Backdrop { Backdrop { color, sample: color } }

pub fn rgb(red: Int, green: Int, blue: Int) -> Pixel { rgba(red, green, blue, 255) }

pub fn rgba(red: Int, green: Int, blue: Int, alpha: Int) -> Pixel {
  Pixel { red: u8(red), green: u8(green), blue: u8(blue), alpha: u8(alpha) }
}

pub fn any_color(edit rng: Rng) -> Pixel { rgb(rng.below(256), rng.below(256), rng.below(256)) }

// Turns RGBA into BGRA, or back.
pub fn swapped(color: Pixel) -> Pixel { Pixel { ..color, red: color.blue, blue: color.red } }

pub fn marked(color: Pixel) -> Keyed { Keyed { pixel: color, is_too_similar: true } }

pub fn unmarked(color: Pixel) -> Keyed { Keyed { pixel: color, is_too_similar: false } }

pub fn rectangle(left: Int, top: Int, width: Int, height: Int) -> Area {
  Area { left: i32(left), top: i32(top), width: i32(width), height: i32(height) }
}

// The tests work this out for themselves, so that they don't share a slip with the library.
pub fn is_in(area: Area, x: Int, y: Int) -> Bool {
  0 <= x - area.left < area.width and 0 <= y - area.top < area.height
}

// A swatch that covers any frame.
pub fn everywhere(color: Pixel) -> Swatch {
  Swatch { color, area: rectangle(0, 0, i32.max_value(), i32.max_value()) }
}
