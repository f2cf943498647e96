import random { Rng }
import ./areas { Area }
import ./pixel { Backdrop, Pixel }
import ./swatches { Swatch }

pub const wall = rgb(40, 180, 60)
pub const mint = rgb(180, 215, 185)
pub const red_cloth = rgb(200, 40, 60)
pub const brown = rgb(136, 96, 60)

// A backdrop with no noise or texture.
pub fn even(color: Pixel) -> Backdrop { Backdrop { color, sample: color } }

pub fn rgb(red: Int, green: Int, blue: Int) -> Pixel { rgba(red, green, blue, 255) }

pub fn rgba(red: Int, green: Int, blue: Int, alpha: Int) -> Pixel {
  Pixel { red: u8(red), green: u8(green), blue: u8(blue), alpha: u8(alpha) }
}

pub fn any_color(edit rng: Rng) -> Pixel { rgb(rng.below(256), rng.below(256), rng.below(256)) }

pub fn rectangle(left: i32, top: i32, width: i32, height: i32) -> Area {
  Area { left, top, width, height }
}

// A swatch that covers any frame.
pub fn everywhere(color: Pixel) -> Swatch {
  Swatch { color, area: Area { left: 0, top: 0, width: i32.max_value(), height: i32.max_value() } }
}
