// Keys a green screen out of studio frames.

pub module

import ./pixel

pub type Pixel = pixel.Pixel
pub type Settings = pixel.Settings
