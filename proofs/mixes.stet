// Shows that the floats in mixes.stet round by too little to matter.

part of mixes

spec fn is_black(color: Pixel) -> Bool { color.red == 0 and color.green == 0 and color.blue == 0 }

// Whether a mix is just the swatch's color.
spec fn is_just(mix: Mix, color: Pixel) -> Bool {
  mix.share == 0.0 and (mix.brightness >= 0.999 or is_black(color))
}

proof fn only_black_has_no_length(color: Pixel) {
  claim is_black(color) or dot(color, color) >= 0.9999
}

proof fn error_is_true(mix: Mix, seen: u8, color: u8, backdrop: u8, tolerance: u8) {
  require 0.0 <= mix.brightness <= 1.0, 0.0 <= mix.share <= 1.0

  spec error = error_of(mix, seen, color, backdrop)
  spec brightness = in_255ths(mix.brightness)
  spec share = in_255ths(mix.share)

  claim 0.0 <= error <= 1000.0
  claim if seen == color and mix.share == 0.0 and (mix.brightness >= 0.999 or color == 0) {
    error <= 0.4
  }

  claim if error <= F32(tolerance) + 0.5 {
    (255 * Int(seen) - brightness * color - share * backdrop).abs() <= 255 * (tolerance + 2)
  }

  part_is_close(mix.brightness, color)
  part_is_close(mix.share, backdrop)
  prove (F64(seen) - F64(mix.share) * F64(backdrop) - F64(mix.brightness) * F64(color)).abs()
    <= F64(error) + 0.01
}

proof fn part_is_close(amount: F32, level: u8) {
  require 0.0 <= amount <= 1.0

  spec rounded = in_255ths(amount)

  claim (F64(Int(rounded) * level) - 255.0 * F64(amount) * F64(level)).abs() <= 129.0

  prove (F64(rounded) - 255.0 * F64(amount)).abs() <= 0.501
}
