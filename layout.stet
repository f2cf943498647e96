// Where the rows of a picture lie in a buffer.

must not panic

// The sizes come from C++ as ints, so no product of two of them can overflow an Int.
pub type Length = Int where 0 <= it < 1 << 31

// `stride` is the distance from the start of one row to the start of the next, in pixels.
pub data Layout { width: Length, rows: Length, stride: Length } where 1 <= width <= stride

// Whether a buffer of this size holds just these rows. The last one may lack its padding. A longer
// buffer is some other picture, of which only a corner would be keyed.
pub fn Layout.fits(self, size: Size) -> Bool {
  claim if result {
    every y in 0..@rows { y * @stride + @width <= size }
  }

  if @rows == 0 { size == 0 } else { (@rows - 1) * @stride + @width <= size <= @rows * @stride }
}
