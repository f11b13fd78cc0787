// A screen with one bit for each pixel, in memory that the caller owns.

import ./bitmap { Bitmap }
import ./geometry { Rect }

// Whether a pixel with ink is a 1 or a 0. Screens of both kinds are common.
pub type Ink = ones | zeros

// Rows run from the top down, and are `stride` bytes apart. The leftmost pixel of each byte is its
// highest bit.
pub data Screen { width: u16, height: u16, stride: u16, ink: Ink = :ones }
  where Int(width) <= 8 * Int(stride)

// A screen whose rows are padded only to a whole byte.
pub fn Screen.new(width: u16, height: u16, ink: Ink = :ones) -> Screen {
  Screen { width, height, stride: u16((Int(width) + 7) / 8), ink }
}

pub fn Screen.byte_count(self) -> Int { Int(@stride) * @height }

// Whether all of a rectangle is on the screen, when its origin is put at x and y.
pub fn Screen.fits(self, bounds: Rect, x: Int, y: Int) -> Bool {
  // These sums are wide enough for any x and y.
  i128(x) + bounds.left >= 0
    and i128(y) + bounds.top >= 0
    and i128(x) + bounds.right <= @width
    and i128(y) + bounds.bottom <= @height
}

// Adds a bitmap's ink, with its origin at x and y. The caller has checked that it fits.
internal inline fn Screen.stamp(self, edit pixels: [u8], bitmap: Bitmap, x: Int, y: Int) {
  left = x + bitmap.bounds.left
  shift = left & 7
  var at = (y + bitmap.bounds.top) * @stride + (left >> 3)
  for row in bitmap.rows {
    // A piece is narrow enough that this shift loses none of it.
    mask = row >> shift
    if at + 8 <= pixels.size {
      word = pixels.load_be64(at)
      pixels.store_be64(at, if @ink == :ones { word | mask } else { word & ~mask })
    } else {
      for index, edit byte in pixels[at..] {
        bits = u8.wrap(mask >> (56 - 8 * index))
        byte = if @ink == :ones { byte | bits } else { byte & ~bits }
      }
    }

    at += @stride
  }
}
