// A screen with one bit for each pixel, in memory that the caller owns.

part proofs/screen

must only panic explicitly

import ./bitmap { Bitmap, has_column, shifting_a_row }
import ./geometry { Rect }

// Whether a pixel with ink is a 1 or a 0. Screens of both kinds are common.
pub type Ink = ones | zeros

// Rows run from the top down, and are `stride` bytes apart. The leftmost pixel of each byte is its
// highest bit.
pub data Screen { width: u16, height: u16, stride: u16, ink: Ink = :ones }
  where Int(width) <= 8 * Int(stride)

// A screen whose rows are padded only to a whole byte.
pub fn Screen.new(width: u16, height: u16, ink: Ink = :ones) -> Screen {
  Screen { width, height, stride: u16((Int(width) + 7) / 8), ink }
}

pub fn Screen.byte_count(self) -> Int { Int(@stride) * @height }

// Whether all of a rectangle is on the screen, when its origin is put at x and y.
pub fn Screen.fits(self, bounds: Rect, x: Int, y: Int) -> Bool {
  // These sums are wide enough for any x and y.
  i128(x) + bounds.left >= 0
    and i128(y) + bounds.top >= 0
    and i128(x) + bounds.right <= @width
    and i128(y) + bounds.bottom <= @height
}

// Adds a bitmap's ink, with its origin at x and y.
internal inline fn Screen.stamp(self, edit pixels: [u8], bitmap: Bitmap, x: Int, y: Int) {
  proved require pixels.size >= @stride * @height
    and (bitmap.rows.is_empty() or @has_room(bitmap.bounds, x, y))
  claim never panics
  claim pixels.size == old pixels.size
  claim every at in 0..pixels.size {
    every bit in 0..8 {
      @shows_ink(pixels[at], bit)
        == (@shows_ink((old pixels)[at], bit)
          or bitmap.is_inked(@column_of(at, bit) - x, @row_of(at) - y))
    }
  }

  if bitmap.rows.is_empty() { return }
  left = x + bitmap.bounds.left
  top = y + bitmap.bounds.top
  shift = left & 7
  var start = top * @stride + (left >> 3)
  for index, row in bitmap.rows {
    invariant pixels.size == old pixels.size and start == (top + index) * @stride + left / 8
    invariant every at in 0..pixels.size {
      every bit in 0..8 {
        @shows_ink(pixels[at], bit)
          == (@shows_ink((old pixels)[at], bit)
            or (@row_of(at) < top + index
              and bitmap.is_inked(@column_of(at, bit) - x, @row_of(at) - y)))
      }
    }

    proof row_lands(self, pixels.size, bitmap, x, y, index, start)

    // A piece is narrow enough that this shift loses none of it.
    @stamp_row(edit pixels, start, row >> shift)
    start += @stride
  }
}

// The same screen with the other kind of ink, so that what's drawn on it shows here as background.
internal fn Screen.reversed(self) -> Screen {
  claim result.width == @width and result.height == @height and result.stride == @stride
  claim result.ink != @ink

  Screen { ..self, ink: if @ink == :ones { :zeros } else { :ones } }
}

// Inks every pixel of a rectangle.
internal fn Screen.fill(self, edit pixels: [u8], area: Rect) {
  proved require pixels.size >= @stride * @height and @has_room(area, 0, 0) and not area.is_empty()
  claim never panics
  claim terminates
  claim @adds_area(old pixels, pixels, area)

  for row in area.top..area.bottom {
    // The rows above this one are filled.
    invariant @adds_area(old pixels, pixels, Rect { ..area, bottom: row })

    proof run_lands(self, pixels.size, area, row)
    first = 8 * row * @stride
    @fill_run(edit pixels, first + area.left, first + area.right)
  }
}

// Inks a run of pixels, which are counted from the start of the buffer.
fn Screen.fill_run(self, edit pixels: [u8], from: Int, end: Int) {
  proved require 0 <= from <= end <= 8 * pixels.size
  claim never panics
  claim terminates
  claim @adds_run(old pixels, pixels, from, end)

  var at = from
  while at < end {
    decreases end - at
    invariant from <= at <= end and @adds_run(old pixels, pixels, from, at)

    shift = at % 8
    count = min(end - at, 64 - shift)
    @stamp_row(edit pixels, at / 8, run_mask(shift, count))
    at += count
  }
}

// Returns a mask with ink in `count` columns, starting at `first`.
fn run_mask(first: Int, count: Int) -> u64 {
  proved require 0 <= first and 1 <= count <= 64 - first
  claim every column: Int {
    has_column(result, column) == (first <= column < first + count)
  }

  (u64.max_value() <<% (64 - count)) >> first
}

// Adds the ink of a mask to the eight bytes from `start`, or to as many of them as there are.
inline fn Screen.stamp_row(self, edit pixels: [u8], start: Int, mask: u64) {
  proved require 0 <= start <= pixels.size
  claim never panics
  claim pixels.size == old pixels.size
  claim every at in 0..pixels.size {
    every bit in 0..8 {
      @shows_ink(pixels[at], bit)
        == (@shows_ink((old pixels)[at], bit) or has_column(mask, 8 * (at - start) + bit))
    }
  }

  // `start` is never negative, but testing for that here costs less than a guard would.
  if 0 <= start <= pixels.size - 8 {
    word = pixels.load_be64(start)
    inked = if @ink == :ones { word | mask } else { word & ~mask }
    pixels.store_be64(start, inked)
    proof inking_a_word(self, old pixels, pixels, start, mask)
  } else {
    for at in start..pixels.size {
      bits = u8.wrap(mask >> (56 - 8 * (at - start)))
      pixels[at] = if @ink == :ones { pixels[at] | bits } else { pixels[at] & ~bits }
    }
  }

  proof inking_bytes(self, old pixels, pixels, start, mask)
}

// Whether a byte shows ink at one of its eight pixels, counting from the left.
pub spec fn Screen.shows_ink(self, byte: u8, bit: Int) -> Bool {
  opaque
  0 <= bit < 8 and ((byte >> (7 - bit)) & 1 == 1) == (@ink == :ones)
}

// Where a byte's pixels are. Those in a row's padding, or past the last row, are off the screen.
pub spec fn Screen.row_of(self, at: Int) -> Int {
  opaque
  at / max(Int(@stride), 1)
}

pub spec fn Screen.column_of(self, at: Int, bit: Int) -> Int {
  opaque
  8 * (at % max(Int(@stride), 1)) + bit
}

// Whether each pixel of a buffer shows ink just if it did before, or is in `area`.
internal spec fn Screen.adds_area(self, before: [u8], after: [u8], area: Rect) -> Bool {
  after.size == before.size and every at in 0..after.size {
    every bit in 0..8 {
      @shows_ink(after[at], bit)
        == (@shows_ink(before[at], bit)
          or (area.left <= @column_of(at, bit) < area.right
            and area.top <= @row_of(at) < area.bottom))
    }
  }
}

// The same, for a run of pixels that are counted from the start of the buffer.
spec fn Screen.adds_run(self, before: [u8], after: [u8], from: Int, end: Int) -> Bool {
  after.size == before.size and every at in 0..after.size {
    every bit in 0..8 {
      @shows_ink(after[at], bit) == (@shows_ink(before[at], bit) or from <= 8 * at + bit < end)
    }
  }
}

internal spec fn Screen.has_room(self, bounds: Rect, x: Int, y: Int) -> Bool {
  0 <= x + bounds.left
    and x + bounds.right <= @width
    and 0 <= y + bounds.top
    and y + bounds.bottom <= @height
}
