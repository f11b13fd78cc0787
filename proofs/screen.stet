// Lemmas that tie the bytes that are written to the pixels that they show.

part of screen

// A byte with the ink of one of a mask's eight bytes.
spec fn with_ink(screen: Screen, byte: u8, mask: u64, index: Int) -> u8 {
  if not 0 <= index < 8 { return byte }
  bits = u8.wrap(mask >> (56 - 8 * index))
  if screen.ink == :ones { byte | bits } else { byte & ~bits }
}

proof fn inking_bytes(screen: Screen, before: [u8], after: [u8], start: Int, mask: u64) {
  require after.size == before.size
  require every at in 0..after.size { after[at] == with_ink(screen, before[at], mask, at - start) }
  claim every at in 0..after.size {
    every bit in 0..8 {
      screen.shows_ink(after[at], bit)
        == (screen.shows_ink(before[at], bit) or has_column(mask, 8 * (at - start) + bit))
    }
  }
}

proof fn byte_of_a_word(bytes: [u8], start: Int, index: Int) {
  require 0 <= start, start + 8 <= bytes.size, 0 <= index < 8
  claim bytes[start + index] == u8.wrap(bytes.load_be64(start) >> (56 - 8 * index))
}

proof fn byte_of_an_inked_word(screen: Screen, word: u64, mask: u64, index: Int) {
  require 0 <= index < 8

  spec inked = if screen.ink == :ones { word | mask } else { word & ~mask }
  claim u8.wrap(inked >> (56 - 8 * index))
    == with_ink(screen, u8.wrap(word >> (56 - 8 * index)), mask, index) by bits
}

proof fn inking_a_word(screen: Screen, before: [u8], after: [u8], start: Int, mask: u64) {
  require 0 <= start, start + 8 <= before.size, after.size == before.size

  spec word = before.load_be64(start)

  require after.load_be64(start) == if screen.ink == :ones { word | mask } else { word & ~mask }
  require every at in 0..after.size { start <= at < start + 8 or after[at] == before[at] }

  claim every at in 0..after.size {
    after[at] == with_ink(screen, before[at], mask, at - start)
  } by {
    if start <= at < start + 8 {
      byte_of_a_word(before, start, at - start)
      byte_of_a_word(after, start, at - start)
      byte_of_an_inked_word(screen, word, mask, at - start)
    }
  }
}

// A row's mask, when it's shifted and written at `start`, inks just that row's pixels.
proof fn row_lands(
  screen: Screen,
  size: Int,
  bitmap: Bitmap,
  x: Int,
  y: Int,
  index: Int,
  start: Int,
) {
  require 0 <= index < bitmap.rows.size, screen.has_room(bitmap.bounds, x, y)
  require size >= screen.stride * screen.height

  spec left = x + bitmap.bounds.left
  spec row = y + bitmap.bounds.top + index

  require start == row * screen.stride + left / 8

  claim 0 <= start < size and start < 1 << 32
  claim every at in 0..size {
    every bit in 0..8 {
      has_column(bitmap.rows[index] >> (left % 8), 8 * (at - start) + bit)
        == (screen.row_of(at) == row
          and bitmap.is_inked(screen.column_of(at, bit) - x, screen.row_of(at) - y))
    }
  } by {
    column = 8 * (at - start) + bit
    if 0 <= column < 64 { shifting_a_row(bitmap.rows[index], left % 8, column) }
  }
}

// The run for one of an area's rows is in the buffer, and has just that row's pixels.
proof fn run_lands(screen: Screen, size: Int, area: Rect, row: Int) {
  require screen.has_room(area, 0, 0), area.left < area.right, area.top <= row < area.bottom
  require size >= screen.stride * screen.height

  spec first = 8 * row * screen.stride

  claim 0 <= first and first + area.right <= 8 * size
  claim every at in 0..size {
    every bit in 0..8 {
      (first + area.left <= 8 * at + bit < first + area.right)
        == (screen.row_of(at) == row and area.left <= screen.column_of(at, bit) < area.right)
    }
  }
}

// A screen with the other kind of ink has the same pixels, and shows each as its opposite.
internal proof fn reversing(screen: Screen, other: Screen) {
  require other.stride == screen.stride, other.ink != screen.ink
  claim every byte: u8 {
    every bit in 0..8 { other.shows_ink(byte, bit) != screen.shows_ink(byte, bit) }
  }

  claim every at: Int { other.row_of(at) == screen.row_of(at) }
  claim every at: Int {
    every bit in 0..8 { other.column_of(at, bit) == screen.column_of(at, bit) }
  }
}
