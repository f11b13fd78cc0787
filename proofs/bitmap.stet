// Lemmas that tie the bits of a row to its pixels, and terms for the proof of its bounds.

part of bitmap

proof fn setting_a_column(row: u64, column: Int) {
  require 0 <= column < 64
  claim every other in 0..64 {
    has_column(row | (u64(1) <<% (63 - column)), other)
      == (has_column(row, other) or other == column)
  } by bits
}

internal proof fn shifting_a_row(row: u64, shift: Int, column: Int) {
  require 0 <= shift < 64, 0 <= column < 64
  claim has_column(row >> shift, column) == has_column(row, column - shift) by bits
}

proof fn rows_meet(a: u64, b: u64) {
  claim (a & b != 0)
    == any column in 0..64 { has_column(a, column) and has_column(b, column) } by bits
}

proof fn shifted_rows_meet(a: Mask, b: Mask, x: Int, y: Int, row: Int, a_shift: Int, b_shift: Int) {
  require a.bounds.top <= row < a.bounds.bottom, b.bounds.top <= row - y < b.bounds.bottom
  require a_shift == max(a.bounds.left - b.bounds.left - x, 0), a_shift < 64
  require b_shift == max(b.bounds.left + x - a.bounds.left, 0), b_shift < 64

  spec a_row = a.rows[row - a.bounds.top]
  spec b_row = b.rows[row - y - b.bounds.top]
  claim ((a_row >> a_shift) & (b_row >> b_shift) != 0) == share_in_row(a, b, x, y, row)

  start = a.bounds.left - a_shift
  rows_meet(a_row >> a_shift, b_row >> b_shift)
  prove every column in 0..64 {
    has_column(a_row >> a_shift, column) == a.is_inked(start + column, row)
      and has_column(b_row >> b_shift, column) == b.is_inked(start + column - x, row - y)
  } by {
    shifting_a_row(b_row, b_shift, column)
  }
}

// Where there's a pixel of ink along each edge of some bounds.
data EdgeInk { top_x: Int = 0, bottom_x: Int = 0, left_y: Int = 0, right_y: Int = 0 }

// Takes in a pixel that the bounds have just grown to hold.
spec fn EdgeInk.with_pixel(self, bounds: Rect, x: Int, y: Int) -> EdgeInk {
  EdgeInk {
    top_x: if y == bounds.top { x } else { @top_x },
    bottom_x: if y == bounds.bottom - 1 { x } else { @bottom_x },
    left_y: if x == bounds.left { y } else { @left_y },
    right_y: if x == bounds.right - 1 { y } else { @right_y },
  }
}

spec fn touches_at(bounds: Rect, edges: EdgeInk, is_ink: fn(Int, Int) -> Bool) -> Bool {
  (bounds.left <= edges.top_x < bounds.right and is_ink(edges.top_x, bounds.top))
    and (bounds.left <= edges.bottom_x < bounds.right and is_ink(edges.bottom_x, bounds.bottom - 1))
    and (bounds.top <= edges.left_y < bounds.bottom and is_ink(bounds.left, edges.left_y))
    and (bounds.top <= edges.right_y < bounds.bottom and is_ink(bounds.right - 1, edges.right_y))
}

spec fn has_all_ink(bounds: Rect, area: Rect, is_ink: fn(Int, Int) -> Bool) -> Bool {
  every y in area.top..area.bottom {
    every x in area.left..area.right {
      if is_ink(x, y) { bounds.has(x, y) }
    }
  }
}
