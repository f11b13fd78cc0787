// Lemmas that tie the bits of a row to its pixels.

part of bitmap

proof fn setting_a_column(row: u64, column: Int) {
  require 0 <= column < 64
  claim every other in 0..64 {
    has_column(row | (u64(1) <<% (63 - column)), other)
      == (has_column(row, other) or other == column)
  } by bits
}

internal proof fn shifting_a_row(row: u64, shift: Int, column: Int) {
  require 0 <= shift < 64, 0 <= column < 64
  claim has_column(row >> shift, column) == has_column(row, column - shift) by bits
}

proof fn rows_meet(a: u64, b: u64) {
  claim (a & b != 0)
    == any column in 0..64 { has_column(a, column) and has_column(b, column) } by bits
}

proof fn shifted_rows_meet(a: Mask, b: Mask, x: Int, y: Int, row: Int, a_shift: Int, b_shift: Int) {
  require a.bounds.top <= row < a.bounds.bottom, b.bounds.top <= row - y < b.bounds.bottom
  require a_shift == max(a.bounds.left - b.bounds.left - x, 0), a_shift < 64
  require b_shift == max(b.bounds.left + x - a.bounds.left, 0), b_shift < 64

  spec a_row = a.rows[row - a.bounds.top]
  spec b_row = b.rows[row - y - b.bounds.top]
  claim ((a_row >> a_shift) & (b_row >> b_shift) != 0) == share_in_row(a, b, x, y, row)

  start = a.bounds.left - a_shift
  rows_meet(a_row >> a_shift, b_row >> b_shift)
  prove every column in 0..64 {
    has_column(a_row >> a_shift, column) == a.is_inked(start + column, row)
      and has_column(b_row >> b_shift, column) == b.is_inked(start + column - x, row - y)
  } by {
    shifting_a_row(b_row, b_shift, column)
  }
}
