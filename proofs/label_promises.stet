// Why the rules that place a label's rows keep each promise.

part of label_promises

internal proof fn aligned_rows_stay_in(font: Font, slots: [Slot], rows: [RowSlot], field: Field) {
  require are_lines(font, slots, rows), every row in rows { is_aligned(row, field) }
  claim stays_in_field(font, slots, rows, field.width)
}

internal proof fn stacked_rows_keep_apart(font: Font, slots: [Slot], rows: [RowSlot], pitch: Int) {
  require every number, row in rows { is_stacked(font, slots, rows[..number], row, pitch) }
  claim rows_keep_apart(font, slots, rows)

  prove every later in 0..rows.size {
    every number in 0..later { keep_apart(font, slots, rows[number], rows[later]) }
  } by {
    row = rows[later]
    two_rows_keep_apart(font, slots, rows[number], row)
  }
}

proof fn two_rows_keep_apart(font: Font, slots: [Slot], above: RowSlot, row: RowSlot) {
  require not crowds_row(font, slots, above, row.own(slots), row.x, row.y)
  claim keep_apart(font, slots, above, row)
}
