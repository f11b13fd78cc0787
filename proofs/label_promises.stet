// Why the rules that place a label's rows keep each promise.

part of label_promises

internal proof fn aligned_rows_stay_in(font: Font, slots: [Slot], rows: [RowSlot], field: Field) {
  require are_lines(font, slots, rows), every row in rows { is_aligned(row, field) }
  claim stays_in_field(font, slots, rows, field.width)

  prove every p: Pixel {
    every row in rows {
      if is_inked_by(font, slots, row, p.x, p.y) { 0 <= p.x < field.width }
    }
  } by {
    ink_is_in_bounds(font, slots, row, p.x, p.y)
  }
}

internal proof fn ink_is_in_bounds(font: Font, slots: [Slot], row: RowSlot, x: Int, y: Int) {
  require row.is_line(font, slots), is_inked_by(font, slots, row, x, y)
  claim row.ink is some(ink)
    and ink.left <= x - row.x < ink.right
    and ink.top <= y - row.y < ink.bottom

  pixel_is_in_bounds(row.ink, font, row.own(slots), Pixel { x: x - row.x, y: y - row.y })
}

proof fn pixel_is_in_bounds(bounds: Rect?, font: Font, slots: [Slot], p: Pixel) {
  require is_bounds_of_ink(bounds, font, slots), is_inked(font, slots, p.x, p.y)
  claim bounds is some(ink) and ink.left <= p.x < ink.right and ink.top <= p.y < ink.bottom
}

internal proof fn stacked_rows_keep_apart(font: Font, slots: [Slot], rows: [RowSlot], pitch: Int) {
  require every number, row in rows { is_stacked(font, slots, rows[..number], row, pitch) }
  claim rows_keep_apart(font, slots, rows)

  prove every later in 0..rows.size {
    every number in 0..later { keep_apart(font, slots, rows[number], rows[later]) }
  } by {
    row = rows[later]
    prove not crowds_rows(font, slots, rows[..later], row.own(slots), row.x, row.y)
    prove rows[..later][number] == rows[number]
    two_rows_keep_apart(font, slots, rows[number], row)
  }
}

proof fn two_rows_keep_apart(font: Font, slots: [Slot], above: RowSlot, row: RowSlot) {
  require not crowds_row(font, slots, above, row.own(slots), row.x, row.y)
  claim keep_apart(font, slots, above, row)

  prove every lower in row.own(slots) {
    every upper in above.own(slots) {
      not crowds(font, upper.spot(), lower.spot(), row.x - above.x, -above.y, row.y)
    }
  }
}
