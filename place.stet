// Gives each row of a label its place in the field.

must only panic explicitly

import ./field { Field, FieldError }
import ./font { Font }
import ./geometry { nowhere }
import ./row { RowSlot, farthest_row }
import ./slot { Slot }
import ./stacking { drop_row, last_row_below, survey }

internal fn place_rows(font: Font, field: Field, slots: [Slot], edit rows: [RowSlot])
    fails FieldError {
  for number in 0..rows.size {
    rows[number] = place_row(font, field, slots, rows[..number], rows[number])
  }
}

fn place_row(
  font: Font,
  field: Field,
  slots: [Slot],
  earlier: [RowSlot],
  unplaced: RowSlot,
) -> RowSlot fails FieldError {
  var row = unplaced
  survey(edit row, slots[row.first..row.end])

  ink = row.ink else nowhere
  left = field.indent(ink.width())
  if left > farthest_row { fail :too_far(row.first) }
  row.x = left - ink.left

  row.y = 0
  if earlier.last() is some(previous) {
    if field.pitch > farthest_row - previous.y { fail :too_far(row.first) }
    row.y = drop_row(font, slots, earlier, row, previous.y + field.pitch)
    if row.y > farthest_row { fail :too_far(row.first) }
  }

  row.deeper = last_row_below(earlier, earlier.size, row.y + row.bottom)
  row
}
