// Gives each row of a label its place in the field.

must only panic explicitly

import ./field { Field, FieldError }
import ./geometry { nowhere }
import ./row { RowSlot, farthest_row }

internal fn place_rows(field: Field, edit rows: [RowSlot]) fails FieldError {
  for number in 0..rows.size {
    var row = rows[number]
    ink = row.ink else nowhere
    left = field.indent(ink.width())
    if left > farthest_row { fail :too_far(row.first) }
    row.x = left - ink.left

    row.y = 0
    if number > 0 {
      if field.pitch > farthest_row - rows[number - 1].y { fail :too_far(row.first) }
      row.y = rows[number - 1].y + field.pitch
    }

    rows[number] = row
  }
}
