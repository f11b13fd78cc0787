// Gives each row of a label its place in the field.

must only panic explicitly

import ./field { Field, FieldError }
import ./font { Font }
import ./geometry { nowhere }
import ./label_promises { is_aligned, is_stacked }
import ./row { RowSlot, farthest_row }
import ./slot { Slot }
import ./stacking { are_linked, drop_row, is_searchable, is_linked, last_row_below, survey }

internal fn place_rows(font: Font, field: Field, slots: [Slot], edit rows: [RowSlot])
    fails FieldError {
  proved require every row in rows { row.is_line(font, slots) and row.ink_width() <= field.width }
  claim never panics
  claim terminates
  claim every number, row in rows { row.is_same_line((old rows)[number]) }
  claim if succeeds {
    every number, row in rows {
      row.is_in_range()
        and is_aligned(row, field)
        and is_stacked(font, slots, rows[..number], row, field.pitch)
    }
  }

  for number in 0..rows.size {
    rows[number] = place_row(font, field, slots, rows[..number], rows[number])
  }
}

fn place_row(
  font: Font,
  field: Field,
  slots: [Slot],
  earlier: [RowSlot],
  unplaced: RowSlot,
) -> RowSlot fails FieldError {
  proved require unplaced.is_line(font, slots) and unplaced.ink_width() <= field.width
  proved require are_linked(earlier)
    and every above in earlier { is_searchable(font, slots, above) }
  claim never panics
  claim terminates
  claim if succeeds {
    is_aligned(result, field) and is_stacked(font, slots, earlier, result, field.pitch)
  }

  claim if succeeds {
    result.is_same_line(unplaced)
      and is_searchable(font, slots, result)
      and is_linked(earlier, earlier.size, result)
  }

  var row = unplaced
  survey(edit row, slots[row.first..row.end])

  ink = row.ink else nowhere
  left = field.indent(ink.width())
  if left > farthest_row { fail :too_far(row.first) }
  row.x = left - ink.left

  row.y = 0
  if earlier.last() is some(previous) {
    if field.pitch > farthest_row - previous.y { fail :too_far(row.first) }
    row.y = drop_row(font, slots, earlier, row, previous.y + field.pitch)
    if row.y > farthest_row { fail :too_far(row.first) }
  }

  row.deeper = last_row_below(earlier, earlier.size, row.y + row.bottom)
  row
}
