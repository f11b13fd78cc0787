// What stays true as rows are filled.

part of wrap

spec fn are_usable(font: Font, slots: [Slot]) -> Bool {
  opaque
  every slot in slots { is_placed(font, slot) }
}

spec fn are_same_before(before: [Slot], after: [Slot], end: Int) -> Bool {
  end <= after.size == before.size and every index in 0..end { after[index] == before[index] }
}

proof fn one_more_row(
  font: Font,
  parts: [Part],
  width: Int,
  before: [Slot],
  after: [Slot],
  earlier: [RowSlot],
  rows: [RowSlot],
  end: Int,
) {
  require rows.size == earlier.size + 1, every number, row in earlier { rows[number] == row }

  spec last = rows[earlier.size]

  require are_filled(font, parts, width, before, earlier, end),
    are_same_before(before, after, last.first)
  require end <= last.first,
    are_spaces(font, parts, end, last.first),
    is_filled(font, parts, width, after, last)

  claim are_filled(font, parts, width, after, rows, last.end)

  prove every row in earlier { is_filled(font, parts, width, after, row) } by {
    prove after[row.first..row.end] == before[row.first..row.end]
  }
}
