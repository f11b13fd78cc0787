// Breaks a label's words into rows.

must only panic explicitly

import ./attach { LayoutError, Part, are_well_formed, place_defaults }
import ./field { FieldError }
import ./font { Font }
import ./geometry { Rect, nowhere }
import ./line { Line }
import ./row { RowSlot, are_in_order, are_laid_out, only_spaces_are_left }
import ./slot { Slot, is_placed, line_limit }
import ./words { Word, ends_word, is_between_clusters, is_in_space, next_word }

// Fills in each row's parts and their slots, and returns how many rows there are. `line` is scratch
// space, in which each row is tried.
internal fn break_rows(
  font: Font,
  parts: [Part],
  width: Int,
  edit line: Line,
  edit slots: [Slot],
  edit rows: [RowSlot],
) -> Size fails LayoutError | FieldError {
  proved require slots.size == parts.size <= min(rows.size, line.slots.size)
  proved require identical(line.font.value, font)
  claim never panics
  claim terminates
  claim (fails LayoutError) == not are_well_formed(font, parts)
  claim line.slots.size == old line.slots.size and identical(line.font, old line.font)
  claim if succeeds {
    result <= parts.size and are_filled(font, parts, width, slots, rows[..result], parts.size)
  }

  // This refuses whatever a line would, before any word can be found too wide. The places that
  // it gives are only used by `end_of_try`.
  place_defaults(font, parts, edit slots)

  var count = 0, end = 0
  while next_word(font, parts, end) is some(word) {
    decreases parts.size - end
    invariant 0 <= count <= end and is_between_clusters(parts, end)
    invariant are_filled(font, parts, width, slots, rows[..count], end)

    row = fill_row(font, parts, word, width, edit line, edit slots)
    rows[count] = row
    count += 1
    end = row.end
  }

  count
}

// Makes the row that starts with a word. Another word may move the marks of those before it, so
// each try lays the row out from its start.
fn fill_row(
  font: Font,
  parts: [Part],
  word: Word,
  width: Int,
  edit line: Line,
  edit slots: [Slot],
) -> RowSlot fails LayoutError | FieldError {
  proved require slots.size == parts.size <= line.slots.size and identical(line.font.value, font)
  proved require are_well_formed(font, parts) and are_usable(font, slots)
  proved require is_between_clusters(parts, word.first) and not is_in_space(font, parts, word.first)
  proved require word.first < word.end and ends_word(font, parts, word.end)
  claim never panics
  claim terminates
  claim never (fails LayoutError)
  claim line.slots.size == old line.slots.size and identical(line.font, old line.font)
  claim if succeeds {
    result.first == word.first
      and is_filled(font, parts, width, slots, result)
      and are_usable(font, slots)
      and are_same_before(old slots, slots, word.first)
  }

  var extent = nowhere
  try_row(edit line, parts, word.first, end_of_try(font, parts, slots, word, width, edit extent))
  if ink_width(line) > width { fail FieldError.word_too_wide(word.first, ink_width(line)) }

  var row = keep(line, word.first, edit slots)
  while next_word(font, parts, row.end) is some(next) {
    decreases parts.size - row.end

    try_row(edit line, parts, word.first, end_of_try(font, parts, slots, next, width, edit extent))
    if ink_width(line) > width { break }
    row = keep(line, word.first, edit slots)
  }

  row
}

fn try_row(edit line: Line, parts: [Part], first: Int, end: Int) fails LayoutError {
  proved require are_well_formed(line.font.value, parts) and parts.size <= line.slots.size
  proved require is_between_clusters(parts, first) and first < end <= parts.size
  claim never panics
  claim terminates
  claim line.slots.size == old line.slots.size and identical(line.font, old line.font)
  claim succeeds and line.size == end - first
  claim are_laid_out(line.font.value, parts[first..end], line.slots[..line.size])

  line.lay_out(parts[first..end])
}

// A try for each word would take the square of a row's length. So a try adds one word, and then
// each that can't affect whether the row fits: the row would fit wherever its marks went, or the
// word has no ink and no mark can reach it. `extent` has everywhere that the row's ink could be,
// measured as in one long line, which the slots that aren't in a row yet still hold.
fn end_of_try(
  font: Font,
  parts: [Part],
  slots: [Slot],
  word: Word,
  width: Int,
  edit extent: Rect,
) -> Int {
  proved require slots.size == parts.size
    and are_usable(font, slots)
    and extent.is_within(line_limit)
  proved require 0 <= word.first < word.end and ends_word(font, parts, word.end)
  claim never panics
  claim terminates
  claim word.end <= result and ends_word(font, parts, result) and extent.is_within(line_limit)

  extent = extent.union(possible_ink(font, slots[word.first..word.end]))
  var end = word.end
  while next_word(font, parts, end) is some(next) {
    decreases parts.size - end
    invariant word.end <= end and ends_word(font, parts, end) and extent.is_within(line_limit)

    own = possible_ink(font, slots[next.first..next.end])
    changes_nothing = own.is_empty() and slots[next.first].x >= extent.right
    if extent.union(own).width() > width and not changes_nothing { break }
    extent = extent.union(own)
    end = next.end
  }

  end
}

// Returns a rectangle around all of the ink that parts in their default places could come to have.
fn possible_ink(font: Font, slots: [Slot]) -> Rect {
  proved require every slot in slots { is_placed(font, slot) }
  claim never panics
  claim result.is_within(line_limit)

  var extent = nowhere
  for slot in slots {
    own = match font.pieces[slot.piece].role {
      :letter(_) => font.shapes[slot.shape].ink.bounds
      :mark(role) => role.reach
    }

    extent = extent.union(own.moved(slot.x, slot.y))
  }

  extent
}

fn ink_width(line: Line) -> Int {
  claim never panics
  claim result == if line.bounds is some(bounds) { bounds.right - bounds.left } else { 0 }

  if line.bounds is some(bounds) { bounds.width() } else { 0 }
}

// Copies a line into the label's slots, as the row that starts at `first`.
fn keep(line: Line, first: Int, edit slots: [Slot]) -> RowSlot {
  proved require 0 <= first < first + line.size <= slots.size and are_usable(line.font.value, slots)
  claim never panics
  claim result.first == first and result.end == first + line.size and result.ink == line.bounds
  claim are_same_before(old slots, slots, first) and are_usable(line.font.value, slots)
  claim slots[first..result.end] == line.slots[..line.size]
    and result.is_line(line.font.value, slots)

  end = first + line.size
  slots[first..end].copy_from(line.slots[..line.size])
  RowSlot { first, end, ink: line.bounds, collision: line.collision }
}

// Whether the rows have all of the words before `end`, in order.
internal spec fn are_filled(
  font: Font,
  parts: [Part],
  width: Int,
  slots: [Slot],
  rows: [RowSlot],
  end: Int,
) -> Bool {
  (every row in rows { is_filled(font, parts, width, slots, row) and row.end <= end })
    and are_in_order(rows)
    and only_spaces_are_left(font, parts, rows, end)
}

spec fn is_filled(font: Font, parts: [Part], width: Int, slots: [Slot], row: RowSlot) -> Bool {
  row.is_line(font, slots) and row.has_words(font, parts, slots) and row.ink_width() <= width
}

spec fn are_usable(font: Font, slots: [Slot]) -> Bool {
  opaque
  every slot in slots { is_placed(font, slot) }
}

spec fn are_same_before(before: [Slot], after: [Slot], end: Int) -> Bool {
  end <= after.size == before.size and every index in 0..end { after[index] == before[index] }
}
