// Breaks a label's words into rows.

must only panic explicitly

import ./attach { LayoutError, Part, place_defaults }
import ./field { FieldError }
import ./font { Font }
import ./line { Line }
import ./row { RowSlot }
import ./slot { Slot }
import ./words { Word, next_word }

// Fills in each row's parts and their slots, and returns how many rows there are. `line` is scratch
// space, in which each row is tried.
internal fn break_rows(
  font: Font,
  parts: [Part],
  width: Int,
  edit line: Line,
  edit slots: [Slot],
  edit rows: [RowSlot],
) -> Size fails LayoutError | FieldError {
  // This refuses whatever a line would, before any word can be found too wide.
  place_defaults(font, parts, edit slots)

  var count = 0, end = 0
  while next_word(font, parts, end) is some(word) {
    row = fill_row(font, parts, word, width, edit line, edit slots)
    rows[count] = row
    count += 1
    end = row.end
  }

  count
}

// Makes the row that starts with a word. Another word may move the marks of those before it, so
// each try lays the row out from its start.
fn fill_row(
  font: Font,
  parts: [Part],
  word: Word,
  width: Int,
  edit line: Line,
  edit slots: [Slot],
) -> RowSlot fails LayoutError | FieldError {
  line.lay_out(parts[word.first..word.end])
  if ink_width(line) > width { fail FieldError.word_too_wide(word.first, ink_width(line)) }

  var row = keep(line, word.first, edit slots)
  while next_word(font, parts, row.end) is some(next) {
    line.lay_out(parts[word.first..next.end])
    if ink_width(line) > width { break }
    row = keep(line, word.first, edit slots)
  }

  row
}

fn ink_width(line: Line) -> Int {
  if line.bounds is some(bounds) { bounds.width() } else { 0 }
}

// Copies a line into the label's slots, as the row that starts at `first`.
fn keep(line: Line, first: Int, edit slots: [Slot]) -> RowSlot {
  end = first + line.size
  slots[first..end].copy_from(line.slots[..line.size])
  RowSlot { first, end, ink: line.bounds, collision: line.collision }
}
