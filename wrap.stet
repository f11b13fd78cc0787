// Breaks a label's words into rows.

must only panic explicitly

import ./attach { LayoutError, Part, place_defaults }
import ./field { FieldError }
import ./font { Font }
import ./geometry { Rect, nowhere }
import ./line { Line }
import ./row { RowSlot }
import ./slot { Slot }
import ./words { Word, next_word }

// Fills in each row's parts and their slots, and returns how many rows there are. `line` is scratch
// space, in which each row is tried.
internal fn break_rows(
  font: Font,
  parts: [Part],
  width: Int,
  edit line: Line,
  edit slots: [Slot],
  edit rows: [RowSlot],
) -> Size fails LayoutError | FieldError {
  // This refuses whatever a line would, before any word can be found too wide. The places that
  // it gives are only used by `end_of_try`.
  place_defaults(font, parts, edit slots)

  var count = 0, end = 0
  while next_word(font, parts, end) is some(word) {
    row = fill_row(font, parts, word, width, edit line, edit slots)
    rows[count] = row
    count += 1
    end = row.end
  }

  count
}

// Makes the row that starts with a word. Another word may move the marks of those before it, so
// each try lays the row out from its start.
fn fill_row(
  font: Font,
  parts: [Part],
  word: Word,
  width: Int,
  edit line: Line,
  edit slots: [Slot],
) -> RowSlot fails LayoutError | FieldError {
  var reach = nowhere
  line.lay_out(parts[word.first..end_of_try(font, parts, slots, word, width, edit reach)])
  if ink_width(line) > width { fail FieldError.word_too_wide(word.first, ink_width(line)) }

  var row = keep(line, word.first, edit slots)
  while next_word(font, parts, row.end) is some(next) {
    line.lay_out(parts[word.first..end_of_try(font, parts, slots, next, width, edit reach)])
    if ink_width(line) > width { break }
    row = keep(line, word.first, edit slots)
  }

  row
}

// A try for each word would take the square of a row's length. So a try adds one word, and then
// each that can't affect whether the row fits: the row would fit wherever its marks went, or the
// word has no ink and no mark can reach it. `reach` has everywhere that the row's ink could be,
// measured as in one long line, which the slots that aren't in a row yet still hold.
fn end_of_try(
  font: Font,
  parts: [Part],
  slots: [Slot],
  word: Word,
  width: Int,
  edit reach: Rect,
) -> Int {
  reach = reach.union(reach_of(font, slots[word.first..word.end]))
  var end = word.end
  while next_word(font, parts, end) is some(next) {
    own = reach_of(font, slots[next.first..next.end])
    changes_nothing = own.is_empty() and slots[next.first].x >= reach.right
    if reach.union(own).width() > width and not changes_nothing { break }
    reach = reach.union(own)
    end = next.end
  }

  end
}

// Returns a rectangle around all of the ink that parts in their default places could come to have.
fn reach_of(font: Font, slots: [Slot]) -> Rect {
  var reach = nowhere
  for slot in slots {
    own = match font.pieces[slot.piece].role {
      :letter(_) => font.shapes[slot.shape].ink.bounds
      :mark(role) => role.reach
    }

    reach = reach.union(own.moved(slot.x, slot.y))
  }

  reach
}

fn ink_width(line: Line) -> Int {
  if line.bounds is some(bounds) { bounds.width() } else { 0 }
}

// Copies a line into the label's slots, as the row that starts at `first`.
fn keep(line: Line, first: Int, edit slots: [Slot]) -> RowSlot {
  end = first + line.size
  slots[first..end].copy_from(line.slots[..line.size])
  RowSlot { first, end, ink: line.bounds, collision: line.collision }
}
