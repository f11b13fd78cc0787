// Where a label's rows end.

import stackedmarks { Field, Font, Label, Letter, Part }
import ../support/helpers { art }
import ../support/tiny { rows_of, tiny_face, wrapped }

// Returns each row's first and last parts.
fn breaks(spelling: Str, width: Int) -> List<(Int, Int)> {
  rows_of(wrapped(spelling, width)).map(row => (row.first, row.end - 1))
}

test "a row ends before the first word that would make it too wide" {
  expect breaks("T T _ T T _ T T", 22) == [(0, 4), (6, 7)]
  expect breaks("T T _ T T _ T T", 21) == [(0, 1), (3, 4), (6, 7)]
  expect breaks("T T _ T T _ T T", each(34, Int.max_value())) == [(0, 7)]
}

test "spaces inside a row keep their width, and the others are in no row" {
  label = wrapped("_ T T _ T T _ _ T T _", 22)
  expected: List<Int?> = [none, 0, 0, 0, 0, 0, none, none, 1, 1, none]
  expect List.filled_by(label.size, part => label.row_of(part)) == expected
  expect breaks("T _ _ T", 14) == [(0, 3)]
  expect breaks("T _ _ T", 13) == [(0, 0), (3, 3)]
  expect breaks(each("", "_", "_ _", "_+_"), 1) == []
}

test "only a whole cluster with no ink and no headline is a space" {
  expect breaks("T _+_ T", 5) == [(0, 0), (3, 3)]
  between = each("danda", "ghost", "_+up", "_+T", "T+_")
  expect wrapped("T {between} T", 10) fails :word_too_wide(0, _)
}

test "a row is measured with its marks moved, and none is narrowed just to fit" {
  expect breaks("T+wide _ T+wide", 13) == [(0, 4)]
  expect breaks("T+wide _ T+wide", 12) == [(0, 1), (3, 4)]
  expect wrapped("T+wide _ T+wide", 6) fails :word_too_wide(0, 7)
}

test "a row doesn't look past a word that's too wide, for one that would narrow it" {
  expect breaks("T _ T+long _ T+up", 29) == [(0, 6)]
  expect breaks("T _ T+long _ T+up", 28) == [(0, 0), (2, 6)]
  expect wrapped("T+long _ T+up", 21) fails :word_too_wide(0, 22)
}

test "a word with no ink ends a row, if its opening would push a mark out of the field" {
  expect breaks("T+hook _ ghost _ ghost _ ghost _ ghost", 23) == [(0, 5), (7, 9)]
}

test "the first word that's too wide is refused, but only after what a line refuses" {
  expect wrapped("T _ T T T", 14) fails :word_too_wide(2, 15)
  expect wrapped("T _ T T T _ T T T T", 14) fails :word_too_wide(2, 15)
  expect wrapped("T T T _ up", 14) fails :no_letter(4)
  expect wrapped("T T T _ O+up", 14) fails :no_anchor(5)

  var other = Font.new()
  ids = List.filled_by(99, _ => other.add_letter(Letter { bitmap: art("#"), advance: 1 }))
  face = tiny_face()
  parts = face.spell("T T T _") + [Part { piece: ids[98], cluster: 9 }]
  var label = Label.new(face.font, 5)
  expect label.lay_out(parts, Field { width: 14, pitch: 6 }) fails :unknown_piece(4)
  expect label.lay_out(face.spell("T T T _ _ up"), Field { width: 14, pitch: 6 }) fails :no_room(6)
}

test "a refused layout leaves the label empty" {
  face = tiny_face()
  var label = Label.new(face.font, 5)
  label.lay_out(face.spell("T _ T+up+up"), Field { width: 5, pitch: 6 })
  parts = face.spell(each("T _ T T T", "T T T _ up", "T _ T _ T _"))
  expect label.lay_out(parts, Field { width: 14, pitch: 6 }) fails _
  expect label.size == 0
    and label.row_count == 0
    and label.bounds is none
    and label.collision is none
}
