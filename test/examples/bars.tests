// Where a highlight's bar is.

import stackedmarks { Field, Highlight, Label, Rect }
import ../support/tiny { rows_of, tiny_face, wrapped }

test "a bar spans the field and the margins, and leaves the label's bounds alone" {
  label = wrapped("T", 7, alignment: :center)
  expect label.bar(Highlight { rise: 2, margin: 1 })
    == Rect { left: -1, top: -2, right: 8, bottom: 4 }
  expect label.bounds == Rect { left: 1, top: 0, right: 6, bottom: 3 }
}

test "one row's bar is a pitch tall, whatever its marks" {
  label = wrapped(each("T", "T+up", "T+down", "T+tail", "ghost"), 5, pitch: 9)
  expect label.bar(Highlight { rise: 3, margin: 1 })
    == Rect { left: -1, top: -3, right: 6, bottom: 6 }
}

test "a bar follows rows that dropped, and then the next layout's field" {
  var label = wrapped("T+down _ T+up _ T", 5)
  expect rows_of(label).map(row => row.y) == [0, 8, 14]
  expect label.bar(Highlight { rise: 2, margin: 1 })
    == Rect { left: -1, top: -2, right: 6, bottom: 18 }

  label.lay_out(tiny_face().spell("T"), Field { width: 12, pitch: 8, alignment: :right })
  expect label.bar(Highlight { rise: 2, margin: 0 })
    == Rect { left: 0, top: -2, right: 12, bottom: 6 }
}

test "the rise has to be less than the pitch" {
  label = wrapped(each("T", "T+down _ T+up"), 5)
  expect label.bar(Highlight { rise: 5, margin: 1 })?.top == -5
  expect label.bar(Highlight { rise: each<u8>(6, 7, 255), margin: 1 }) fails :rise_too_large(6)
}

test "a rise and a margin may be 255" {
  bar = wrapped("T", 5, pitch: 256).bar(Highlight { rise: 255, margin: 255 })
  expect bar == Rect { left: -255, top: -255, right: 260, bottom: 1 }
}

test "a label with no rows has no bar, whatever the rise" {
  highlight = Highlight { rise: each<u8>(0, 2, 6, 255), margin: 1 }
  expect wrapped("_ _", each(5, Int.max_value())).bar(highlight) is none
  expect Label.new(tiny_face().font, 4).bar(highlight) is none

  var label = wrapped("T", 5)
  expect label.lay_out(tiny_face().spell("T"), Field { width: 4, pitch: 6 }) fails :word_too_wide(
    0,
    5,
  )
  expect label.bar(highlight) is none
}

test "a bar is only too large if its width or its height wouldn't fit in an Int" {
  most = Int.max_value()
  highlight = Highlight { rise: 2, margin: 1 }
  largest = wrapped("T", most - 2, pitch: most).bar(highlight)
  expect largest?.width() == most and largest?.height() == most
  expect wrapped("T", each(most - 1, most)).bar(highlight) fails :bar_too_large

  expect wrapped("T _ T", 5, pitch: (1 << 62) - 1).bar(highlight)?.height() == most - 1
  expect wrapped("T _ T", 5, pitch: 1 << 62).bar(highlight) fails :bar_too_large
}
