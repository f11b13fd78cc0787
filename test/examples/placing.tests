// Where a label's rows go in the field.

import stackedmarks { Label, Rect }
import ../support/tiny { headlines, rows_of, wrapped }

fn starts(label: Label) -> List<Int> { rows_of(label).filter_map(row => row.bounds?.left) }

test "rows are a pitch apart, and have the bounds of their ink" {
  label = wrapped(each("T T _ T T _ T T", "_ T T _ T T _ _ T T _"), 22)
  expect headlines(label) == [0, 6]
  expect label.row(0).bounds == Rect { left: 0, top: 0, right: 22, bottom: 3 }
  expect label.row(1).bounds == Rect { left: 0, top: 6, right: 10, bottom: 9 }
  expect label.bounds == Rect { left: 0, top: 0, right: 22, bottom: 9 }
  expect headlines(wrapped("T T _ T T _ T T", 21)) == [0, 6, 12]
  expect wrapped("_ _", 22).bounds is none
}

test "a centered row has its odd spare column on the right" {
  expect starts(wrapped("T T _ T T _ T T", 23, alignment: :center)) == [0, 6]
}

test "a row that's aligned right ends in the field's last column" {
  label = wrapped("T T _ T T _ T T", 23, alignment: :right)
  expect starts(label) == [1, 13]
  expect label.bounds == Rect { left: 1, top: 0, right: 23, bottom: 9 }
}

test "a word with no ink has a row with no bounds" {
  label = wrapped("_ ghost _ ghost", 1)
  expect label.row_count == 1 and label.row(0).bounds is none and label.bounds is none
}

test "a row whose positions could overflow is refused" {
  most = Int.max_value()
  expect starts(wrapped("T _ T", most, most)) == [0]
  expect starts(wrapped("T _ T", most, most, :center)) == [(most - 12) / 2]
  expect wrapped("_ T", most, 6, :right) fails :too_far(1)
  expect headlines(wrapped("T _ T", 5, 1 << 62)) == [0, 1 << 62]
  expect wrapped("T _ T _ T", 5, 1 << 62) fails :too_far(4)
  expect wrapped("T _ T", 5, most) fails :too_far(2)
}

test "a row drops only where its ink would meet the row above, and the next follows it" {
  expect headlines(wrapped("T+down _ T+up _ T", 5)) == [0, 8, 14]
  expect headlines(wrapped("T+down T _ T T+up", 10)) == [0, 6]
}

test "rows are stacked after they're aligned" {
  expect headlines(wrapped("T T+down _ T+up", 10)) == [0, 6]
  expect headlines(wrapped("T T+down _ T+up", 10, alignment: :right)) == [0, 8]
}

test "a row clears every earlier row, and not just the last" {
  expect headlines(wrapped("T T+tail _ T _ T T", 10)) == [0, 6, 13]
  expect headlines(wrapped("T T+tail _ O _ O _ O _ T T", 10, pitch: 1)) == [0, 4, 7, 10, 13]
}
