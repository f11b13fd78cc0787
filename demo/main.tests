import stackedmarks { Rect }
import system { FakeLog, FakeStdout }

const expected: [u8] = embed "expected.txt"

test "the form looks as it did when it was last read by eye" {
  var stdout = FakeStdout.new()
  code = with Console = edit stdout, Log = FakeLog.new() { main() }
  expect code == 0
  expect stdout.out.utf8_lossy() == expected.utf8_lossy()
}

test "the longest label wraps in a narrow field" {
  typeface = nepali.load()
  parts = typeface.spell(labels[0].1)
  var label = Label.new(typeface.font, parts.size)
  label.lay_out(parts, Field { width: 90, pitch: 14 })
  expect label.row_count == 1

  label.lay_out(parts, Field { width: 64, pitch: 14 })
  expect label.row_count == 2
  expect label.row(0).y == 0 and label.row(0).bounds?.width() == 43
  expect label.row(1).y == 14 and label.row(1).bounds?.width() == 42
  expect label.bounds?.top == -4 and label.bounds?.bottom == 27

  expect label.lay_out(parts, Field { width: 40, pitch: 14 }) fails :word_too_wide(0, 43)
}

test "the longest label's bar spans the field and both rows" {
  typeface = nepali.load()
  parts = typeface.spell(labels[0].1)
  var label = Label.new(typeface.font, parts.size)
  label.lay_out(parts, Field { width: 64, pitch: 20, alignment: :center })
  expect label.row_count == 2 and label.row(0).y == 0 and label.row(1).y == 20
  expect label.bar(Highlight { rise: 5, margin: 2 })
    == Rect { left: -2, top: -5, right: 66, bottom: 35 }
}
