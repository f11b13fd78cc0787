import stackedmarks { Alignment, Field, Label, Row }

pub fn wrapped(spelling: Str, width: Int, pitch: Int = 6, alignment: Alignment = :left) -> Label {
  face = tiny_face()
  parts = face.spell(spelling)
  var label = Label.new(face.font, parts.size)
  label.lay_out(parts, Field { width, pitch, alignment })
  label
}

pub fn rows_of(label: Label) -> List<Row> {
  List.filled_by(label.row_count, number => label.row(number))
}

pub fn headlines(label: Label) -> List<Int> { rows_of(label).map(row => row.y) }

test "a name that the tiny font lacks is refused" {
  expect tiny_face().spell("T .") fails UnknownPiece { name: "." }
}
