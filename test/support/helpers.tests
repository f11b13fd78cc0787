import stackedmarks { Bitmap, Field, Font, Label, Line, Part, PieceId, Point }

pub fn art(rows: Str, x: i16 = 0, y: i16 = 0) -> Bitmap { Bitmap.from_art(rows, Point { x, y }) }

pub fn parts_of(clusters: [List<PieceId>]) -> List<Part> {
  var parts = List<Part>()
  for cluster, pieces in clusters {
    for piece in pieces { parts.push(Part { piece, cluster }) }
  }

  parts
}

pub fn laid_out(font: Font, clusters: [List<PieceId>]) -> Line {
  parts = parts_of(clusters)
  var line = Line.new(Frozen.of(font), parts.size)
  line.lay_out(parts)
  line
}

pub fn label_of(font: Font, clusters: [List<PieceId>], field: Field) -> Label {
  parts = parts_of(clusters)
  var label = Label.new(Frozen.of(font), parts.size)
  label.lay_out(parts, field)
  label
}

// Returns the ink inside the line's bounds, as a row of # and . on each line.
pub fn picture(line: Line) -> Text {
  bounds = line.bounds else return ""
  var rows = List<Text>()
  for y in bounds.top..bounds.bottom {
    var row = Text()
    for x in bounds.left..bounds.right {
      row.push(if line.has_ink(x, y) { '#' } else { '.' })
    }

    rows.push(row)
  }

  rows.join("\n")
}

pub fn collisions(line: Line) -> List<(Int, Int)> {
  var pairs = List<(Int, Int)>()
  line.each_collision(pair => pairs.push((pair.first, pair.second)))
  pairs.sorted()
}

pub fn label_collisions(label: Label) -> List<(Int, Int)> {
  var pairs = List<(Int, Int)>()
  label.each_collision(pair => pairs.push((pair.first, pair.second)))
  pairs.sorted()
}
