import stackedmarks { Field, Font, Label, Line, Screen }

pub fn laid_out(font: Font, clusters: [List<PieceId>]) -> Line {
  parts = parts_of(clusters)
  var line = Line.new(Frozen.of(font), parts.size)
  line.lay_out(parts)
  line
}

pub fn label_of(font: Font, clusters: [List<PieceId>], field: Field) -> Label {
  parts = parts_of(clusters)
  var label = Label.new(Frozen.of(font), parts.size)
  label.lay_out(parts, field)
  label
}

// Returns the ink inside the line's bounds, as a row of # and . on each line.
pub fn picture(line: Line) -> Text {
  bounds = line.bounds else return ""
  var rows = List<Text>()
  for y in bounds.top..bounds.bottom {
    var row = Text()
    for x in bounds.left..bounds.right {
      row.push(if line.has_ink(x, y) { '#' } else { '.' })
    }

    rows.push(row)
  }

  rows.join("\n")
}

// Returns every bit of a buffer, even in the padding, with # for those that show ink.
pub fn bits_of(screen: Screen, pixels: [u8]) -> List<Text> {
  pixels.chunks(screen.stride).map(bytes => {
    bits = bytes.map(byte => (if screen.ink == :ones { byte } else { ~byte }).to_radix(2, 8))
    bits.join("").replace("0", ".").replace("1", "#")
  })
}

// Returns just the screen's pixels, as a picture.
pub fn shown(screen: Screen, pixels: [u8]) -> Text {
  bits_of(screen, pixels).map(row => row[..screen.width]).join("\n")
}

pub fn collisions(line: Line) -> List<(Int, Int)> {
  var pairs = List<(Int, Int)>()
  line.each_collision(pair => pairs.push((pair.first, pair.second)))
  pairs.sorted()
}

pub fn label_collisions(label: Label) -> List<(Int, Int)> {
  var pairs = List<(Int, Int)>()
  label.each_collision(pair => pairs.push((pair.first, pair.second)))
  pairs.sorted()
}

// Returns the text of a call's failure, or none if it succeeds.
pub fn message_of<E: Shown>(call: fn() fails E) -> Text? {
  call() catch failure { return "{failure}" }
  none
}
