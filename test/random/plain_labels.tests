// A plain version of wrapping, which makes a new line for each try at a row, and compares every
// pair of pixels.

import stackedmarks { Field, FieldError, Font, Line, Part, PieceId }
import ../support/helpers { parts_of }
import ./ink { moved }
import ./plain { Pixel, Sample }

// What the plain version knows about a piece. A mark has no advance.
pub data PlainPiece {
  id: PieceId,
  advance: Int = 0,
  opening: List<Int> = [],
  is_blank: Bool = false,
}

pub data PlainLabel { sample: Sample, font: Frozen<Font>, clusters: List<List<PlainPiece>> }

// A run of clusters, or of parts.
pub data Run { first: Int, end: Int }

pub data PlainRow { parts: Run, line: Line, x: Int, y: Int, ink: List<Pixel> }

pub fn PlainLabel.parts(self, first: Int, end: Int) -> List<Part> {
  parts_of(@clusters[first..end].map(pieces => pieces.map(piece => piece.id)))
}

fn PlainLabel.line(self, first: Int, end: Int) -> Line {
  parts = @parts(first, end)
  var line = Line.new(@font, parts.size)
  line.lay_out(parts) catch _ { panic("whole clusters are never refused") }
  line
}

fn width_of(line: Line) -> Int { line.bounds.map(bounds => bounds.width()) else 0 }

fn PlainLabel.words(self) -> List<Run> {
  var words = List<Run>()
  for at, pieces in @clusters {
    if pieces.all(piece => piece.is_blank) { continue }
    if words.last()?.end != at { words.push(Run { first: at, end: at }) }
    words[words.size - 1].end += 1
  }

  words
}

fn PlainLabel.breaks(self, width: Int) -> List<Run> {
  var rows = List<Run>()
  for word in @words() {
    if rows.last() is some(row) and width_of(@line(row.first, word.end)) <= width {
      rows[rows.size - 1].end = word.end
    } else {
      alone = width_of(@line(word.first, word.end))
      if alone > width {
        fail FieldError.word_too_wide(@parts(0, word.first).size, alone)
      }

      rows.push(word)
    }
  }

  rows
}

fn ink_of(line: Line) -> List<Pixel> {
  var ink = List<Pixel>()
  bounds = line.bounds else return ink
  for y in bounds.top..bounds.bottom {
    for x in bounds.left..bounds.right {
      if line.has_ink(x, y) { ink.push(Pixel { x, y }) }
    }
  }

  ink
}

fn PlainLabel.openings(self, row: Run) -> List<Pixel> {
  var pixels = List<Pixel>(), pen = 0
  for pieces in @clusters[row.first..row.end] {
    for piece in pieces {
      for column in piece.opening {
        for y in 0..@sample.thickness { pixels.push(Pixel { x: pen + column, y }) }
      }

      pen += piece.advance
    }

    pen += @sample.gap
  }

  pixels
}

pub fn PlainLabel.rows(self, field: Field) -> List<PlainRow> {
  var rows = List<PlainRow>(), above = List<Pixel>()
  clearance = @sample.clearance
  for run in @breaks(field.width) {
    line = @line(run.first, run.end)
    (left, right) = (line.bounds?.left else 0, line.bounds?.right else 0)
    x = match field.alignment {
      :left => -left
      :center => (field.width - right - left).floor_div(2)
      :right => field.width - right
    }

    ink = ink_of(line)
    own = moved(ink + @openings(run), x, 0)
    var y = if rows.last() is some(previous) { previous.y + field.pitch } else { 0 }
    for q in own {
      for p in above {
        while (p.x - q.x).abs() <= clearance and q.y + y - p.y <= clearance { y += 1 }
      }
    }

    above.extend(moved(own, 0, y))
    parts = Run { first: @parts(0, run.first).size, end: @parts(0, run.end).size }
    rows.push(PlainRow { parts, line, x, y, ink: moved(ink, x, y) })
  }

  rows
}
