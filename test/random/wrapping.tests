// Checks random labels against a plain version of wrapping, which makes a new line for each try at
// a row, and compares every pair of pixels. It draws a highlight one pixel at a time.

import random { Rng }
import stackedmarks {
  Alignment, Bitmap, Field, FieldError, Font, Highlight, Label, Letter, Line, Part, PieceId,
  Placement, Rect, Row, Screen,
}
import ../support/helpers { collisions, label_collisions, parts_of }
import ./ink { bounds_of, moved, paint }
import ./plain { Pixel, Sample }
import ./samples { bridging_sample, extreme_sample, random_sample, real_clusters, sliding_sample }
import ../support/tiny { rows_of }

// What the plain version knows about a piece. A mark has no advance.
data PlainPiece { id: PieceId, advance: Int = 0, opening: List<Int> = [], is_blank: Bool = false }

data PlainLabel { sample: Sample, font: Frozen<Font>, clusters: List<List<PlainPiece>> }

// A run of clusters, or of parts.
data Run { first: Int, end: Int }

data PlainRow { parts: Run, line: Line, x: Int, y: Int, ink: List<Pixel> }

fn PlainLabel.parts(self, first: Int, end: Int) -> List<Part> {
  parts_of(@clusters[first..end].map(pieces => pieces.map(piece => piece.id)))
}

fn PlainLabel.line(self, first: Int, end: Int) -> Line {
  parts = @parts(first, end)
  var line = Line.new(@font, parts.size)
  line.lay_out(parts) catch _ { panic("whole clusters are never refused") }
  line
}

fn width_of(line: Line) -> Int { line.bounds.map(bounds => bounds.width()) else 0 }

fn PlainLabel.words(self) -> List<Run> {
  var words = List<Run>()
  for at, pieces in @clusters {
    if pieces.all(piece => piece.is_blank) { continue }
    if words.last()?.end != at { words.push(Run { first: at, end: at }) }
    words[words.size - 1].end += 1
  }

  words
}

fn PlainLabel.breaks(self, width: Int) -> List<Run> {
  var rows = List<Run>()
  for word in @words() {
    if rows.last() is some(row) and width_of(@line(row.first, word.end)) <= width {
      rows[rows.size - 1].end = word.end
    } else {
      alone = width_of(@line(word.first, word.end))
      if alone > width {
        fail FieldError.word_too_wide(@parts(0, word.first).size, alone)
      }

      rows.push(word)
    }
  }

  rows
}

fn ink_of(line: Line) -> List<Pixel> {
  var ink = List<Pixel>()
  bounds = line.bounds else return ink
  for y in bounds.top..bounds.bottom {
    for x in bounds.left..bounds.right {
      if line.has_ink(x, y) { ink.push(Pixel { x, y }) }
    }
  }

  ink
}

fn PlainLabel.openings(self, row: Run) -> List<Pixel> {
  var pixels = List<Pixel>(), pen = 0
  for pieces in @clusters[row.first..row.end] {
    for piece in pieces {
      for column in piece.opening {
        for y in 0..@sample.thickness { pixels.push(Pixel { x: pen + column, y }) }
      }

      pen += piece.advance
    }

    pen += @sample.gap
  }

  pixels
}

fn PlainLabel.rows(self, field: Field) -> List<PlainRow> {
  var rows = List<PlainRow>(), above = List<Pixel>()
  clearance = @sample.clearance
  for run in @breaks(field.width) {
    line = @line(run.first, run.end)
    (left, right) = (line.bounds?.left else 0, line.bounds?.right else 0)
    x = match field.alignment {
      :left => -left
      :center => (field.width - right - left).floor_div(2)
      :right => field.width - right
    }

    ink = ink_of(line)
    own = moved(ink + @openings(run), x, 0)
    var y = if rows.last() is some(previous) { previous.y + field.pitch } else { 0 }
    for q in own {
      for p in above {
        while (p.x - q.x).abs() <= clearance and q.y + y - p.y <= clearance { y += 1 }
      }
    }

    above.extend(moved(own, 0, y))
    parts = Run { first: @parts(0, run.first).size, end: @parts(0, run.end).size }
    rows.push(PlainRow { parts, line, x, y, ink: moved(ink, x, y) })
  }

  rows
}

// Returns a sample's clusters, with the ids that its pieces have in `parts`.
fn clusters_of(sample: Sample, parts: [Part]) -> List<List<PlainPiece>> {
  var clusters = List<List<PlainPiece>>(), at = 0
  for stack in sample.stacks {
    if stack.starts_cluster or at == 0 { clusters.push([]) }
    edit pieces = clusters[clusters.size - 1]
    letter = stack.letter
    pieces.push(PlainPiece {
      id: parts[at].piece,
      advance: letter.advance,
      opening: if letter.hangs { letter.opening } else { [] },
      is_blank: letter.ink.is_empty() and not letter.hangs,
    })

    for mark in 1..=stack.marks.size { pieces.push(PlainPiece { id: parts[at + mark].piece }) }
    at += 1 + stack.marks.size
  }

  clusters
}

// Mixes a sample's clusters with spaces, and with a letter that's all opening and has no ink.
fn random_label(sample: Sample, edit rng: Rng) -> PlainLabel {
  (sample_font, sample_clusters) = real_clusters(sample)
  var font = sample_font
  advance = 1 + rng.below(3)
  blank = Letter { bitmap: Bitmap.blank(), advance: u16(advance), headline: :absent }
  space = PlainPiece { id: font.add_letter(blank), advance, is_blank: true }
  open = font.add_letter(Letter { ..blank, advance: 2, headline: :open(0, 2) })
  var kinds = clusters_of(sample, parts_of(sample_clusters))
  kinds.push([PlainPiece { id: open, advance: 2, opening: [0, 1] }])

  var clusters = List<List<PlainPiece>>()
  for _ in 0..rng.below(25) {
    if rng.chance(0.55) {
      clusters.push([space])
    } else {
      clusters.push(kinds[rng.below(kinds.size)])
    }
  }

  PlainLabel { sample, font: Frozen.of(font), clusters }
}

fn expect_parts(label: Label, rows: [PlainRow]) {
  for part in 0..label.size {
    number = rows.find_where(row => row.parts.first <= part < row.parts.end)
    expect label.row_of(part) == number
    var expected = Placement { letter: part, bounds: none, collides: false }
    if number is some(found) {
      row = rows[found]
      expected = row.line.placement(part - row.parts.first)
      expected.letter += row.parts.first
      expected.bounds = expected.bounds.map(bounds => bounds.moved(row.x, row.y))
    }

    expect label.placement(part) == expected
  }

  pairs = rows.flat_map(row => {
    collisions(row.line).map(((a, b)) => (row.parts.first + a, row.parts.first + b))
  })

  expect label_collisions(label) == pairs
  expect if label.collision is some(pair) {
    pairs.has((pair.first, pair.second))
  } else {
    pairs.is_empty()
  }
}

fn expect_picture(label: Label, ink: [Pixel]) {
  expect label.bounds == bounds_of(ink)
  bounds = label.bounds else return
  screen = Screen.new(u16(bounds.width()), u16(bounds.height()))
  var drawn = List.filled(screen.byte_count(), u8(0))
  var expected = copy drawn
  label.draw_despite_collisions(screen, edit drawn, -bounds.left, -bounds.top)
  paint(screen, edit expected, moved(ink, -bounds.left, -bounds.top))
  expect drawn == expected
}

// Highlights the label over noise, at a random place on a screen that may be a little too small.
fn expect_highlight(
  label: Label,
  rows: [PlainRow],
  field: Field,
  edit rng: Rng,
  edit tally: Tally,
) {
  (rise, margin) = (rng.below(min(field.pitch, 6) + 1), rng.below(4))
  highlight = Highlight { rise: u8(rise), margin: u8(margin) }
  last = rows.last() else {
    expect label.bar(highlight) is none
    return
  }

  if rise >= field.pitch {
    expect label.bar(highlight) fails :rise_too_large(_)
    return
  }

  bar = Rect {
    left: -margin,
    top: -rise,
    right: field.width + margin,
    bottom: last.y + field.pitch - rise,
  }

  expect label.bar(highlight) == bar

  (x, y) = (margin - 1 + rng.below(12), rise - 1 + rng.below(12))
  (width, height) = (x + bar.right - 1 + rng.below(12), y + bar.bottom - 1 + rng.below(12))
  screen = Screen {
    width: u16(max(width, 0)),
    height: u16(max(height, 0)),
    stride: u16(width / 8 + 1 + rng.below(3)),
    ink: if rng.chance(0.5) { :ones } else { :zeros },
  }

  var drawn = List.filled_by(screen.byte_count() + rng.below(9), _ => u8(rng.below(256)))
  var expected = copy drawn
  (ink, filled) = (rows.flat_map(row => row.ink), pixels_of(bar))
  if moved(ink, x, y).any(pixel => is_off(screen, pixel)) {
    expect label.draw_highlighted_despite_collisions(
      screen,
      edit drawn,
      x,
      y,
      highlight,
    ) fails :does_not_fit(_)
  } else if moved(filled, x, y).any(pixel => is_off(screen, pixel)) {
    expect label.draw_highlighted_despite_collisions(
      screen,
      edit drawn,
      x,
      y,
      highlight,
    ) fails :bar_does_not_fit(_)
  } else if ink.any(pixel => not bar.has(pixel.x, pixel.y)) {
    expect label.draw_highlighted_despite_collisions(
      screen,
      edit drawn,
      x,
      y,
      highlight,
    ) fails :ink_outside_bar(_)
    tally.uncovered += 1
  } else {
    label.draw_highlighted_despite_collisions(screen, edit drawn, x, y, highlight)
    paint(screen, edit expected, moved(filled, x, y))
    paint(screen, edit expected, moved(ink, x, y), as_ink: false)
    tally.highlighted += 1
  }

  expect drawn == expected
}

fn pixels_of(area: Rect) -> List<Pixel> {
  var pixels = List<Pixel>()
  for y in area.top..area.bottom {
    for x in area.left..area.right { pixels.push(Pixel { x, y }) }
  }

  pixels
}

fn is_off(screen: Screen, pixel: Pixel) -> Bool {
  not (0 <= pixel.x < screen.width and 0 <= pixel.y < screen.height)
}

data Tally {
  refused: Int = 0,
  dropped: Int = 0,
  at_pitch: Int = 0,
  highlighted: Int = 0,
  uncovered: Int = 0,
}

// One label is used for several fields, so this also shows that nothing is left over.
fn check(sample: Sample, seed: Int, edit tally: Tally) {
  var rng = random.new(~seed), highlight_rng = random.new(seed ^ 1)
  plain_label = random_label(sample, edit rng)
  parts = plain_label.parts(0, plain_label.clusters.size)
  var label = Label.new(plain_label.font, parts.size)
  for alignment in Alignment.all {
    field = Field { width: 1 + rng.below(70), pitch: 1 + rng.below(14), alignment }
    rows = plain_label.rows(field) catch refusal {
      :word_too_wide(part, width) = refusal else panic("the plain version refuses nothing else")
      expect label.lay_out(parts, field) fails :word_too_wide(at, found)
        and (at, found) == (part, width)
      expect label.size == 0 and label.row_count == 0
      expect label.bounds is none and label.collision is none
      tally.refused += 1
      continue
    }

    label.lay_out(parts, field)
    expect label.size == parts.size
    expect rows_of(label) == rows.map(row => {
      Row { first: row.parts.first, end: row.parts.end, y: row.y, bounds: bounds_of(row.ink) }
    })

    expect_parts(label, rows)
    expect_picture(label, rows.flat_map(row => row.ink))
    expect_highlight(label, rows, field, edit highlight_rng, edit tally)
    for number in 1..rows.size {
      if rows[number].y - rows[number - 1].y > field.pitch {
        tally.dropped += 1
      } else {
        tally.at_pitch += 1
      }
    }
  }
}

test "a random label is wrapped as the plain version wraps it" (seed: Int) {
  set_time_limit(120s)
  var tally = Tally {}
  samples = [random_sample(seed), sliding_sample(seed), extreme_sample(seed), bridging_sample(seed)]
  for sample in samples { check(sample, seed, edit tally) }
}

test "so are a thousand fixed ones, which have plenty of each outcome" {
  set_time_limit(120s)
  var tally = Tally {}
  for seed in 0..1000 { check(random_sample(seed), seed, edit tally) }
  expect tally.refused > 300 and tally.dropped > 300 and tally.at_pitch > 300
  expect tally.highlighted > 300 and tally.uncovered > 300
}
