// Each of these takes minutes, and so runs out of time, if a move makes the resolver start over.

import stackedmarks {
  Anchor, Bitmap, Field, Font, Label, Letter, Line, Mark, Nudge, PieceId, Point, Rect,
}
import ../support/chains { all_chains, line_of_pairs, stack_of_pairs }
import ../support/helpers { art, laid_out }

test "a tall stack of marks that all collide is resolved in time" {
  var font = Font.new()
  anchors: List<Anchor> = [Anchor { name: "top", x: 2, y: -1 }]
  a = font.add_letter(Letter { bitmap: Bitmap.blank(), advance: 5, anchors })
  dot = font.add_mark(Mark {
    bitmap: art("#"),
    attaches_to: "top",
    nudge: Nudge { left: 2, right: 2, up: 1 },
    anchors: [Anchor { name: "top", x: 0, y: -1 }],
  })

  expect laid_out(font, [List.filled_by(3000, at => if at == 0 { a } else { dot })]).collision
    is none
}

test "so is a long line in which each move makes room for the next" {
  var font = Font.new()
  anchors: List<Anchor> = [Anchor { name: "top", x: 3, y: -4 }]
  a = font.add_letter(Letter { bitmap: Bitmap.blank(), advance: 3, anchors })
  wide = font.add_mark(Mark {
    bitmap: art("#### ####", 1, 2),
    attaches_to: "top",
    nudge: Nudge { left: 2, right: 1, up: 2, down: 1 },
  })

  expect laid_out(font, List<List<PieceId>>.filled(10_000, [a, wide])).collision is none
}

test "so is one in which each pair that moves makes room for the next pair's partner" {
  set_time_limit(60s)
  (font, parts) = line_of_pairs().repeated(each(1600, 6400))
  var line = Line.new(font, parts.size), label = Label.new(font, parts.size)
  line.lay_out(parts)
  label.lay_out(parts, Field { width: 40_000, pitch: 12 })
  expect line.collision is none and label.collision is none
}

test "and so is a stack of such pairs" {
  set_time_limit(60s)
  (font, parts) = stack_of_pairs().repeated(each(640, 2560) / 4)
  var line = Line.new(font, parts.size)
  line.lay_out(parts)
  expect line.collision is none
}

test "each kind of chain is cleared, whatever the line held before" {
  chain = all_chains()[each(0..5)]
  (font, parts) = chain.repeated(30)
  var fresh = Line.new(font, parts.size), reused = Line.new(font, 2 * parts.size)
  reused.lay_out(chain.repeated(25, pile: 20).1)
  fresh.lay_out(parts)
  reused.lay_out(parts)
  expect fresh.collision is none
  for part in 0..parts.size { expect reused.placement(part) == fresh.placement(part) }
}

test "a chain of pairs is followed to its end, and each link moves in the same way" {
  (font, parts) = line_of_pairs().repeated(20)
  var line = Line.new(font, parts.size)
  line.lay_out(parts)
  for cluster in 0..20 {
    marks = List.filled_by(3, mark => line.placement(4 * cluster + 1 + mark))
    (nudges, variants) = (marks.map(mark => mark.nudge), marks.map(mark => mark.variant))
    if cluster < 19 {
      expect nudges == [Point {}, Point { x: -2 }, Point { y: -1 }] and variants == [none, none, 0]
    } else {
      expect nudges == [Point { x: -1 }, Point { x: -1, y: -1 }, Point {}]
      expect variants == [none, none, none]
    }
  }

  expect line.collision is none
  expect line.bounds == Rect { left: 0, top: -7, right: 104, bottom: 1 }
}
