// A line is laid out again and again, and nothing of an earlier layout may show in a later one.

import stackedmarks { Anchor, Font, Letter, Line, Mark, Screen }
import ../support/helpers { art, collisions, parts_of }
import ../support/stems { narrow_letter }

test "a collision is forgotten when the line is laid out again, or refused" {
  var font = Font.new()
  anchors: List<Anchor> = [Anchor { name: "top", x: 1, y: -1 }]
  a = font.add_letter(Letter { bitmap: art("... .#."), advance: 3, anchors })
  dot = font.add_mark(Mark { bitmap: art("#"), attaches_to: "top" })
  var line = Line.new(Frozen.of(font), 5)
  line.lay_out(parts_of([[a], [a, dot, dot, dot]]))
  expect collisions(line) == [(2, 3), (2, 4), (3, 4)]

  // The last two are refused, one before any slot is written and one after.
  next = parts_of(each([[a, dot]], [[a], [a, dot]], [], [[a, a, a, a, a, a]], [[a], [dot]]))
  line.lay_out(next) catch _ {}
  expect line.collision is none and collisions(line) == []
  var pixels = [u8(0); 3]
  expect line.draw(Screen.new(8, 3), edit pixels, 0, 1) succeeds
}

test "a line that's refused leaves nothing of the one before" {
  var font = Font.new()
  a = font.add_letter(narrow_letter())
  var line = Line.new(Frozen.of(font), 2)
  line.lay_out(parts_of([[a], [a]]))
  expect line.lay_out(parts_of([[a], [a], [a]])) fails :no_room(3)
  expect line.size == 0 and line.bounds is none and not line.has_ink(0, 0)

  later = font.add_letter(narrow_letter())
  expect line.lay_out(parts_of([[a], [later]])) fails :unknown_piece(1)
}
