// Fonts whose collisions form chains. The long ones run out of time if each link takes a pass over
// the whole line.

import stackedmarks { Field, Label, Line, Point, Rect }
import ../support/chains { all_chains, line_of_pairs, stack_of_pairs }

test "a chain of pairs is followed to its end, and each link moves in the same way" {
  (font, parts) = line_of_pairs().repeated(20)
  var line = Line.new(font, parts.size)
  line.lay_out(parts)
  for cluster in 0..20 {
    marks = List.filled_by(3, mark => line.placement(4 * cluster + 1 + mark))
    (nudges, variants) = (marks.map(mark => mark.nudge), marks.map(mark => mark.variant))
    if cluster < 19 {
      expect nudges == [Point {}, Point { x: -2 }, Point { y: -1 }] and variants == [none, none, 0]
    } else {
      expect nudges == [Point { x: -1 }, Point { x: -1, y: -1 }, Point {}]
      expect variants == [none, none, none]
    }
  }

  expect line.collision is none
  expect line.bounds == Rect { left: 0, top: -7, right: 104, bottom: 1 }
}

test "each kind of chain is cleared, whatever the line held before" {
  chain = all_chains()[each(0..5)]
  (font, parts) = chain.repeated(30)
  var fresh = Line.new(font, parts.size), reused = Line.new(font, 2 * parts.size)
  reused.lay_out(chain.repeated(25, pile: 20).1)
  fresh.lay_out(parts)
  reused.lay_out(parts)
  expect fresh.collision is none
  for part in 0..parts.size { expect reused.placement(part) == fresh.placement(part) }
}

test "a long line in which each pair makes room for the next pair's partner is resolved in time" {
  set_time_limit(60s)
  (font, parts) = line_of_pairs().repeated(each(1600, 6400))
  var line = Line.new(font, parts.size), label = Label.new(font, parts.size)
  line.lay_out(parts)
  label.lay_out(parts, Field { width: 40_000, pitch: 12 })
  expect line.collision is none and label.collision is none
}

test "a tall stack in which each pair makes room for the next is resolved in time" {
  set_time_limit(60s)
  (font, parts) = stack_of_pairs().repeated(each(640, 2560) / 4)
  var line = Line.new(font, parts.size)
  line.lay_out(parts)
  expect line.collision is none
}
