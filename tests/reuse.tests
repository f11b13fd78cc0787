// A line is laid out again and again, and nothing of an earlier layout may show in a later one.

import stackedmarks { Anchor, Font, Letter, Line, Mark, Screen }
import ./helpers { art, collisions, parts_of, picture }
import ./samples { random_sample, real_parts }

test "a collision is forgotten when the line is laid out again, or refused" {
  var font = Font.new()
  anchors: List<Anchor> = [Anchor { name: "top", x: 1, y: -1 }]
  a = font.add_letter(Letter { bitmap: art("... .#."), advance: 3, anchors })
  dot = font.add_mark(Mark { bitmap: art("#"), attaches_to: "top" })
  var line = Line.new(Frozen.of(font), 5)
  line.lay_out(parts_of([[a], [a, dot, dot, dot]]))
  expect collisions(line) == [(2, 3), (2, 4), (3, 4)]

  // The last two are refused, one before any slot is written and one after.
  next = parts_of(each([[a, dot]], [[a], [a, dot]], [], [[a, a, a, a, a, a]], [[a], [dot]]))
  line.lay_out(next) catch _ {}
  expect line.collision is none and collisions(line) == []
  var pixels = [u8(0); 3]
  expect line.draw(Screen.new(8, 3), edit pixels, 0, 1) succeeds
}

test "a line that has been used before is just like a new one" (seed: Int, cuts: [(u8, u8); 6]) {
  (font, parts) = real_parts(random_sample(seed))
  frozen = Frozen.of(font)
  var used = Line.new(frozen, parts.size)
  used.lay_out(parts)
  for (start, size) in cuts {
    // A cut that starts at a mark is refused.
    some_parts = parts[Int(start) % (parts.size + 1)..].first_items(size)
    var fresh = Line.new(frozen, parts.size)
    used.lay_out(some_parts) catch _ {}
    fresh.lay_out(some_parts) catch _ {}

    expect used.size == fresh.size and used.bounds == fresh.bounds
    expect used.collision == fresh.collision and collisions(used) == collisions(fresh)
    expect picture(used) == picture(fresh) and drawn(used) == drawn(fresh)
    for part in 0..fresh.size { expect used.placement(part) == fresh.placement(part) }
  }
}

fn drawn(line: Line) -> List<u8> {
  screen = Screen.new(128, 64)
  var pixels = List.filled(screen.byte_count(), u8(0))
  line.draw_despite_collisions(screen, edit pixels, 32, 32)
  pixels
}
