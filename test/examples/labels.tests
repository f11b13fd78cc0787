// What a caller gets back from a label.

import stackedmarks { Collision, Placement, Rect, Screen }
import ../support/helpers { bits_of, label_collisions }
import ../support/tiny { wrapped }

test "a placement has the field's positions, and the label's numbers for parts" {
  expect wrapped("T+wide _ T+wide", 13).placement(4).variant == 0

  label = wrapped("T+wide _ T+wide", 12)
  (letter, y) = each((0, 0), (3, 6))
  body = Rect { left: 1, top: y, right: 6, bottom: y + 3 }
  mark = Rect { left: 0, top: y - 1, right: 7, bottom: y }
  expect label.placement(letter) == Placement { letter, bounds: body, collides: false }
  expect label.placement(letter + 1) == Placement { letter, bounds: mark, collides: false }
  expect label.placement(2) == Placement { letter: 2, bounds: none, collides: false }
}

test "collisions are numbered through the whole label, and cause no break" {
  label = wrapped("T _ T+up+up", 5)
  expect label.row_count == 2 and label.collision == Collision { first: 3, second: 4 }
  expect label_collisions(label) == [(3, 4)]
  expect label.placement(3).collides and not label.placement(2).collides
  expect wrapped("T _ T+up+up", 12).row_count == 1
  expect label_collisions(wrapped("T+up+up _ T _ T+up+up _ T", 5)) == [(1, 2), (7, 8)]
  expect wrapped("T+down _ T+up", 5, pitch: 1).collision is none
}

test "a label is drawn in one call, and the spaces that are in no row take no room" {
  label = wrapped(each("T T _ T T _ T T", "_ T T _ T T _ _ T T _"), 22)
  screen = Screen.new(22, 9)
  var pixels = [u8(0); 27]
  label.draw(screen, edit pixels, 0, 0)
  expect bits_of(screen, pixels).join("\n") == """
    ##########..##########..
    ..#....#......#....#....
    ..#....#......#....#....
    ........................
    ........................
    ........................
    ##########..............
    ..#....#................
    ..#....#................
    """
}

test "a refused draw draws no row" {
  label = wrapped("T _ T+up+up", 5)
  screen = Screen.new(5, 9)
  var pixels = [u8(1); 9]
  expect label.draw(screen, edit pixels, 0, 0) fails :collision(Collision { first: 3, second: 4 })
  expect label.draw_despite_collisions(Screen.new(5, 8), edit pixels, 0, 0) fails :does_not_fit(
    Rect { left: 0, top: 0, right: 5, bottom: 9 }
  )
  expect label.draw_despite_collisions(screen, edit pixels[..8], 0, 0) fails :too_few_bytes(9)
  off = each(-1, 1, Int.min_value(), Int.max_value())
  expect label.draw_despite_collisions(screen, edit pixels, off, 0) fails :does_not_fit(_)
  expect label.draw_despite_collisions(screen, edit pixels, 0, off) fails :does_not_fit(_)
  expect pixels == [1; 9]

  label.draw_despite_collisions(screen, edit pixels, 0, 0)
  expect pixels == [0xf9, 0x21, 0x21, 1, 0x21, 0x21, 0xf9, 0x21, 0x21]
}

test "only the ink has to be on the screen, and not the whole field" {
  var pixels = [u8(0); 3]
  wrapped("_ _", 99).draw(Screen.new(5, 3), edit pixels, Int.max_value(), -9)
  expect pixels == [0; 3]
  wrapped("T", 1 << 62, alignment: :right).draw(Screen.new(5, 3), edit pixels, 5 - (1 << 62), 0)
  expect pixels == [0xf8, 0x20, 0x20]
}
