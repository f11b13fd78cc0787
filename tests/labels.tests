// What a caller gets back from a label.

import stackedmarks { Collision, Placement, Rect }
import ./helpers { label_collisions }
import ./tiny { wrapped }

test "a placement has the field's positions, and the label's numbers for parts" {
  expect wrapped("T+wide _ T+wide", 13).placement(4).variant == 0

  label = wrapped("T+wide _ T+wide", 12)
  (letter, y) = each((0, 0), (3, 6))
  body = Rect { left: 1, top: y, right: 6, bottom: y + 3 }
  mark = Rect { left: 0, top: y - 1, right: 7, bottom: y }
  expect label.placement(letter) == Placement { letter, bounds: body, collides: false }
  expect label.placement(letter + 1) == Placement { letter, bounds: mark, collides: false }
  expect label.placement(2) == Placement { letter: 2, bounds: none, collides: false }
}

test "collisions are numbered through the whole label, and cause no break" {
  label = wrapped("T _ T+up+up", 5)
  expect label.row_count == 2 and label.collision == Collision { first: 3, second: 4 }
  expect label_collisions(label) == [(3, 4)]
  expect label.placement(3).collides and not label.placement(2).collides
  expect wrapped("T _ T+up+up", 12).row_count == 1
  expect label_collisions(wrapped("T+up+up _ T _ T+up+up _ T", 5)) == [(1, 2), (7, 8)]
  expect wrapped("T+down _ T+up", 5, pitch: 1).collision is none
}
