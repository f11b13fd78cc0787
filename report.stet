// Hands each pair of parts that collide to a caller's closure, for a line or a row of a label.

must only panic explicitly

import ./attach { max_parts }
import ./collide { Collision, are_flagged, is_collision, last_collision }
import ./font { Font }
import ./slot { Slot, are_placed, can_search_left }

// `start` is the number that the caller knows the first slot's part by.
internal inline fn report_collisions<E>(
  font: Font,
  slots: [Slot],
  start: Int,
  visit: fn(Collision) fails E,
) fails E {
  proved require 0 <= start <= max_parts
  proved require are_placed(font, slots) and can_search_left(slots) and are_flagged(font, slots)
  claim before report(first, second, _) {
    is_collision(font, slots, first - start, second - start)
  } except [visit]

  claim before report(first, second, _) { not report(first, second) called } except [visit]
  claim if succeeds { are_reported(font, slots, start, slots.size) } except [visit]

  for second, slot in slots {
    invariant are_reported(font, slots, start, second)
    invariant every report(_, later, _) returned _ { later < start + second }
    invariant report never failed

    if not slot.collides { continue }
    var end = second
    while last_collision(font, slots, slot, end) is some(first) {
      decreases end
      invariant 0 <= end <= second and are_reported(font, slots, start, second)
      invariant every earlier in end..second {
        if is_collision(font, slots, earlier, second) {
          report(start + earlier, start + second) called
        }
      }

      invariant every report(earlier, later, _) returned _ {
        later < start + second or (later == start + second and earlier >= start + end)
      }

      invariant report never failed

      report(start + first, start + second, visit)
      end = first
    }
  }
}

// A claim can't name the calls of `visit`, so they all go through here.
internal inline fn report<E>(first: Int, second: Int, visit: fn(Collision) fails E) fails E {
  visit(Collision { first, second })
}

// Whether each collision among the slots before `end` has been reported.
internal spec fn are_reported(font: Font, slots: [Slot], start: Int, end: Int) -> Bool {
  every second in 0..end {
    every first in 0..second {
      if is_collision(font, slots, first, second) { report(start + first, start + second) called }
    }
  }
}
