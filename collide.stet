// Finds the parts of a line that collide.

import ./bitmap { overlap }
import ./font { Font }
import ./slot { Slot, same_parts }

// The indexes of two parts that collide, with the earlier one first.
pub data Collision { first: Int, second: Int }

// The rule for what collides:
// - A mark can't share a pixel with anything, and has to keep the font's clearance from other marks
//   and from the bodies of other clusters' letters. It may touch the headline, and unless it's
//   detached, its own cluster's letters.
// - The bodies of two clusters' letters can't share a pixel. Those of one cluster may, as a half
//   form is meant to run into the next letter.
internal inline fn collide(font: Font, a: Slot, b: Slot) -> Bool {
  if not a.area.meets(b.area) { return false }
  if a.is_mark {
    mark_collides(font, a, b)
  } else if b.is_mark {
    mark_collides(font, b, a)
  } else {
    a.cluster != b.cluster
      and overlap(font.shapes[a.shape].fence, font.shapes[b.shape].fence, b.x - a.x, b.y - a.y)
  }
}

fn mark_collides(font: Font, mark: Slot, other: Slot) -> Bool {
  own = font.shapes[mark.shape]
  theirs = font.shapes[other.shape]
  (x, y) = (other.x - mark.x, other.y - mark.y)
  if other.is_mark { return overlap(own.fence, theirs.ink, x, y) }

  keeps_away = own.is_detached or mark.cluster != other.cluster
  overlap(own.ink, theirs.ink, x, y) or (keeps_away and overlap(own.fence, theirs.fence, x, y))
}

// Returns the last part before `end` that collides with the given one.
internal inline fn last_collision(font: Font, slots: [Slot], part: Slot, end: Int) -> Int? {
  for index, other in reverse slots[..end] {
    if other.reach_right <= part.area.left { break }
    if collide(font, part, other) { return index }
  }

  none
}

// Returns a part that the one at `index` would collide with, if it were placed as `part` is.
internal fn find_blocker(
  font: Font,
  slots: [Slot],
  part: Slot,
  index: Int,
  except: Int? = none,
) -> Int? {
  var end = index
  while last_collision(font, slots, part, end) is some(earlier) {
    if earlier != except { return earlier }
    end = earlier
  }

  for later in index + 1..slots.size {
    if slots[later].reach_left >= part.area.right { break }
    if later != except and collide(font, part, slots[later]) { return later }
  }

  none
}

// Flags every part that collides with another, and returns whether there are any.
internal fn flag_collisions(font: Font, edit slots: [Slot]) -> Bool {
  claim same_parts(old slots, slots)

  var found = false
  for second in 1..slots.size {
    var end = second
    while last_collision(font, slots, slots[second], end) is some(first) {
      slots[first].collides = true
      slots[second].collides = true
      found = true
      end = first
    }
  }

  found
}
