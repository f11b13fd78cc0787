// Finds the parts of a line that collide.

part proofs/collide

must only panic explicitly

import ./bitmap { Mask, is_spread, overlap, share_a_pixel, spans }
import ./font { Font, Headline, Style, is_along_headline, is_body }
import ./pixels { Pixel, Spot, clash, clash_at, is_valid }
import ./slot { Slot, are_placed, can_search_left, can_search_right, is_clear, is_placed }

// The indexes of two parts that collide, with the earlier one first.
pub data Collision { first: Int, second: Int }

// The rule for what collides, where a letter's body is all of its ink that isn't headline:
// - A mark can't share a pixel with anything, or be in the opening of a letter's headline, or span
//   that opening in a row next to the headline. It has to keep the font's clearance from other
//   marks and from the bodies of other clusters' letters. It may touch the headline, and unless
//   it's detached, its own cluster's letters.
// - The bodies of two clusters' letters can't share a pixel. Those of one cluster may, as a half
//   form is meant to run into the next letter.
internal inline fn collide(font: Font, a: Slot, b: Slot) -> Bool {
  proved require is_placed(font, a) and is_placed(font, b)
  claim result == clash(font, a.spot(), b.spot())
  claim never panics

  proof {
    if a.is_mark or not b.is_mark {
      masks_find_clashes(font, a.spot(), b.spot())
    } else {
      masks_find_clashes(font, b.spot(), a.spot())
    }
  }

  if not a.area.meets(b.area) { return false }
  if a.is_mark {
    mark_collides(font, a, b)
  } else if b.is_mark {
    mark_collides(font, b, a)
  } else {
    a.cluster != b.cluster
      and overlap(font.shapes[a.shape].fence, font.shapes[b.shape].fence, b.x - a.x, b.y - a.y)
  }
}

fn mark_collides(font: Font, mark: Slot, other: Slot) -> Bool {
  own = font.shapes[mark.shape]
  theirs = font.shapes[other.shape]
  (x, y) = (other.x - mark.x, other.y - mark.y)
  if other.is_mark { return overlap(own.fence, theirs.ink, x, y) }

  keeps_away = own.is_detached or mark.cluster != other.cluster
  overlap(own.ink, theirs.ink, x, y)
    or overlap(own.ink, theirs.opening, x, y)
    or (keeps_away and overlap(own.fence, theirs.fence, x, y))
    or (theirs.headline is :open(from, to)
      and (spans(own.ink, x + from, x + to, y - 1)
        or spans(own.ink, x + from, x + to, y + font.style.headline_thickness)))
}

// Returns the last part before `end` that collides with the given one.
internal inline fn last_collision(font: Font, slots: [Slot], part: Slot, end: Int) -> Int? {
  proved require 0 <= end <= slots.size and is_placed(font, part)
  proved require are_placed(font, slots) and can_search_left(slots)
  claim never panics
  claim if result is some(found) {
    0 <= found < end and clash(font, part.spot(), slots[found].spot())
  }

  claim every index in (result else -1) + 1..end {
    not clash(font, part.spot(), slots[index].spot())
  }

  for index, other in reverse slots[..end] {
    if other.reach_right <= part.area.left { break }
    if collide(font, part, other) { return index }
  }

  none
}

// Returns a part that the one at `index` would collide with, if it were placed as `part` is.
internal fn find_blocker(
  font: Font,
  slots: [Slot],
  part: Slot,
  index: Int,
  except: Int? = none,
) -> Int? {
  proved require 0 <= index < slots.size and is_placed(font, part)
  proved require are_placed(font, slots) and can_search_left(slots) and can_search_right(slots)
  claim never panics
  claim terminates
  claim if result is some(found) {
    0 <= found < slots.size
      and found != index
      and found != except
      and clash(font, part.spot(), slots[found].spot())
  } else {
    every other in 0..slots.size {
      other == index or other == except or not clash(font, part.spot(), slots[other].spot())
    }
  }

  var end = index
  while last_collision(font, slots, part, end) is some(earlier) {
    decreases end
    invariant 0 <= end <= index
    invariant every other in end..index {
      other == except or not clash(font, part.spot(), slots[other].spot())
    }

    if earlier != except { return earlier }
    end = earlier
  }

  for later in index + 1..slots.size {
    if slots[later].reach_left >= part.area.right { break }
    if later != except and collide(font, part, slots[later]) { return later }
  }

  none
}

// Flags every part that collides with another, and returns whether there are any.
internal fn flag_collisions(font: Font, edit slots: [Slot]) -> Bool {
  proved require are_placed(font, slots) and can_search_left(slots)
  proved require every slot in slots { not slot.collides }
  claim never panics
  claim terminates
  claim only_flags_differ(old slots, slots)
  claim are_flagged(font, slots)
  claim result == any slot in slots { slot.collides }

  var found = false
  for second in 1..slots.size {
    invariant only_flags_differ(old slots, slots)
    invariant every index, slot in slots {
      if slot.collides {
        not is_clear(font, old slots, (old slots)[index].spot(), index)
      }
    }

    invariant every later in 0..min(second, slots.size) {
      has_flags(font, old slots, slots, later, 0)
    }

    var end = second
    while last_collision(font, slots, slots[second], end) is some(first) {
      decreases end
      invariant 0 <= end <= second and only_flags_differ(old slots, slots)
      invariant every index, slot in slots {
        if slot.collides {
          not is_clear(font, old slots, (old slots)[index].spot(), index)
        }
      }

      invariant every later in 0..second { has_flags(font, old slots, slots, later, 0) }
      invariant has_flags(font, old slots, slots, second, end)

      slots[first].collides = true
      slots[second].collides = true
      found = true
      end = first
    }
  }

  found
}

// Whether the parts that are flagged are just those that collide.
internal spec fn are_flagged(font: Font, slots: [Slot]) -> Bool {
  every index, slot in slots {
    slot.collides == not is_clear(font, slots, slot.spot(), index)
  }
}

// Whether `found` is two parts that collide, or none if no two do.
internal spec fn reports(font: Font, slots: [Slot], found: Collision?) -> Bool {
  pair = found else return every index, slot in slots { is_clear(font, slots, slot.spot(), index) }
  is_collision(font, slots, pair.first, pair.second)
}

internal spec fn is_collision(font: Font, slots: [Slot], first: Int, second: Int) -> Bool {
  0 <= first < second < slots.size and clash(font, slots[first].spot(), slots[second].spot())
}

internal spec fn only_flags_differ(before: [Slot], after: [Slot]) -> Bool {
  after.size == before.size
    and every index, slot in after { slot == Slot { ..before[index], collides: slot.collides } }
}
