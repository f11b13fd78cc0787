// What the reader of a line can count on seeing. These are worded from the reader's side, and not
// from the rules that bring them about. Only claims use them.

part proofs/promises

import ./attach { Part, are_at_home, letter_role }
import ./choices { advance_of, are_resolved, is_on_letter }
import ./collide { are_flagged }
import ./font { Font }
import ./geometry { Rect }
import ./pixels { Pixel, Spot, clash }
import ./screen { Screen }
import ./slot { Slot, are_placed, is_clear, is_placed, same_parts }

// Whether any part has ink at a position.
internal spec fn is_inked(font: Font, slots: [Slot], x: Int, y: Int) -> Bool {
  any slot in slots { slot.spot().has_ink(font, x, y) }
}

// Whether all of the ink is inside `bounds`, and some of it is against each edge.
internal spec fn is_bounds_of_ink(bounds: Rect?, font: Font, slots: [Slot]) -> Bool {
  opaque
  outer = bounds else return every p: Pixel { not is_inked(font, slots, p.x, p.y) }
  (every p: Pixel {
    if is_inked(font, slots, p.x, p.y) {
      outer.left <= p.x < outer.right and outer.top <= p.y < outer.bottom
    }
  })
    and (any y in outer.top..outer.bottom { is_inked(font, slots, outer.left, y) })
    and (any y in outer.top..outer.bottom { is_inked(font, slots, outer.right - 1, y) })
    and (any x in outer.left..outer.right { is_inked(font, slots, x, outer.top) })
    and (any x in outer.left..outer.right { is_inked(font, slots, x, outer.bottom - 1) })
}

// Whether each pixel of a buffer shows ink just if it did before, or a part has ink there.
internal spec fn adds_ink(
  font: Font,
  slots: [Slot],
  screen: Screen,
  before: [u8],
  after: [u8],
  x: Int,
  y: Int,
) -> Bool {
  opaque
  after.size == before.size and every at in 0..after.size {
    every bit in 0..8 {
      screen.shows_ink(after[at], bit)
        == (screen.shows_ink(before[at], bit)
          or is_inked(font, slots, screen.column_of(at, bit) - x, screen.row_of(at) - y))
    }
  }
}

// Whether no mark has been moved so that all of its ink is to one side of its letter, unless it was
// at least that far to that side by default.
internal spec fn marks_stay_over_letters(font: Font, slots: [Slot]) -> Bool {
  opaque
  every slot in slots {
    if slot.is_mark {
      slots.get(slot.letter) is some(letter) and stays_over(font, slot, letter)
    }
  }
}

spec fn stays_over(font: Font, mark: Slot, letter: Slot) -> Bool {
  (left, right) = (letter.home_x, letter.home_x + advance_of(font, letter.piece))
  (usual, moved) = (mark.spot_with(font, 0), mark.spot())
  (any p: Pixel {
    moved.has_ink(font, p.x, p.y) and (p.x < right or is_left_of_all(font, p, usual))
  })
    and any p: Pixel {
      moved.has_ink(font, p.x, p.y) and (p.x >= left or is_right_of_all(font, p, usual))
    }
}

spec fn is_left_of_all(font: Font, p: Pixel, spot: Spot) -> Bool {
  every q: Pixel {
    if spot.has_ink(font, q.x, q.y) { p.x <= q.x }
  }
}

spec fn is_right_of_all(font: Font, p: Pixel, spot: Spot) -> Bool {
  every q: Pixel {
    if spot.has_ink(font, q.x, q.y) { p.x >= q.x }
  }
}

// Whether a part is in its default place if that's clear now, or was before anything had moved.
internal spec fn clear_defaults_are_kept(font: Font, slots: [Slot]) -> Bool {
  opaque
  every index, slot in slots {
    usual = slot.spot_with(font, 0)
    if is_clear(font, slots, usual, index) or was_clear(font, slots, usual, index) {
      slot.spot() == usual
    }
  }
}

spec fn was_clear(font: Font, slots: [Slot], spot: Spot, index: Int) -> Bool {
  every other, slot in slots {
    other == index or not clash(font, spot, slot.spot_with(font, 0))
  }
}

// Whether the headline has ink all the way across each letter that has one, but for its opening,
// and all the way back to the letter before it, if that has one too.
internal spec fn is_headline_unbroken(font: Font, slots: [Slot]) -> Bool {
  opaque
  every index in 0..slots.size { has_its_headline(font, slots, index) }
}

spec fn has_its_headline(font: Font, slots: [Slot], index: Int) -> Bool {
  slot = slots.get(index) else return false
  role = letter_role(font, slot) else return true
  if role.headline is :absent { return true }

  every y in 0..Int(font.style.headline_thickness) {
    every x in headline_start(font, slots, index)..slot.x + role.advance {
      is_inked(font, slots, x, y) or (role.headline is :open(from, to) and from <= x - slot.x < to)
    }
  }
}

spec fn headline_start(font: Font, slots: [Slot], index: Int) -> Int {
  require 0 <= index < slots.size

  if slots.get(index - 1) is some(previous)
      and slots.get(previous.letter) is some(letter)
      and letter_role(font, letter) is some(role)
      and role.headline is not :absent {
    letter.x + role.advance
  } else {
    slots[index].x
  }
}

// Whether no mark has ink in the opening of a letter's headline, or right across it, unless it's
// flagged as colliding.
internal spec fn openings_stay_open(font: Font, slots: [Slot]) -> Bool {
  opaque
  every mark in slots {
    every letter in slots {
      if mark.is_mark and not mark.collides { keeps_out_of_opening(font, mark, letter) }
    }
  }
}

spec fn keeps_out_of_opening(font: Font, mark: Slot, letter: Slot) -> Bool {
  role = letter_role(font, letter) else return true
  :open(from, to) = role.headline else return true
  (left, right, bottom) = (letter.x + from, letter.x + to, Int(font.style.headline_thickness))
  (every p: Pixel {
    if left <= p.x < right and 0 <= p.y < bottom { not mark.spot().has_ink(font, p.x, p.y) }
  })
    and (any x in left..right { not mark.spot().has_ink(font, x, -1) })
    and (any x in left..right { not mark.spot().has_ink(font, x, bottom) })
}
