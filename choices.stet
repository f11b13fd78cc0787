// Says which of its choices a mark may take, and which it has to. Only claims use this.

import ./font { Font }
import ./slot { Slot, is_clear }

// Whether every mark is on its letter, and has the first of its choices that's clear. One that has
// no such choice is in its default place.
internal spec fn are_resolved(font: Font, slots: [Slot]) -> Bool {
  every index, slot in slots {
    keeps_to_letter(font, slots, index)
      and has_best_choice(font, slots, index)
      and (slot.choice == 0 or not slot.collides)
  }
}

internal spec fn keeps_to_letter(font: Font, slots: [Slot], index: Int) -> Bool {
  slots.get(index) is some(slot) and (slot.choice == 0 or may_take(font, slots, index, slot.choice))
}

// Whether each choice that a mark passed over is off its letter or would collide. One that's
// flagged has passed over all of them.
internal spec fn has_best_choice(font: Font, slots: [Slot], index: Int) -> Bool {
  slot = slots.get(index) else return false
  passed_over = if slot.collides { slot.choices(font).size } else { slot.choice }
  every number in 0..passed_over {
    not may_take(font, slots, index, number)
      or not is_clear(font, slots, slot.spot_with(font, number), index)
  }
}

internal spec fn may_take(font: Font, slots: [Slot], index: Int, number: Int) -> Bool {
  slot = slots.get(index) else return false
  letter = slots.get(slot.letter) else return false
  is_on_letter(font, slot.piece, number, letter.piece, slot.home_x - letter.home_x)
}

// Whether a choice leaves a mark's origin, the middle of its ink and the nearest of its ink over
// its letter, or no further off than they are by default. `anchor` is measured from the letter's
// pen.
internal spec fn is_on_letter(
  font: Font,
  mark: Int,
  number: Int,
  letter: Int,
  anchor: Int,
) -> Bool {
  opaque
  piece = font.pieces.get(mark) else return false
  :mark(role) = piece.role else return false
  choice = role.choices.get(number) else return false
  usual = font.shapes.get(piece.first_shape)?.ink.bounds else return false
  moved = font.shapes.get(choice.shape)?.ink.bounds else return false
  advance = advance_of(font, letter)
  origin = anchor + choice.x
  (was_left, was_right) = (anchor + usual.left, anchor + usual.right)
  (left, right) = (origin + moved.left, origin + moved.right)
  is_no_further(anchor, origin, advance - 1)
    and is_no_further(was_left + was_right, left + right, 2 * advance)
    and (left < advance or left <= was_left)
    and (right > 0 or right >= was_right)
}

// Whether `now` is from 0 to `limit`, or between there and `was`.
spec fn is_no_further(was: Int, now: Int, limit: Int) -> Bool {
  (now >= 0 or now >= was) and (now <= limit or now <= was)
}

internal spec fn advance_of(font: Font, letter: Int) -> Int {
  if font.pieces.get(letter) is some(piece) and piece.role is :letter(role) {
    Int(role.advance)
  } else {
    0
  }
}
