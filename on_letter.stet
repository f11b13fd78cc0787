// The rule that keeps a moved mark on its own letter. Claims check it against `is_on_letter`, in
// choices.stet, which is worded separately so that one slip can't change both.

must only panic explicitly

import ./font { Font }
import ./slot { Slot, is_placed }

// A mark would seem to belong to a neighbor if its origin, the middle of its ink, or all of its ink
// were moved out of its letter's columns. If the font put one of those outside them, it can only
// come closer.
internal inline fn stays_on_letter(font: Font, usual: Slot, moved: Slot, letter: Slot) -> Bool {
  proved require is_placed(font, usual) and is_placed(font, moved) and is_placed(font, letter)
  claim never panics

  (first, last) = (letter.x, letter.x + font.advance(letter.piece) - 1)
  (was_left, was_right) = ink_columns(font, usual)
  (left, right) = ink_columns(font, moved)

  // These are doubled, since a middle may be between two columns. It may be on the letter's edge.
  (was_middle, middle) = (was_left + was_right, left + right)
  min(usual.x, first) <= moved.x <= max(usual.x, last)
    and min(was_middle, 2 * first - 1) <= middle <= max(was_middle, 2 * last + 1)
    and left <= max(was_left, last)
    and right >= min(was_right, first)
}

// Returns the first and last columns in which a part has ink.
inline fn ink_columns(font: Font, slot: Slot) -> (Int, Int) {
  bounds = font.shapes[slot.shape].ink.bounds
  (slot.x + bounds.left, slot.x + bounds.right - 1)
}
