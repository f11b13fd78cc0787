// Tells a caller where a part of a line or a label went.

must only panic explicitly

import ./bounds { encloses_tightly, measure }
import ./font { Font }
import ./geometry { Point, Rect }
import ./promises { is_bounds_of_ink }
import ./slot { Slot, is_placed }

pub data Placement {
  // The index of the letter that a mark is on. A letter has its own index.
  letter: Int,

  // Which of a mark's variants is drawn, or none for its usual bitmap, and how far it was nudged.
  variant: Int? = none,
  nudge: Point = Point {},

  // The bounds of the part's ink, or none if it has none.
  bounds: Rect?,

  collides: Bool,
}

internal inline fn placement_of(font: Font, slots: [Slot], part: Int) -> Placement {
  proved require 0 <= part < slots.size and is_placed(font, slots[part])
  claim never panics
  claim result.letter == slots[part].letter and result.collides == slots[part].collides
  claim is_bounds_of_ink(result.bounds, font, slots[part..=part])
  claim encloses_tightly(result.bounds, font, slots[part..=part])
  claim names_choice(result, font, slots[part])

  slot = slots[part]
  bounds = measure(font, slots[part..=part])
  var placement = Placement { letter: slot.letter, bounds, collides: slot.collides }
  if slot.is_mark {
    choice = font.choices(slot.piece)[slot.choice]
    placement.nudge = Point { x: i16(choice.x), y: i16(choice.y) }
    first_variant = font.pieces[slot.piece].first_shape + 1
    if slot.shape >= first_variant { placement.variant = slot.shape - first_variant }
  }

  placement
}

// Whether a placement has the nudge and the variant that a part was given.
internal spec fn names_choice(placement: Placement, font: Font, slot: Slot) -> Bool {
  piece = font.pieces.get(slot.piece) else return false
  form = slot.shape - piece.first_shape
  placement.nudge.x == slot.x - slot.home_x
    and placement.nudge.y == slot.y - slot.home_y
    and if placement.variant is some(variant) {
      slot.is_mark and variant >= 0 and form == variant + 1
    } else {
      not slot.is_mark or form == 0
    }
}
