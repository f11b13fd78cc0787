// Measures the ink of some parts.

part proofs/bounds

must only panic explicitly

import ./font { Font }
import ./geometry { Rect, nowhere }
import ./promises { is_bounds_of_ink, is_inked }
import ./slot { Slot, is_placed }

internal fn measure(font: Font, slots: [Slot]) -> Rect? {
  proved require every slot in slots { is_placed(font, slot) }
  claim never panics
  claim encloses_tightly(result, font, slots)
  claim is_bounds_of_ink(result, font, slots) by { tight_bounds_fit_the_ink(result, font, slots) }

  var bounds = nowhere
  for slot in slots {
    bounds = bounds.union(font.shapes[slot.shape].ink.bounds.moved(slot.x, slot.y))
  }

  if bounds.is_empty() { none } else { bounds }
}

// Whether `bounds` has each part's bitmap inside it, and one of them against each of its edges.
internal spec fn encloses_tightly(bounds: Rect?, font: Font, slots: [Slot]) -> Bool {
  outer = bounds else return every slot in slots { not has_any_ink(font, slot) }
  (every slot in slots {
    if has_any_ink(font, slot) {
      outer.left <= slot.x + own_bounds(font, slot).left
        and outer.top <= slot.y + own_bounds(font, slot).top
        and outer.right >= slot.x + own_bounds(font, slot).right
        and outer.bottom >= slot.y + own_bounds(font, slot).bottom
    }
  })
    and (any slot in slots {
      has_any_ink(font, slot) and outer.left == slot.x + own_bounds(font, slot).left
    })
    and (any slot in slots {
      has_any_ink(font, slot) and outer.top == slot.y + own_bounds(font, slot).top
    })
    and (any slot in slots {
      has_any_ink(font, slot) and outer.right == slot.x + own_bounds(font, slot).right
    })
    and (any slot in slots {
      has_any_ink(font, slot) and outer.bottom == slot.y + own_bounds(font, slot).bottom
    })
}

internal spec fn own_bounds(font: Font, slot: Slot) -> Rect {
  font.shapes.get(slot.shape)?.ink.bounds else nowhere
}

internal spec fn has_any_ink(font: Font, slot: Slot) -> Bool {
  bounds = own_bounds(font, slot)
  bounds.left < bounds.right and bounds.top < bounds.bottom
}
