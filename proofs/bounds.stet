// Lemmas that carry the bounds of each part over to the ink of them all.

part of bounds

proof fn tight_bounds_fit_the_ink(bounds: Rect?, font: Font, slots: [Slot]) {
  require encloses_tightly(bounds, font, slots)
  claim is_bounds_of_ink(bounds, font, slots)

  if bounds is some(outer) {
    prove every index, slot in slots {
      if has_any_ink(font, slot) { has_ink_on_its_edges(font, slots, slot) }
    } by {
      edges_have_ink(font, slots, index)
    }
  }
}

spec fn has_ink_on_its_edges(font: Font, slots: [Slot], slot: Slot) -> Bool {
  own = own_bounds(font, slot)
  (left, top) = (slot.x + own.left, slot.y + own.top)
  (right, bottom) = (slot.x + own.right, slot.y + own.bottom)
  (any y in top..bottom { is_inked(font, slots, left, y) })
    and (any y in top..bottom { is_inked(font, slots, right - 1, y) })
    and (any x in left..right { is_inked(font, slots, x, top) })
    and (any x in left..right { is_inked(font, slots, x, bottom - 1) })
}

proof fn edges_have_ink(font: Font, slots: [Slot], index: Int) {
  require 0 <= index < slots.size, has_any_ink(font, slots[index])
  claim has_ink_on_its_edges(font, slots, slots[index])

  slot = slots[index]
  ink = font.shapes[slot.shape].ink
  prove every y in ink.bounds.top..ink.bounds.bottom {
    every x in ink.bounds.left..ink.bounds.right {
      if ink.is_inked(x, y) { is_inked(font, slots, slot.x + x, slot.y + y) }
    }
  }
}
