// Why the rules that a layout follows keep each promise.

part of promises

internal proof fn resolved_marks_stay(font: Font, slots: [Slot]) {
  require are_placed(font, slots), are_resolved(font, slots)
  claim marks_stay_over_letters(font, slots)

  prove every slot in slots {
    if slot.is_mark { stays_over(font, slot, slots[slot.letter]) }
  } by {
    one_mark_stays(font, slot, slots[slot.letter])
  }
}

proof fn one_mark_stays(font: Font, mark: Slot, letter: Slot) {
  require is_placed(font, mark), mark.is_mark

  spec anchor = mark.home_x - letter.home_x

  require mark.choice == 0 or is_on_letter(font, mark.piece, mark.choice, letter.piece, anchor)

  claim stays_over(font, mark, letter)

  ink = font.shapes[mark.shape].ink
  prove every y in ink.bounds.top..ink.bounds.bottom {
    if ink.is_inked(ink.bounds.left, y) {
      has_ink_in_column(font, mark.spot(), mark.x + ink.bounds.left)
    }
  } by {
    ink_in_column(font, mark.spot(), Pixel { x: mark.x + ink.bounds.left, y: mark.y + y })
  }

  prove every y in ink.bounds.top..ink.bounds.bottom {
    if ink.is_inked(ink.bounds.right - 1, y) {
      has_ink_in_column(font, mark.spot(), mark.x + ink.bounds.right - 1)
    }
  } by {
    ink_in_column(font, mark.spot(), Pixel { x: mark.x + ink.bounds.right - 1, y: mark.y + y })
  }
}

spec fn has_ink_in_column(font: Font, spot: Spot, x: Int) -> Bool {
  any p: Pixel { p.x == x and spot.has_ink(font, p.x, p.y) }
}

proof fn ink_in_column(font: Font, spot: Spot, p: Pixel) {
  require spot.has_ink(font, p.x, p.y)
  claim has_ink_in_column(font, spot, p.x)
}

internal proof fn resolving_keeps_defaults(font: Font, before: [Slot], after: [Slot]) {
  require are_placed(font, before),
    are_flagged(font, before),
    every slot in before { slot.choice == 0 }
  require same_parts(before, after), are_placed(font, after), are_resolved(font, after)
  require every index, slot in after { before[index].collides or slot.choice == 0 }
  claim clear_defaults_are_kept(font, after)

  prove every index, slot in after { slot.spot_with(font, 0) == before[index].spot() }
}

internal proof fn headlines_join(font: Font, parts: [Part], slots: [Slot]) {
  require are_placed(font, slots), are_at_home(font, parts, slots)
  claim is_headline_unbroken(font, slots)
}

internal proof fn marks_keep_out(font: Font, parts: [Part], slots: [Slot]) {
  require are_placed(font, slots), are_at_home(font, parts, slots), are_flagged(font, slots)
  claim openings_stay_open(font, slots)

  prove every mark in 0..slots.size {
    every letter in 0..slots.size {
      if slots[mark].is_mark and not slots[mark].collides {
        keeps_out_of_opening(font, slots[mark], slots[letter])
      }
    }
  } by {
    one_mark_keeps_out(font, parts, slots, mark, letter)
  }
}

proof fn one_mark_keeps_out(font: Font, parts: [Part], slots: [Slot], mark: Int, letter: Int) {
  require 0 <= mark < slots.size, 0 <= letter < slots.size
  require are_placed(font, slots), are_at_home(font, parts, slots)
  require slots[mark].is_mark, is_clear(font, slots, slots[mark].spot(), mark)
  claim keeps_out_of_opening(font, slots[mark], slots[letter])

  (own, theirs) = (slots[mark].spot(), slots[letter].spot())
  prove every p: Pixel {
    if own.has_ink(font, p.x, p.y) and theirs.is_open_at(font, p) { clash(font, own, theirs) }
  }
}
