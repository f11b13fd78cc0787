// Lemmas about the parts that have been placed so far.

part of attach

// Only the last letter and its marks have to be searched for an anchor.
proof fn hosts_are_in_the_stack(font: Font, parts: [Part], slots: [Slot], letter: Int, index: Int) {
  require 0 <= index < parts.size, slots.size == parts.size
  require every done in 0..index { slots[done].piece == parts[done].piece.index }
  require index == 0 or is_attached(font, parts, index - 1, slots[index - 1].piece, letter)

  spec piece = parts[index].piece.index
  spec continues = index > 0 and parts[index].cluster == parts[index - 1].cluster
  claim is_well_formed(font, parts, index)
    == (font.pieces.get(piece) is some(found) and match found.role {
      :letter(_) => true
      :mark(role) => continues
        and any slot in slots[letter..index] { offers(font, slot.piece, role.anchor) }
    })

  claim if is_letter(font, parts[index]) { is_attached(font, parts, index, piece, index) }
  claim if continues and not is_letter(font, parts[index]) {
    is_attached(font, parts, index, piece, letter)
  }
}

internal proof fn homes_stay(font: Font, parts: [Part], before: [Slot], after: [Slot]) {
  require are_at_home(font, parts, before), are_placed(font, before), same_parts(before, after)
  claim are_at_home(font, parts, after)

  prove every index in 0..after.size { is_at_home(font, parts, after, index) }
}
