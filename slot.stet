// What's known about each part of a line.

import ./geometry { Rect, nowhere }

internal data Slot {
  piece: Int = 0,
  is_mark: Bool = false,

  // The indexes of its cluster's first part, and of the letter that it's on or is.
  cluster: Int = 0,
  letter: Int = 0,

  // Which of a mark's choices it has. The default is 0.
  choice: Int = 0,

  // The shape that's drawn, where its origin goes, and its area there.
  shape: Int = 0,
  x: Int = 0,
  y: Int = 0,
  area: Rect = nowhere,

  // No area of this part or an earlier one goes further right, so a search to the left stops here.
  reach_right: Int = 0,

  // The same for a search to the right. It's only worked out for a line that has a collision.
  reach_left: Int = 0,

  collides: Bool = false,
}

// Whether a change left every part with its piece and its letter.
internal spec fn same_parts(before: [Slot], after: [Slot]) -> Bool {
  after.size == before.size and every index, slot in after {
    slot.piece == before[index].piece and slot.letter == before[index].letter
  }
}
