// What's known about each part of a line.

import ./bitmap { farthest }
import ./font { Choice, Font, is_letter_shape, is_mark_shape }
import ./geometry { Rect, nowhere }
import ./pixels { Spot, clash }

internal data Slot {
  piece: Int = 0,
  is_mark: Bool = false,

  // The indexes of its cluster's first part, and of the letter that it's on or is.
  cluster: Int = 0,
  letter: Int = 0,

  // Where its origin goes by default: the pen for a letter, and the anchor for a mark. Storing
  // these would slow a layout down.
  home_x: ProofOnly<Int> = proof_only(0),
  home_y: ProofOnly<Int> = proof_only(0),

  // Which of a mark's choices it has. The default is 0.
  choice: Int = 0,

  // The shape that's drawn, where its origin goes, and its area there.
  shape: Int = 0,
  x: Int = 0,
  y: Int = 0,
  area: Rect = nowhere,

  // No area of this part or an earlier one goes further right, so a search to the left stops here.
  reach_right: Int = 0,

  // The same for a search to the right. It's only worked out for a line that has a collision.
  reach_left: Int = 0,

  collides: Bool = false,
}

// Nothing in a line is further than this from its start.
internal const line_limit = 1 << 59

internal spec fn Slot.spot(self) -> Spot {
  Spot { shape: @shape, x: @x, y: @y, cluster: @cluster, is_mark: @is_mark }
}

// A letter has no choices.
internal spec fn Slot.choices(self, font: Font) -> [Choice] {
  if font.pieces.get(@piece) is some(piece) and piece.role is :mark(role) {
    role.choices
  } else {
    []
  }
}

// Where a part would be with one of its choices. Choice 0 is its default.
internal spec fn Slot.spot_with(self, font: Font, number: Int) -> Spot {
  choice = @choices(font).get(number) else return @spot()
  Spot { ..@spot(), shape: choice.shape, x: @home_x + choice.x, y: @home_y + choice.y }
}

// Whether the part at `index` would collide with nothing, if it were at `spot`.
internal spec fn is_clear(font: Font, slots: [Slot], spot: Spot, index: Int) -> Bool {
  every other, slot in slots { other == index or not clash(font, spot, slot.spot()) }
}

// Whether a slot's shape, position and area are what its piece, its home and its choice call for.
internal spec fn is_placed(font: Font, slot: Slot) -> Bool {
  piece = font.pieces.get(slot.piece) else return false
  shape = font.shapes.get(slot.shape) else return false
  -farthest <= slot.home_x <= farthest
    and -farthest <= slot.home_y <= farthest
    and slot.area.left == shape.area.left + slot.x
    and slot.area.top == shape.area.top + slot.y
    and slot.area.right == shape.area.right + slot.x
    and slot.area.bottom == shape.area.bottom + slot.y
    and match piece.role {
      :letter(_) => {
        not slot.is_mark
          and is_letter_shape(shape, font.style)
          and slot.choice == 0
          and slot.x == slot.home_x
          and slot.y == 0
          and slot.home_y == 0
      }
      :mark(role) => {
        slot.is_mark
          and is_mark_shape(shape, font.style)
          and role.choices.get(slot.choice) is some(choice)
          and slot.shape == choice.shape
          and slot.x == slot.home_x + choice.x
          and slot.y == slot.home_y + choice.y
      }
    }
}

internal spec fn are_placed(font: Font, slots: [Slot]) -> Bool {
  every index, slot in slots {
    is_placed(font, slot) and 0 <= slot.letter <= index and not slots[slot.letter].is_mark
  }
}

// Whether a search to the left can stop where `reach_right` says.
internal spec fn can_search_left(slots: [Slot]) -> Bool {
  every later in 0..slots.size {
    every index in 0..later + 1 { slots[index].area.right <= slots[later].reach_right }
  }
}

internal spec fn can_search_right(slots: [Slot]) -> Bool {
  every index in 0..slots.size {
    every earlier in 0..index + 1 { slots[earlier].reach_left <= slots[index].area.left }
  }
}

// Whether a change left every part with its piece, its letter and its home, and moved no letter.
internal spec fn same_parts(before: [Slot], after: [Slot]) -> Bool {
  after.size == before.size and every index, slot in after { same_part(before[index], slot) }
}

internal spec fn same_part(before: Slot, after: Slot) -> Bool {
  after.piece == before.piece
    and after.is_mark == before.is_mark
    and after.cluster == before.cluster
    and after.letter == before.letter
    and after.home_x == before.home_x
    and after.home_y == before.home_y
    and (after.is_mark or after.shape == before.shape)
}
