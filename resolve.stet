// Moves marks that collide to a variant or a nudge that's clear.
//
// A mark only ever moves to a place that's clear of every other part as it stands. So a part that's
// clear stays clear, and a mark that still collides is in its default place.

import ./collide { Collision, find_blocker }
import ./font { Font }
import ./slot { Slot }

// Resolves what it can of the flagged collisions, and returns one that's left.
internal fn resolve(font: Font, edit slots: [Slot]) -> Collision? {
  widen_reach(font, edit slots)
  settle(font, edit slots)
  recheck_flags(font, edit slots)
}

// Makes each part's reach cover everywhere that the flagged marks could go.
fn widen_reach(font: Font, edit slots: [Slot]) {
  var right = Int.min_value()
  for edit slot in slots {
    right = max(right, possible_columns(font, slot).1)
    slot.reach_right = right
  }

  var left = Int.max_value()
  for edit slot in reverse slots {
    left = min(left, possible_columns(font, slot).0)
    slot.reach_left = left
  }
}

fn possible_columns(font: Font, slot: Slot) -> (Int, Int) {
  if slot.collides and font.pieces[slot.piece].role is :mark(role) {
    (slot.x + role.reach.left, slot.x + role.reach.right)
  } else {
    (slot.area.left, slot.area.right)
  }
}

// Improves the last mark that can be improved, until none can. Starting from the end means that of
// two marks that collide, the earlier keeps its place if it can. This ends, because a mark stops
// colliding at most once, and after that only moves to choices that it prefers.
fn settle(font: Font, edit slots: [Slot]) {
  var end = slots.size
  while end > 0 {
    end -= 1
    vacated_right = slots[end].area.right
    if not improve(font, edit slots, end) { continue }

    // A later mark may prefer the space that this one has left.
    while end < slots.size and slots[end].reach_left < vacated_right { end += 1 }
  }
}

// Gives a mark the first of its choices that's clear, and returns whether it moved.
fn improve(font: Font, edit slots: [Slot], index: Int) -> Bool {
  slot = slots[index]
  if not slot.collides and slot.choice == 0 { return false }

  choices = font.choices(slot.piece)
  for choice in 0..if slot.collides { choices.size } else { slot.choice } {
    moved = with_choice(font, slots, index, choice) else continue
    if find_blocker(font, slots, moved, index) is none {
      slots[index] = moved
      return choice != slot.choice
    }
  }

  false
}

// Returns a mark as it would be with one of its choices, or none if that takes it off its letter.
inline fn with_choice(font: Font, slots: [Slot], index: Int, number: Int) -> Slot? {
  slot = slots[index]
  choices = font.choices(slot.piece)
  (choice, current) = (choices[number], choices[slot.choice])
  (anchor_x, anchor_y) = (slot.x - current.x, slot.y - current.y)
  letter = slots[slot.letter]
  if not stays_on_letter(anchor_x - letter.x, choice.x, font.advance(letter.piece)) { return none }

  (x, y) = (anchor_x + choice.x, anchor_y + choice.y)
  area = font.shapes[choice.shape].area.moved(x, y)
  Slot { ..slot, choice: number, shape: choice.shape, x, y, area, collides: false }
}

// A nudge can't take a mark's origin out of its letter's columns, where it would seem to belong to
// a neighbor. If the font put the anchor outside them, the mark can only come closer.
fn stays_on_letter(anchor: Int, nudge: Int, advance: Int) -> Bool {
  min(anchor, 0) <= anchor + nudge <= max(anchor, advance - 1)
}

// Clears the flags of parts whose collisions have gone, and returns the first that's left.
fn recheck_flags(font: Font, edit slots: [Slot]) -> Collision? {
  var found: Collision? = none
  for index in 0..slots.size {
    if not slots[index].collides { continue }
    if find_blocker(font, slots, slots[index], index) is some(other) {
      if found is none { found = Collision { first: index, second: other } }
    } else {
      slots[index].collides = false
    }
  }

  found
}
