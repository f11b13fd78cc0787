// Moves marks that collide to a variant or a nudge that's clear.
//
// A mark is only ever left in a new place that's clear of every other part as it stands. So a part
// that's clear stays clear, and a mark that still collides is in its default place.

import ./collide { Collision, find_blocker }
import ./font { Font }
import ./slot { Slot, same_parts }

// Resolves what it can of the flagged collisions, and returns one that's left.
internal fn resolve(font: Font, edit slots: [Slot]) -> Collision? {
  claim same_parts(old slots, slots)

  widen_reach(font, edit slots)

  // Each round leaves fewer marks colliding than the one before.
  loop {
    settle(font, edit slots)
    left = try recheck_flags(font, edit slots)
    if not move_pairs(font, edit slots) and not narrow_together(font, edit slots) { return left }
  }
}

// Makes each part's reach cover everywhere that the flagged marks could go.
fn widen_reach(font: Font, edit slots: [Slot]) {
  var right = Int.min_value()
  for edit slot in slots {
    right = max(right, possible_columns(font, slot).1)
    slot.reach_right = right
  }

  var left = Int.max_value()
  for edit slot in reverse slots {
    left = min(left, possible_columns(font, slot).0)
    slot.reach_left = left
  }
}

fn possible_columns(font: Font, slot: Slot) -> (Int, Int) {
  if slot.collides and font.pieces[slot.piece].role is :mark(role) {
    (slot.home_x + role.reach.left, slot.home_x + role.reach.right)
  } else {
    (slot.area.left, slot.area.right)
  }
}

// Improves the last mark that can be improved, until none can. Starting from the end means that of
// two marks that collide, the earlier keeps its place if it can. This ends, because a mark stops
// colliding at most once, and after that only moves to choices that it prefers.
fn settle(font: Font, edit slots: [Slot]) {
  until_still(edit slots, (edit all, index) => improve(font, edit all, index))
}

// Offers each part to `try_move`, from last to first, until it has declined them all as they stand.
inline fn until_still(edit slots: [Slot], try_move: fn(edit [Slot], Int) -> Bool) {
  var end = slots.size
  while end > 0 {
    end -= 1
    old_right = slots[end].area.right
    if not try_move(edit slots, end) { continue }

    // Only the later parts that are within reach of the move need another look.
    right = max(old_right, slots[end].area.right)
    while end < slots.size and slots[end].reach_left < right { end += 1 }
  }
}

// Gives a mark the first of its choices that's clear, and returns whether it moved.
fn improve(font: Font, edit slots: [Slot], index: Int) -> Bool {
  slot = slots[index]
  if not slot.collides and slot.choice == 0 { return false }

  choices = font.choices(slot.piece)
  for choice in 0..if slot.collides { choices.size } else { slot.choice } {
    moved = with_choice(font, slots, index, choice) else continue
    if find_blocker(font, slots, moved, index) is none {
      slots[index] = moved
      return choice != slot.choice
    }
  }

  false
}

// Two marks may each have to give a little. Returns whether any pair was moved.
fn move_pairs(font: Font, edit slots: [Slot]) -> Bool {
  var has_moved = false
  for index in reverse 0..slots.size {
    if is_stuck(font, slots, index) and move_with_partner(font, edit slots, index) {
      has_moved = true
    }
  }

  has_moved
}

// Looks for a choice that only one stuck mark is in the way of, and that leaves that mark a way
// out.
fn move_with_partner(font: Font, edit slots: [Slot], index: Int) -> Bool {
  before = slots[index]
  for choice in 1..font.choices(before.piece).size {
    moved = with_choice(font, slots, index, choice) else continue
    partner = find_blocker(font, slots, moved, index) else continue
    if find_blocker(font, slots, moved, index, except: partner) is not none { continue }
    if not is_stuck(font, slots, partner) { continue }

    slots[index] = moved
    if improve(font, edit slots, partner) { return true }
    slots[index] = before
  }

  false
}

// A flag isn't enough, since what the mark collided with may have moved since it was set.
fn is_stuck(font: Font, slots: [Slot], index: Int) -> Bool {
  slot = slots[index]
  slot.is_mark and slot.collides and find_blocker(font, slots, slot, index) is not none
}

// A run of wide marks may only fit if all of them are narrow. This gives every flagged mark its
// last variant, and then puts back those that still collide. Returns whether any stayed narrow.
fn narrow_together(font: Font, edit slots: [Slot]) -> Bool {
  for index in 0..slots.size {
    if slots[index].collides and font.pieces[slots[index].piece].role is :mark(role) {
      narrow = with_choice(font, slots, index, role.last_variant) else continue
      slots[index] = Slot { ..narrow, collides: true }
    }
  }

  until_still(edit slots, (edit all, index) => {
    if all[index].choice == 0 or not is_stuck(font, all, index) { return false }
    all[index] = Slot { ..placed(font, all[index], 0), collides: true }
    true
  })

  slots.any(slot => slot.collides and slot.choice != 0)
}

// Returns a mark as it would be with one of its choices, or none if that takes it off its letter.
inline fn with_choice(font: Font, slots: [Slot], index: Int, number: Int) -> Slot? {
  slot = slots[index]
  letter = slots[slot.letter]
  (usual, moved) = (placed(font, slot, 0), placed(font, slot, number))
  (first, last) = (letter.x, letter.x + font.advance(letter.piece) - 1)
  if stays_on_letter(font, usual, moved, first, last) { moved } else { none }
}

inline fn placed(font: Font, slot: Slot, number: Int) -> Slot {
  choice = font.choices(slot.piece)[number]
  (x, y) = (slot.home_x + choice.x, slot.home_y + choice.y)
  area = font.shapes[choice.shape].area.moved(x, y)
  Slot { ..slot, choice: number, shape: choice.shape, x, y, area, collides: false }
}

// A mark would seem to belong to a neighbor if its origin, the middle of its ink, or all of its ink
// were moved out of its letter's columns, from `first` to `last`. If the font put one of those
// outside them, it can only come closer.
inline fn stays_on_letter(font: Font, usual: Slot, moved: Slot, first: Int, last: Int) -> Bool {
  (was_left, was_right) = ink_columns(font, usual)
  (left, right) = ink_columns(font, moved)

  // These are doubled, since a middle may be between two columns. It may be on the letter's edge.
  (was_middle, middle) = (was_left + was_right, left + right)
  min(usual.x, first) <= moved.x <= max(usual.x, last)
    and min(was_middle, 2 * first - 1) <= middle <= max(was_middle, 2 * last + 1)
    and left <= max(was_left, last)
    and right >= min(was_right, first)
}

// Returns the first and last columns in which a part has ink.
inline fn ink_columns(font: Font, slot: Slot) -> (Int, Int) {
  bounds = font.shapes[slot.shape].ink.bounds
  (slot.x + bounds.left, slot.x + bounds.right - 1)
}

// Clears the flags of parts whose collisions have gone, and returns the first that's left.
fn recheck_flags(font: Font, edit slots: [Slot]) -> Collision? {
  var found: Collision? = none
  for index in 0..slots.size {
    if not slots[index].collides { continue }
    if find_blocker(font, slots, slots[index], index) is some(other) {
      if found is none { found = Collision { first: index, second: other } }
    } else {
      slots[index].collides = false
    }
  }

  found
}
