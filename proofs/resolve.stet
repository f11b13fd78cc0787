// What stays true while marks are moved, and why each kind of move keeps it true.

part of resolve

// Whether the slots can be searched, and will still be after any mark that may move has moved.
spec fn is_workable(font: Font, slots: [Slot]) -> Bool {
  opaque
  are_placed(font, slots)
    and can_search_left(slots)
    and can_search_right(slots)
    and reach_is_in_order(slots)
    and (every slot in slots {
      covers_left(font, slot, may_move(slot)) and covers_right(font, slot, may_move(slot))
    })
    and every index in 0..slots.size { keeps_to_letter(font, slots, index) }
}

spec fn reach_is_in_order(slots: [Slot]) -> Bool {
  every later in 0..slots.size {
    every index in 0..later {
      slots[index].reach_left <= slots[later].reach_left
        and slots[index].reach_right <= slots[later].reach_right
    }
  }
}

spec fn covers_left(font: Font, slot: Slot, all_choices: Bool) -> Bool {
  slot.reach_left <= slot.area.left
    and if all_choices
        and font.pieces.get(slot.piece) is some(piece)
        and piece.role is :mark(role) {
          slot.reach_left <= slot.home_x + role.reach.left
        } else {
          true
        }
}

spec fn covers_right(font: Font, slot: Slot, all_choices: Bool) -> Bool {
  slot.reach_right >= slot.area.right
    and if all_choices
        and font.pieces.get(slot.piece) is some(piece)
        and piece.role is :mark(role) {
          slot.reach_right >= slot.home_x + role.reach.right
        } else {
          true
        }
}

// A part that's clear in its default place is never moved.
spec fn may_move(slot: Slot) -> Bool { slot.collides or slot.choice != 0 }

// A part that's flagged is waiting for a place, unless it's on trial in its last variant.
spec fn is_waiting(slot: Slot) -> Bool { slot.collides and slot.choice == 0 }

spec fn is_on_trial(slot: Slot) -> Bool { slot.collides and slot.choice != 0 }

spec fn only_waiting_collide(font: Font, slots: [Slot]) -> Bool {
  opaque
  every index, slot in slots {
    if slot.collides { slot.choice == 0 } else { is_clear(font, slots, slot.spot(), index) }
  }
}

spec fn are_settled(font: Font, slots: [Slot]) -> Bool {
  every index in 0..slots.size { has_best_choice(font, slots, index) }
}

// Whether each of a mark's choices before `end` is off its letter or would collide.
spec fn are_ruled_out(font: Font, slots: [Slot], index: Int, end: Int) -> Bool {
  slot = slots.get(index) else return false
  every number in 0..end {
    not may_take(font, slots, index, number)
      or not is_clear(font, slots, slot.spot_with(font, number), index)
  }
}

spec fn trials_are_clear(font: Font, slots: [Slot]) -> Bool {
  every index in 0..slots.size { is_clear_if_on_trial(font, slots, index) }
}

spec fn is_clear_if_on_trial(font: Font, slots: [Slot], index: Int) -> Bool {
  slot = slots.get(index) else return false
  not is_on_trial(slot) or is_clear(font, slots, slot.spot(), index)
}

spec fn only_due_are_on_trial(slots: [Slot], due: [Bool], first: Int, end: Int) -> Bool {
  every index, slot in slots {
    not is_on_trial(slot) or (first <= index and is_due(due, end, index))
  }
}

spec fn no_trial_is_new(before: [Slot], after: [Slot]) -> Bool {
  after.size == before.size
    and every index, slot in after { is_on_trial(before[index]) or not is_on_trial(slot) }
}

// Whether the marks before `end` that were on trial have lost their flags, and nothing else has
// changed.
spec fn are_trials_over(before: [Slot], after: [Slot], end: Int) -> Bool {
  only_flags_differ(before, after) and every index, slot in after {
    slot.collides == (before[index].collides and not (index < end and is_on_trial(before[index])))
  }
}

spec fn is_in_reach(font: Font, slot: Slot, area: Rect) -> Bool {
  piece = font.pieces.get(slot.piece) else return false
  :mark(role) = piece.role else return false
  slot.home_x + role.reach.left < area.right
    and area.left < slot.home_x + role.reach.right
    and slot.home_y + role.reach.top < area.bottom
    and area.top < slot.home_y + role.reach.bottom
}

spec fn is_due(due: [Bool], end: Int, index: Int) -> Bool { index < end and due.get(index) == true }

spec fn only_due_can_improve(font: Font, slots: [Slot], due: [Bool], end: Int) -> Bool {
  0 <= end <= slots.size and every index in 0..slots.size {
    is_due(due, end, index) or has_best_choice(font, slots, index)
  }
}

spec fn only_due_trials_collide(font: Font, slots: [Slot], due: [Bool], end: Int) -> Bool {
  0 <= end <= slots.size and every index in 0..slots.size {
    is_due(due, end, index) or is_clear_if_on_trial(font, slots, index)
  }
}

// Whether every part that was due still is, and so is each that could be moved into an area.
spec fn are_woken(
  font: Font,
  slots: [Slot],
  was_due: [Bool],
  due: [Bool],
  area: Rect,
  end: Int,
) -> Bool {
  due.size == slots.size and was_due.size == slots.size and every index, slot in slots {
    (due[index] or not was_due[index])
      and (is_due(due, end, index) or not may_move(slot) or not is_in_reach(font, slot, area))
  }
}

// No mark can be improved more often than this, in all.
spec fn moves_left(font: Font, slots: [Slot]) -> Int {
  claim result >= 0

  slots.sum(slot => if slot.collides { slot.choices(font).size } else { max(slot.choice, 0) })
}

spec fn same_part_and_reach(before: Slot, after: Slot) -> Bool {
  same_part(before, after)
    and after.reach_left == before.reach_left
    and after.reach_right == before.reach_right
}

// Whether the resolver may get from one state to another.
spec fn follows(before: [Slot], after: [Slot]) -> Bool {
  after.size == before.size and every index, slot in after {
    same_part_and_reach(before[index], slot)
      and (may_move(before[index]) or not may_move(slot))
      and (is_waiting(before[index]) or not is_waiting(slot))
  }
}

spec fn frees_one(before: [Slot], after: [Slot]) -> Bool {
  after.size == before.size
    and any index in 0..after.size { is_waiting(before[index]) and not is_waiting(after[index]) }
}

spec fn only_reach_differs(before: [Slot], after: [Slot]) -> Bool {
  after.size == before.size and every index, slot in after {
    slot == Slot { ..before[index], reach_left: slot.reach_left, reach_right: slot.reach_right }
  }
}

spec fn only_flagged_moved(before: [Slot], after: [Slot]) -> Bool {
  after.size == before.size and every index, slot in after {
    same_part_and_reach(before[index], slot)
      and slot.collides == before[index].collides
      and (slot.collides or slot == before[index])
  }
}

spec fn only_one_changed(before: [Slot], after: [Slot], index: Int) -> Bool {
  after.size == before.size
    and 0 <= index < after.size
    and same_part_and_reach(before[index], after[index])
    and every other, slot in after { other == index or slot == before[other] }
}

spec fn has_choice(font: Font, slot: Slot, moved: Slot, number: Int) -> Bool {
  is_placed(font, moved)
    and same_part_and_reach(slot, moved)
    and moved.choice == number
    and moved.spot() == slot.spot_with(font, number)
    and not moved.collides
}

// Whether one part stayed as it was, or went somewhere that's clear.
spec fn is_improved(font: Font, before: [Slot], after: [Slot], index: Int) -> Bool {
  only_one_changed(before, after, index)
    and (after[index] == before[index]
      or (may_move(before[index])
        and not after[index].collides
        and is_clear(font, before, after[index].spot(), index)))
    and (after[index].choice != before[index].choice or after[index].spot() == before[index].spot())
}

// Whether the flags before `end` are right, and nothing else has changed.
spec fn is_rechecked(font: Font, before: [Slot], after: [Slot], end: Int) -> Bool {
  only_flags_differ(before, after) and every index, slot in after {
    slot.collides
      == if index < end {
        not is_clear(font, before, before[index].spot(), index)
      } else {
        before[index].collides
      }
  }
}

proof fn finishing(font: Font, slots: [Slot]) {
  require is_workable(font, slots), only_waiting_collide(font, slots)
  require are_settled(font, slots), are_flagged(font, slots)
  claim are_placed(font, slots) and can_search_left(slots) and are_resolved(font, slots)
}

proof fn following(first: [Slot], second: [Slot], third: [Slot]) {
  require follows(first, second), follows(second, third)
  claim follows(first, third)
  claim if frees_one(second, third) { frees_one(first, third) }
}

proof fn fewer_wait(before: [Slot], after: [Slot]) {
  require follows(before, after)
  claim after.count(slot => is_waiting(slot)) + Int(frees_one(before, after))
    <= before.count(slot => is_waiting(slot))

  if after.size > 0 {
    fewer_wait(before[..after.size - 1], after[..after.size - 1])
  }
}

proof fn moving(font: Font, before: [Slot], after: [Slot], index: Int) {
  require is_workable(font, before), only_one_changed(before, after, index)
  require may_move(before[index]), is_placed(font, after[index])
  require after[index].choice == 0 or may_take(font, before, index, after[index].choice)
  claim is_workable(font, after) and reach_is_in_order(after)

  prove covers_left(font, after[index], true) and covers_right(font, after[index], true)
}

// A part's old place was in the way of no choice of those that can't reach it.
proof fn staying_settled(
  font: Font,
  before: [Slot],
  after: [Slot],
  was_due: [Bool],
  due: [Bool],
  index: Int,
  end: Int,
) {
  require is_workable(font, before), only_one_changed(before, after, index)
  require every other in 0..before.size {
    other == index or is_due(was_due, index, other) or has_best_choice(font, before, other)
  }

  require has_best_choice(font, after, index), index <= end <= after.size
  require (after[index].spot() == before[index].spot() and due == was_due)
    or are_woken(font, after, was_due, due, before[index].area, end)
  claim only_due_can_improve(font, after, due, end)

  prove every other in 0..after.size {
    if other != index and not is_due(due, end, other) { has_best_choice(font, after, other) }
  } by {
    one_stays_settled(font, before, after, index, other)
  }
}

proof fn one_stays_settled(font: Font, before: [Slot], after: [Slot], index: Int, other: Int) {
  require is_workable(font, before), only_one_changed(before, after, index)
  require 0 <= other < after.size, other != index, has_best_choice(font, before, other)
  require after[index].spot() == before[index].spot()
    or not may_move(before[other])
    or not is_in_reach(font, before[other], before[index].area)
  claim has_best_choice(font, after, other)
}

proof fn staying_clear(
  font: Font,
  before: [Slot],
  after: [Slot],
  was_due: [Bool],
  due: [Bool],
  index: Int,
  end: Int,
) {
  require is_workable(font, after), only_one_changed(before, after, index), after[index].choice == 0
  require every other in 0..before.size {
    other == index or is_due(was_due, index, other) or is_clear_if_on_trial(font, before, other)
  }

  require index < end <= after.size, are_woken(font, after, was_due, due, after[index].area, end)
  claim only_due_trials_collide(font, after, due, end)
}

// The first mark's new place collides only with its partner, and the partner's with nothing.
proof fn moving_a_pair(
  font: Font,
  before: [Slot],
  halfway: [Slot],
  after: [Slot],
  index: Int,
  partner: Int,
) {
  require only_waiting_collide(font, before), only_one_changed(before, halfway, index)
  require only_one_changed(halfway, after, partner), partner != index, may_move(before[partner])
  require not after[partner].collides, is_clear(font, halfway, after[partner].spot(), partner)
  require is_waiting(before[index]), not halfway[index].collides
  require every other, slot in before {
    other == index or clash(font, halfway[index].spot(), slot.spot()) == (other == partner)
  }

  claim only_waiting_collide(font, after) and follows(before, after) and frees_one(before, after)
}

proof fn narrowing(font: Font, before: [Slot], tried: [Slot], after: [Slot]) {
  require is_workable(font, before), only_waiting_collide(font, before)
  require is_workable(font, tried), only_flagged_moved(before, tried), trials_are_clear(font, tried)
  require are_trials_over(tried, after, tried.size)
  claim only_waiting_collide(font, after) and follows(before, after)
  claim if any slot in tried { is_on_trial(slot) } {
    frees_one(before, after)
  } else {
    after == before
  }
}

proof fn rechecking(font: Font, before: [Slot], after: [Slot]) {
  require is_workable(font, before), only_waiting_collide(font, before), are_settled(font, before)
  require is_rechecked(font, before, after, before.size)
  claim only_waiting_collide(font, after) and follows(before, after)
  claim are_settled(font, after) and are_flagged(font, after)

  prove every index, slot in after {
    slot.spot() == before[index].spot() and (before[index].collides or not slot.collides)
  }
}
