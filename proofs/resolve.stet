// What stays true while marks are moved, and why each kind of move keeps it true.

part of resolve

// Whether the slots can be searched, and will still be after any mark that may move has moved.
spec fn is_workable(font: Font, slots: [Slot]) -> Bool {
  opaque
  are_placed(font, slots)
    and can_search_left(slots)
    and can_search_right(slots)
    and reach_is_in_order(slots)
    and (every slot in slots {
      covers_left(font, slot, may_move(slot)) and covers_right(font, slot, may_move(slot))
    })
    and every index in 0..slots.size { keeps_to_letter(font, slots, index) }
}

spec fn reach_is_in_order(slots: [Slot]) -> Bool {
  every later in 0..slots.size {
    every index in 0..later {
      slots[index].reach_left <= slots[later].reach_left
        and slots[index].reach_right <= slots[later].reach_right
    }
  }
}

spec fn covers_left(font: Font, slot: Slot, all_choices: Bool) -> Bool {
  slot.reach_left <= slot.area.left
    and if all_choices
        and font.pieces.get(slot.piece) is some(piece)
        and piece.role is :mark(role) {
          slot.reach_left <= slot.home_x + role.reach.left
        } else {
          true
        }
}

spec fn covers_right(font: Font, slot: Slot, all_choices: Bool) -> Bool {
  slot.reach_right >= slot.area.right
    and if all_choices
        and font.pieces.get(slot.piece) is some(piece)
        and piece.role is :mark(role) {
          slot.reach_right >= slot.home_x + role.reach.right
        } else {
          true
        }
}

// A part that's clear in its default place is never moved.
spec fn may_move(slot: Slot) -> Bool { slot.collides or slot.choice != 0 }

// A part that's flagged is waiting for a place, unless it's on trial in its last variant.
spec fn is_waiting(slot: Slot) -> Bool { slot.collides and slot.choice == 0 }

spec fn is_on_trial(slot: Slot) -> Bool { slot.collides and slot.choice != 0 }

spec fn only_waiting_collide(font: Font, slots: [Slot]) -> Bool {
  opaque
  every index, slot in slots {
    is_waiting(slot) or is_clear(font, slots, slot.spot(), index)
  }
}

spec fn are_settled(font: Font, slots: [Slot], start: Int) -> Bool {
  every index in start..slots.size { has_best_choice(font, slots, index) }
}

// Whether each of a mark's choices before `end` is off its letter or would collide.
spec fn are_ruled_out(font: Font, slots: [Slot], index: Int, end: Int) -> Bool {
  slot = slots.get(index) else return false
  every number in 0..end {
    not may_take(font, slots, index, number)
      or not is_clear(font, slots, slot.spot_with(font, number), index)
  }
}

spec fn trials_are_clear(font: Font, slots: [Slot], start: Int) -> Bool {
  start >= 0 and every index in start..slots.size {
    if is_on_trial(slots[index]) { is_clear(font, slots, slots[index].spot(), index) }
  }
}

// No mark can be improved more often than this, in all.
spec fn moves_left(font: Font, slots: [Slot]) -> Int {
  claim result >= 0

  slots.sum(slot => if slot.collides { slot.choices(font).size } else { max(slot.choice, 0) })
}

spec fn same_part_and_reach(before: Slot, after: Slot) -> Bool {
  same_part(before, after)
    and after.reach_left == before.reach_left
    and after.reach_right == before.reach_right
}

// Whether the resolver may get from one state to another.
spec fn follows(before: [Slot], after: [Slot]) -> Bool {
  after.size == before.size and every index, slot in after {
    same_part_and_reach(before[index], slot)
      and (may_move(before[index]) or not may_move(slot))
      and (is_waiting(before[index]) or not is_waiting(slot))
  }
}

spec fn frees_one(before: [Slot], after: [Slot]) -> Bool {
  after.size == before.size
    and any index in 0..after.size { is_waiting(before[index]) and not is_waiting(after[index]) }
}

spec fn only_reach_differs(before: [Slot], after: [Slot]) -> Bool {
  after.size == before.size and every index, slot in after {
    slot == Slot { ..before[index], reach_left: slot.reach_left, reach_right: slot.reach_right }
  }
}

spec fn only_flagged_moved(before: [Slot], after: [Slot]) -> Bool {
  after.size == before.size and every index, slot in after {
    same_part_and_reach(before[index], slot)
      and slot.collides == before[index].collides
      and (slot.collides or slot == before[index])
  }
}

spec fn only_one_changed(before: [Slot], after: [Slot], index: Int) -> Bool {
  after.size == before.size
    and 0 <= index < after.size
    and same_part_and_reach(before[index], after[index])
    and every other, slot in after { other == index or slot == before[other] }
}

spec fn has_choice(font: Font, slot: Slot, moved: Slot, number: Int) -> Bool {
  is_placed(font, moved)
    and same_part_and_reach(slot, moved)
    and moved.choice == number
    and moved.spot() == slot.spot_with(font, number)
    and not moved.collides
}

// Whether one part stayed as it was, or went somewhere that's clear.
spec fn is_improved(font: Font, before: [Slot], after: [Slot], index: Int) -> Bool {
  only_one_changed(before, after, index)
    and (after[index] == before[index]
      or (may_move(before[index])
        and not after[index].collides
        and is_clear(font, before, after[index].spot(), index)))
    and (after[index].choice != before[index].choice or after[index].spot() == before[index].spot())
}

// Whether the flags before `end` are right, and nothing else has changed.
spec fn is_rechecked(font: Font, before: [Slot], after: [Slot], end: Int) -> Bool {
  only_flags_differ(before, after) and every index, slot in after {
    slot.collides
      == if index < end {
        not is_clear(font, before, before[index].spot(), index)
      } else {
        before[index].collides
      }
  }
}

proof fn finishing(font: Font, slots: [Slot]) {
  require is_workable(font, slots), only_waiting_collide(font, slots)
  require are_settled(font, slots, 0), are_flagged(font, slots)
  claim are_placed(font, slots) and can_search_left(slots) and are_resolved(font, slots)
  claim every slot in slots { not is_on_trial(slot) }
}

proof fn following(first: [Slot], second: [Slot], third: [Slot]) {
  require follows(first, second), follows(second, third)
  claim follows(first, third)
  claim if frees_one(second, third) { frees_one(first, third) }
}

proof fn fewer_wait(before: [Slot], after: [Slot]) {
  require follows(before, after)
  claim after.count(slot => is_waiting(slot)) + Int(frees_one(before, after))
    <= before.count(slot => is_waiting(slot))

  if after.size > 0 {
    fewer_wait(before[..after.size - 1], after[..after.size - 1])
  }
}

proof fn moving(font: Font, before: [Slot], after: [Slot], index: Int) {
  require is_workable(font, before), only_one_changed(before, after, index)
  require may_move(before[index]), is_placed(font, after[index])
  require after[index].choice == 0 or may_take(font, before, index, after[index].choice)
  claim is_workable(font, after) and reach_is_in_order(after)

  prove covers_left(font, after[index], true) and covers_right(font, after[index], true)
}

// A part's old place was in the way of no choice of those beyond its reach.
proof fn staying_settled(font: Font, before: [Slot], after: [Slot], index: Int, end: Int) {
  require is_workable(font, before), only_one_changed(before, after, index), index < end
  require are_settled(font, before, index + 1)
  require after[index].spot() == before[index].spot()
    or every later in end..after.size { after[later].reach_left >= before[index].area.right }
  claim are_settled(font, after, end)

  prove every later in end..after.size { has_best_choice(font, after, later) } by {
    one_stays_settled(font, before, after, index, later)
  }
}

proof fn one_stays_settled(font: Font, before: [Slot], after: [Slot], index: Int, later: Int) {
  require is_workable(font, before),
    only_one_changed(before, after, index),
    index < later < after.size
  require has_best_choice(font, before, later)
  require after[index].spot() == before[index].spot()
    or before[later].reach_left >= before[index].area.right
  claim has_best_choice(font, after, later)
}

proof fn staying_clear(font: Font, before: [Slot], after: [Slot], index: Int, end: Int) {
  require is_workable(font, after), only_one_changed(before, after, index), index < end
  require trials_are_clear(font, before, index + 1)
  require every later in end..after.size { after[later].reach_left >= after[index].area.right }
  claim trials_are_clear(font, after, end)
}

proof fn moving_a_pair(
  font: Font,
  before: [Slot],
  halfway: [Slot],
  after: [Slot],
  index: Int,
  partner: Int,
) {
  require only_waiting_collide(font, before), only_one_changed(before, halfway, index)
  require only_one_changed(halfway, after, partner), partner != index, may_move(before[partner])
  require not after[partner].collides, is_clear(font, halfway, after[partner].spot(), partner)
  require is_waiting(before[index]), not halfway[index].collides
  require every other, slot in before {
    other == index or clash(font, halfway[index].spot(), slot.spot()) == (other == partner)
  }

  claim only_waiting_collide(font, after) and follows(before, after) and frees_one(before, after)
}

proof fn narrowing(font: Font, before: [Slot], after: [Slot]) {
  require is_workable(font, before), only_waiting_collide(font, before)
  require every slot in before { not is_on_trial(slot) }
  require is_workable(font, after),
    only_flagged_moved(before, after),
    trials_are_clear(font, after, 0)
  claim only_waiting_collide(font, after) and follows(before, after)
  claim if any slot in after { is_on_trial(slot) } {
    frees_one(before, after)
  } else {
    after == before
  }
}

proof fn rechecking(font: Font, before: [Slot], after: [Slot]) {
  require is_workable(font, before),
    only_waiting_collide(font, before),
    are_settled(font, before, 0)
  require is_rechecked(font, before, after, before.size)
  claim only_waiting_collide(font, after) and follows(before, after)
  claim are_settled(font, after, 0) and are_flagged(font, after)

  prove every index, slot in after {
    slot.spot() == before[index].spot() and (before[index].collides or not slot.collides)
  }
}
