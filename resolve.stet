// Moves marks that collide to a variant or a nudge that's clear.
//
// The search goes in rounds, and each has up to three stages:
// 1. `settle` moves marks one at a time, until none can do better alone.
// 2. `move_together` sweeps the line for marks that are still stuck, and moves each with a partner.
//    If there have been many rounds, it also narrows the run around one, and follows each move
//    further, so that a chain of collisions doesn't take a round for each link (effort.stet).
// 3. `narrow_line` tries all of the stuck marks at their narrowest, if the sweep moved nothing.
// It ends when the line is clear, or when the last two stages both move nothing.
//
// A mark is only ever left in a new place that's clear of every other part as it stands. So a part
// that's clear stays clear, and a mark that still collides is in its default place.

part resolve/narrowing, resolve/reach, proofs/resolve

must only panic explicitly

import ./choices { are_resolved, has_best_choice, keeps_to_letter, may_take }
import ./collide { Collision, are_flagged, find_blocker, only_flags_differ, reports }
import ./effort { Effort }
import ./font { Font }
import ./geometry { Rect, nowhere }
import ./on_letter { stays_on_letter }
import ./pixels { clash }
import ./slot {
  Slot, are_placed, can_search_left, can_search_right, is_clear, is_placed, same_part, same_parts,
}

// The parts that the resolver has yet to look at, as a flag for each. It can't allocate, so a line
// keeps these for it. They mean nothing between layouts.
internal data Worklists {
  // The marks that may be able to move, in a sweep along the line.
  due: List<Bool>,

  // The marks that are being narrowed together, and may have to be put back. That can happen in the
  // middle of a sweep, so it needs a list of its own.
  trials: List<Bool>,
} where trials.size == due.size

internal fn Worklists.new(capacity: Size) -> Worklists {
  Worklists { due: List.filled(capacity, false), trials: List.filled(capacity, false) }
}

internal fn Worklists.capacity(self) -> Int { @due.size }

// Resolves what it can of the flagged collisions, and returns one that's left.
internal fn resolve(font: Font, edit slots: [Slot], edit lists: Worklists) -> Collision? {
  proved require slots.size <= lists.capacity()
  proved require are_placed(font, slots) and are_flagged(font, slots)
  proved require every slot in slots { slot.choice == 0 }
  claim never panics
  claim terminates
  claim lists.capacity() == old lists.capacity()
  claim same_parts(old slots, slots) and are_placed(font, slots) and can_search_left(slots)
  claim are_flagged(font, slots) and reports(font, slots, result)
  claim are_resolved(font, slots)
  claim every index, slot in slots { (old slots)[index].collides or slot.choice == 0 }

  widen_reach(font, edit slots)
  spec widened = slots
  count = slots.size

  // Each round leaves fewer marks colliding than the one before.
  var effort = Effort {}
  loop {
    decreases slots.count(slot => is_waiting(slot))

    // Whatever still collides is flagged, and is in its default place.
    invariant only_waiting_collide(font, slots)

    spec start = slots
    settle(font, edit slots, edit lists.due[..count])
    left = recheck_flags(font, edit slots)
    spec checked = slots
    proof {
      following(widened, start, checked)
      finishing(font, checked)
    }

    if left is none { return none }
    has_moved = move_together(font, edit slots, edit lists, effort)
    if not has_moved and narrow_line(font, edit slots, edit lists.trials[..count]) is none {
      return left
    }

    effort.count_round(has_narrowed: not has_moved)
    proof {
      following(widened, checked, slots)
      fewer_wait(start, checked)
    }
  }
}

// Improves the last mark that can be improved, until none can. Starting from the end means that of
// two marks that collide, the earlier keeps its place if it can. This ends, because a mark stops
// colliding at most once, and after that only moves to choices that it prefers.
fn settle(font: Font, edit slots: [Slot], edit due: [Bool]) {
  proved require due.size == slots.size
  proved require is_workable(font, slots) and only_waiting_collide(font, slots)
  claim never panics
  claim terminates
  claim is_workable(font, slots) and only_waiting_collide(font, slots) and follows(old slots, slots)
  claim are_settled(font, slots)

  due.fill(true)
  var end = slots.size
  while end > 0 {
    decreases (moves_left(font, slots), end)
    invariant due.size == slots.size and only_due_can_improve(font, slots, due, end)

    end -= 1
    if not due[end] { continue }
    due[end] = false
    spec (before, was_due, index) = (slots, due, end)
    vacated = slots[end].area
    if improve(font, edit slots, end) { end = wake(font, slots, edit due, end, vacated) }
    proof staying_settled(font, before, slots, was_due, due, index, end)
  }
}

// Gives a mark the first of its choices that's clear, and returns whether it moved.
fn improve(font: Font, edit slots: [Slot], index: Int) -> Bool {
  proved require 0 <= index < slots.size and is_workable(font, slots)
  claim never panics
  claim terminates
  claim is_workable(font, slots) and is_improved(font, old slots, slots, index)
  claim has_best_choice(font, slots, index)
  claim result == (slots[index].choice != (old slots)[index].choice)
  claim moves_left(font, slots) + Int(result) <= moves_left(font, old slots)

  slot = slots[index]
  if not slot.collides and slot.choice == 0 { return false }

  end = if slot.collides { font.choices(slot.piece).size } else { slot.choice }
  moved = first_clear(font, slots, index, end) else return false
  slots[index] = moved
  moved.choice != slot.choice
}

// Returns a mark as it would be with the first of its choices before `end` that's clear.
inline fn first_clear(font: Font, slots: [Slot], index: Int, end: Int) -> Slot? {
  proved require 0 <= index < slots.size and is_workable(font, slots)
  proved require 0 <= end <= slots[index].choices(font).size
  claim never panics
  claim terminates
  claim if result is some(moved) {
    0 <= moved.choice < end
      and has_choice(font, slots[index], moved, moved.choice)
      and may_take(font, slots, index, moved.choice)
      and is_clear(font, slots, moved.spot(), index)
  }

  claim are_ruled_out(font, slots, index, result?.choice else end)

  for choice in 0..end {
    moved = with_choice(font, slots, index, choice) else continue
    if find_blocker(font, slots, moved, index) is none { return moved }
  }

  none
}

// Two marks may each have to give a little, and with more effort, so may a run of them. The room
// that they leave is offered to their neighbors at once. Returns whether any marks were moved.
fn move_together(font: Font, edit slots: [Slot], edit lists: Worklists, effort: Effort) -> Bool {
  proved require slots.size <= lists.capacity()
  proved require is_workable(font, slots) and only_waiting_collide(font, slots)
  claim never panics
  claim terminates
  claim is_workable(font, slots) and only_waiting_collide(font, slots) and follows(old slots, slots)
  claim if result { frees_one(old slots, slots) } else { slots == old slots }
  claim lists.capacity() == old lists.capacity()

  edit due = lists.due[..slots.size]
  edit trials = lists.trials[..slots.size]
  due.fill(true)
  var end = slots.size, has_moved = false
  while end > 0 {
    decreases (slots.count(slot => is_waiting(slot)), moves_left(font, slots), end)
    invariant 0 <= end <= slots.size and due.size == slots.size and trials.size == slots.size
    invariant is_workable(font, slots) and only_waiting_collide(font, slots)
    invariant follows(old slots, slots)

    // No mark moves alone before some have moved together, and that leaves fewer waiting.
    invariant if has_moved { frees_one(old slots, slots) } else { slots == old slots }

    end -= 1
    if not due[end] { continue }
    due[end] = false
    spec before = slots
    var vacated = slots[end].area
    has_moved_alone = has_moved and improve(font, edit slots, end)
    if not has_moved_alone {
      vacated = free_if_stuck(font, edit slots, edit trials, end, effort) else continue
      has_moved = true
    }

    affected = surroundings(font, slots, end, vacated, effort.wake_steps())
    end = wake(font, slots, edit due, end, affected)
    proof fewer_wait(before, slots)
  }

  has_moved
}

// Tries a stuck mark with a partner, and then with the run around it if the effort allows. Returns
// a rectangle around the places that marks have left, or none if nothing moved.
fn free_if_stuck(
  font: Font,
  edit slots: [Slot],
  edit trials: [Bool],
  index: Int,
  effort: Effort,
) -> Rect? {
  proved require 0 <= index < slots.size and trials.size == slots.size
  proved require is_workable(font, slots) and only_waiting_collide(font, slots)
  claim never panics
  claim terminates
  claim is_workable(font, slots) and only_waiting_collide(font, slots) and follows(old slots, slots)
  claim if result is not none { frees_one(old slots, slots) } else { slots == old slots }

  if not is_stuck(font, slots, index) { return none }
  if move_with_partner(font, edit slots, index) is some(vacated) { return vacated }

  steps = try effort.run_steps()
  if not is_first_of_pile(font, slots, index) { return none }
  narrow_run(font, edit slots, edit trials, index, steps)
}

// Looks for a choice that only one mark is in the way of, and that leaves that mark a way out. That
// mark has to be stuck too, or to have been moved already, since a clear default is always kept.
// Returns a rectangle around the places that the two have left.
fn move_with_partner(font: Font, edit slots: [Slot], index: Int) -> Rect? {
  proved require is_workable(font, slots) and only_waiting_collide(font, slots)
  proved require 0 <= index < slots.size and not is_clear(font, slots, slots[index].spot(), index)
  claim never panics
  claim terminates
  claim is_workable(font, slots) and only_waiting_collide(font, slots) and follows(old slots, slots)
  claim if result is not none { frees_one(old slots, slots) } else { slots == old slots }

  before = slots[index]
  for choice in 1..font.choices(before.piece).size {
    // Each try that fails is undone.
    invariant slots == old slots

    moved = with_choice(font, slots, index, choice) else continue
    partner = find_blocker(font, slots, moved, index) else continue
    if find_blocker(font, slots, moved, index, except: partner) is not none { continue }
    if slots[partner].choice == 0 and not is_stuck(font, slots, partner) { continue }

    slots[index] = moved
    spec halfway = slots
    proof moving(font, old slots, slots, index)
    if first_clear(font, slots, partner, font.choices(slots[partner].piece).size) is some(aside) {
      vacated = before.area.union(slots[partner].area)
      slots[partner] = aside
      proof {
        moving(font, halfway, slots, partner)
        moving_a_pair(font, old slots, halfway, slots, index, partner)
      }

      return vacated
    }

    slots[index] = before
  }

  none
}

// A flag isn't enough, since what the mark collided with may have moved since it was set.
fn is_stuck(font: Font, slots: [Slot], index: Int) -> Bool {
  proved require 0 <= index < slots.size and is_workable(font, slots)
  claim never panics
  claim terminates
  claim result
    == (slots[index].is_mark
      and slots[index].collides
      and not is_clear(font, slots, slots[index].spot(), index))

  slot = slots[index]
  slot.is_mark and slot.collides and find_blocker(font, slots, slot, index) is not none
}

// Returns a mark as it would be with one of its choices, or none if that takes it off its letter.
inline fn with_choice(font: Font, slots: [Slot], index: Int, number: Int) -> Slot? {
  proved require are_placed(font, slots)
  proved require 0 <= index < slots.size and 0 <= number < slots[index].choices(font).size
  claim never panics
  claim (result is not none) == may_take(font, slots, index, number)
  claim if result is some(moved) { has_choice(font, slots[index], moved, number) }

  slot = slots[index]
  letter = slots[slot.letter]
  (usual, moved) = (placed(font, slot, 0), placed(font, slot, number))
  if stays_on_letter(font, usual, moved, letter) { moved } else { none }
}

inline fn placed(font: Font, slot: Slot, number: Int) -> Slot {
  proved require is_placed(font, slot) and 0 <= number < slot.choices(font).size
  claim never panics
  claim has_choice(font, slot, result, number)

  choices = font.choices(slot.piece)
  (choice, current) = (choices[number], choices[slot.choice])
  (x, y) = (slot.x - current.x + choice.x, slot.y - current.y + choice.y)
  area = font.shapes[choice.shape].area.moved(x, y)
  Slot { ..slot, choice: number, shape: choice.shape, x, y, area, collides: false }
}

// Clears the flags of parts whose collisions have gone, and returns the first that's left.
fn recheck_flags(font: Font, edit slots: [Slot]) -> Collision? {
  proved require is_workable(font, slots) and only_waiting_collide(font, slots)
  proved require are_settled(font, slots)
  claim never panics
  claim terminates
  claim is_workable(font, slots) and only_waiting_collide(font, slots) and follows(old slots, slots)
  claim are_settled(font, slots) and are_flagged(font, slots) and reports(font, slots, result)

  var found: Collision? = none
  for index in 0..slots.size {
    invariant is_workable(font, slots) and is_rechecked(font, old slots, slots, index)
    invariant if found is none {
      every done in 0..index { not slots[done].collides }
    } else {
      reports(font, old slots, found)
    }

    if not slots[index].collides { continue }
    if find_blocker(font, slots, slots[index], index) is some(other) {
      if found is none { found = Collision { first: index, second: other } }
    } else {
      slots[index].collides = false
    }
  }

  proof rechecking(font, old slots, slots)
  found
}
