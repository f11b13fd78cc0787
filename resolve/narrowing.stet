// A run of wide marks may only fit if all of them are narrow. So stuck marks are put on trial in
// their last variants, all at once, and those that still collide are put back.
//
// Each `narrow_` function returns a rectangle around the places that marks have left, or none if
// they were all put back.

part of resolve

// Tries every stuck mark of the line.
fn narrow_line(font: Font, edit slots: [Slot], edit trials: [Bool]) -> Rect? {
  proved require trials.size == slots.size
  proved require is_workable(font, slots) and only_waiting_collide(font, slots)
  claim never panics
  claim terminates
  claim is_workable(font, slots) and only_waiting_collide(font, slots) and follows(old slots, slots)
  claim if result is not none { frees_one(old slots, slots) } else { slots == old slots }

  for index in 0..slots.size { trials[index] = is_stuck(font, slots, index) }
  narrow_together(font, edit slots, edit trials, 0, slots.size)
}

// Tries the stuck marks that can reach the surroundings of the one at `index`.
fn narrow_run(
  font: Font,
  edit slots: [Slot],
  edit trials: [Bool],
  index: Int,
  steps: Int,
) -> Rect? {
  proved require 0 <= index < slots.size and trials.size == slots.size
  proved require is_workable(font, slots) and only_waiting_collide(font, slots)
  claim never panics
  claim terminates
  claim is_workable(font, slots) and only_waiting_collide(font, slots) and follows(old slots, slots)
  claim if result is not none { frees_one(old slots, slots) } else { slots == old slots }

  area = surroundings(font, slots, index, slots[index].area, steps)
  (first, end) = neighbors(slots, index, area)
  for other in first..end {
    trials[other] = can_reach(font, slots[other], area) and is_stuck(font, slots, other)
  }

  narrow_together(font, edit slots, edit trials, first, end)
}

// Tries the marks from `first` to `end` that are listed in `trials`.
fn narrow_together(
  font: Font,
  edit slots: [Slot],
  edit trials: [Bool],
  first: Int,
  end: Int,
) -> Rect? {
  proved require 0 <= first <= end <= slots.size and trials.size == slots.size
  proved require is_workable(font, slots) and only_waiting_collide(font, slots)
  proved require every other in first..end { slots[other].collides or not trials[other] }
  claim never panics
  claim terminates
  claim is_workable(font, slots) and only_waiting_collide(font, slots) and follows(old slots, slots)
  claim if result is not none { frees_one(old slots, slots) } else { slots == old slots }

  for other in first..end {
    invariant is_workable(font, slots) and only_flagged_moved(old slots, slots)
    invariant only_due_are_on_trial(slots, trials, first, end)

    if trials[other] and font.pieces[slots[other].piece].role is :mark(role) {
      narrow = with_choice(font, slots, other, role.last_variant) else continue
      spec before = slots
      slots[other] = Slot { ..narrow, collides: true }
      proof moving(font, before, slots, other)
    }
  }

  put_back(font, edit slots, edit trials, first, end)
  spec tried = slots
  var vacated: Rect? = none
  for other in first..end {
    invariant is_workable(font, slots) and are_trials_over(tried, slots, other)
    invariant (vacated is not none) == any done in 0..other { is_on_trial(tried[done]) }

    if slots[other].collides and slots[other].choice != 0 {
      slots[other].collides = false
      vacated = placed(font, slots[other], 0).area.union(vacated else nowhere)
    }
  }

  proof narrowing(font, old slots, tried, slots)
  vacated
}

// Returns each narrowed mark that collides to its default, from last to first, until none does.
fn put_back(font: Font, edit slots: [Slot], edit trials: [Bool], first: Int, run_end: Int) {
  proved require trials.size == slots.size and 0 <= first <= run_end <= slots.size
  proved require is_workable(font, slots) and only_due_are_on_trial(slots, trials, first, run_end)
  claim never panics
  claim terminates
  claim is_workable(font, slots) and only_flagged_moved(old slots, slots)
  claim trials_are_clear(font, slots) and no_trial_is_new(old slots, slots)

  var end = run_end
  while end > first {
    decreases (slots.count(slot => is_on_trial(slot)), end)
    invariant trials.size == slots.size and only_due_trials_collide(font, slots, trials, end)
    invariant is_workable(font, slots) and only_flagged_moved(old slots, slots)
    invariant no_trial_is_new(old slots, slots)

    end -= 1
    if not trials[end] { continue }
    trials[end] = false
    if slots[end].choice == 0 or not is_stuck(font, slots, end) { continue }

    spec (before, had_trials, index) = (slots, trials, end)
    slots[end] = Slot { ..placed(font, slots[end], 0), collides: true }
    proof moving(font, before, slots, end)
    end = wake(font, slots, edit trials, end, slots[end].area)
    proof staying_clear(font, before, slots, had_trials, trials, index, end)
  }
}

// Whether no earlier mark is stuck in the same area. Narrowing around each mark of a pile would do
// the same thing each time, and take the cube of their number.
fn is_first_of_pile(font: Font, slots: [Slot], index: Int) -> Bool {
  proved require 0 <= index < slots.size and is_workable(font, slots)
  claim never panics
  claim terminates

  area = slots[index].area
  for other in neighbors(slots, index, area).0..index {
    if slots[other].area == area and is_stuck(font, slots, other) { return false }
  }

  true
}
