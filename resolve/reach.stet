// Finds the marks that a move can affect, so that no stage has to look at the whole line again.

part of resolve

// Makes each part's reach cover everywhere that the flagged marks could go.
fn widen_reach(font: Font, edit slots: [Slot]) {
  proved require are_placed(font, slots) and every slot in slots { slot.choice == 0 }
  claim never panics
  claim only_reach_differs(old slots, slots) and reach_is_in_order(slots)
  claim every slot in slots {
    covers_left(font, slot, slot.collides) and covers_right(font, slot, slot.collides)
  }

  var right = Int.min_value()
  for index in 0..slots.size {
    invariant every done in 0..index {
      covers_right(font, slots[done], slots[done].collides) and slots[done].reach_right <= right
    }

    invariant every later in 0..index {
      every done in 0..later { slots[done].reach_right <= slots[later].reach_right }
    }

    right = max(right, possible_columns(font, slots[index]).1)
    slots[index].reach_right = right
  }

  var left = Int.max_value()
  for index in reverse 0..slots.size {
    invariant only_reach_differs(old slots, slots)

    invariant every done in index..slots.size {
      covers_left(font, slots[done], slots[done].collides) and slots[done].reach_left >= left
    }

    invariant every later in index..slots.size {
      every done in index..later { slots[done].reach_left <= slots[later].reach_left }
    }

    left = min(left, possible_columns(font, slots[index]).0)
    slots[index].reach_left = left
  }
}

fn possible_columns(font: Font, slot: Slot) -> (Int, Int) {
  proved require is_placed(font, slot) and slot.choice == 0
  claim never panics
  claim covers_left(font, Slot { ..slot, reach_left: result.0 }, slot.collides)
  claim covers_right(font, Slot { ..slot, reach_right: result.1 }, slot.collides)

  if slot.collides and font.pieces[slot.piece].role is :mark(role) {
    (slot.x + role.reach.left, slot.x + role.reach.right)
  } else {
    (slot.area.left, slot.area.right)
  }
}

// After the part at `index` has emptied or filled an area, the marks that can reach it go on a
// worklist. Returns an index that's past them all. Looking at the others again too would make a
// crowded line or a tall stack very slow.
fn wake(font: Font, slots: [Slot], edit list: [Bool], index: Int, area: Rect) -> Int {
  proved require 0 <= index < slots.size and list.size == slots.size and is_workable(font, slots)
  claim never panics
  claim terminates
  claim index < result <= slots.size and are_woken(font, slots, old list, list, area, result)

  (first, end) = neighbors(slots, index, area)
  for other in first..end {
    if can_reach(font, slots[other], area) { list[other] = true }
  }

  end
}

// Widens an area, at each step, to take in everywhere that the marks which can reach it could go.
fn surroundings(font: Font, slots: [Slot], index: Int, area: Rect, steps: Int) -> Rect {
  proved require 0 <= index < slots.size and is_workable(font, slots)
  claim never panics
  claim terminates

  var outer = area
  for _ in 0..steps {
    inner = outer
    (first, end) = neighbors(slots, index, inner)
    for slot in slots[first..end] {
      if reach_in_line(font, slot) is some(reach) and reach.meets(inner) {
        outer = outer.union(reach)
      }
    }
  }

  outer
}

// Returns a range of parts around `index`, outside which none can come into an area's columns.
fn neighbors(slots: [Slot], index: Int, area: Rect) -> (Int, Int) {
  proved require 0 <= index < slots.size and reach_is_in_order(slots)
  claim never panics
  claim terminates
  claim 0 <= result.0 <= index < result.1 <= slots.size
  claim every other in 0..result.0 { slots[other].reach_right <= area.left }
  claim every other in result.1..slots.size { slots[other].reach_left >= area.right }

  var first = index, end = index + 1
  while first > 0 and slots[first - 1].reach_right > area.left { first -= 1 }
  while end < slots.size and slots[end].reach_left < area.right { end += 1 }
  (first, end)
}

// Whether a part is a mark that might meet an area, with one of its choices.
fn can_reach(font: Font, slot: Slot, area: Rect) -> Bool {
  proved require is_placed(font, slot)
  claim never panics
  claim result == is_in_reach(font, slot, area)

  reach_in_line(font, slot) is some(reach) and reach.meets(area)
}

// Returns a rectangle of the line around all of a mark's choices, or none for a letter.
inline fn reach_in_line(font: Font, slot: Slot) -> Rect? {
  :mark(role) = font.pieces[slot.piece].role else return none
  choice = role.choices[slot.choice]
  role.reach.moved(slot.x - choice.x, slot.y - choice.y)
}
