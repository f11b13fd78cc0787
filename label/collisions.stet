// Tells of the collisions that are left in a label's rows, with parts numbered through the label.

part of label

// Calls `visit` once for each pair of parts that collide.
pub fn Label.each_collision<E>(self, visit: fn(Collision) fails E) fails E {
  claim before report(first, second, _) { @is_collision(first, second) } except [visit]
  claim before report(first, second, _) { not report(first, second) called } except [visit]
  claim if succeeds { @are_reported(@size) } except [visit]

  for number, row in @rows[..@row_count] {
    invariant every done in @rows[..number] {
      are_reported(@font.value, done.own(@slots[..@size]), done.first, done.end - done.first)
    }

    invariant every report(_, later, _) returned _ { number > 0 and later < @rows[number - 1].end }
    invariant report never failed

    report_collisions(@font.value, @slots_of(row), row.first, visit)
  }
}

fn first_collision(rows: [RowSlot]) -> Collision? {
  proved require are_in_range(rows)
  claim never panics
  claim is_from_a_row(result, rows)

  for row in rows {
    if row.collision is some(pair) {
      return Collision { first: row.first + pair.first, second: row.first + pair.second }
    }
  }

  none
}

spec fn Label.is_collision(self, first: Int, second: Int) -> Bool {
  collide_in_a_row(@font.value, @slots[..@size], @rows[..@row_count], first, second)
}

// Whether each collision among the parts before `end` has been reported.
spec fn Label.are_reported(self, end: Int) -> Bool {
  every second in 0..end {
    every first in 0..second {
      if @is_collision(first, second) { report(first, second) called }
    }
  }
}

// Whether `found` is two parts that collide, or none if no two do.
spec fn reports_rows(font: Font, slots: [Slot], rows: [RowSlot], found: Collision?) -> Bool {
  opaque
  if found is some(pair) {
    return collide_in_a_row(font, slots, rows, pair.first, pair.second)
  }

  every second in 0..slots.size {
    every first in 0..second { not collide_in_a_row(font, slots, rows, first, second) }
  }
}

// Rows keep apart, so there are no other collisions.
spec fn collide_in_a_row(
  font: Font,
  slots: [Slot],
  rows: [RowSlot],
  first: Int,
  second: Int,
) -> Bool {
  opaque
  any row in rows {
    is_collision(font, row.own(slots), first - row.first, second - row.first)
  }
}
