// Finds how far a row has to drop to be clear of the rows before it.
//
// Each `drop_` function is given the least y that the lower row's headline may have, and returns
// the least from there on that also clears something above. Its `x` and `y` say where the lower
// thing's origin would be, from the upper's, if that headline were at 0.

part proofs/stacking

must only panic explicitly

import ./bitmap { Bitmap }
import ./font { Font }
import ./geometry { nowhere }
import ./pixels { Pixel, crowds, is_too_high }
import ./row { RowSlot, farthest_row }
import ./slot { Slot, can_search_left, is_placed, line_limit }

// Fills in what a search needs to know about a row's parts.
internal fn survey(edit row: RowSlot, slots: [Slot]) {
  proved require every slot in slots { slot.area.is_within(line_limit) }
  claim never panics
  claim row == RowSlot { ..old row, top: row.top, bottom: row.bottom, span: row.span }
  claim is_survey(slots, row.top, row.bottom, row.span)

  var area = nowhere, right = -line_limit, span = 0
  for done, slot in slots {
    invariant area.is_within(line_limit)
      and -line_limit <= right <= line_limit
      and 0 <= span <= 2 * line_limit
    invariant every index in 0..done {
      slots[index].area.right <= right
        and (slots[index].area.is_empty() or area.encloses(slots[index].area))
    }

    area = area.union(slot.area)
    right = max(right, slot.area.right)
    span = max(span, right - slot.area.left)
  }

  row.top = area.top
  row.bottom = area.bottom
  row.span = span
}

internal fn drop_row(
  font: Font,
  slots: [Slot],
  earlier: [RowSlot],
  row: RowSlot,
  least: Int,
) -> Int {
  proved require is_searchable(font, slots, row) and 0 <= least <= lowest
  proved require (every above in earlier { is_searchable(font, slots, above) })
    and are_linked(earlier)
  claim never panics
  claim terminates
  claim least <= result <= lowest
  claim every at: Int {
    at < least or crowds_rows(font, slots, earlier, row.own(slots), row.x, at) == (at < result)
  }

  var headline = least, end = earlier.size
  while last_row_below(earlier, end, headline + row.top - font.style.clearance) is some(number) {
    decreases end

    invariant every done in end..earlier.size {
      every at: Int {
        at < headline or not crowds_row(font, slots, earlier[done], row.own(slots), row.x, at)
      }
    }

    proof rows_are_apart(font, slots, earlier, row)
    headline = drop_parts(font, slots, earlier[number], row, headline)
    end = number
  }

  proof rows_are_apart(font, slots, earlier, row)
  headline
}

fn drop_parts(font: Font, slots: [Slot], above: RowSlot, row: RowSlot, least: Int) -> Int {
  proved require is_searchable(font, slots, above) and is_searchable(font, slots, row)
  proved require 0 <= least <= lowest
  claim never panics
  claim terminates
  claim least <= result <= lowest
  claim every at: Int {
    at < least or crowds_row(font, slots, above, row.own(slots), row.x, at) == (at < result)
  }

  (upper, lower) = (slots[above.first..above.end], slots[row.first..row.end])
  (x, y) = (row.x - above.x, -above.y)
  var headline = least
  for done, slot in lower {
    invariant every at: Int {
      if least <= at < headline { crowds_row(font, slots, above, lower, row.x, at) }
    }

    invariant every index in 0..done {
      every at: Int {
        at < headline or not crowds_parts(font, upper, lower[index], x, y, at)
      }
    }

    headline = drop_part(font, upper, above.span, slot, x, y, headline)
  }

  headline
}

// Returns the last row before `end` whose bottom edge is below y.
internal fn last_row_below(rows: [RowSlot], end: Int, y: Int) -> Int? {
  proved require 0 <= end <= rows.size and are_linked(rows)
  claim never panics
  claim terminates
  claim if result is some(found) { 0 <= found < end }
  claim every other in (result else -1) + 1..end { rows[other].y + rows[other].bottom <= y }

  var number = end - 1
  while number >= 0 {
    decreases number

    if rows[number].y + rows[number].bottom > y { return number }
    number = try rows[number].deeper
  }

  none
}

// Clears a row's parts, of which it only looks at those that are nearby.
fn drop_part(font: Font, upper: [Slot], span: Int, lower: Slot, x: Int, y: Int, least: Int) -> Int {
  proved require (every slot in upper { is_placed(font, slot) }) and is_placed(font, lower)
  proved require can_search_left(upper) and is_span(upper, span)
  proved require is_offset(x, y, line_limit * 2) and 0 <= least <= lowest
  claim never panics
  claim terminates
  claim least <= result <= lowest
  claim every at: Int {
    at < least or crowds_parts(font, upper, lower, x, y, at) == (at < result)
  }

  proof parts_are_apart(font, upper, lower, x, y)
  near = lower.area.moved(x, y).grown(font.style.clearance)
  var headline = least
  for index in upper.partition_point(slot => slot.reach_right <= near.left)..upper.size {
    invariant every done in 0..index {
      every at: Int {
        at < headline or not crowds(font, upper[done].spot(), lower.spot(), x, y, at)
      }
    }

    slot = upper[index]
    if slot.area.right - span >= near.right { break }
    if slot.area.bottom > headline + near.top {
      headline = drop_pair(font, slot, lower, x, y, headline)
    }
  }

  headline
}

fn drop_pair(font: Font, upper: Slot, lower: Slot, x: Int, y: Int, least: Int) -> Int {
  proved require is_placed(font, upper) and is_placed(font, lower)
  proved require is_offset(x, y, line_limit * 2) and least <= lowest
  claim never panics
  claim least <= result <= lowest
  claim every at: Int {
    at < least or crowds(font, upper.spot(), lower.spot(), x, y, at) == (at < result)
  } by {
    bitmaps_find_crowding(font, upper, lower, x, y, at)
  }

  above = font.shapes[upper.shape]
  below = font.shapes[lower.shape]
  (across, down) = (x + lower.x - upper.x, y + lower.y - upper.y)
  clearance = font.style.clearance
  var headline = drop_bitmap(above.ink, below.ink, clearance, across, down, least)
  headline = drop_bitmap(above.ink, below.opening, clearance, across, down, headline)
  headline = drop_bitmap(above.opening, below.ink, clearance, across, down, headline)
  drop_bitmap(above.opening, below.opening, clearance, across, down, headline)
}

fn drop_bitmap(upper: Bitmap, lower: Bitmap, clearance: u8, x: Int, y: Int, least: Int) -> Int {
  proved require is_offset(x, y, line_limit * 3) and least <= lowest
  claim never panics
  claim least <= result <= lowest
  claim every at: Int {
    at < least or crowds_bitmap(upper, lower, clearance, x, y, at) == (at < result)
  }

  var headline = least
  left = max(lower.bounds.left, upper.bounds.left - x - clearance)
  right = min(lower.bounds.right, upper.bounds.right - x + clearance)
  for column in left..right {
    invariant every at: Int {
      if least <= at < headline { crowds_bitmap(upper, lower, clearance, x, y, at) }
    }

    invariant every p: Pixel {
      every q: Pixel {
        q.x >= column or not crowds_at(upper, lower, clearance, x, y + headline, p, q)
      }
    }

    top = highest_ink(lower, column) else continue
    bottom = lowest_ink(upper, x + column - clearance, x + column + clearance + 1) else continue
    headline = max(headline, bottom + clearance + 1 - top - y)
  }

  headline
}

fn highest_ink(bitmap: Bitmap, x: Int) -> Int? {
  claim never panics
  claim if result is some(top) { bitmap.is_inked(x, top) }
  claim every y in bitmap.bounds.top..(result else bitmap.bounds.bottom) {
    not bitmap.is_inked(x, y)
  }

  for y in bitmap.bounds.top..bitmap.bounds.bottom {
    if bitmap.has_ink(x, y) { return y }
  }

  none
}

fn lowest_ink(bitmap: Bitmap, left: Int, right: Int) -> Int? {
  claim never panics
  claim if result is some(bottom) {
    any x in left..right { bitmap.is_inked(x, bottom) }
  }

  claim every y in (result else (bitmap.bounds.top - 1)) + 1..bitmap.bounds.bottom {
    every x in left..right { not bitmap.is_inked(x, y) }
  }

  for y in reverse bitmap.bounds.top..bitmap.bounds.bottom {
    for x in left..right {
      if bitmap.has_ink(x, y) { return y }
    }
  }

  none
}

// Whether the parts of a row that started at x and `headline` would crowd those of an earlier row.
internal spec fn crowds_rows(
  font: Font,
  slots: [Slot],
  earlier: [RowSlot],
  lower: [Slot],
  x: Int,
  headline: Int,
) -> Bool {
  opaque
  any above in earlier { crowds_row(font, slots, above, lower, x, headline) }
}

internal spec fn crowds_row(
  font: Font,
  slots: [Slot],
  above: RowSlot,
  lower: [Slot],
  x: Int,
  headline: Int,
) -> Bool {
  opaque
  any slot in lower {
    crowds_parts(font, above.own(slots), slot, x - above.x, -above.y, headline)
  }
}

internal spec fn crowds_parts(
  font: Font,
  upper: [Slot],
  lower: Slot,
  x: Int,
  y: Int,
  headline: Int,
) -> Bool {
  opaque
  any slot in upper { crowds(font, slot.spot(), lower.spot(), x, y, headline) }
}
