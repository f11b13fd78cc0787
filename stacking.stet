// Finds how far a row has to drop to be clear of the rows before it.
//
// Each `drop_` function is given the least y that the lower row's headline may have, and returns
// the least from there on that also clears something above. Its `x` and `y` say where the lower
// thing's origin would be, from the upper's, if that headline were at 0.

must only panic explicitly

import ./bitmap { Bitmap }
import ./font { Font }
import ./geometry { nowhere }
import ./row { RowSlot }
import ./slot { Slot }

// Fills in what a search needs to know about a row's parts.
internal fn survey(edit row: RowSlot, slots: [Slot]) {
  var area = nowhere, span = 0
  for slot in slots {
    area = area.union(slot.area)
    span = max(span, slot.reach_right - slot.area.left)
  }

  row.top = area.top
  row.bottom = area.bottom
  row.span = span
}

internal fn drop_row(
  font: Font,
  slots: [Slot],
  earlier: [RowSlot],
  row: RowSlot,
  least: Int,
) -> Int {
  var headline = least, end = earlier.size
  while last_row_below(earlier, end, headline + row.top - font.style.clearance) is some(number) {
    above = earlier[number]
    for slot in slots[row.first..row.end] {
      upper = slots[above.first..above.end]
      headline = drop_part(font, upper, above.span, slot, row.x - above.x, -above.y, headline)
    }

    end = number
  }

  headline
}

// Returns the last row before `end` whose bottom edge is below y.
internal fn last_row_below(rows: [RowSlot], end: Int, y: Int) -> Int? {
  var number = end - 1
  while number >= 0 {
    if rows[number].y + rows[number].bottom > y { return number }
    number = try rows[number].deeper
  }

  none
}

// Clears a row's parts, of which it only looks at those that are nearby.
fn drop_part(font: Font, upper: [Slot], span: Int, lower: Slot, x: Int, y: Int, least: Int) -> Int {
  near = lower.area.moved(x, y).grown(font.style.clearance)
  var headline = least
  for index in upper.partition_point(slot => slot.reach_right <= near.left)..upper.size {
    slot = upper[index]
    if slot.area.right - span >= near.right { break }
    if slot.area.bottom > headline + near.top {
      headline = drop_pair(font, slot, lower, x, y, headline)
    }
  }

  headline
}

fn drop_pair(font: Font, upper: Slot, lower: Slot, x: Int, y: Int, least: Int) -> Int {
  above = font.shapes[upper.shape]
  below = font.shapes[lower.shape]
  (across, down) = (x + lower.x - upper.x, y + lower.y - upper.y)
  clearance = font.style.clearance
  var headline = drop_bitmap(above.ink, below.ink, clearance, across, down, least)
  headline = drop_bitmap(above.ink, below.opening, clearance, across, down, headline)
  headline = drop_bitmap(above.opening, below.ink, clearance, across, down, headline)
  drop_bitmap(above.opening, below.opening, clearance, across, down, headline)
}

fn drop_bitmap(upper: Bitmap, lower: Bitmap, clearance: u8, x: Int, y: Int, least: Int) -> Int {
  var headline = least
  left = max(lower.bounds.left, upper.bounds.left - x - clearance)
  right = min(lower.bounds.right, upper.bounds.right - x + clearance)
  for column in left..right {
    top = highest_ink(lower, column) else continue
    bottom = lowest_ink(upper, x + column - clearance, x + column + clearance + 1) else continue
    headline = max(headline, bottom + clearance + 1 - top - y)
  }

  headline
}

fn highest_ink(bitmap: Bitmap, x: Int) -> Int? {
  for y in bitmap.bounds.top..bitmap.bounds.bottom {
    if bitmap.has_ink(x, y) { return y }
  }

  none
}

fn lowest_ink(bitmap: Bitmap, left: Int, right: Int) -> Int? {
  for y in reverse bitmap.bounds.top..bitmap.bounds.bottom {
    for x in left..right {
      if bitmap.has_ink(x, y) { return y }
    }
  }

  none
}
