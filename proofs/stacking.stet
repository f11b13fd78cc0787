// What the searches rely on, and lemmas that tie bitmaps and areas to the rule about pixels.

part of stacking

// No row ever has to drop below this.
const lowest = farthest_row + 4 * line_limit

spec fn is_offset(x: Int, y: Int, slack: Int) -> Bool {
  -farthest_row - slack <= x <= farthest_row + slack and -farthest_row - slack <= y <= slack
}

spec fn is_span(slots: [Slot], span: Int) -> Bool {
  0 <= span <= 2 * line_limit and every later in 0..slots.size {
    every index in 0..later + 1 { slots[index].area.right - span <= slots[later].area.left }
  }
}

spec fn is_survey(slots: [Slot], top: Int, bottom: Int, span: Int) -> Bool {
  -line_limit <= top <= line_limit
    and -line_limit <= bottom <= line_limit
    and is_span(slots, span)
    and every slot in slots {
      slot.area.is_empty() or (top <= slot.area.top and slot.area.bottom <= bottom)
    }
}

internal spec fn is_searchable(font: Font, slots: [Slot], row: RowSlot) -> Bool {
  opaque
  row.is_line(font, slots)
    and row.is_in_range()
    and is_survey(row.own(slots), row.top, row.bottom, row.span)
}

internal spec fn are_linked(rows: [RowSlot]) -> Bool {
  opaque
  every number, row in rows { is_linked(rows, number, row) }
}

internal spec fn is_linked(rows: [RowSlot], number: Int, row: RowSlot) -> Bool {
  number <= rows.size
    and row.is_in_range()
    and -line_limit <= row.bottom <= line_limit
    and (if row.deeper is some(deeper) { 0 <= deeper < number } else { true })
    and every other in (row.deeper else -1) + 1..number {
      rows[other].y + rows[other].bottom <= row.y + row.bottom
    }
}

spec fn crowds_bitmap(
  upper: Bitmap,
  lower: Bitmap,
  clearance: Int,
  x: Int,
  y: Int,
  headline: Int,
) -> Bool {
  opaque
  any p: Pixel {
    any q: Pixel { crowds_at(upper, lower, clearance, x, y + headline, p, q) }
  }
}

spec fn crowds_at(
  upper: Bitmap,
  lower: Bitmap,
  clearance: Int,
  x: Int,
  y: Int,
  p: Pixel,
  q: Pixel,
) -> Bool {
  upper.is_inked(p.x, p.y)
    and lower.is_inked(q.x, q.y)
    and is_too_high(q.x + x - p.x, q.y + y - p.y, clearance)
}

proof fn covering(font: Font, slot: Slot, p: Pixel) {
  require is_placed(font, slot)

  spec shape = font.shapes[slot.shape]
  spec (x, y) = (p.x - slot.x, p.y - slot.y)
  claim slot.spot().covers(font, p) == (shape.ink.is_inked(x, y) or shape.opening.is_inked(x, y))
  claim if slot.spot().covers(font, p) {
    slot.area.left <= p.x < slot.area.right and slot.area.top <= p.y < slot.area.bottom
  }
}

proof fn bitmaps_find_crowding(font: Font, upper: Slot, lower: Slot, x: Int, y: Int, at: Int) {
  require is_placed(font, upper), is_placed(font, lower)

  spec (above, below) = (font.shapes[upper.shape], font.shapes[lower.shape])
  spec (across, down) = (x + lower.x - upper.x, y + lower.y - upper.y)
  spec clearance = Int(font.style.clearance)
  spec is_found = crowds_bitmap(above.ink, below.ink, clearance, across, down, at)
    or crowds_bitmap(above.ink, below.opening, clearance, across, down, at)
    or crowds_bitmap(above.opening, below.ink, clearance, across, down, at)
    or crowds_bitmap(above.opening, below.opening, clearance, across, down, at)
  claim is_found == crowds(font, upper.spot(), lower.spot(), x, y, at)

  prove every p: Pixel {
    every q: Pixel {
      if upper.spot().covers(font, p)
          and lower.spot().covers(font, q)
          and is_too_high(q.x + x - p.x, q.y + y + at - p.y, clearance) {
        is_found
      }
    }
  } by {
    covering(font, upper, p)
    covering(font, lower, q)
  }

  prove every p: Pixel {
    every q: Pixel {
      if (above.ink.is_inked(p.x, p.y) or above.opening.is_inked(p.x, p.y))
          and (below.ink.is_inked(q.x, q.y) or below.opening.is_inked(q.x, q.y))
          and is_too_high(q.x + across - p.x, q.y + down + at - p.y, clearance) {
        crowds(font, upper.spot(), lower.spot(), x, y, at)
      }
    }
  } by {
    covering(font, upper, Pixel { x: p.x + upper.x, y: p.y + upper.y })
    covering(font, lower, Pixel { x: q.x + lower.x, y: q.y + lower.y })
  }
}

// A part can only crowd those whose areas are near its own.
proof fn parts_are_apart(font: Font, upper: [Slot], lower: Slot, x: Int, y: Int) {
  require is_placed(font, lower), every slot in upper { is_placed(font, slot) }
  claim every slot in upper {
    every at: Int {
      if crowds(font, slot.spot(), lower.spot(), x, y, at) {
        areas_crowd(font, slot, lower, x, y + at)
      }
    }
  } by {
    crowding_areas(font, slot, lower, x, y, at)
  }
}

spec fn areas_crowd(font: Font, upper: Slot, lower: Slot, x: Int, y: Int) -> Bool {
  not upper.area.is_empty()
    and not lower.area.is_empty()
    and upper.area.left < lower.area.right + x + font.style.clearance
    and upper.area.right > lower.area.left + x - font.style.clearance
    and upper.area.bottom > lower.area.top + y - font.style.clearance
}

proof fn crowding_areas(font: Font, upper: Slot, lower: Slot, x: Int, y: Int, at: Int) {
  require is_placed(font, upper), is_placed(font, lower)
  claim if crowds(font, upper.spot(), lower.spot(), x, y, at) {
    areas_crowd(font, upper, lower, x, y + at)
  }

  prove every p: Pixel {
    every q: Pixel {
      if upper.spot().covers(font, p)
          and lower.spot().covers(font, q)
          and is_too_high(q.x + x - p.x, q.y + y + at - p.y, font.style.clearance) {
        areas_crowd(font, upper, lower, x, y + at)
      }
    }
  } by {
    covering(font, upper, p)
    covering(font, lower, q)
  }
}

// A row can't crowd one that's wholly above it.
proof fn rows_are_apart(font: Font, slots: [Slot], earlier: [RowSlot], row: RowSlot) {
  require is_searchable(font, slots, row),
    every above in earlier { is_searchable(font, slots, above) }
  claim every above in earlier {
    every at: Int {
      if crowds_row(font, slots, above, row.own(slots), row.x, at) {
        above.y + above.bottom > at + row.top - font.style.clearance
      }
    }
  } by {
    prove every lower in row.own(slots) {
      every upper in above.own(slots) {
        if crowds(font, upper.spot(), lower.spot(), row.x - above.x, -above.y, at) {
          above.y + above.bottom > at + row.top - font.style.clearance
        }
      }
    } by {
      crowding_areas(font, upper, lower, row.x - above.x, -above.y, at)
    }
  }
}
