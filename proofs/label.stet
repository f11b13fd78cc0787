// Lemmas that carry facts about each row over to the whole label.

part of label

// Whether nothing overflows when a row's positions and indexes are turned into the label's.
spec fn are_in_range(rows: [RowSlot]) -> Bool {
  every row in rows {
    row.is_in_range()
      and 0 <= row.first <= max_parts
      and (if row.ink is some(ink) {
        ink.is_within(line_limit) and not ink.is_empty()
      } else {
        true
      })
      and (if row.collision is some(pair) {
        0 <= pair.first < pair.second <= max_parts
      } else {
        true
      })
  }
}

// Whether `bounds` has each row's ink inside it, and one of them against each of its edges.
spec fn encloses_rows(bounds: Rect?, rows: [RowSlot]) -> Bool {
  outer = bounds else return every row in rows { row.ink is none }
  (every row in rows {
    if row.ink is some(ink) {
      outer.left <= row.x + ink.left
        and outer.top <= row.y + ink.top
        and outer.right >= row.x + ink.right
        and outer.bottom >= row.y + ink.bottom
    }
  })
    and (any row in rows { row.ink is some(ink) and outer.left == row.x + ink.left })
    and (any row in rows { row.ink is some(ink) and outer.top == row.y + ink.top })
    and (any row in rows { row.ink is some(ink) and outer.right == row.x + ink.right })
    and (any row in rows { row.ink is some(ink) and outer.bottom == row.y + ink.bottom })
}

proof fn row_bounds_fit_the_ink(bounds: Rect?, font: Font, slots: [Slot], rows: [RowSlot]) {
  require are_lines(font, slots, rows), encloses_rows(bounds, rows)
  claim is_bounds_of_rows(bounds, font, slots, rows)

  prove every p: Pixel {
    every row in rows {
      if is_inked_by(font, slots, row, p.x, p.y) {
        bounds is some(outer)
          and outer.left <= p.x < outer.right
          and outer.top <= p.y < outer.bottom
      }
    }
  }

  prove every number, row in rows { has_ink_on_its_edges(font, slots, rows, row) } by {
    edges_have_ink(font, slots, rows, number)
  }
}

spec fn has_ink_on_its_edges(font: Font, slots: [Slot], rows: [RowSlot], row: RowSlot) -> Bool {
  ink = row.ink else return true
  (left, top) = (row.x + ink.left, row.y + ink.top)
  (right, bottom) = (row.x + ink.right, row.y + ink.bottom)
  (any y in top..bottom { is_inked_by_any(font, slots, rows, left, y) })
    and (any y in top..bottom { is_inked_by_any(font, slots, rows, right - 1, y) })
    and (any x in left..right { is_inked_by_any(font, slots, rows, x, top) })
    and (any x in left..right { is_inked_by_any(font, slots, rows, x, bottom - 1) })
}

proof fn edges_have_ink(font: Font, slots: [Slot], rows: [RowSlot], number: Int) {
  require 0 <= number < rows.size, is_bounds_of_ink(rows[number].ink, font, rows[number].own(slots))
  claim has_ink_on_its_edges(font, slots, rows, rows[number])

  row = rows[number]
  if row.ink is some(ink) {
    prove every y in ink.top..ink.bottom {
      every x in ink.left..ink.right {
        if is_inked(font, row.own(slots), x, y) {
          is_inked_by_any(font, slots, rows, row.x + x, row.y + y)
        }
      }
    }
  }
}

spec fn is_from_a_row(found: Collision?, rows: [RowSlot]) -> Bool {
  pair = found else return every row in rows { row.collision is none }
  any row in rows {
    row.collision is some(own)
      and pair.first == row.first + own.first
      and pair.second == row.first + own.second
  }
}

proof fn reporting(font: Font, slots: [Slot], rows: [RowSlot], found: Collision?) {
  require are_lines(font, slots, rows), is_from_a_row(found, rows)
  claim reports_rows(font, slots, rows, found)
}
