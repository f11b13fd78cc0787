// What the reader of a wrapped label can count on seeing. Only claims use these.

part proofs/label_promises

import ./field { Field }
import ./font { Font }
import ./geometry { Rect }
import ./pixels { Pixel }
import ./promises { is_inked }
import ./row { RowSlot, are_lines }
import ./screen { Screen }
import ./slot { Slot }
import ./stacking { crowds_row, crowds_rows }

// Whether a row has ink at a position in the field.
internal spec fn is_inked_by(font: Font, slots: [Slot], row: RowSlot, x: Int, y: Int) -> Bool {
  is_inked(font, row.own(slots), x - row.x, y - row.y)
}

internal spec fn is_inked_by_any(
  font: Font,
  slots: [Slot],
  rows: [RowSlot],
  x: Int,
  y: Int,
) -> Bool {
  any row in rows { is_inked_by(font, slots, row, x, y) }
}

internal spec fn stays_in_field(font: Font, slots: [Slot], rows: [RowSlot], width: Int) -> Bool {
  opaque
  every p: Pixel {
    if is_inked_by_any(font, slots, rows, p.x, p.y) { 0 <= p.x < width }
  }
}

internal spec fn is_aligned(row: RowSlot, field: Field) -> Bool {
  ink = row.ink else return true
  (before, after) = (row.x + ink.left, field.width - (row.x + ink.right))
  before >= 0 and after >= 0 and match field.alignment {
    :left => before == 0
    :center => after == before or after == before + 1
    :right => after == 0
  }
}

// Whether a row's headline is at the first place, from a pitch below the last one's, where it
// crowds no earlier row.
internal spec fn is_stacked(
  font: Font,
  slots: [Slot],
  earlier: [RowSlot],
  row: RowSlot,
  pitch: Int,
) -> Bool {
  opaque
  previous = earlier.last() else return row.y == 0
  row.y >= previous.y + pitch
    and not crowds_rows(font, slots, earlier, row.own(slots), row.x, row.y)
    and every y in previous.y + pitch..row.y {
      crowds_rows(font, slots, earlier, row.own(slots), row.x, y)
    }
}

// Whether no ink or opening of one row is within the clearance of another row's. So parts of
// different rows never collide, and no row has ink in another's opening.
internal spec fn rows_keep_apart(font: Font, slots: [Slot], rows: [RowSlot]) -> Bool {
  opaque
  every later in 0..rows.size {
    every number in 0..later { keep_apart(font, slots, rows[number], rows[later]) }
  }
}

spec fn keep_apart(font: Font, slots: [Slot], a: RowSlot, b: RowSlot) -> Bool {
  opaque
  clearance = Int(font.style.clearance)
  every p: Pixel {
    every q: Pixel {
      if is_covered(font, a.own(slots), p) and is_covered(font, b.own(slots), q) {
        not -clearance <= (a.x + p.x) - (b.x + q.x) <= clearance
          or not -clearance <= (a.y + p.y) - (b.y + q.y) <= clearance
      }
    }
  }
}

spec fn is_covered(font: Font, slots: [Slot], p: Pixel) -> Bool {
  any slot in slots { slot.spot().covers(font, p) }
}

// Whether all of the rows' ink is inside `bounds`, and some of it is against each edge.
internal spec fn is_bounds_of_rows(
  bounds: Rect?,
  font: Font,
  slots: [Slot],
  rows: [RowSlot],
) -> Bool {
  opaque
  outer = bounds else return every p: Pixel { not is_inked_by_any(font, slots, rows, p.x, p.y) }
  (every p: Pixel {
    if is_inked_by_any(font, slots, rows, p.x, p.y) {
      outer.left <= p.x < outer.right and outer.top <= p.y < outer.bottom
    }
  })
    and (any y in outer.top..outer.bottom { is_inked_by_any(font, slots, rows, outer.left, y) })
    and (any y in outer.top..outer.bottom {
      is_inked_by_any(font, slots, rows, outer.right - 1, y)
    })
    and (any x in outer.left..outer.right { is_inked_by_any(font, slots, rows, x, outer.top) })
    and (any x in outer.left..outer.right {
      is_inked_by_any(font, slots, rows, x, outer.bottom - 1)
    })
}

// Whether each pixel of a buffer shows ink just if it did before, or a row has ink there.
internal spec fn adds_rows(
  font: Font,
  slots: [Slot],
  rows: [RowSlot],
  screen: Screen,
  before: [u8],
  after: [u8],
  x: Int,
  y: Int,
) -> Bool {
  opaque
  after.size == before.size and every at in 0..after.size {
    every bit in 0..8 {
      screen.shows_ink(after[at], bit)
        == (screen.shows_ink(before[at], bit)
          or is_inked_by_any(
            font,
            slots,
            rows,
            screen.column_of(at, bit) - x,
            screen.row_of(at) - y,
          ))
    }
  }
}
