// What's known about each row of a label.

import ./attach { Part, are_at_home, are_attached }
import ./bounds { encloses_tightly }
import ./choices { are_resolved }
import ./collide { Collision, are_flagged, reports }
import ./font { Font }
import ./geometry { Rect }
import ./promises {
  clear_defaults_are_kept, is_bounds_of_ink, is_headline_unbroken, marks_stay_over_letters,
  openings_stay_open,
}
import ./slot { Slot, are_placed, can_search_left, line_limit }
import ./words { ends_word, is_in_space }

// A row's slots are just those of a line of its own parts, so their positions and indexes are
// measured from the row's start. So are `ink` and `collision`.
internal data RowSlot {
  // The indexes in the label of its first part, and of the part after its last.
  first: Int = 0,
  end: Int = 0,

  // The bounds of that line, and one of its collisions.
  ink: Rect? = none,
  collision: Collision? = none,

  // Where its pen starts in the field, and the top of its headline.
  x: Int = 0,
  y: Int = 0,

  // The edges of its parts' areas, measured from its headline.
  top: Int = 0,
  bottom: Int = 0,

  // No part's area starts more than this far left of where an earlier one's ends, so a search to
  // the right can stop.
  span: Int = 0,

  // The last row before it whose bottom is lower, so that a search upward can skip those between.
  deeper: Int? = none,
}

// No row starts further right or down than this, which keeps every position inside an Int.
internal const farthest_row = 1 << 62

// Turns bounds that are measured from the row's start into the field's.
internal fn RowSlot.in_field(self, bounds: Rect?) -> Rect? { (try bounds).moved(@x, @y) }

internal spec fn RowSlot.own(self, slots: [Slot]) -> [Slot] {
  if 0 <= @first <= @end <= slots.size { slots[@first..@end] } else { [] }
}

internal spec fn RowSlot.is_in_range(self) -> Bool {
  -line_limit <= @x <= farthest_row + line_limit and 0 <= @y <= farthest_row
}

internal spec fn RowSlot.is_same_line(self, other: RowSlot) -> Bool {
  @first == other.first
    and @end == other.end
    and @ink == other.ink
    and @collision == other.collision
}

internal spec fn RowSlot.ink_width(self) -> Int {
  if @ink is some(ink) { ink.right - ink.left } else { 0 }
}

// Whether a row keeps every claim that a Line does.
internal spec fn RowSlot.is_line(self, font: Font, slots: [Slot]) -> Bool {
  0 <= @first < @end <= slots.size
    and (if @ink is some(ink) { ink.is_within(line_limit) and not ink.is_empty() } else { true })
    and keeps_line_rules(font, slots[@first..@end], @ink, @collision)
}

internal spec fn keeps_line_rules(
  font: Font,
  slots: [Slot],
  ink: Rect?,
  collision: Collision?,
) -> Bool {
  opaque
  are_placed(font, slots)
    and can_search_left(slots)
    and reports(font, slots, collision)
    and are_flagged(font, slots)
    and are_resolved(font, slots)
    and marks_stay_over_letters(font, slots)
    and clear_defaults_are_kept(font, slots)
    and is_headline_unbroken(font, slots)
    and openings_stay_open(font, slots)
    and is_bounds_of_ink(ink, font, slots)
    and encloses_tightly(ink, font, slots)
}

internal spec fn are_lines(font: Font, slots: [Slot], rows: [RowSlot]) -> Bool {
  every row in rows { row.is_line(font, slots) }
}

internal spec fn are_in_order(rows: [RowSlot]) -> Bool {
  every later in 0..rows.size {
    every number in 0..later { rows[number].end <= rows[later].first }
  }
}

// Whether a row starts and ends with a word, and has its own parts, each where a line would put it.
internal spec fn RowSlot.has_words(self, font: Font, parts: [Part], slots: [Slot]) -> Bool {
  0 <= @first < @end <= min(parts.size, slots.size)
    and not is_in_space(font, parts, @first)
    and ends_word(font, parts, @end)
    and are_laid_out(font, parts[@first..@end], slots[@first..@end])
}

internal spec fn are_laid_out(font: Font, parts: [Part], slots: [Slot]) -> Bool {
  opaque
  are_attached(font, parts, slots) and are_at_home(font, parts, slots)
}

// Whether the parts before `end` that are in no row are all spaces.
internal spec fn only_spaces_are_left(
  font: Font,
  parts: [Part],
  rows: [RowSlot],
  end: Int,
) -> Bool {
  every index in 0..end {
    is_in_space(font, parts, index) or any row in rows { row.first <= index < row.end }
  }
}
