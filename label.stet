// A label that's wrapped into a field, and can be laid out again and again in the same memory.
// This file lays it out and says where its parts went. The rest of its methods are in label/.

part label/collisions, label/drawing, label/highlight, proofs/label

must only panic explicitly

import ./attach { LayoutError, Part, are_well_formed, max_parts }
import ./collide { Collision, is_collision }
import ./draw { DrawError, check_room, is_safe_start, lacks_room, stamp_parts }
import ./field { Field, FieldError }
import ./font { Font }
import ./geometry { Rect, nowhere }
import ./label_promises {
  adds_rows, aligned_rows_stay_in, is_aligned, is_bounds_of_rows, is_inked_by, is_inked_by_any,
  is_stacked, rows_keep_apart, stacked_rows_keep_apart, stays_in_field,
}
import ./line { Capacity, Line }
import ./pixels { Pixel }
import ./place { place_rows }
import ./placement { Placement, names_choice, placement_of }
import ./promises { is_bounds_of_ink, is_inked }
import ./report { are_reported, report, report_collisions }
import ./row { RowSlot, are_in_order, are_lines, only_spaces_are_left }
import ./screen { Screen, reversing }
import ./slot { Slot, is_clear, line_limit }
import ./wrap { break_rows }

pub type Label {
  font: Frozen<Font>,
  slots: List<Slot>,
  rows: List<RowSlot>,

  // Scratch space, in which each row is tried.
  line: Line,

  // The field that the rows are in. It isn't used while there are none.
  field: Field = Field { width: 1, pitch: 1 },

  // How many parts the label has, counting the spaces that are in no row.
  pub readonly size: Size = 0,

  pub readonly row_count: Size = 0,

  // The smallest rectangle of the field that has all of the ink, or none if there's no ink.
  pub readonly bounds: Rect? = none,

  // One of the collisions that are left, or none if the label is clear.
  pub readonly collision: Collision? = none,
} where row_count <= size <= slots.size <= max_parts and rows.size == slots.size
  claim identical(@line.font, @font) and @line.slots.size == @slots.size
  claim are_in_order(@rows[..@row_count]) and are_in_range(@rows[..@row_count])
  // Each row keeps every claim that a Line does.
  claim are_lines(@font.value, @slots[..@size], @rows[..@row_count])
  claim rows_keep_apart(@font.value, @slots[..@size], @rows[..@row_count])
  claim reports_rows(@font.value, @slots[..@size], @rows[..@row_count], @collision)
  claim is_bounds_of_rows(@bounds, @font.value, @slots[..@size], @rows[..@row_count])
  claim encloses_rows(@bounds, @rows[..@row_count])

// One row of a label.
pub data Row {
  // The indexes of its first part, and of the part after its last.
  first: Int,
  end: Int,

  // The top of its headline.
  y: Int,

  // The bounds of its ink, or none if it has none.
  bounds: Rect?,
}

// Makes an empty label with room for `capacity` parts, in any field. Nothing after this allocates.
pub fn Label.new(take font: Frozen<Font>, capacity: Capacity) -> Label {
  claim result.size == 0 and result.slots.size == capacity and identical(result.font, font)

  Label {
    font,
    slots: List.filled(capacity, Slot {}),
    rows: List.filled(capacity, RowSlot {}),
    line: Line.new(font, capacity),
  }
}

// Replaces the label's contents. If the parts are refused, the label is left empty.
pub fn Label.lay_out(edit self, parts: [Part], field: Field) fails LayoutError | FieldError {
  claim never allocates
  claim never panics
  claim terminates
  claim (fails LayoutError)
    == not (parts.size <= old @slots.size and are_well_formed(@font.value, parts))
  claim @size == if succeeds { parts.size } else { 0 }
  claim @slots.size == old @slots.size and identical(@font, old @font)
  claim if succeeds {
    @field == field and is_wrapped(@font.value, parts, field, @slots[..@size], @rows[..@row_count])
  }

  claim stays_in_field(@font.value, @slots[..@size], @rows[..@row_count], field.width)

  @row_count = 0
  @size = 0
  @bounds = none
  @collision = none
  if parts.size > @slots.size { fail LayoutError.no_room(parts.size) }

  count = arrange(@font.value, parts, field, edit @line, edit @slots[..parts.size], edit @rows)
  @field = field
  @size = parts.size
  @row_count = count
  @bounds = measure_rows(@rows[..count])
  @collision = first_collision(@rows[..count])
  proof {
    row_bounds_fit_the_ink(@bounds, @font.value, @slots[..@size], @rows[..count])
    reporting(@font.value, @slots[..@size], @rows[..count], @collision)
  }
}

// Gives every part its row and every row its place, and returns how many rows there are.
fn arrange(
  font: Font,
  parts: [Part],
  field: Field,
  edit line: Line,
  edit slots: [Slot],
  edit rows: [RowSlot],
) -> Size fails LayoutError | FieldError {
  proved require slots.size == parts.size <= min(rows.size, line.slots.size)
  proved require identical(line.font.value, font)
  claim never panics
  claim terminates
  claim (fails LayoutError) == not are_well_formed(font, parts)
  claim line.slots.size == old line.slots.size and identical(line.font, old line.font)
  claim if succeeds { result <= parts.size }
  claim if succeeds {
    are_in_order(rows[..result])
      and are_in_range(rows[..result])
      and are_lines(font, slots, rows[..result])
  }

  claim if succeeds { is_wrapped(font, parts, field, slots, rows[..result]) }
  claim if succeeds {
    stays_in_field(font, slots, rows[..result], field.width)
      and rows_keep_apart(font, slots, rows[..result])
  }

  count = break_rows(font, parts, field.width, edit line, edit slots, edit rows)
  place_rows(font, field, slots, edit rows[..count])
  proof {
    aligned_rows_stay_in(font, slots, rows[..count], field)
    stacked_rows_keep_apart(font, slots, rows[..count], field.pitch)
  }

  count
}

// Whether the rows have every word, whole, and each row is where the field calls for.
spec fn is_wrapped(
  font: Font,
  parts: [Part],
  field: Field,
  slots: [Slot],
  rows: [RowSlot],
) -> Bool {
  opaque
  only_spaces_are_left(font, parts, rows, parts.size) and every number, row in rows {
    row.has_words(font, parts, slots)
      and is_aligned(row, field)
      and is_stacked(font, slots, rows[..number], row, field.pitch)
  }
}

pub fn Label.row(self, number: Int) -> Row {
  require 0 <= number < @row_count
  claim never allocates
  claim never panics
  claim (result.first, result.end, result.y)
    == (@rows[number].first, @rows[number].end, @rows[number].y)
  claim is_bounds_of_rows(result.bounds, @font.value, @slots[..@size], @rows[number..=number]) by {
    row_bounds_fit_the_ink(result.bounds, @font.value, @slots[..@size], @rows[number..=number])
  }

  row = @rows[number]
  Row { first: row.first, end: row.end, y: row.y, bounds: row.in_field(row.ink) }
}

// Returns the number of a part's row, or none for a space at a break or at an end of the label.
pub fn Label.row_of(self, part: Int) -> Int? {
  require 0 <= part < @size
  claim never allocates
  claim never panics
  claim if result is some(found) { 0 <= found < @row_count }
  claim every other, row in @rows[..@row_count] {
    (result == other) == (row.first <= part < row.end)
  }

  number = @rows[..@row_count].partition_point(row => row.end <= part)
  if number < @row_count and @rows[number].first <= part { number } else { none }
}

// Says where a part went in the field.
pub fn Label.placement(self, part: Int) -> Placement {
  require 0 <= part < @size
  claim never allocates
  claim never panics
  claim if @row_of(part) is some(found) {
    describes(result, @font.value, @slots[..@size], @rows[found], part)
  } else {
    result == Placement { letter: part, bounds: none, collides: false }
  }

  number = @row_of(part) else return Placement { letter: part, bounds: none, collides: false }
  row = @rows[number]
  (slots, index) = (@slots_of(row), part - row.first)
  in_row = placement_of(@font.value, slots, index)
  Placement { ..in_row, letter: row.first + in_row.letter, bounds: row.in_field(in_row.bounds) }
}

spec fn describes(
  placement: Placement,
  font: Font,
  slots: [Slot],
  row: RowSlot,
  part: Int,
) -> Bool {
  (own, index) = (row.own(slots), part - row.first)
  slot = own.get(index) else return false
  placement.letter == row.first + slot.letter
    and placement.collides == not is_clear(font, own, slot.spot(), index)
    and names_choice(placement, font, slot)
    and any bounds: Rect? {
      is_bounds_of_ink(bounds, font, own[index..=index])
        and is_moved(bounds, placement.bounds, row.x, row.y)
    }
}

spec fn is_moved(before: Rect?, after: Rect?, x: Int, y: Int) -> Bool {
  from = before else return after is none
  after is some(to)
    and to.left == from.left + x
    and to.right == from.right + x
    and to.top == from.top + y
    and to.bottom == from.bottom + y
}

inline fn Label.slots_of(self, row: RowSlot) -> [Slot] {
  proved require 0 <= row.first <= row.end <= @size

  @slots[..@size][row.first..row.end]
}

fn measure_rows(rows: [RowSlot]) -> Rect? {
  proved require are_in_range(rows)
  claim never panics
  claim encloses_rows(result, rows)

  var bounds: Rect? = none
  for row in rows {
    ink = row.in_field(row.ink) else continue
    bounds = ink.union(bounds else nowhere)
  }

  bounds
}
