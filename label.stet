// A label that's wrapped into a field, and can be laid out again and again in the same memory.

must only panic explicitly

import ./attach { LayoutError, Part, max_parts }
import ./collide { Collision, last_collision }
import ./field { Field, FieldError }
import ./font { Font }
import ./geometry { Rect, nowhere }
import ./line { Capacity, DrawError, Line, Placement, placement_of, report, stamp_parts }
import ./place { place_rows }
import ./row { RowSlot }
import ./screen { Screen }
import ./slot { Slot }
import ./wrap { break_rows }

pub type Label {
  font: Frozen<Font>,
  slots: List<Slot>,
  rows: List<RowSlot>,

  // Scratch space, in which each row is tried.
  line: Line,

  // How many parts the label has, counting the spaces that are in no row.
  pub readonly size: Size = 0,

  pub readonly row_count: Size = 0,

  // The smallest rectangle of the field that has all of the ink, or none if there's no ink.
  pub readonly bounds: Rect? = none,

  // One of the collisions that are left, or none if the label is clear.
  pub readonly collision: Collision? = none,
} where row_count <= size <= slots.size <= max_parts and rows.size == slots.size

// One row of a label.
pub data Row {
  // The indexes of its first part, and of the part after its last.
  first: Int,
  end: Int,

  // The top of its headline.
  y: Int,

  // The bounds of its ink, or none if it has none.
  bounds: Rect?,
}

// Makes an empty label with room for `capacity` parts, in any field. Nothing after this allocates.
pub fn Label.new(take font: Frozen<Font>, capacity: Capacity) -> Label {
  Label {
    font,
    slots: List.filled(capacity, Slot {}),
    rows: List.filled(capacity, RowSlot {}),
    line: Line.new(font, capacity),
  }
}

// Replaces the label's contents. If the parts are refused, the label is left empty.
pub fn Label.lay_out(edit self, parts: [Part], field: Field) fails LayoutError | FieldError {
  claim never allocates

  @row_count = 0
  @size = 0
  @bounds = none
  @collision = none
  if parts.size > @slots.size { fail LayoutError.no_room(parts.size) }

  edit slots = @slots[..parts.size]
  count = break_rows(@font.value, parts, field.width, edit @line, edit slots, edit @rows)
  place_rows(@font.value, field, slots, edit @rows[..count])
  @size = parts.size
  @row_count = count
  @bounds = measure_rows(@rows[..count])
  @collision = first_collision(@rows[..count])
}

pub fn Label.row(self, number: Int) -> Row {
  require 0 <= number < @row_count
  claim never allocates

  row = @rows[number]
  Row { first: row.first, end: row.end, y: row.y, bounds: row.in_field(row.ink) }
}

// Returns the number of a part's row, or none for a space at a break or at an end of the label.
pub fn Label.row_of(self, part: Int) -> Int? {
  require 0 <= part < @size
  claim never allocates

  number = @rows[..@row_count].partition_point(row => row.end <= part)
  if number < @row_count and @rows[number].first <= part { number } else { none }
}

// Says where a part went in the field.
pub fn Label.placement(self, part: Int) -> Placement {
  require 0 <= part < @size
  claim never allocates

  number = @row_of(part) else return Placement { letter: part, bounds: none, collides: false }
  row = @rows[number]
  in_row = placement_of(@font.value, @slots[row.first..row.end], part - row.first)
  Placement { ..in_row, letter: row.first + in_row.letter, bounds: row.in_field(in_row.bounds) }
}

// Calls `visit` once for each pair of parts that collide.
pub fn Label.each_collision<E>(self, visit: fn(Collision) fails E) fails E {
  for second in 0..@size {
    var end = second
    while @last_collision(second, end) is some(first) {
      report(first, second, visit)
      end = first
    }
  }
}

// Returns the last part before `end` that collides with the given one.
fn Label.last_collision(self, part: Int, end: Int) -> Int? {
  if not @slots[part].collides { return none }
  row = @rows[try @row_of(part)]
  slots = @slots[row.first..row.end]
  row.first + (try last_collision(@font.value, slots, @slots[part], end - row.first))
}

// Adds the label's ink to a screen, with the field's left edge at x and the top of the first
// headline at y. It draws all of the rows, or fails and draws none.
pub fn Label.draw(self, screen: Screen, edit pixels: [u8], x: Int, y: Int) fails DrawError {
  claim never allocates

  if @collision is some(pair) { fail :collision(pair) }
  @draw_despite_collisions(screen, edit pixels, x, y)
}

// The same, but a part that collides is drawn whole in its default place, over whatever is there.
pub fn Label.draw_despite_collisions(self, screen: Screen, edit pixels: [u8], x: Int, y: Int)
    fails DrawError {
  claim never allocates

  if pixels.size < screen.byte_count() { fail :too_few_bytes(screen.byte_count()) }
  bounds = @bounds else return
  if not screen.fits(bounds, x, y) { fail :does_not_fit(bounds) }

  for row in @rows[..@row_count] {
    stamp_parts(@font.value, @slots[row.first..row.end], screen, edit pixels, x + row.x, y + row.y)
  }
}

fn first_collision(rows: [RowSlot]) -> Collision? {
  for row in rows {
    if row.collision is some(pair) {
      return Collision { first: row.first + pair.first, second: row.first + pair.second }
    }
  }

  none
}

fn measure_rows(rows: [RowSlot]) -> Rect? {
  var bounds = nowhere
  for row in rows {
    if row.in_field(row.ink) is some(ink) { bounds = bounds.union(ink) }
  }

  if bounds.is_empty() { none } else { bounds }
}
