// A line of clusters, which can be laid out again and again in the same memory.

import ./attach { LayoutError, Part, place_defaults }
import ./font { Font }
import ./geometry { Rect, nowhere }
import ./slot { Slot }

// The font is frozen, so a line is always drawn with the pieces that it was laid out with.
pub type Line {
  font: Frozen<Font>,
  slots: List<Slot>,

  // How many parts the line has. They're in the first slots.
  pub readonly size: Size = 0,

  // The smallest rectangle that has all of the ink, or none if there's no ink. The pen starts at
  // x = 0, and the top of the headline is y = 0.
  pub readonly bounds: Rect? = none,
} where size <= slots.size

// Makes an empty line with room for `capacity` parts. Nothing after this allocates.
pub fn Line.new(take font: Frozen<Font>, capacity: Size) -> Line {
  Line { font, slots: List.filled(capacity, Slot {}) }
}

// Replaces the line's contents. If the parts are refused, the line is left empty.
pub fn Line.lay_out(edit self, parts: [Part]) fails LayoutError {
  claim never allocates

  @size = 0
  @bounds = none
  if parts.size > @slots.size { fail :no_room(parts.size) }

  place_defaults(@font.value, parts, edit @slots[..parts.size])
  @size = parts.size
  @bounds = measure(@font.value, @slots[..parts.size])
}

// Whether the line has ink at a position. This looks at every part, so it's for spot checks.
pub fn Line.has_ink(self, x: Int, y: Int) -> Bool {
  @slots[..@size].any(slot => {
    ink = @font.shapes[slot.shape].ink
    ink.bounds.moved(slot.x, slot.y).has(x, y) and ink.has_ink(x - slot.x, y - slot.y)
  })
}

fn measure(font: Font, slots: [Slot]) -> Rect? {
  var bounds = nowhere
  for slot in slots {
    bounds = bounds.union(font.shapes[slot.shape].ink.bounds.moved(slot.x, slot.y))
  }

  if bounds.is_empty() { none } else { bounds }
}
