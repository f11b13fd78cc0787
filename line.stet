// A line of clusters, which can be laid out again and again in the same memory.

import ./attach { LayoutError, Part, place_defaults }
import ./collide { Collision, flag_collisions, last_collision }
import ./font { Font }
import ./geometry { Point, Rect, nowhere }
import ./resolve { resolve }
import ./screen { Screen }
import ./slot { Slot }

// The font is frozen, so a line is always drawn with the pieces that it was laid out with.
pub type Line {
  font: Frozen<Font>,
  slots: List<Slot>,

  // How many parts the line has. They're in the first slots.
  pub readonly size: Size = 0,

  // The smallest rectangle that has all of the ink, or none if there's no ink. The pen starts at
  // x = 0, and the top of the headline is y = 0.
  pub readonly bounds: Rect? = none,

  // One of the collisions that are left, or none if the line is clear.
  pub readonly collision: Collision? = none,
} where size <= slots.size

// Where one part of a line went.
pub data Placement {
  // The index of the letter that a mark is on. A letter has its own index.
  letter: Int,

  // Which of a mark's variants is drawn, or none for its usual bitmap, and how far it was nudged.
  variant: Int? = none,
  nudge: Point = Point {},

  // The bounds of the part's ink, or none if it has none.
  bounds: Rect?,

  collides: Bool,
}

// `too_few_bytes` has the number that the screen needs, and `does_not_fit` has the line's bounds.
pub type DrawError = too_few_bytes(Int) | does_not_fit(Rect) | collision(Collision)

DrawError is Shown {
  fn text(self) -> Text {
    match self {
      :too_few_bytes(needed) => "the screen needs {needed} bytes"
      :does_not_fit(bounds) => {
        "a line of {bounds.width()} by {bounds.height()} pixels would be clipped there"
      }
      :collision(pair) => "parts {pair.first} and {pair.second} collide"
    }
  }
}

// Makes an empty line with room for `capacity` parts. Nothing after this allocates.
pub fn Line.new(take font: Frozen<Font>, capacity: Size) -> Line {
  Line { font, slots: List.filled(capacity, Slot {}) }
}

// Replaces the line's contents. If the parts are refused, the line is left empty.
pub fn Line.lay_out(edit self, parts: [Part]) fails LayoutError {
  claim never allocates

  @size = 0
  @bounds = none
  @collision = none
  if parts.size > @slots.size { fail :no_room(parts.size) }

  place_defaults(@font.value, parts, edit @slots[..parts.size])
  if flag_collisions(@font.value, edit @slots[..parts.size]) {
    @collision = resolve(@font.value, edit @slots[..parts.size])
  }

  @size = parts.size
  @bounds = measure(@font.value, @slots[..parts.size])
}

pub fn Line.placement(self, part: Int) -> Placement {
  require 0 <= part < @size

  slot = @slots[part]
  bounds = measure(@font.value, @slots[part..=part])
  var placement = Placement { letter: slot.letter, bounds, collides: slot.collides }
  if slot.is_mark {
    choice = @font.choices(slot.piece)[slot.choice]
    placement.nudge = Point { x: i16(choice.x), y: i16(choice.y) }
    first_variant = @font.pieces[slot.piece].first_shape + 1
    if slot.shape >= first_variant { placement.variant = slot.shape - first_variant }
  }

  placement
}

// Calls `visit` once for each pair of parts that collide.
pub fn Line.each_collision<E>(self, visit: fn(Collision) fails E) fails E {
  for second, slot in @slots[..@size] {
    if not slot.collides { continue }
    var end = second
    while last_collision(@font.value, @slots, slot, end) is some(first) {
      visit(Collision { first, second })
      end = first
    }
  }
}

// Adds the line's ink to a screen, with the pen's start at x and the top of the headline at y. It
// draws all of the line, or fails and draws none.
pub fn Line.draw(self, screen: Screen, edit pixels: [u8], x: Int, y: Int) fails DrawError {
  claim never allocates

  if @collision is some(pair) { fail :collision(pair) }
  @draw_despite_collisions(screen, edit pixels, x, y)
}

// The same, but a part that collides is drawn whole in its default place, over whatever is there.
pub fn Line.draw_despite_collisions(self, screen: Screen, edit pixels: [u8], x: Int, y: Int)
    fails DrawError {
  claim never allocates

  if pixels.size < screen.byte_count() { fail :too_few_bytes(screen.byte_count()) }
  bounds = @bounds else return
  if not screen.fits(bounds, x, y) { fail :does_not_fit(bounds) }

  for slot in @slots[..@size] {
    screen.stamp(edit pixels, @font.shapes[slot.shape].ink, x + slot.x, y + slot.y)
  }
}

// Whether the line has ink at a position. This looks at every part, so it's for spot checks.
pub fn Line.has_ink(self, x: Int, y: Int) -> Bool {
  @slots[..@size].any(slot => {
    ink = @font.shapes[slot.shape].ink
    ink.bounds.moved(slot.x, slot.y).has(x, y) and ink.has_ink(x - slot.x, y - slot.y)
  })
}

fn measure(font: Font, slots: [Slot]) -> Rect? {
  var bounds = nowhere
  for slot in slots {
    bounds = bounds.union(font.shapes[slot.shape].ink.bounds.moved(slot.x, slot.y))
  }

  if bounds.is_empty() { none } else { bounds }
}
