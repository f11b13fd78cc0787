// The checks and the drawing that lines and labels share.

part proofs/draw

must only panic explicitly

import ./bounds { has_any_ink, own_bounds }
import ./collide { Collision }
import ./font { Font }
import ./geometry { Rect }
import ./promises { adds_ink }
import ./screen { Screen }
import ./slot { Slot, is_placed, line_limit }

// `too_few_bytes` has the number that the screen needs, and `does_not_fit` has the ink's bounds.
pub type DrawError = too_few_bytes(Int) | does_not_fit(Rect) | collision(Collision)

DrawError is Shown {
  fn text(self) -> Text {
    match self {
      :too_few_bytes(needed) => "the screen needs {needed} bytes"
      :does_not_fit(bounds) => {
        "a line of {bounds.width()} by {bounds.height()} pixels would be clipped there"
      }
      :collision(pair) => "parts {pair.first} and {pair.second} collide"
    }
  }
}

// Fails unless the buffer holds the whole screen, and the screen has room for the ink.
internal inline fn check_room(screen: Screen, byte_count: Int, bounds: Rect?, x: Int, y: Int)
    fails DrawError {
  if byte_count < screen.byte_count() { fail :too_few_bytes(screen.byte_count()) }
  ink = bounds else return
  if not screen.fits(ink, x, y) { fail :does_not_fit(ink) }
}

// Adds the ink of some parts, with their pen's start at x and the top of their headline at y.
internal inline fn stamp_parts(
  font: Font,
  slots: [Slot],
  screen: Screen,
  edit pixels: [u8],
  x: Int,
  y: Int,
) {
  proved require pixels.size >= screen.stride * screen.height
  proved require is_safe_start(x, y)
  proved require every slot in slots {
    is_placed(font, slot) and has_room(font, slot, screen, x, y)
  }

  claim never panics
  claim terminates
  claim pixels.size == old pixels.size and adds_ink(font, slots, screen, old pixels, pixels, x, y)

  for index, slot in slots {
    spec before = pixels
    screen.stamp(edit pixels, font.shapes[slot.shape].ink, x + slot.x, y + slot.y)
    proof one_more_stamp(font, slots, index, screen, old pixels, before, pixels, x, y)
  }
}

// Whether the buffer is too small for the screen, or any of the ink's bounds would be off it.
internal spec fn lacks_room(
  screen: Screen,
  byte_count: Int,
  bounds: Rect?,
  x: Int,
  y: Int,
) -> Bool {
  byte_count < screen.stride * screen.height
    or (bounds is some(ink) and not screen.has_room(ink, x, y))
}

// Whether any position in a line can be added to x and y without overflow. Having room on the
// screen doesn't show that for a space, which has no ink and may be anywhere.
internal spec fn is_safe_start(x: Int, y: Int) -> Bool {
  limit = Int.max_value() - line_limit
  -limit <= x <= limit and -limit <= y <= limit
}

spec fn has_room(font: Font, slot: Slot, screen: Screen, x: Int, y: Int) -> Bool {
  not has_any_ink(font, slot) or screen.has_room(own_bounds(font, slot), x + slot.x, y + slot.y)
}
