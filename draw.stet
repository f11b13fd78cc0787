// The checks and the drawing that lines and labels share.

part proofs/draw

must only panic explicitly

import ./bounds { has_any_ink, own_bounds }
import ./collide { Collision }
import ./font { Font }
import ./geometry { Rect }
import ./promises { adds_ink }
import ./screen { Screen }
import ./slot { Slot, is_placed }

// `too_few_bytes` has the number that the screen needs, and `does_not_fit` has the ink's bounds.
pub type DrawError = too_few_bytes(Int) | does_not_fit(Rect) | collision(Collision)

DrawError is Shown {
  fn text(self) -> Text {
    match self {
      :too_few_bytes(needed) => "the screen needs {needed} bytes"
      :does_not_fit(bounds) => {
        "a line of {bounds.width()} by {bounds.height()} pixels would be clipped there"
      }
      :collision(pair) => "parts {pair.first} and {pair.second} collide"
    }
  }
}

internal inline fn stamp_parts(
  font: Font,
  slots: [Slot],
  screen: Screen,
  edit pixels: [u8],
  x: Int,
  y: Int,
) {
  proved require pixels.size >= screen.stride * screen.height
  proved require -(3 << 61) <= x <= 3 << 61 and -(3 << 61) <= y <= 3 << 61
  proved require every slot in slots {
    is_placed(font, slot) and has_room(font, slot, screen, x, y)
  }

  claim never panics
  claim terminates
  claim pixels.size == old pixels.size and adds_ink(font, slots, screen, old pixels, pixels, x, y)

  for index, slot in slots {
    spec before = pixels
    screen.stamp(edit pixels, font.shapes[slot.shape].ink, x + slot.x, y + slot.y)
    proof one_more_stamp(font, slots, index, screen, old pixels, before, pixels, x, y)
  }
}

internal spec fn has_room(font: Font, slot: Slot, screen: Screen, x: Int, y: Int) -> Bool {
  not has_any_ink(font, slot) or screen.has_room(own_bounds(font, slot), x + slot.x, y + slot.y)
}
