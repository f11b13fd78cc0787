// Draws a label plain, by adding its ink to whatever is on the screen.

part of label

// Adds the label's ink to a screen, with the field's left edge at x and the top of the first
// headline at y. It draws all of the rows, or fails and draws none.
pub fn Label.draw(self, screen: Screen, edit pixels: [u8], x: Int, y: Int) fails DrawError {
  claim never allocates
  claim never panics
  claim terminates
  claim fails == (@collision is not none or @is_refused(screen, old pixels.size, x, y))
  claim if fails { pixels == old pixels }
  claim if succeeds {
    @is_drawn(screen, old pixels, pixels, x, y) and @is_on_screen(screen, x, y)
  }

  if @collision is some(pair) { fail :collision(pair) }
  @draw_despite_collisions(screen, edit pixels, x, y)
}

// The same, but a part that collides is drawn whole in its default place, over whatever is there.
pub fn Label.draw_despite_collisions(self, screen: Screen, edit pixels: [u8], x: Int, y: Int)
    fails DrawError {
  claim never allocates
  claim never panics
  claim terminates
  claim fails == @is_refused(screen, old pixels.size, x, y)
  claim if fails { pixels == old pixels }
  claim if succeeds {
    @is_drawn(screen, old pixels, pixels, x, y) and @is_on_screen(screen, x, y)
  }

  check_room(screen, pixels.size, @bounds, x, y)
  if @bounds is none { return }

  stamp_rows(@font.value, @slots[..@size], @rows[..@row_count], screen, edit pixels, x, y)
}

// This is inline so that a plain draw is no slower in a program that also highlights.
inline fn stamp_rows(
  font: Font,
  slots: [Slot],
  rows: [RowSlot],
  screen: Screen,
  edit pixels: [u8],
  x: Int,
  y: Int,
) {
  proved require pixels.size >= screen.stride * screen.height
  proved require every row in rows { is_safe_start(x + row.x, y + row.y) }
  proved require are_lines(font, slots, rows) and are_in_range(rows)
  proved require every row in rows {
    if row.ink is some(ink) { screen.has_room(ink, x + row.x, y + row.y) }
  }

  claim never panics
  claim terminates
  claim adds_rows(font, slots, rows, screen, old pixels, pixels, x, y)

  for number, row in rows {
    invariant adds_rows(font, slots, rows[..number], screen, old pixels, pixels, x, y)

    stamp_parts(font, slots[row.first..row.end], screen, edit pixels, x + row.x, y + row.y)
  }
}

// Whether the label's ink has been added to a buffer, and no other bit of it has changed.
pub spec fn Label.is_drawn(
  self,
  screen: Screen,
  before: [u8],
  after: [u8],
  x: Int,
  y: Int,
) -> Bool {
  adds_rows(@font.value, @slots[..@size], @rows[..@row_count], screen, before, after, x, y)
}

// Whether none of the label's ink is off the screen.
pub spec fn Label.is_on_screen(self, screen: Screen, x: Int, y: Int) -> Bool {
  every p: Pixel {
    if is_inked_by_any(@font.value, @slots[..@size], @rows[..@row_count], p.x, p.y) {
      0 <= x + p.x < screen.width and 0 <= y + p.y < screen.height
    }
  }
}

// Whether the buffer is too small for the screen, or any of the label's bounds would be off it.
pub spec fn Label.is_refused(self, screen: Screen, byte_count: Int, x: Int, y: Int) -> Bool {
  lacks_room(screen, byte_count, @bounds, x, y)
}
