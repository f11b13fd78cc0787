// Draws a label on the bar that shows that its field has the focus.

part of label

pub data Highlight {
  // How far the bar starts above the top of the first headline. It has to be less than the pitch.
  rise: u8,

  // How far the bar goes past each side of the field.
  margin: u8,
}

// `rise_too_large` has the pitch, `bar_does_not_fit` has the bar, and `ink_outside_bar` has the
// ink's bounds. Only a draw fails with those two.
pub type HighlightError =
  | rise_too_large(Int)
  | bar_too_large
  | bar_does_not_fit(Rect)
  | ink_outside_bar(Rect)

HighlightError is Shown {
  fn text(self) -> Text {
    match self {
      :rise_too_large(pitch) => "the rise has to be less than the pitch, which is {pitch}"
      :bar_too_large => "the bar's width or height wouldn't fit in an Int"
      :bar_does_not_fit(bar) =>
        "a bar of {bar.width()} by {bar.height()} pixels would be clipped there"
      :ink_outside_bar(ink) =>
        "the bar doesn't cover the ink, which is {ink.height()} pixels tall from y = {ink.top}"
    }
  }
}

// Returns the rectangle of the field that a highlight fills, or none if the label has no rows.
pub fn Label.bar(self, highlight: Highlight) -> Rect? fails HighlightError {
  claim never allocates
  claim never panics
  claim terminates
  claim fails
    == (@bar_edges(highlight) is some(edges)
      and (highlight.rise >= @field.pitch or edges.is_too_large()))
  claim if succeeds {
    if result is some(bar) { @bar_edges(highlight) == edges_of(bar) } else { @row_count == 0 }
  }

  last = try @rows[..@row_count].last()
  highlight.bar(@field, last.y)
}

// Returns the bar for rows in a field, given the top of the last one's headline.
fn Highlight.bar(self, field: Field, last_y: Int) -> Rect fails HighlightError {
  proved require last_y >= 0

  (rise, margin) = (Int(@rise), Int(@margin))
  if rise >= field.pitch { fail :rise_too_large(field.pitch) }

  // The sizes are tested, and not just the edges, so that a caller can measure any bar.
  width = field.width.checked_add(2 * margin) else fail :bar_too_large
  height = last_y.checked_add(field.pitch) else fail :bar_too_large
  Rect { left: -margin, top: -rise, right: width - margin, bottom: height - rise }
}

// Draws the label as background on a bar of ink, whatever was there before. It's placed as for
// `draw`, and draws all of the bar and the label, or fails and draws nothing.
pub fn Label.draw_highlighted(
  self,
  screen: Screen,
  edit pixels: [u8],
  x: Int,
  y: Int,
  highlight: Highlight,
) fails DrawError | HighlightError {
  claim never allocates
  claim never panics
  claim terminates
  claim (fails DrawError) == (@collision is not none or @is_refused(screen, old pixels.size, x, y))
  claim fails == ((fails DrawError) or @is_highlight_refused(screen, x, y, highlight))
  claim if fails { pixels == old pixels }
  claim if succeeds {
    @is_highlighted(screen, old pixels, pixels, x, y, highlight)
      and @is_whole_on_bar(screen, x, y, highlight)
  }

  if @collision is some(pair) { fail DrawError.collision(pair) }
  @draw_highlighted_despite_collisions(screen, edit pixels, x, y, highlight)
}

// The same, but a part that collides is drawn whole in its default place.
pub fn Label.draw_highlighted_despite_collisions(
  self,
  screen: Screen,
  edit pixels: [u8],
  x: Int,
  y: Int,
  highlight: Highlight,
) fails DrawError | HighlightError {
  claim never allocates
  claim never panics
  claim terminates
  claim (fails DrawError) == @is_refused(screen, old pixels.size, x, y)
  claim fails == ((fails DrawError) or @is_highlight_refused(screen, x, y, highlight))
  claim if fails { pixels == old pixels }
  claim if succeeds {
    @is_highlighted(screen, old pixels, pixels, x, y, highlight)
      and @is_whole_on_bar(screen, x, y, highlight)
  }

  check_room(screen, pixels.size, @bounds, x, y)
  bar = @bar(highlight) else return
  if not screen.fits(bar, x, y) { fail HighlightError.bar_does_not_fit(bar) }

  // Outside the bar, a mark would be background on the background, and so be lost.
  if @bounds is some(ink) and bar.union(ink) != bar { fail HighlightError.ink_outside_bar(ink) }

  screen.fill(edit pixels, bar.moved(x, y))
  proof reversing(screen, screen.reversed())
  stamp_rows(
    @font.value,
    @slots[..@size],
    @rows[..@row_count],
    screen.reversed(),
    edit pixels,
    x,
    y,
  )
}

// Where the bar has to be, if the label has one.
spec fn Label.bar_edges(self, highlight: Highlight) -> Edges? {
  last = try @rows[..@row_count].last()
  (rise, margin) = (Int(highlight.rise), Int(highlight.margin))
  Edges {
    left: -margin,
    top: -rise,
    right: @field.width + margin,
    bottom: last.y + @field.pitch - rise,
  }
}

// Whether the label has a bar, and its rise is too large, it's partly off the screen, or it doesn't
// cover the label's bounds.
pub spec fn Label.is_highlight_refused(
  self,
  screen: Screen,
  x: Int,
  y: Int,
  highlight: Highlight,
) -> Bool {
  bar = @bar_edges(highlight) else return false
  whole_screen = Edges { left: -x, top: -y, right: screen.width - x, bottom: screen.height - y }
  highlight.rise >= @field.pitch
    or not whole_screen.encloses(bar)
    or (@bounds is some(ink) and not bar.encloses(edges_of(ink)))
}

// Whether the bar shows ink just where the label has none, and no other bit of a buffer has
// changed.
pub spec fn Label.is_highlighted(
  self,
  screen: Screen,
  before: [u8],
  after: [u8],
  x: Int,
  y: Int,
  highlight: Highlight,
) -> Bool {
  bar = @bar_edges(highlight) else return after == before
  reverses_rows(@font.value, @slots[..@size], @rows[..@row_count], bar, screen, before, after, x, y)
}

// Whether all of the label's ink is on its bar, where it can be seen, and all of that is on the
// screen.
pub spec fn Label.is_whole_on_bar(
  self,
  screen: Screen,
  x: Int,
  y: Int,
  highlight: Highlight,
) -> Bool {
  every p: Pixel {
    is_on_bar = @bar_edges(highlight) is some(bar) and bar.has(p.x, p.y)
    (is_on_bar or not is_inked_by_any(@font.value, @slots[..@size], @rows[..@row_count], p.x, p.y))
      and (not is_on_bar or (0 <= x + p.x < screen.width and 0 <= y + p.y < screen.height))
  }
}

// Whether each pixel of the bar shows ink just if no row has ink there, and the others are as they
// were.
spec fn reverses_rows(
  font: Font,
  slots: [Slot],
  rows: [RowSlot],
  bar: Edges,
  screen: Screen,
  before: [u8],
  after: [u8],
  x: Int,
  y: Int,
) -> Bool {
  opaque
  after.size == before.size and every at in 0..after.size {
    every bit in 0..8 {
      p = Pixel { x: screen.column_of(at, bit) - x, y: screen.row_of(at) - y }
      screen.shows_ink(after[at], bit)
        == if bar.has(p.x, p.y) {
          not is_inked_by_any(font, slots, rows, p.x, p.y)
        } else {
          screen.shows_ink(before[at], bit)
        }
    }
  }
}

// A rectangle whose edges needn't fit in an Int.
spec data Edges { left: Int, top: Int, right: Int, bottom: Int }

spec fn edges_of(area: Rect) -> Edges {
  Edges { left: area.left, top: area.top, right: area.right, bottom: area.bottom }
}

spec fn Edges.has(self, x: Int, y: Int) -> Bool { @left <= x < @right and @top <= y < @bottom }

spec fn Edges.encloses(self, inner: Edges) -> Bool {
  @left <= inner.left and inner.right <= @right and @top <= inner.top and inner.bottom <= @bottom
}

spec fn Edges.is_too_large(self) -> Bool {
  @right - @left > Int.max_value() or @bottom - @top > Int.max_value()
}
