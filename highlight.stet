// The bar that shows which of a form's labels has the focus.

must only panic explicitly

import ./field { Field }
import ./geometry { Rect }

pub data Highlight {
  // How far the bar starts above the top of the first headline. It has to be less than the pitch.
  rise: u8,

  // How far the bar goes past each side of the field.
  margin: u8,
}

// `rise_too_large` has the pitch, `bar_does_not_fit` has the bar, and `ink_outside_bar` has the
// ink's bounds. Only a draw fails with those two.
pub type HighlightError =
  | rise_too_large(Int)
  | bar_too_large
  | bar_does_not_fit(Rect)
  | ink_outside_bar(Rect)

HighlightError is Shown {
  fn text(self) -> Text {
    match self {
      :rise_too_large(pitch) => "the rise has to be less than the pitch, which is {pitch}"
      :bar_too_large => "the bar's width or height wouldn't fit in an Int"
      :bar_does_not_fit(bar) =>
        "a bar of {bar.width()} by {bar.height()} pixels would be clipped there"
      :ink_outside_bar(ink) =>
        "the bar doesn't cover the ink, which is {ink.height()} pixels tall from y = {ink.top}"
    }
  }
}

// Returns the bar for rows in a field, given the top of the last one's headline.
internal fn Highlight.bar(self, field: Field, last_y: Int) -> Rect fails HighlightError {
  proved require last_y >= 0

  (rise, margin) = (Int(@rise), Int(@margin))
  if rise >= field.pitch { fail :rise_too_large(field.pitch) }

  // The sizes are tested, and not just the edges, so that a caller can measure any bar.
  width = field.width.checked_add(2 * margin) else fail :bar_too_large
  height = last_y.checked_add(field.pitch) else fail :bar_too_large
  Rect { left: -margin, top: -rise, right: width - margin, bottom: height - rise }
}
