import stackedmarks {
  BitmapError, Collision, DrawError, FieldError, FontError, HighlightError, LayoutError, Rect,
}

test "a failure's message says what to mend" {
  expect "{BitmapError.too_wide(57)}" == "the ink is 57 pixels wide, and the limit is 56"
  expect "{BitmapError.bad_character(2, 1)}" == "column 2 of row 1 is neither # nor ."
  expect "{FontError.repeated_anchor("top")}" == "the piece has two anchors named top"
  expect "{LayoutError.no_room(9)}" == "the line needs room for 9 parts"
  expect "{LayoutError.no_letter(3)}" == "part 3 is a mark with no letter before it in its cluster"
  expect "{DrawError.collision(Collision { first: 1, second: 4 })}" == "parts 1 and 4 collide"
  expect "{FieldError.word_too_wide(2, 15)}" == "the word at part 2 needs a field 15 pixels wide"
  expect "{FieldError.too_far(4)}" == "the row at part 4 would be over 2^62 pixels into the field"

  bounds = Rect { left: -1, top: -4, right: 9, bottom: 3 }
  expect "{DrawError.does_not_fit(bounds)}" == "a line of 10 by 7 pixels would be clipped there"
}

test "so does a highlight's" {
  expect "{HighlightError.rise_too_large(6)}"
    == "the rise has to be less than the pitch, which is 6"
  expect "{HighlightError.bar_too_large}" == "the bar's width or height wouldn't fit in an Int"

  area = Rect { left: -1, top: -4, right: 9, bottom: 3 }
  expect "{HighlightError.bar_does_not_fit(area)}"
    == "a bar of 10 by 7 pixels would be clipped there"
  expect "{HighlightError.ink_outside_bar(area)}"
    == "the bar doesn't cover the ink, which is 7 pixels tall from y = -4"
}
