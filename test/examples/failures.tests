// What each failure says, and how it reaches the caller.

import stackedmarks {
  Anchor, Bitmap, BitmapError, Collision, DrawError, Field, FieldError, Font, FontError,
  HighlightError, Label, LayoutError, Letter, Mark, PieceId, Rect, Screen,
}
import ../support/helpers {
  art, collisions, label_collisions, label_of, laid_out, message_of, parts_of,
}

const field = Field { width: 5, pitch: 6 }

data Stopped { call: Int }

fn plain_letter(advance: u16 = 5) -> Letter {
  Letter { bitmap: Bitmap.blank(), advance, anchors: [Anchor { name: "top", x: 2, y: -1 }] }
}

// Adds a letter with three dots in one place, so that three pairs collide.
fn add_pile(edit font: Font) -> List<PieceId> {
  letter = font.add_letter(plain_letter())
  dot = font.add_mark(Mark { bitmap: art("#"), attaches_to: "top" })
  [letter, dot, dot, dot]
}

fn stop_at_second(edit calls: Int) {
  calls += 1
  if calls == 2 { fail Stopped { call: calls } }
}

test "a closure's failure stops a line's each_collision, and comes back to the caller" {
  var font = Font.new(), calls = 0
  pile = add_pile(edit font)
  line = laid_out(font, [pile])
  expect collisions(line).size == 3
  expect line.each_collision(_ => stop_at_second(edit calls)) fails Stopped { call: 2 }
  expect calls == 2
}

test "a closure's failure stops a label's each_collision, and comes back to the caller" {
  var font = Font.new(), calls = 0
  pile = add_pile(edit font)
  label = label_of(font, [pile], field)
  expect label_collisions(label).size == 3
  expect label.each_collision(_ => stop_at_second(edit calls)) fails Stopped { call: 2 }
  expect calls == 2
}

test "a label's refused draw says how much room it needs" {
  var font = Font.new(), pixels = [u8(0); 2]
  pile = add_pile(edit font)
  label = label_of(font, [pile], field)
  expect message_of(() => label.draw_despite_collisions(Screen.new(5, 1), edit pixels, 0, 0))
    == "a line of 5 by 2 pixels would be clipped there"
  expect message_of(() => label.draw_despite_collisions(Screen.new(9, 4), edit pixels, 0, 0))
    == "the screen needs 8 bytes"
}

test "a refused layout says how much room it needs, or which mark has no anchor" {
  var font = Font.new()
  pile = add_pile(edit font)
  stray = font.add_mark(Mark { bitmap: art("#"), attaches_to: "below" })
  var label = Label.new(Frozen.of(font), 4)
  expect message_of(() => label.lay_out(parts_of([pile, pile]), field))
    == "the line needs room for 8 parts"
  expect message_of(() => { _ = laid_out(font, [[pile[0], stray]]) })
    == "part 1 is a mark that its letter has no anchor for"
}

test "a refused piece or bitmap says what's wrong with it" {
  var font = Font.new()
  expect message_of(() => { _ = font.add_letter(plain_letter(57)) })
    == "with its headline and the gap, the letter is 57 wide, and the limit is 56"
  expect message_of(() => {
    _ = font.add_letter(Letter { ..plain_letter(), headline: :open(4, 6) })
  }) == "the opening in the headline has to be some of the letter's own columns"

  expect message_of(() => {
    _ = font.add_mark(Mark { bitmap: Bitmap.blank(), attaches_to: "top" })
  }) == "a mark with no ink would never be seen"

  expect message_of(() => { _ = Bitmap.from_bytes([0, 0, 0], 10) })
    == "the bytes aren't a whole number of rows"
}

test "a failure's message says what to mend" {
  expect "{BitmapError.too_wide(57)}" == "the ink is 57 pixels wide, and the limit is 56"
  expect "{BitmapError.bad_character(2, 1)}" == "column 2 of row 1 is neither # nor ."
  expect "{FontError.repeated_anchor("top")}" == "the piece has two anchors named top"
  expect "{LayoutError.no_room(9)}" == "the line needs room for 9 parts"
  expect "{LayoutError.no_letter(3)}" == "part 3 is a mark with no letter before it in its cluster"
  expect "{DrawError.collision(Collision { first: 1, second: 4 })}" == "parts 1 and 4 collide"
  expect "{FieldError.word_too_wide(2, 15)}" == "the word at part 2 needs a field 15 pixels wide"
  expect "{FieldError.too_far(4)}" == "the row at part 4 would be over 2^62 pixels into the field"

  bounds = Rect { left: -1, top: -4, right: 9, bottom: 3 }
  expect "{DrawError.does_not_fit(bounds)}" == "a line of 10 by 7 pixels would be clipped there"
}

test "a highlight's failure has a message that says what to mend" {
  expect "{HighlightError.rise_too_large(6)}"
    == "the rise has to be less than the pitch, which is 6"
  expect "{HighlightError.bar_too_large}" == "the bar's width or height wouldn't fit in an Int"

  area = Rect { left: -1, top: -4, right: 9, bottom: 3 }
  expect "{HighlightError.bar_does_not_fit(area)}"
    == "a bar of 10 by 7 pixels would be clipped there"
  expect "{HighlightError.ink_outside_bar(area)}"
    == "the bar doesn't cover the ink, which is 7 pixels tall from y = -4"
}
