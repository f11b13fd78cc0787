// The failures that real calls give, and how they reach the caller.

import stackedmarks { Anchor, Bitmap, Field, Font, Label, Letter, Mark, PieceId, Screen }
import ../support/helpers {
  art, collisions, label_collisions, label_of, laid_out, message_of, parts_of,
}

const field = Field { width: 5, pitch: 6 }

data Stopped { call: Int }

fn plain_letter(advance: u16 = 5) -> Letter {
  Letter { bitmap: Bitmap.blank(), advance, anchors: [Anchor { name: "top", x: 2, y: -1 }] }
}

// Adds a letter with three dots in one place, so that three pairs collide.
fn add_pile(edit font: Font) -> List<PieceId> {
  letter = font.add_letter(plain_letter())
  dot = font.add_mark(Mark { bitmap: art("#"), attaches_to: "top" })
  [letter, dot, dot, dot]
}

fn stop_at_second(edit calls: Int) {
  calls += 1
  if calls == 2 { fail Stopped { call: calls } }
}

test "a closure's failure stops a line's each_collision, and comes back to the caller" {
  var font = Font.new(), calls = 0
  pile = add_pile(edit font)
  line = laid_out(font, [pile])
  expect collisions(line).size == 3
  expect line.each_collision(_ => stop_at_second(edit calls)) fails Stopped { call: 2 }
  expect calls == 2
}

test "a closure's failure stops a label's each_collision, and comes back to the caller" {
  var font = Font.new(), calls = 0
  pile = add_pile(edit font)
  label = label_of(font, [pile], field)
  expect label_collisions(label).size == 3
  expect label.each_collision(_ => stop_at_second(edit calls)) fails Stopped { call: 2 }
  expect calls == 2
}

test "a label's refused draw says how much room it needs" {
  var font = Font.new(), pixels = [u8(0); 2]
  pile = add_pile(edit font)
  label = label_of(font, [pile], field)
  expect message_of(() => label.draw_despite_collisions(Screen.new(5, 1), edit pixels, 0, 0))
    == "a line of 5 by 2 pixels would be clipped there"
  expect message_of(() => label.draw_despite_collisions(Screen.new(9, 4), edit pixels, 0, 0))
    == "the screen needs 8 bytes"
}

test "a refused layout says how much room it needs, or which mark has no anchor" {
  var font = Font.new()
  pile = add_pile(edit font)
  stray = font.add_mark(Mark { bitmap: art("#"), attaches_to: "below" })
  var label = Label.new(Frozen.of(font), 4)
  expect message_of(() => label.lay_out(parts_of([pile, pile]), field))
    == "the line needs room for 8 parts"
  expect message_of(() => { _ = laid_out(font, [[pile[0], stray]]) })
    == "part 1 is a mark that its letter has no anchor for"
}

test "a refused piece or bitmap says what's wrong with it" {
  var font = Font.new()
  expect message_of(() => { _ = font.add_letter(plain_letter(57)) })
    == "with its headline and the gap, the letter is 57 wide, and the limit is 56"
  expect message_of(() => {
    _ = font.add_letter(Letter { ..plain_letter(), headline: :open(4, 6) })
  }) == "the opening in the headline has to be some of the letter's own columns"

  expect message_of(() => {
    _ = font.add_mark(Mark { bitmap: Bitmap.blank(), attaches_to: "top" })
  }) == "a mark with no ink would never be seen"

  expect message_of(() => { _ = Bitmap.from_bytes([0, 0, 0], 10) })
    == "the bytes aren't a whole number of rows"
}
