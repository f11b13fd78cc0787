// Checks that a label's time grows in step with its number of words.

import stackedmarks { Bitmap, Field, Label, Letter, Mark }
import ./support/growth_check { grows_too_fast }
import ./support/tiny { Tiny, tiny_face }

const limit = 24

// A label is its `start` and then many of its `word`, spelled in the tiny font.
table Pattern    | start: Str           | word: Str       | width: Int {
  short_rows     | ""                   | "T+wide _ "     | 30
  one_row        | ""                   | "T+wide _ "     | 1_000_000
  long_rows      | ""                   | "T+wide _ "     | 40_000
  beside_a_tail  | "T T+long_tail _ "   | "T _ "          | 10
  spaces         | "T "                 | "_ "            | 10
  blank_words    | ""                   | "thin_ghost _ " | 10
  after_full_row | "T+wide _ T+wide _ " | "thin_ghost _ " | 13
}

fn main() -> u8 {
  face = extended_face()
  var too_slow = 0
  for pattern in Pattern.all {
    if grows_too_fast(2000, limit, count => time_layout(face, pattern, count)) {
      Console.print("the label {pattern.name} is too slow")
      too_slow += 1
    }
  }

  if too_slow == 0 { 0 } else { 1 }
}

fn time_layout(face: Tiny, pattern: Pattern, count: Int) -> Duration {
  parts = face.spell(pattern.start + pattern.word.repeat(count))
  var label = Label.new(face.font, parts.size)
  start = Clock.monotonic()
  label.lay_out(parts, Field { width: pattern.width, pitch: 1 })
  Clock.monotonic() - start
}

// The tiny font, with a tail that hangs beside every row, and a narrow word that has no ink.
fn extended_face() -> Tiny {
  face = tiny_face()
  var font = copy face.font.value, pieces = copy face.pieces
  pieces["long_tail"] =
    font.add_mark(Mark { bitmap: Bitmap.from_art("# ".repeat(70_000)), attaches_to: "below" })
  pieces["thin_ghost"] =
    font.add_letter(Letter { bitmap: Bitmap.blank(), advance: 2, headline: :open(0, 2) })
  Tiny { font: Frozen.of(font), pieces }
}
