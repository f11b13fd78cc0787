// Checks that a label's time grows in step with its number of words.

import stackedmarks { Anchor, Bitmap, Field, Font, Label, Letter, Mark, Part, PieceId, Point }

// Eight times as many words should take 8 times as long, and the square would be 64. The limit is
// between those, to allow for a noisy machine.
const scale = 8
const limit = 24

// A label is its `start` and then many of its `word`, with a character for each piece.
table Pattern    | start: Str | word: Str | width: Int {
  short_rows     | ""         | "Tw_"     | 30
  one_row        | ""         | "Tw_"     | 1_000_000
  long_rows      | ""         | "Tw_"     | 40_000
  beside_a_tail  | "TTt_"     | "T_"      | 10
  spaces         | "T"        | "_"       | 10
  blank_words    | ""         | "g_"      | 10
  after_full_row | "Tw_Tw_"   | "g_"      | 13
}

data Sample { font: Frozen<Font>, pieces: Map<u8, PieceId> }

fn main() -> u8 {
  sample = load_sample()
  var too_slow = 0
  for pattern in Pattern.all {
    // A pause can spoil one measurement, but not five.
    if [0; 5].all(_ => grows_too_fast(sample, pattern)) {
      Console.print("the label {pattern.name} is too slow")
      too_slow += 1
    }
  }

  if too_slow == 0 { 0 } else { 1 }
}

fn grows_too_fast(sample: Sample, pattern: Pattern) -> Bool {
  small = time_layout(sample, pattern, 2000)
  large = time_layout(sample, pattern, 2000 * scale)
  large > 5ms and large > small * limit
}

fn time_layout(sample: Sample, pattern: Pattern, count: Int) -> Duration {
  var parts = List<Part>(), cluster = 0
  for name in (pattern.start + pattern.word.repeat(count)).bytes {
    if name is not 'w' | 't' { cluster += 1 }
    parts.push(Part { piece: sample.pieces[name], cluster })
  }

  var label = Label.new(sample.font, parts.size)
  start = Clock.monotonic()
  label.lay_out(parts, Field { width: pattern.width, pitch: 1 })
  Clock.monotonic() - start
}

fn load_sample() -> Sample {
  var font = Font.new(), pieces = Map<u8, PieceId>()
  pieces['T'] = font.add_letter(Letter {
    bitmap: Bitmap.from_art("##### ..#.. ..#.."),
    advance: 5,
    anchors: [Anchor { name: "above", x: 2, y: -1 }, Anchor { name: "below", x: 2, y: 3 }],
  })

  // The second has no ink, but is a word, since it has a headline.
  pieces['_'] = font.add_letter(Letter { bitmap: Bitmap.blank(), advance: 2, headline: :absent })
  pieces['g'] =
    font.add_letter(Letter { bitmap: Bitmap.blank(), advance: 2, headline: :open(0, 2) })

  pieces['t'] =
    font.add_mark(Mark { bitmap: Bitmap.from_art("# ".repeat(70_000)), attaches_to: "below" })
  pieces['w'] = font.add_mark(Mark {
    bitmap: Bitmap.from_art("#######", Point { x: 3 }),
    attaches_to: "above",
    variants: [Bitmap.from_art("###", Point { x: 1 })],
  })

  Sample { font: Frozen.of(font), pieces }
}
