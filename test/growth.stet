// Checks how a layout's time grows, on repeated marks from random fonts. It should grow in step
// with a line's length, and with the square of the number of marks on one letter.

import random { Rng }
import stackedmarks { Anchor, Bitmap, Font, Letter, Line, Mark, Nudge, Part, PieceId, Point, Style }
import ./support/growth_check { grows_too_fast }

table Arrangement    | limit: Int {
  one_on_each_letter | 32
  stacked_in_turn    | 160
  stacked_in_runs    | 160
}

data RandomFace { font: Frozen<Font>, letter: PieceId, marks: List<PieceId> }

fn main() -> u8 {
  var too_slow = 0
  for seed in 0..600 {
    face = random_face(seed)
    for arrangement in Arrangement.all {
      if grows_too_fast(50, arrangement.limit, count => time_layout(face, arrangement, count)) {
        Console.print("font {seed} is too slow with marks {arrangement.name}")
        too_slow += 1
      }
    }
  }

  if too_slow == 0 { 0 } else { 1 }
}

fn time_layout(face: RandomFace, arrangement: Arrangement, count: Int) -> Duration {
  var parts = List<Part>()
  for at in 0..count {
    cluster = if arrangement == :one_on_each_letter { at } else { 0 }
    if cluster == at { parts.push(Part { piece: face.letter, cluster }) }
    kinds = face.marks.size
    kind = if arrangement == :stacked_in_runs { at * kinds / count } else { at % kinds }
    parts.push(Part { piece: face.marks[kind], cluster })
  }

  var line = Line.new(face.font, parts.size)
  start = Clock.monotonic()
  line.lay_out(parts)
  Clock.monotonic() - start
}

fn random_face(seed: Int) -> RandomFace {
  var rng = random.new(seed)
  var font = Font.new(Style { clearance: u8(rng.below(2)) })
  letter = font.add_letter(Letter {
    bitmap: Bitmap.blank(),
    advance: u16(3 + rng.below(2)),
    anchors: [Anchor { name: "0", x: 1, y: -4 }, Anchor { name: "1", x: 3, y: -4 }],
  })

  marks = List.filled_by(1 + rng.below(2), _ => font.add_mark(random_mark(edit rng)))
  RandomFace { font: Frozen.of(font), letter, marks }
}

fn random_mark(edit rng: Rng) -> Mark {
  name = "{rng.below(2)}"
  Mark {
    bitmap: random_block(edit rng),
    attaches_to: name,
    variants: List.filled_by(rng.below(3), _ => random_block(edit rng)),
    nudge: Nudge {
      left: u8(rng.below(3)),
      right: u8(rng.below(3)),
      up: u8(rng.below(3)),
      down: u8(rng.below(2)),
    },
    anchors: [Anchor { name, x: 0, y: i16(-rng.below(5)) }],
  }
}

fn random_block(edit rng: Rng) -> Bitmap {
  row = "#".repeat(1 + rng.below(7)) + " "
  origin = Point { x: i16(rng.below(5)), y: i16(rng.below(3)) }
  Bitmap.from_art(row.repeat(1 + rng.below(3)), origin)
}
