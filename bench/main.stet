// Times ordinary labels, and then lines that are far longer or more crowded than any label.

import stackedmarks {
  Anchor, Bitmap, Field, Font, Highlight, Label, Letter, Line, Mark, Nudge, Part, PieceId, Screen,
}
import extra/timing
import ../demo/nepali { Typeface }

const clear_label = "ja n+ma _ stem+hook+ma stem+hook+ta _ ttha+e ga+stem na+stem "
const crowded_label = "ta pa+stem ii+dot ka+stem+e _ va+stem stem+hook+ssa+reph ka _ ka ra "

fn main() {
  typeface = nepali.load()
  time_labels(typeface)

  time_once("a long clear line", typeface.font, typeface.spell(clear_label.repeat(50_000)))
  time_once("a long crowded line", typeface.font, typeface.spell(crowded_label.repeat(50_000)))
  time_once(
    "a long line of piles",
    typeface.font,
    typeface.spell("ka+dot+dot+dot+dot+reph ".repeat(100_000)),
  )
  time_one_letter()

  for width in [64, 65_535, Int.max_value()] {
    time_wrapped(typeface.font, typeface.spell(crowded_label.repeat(50_000)), width)
  }
}

fn time_labels(typeface: Typeface) {
  screen = Screen.new(800, 600)
  var pixels = List.filled(screen.byte_count(), u8(0))
  var line = Line.new(typeface.font, 64), drawn = Line.new(typeface.font, 64)
  (clear, crowded) = (typeface.spell(clear_label), typeface.spell(crowded_label))
  drawn.lay_out(clear)
  var label = Label.new(typeface.font, 64), focused = Label.new(typeface.font, 64)
  focused.lay_out(clear, Field { width: 64, pitch: 20 })

  xs = timing.inputs(List.filled_by(64, x => 7 * x))
  report = timing.run((edit bench) => {
    bench.time("lay out {clear.size} clear parts", xs, _ => {
      line.lay_out(clear)
      line.bounds
    })

    bench.time("lay out {crowded.size} with 2 collisions", xs, _ => {
      line.lay_out(crowded)
      line.bounds
    })

    bench.time("wrap {clear.size} clear parts", xs, _ => {
      label.lay_out(clear, Field { width: 64, pitch: 14 })
      label.bounds
    })

    bench.time("draw {clear.size} parts", xs, x => {
      drawn.draw(screen, edit pixels, x, 10 + x)
      pixels[(10 + x) * screen.stride + x / 8]
    })

    bench.time("highlight {clear.size} parts", xs, x => {
      focused.draw_highlighted(screen, edit pixels, 2 + x, 10 + x, Highlight { rise: 5, margin: 2 })
      pixels[(10 + x) * screen.stride + x / 8]
    })
  })

  Console.print(report.text())
}

// The largest marks, with the most nudges that are allowed, all on one letter.
fn time_one_letter() {
  var font = Font.new()
  block = Bitmap.from_art(("#".repeat(56) + " ").repeat(56))
  anchors: List<Anchor> = [Anchor { name: "above", x: 20, y: -70 }]
  letter = font.add_letter(Letter { bitmap: block, advance: 56, anchors })
  nudge = Nudge { left: 8, right: 8, up: 8, down: 8 }
  mark = Mark { bitmap: block, attaches_to: "above", variants: [block, block], nudge }
  (piling, stacking) = (
    font.add_mark(mark),
    font.add_mark(Mark { ..mark, anchors: [Anchor { name: "above", x: 0, y: -70 }] }),
  )

  frozen = Frozen.of(font)
  time_once("a hopeless pair", frozen, cluster_of(letter, piling, 2))
  time_once("a hopeless pile", frozen, cluster_of(letter, piling, 5000))
  time_once("a tall stack", frozen, cluster_of(letter, stacking, 5000))
}

fn cluster_of(letter: PieceId, mark: PieceId, count: Size) -> List<Part> {
  List.filled_by(count + 1, at => Part { piece: if at == 0 { letter } else { mark }, cluster: 0 })
}

fn time_once(name: Str, font: Frozen<Font>, parts: [Part]) {
  var line = Line.new(font, parts.size)
  start = Clock.monotonic()
  line.lay_out(parts)
  elapsed = Clock.monotonic() - start
  outcome = if line.collision is none { "clear" } else { "collides" }
  Console.print("{name}, of {parts.size} parts: {elapsed}, {outcome}")
}

// With a pitch of 1, every row has to drop.
fn time_wrapped(font: Frozen<Font>, parts: [Part], width: Int) {
  var label = Label.new(font, parts.size)
  start = Clock.monotonic()
  label.lay_out(parts, Field { width, pitch: 1 })
  elapsed = Clock.monotonic() - start
  Console.print(
    "{parts.size} crowded parts, in {label.row_count.with_noun("row", "rows")}: {elapsed}"
  )
}
