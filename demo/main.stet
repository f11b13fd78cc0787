// Draws the labels of a Nepali form on a monochrome screen, and prints the screen.

import stackedmarks { Field, Highlight, Label, Line, Screen }
import ./nepali

// Each label's meaning, and its clusters in the order that they're drawn.
const labels: List<(Text, Text)> = [
  ("तपाईंको पूरा नाम (your full name)", "ta pa+stem ii+dot ka+stem+e _ pa+uu ra+stem _ na+stem ma"),
  ("थर (surname)", "tha ra"),
  ("जन्म मिति (date of birth)", "ja n+ma _ stem+hook+ma stem+hook+ta"),
  ("उमेर (age)", "u ma+e ra"),
  ("गाउँ ठेगाना (village address)", "ga+stem u+moon _ ttha+e ga+stem na+stem"),
  ("वार्षिक कर (annual tax)", "va+stem stem+hook+ssa+reph ka _ ka ra"),
]

const margin = 2

fn main() {
  typeface = nepali.load()
  screen = Screen.new(96, 184)
  var pixels = List.filled(screen.byte_count(), u8(0))
  var line = Line.new(typeface.font, 32)

  var top = margin
  for (title, spelling) in labels {
    line.lay_out(typeface.spell(spelling))
    top = show_line(line, title, screen, edit pixels, top)
  }

  // The first label again, in a field that's too narrow for it.
  var label = Label.new(typeface.font, 32)
  field = Field { width: 64, pitch: 14, alignment: :center }
  label.lay_out(typeface.spell(labels[0].1), field)
  if label.bounds is some(bounds) {
    label.draw(screen, edit pixels, margin, top - bounds.top)
    Console.print("{labels[0].0}, centered in {field.width}: {label.row_count} rows")
    top += bounds.height() + margin
  }

  // And once more, as it looks when it has the focus. This pitch leaves room for all of its marks.
  label.lay_out(typeface.spell(labels[0].1), Field { ..field, pitch: 20 })
  highlight = Highlight { rise: 5, margin: 2 }
  if label.bar(highlight) is some(bar) {
    label.draw_highlighted(screen, edit pixels, margin - bar.left, top - bar.top, highlight)
    Console.print("{labels[0].0}, highlighted: a bar of {bar.width()} by {bar.height()}")
    top += bar.height() + margin
  }

  // Last, a word with two marks above one letter.
  line.lay_out(typeface.spell("ga na+e+reph"))
  _ = show_line(line, "गर्ने (to do)", screen, edit pixels, top)

  print_screen(screen, pixels)
}

// Draws a line with the top of its ink at `top`, and returns where the next one can go. The bounds
// are exact, so this packs the labels with just the margin between their ink.
fn show_line(line: Line, title: Str, screen: Screen, edit pixels: [u8], top: Int) -> Int {
  bounds = line.bounds else return top
  line.draw(screen, edit pixels, margin - bounds.left, top - bounds.top)
  Console.print("{title}: {bounds.width()} by {bounds.height()}")
  print_moves(line)
  top + bounds.height() + margin
}

fn print_moves(line: Line) {
  for part in 0..line.size {
    placement = line.placement(part)
    if placement.variant is some(variant) { Console.print("  part {part} took variant {variant}") }
    (x, y) = (placement.nudge.x, placement.nudge.y)
    if x != 0 or y != 0 { Console.print("  part {part} was nudged by {x}, {y}") }
  }
}

// Each character shows two rows of pixels.
fn print_screen(screen: Screen, pixels: [u8]) {
  for y in 0..Int(screen.height) by 2 {
    var text = Text()
    for x in 0..Int(screen.width) {
      text.add(blocks(is_set(screen, pixels, x, y), is_set(screen, pixels, x, y + 1)))
    }

    Console.print(text.trim_end())
  }
}

fn is_set(screen: Screen, pixels: [u8], x: Int, y: Int) -> Bool {
  (pixels[y * screen.stride + x / 8] >> (7 - x % 8)) & 1 == 1
}

table blocks(upper: Bool, lower: Bool) -> Str {
  true  | true  => "█"
  true  | false => "▀"
  false | true  => "▄"
  false | false => " "
}
