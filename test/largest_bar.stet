// Highlights a label whose bar fills the largest screen, and checks what that leaves in the buffer.

import stackedmarks { Bitmap, Field, Font, Highlight, Label, Letter, Part, Screen }

const side = 65_535
const words = 1_000_000

fn main() -> u8 {
  var font = Font.new()
  letter = font.add_letter(Letter { bitmap: Bitmap.from_art("##### ..#.. ..#.."), advance: 5 })
  space = font.add_letter(Letter { bitmap: Bitmap.blank(), advance: 2, headline: :absent })
  parts = List.filled_by(2 * words, at => Part {
    piece: if at % 2 == 0 { letter } else { space },
    cluster: at,
  })

  // A row holds 9,289 words, so there are 108 rows, and the bar is 87 pixels short of the screen.
  var label = Label.new(Frozen.of(font), parts.size)
  label.lay_out(parts, Field { width: side - 2 * 255, pitch: 606 })

  screen = Screen.new(side, side)
  var pixels = List.filled(screen.byte_count(), u8(0))
  label.draw_highlighted(screen, edit pixels, 255, 255 + 87, Highlight { rise: 255, margin: 255 })

  inked = pixels.sum(byte => Int(byte.count_ones()))
  expected = side * (side - 87) - 7 * words
  if inked == expected { return 0 }
  Console.print("{inked} pixels have ink, and not {expected}")
  1
}
