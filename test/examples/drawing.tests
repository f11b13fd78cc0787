// Drawing a line on a screen.

import stackedmarks { Bitmap, Font, Ink, Letter, Line, Screen }
import ../support/helpers { art, laid_out }

// Its bounds are 3 by 3, and start a row above the headline.
fn flag() -> Line {
  var font = Font.new()
  letter = font.add_letter(Letter { bitmap: art("#.. ... ..#", 0, 1), advance: 3 })
  laid_out(font, [[letter]])
}

test "ink is added across a byte's edge, and the rest of the screen is kept" {
  var pixels: List<u8> = [0x80, 0x01, 0x00, 0x00, 0x03, 0x00]
  flag().draw(Screen.new(16, 3), edit pixels, 6, 1)
  expect pixels == [0x82, 0x01, 0x03, 0x80, 0x03, 0x80]
}

test "a screen may have padded rows, and zeros for ink" {
  var pixels = [u8(0xff); 6]
  flag().draw(Screen { width: 3, height: 3, stride: 2, ink: :zeros }, edit pixels, 0, 1)
  expect pixels == [0x7f, 0xff, 0x1f, 0xff, 0xdf, 0xff]
}

test "ink that's drawn twice stays ink, in a whole word and in the screen's last bytes" {
  ink = each(Ink.all)
  screen = Screen { width: 3, height: 3, stride: each<u16>(1, 8), ink }
  var pixels = List.filled(screen.byte_count(), if ink == :ones { u8(0) } else { u8(0xff) })
  flag().draw(screen, edit pixels, 0, 1)
  once = copy pixels
  flag().draw(screen, edit pixels, 0, 1)
  expect pixels == once
}

test "a line that's a pixel over any edge is refused, and nothing is drawn" {
  (x, y) = each((-1, 1), (1, 1), (0, 0), (0, 2), (Int.max_value(), 1), (0, Int.min_value()))
  var pixels = [u8(0); 3]
  expect flag().draw(Screen.new(3, 3), edit pixels, x, y) fails :does_not_fit(_)
  expect pixels == [0, 0, 0]
}

test "a buffer that's smaller than its screen is refused" {
  var pixels = [u8(0); 7]
  expect flag().draw(Screen.new(9, 4), edit pixels, 0, 1) fails :too_few_bytes(8)
}

test "spaces may be off the screen, since they have no ink to clip" {
  var font = Font.new()
  dot = font.add_letter(Letter { bitmap: art("#"), advance: 1 })
  space = font.add_letter(Letter { bitmap: Bitmap.blank(), advance: 500, headline: :absent })
  var pixels = [u8(0); 1]
  laid_out(font, [[space]]).draw(Screen.new(1, 1), edit pixels, 99, 99)
  expect pixels == [0]
  laid_out(font, [[space], [dot], [space]]).draw(Screen.new(1, 1), edit pixels, -500, 0)
  expect pixels == [0x80]
}

test "the widest piece is drawn whole at every shift, down to the screen's last byte" {
  var font = Font.new()
  wide = font.add_letter(Letter { bitmap: art(". #{".".repeat(54)}#"), advance: 56 })
  x = each(0..=72)
  ink = each(Ink.all)
  screen = Screen.new(u16(x + 56), 2, ink)
  var pixels = List.filled(screen.byte_count(), if ink == :ones { u8(0) } else { u8(0xff) })
  laid_out(font, [[wide]]).draw(screen, edit pixels, x, 0)

  for at in 0..8 * pixels.size {
    (column, row) = (at % (8 * Int(screen.stride)) - x, at / (8 * Int(screen.stride)))
    is_one = (pixels[at / 8] <<% (at % 8)) >= 128
    is_ink = if row == 0 { 0 <= column < 56 } else { column == 0 or column == 55 }
    expect (is_one == (ink == :ones)) == is_ink
  }
}
