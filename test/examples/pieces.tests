// Which pieces a font takes, and what their ids mean.

import stackedmarks { Anchor, Bitmap, Font, Letter, Mark, Style }
import ../support/helpers { art, laid_out, picture }
import ../support/stems { narrow_letter, two_anchor_letter }

fn dot() -> Mark { Mark { bitmap: art("#"), attaches_to: "above" } }

test "a letter has to fit in a row mask, with its headline and the gap" {
  var font = Font.new(Style { cluster_gap: 2 })
  expect font.add_letter(Letter { ..narrow_letter(), advance: 54 }) succeeds
  expect font.add_letter(Letter { ..narrow_letter(), advance: 55 }) fails :letter_too_wide(57)
  expect font.add_letter(Letter { ..narrow_letter(), advance: 9000, headline: :absent }) succeeds
}

test "a mark that couldn't be seen, or an anchor that's ambiguous, is refused" {
  var font = Font.new()
  expect font.add_mark(Mark { ..dot(), bitmap: Bitmap.blank() }) fails :blank_mark
  twice = two_anchor_letter().anchors + [Anchor { name: "above", x: 0, y: 0 }]
  expect font.add_letter(Letter { ..two_anchor_letter(), anchors: twice }) fails :repeated_anchor(
    "above"
  )
  expect font.add_mark(Mark { ..dot(), anchors: twice }) fails :repeated_anchor("above")
}

test "a variant with no ink is refused, since choosing it would drop the mark" {
  var font = Font.new()
  expect font.add_mark(Mark { ..dot(), variants: [Bitmap.blank()] }) fails :blank_mark
}

test "an id from another font draws this font's piece with that number" {
  var font = Font.new(), other = Font.new()
  _ = font.add_letter(Letter { bitmap: Bitmap.blank(), advance: 5 })
  foreign = other.add_letter(Letter { bitmap: art("#"), advance: 1 })
  expect picture(laid_out(font, [[foreign]])) == "#####"
}
