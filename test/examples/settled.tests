// Behavior that could look like a fault, and that the owner has chosen to keep.

import stackedmarks { Anchor, Bitmap, Font, Highlight, Letter, Mark, Nudge, PieceId, Rect, Screen }
import ../support/helpers { art, laid_out, picture }
import ../support/tiny { wrapped }

fn add_plain_letter(edit font: Font) -> PieceId {
  anchors: List<Anchor> = [
    Anchor { name: "top", x: 2, y: -2 },
    Anchor { name: "high", x: 2, y: -5 },
  ]
  font.add_letter(Letter { bitmap: Bitmap.blank(), advance: 5, anchors })
}

fn dot(nudge: Nudge = Nudge {}) -> Mark { Mark { bitmap: art("#"), attaches_to: "top", nudge } }

test "an id from another font draws this font's piece with that number" {
  var font = Font.new(), other = Font.new()
  _ = add_plain_letter(edit font)
  foreign = other.add_letter(Letter { bitmap: art("#"), advance: 1 })
  expect picture(laid_out(font, [[foreign]])) == "#####"
}

test "a letter's overhang may fill the next letter's opening" {
  var font = Font.new()
  long = font.add_letter(Letter { bitmap: art("####"), advance: 3 })
  open = font.add_letter(Letter { bitmap: Bitmap.blank(), advance: 3, headline: :open(0, 1) })
  line = laid_out(font, [[long], [open]])
  expect picture(line) == "######" and line.collision is none
}

test "or run over a digit" {
  var font = Font.new()
  long = font.add_letter(Letter { bitmap: art("######"), advance: 3 })
  digit = font.add_letter(Letter { bitmap: art("#.# #.# ###"), advance: 3, headline: :absent })
  line = laid_out(font, [[long], [digit]])
  expect picture(line) == "######\n...#.#\n...###" and line.collision is none
}

test "a nudge may take a mark across the headline" {
  var font = Font.new()
  pieces: List<PieceId> = [
    add_plain_letter(edit font),
    font.add_mark(dot()),
    font.add_mark(dot(Nudge { down: 3 })),
  ]
  expect laid_out(font, [pieces]).placement(2).bounds?.top == 1
}

test "a stacked mark doesn't follow the mark under it" {
  var font = Font.new()
  (letter, fixed) = (add_plain_letter(edit font), font.add_mark(dot()))
  anchors: List<Anchor> = [Anchor { name: "top", x: 0, y: -2 }]
  lower = font.add_mark(Mark { ..dot(Nudge { right: 2 }), anchors })
  line = laid_out(font, [[letter, fixed, lower, fixed]])
  expect line.placement(2).nudge.x == 2
  expect line.placement(3).bounds == Rect { left: 2, top: -4, right: 3, bottom: -3 }
}

test "three marks aren't searched together" {
  var font = Font.new()
  letter = add_plain_letter(edit font)
  free =
    font.add_mark(Mark { ..dot(Nudge { left: 1, right: 1, up: 1, down: 1 }), attaches_to: "high" })
  expect laid_out(font, [[letter, free, free, free]]).collision is not none
}

test "so a longer nudge can leave a collision that a shorter one cleared" {
  right = each<u8>(1, 2)
  var font = Font.new()
  anchors: List<Anchor> = [Anchor { name: "top", x: 5, y: -2 }]
  pieces: List<PieceId> = [
    font.add_letter(Letter { bitmap: Bitmap.blank(), advance: 11, anchors }),
    font.add_mark(dot(Nudge { right: 2 })),
    font.add_mark(dot(Nudge { left: 2, right })),
    font.add_mark(Mark { ..dot(Nudge { right: 1 }), bitmap: art("#", 1) }),
  ]
  expect (laid_out(font, [pieces]).collision is none) == (right == 1)
}

test "a plain draw doesn't clear an earlier bar" {
  (label, screen) = (wrapped("T", 8, pitch: 4), Screen.new(8, 4))
  var pixels = [u8(0); 4]
  label.draw_highlighted(screen, edit pixels, 0, 0, Highlight { rise: 0, margin: 0 })
  label.draw(screen, edit pixels, 0, 0)
  expect pixels == [0xff; 4]
}
