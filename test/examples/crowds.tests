// Each of these takes minutes, and so runs out of time, if a move makes the resolver start over.

import stackedmarks { Anchor, Bitmap, Font, Letter, Mark, Nudge, PieceId }
import ../support/helpers { art, laid_out }

test "a tall stack of marks that all collide is resolved in time" {
  var font = Font.new()
  anchors: List<Anchor> = [Anchor { name: "top", x: 2, y: -1 }]
  a = font.add_letter(Letter { bitmap: Bitmap.blank(), advance: 5, anchors })
  dot = font.add_mark(Mark {
    bitmap: art("#"),
    attaches_to: "top",
    nudge: Nudge { left: 2, right: 2, up: 1 },
    anchors: [Anchor { name: "top", x: 0, y: -1 }],
  })

  expect laid_out(font, [List.filled_by(3000, at => if at == 0 { a } else { dot })]).collision
    is none
}

test "a long line in which each move makes room for the next is resolved in time" {
  var font = Font.new()
  anchors: List<Anchor> = [Anchor { name: "top", x: 3, y: -4 }]
  a = font.add_letter(Letter { bitmap: Bitmap.blank(), advance: 3, anchors })
  wide = font.add_mark(Mark {
    bitmap: art("#### ####", 1, 2),
    attaches_to: "top",
    nudge: Nudge { left: 2, right: 1, up: 2, down: 1 },
  })

  expect laid_out(font, List<List<PieceId>>.filled(10_000, [a, wide])).collision is none
}
