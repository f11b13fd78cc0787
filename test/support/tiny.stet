// A font that's small enough to work out labels by hand.

import stackedmarks { Anchor, Bitmap, Font, Letter, Mark, Part, PieceId, Style }
import ./helpers { art, parts_of }

pub data Tiny { font: Frozen<Font>, pieces: Map<Text, PieceId> }

pub data UnknownPiece { name: Text }

pub fn tiny_face(style: Style = Style {}) -> Tiny {
  anchors: List<Anchor> = [
    Anchor { name: "above", x: 2, y: -1 },
    Anchor { name: "below", x: 2, y: 3 },
  ]
  blank = Bitmap.blank()
  letters = [
    ("T", Letter { bitmap: art("##### ..#.. ..#.."), advance: 5, anchors }),
    ("O", Letter { bitmap: art("#...# #...#"), advance: 5, headline: :open(1, 4) }),
    ("_", Letter { bitmap: blank, advance: 2, headline: :absent, anchors }),
    ("danda", Letter { bitmap: art("# #"), advance: 1, headline: :absent }),
    ("ghost", Letter { bitmap: blank, advance: 5, headline: :open(0, 5) }),
  ]

  marks = [
    ("up", Mark { bitmap: art("# #", 0, 1), attaches_to: "above" }),
    ("down", Mark { bitmap: art("# #"), attaches_to: "below" }),
    ("tail", Mark { bitmap: art("# ".repeat(9)), attaches_to: "below" }),
    ("wide", Mark { bitmap: art("#######", 3), attaches_to: "above", variants: [art("###", 1)] }),
    (
      "hook",
      Mark {
        bitmap: art("#", -20, -1),
        attaches_to: "above",
        variants: [art("#".repeat(31), 15, 1)],
      },
    ),
    ("long", Mark { bitmap: art("#".repeat(20)), attaches_to: "above", variants: [art("#")] }),
  ]

  var font = Font.new(style), pieces = Map<Text, PieceId>()
  for (name, letter) in letters { pieces[name] = font.add_letter(letter) }
  for (name, mark) in marks { pieces[name] = font.add_mark(mark) }
  Tiny { font: Frozen.of(font), pieces }
}

// Reads pieces' names, with + between those of one cluster and a space between clusters.
pub fn Tiny.spell(self, spelling: Str) -> List<Part> {
  parts_of(spelling.words().map(names => names.split('+').map(name => @piece(name))))
}

fn Tiny.piece(self, name: Str) -> PieceId { @pieces.get(name) else fail UnknownPiece { name } }
