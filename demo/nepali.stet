// A small Devanagari font, with just the pieces that the demo's labels need. Letters are 9 rows
// tall.

import stackedmarks { Anchor, Bitmap, Font, Letter, Mark, Nudge, Part, PieceId, Point, Style }

pub data Typeface { font: Frozen<Font>, pieces: Map<Text, PieceId> }

pub data UnknownPiece { name: Text }

pub fn load() -> Typeface {
  var font = Font.new(Style { cluster_gap: 1 }), pieces = Map<Text, PieceId>()
  for name, letter in letters() { pieces[name] = font.add_letter(letter) }
  for (name, mark) in marks() { pieces[name] = font.add_mark(mark) }
  Typeface { font: Frozen.of(font), pieces }
}

// Reads pieces' names, with + between those of one cluster and a space between clusters.
pub fn Typeface.spell(self, spelling: Str) -> List<Part> {
  var parts = List<Part>()
  for cluster, names in spelling.words().list() {
    for name in names.split('+') {
      piece = @pieces.get(name) else fail UnknownPiece { name }
      parts.push(Part { piece, cluster })
    }
  }

  parts
}

// A letter that's as wide as its drawing, with anchors at both ends of the column `stem`. `top` is
// how many of the drawing's rows are above the headline.
fn letter(stem: i16, art: Str, top: i16 = 0) -> Letter {
  bitmap = Bitmap.from_art(art, Point { y: top })
  Letter {
    bitmap,
    advance: u16(bitmap.bounds.right),
    anchors: [
      Anchor { name: "above", x: stem, y: -1 },
      Anchor { name: "reph", x: stem, y: -1 },
      Anchor { name: "below", x: stem, y: 9 },
    ],
  }
}

fn letters() -> Map<Text, Letter> {
  var all = Map<Text, Letter>()
  all["_"] = Letter { bitmap: Bitmap.blank(), advance: 3, headline: :absent }

  // The break in the headline is part of this letter's shape.
  tha = letter(7, """
    ..##..###
    .#..#..#.
    ..#.#..#.
    ...#...#.
    .##....#.
    .#....##.
    ..####.#.
    .......#.
    .......#.
    """)
  all["tha"] = Letter { ..tha, headline: :open(0, 6) }

  // A half form runs into the letter after it.
  half_na = Bitmap.from_art("""
    #####.
    ......
    ......
    ......
    .#####
    .##...
    ..#...
    """)
  all["n"] = Letter { bitmap: half_na, advance: 5 }

  ii = """
    ....##..
    ...#....
    ...#....
    ....#...
    ########
    ....#...
    ..###...
    .#......
    ..###...
    .....#..
    .####...
    .##.....
    ...##...
    """
  all["ii"] = letter(4, ii, top: 4)

  all["na"] = letter(6, """
    ########
    ......#.
    ......#.
    ......#.
    .######.
    .##...#.
    ..#...#.
    ......#.
    ......#.
    """)

  all["ma"] = letter(6, """
    ########
    ..#...#.
    ..#...#.
    ..#...#.
    .######.
    .##...#.
    ..#...#.
    ......#.
    ......#.
    """)

  all["ga"] = letter(6, """
    ########
    ..#...#.
    ..#...#.
    ..#...#.
    .##...#.
    .##...#.
    ......#.
    ......#.
    ......#.
    """)

  all["ta"] = letter(6, """
    ########
    ......#.
    ......#.
    ..#####.
    .#....#.
    .#....#.
    .#....#.
    ..#...#.
    ...#..#.
    """)

  all["va"] = letter(6, """
    ########
    ......#.
    ..###.#.
    .#...##.
    .#....#.
    .#...##.
    ..###.#.
    ......#.
    ......#.
    """)

  all["pa"] = letter(5, """
    #######
    .#...#.
    .#...#.
    .#...#.
    .#...#.
    ..####.
    .....#.
    .....#.
    .....#.
    """)

  all["ssa"] = letter(5, """
    #######
    .##..#.
    .#.#.#.
    .#..##.
    .#...#.
    ..####.
    .....#.
    .....#.
    .....#.
    """)

  all["ka"] = letter(5, """
    ###########
    .....#.....
    ..##.#.....
    .#..##.##..
    .#...##..#.
    .#..##...#.
    ..##.#...#.
    .....#..#..
    .....#.....
    """)

  all["ra"] = letter(4, """
    ######
    ....#.
    ....#.
    ....#.
    .###..
    .##...
    ..#...
    ...#..
    ....#.
    """)

  all["ja"] = letter(8, """
    ##########
    ........#.
    ........#.
    ....#####.
    .#...#..#.
    .#....#.#.
    ..#...#.#.
    ...###..#.
    ........#.
    """)

  all["ttha"] = letter(4, """
    ########
    ....#...
    ....#...
    ..####..
    .#....#.
    .#....#.
    .#....#.
    .#....#.
    ..####..
    """)

  all["u"] = letter(4, """
    ########
    .....#..
    .....#..
    ...##...
    .....#..
    #.....#.
    .#....#.
    ..#...#.
    ...###..
    """)

  all["stem"] = letter(1, """
    ###
    .#.
    .#.
    .#.
    .#.
    .#.
    .#.
    .#.
    .#.
    """)

  all
}

// A drawing whose pixel at x and y goes on the anchor.
fn pinned(x: i16, y: i16, art: Str) -> Bitmap { Bitmap.from_art(art, Point { x, y }) }

fn marks() -> List<(Text, Mark)> {
  // The hook of ि has to stay on its stem, so it can be shortened but not nudged.
  hook = Mark {
    bitmap: pinned(0, 2, ".#####... #.....##. #.......#"),
    attaches_to: "above",
    variants: [pinned(0, 2, ".###.. #...#. #....#")],
  }

  reph = Mark {
    bitmap: pinned(1, 3, ".## #.. #.. .#."),
    attaches_to: "reph",
    nudge: Nudge { right: 1 },
  }

  dot = Mark {
    bitmap: pinned(0, 2, "## ##"),
    attaches_to: "above",
    nudge: Nudge { right: 3, up: 2 },
    is_detached: true,
  }

  // A dot that follows this one stacks beside its tip. The reph would touch it there, and most
  // letters leave no room further right, so the reph has an anchor of its own, a row higher.
  e = Mark {
    bitmap: pinned(4, 3, "##... ..#.. ...#. ....#"),
    attaches_to: "above",
    anchors: [Anchor { name: "above", x: 1, y: -1 }, Anchor { name: "reph", x: 1, y: -2 }],
  }

  [
    ("hook", hook),
    ("reph", reph),
    ("dot", dot),
    ("e", e),
    ("moon", Mark { ..dot, bitmap: pinned(2, 3, "..#.. #...# .###.") }),
    ("uu", Mark { bitmap: pinned(2, 0, ".##... #..#.. .##.#. .....#"), attaches_to: "below" }),
  ]
}
