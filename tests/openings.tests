// A mark that lies right across a letter's opening joins the two halves of its headline.

import stackedmarks {
  Anchor, Bitmap, Clearance, Collision, Field, Font, Label, Letter, Mark, Nudge, PieceId, Point,
  Screen, Style,
}
import ./helpers { art, collisions, label_collisions, laid_out, parts_of, picture }

// Adds a letter like भ, a dot, and a bar whose default place touches the dot.
fn add_bha(edit font: Font, nudge: Nudge) -> List<PieceId> {
  anchors: List<Anchor> = [Anchor { name: "top", x: 2, y: -2 }]
  bitmap = art("..... .#.#. .###.")
  [
    font.add_letter(Letter { bitmap, advance: 5, headline: :open(2, 3), anchors }),
    font.add_mark(Mark { bitmap: art("#", 0, 1), attaches_to: "top" }),
    font.add_mark(Mark { bitmap: art("###", 1), attaches_to: "top", nudge, is_detached: true }),
  ]
}

// Adds a letter that has no ink but its headline, and is open in columns 2 to 4.
fn add_open(edit font: Font, x: i16 = 0, y: i16 = 0) -> PieceId {
  anchors: List<Anchor> = [Anchor { name: "top", x, y }]
  font.add_letter(Letter { bitmap: Bitmap.blank(), advance: 7, headline: :open(2, 5), anchors })
}

fn add_fixed(edit font: Font, rows: Str) -> PieceId {
  font.add_mark(Mark { bitmap: art(rows), attaches_to: "top" })
}

test "a mark takes a longer nudge sooner than lie across an opening" {
  var font = Font.new()
  pieces = add_bha(edit font, Nudge { up: 3, down: 1 })
  line = laid_out(font, [pieces])
  expect picture(line) == """
    .###.
    .....
    ..#..
    .....
    .....
    ##.##
    .#.#.
    .###.
    """
  expect line.collision is none
}

test "if it has nowhere else to go, it stays in its default place and is reported" {
  var font = Font.new()
  pieces = add_bha(edit font, Nudge { down: 1 })
  var pixels = [u8(0); 6]
  screen = Screen.new(5, 6)

  line = laid_out(font, [pieces])
  expect collisions(line) == [(1, 2)]
  expect [1, 2].all(part => line.placement(part).nudge == Point {})
  expect line.draw(screen, edit pixels, 0, 3) fails :collision(Collision { first: 1, second: 2 })

  var label = Label.new(Frozen.of(font), 3)
  label.lay_out(parts_of([pieces]), Field { width: 5, pitch: 6 })
  expect label_collisions(label) == [(1, 2)]
  expect [1, 2].all(part => label.placement(part).nudge == Point {})
  expect label.draw(screen, edit pixels, 0, 3) fails :collision(Collision { first: 1, second: 2 })
}

test "a mark collides just if it has ink in every column, in a row next to the headline" {
  (rows, x, y, collides) = each(
    ("###", 2, -1, true),
    ("###", 2, 2, true),
    ("###", 2, -2, false),
    ("###", 2, 3, false),
    ("###", 3, -1, false),
    ("###", 3, 2, false),
    ("##", 2, -1, false),
    ("#.#", 2, -1, false),
    (".#. #.#", 2, -2, false),
  )

  var font = Font.new(Style { headline_thickness: 2, clearance: each<Clearance>(0, 1) })
  pieces: List<PieceId> = [add_open(edit font, i16(x), i16(y)), add_fixed(edit font, rows)]
  expect collisions(laid_out(font, [pieces])) == if collides { [(0, 1)] } else { [] }
}

test "so does a mark of another cluster" {
  var font = Font.new()
  anchors: List<Anchor> = [Anchor { name: "top", x: 2, y: -1 }]
  before = font.add_letter(Letter { bitmap: Bitmap.blank(), advance: 3, anchors })
  open = add_open(edit font)
  (long, short) = (add_fixed(edit font, "######"), add_fixed(edit font, "#####"))
  expect collisions(laid_out(font, [[before, long], [open]])) == [(1, 2)]
  expect collisions(laid_out(font, [[before, short], [open]])) == []
}
