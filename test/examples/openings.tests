// The gap that a letter such as भ has in its headline, and what may and may not close it.

import stackedmarks {
  Anchor, Bitmap, Clearance, Collision, Field, Font, Letter, Mark, Nudge, PieceId, Point, Screen,
  Style,
}
import ../support/helpers { art, collisions, label_collisions, label_of, laid_out, picture }
import ../support/stems { narrow_letter, short_letter, tall_letter }
import ../support/tiny { headlines, wrapped }

// Adds a letter like भ, a dot, and a dash whose default place touches the dot.
fn add_bha(edit font: Font, nudge: Nudge) -> List<PieceId> {
  anchors: List<Anchor> = [Anchor { name: "top", x: 2, y: -2 }]
  bitmap = art("..... .#.#. .###.")
  [
    font.add_letter(Letter { bitmap, advance: 5, headline: :open(2, 3), anchors }),
    font.add_mark(Mark { bitmap: art("#", 0, 1), attaches_to: "top" }),
    font.add_mark(Mark { bitmap: art("###", 1), attaches_to: "top", nudge, is_detached: true }),
  ]
}

// Adds a letter that has no ink but its headline, and is open in columns 2 to 4.
fn add_open(edit font: Font, x: i16 = 0, y: i16 = 0) -> PieceId {
  anchors: List<Anchor> = [Anchor { name: "top", x, y }]
  font.add_letter(Letter { bitmap: Bitmap.blank(), advance: 7, headline: :open(2, 5), anchors })
}

fn add_space(edit font: Font) -> PieceId {
  font.add_letter(Letter { bitmap: Bitmap.blank(), advance: 2, headline: :absent })
}

fn add_fixed(edit font: Font, rows: Str) -> PieceId {
  font.add_mark(Mark { bitmap: art(rows), attaches_to: "top" })
}

test "a letter's own opening in the headline is kept" {
  var font = Font.new(Style { cluster_gap: 1 })
  a = font.add_letter(narrow_letter())
  open =
    font.add_letter(Letter { bitmap: art(".#... .#.#. .###."), advance: 5, headline: :open(1, 3) })
  expect picture(laid_out(font, [[a], [open], [a]])) == """
    ######.######
    .#...#.#...#.
    .#...###...#.
    """
}

test "an opening has to be inside its letter" {
  var font = Font.new()
  expect font.add_letter(Letter {
    ..narrow_letter(),
    headline: each(:open(1, 4), :open(2, 2), :open(2, 1)),
  }) fails :bad_opening
}

test "a mark can't hide in a letter's opening, even where the letter has no ink around it" {
  var font = Font.new()
  a = font.add_letter(tall_letter())
  open = font.add_letter(Letter { bitmap: art("..# ..#"), advance: 3, headline: :open(0, 2) })
  in_opening = font.add_mark(Mark { bitmap: art("#", -2), attaches_to: "top" })
  expect collisions(laid_out(font, [[a, in_opening], [open]])) == [(1, 2)]
}

test "a detached mark can't touch the loop that its letter has in place of the headline" {
  var font = Font.new()
  looped =
    font.add_letter(Letter { ..tall_letter(), bitmap: art(".#. ... .#."), headline: :open(0, 2) })
  dot = font.add_mark(Mark { bitmap: art("#", 0, 1), attaches_to: "top", is_detached: true })
  expect collisions(laid_out(font, [[looped, dot]])) == [(0, 1)]
}

test "a mark isn't nudged into the opening that tells bha from ma" {
  var font = Font.new()
  bha = font.add_letter(Letter {
    ..short_letter(),
    bitmap: art("..... .#.#. .###."),
    headline: :open(2, 3),
  })

  wide = font.add_mark(Mark { bitmap: art("##### #####", 2, 1), attaches_to: "top" })
  free =
    font.add_mark(Mark { bitmap: art("#"), attaches_to: "top", nudge: Nudge { up: 3, down: 2 } })
  expect picture(laid_out(font, [[bha, wide, free]])) == """
    ..#..
    .....
    #####
    #####
    .....
    ##.##
    .#.#.
    .###.
    """
}

test "a mark takes a longer nudge sooner than lie across an opening" {
  var font = Font.new()
  pieces = add_bha(edit font, Nudge { up: 3, down: 1 })
  line = laid_out(font, [pieces])
  expect picture(line) == """
    .###.
    .....
    ..#..
    .....
    .....
    ##.##
    .#.#.
    .###.
    """
  expect line.collision is none
}

test "a mark that could only move across an opening stays in its default place, and is reported" {
  var font = Font.new()
  pieces = add_bha(edit font, Nudge { down: 1 })
  var pixels = [u8(0); 6]
  screen = Screen.new(5, 6)

  line = laid_out(font, [pieces])
  expect collisions(line) == [(1, 2)]
  expect [1, 2].all(part => line.placement(part).nudge == Point {})
  expect line.draw(screen, edit pixels, 0, 3) fails :collision(Collision { first: 1, second: 2 })

  label = label_of(font, [pieces], Field { width: 5, pitch: 6 })
  expect label_collisions(label) == [(1, 2)]
  expect [1, 2].all(part => label.placement(part).nudge == Point {})
  expect label.draw(screen, edit pixels, 0, 3) fails :collision(Collision { first: 1, second: 2 })
}

test "a mark beside the headline collides just if it has ink in every column of an opening" {
  (rows, x, y, collides) = each(
    ("###", 2, -1, true),
    ("###", 2, 2, true),
    ("###", 2, -2, false),
    ("###", 2, 3, false),
    ("###", 3, -1, false),
    ("###", 3, 2, false),
    ("##", 2, -1, false),
    ("#.#", 2, -1, false),
    (".#. #.#", 2, -2, false),
  )

  var font = Font.new(Style { headline_thickness: 2, clearance: each<Clearance>(0, 1) })
  pieces: List<PieceId> = [add_open(edit font, i16(x), i16(y)), add_fixed(edit font, rows)]
  expect collisions(laid_out(font, [pieces])) == if collides { [(0, 1)] } else { [] }
}

test "a mark collides with a later cluster's letter if it lies right across its opening" {
  var font = Font.new()
  anchors: List<Anchor> = [Anchor { name: "top", x: 2, y: -1 }]
  before = font.add_letter(Letter { bitmap: Bitmap.blank(), advance: 3, anchors })
  open = add_open(edit font)
  (long, short) = (add_fixed(edit font, "######"), add_fixed(edit font, "#####"))
  expect collisions(laid_out(font, [[before, long], [open]])) == [(1, 2)]
  expect collisions(laid_out(font, [[before, short], [open]])) == []
}

test "two marks that bridge an opening together don't collide with its letter" {
  clearance = each<Clearance>(0, 1)
  var font = Font.new(Style { clearance })
  pieces: List<PieceId> = [
    add_open(edit font, 2, -1),
    add_fixed(edit font, "##"),
    font.add_mark(Mark { bitmap: art("#", -2), attaches_to: "top" }),
  ]
  expect collisions(laid_out(font, [pieces])) == if clearance == 0 { [] } else { [(1, 2)] }
}

test "a mark collides with an earlier cluster's letter if it lies right across its opening" {
  var font = Font.new(Style { cluster_gap: 1 })
  open = add_open(edit font)
  anchors: List<Anchor> = [Anchor { name: "top", x: 0, y: -1 }]
  after = font.add_letter(Letter { bitmap: Bitmap.blank(), advance: 3, anchors })
  long = font.add_mark(Mark { bitmap: art("#######", 6), attaches_to: "top" })
  short = font.add_mark(Mark { bitmap: art("######", 5), attaches_to: "top" })
  expect collisions(laid_out(font, [[open], [after, long]])) == [(0, 2)]
  expect collisions(laid_out(font, [[open], [after, short]])) == []
}

test "a letter's overhang may fill the next letter's opening" {
  var font = Font.new()
  long = font.add_letter(Letter { bitmap: art("####"), advance: 3 })
  open = font.add_letter(Letter { bitmap: Bitmap.blank(), advance: 3, headline: :open(0, 1) })
  line = laid_out(font, [[long], [open]])
  expect picture(line) == "######" and line.collision is none
}

test "a mark across an opening is reported in a label's later row" {
  var font = Font.new()
  (open, space) = (add_open(edit font, 2, -1), add_space(edit font))
  across = add_fixed(edit font, "###")
  label = label_of(font, [[open], [space], [open, across]], Field { width: 7, pitch: 4 })
  expect headlines(label) == [0, 4]
  expect label_collisions(label) == [(2, 3)]
}

test "a row may lie across the next row's opening, but only at a clearance of 0" {
  clearance = each<Clearance>(0, 1)
  var font = Font.new(Style { clearance })
  plain = font.add_letter(Letter { bitmap: Bitmap.blank(), advance: 7 })
  (space, open) = (add_space(edit font), add_open(edit font))
  label = label_of(font, [[plain], [space], [open]], Field { width: 7, pitch: 1 })
  expect headlines(label) == if clearance == 0 { [0, 1] } else { [0, 2] }
  expect label.collision is none and label_collisions(label) == []
}

test "an opening counts as ink when rows are stacked, in either row" {
  expect headlines(wrapped("T+down _ O", 5, pitch: 3)) == [0, 6]
  expect headlines(wrapped("danda ghost _ T+up", 5, pitch: 1)) == [0, 4]
}
