// What counts as a collision. Those with an opening are in openings.tests.

import stackedmarks { Clearance, Collision, Font, Letter, Mark, PieceId, Screen, Style }
import ../support/helpers { art, collisions, laid_out, picture }
import ../support/stems { tall_letter }

// Adds a single pixel that can't move, at x and y from the top of its letter's stem.
fn add_dot(edit font: Font, x: i16, y: i16) -> PieceId {
  font.add_mark(Mark { bitmap: art("#", -x, -y), attaches_to: "top" })
}

test "marks collide when they're nearer than the clearance, even on a diagonal" {
  clearance = each<Clearance>(0, 1, 2, 3, 4)
  distance = i16(each(0..=5))
  var font = Font.new(Style { clearance })
  a = font.add_letter(tall_letter())
  (lower, upper) = (add_dot(edit font, 0, -1), add_dot(edit font, distance, -1 - distance))
  line = laid_out(font, [[a, lower, upper]])
  expect (line.collision is not none) == (distance <= clearance)
}

test "marks whose bounds overlap don't collide if their ink is apart" {
  var font = Font.new()
  a = font.add_letter(tall_letter())
  bowl = font.add_mark(Mark { bitmap: art("#...# #...# #####", 2, 3), attaches_to: "top" })
  dot = add_dot(edit font, 0, -3)
  expect laid_out(font, [[a, bowl, dot]]).collision is none
}

test "a mark may touch the headline and its own cluster, but not another cluster's letter" {
  var font = Font.new()
  a = font.add_letter(tall_letter())
  on_headline = add_dot(edit font, 3, -1)
  beside_next_stem = add_dot(edit font, 2, 2)
  expect collisions(laid_out(font, [[a, on_headline], [a]])) == []
  expect collisions(laid_out(font, [[a, beside_next_stem, a]])) == []
  expect collisions(laid_out(font, [[a, beside_next_stem], [a]])) == [(1, 2)]
}

test "a detached mark may touch the headline, but not the body of its own letter" {
  var font = Font.new()
  a = font.add_letter(tall_letter())
  on_headline =
    font.add_mark(Mark { bitmap: art("#", 0, 1), attaches_to: "top", is_detached: true })
  beside_stem =
    font.add_mark(Mark { bitmap: art("#", 1, -2), attaches_to: "top", is_detached: true })
  expect collisions(laid_out(font, [[a, on_headline, beside_stem]])) == [(0, 2)]
}

test "a mark can't hide in its own letter, or in the headline between clusters" {
  var font = Font.new(Style { cluster_gap: 1 })
  a = font.add_letter(tall_letter())
  (in_stem, in_gap) = (add_dot(edit font, 0, 2), add_dot(edit font, 2, 0))
  expect collisions(laid_out(font, [[a, in_stem]])) == [(0, 1)]
  expect collisions(laid_out(font, [[a, in_gap], [a]])) == [(1, 2)]
}

test "letters may run together in a cluster or along the headline, and nowhere else" {
  var font = Font.new()
  a = font.add_letter(tall_letter())
  half = font.add_letter(Letter { bitmap: art("... ... ####"), advance: 2 })
  long_headline = font.add_letter(Letter { bitmap: art("##### #"), advance: 2 })
  expect collisions(laid_out(font, [[half, a], [long_headline], [a]])) == []
  expect collisions(laid_out(font, [[half], [a]])) == [(0, 1)]
}

test "a letter's overhanging headline may run over a digit" {
  var font = Font.new()
  long = font.add_letter(Letter { bitmap: art("######"), advance: 3 })
  digit = font.add_letter(Letter { bitmap: art("#.# #.# ###"), advance: 3, headline: :absent })
  line = laid_out(font, [[long], [digit]])
  expect picture(line) == "######\n...#.#\n...###" and line.collision is none
}

test "a mark can't touch the top of a danda, which has no headline" {
  var font = Font.new()
  a = font.add_letter(tall_letter())
  danda = font.add_letter(Letter { bitmap: art("# # # #"), advance: 1, headline: :absent })
  above_danda = add_dot(edit font, 2, -1)
  expect collisions(laid_out(font, [[a, above_danda], [danda]])) == [(1, 2)]
}

test "two digits can't overlap in their top row" {
  var font = Font.new()
  seven = font.add_letter(Letter { bitmap: art("### .#. #.."), advance: 2, headline: :absent })
  expect collisions(laid_out(font, [[seven], [seven]])) == [(0, 1)]
}

test "a collision is found across many parts, in either direction" {
  var font = Font.new()
  a = font.add_letter(tall_letter())
  (dot, ahead, behind) =
    (add_dot(edit font, 0, -2), add_dot(edit font, 60, -2), add_dot(edit font, -60, -2))
  between = List.filled(19, a)
  expect collisions(laid_out(font, [[a, ahead], between, [a, dot]])) == [(1, 22)]
  expect collisions(laid_out(font, [[a, dot], between, [a, behind]])) == [(1, 22)]
}

test "every pair is reported, and the line is only drawn if the caller accepts that" {
  var font = Font.new()
  a = font.add_letter(tall_letter())
  dot = add_dot(edit font, 0, -1)
  line = laid_out(font, [[a, dot, dot, dot]])
  expect collisions(line) == [(1, 2), (1, 3), (2, 3)]
  expect List.filled_by(4, part => line.placement(part).collides) == [false, true, true, true]

  var pixels = [u8(0); 5]
  expect line.draw(Screen.new(3, 5), edit pixels, 0, 1) fails :collision(Collision {
    first: 1,
    second: 2,
  })

  expect pixels == [0, 0, 0, 0, 0]
  line.draw_despite_collisions(Screen.new(3, 5), edit pixels, 0, 1)
  expect pixels == [0x40, 0xe0, 0x40, 0x40, 0x40]
}
