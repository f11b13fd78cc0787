// Where a mark's default place is.

import stackedmarks { Anchor, Font, Letter, Mark, Rect, Style }
import ../support/helpers { art, laid_out, picture }
import ../support/stems { two_anchor_letter }

fn dot() -> Mark { Mark { bitmap: art("#"), attaches_to: "above" } }

fn cup() -> Mark { Mark { bitmap: art("###", 1, 0), attaches_to: "below" } }

test "a mark goes on the last letter before it, and is inside the line's bounds" {
  var font = Font.new(Style { cluster_gap: 1 })
  (a, dot_id, cup_id) =
    (font.add_letter(two_anchor_letter()), font.add_mark(dot()), font.add_mark(cup()))
  line = laid_out(font, [[a, cup_id, a, dot_id], [a, dot_id, cup_id]])
  expect picture(line) == """
    .......#.....#..
    ################
    ..#....#.....#..
    ..#....#.....#..
    .###........###.
    """
  expect List.filled_by(7, part => line.placement(part).letter) == [0, 0, 2, 2, 4, 4, 4]
  expect line.placement(3).bounds == Rect { left: 7, top: -1, right: 8, bottom: 0 }
}

test "marks stack on a mark that offers their anchor, but only on the same letter" {
  var font = Font.new()
  (a, dot_id, cup_id) =
    (font.add_letter(two_anchor_letter()), font.add_mark(dot()), font.add_mark(cup()))
  dash = font.add_mark(Mark {
    bitmap: art("###", 1, 0),
    attaches_to: "above",
    anchors: [Anchor { name: "above", x: 0, y: -2 }],
  })

  expect picture(laid_out(font, [[a, dash, cup_id, dash, dot_id, a, dot_id]])) == """
    ..#.......
    ..........
    .###......
    ..........
    .###...#..
    ##########
    ..#....#..
    ..#....#..
    .###......
    """
}

test "a mark never falls back on another cluster's letter, or an earlier one in its own" {
  var font = Font.new()
  (a, dot_id) = (font.add_letter(two_anchor_letter()), font.add_mark(dot()))
  bare = font.add_letter(Letter { ..two_anchor_letter(), anchors: [] })
  expect laid_out(font, [[dot_id]]) fails :no_letter(0)
  expect laid_out(font, [[a], [dot_id]]) fails :no_letter(1)
  expect laid_out(font, [[a, bare, dot_id]]) fails :no_anchor(2)
}
