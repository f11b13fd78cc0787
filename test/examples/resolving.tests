// Which way a mark that collides is moved, and where the search stops.

import stackedmarks { Anchor, Bitmap, Font, Letter, Line, Mark, Nudge, PieceId, Point, Rect, Style }
import ../support/helpers { art, collisions, laid_out, picture }
import ../support/stems { short_letter }

fn add_plain_letter(edit font: Font) -> PieceId {
  anchors: List<Anchor> = [
    Anchor { name: "top", x: 2, y: -2 },
    Anchor { name: "high", x: 2, y: -5 },
  ]
  font.add_letter(Letter { bitmap: Bitmap.blank(), advance: 5, anchors })
}

fn dot(nudge: Nudge, x: i16 = 0) -> Mark {
  Mark { bitmap: art("#", -x, 0), attaches_to: "top", nudge }
}

// Two of these touch when they're on neighboring letters.
fn dash() -> Mark { Mark { bitmap: art("#####", 2, 0), attaches_to: "top" } }

fn nudges(line: Line) -> List<(Int, Int)> {
  List.filled_by(line.size, part => {
    nudge = line.placement(part).nudge
    (Int(nudge.x), Int(nudge.y))
  })
}

test "the later of two marks takes a narrower variant, ahead of any nudge" {
  var font = Font.new()
  a = font.add_letter(short_letter())
  variants: List<Bitmap> = [art("####", 2, 0), art("###", 1, 0), art("#")]
  wide = font.add_mark(Mark { ..dash(), variants, nudge: Nudge { right: 2, up: 2 } })
  line = laid_out(font, [[a, wide], [a, wide]])
  expect picture(line) == """
    #####.###.
    ..........
    ##########
    ..#....#..
    """
  expect line.placement(1).variant is none and line.placement(3).variant == 1
  expect line.collision is none
}

test "a mark takes the shortest nudge, sideways if it can, and the bounds follow it" {
  var font = Font.new()
  a = font.add_letter(short_letter())
  free = font.add_mark(dot(Nudge { left: 3, right: 3, up: 3 }))
  expect picture(laid_out(font, [[a, free, free, free, free]])) == """
    ..#..
    .....
    #.#.#
    .....
    #####
    ..#..
    """
}

test "a mark is nudged as far as its limit in each direction, and no further" {
  (x, y) = each((-1, 0), (1, 0), (0, -1), (0, 1))
  (limit, needed) = (each(0..=8), each(1..=9))
  var font = Font.new(Style { clearance: 0 })
  a = font.add_letter(Letter {
    bitmap: Bitmap.blank(),
    advance: 21,
    anchors: [Anchor { name: "top", x: 10, y: -20 }],
  })

  side = 2 * needed - 1
  square = art(("#".repeat(side) + " ").repeat(side), i16(needed - 1), i16(needed - 1))
  block = font.add_mark(Mark { bitmap: square, attaches_to: "top" })
  free = font.add_mark(dot(Nudge {
    left: u8(max(-x, 0) * limit),
    right: u8(max(x, 0) * limit),
    up: u8(max(-y, 0) * limit),
    down: u8(max(y, 0) * limit),
  }))

  line = laid_out(font, [[a, block, free]])
  expect (line.collision is none) == (needed <= limit)
  expect nudges(line)[2] == if needed <= limit { (x * needed, y * needed) } else { (0, 0) }
}

test "an earlier mark gives way to a later one that can't move" {
  var font = Font.new()
  a = font.add_letter(short_letter())
  (free, fixed) = (font.add_mark(dot(Nudge { up: 2 })), font.add_mark(dot(Nudge {})))
  expect nudges(laid_out(font, [[a, free, fixed]])) == [(0, 0), (0, -2), (0, 0)]
}

test "a nudge never takes the default place of a later mark" {
  var font = Font.new()
  a = font.add_letter(short_letter())
  fixed = font.add_mark(dot(Nudge {}))
  free = font.add_mark(dot(Nudge { left: 2, right: 2 }))
  on_left = font.add_mark(dot(Nudge { up: 2 }, -2))
  expect nudges(laid_out(font, [[a, fixed, free, on_left]])) == [(0, 0), (0, 0), (2, 0), (0, 0)]
}

test "a mark goes back to its default once what was in the way has moved" {
  var font = Font.new()
  a = font.add_letter(short_letter())
  fixed = font.add_mark(dot(Nudge {}, -1))
  middle = font.add_mark(dot(Nudge { up: 2 }))
  last = font.add_mark(dot(Nudge { right: 1 }, 1))
  expect nudges(laid_out(font, [[a, fixed, middle, last]])) == [(0, 0), (0, 0), (0, -2), (0, 0)]
}

test "a collision is reported sooner than move a mark over the next letter" {
  var font = Font.new()
  a = font.add_letter(short_letter())
  (wide, free) = (font.add_mark(dash()), font.add_mark(dot(Nudge { left: 8, right: 8 })))
  line = laid_out(font, [[a], [a, wide, free], [a]])
  expect collisions(line) == [(2, 3)]
  expect line.placement(3).nudge == Point {}
}

test "a mark's ink isn't moved over the next letter, even while its origin stays on its own" {
  var font = Font.new()
  a = font.add_letter(Letter { ..short_letter(), anchors: [Anchor { name: "top", x: 2, y: -1 }] })
  offset = font.add_mark(each(dot(Nudge { right: 2 }, 2), dot(Nudge { left: 2 }, -2)))
  line = laid_out(font, [[a], [a, offset, offset], [a]])
  expect collisions(line) == [(2, 3)]
  expect nudges(line).all(nudge => nudge == (0, 0))
}

test "a wide mark may overhang its letter, but its middle can't be moved off it" {
  var font = Font.new()
  a = font.add_letter(short_letter())
  wide = font.add_mark(Mark { ..dot(Nudge { right: 8 }), bitmap: art("###") })
  (on_left, on_anchor) = (font.add_mark(dot(Nudge {}, -1)), font.add_mark(dot(Nudge {})))
  expect nudges(laid_out(font, [[a, on_left, wide], [a]]))[2] == (1, 0)
  expect collisions(laid_out(font, [[a, on_anchor, wide], [a]])) == [(1, 2)]
}

test "a variant whose ink is over the next letter isn't taken, alone or in a run" {
  var font = Font.new()
  a = font.add_letter(short_letter())
  fixed = font.add_mark(dot(Nudge {}))

  // The middle of the longer one is further off its letter than the variant is.
  bitmap = art(each("#", "#############"))
  stray = font.add_mark(Mark { ..dot(Nudge {}), bitmap, variants: [art("...#")] })
  line = laid_out(font, [[a, fixed, stray], [a]])
  expect collisions(line) == [(1, 2)] and line.placement(2).variant is none
}

test "a mark that its font puts beyond its letter may come closer, but go no further" {
  var font = Font.new()
  a = font.add_letter(short_letter())
  fixed = font.add_mark(dot(Nudge {}, 6))
  (inward, outward) =
    (font.add_mark(dot(Nudge { left: 2 }, 6)), font.add_mark(dot(Nudge { right: 2 }, 6)))
  expect nudges(laid_out(font, [[a, fixed, inward]])) == [(0, 0), (0, 0), (-2, 0)]
  expect collisions(laid_out(font, [[a, fixed, outward]])) == [(1, 2)]
}

test "a mark is nudged out of its letter, unless a clear mark is stacked in the way" {
  var font = Font.new()
  tall = font.add_letter(Letter { ..short_letter(), bitmap: art("..#.. ..#..", 0, 2) })
  anchors: List<Anchor> = [Anchor { name: "top", x: 0, y: -2 }]
  stacking = font.add_mark(Mark { ..dot(Nudge { up: 1 }), anchors })
  expect nudges(laid_out(font, [[tall, stacking]])) == [(0, 0), (0, -1)]
  expect collisions(laid_out(font, [[tall, stacking, stacking]])) == [(0, 1)]
}

test "two marks move apart when neither can go far enough alone" {
  var font = Font.new()
  a = font.add_letter(short_letter())
  shy = font.add_mark(dot(Nudge { left: 1, right: 1 }))
  line = laid_out(font, [[a, shy, shy]])
  expect nudges(line) == [(0, 0), (1, 0), (-1, 0)] and line.collision is none
}

test "two marks that both have to move are both placed, whichever comes first" {
  var font = Font.new()
  tall = font.add_letter(Letter { ..short_letter(), bitmap: art("..#.. ..#..", 0, 2) })
  one_way = font.add_mark(Mark { ..dot(Nudge { left: 2 }), is_detached: true })
  either_way = font.add_mark(Mark { ..dot(Nudge { left: 2, right: 2 }), is_detached: true })
  expect nudges(laid_out(font, [[tall, either_way, one_way]])) == [(0, 0), (2, 0), (-2, 0)]
  expect nudges(laid_out(font, [[tall, one_way, either_way]])) == [(0, 0), (-2, 0), (2, 0)]
}

test "a run of wide marks is narrowed when no one or two of them would be enough" {
  var font = Font.new()
  a = font.add_letter(short_letter())
  wide =
    font.add_mark(Mark { ..dash(), bitmap: art("#######", 3, 0), variants: [art("###", 1, 0)] })
  expect picture(laid_out(font, [[a, wide], [a, wide], [a, wide], [a, wide]])) == """
    .###..###..###..###.
    ....................
    ####################
    ..#....#....#....#..
    """

  // If the run ends in a mark that can't make room, narrowing is no use, and is undone.
  fixed = font.add_mark(Mark { ..dash(), bitmap: art("#######", 3, 0) })
  line = laid_out(font, [[a, fixed], [a, wide], [a, wide], [a, wide]])
  expect collisions(line) == [(1, 3), (3, 5), (5, 7)]
  expect [3, 5, 7].all(part => line.placement(part).variant is none)
}

test "a nudge may take a mark across the headline" {
  var font = Font.new()
  pieces: List<PieceId> = [
    add_plain_letter(edit font),
    font.add_mark(dot(Nudge {})),
    font.add_mark(dot(Nudge { down: 3 })),
  ]
  expect laid_out(font, [pieces]).placement(2).bounds?.top == 1
}

test "a stacked mark doesn't follow the mark under it" {
  var font = Font.new()
  (letter, fixed) = (add_plain_letter(edit font), font.add_mark(dot(Nudge {})))
  anchors: List<Anchor> = [Anchor { name: "top", x: 0, y: -2 }]
  lower = font.add_mark(Mark { ..dot(Nudge { right: 2 }), anchors })
  line = laid_out(font, [[letter, fixed, lower, fixed]])
  expect line.placement(2).nudge.x == 2
  expect line.placement(3).bounds == Rect { left: 2, top: -4, right: 3, bottom: -3 }
}

test "three marks aren't searched together" {
  var font = Font.new()
  letter = add_plain_letter(edit font)
  free =
    font.add_mark(Mark { ..dot(Nudge { left: 1, right: 1, up: 1, down: 1 }), attaches_to: "high" })
  expect laid_out(font, [[letter, free, free, free]]).collision is not none
}

test "a longer nudge can leave a collision that a shorter one cleared" {
  right = each<u8>(1, 2)
  var font = Font.new()
  anchors: List<Anchor> = [Anchor { name: "top", x: 5, y: -2 }]
  pieces: List<PieceId> = [
    font.add_letter(Letter { bitmap: Bitmap.blank(), advance: 11, anchors }),
    font.add_mark(dot(Nudge { right: 2 })),
    font.add_mark(dot(Nudge { left: 2, right })),
    font.add_mark(Mark { ..dot(Nudge { right: 1 }), bitmap: art("#", 1) }),
  ]
  expect (laid_out(font, [pieces]).collision is none) == (right == 1)
}
