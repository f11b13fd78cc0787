// Rare fonts, in which each collision can only be resolved once the one before it has been.

import random { Rng }
import stackedmarks { Anchor, Bitmap, Font, Letter, Mark, Nudge, Part, Point, Style }

// `pattern` has indexes of `marks`. It's repeated on one letter if `is_stack`, or else on many.
pub data Chain {
  clearance: u8 = 0,
  advance: u16,
  anchors: List<Anchor>,
  marks: List<Mark>,
  pattern: List<Int>,
  is_stack: Bool = false,
}

// `pile` is a number of marks to add at the end, which are all in one place and can't get clear.
pub fn Chain.repeated(self, times: Int, pile: Int = 0) -> (Frozen<Font>, List<Part>) {
  var font = Font.new(Style { clearance: @clearance }), parts = List<Part>()
  letter = font.add_letter(Letter { bitmap: Bitmap.blank(), advance: @advance, anchors: @anchors })
  marks = @marks.map(mark => font.add_mark(mark))
  for at in 0..times {
    cluster = if @is_stack { 0 } else { at }
    if cluster == at { parts.push(Part { piece: letter, cluster }) }
    for kind in @pattern { parts.push(Part { piece: marks[kind], cluster }) }
  }

  piling = font.add_mark(mark(block(1, 1, 0, 20), [block(1, 1, 0, 21)]))
  for _ in 0..pile {
    parts.push(Part { piece: piling, cluster: parts[parts.size - 1].cluster })
  }

  (Frozen.of(font), parts)
}

// Solid ink, whose pixel at x and y goes on the anchor.
pub fn block(width: Int, height: Int, x: Int, y: Int) -> Bitmap {
  Bitmap.from_art(("#".repeat(width) + " ").repeat(height), Point { x: i16(x), y: i16(y) })
}

fn top(x: i16, y: i16) -> List<Anchor> { [Anchor { name: "top", x, y }] }

fn mark(
  bitmap: Bitmap,
  variants: List<Bitmap> = [],
  nudge: Nudge = Nudge {},
  anchors: List<Anchor> = [],
) -> Mark {
  Mark { bitmap, attaches_to: "top", variants, nudge, anchors }
}

// Each link of these two is a pair of marks that move together.
pub fn line_of_pairs() -> Chain {
  marks: List<Mark> = [
    mark(block(2, 1, 1, 0), nudge: Nudge { left: 2, right: 1 }),
    mark(block(1, 3, 0, 2), nudge: Nudge { left: 3, right: 3, up: 1, down: 1 }),
    mark(block(5, 3, 0, 2), [block(3, 3, 1, 2)], Nudge { right: 3, up: 1, down: 1 }),
  ]

  Chain { advance: 5, anchors: top(4, -4), marks, pattern: [0, 1, 2] }
}

pub fn stack_of_pairs() -> Chain {
  nudge = Nudge { left: 1, right: 2 }
  flat = mark(Bitmap.from_art("###..#", Point { x: 4 }), [block(2, 2, 0, 1)], nudge)
  variants: List<Bitmap> = [block(1, 3, 0, 2), block(3, 1, 2, 0)]
  tall = mark(block(4, 3, 1, 2), variants, Nudge { ..nudge, down: 1 }, top(0, -3))
  marks: List<Mark> = [flat, tall]
  Chain { advance: 6, anchors: top(1, -5), marks, pattern: [0, 0, 0, 1], is_stack: true }
}

// Each link of these two is a few marks that only fit if they're all narrow.
pub fn line_of_runs() -> Chain {
  marks: List<Mark> = [
    mark(block(1, 1, 0, 3), [block(1, 1, 3, 3)], anchors: top(0, -4)),
    mark(block(4, 3, 1, 1), [block(3, 1, -3, 0)], anchors: top(0, -2)),
  ]

  Chain { clearance: 1, advance: 9, anchors: top(3, -5), marks, pattern: [0, 1, 1, 1] }
}

// Here a pair has to move between each run and the next.
pub fn stack_of_runs() -> Chain {
  marks: List<Mark> = [
    mark(block(1, 2, 1, 5), [block(1, 2, 1, 0)], anchors: top(0, -4)),
    mark(block(5, 4, 5, 2), [block(5, 1, 1, 0)], Nudge { left: 1 }, top(0, -1)),
  ]

  Chain { advance: 12, anchors: top(8, -5), marks, pattern: [1, 1, 0, 1], is_stack: true }
}

// Here a run takes in more than the marks that can reach any one of them.
pub fn stack_of_long_runs() -> Chain {
  side = Anchor { name: "side", x: 0, y: -5 }
  marks: List<Mark> = [
    mark(block(7, 2, -3, 0), [block(1, 1, -1, 0)], Nudge { right: 1, up: 1 }, top(0, -4)),
    Mark {
      ..mark(block(9, 4, 4, 1), [block(3, 4, -3, 0)], Nudge { left: 1, right: 1, up: 1 }, [side]),
      attaches_to: side.name,
    },
  ]

  anchors = top(1, -5) + [Anchor { ..side, x: 6, y: -4 }]
  Chain { clearance: 1, advance: 12, anchors, marks, pattern: [0, 0, 0, 1, 1], is_stack: true }
}

pub fn all_chains() -> List<Chain> {
  [line_of_pairs(), stack_of_pairs(), line_of_runs(), stack_of_runs(), stack_of_long_runs()]
}

// Returns the chain with one thing changed at random, which often leaves a chain of another shape.
pub fn Chain.varied(take self, edit rng: Rng) -> Chain {
  (kind, limit) = (rng.below(@marks.size), u8(rng.below(4)))
  bitmap = block(1 + rng.below(6), 1 + rng.below(3), rng.below(5), rng.below(3))
  match rng.below(9) {
    0 => @advance = u16(max(Int(@advance) + rng.below(5) - 2, 1))
    1 => @pattern.insert(rng.below(@pattern.size + 1), kind)
    2 => @marks[kind].bitmap = bitmap
    3 => @marks[kind].variants.insert(0, bitmap)
    4 => @marks[kind].variants.push(bitmap)
    5 => @marks[kind].nudge.left = limit
    6 => @marks[kind].nudge.right = limit
    7 => @marks[kind].nudge.up = limit
    else => @marks[kind].nudge.down = limit
  }

  self
}
