# stackedmarks

Assembles letter clusters from your bitmap pieces, for scripts such as Devanagari that hang letters
from a headline and add marks above and below. It keeps the headline unbroken, moves a mark that
collides to a narrower variant or by a small nudge, reports the collisions that it can't resolve,
and draws on a screen with one bit for each pixel. It doesn't read Unicode or reorder text: you give
it clusters in the order that they're drawn.

## Using it

Add it to your project with `stet add PATH/TO/THIS/FOLDER local/stackedmarks`.

```stet
import local/stackedmarks { Anchor, Bitmap, Font, Letter, Line, Mark, Nudge, Part, Point, Screen }

fn main() {
  // Build the font once. y grows downward, and 0 is the top of the headline.
  var font = Font.new()
  ga = font.add_letter(Letter {
    bitmap: Bitmap.from_art("####### .#..#.. .#..#.. ##..#.. ....#.."),
    advance: 7,
    anchors: [Anchor { name: "above", x: 4, y: -1 }],
  })

  e = font.add_mark(Mark {
    bitmap: Bitmap.from_art("#.. .#. ..#", Point { x: 2, y: 2 }),  // This pixel goes on the anchor.
    attaches_to: "above",
  })

  dot = font.add_mark(Mark {
    bitmap: Bitmap.from_art("#", Point { y: 2 }),
    attaches_to: "above",
    nudge: Nudge { right: 2, up: 1 },
    is_detached: true,
  })

  var line = Line.new(Frozen.of(font), capacity: 64)
  screen = Screen.new(8, 8)
  var pixels = [u8(0); 8]

  // Laying out and drawing don't allocate, so do them for as many lines as you like.
  line.lay_out([
    Part { piece: ga, cluster: 0 },
    Part { piece: e, cluster: 0 },
    Part { piece: dot, cluster: 0 },
  ])

  bounds = line.bounds else return
  line.draw(screen, edit pixels, -bounds.left, -bounds.top)
  for row in pixels { Console.print(row.to_radix(2, 8).replace("0", ".").replace("1", "#")) }
}
```

That prints गें. The dot would have touched the vowel, so it was nudged to the right:

    ..#..#..
    ...#....
    ....#...
    #######.
    .#..#...
    .#..#...
    ##..#...
    ....#...

demo/ has a small Nepali font and draws a form's labels, as in demo/expected.txt. Build it with
`stet build demo/main.stet -o tmp/demo`, and run `tmp/demo`.

| Call | What it does |
|-|-|
| `Bitmap.from_art`, `Bitmap.from_bytes` | Read a piece's ink, which may be up to 56 pixels wide. |
| `Font.new(style)` | Sets the headline's thickness, the gap between clusters and the marks' clearance. |
| `font.add_letter` | Adds a piece that moves the pen: a letter, a half form, a vowel's stem or a space. |
| `font.add_mark` | Adds a mark, with its variants, its nudges (up to 8 pixels each way), and any anchors for marks that stack on it. |
| `line.lay_out(parts)` | Places a line. Parts in a row with the same `cluster` are one cluster, and a mark goes on the last letter before it. Use a piece's id only with the font that returned it. |
| `line.bounds`, `line.placement(i)` | Give the exact bounds of the ink, and where each part went. |
| `line.collision`, `line.each_collision` | Give one collision that's left, or all of them. |
| `line.draw` | Draws the whole line. It fails, and draws nothing, if there's a collision or any ink would be clipped. |
| `line.draw_despite_collisions` | The same, but draws marks that collide in their default places. |

NOTES.md says what counts as a collision, and which way a mark is moved.

## What's proved

- `lay_out`, `placement` and both ways to draw allocate no memory. The compiler checks this.
- A layout is refused exactly when it has more parts than the line has room for, a piece that the
  font doesn't have, or a mark with no letter or no anchor for it.
- Otherwise the line has every piece that it was given, in order, and each mark belongs to the last
  letter before it, in its own cluster. Where the mark's ink goes is only tested.
- The line's bounds are the smallest rectangle around the bounds of its pieces, as they were placed.
  That a piece's own bounds fit its ink is only tested.
- Drawing is refused exactly when the buffer is too small, the bounds aren't all on the screen, or
  (for `draw`) a collision was reported. A refusal leaves the screen as it was.

## What's only tested

The rest is tested by examples, and on thousands of random lines and fonts against a plain version
that works one pixel at a time (tests/plain.tests):

- The pixels that are drawn are just those of the pieces and the unbroken headline.
- Every collision that's left is reported, and no other.
- A mark keeps its default place when that's clear, and otherwise takes its first choice that is.
- A nudge stays within the mark's limits and its letter's columns.

Indexes and sums that the compiler couldn't prove safe are checked at run time. That a layout always
ends is argued in resolve.stet's comments, and isn't proved.

## Speed

On one core of an x86-64 machine, bench/main.stet lays out a label of 17 parts in
0.2 µs, or 1.3 µs for one like it with two collisions to resolve, and draws it in 0.2 µs. A line of
950,000 parts with 100,000 collisions takes 0.2 s. The time grows with the square of the number of
marks on one letter, and of a mark's choices: two marks of the largest size, with 867 choices each
and no way out, take 30 ms.
