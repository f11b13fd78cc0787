# stackedmarks

This package draws text on small monochrome screens, in scripts such as Devanagari, whose letters
hang from a horizontal headline and have marks above and below them. Simple font routines clip those
marks or pile them together. This one keeps the headline unbroken, moves a mark that collides, and
tells you of any collision that it can't resolve. It can also wrap a label into a form's field, and
highlight it.

You supply the bitmaps. The package doesn't read Unicode or reorder text, so you also give it the
pieces of your text in the order that they're drawn.

## How a font is described

A font is a set of pieces, and each piece is a letter or a mark.

- A **letter** moves the pen to the right, by a number of pixels that's called its **advance**. Half
  forms, vowel stems, digits and spaces are letters too. The package draws the headline across a
  letter's whole advance, unless the letter says that it has none, or has an opening in it.
- A **mark**, such as a vowel sign or a dot, sits on a letter and doesn't move the pen.
- An **anchor** is a named point on a letter where marks attach. A mark's **default place** has its
  usual bitmap, with that bitmap's origin on the anchor. A mark may have anchors too, so that later
  marks stack on it.
- A **cluster** is a group of letters and marks that are written as one, which is usually a
  syllable. A font may put a gap between clusters, and the headline is carried across that gap if
  the letters on both sides have one.
- The **clearance** is the number of blank pixels that a mark keeps from other marks, and from other
  clusters' letters. It's 1 by default, since two marks that touch read as one, and it may be from 0
  to 4. A mark may touch its own cluster's letters, unless you set `is_detached`, as for a dot.
- A mark **collides** if it overlaps something, or is closer than the clearance allows. It may then
  take a **variant**, which is a narrower bitmap, or a **nudge** of a few pixels, if you've allowed
  those. NOTES.md has the exact rules for what collides, and for which way a mark is moved.

## Laying out and drawing a line

Add the package to your project with `stet add PATH/TO/THIS/FOLDER local/stackedmarks`. The first
install on a machine takes a minute or two.

Build a font, and make a `Line` with room for your longest text. Then lay out a list of **parts**,
each of which names a piece and its cluster, and draw the line into a buffer that has one bit for
each pixel.

```stet
import local/stackedmarks { Anchor, Bitmap, Font, Letter, Line, Mark, Nudge, Part, Point, Screen }

fn main() {
  // Build the font once. y grows downward, and 0 is the top of the headline.
  var font = Font.new()
  ga = font.add_letter(Letter {
    bitmap: Bitmap.from_art("####### .#..#.. .#..#.. ##..#.. ....#.."),
    advance: 7,
    anchors: [Anchor { name: "above", x: 4, y: -1 }],
  })

  e = font.add_mark(Mark {
    bitmap: Bitmap.from_art("#.. .#. ..#", Point { x: 2, y: 2 }),  // This pixel goes on the anchor.
    attaches_to: "above",
  })

  dot = font.add_mark(Mark {
    bitmap: Bitmap.from_art("#", Point { y: 2 }),
    attaches_to: "above",
    nudge: Nudge { right: 2, up: 1 },
    is_detached: true,
  })

  var line = Line.new(Frozen.of(font), capacity: 64)
  screen = Screen.new(8, 8)
  var pixels = [u8(0); 8]

  // Laying out and drawing don't allocate, so do them for as many lines as you like.
  line.lay_out([
    Part { piece: ga, cluster: 0 },
    Part { piece: e, cluster: 0 },
    Part { piece: dot, cluster: 0 },
  ])

  bounds = line.bounds else return
  line.draw(screen, edit pixels, -bounds.left, -bounds.top)
  for row in pixels { Console.print(row.to_radix(2, 8).replace("0", ".").replace("1", "#")) }
}
```

That prints गें. The dot would have touched the vowel, so it was nudged to the right:

    ..#..#..
    ...#....
    ....#...
    #######.
    .#..#...
    .#..#...
    ##..#...
    ....#...

| Call | What it does |
|-|-|
| `Bitmap.from_art`, `Bitmap.from_bytes` | Read a piece's ink, which may be up to 56 pixels wide. |
| `Font.new(style)` | Sets the headline's thickness, the gap between clusters and the marks' clearance. |
| `font.add_letter` | Adds a piece that moves the pen: a letter, a half form, a vowel's stem or a space. |
| `font.add_mark` | Adds a mark, with its variants, its nudges (up to 8 pixels each way), and any anchors for marks that stack on it. |
| `line.lay_out(parts)` | Places a line. Neighboring parts with the same `cluster` are one cluster, and a mark goes on the last letter before it. Use a piece's id only with the font that returned it, as another font may draw a different piece for it. |
| `line.bounds`, `line.placement(i)` | Give the exact bounds of the ink, and where each part went. |
| `line.collision`, `line.each_collision` | Give one collision that's left, or all of them. |
| `line.draw` | Draws the whole line. It fails, and draws nothing, if there's a collision or any ink would be clipped. |
| `line.draw_despite_collisions` | The same, but draws marks that collide in their default places. |

## Leaving an opening in the headline

Some letters have a gap in their headline, which is what tells भ from म, and ध from घ. A gap in the
bitmap isn't enough, because the package would draw the headline over it. Declare it with
`headline: :open(from, to)`, and the columns from `from` up to but not including `to` are left as
the bitmap has them. For a space, a digit or a danda, which has no headline, write `:absent`.

```stet
import local/stackedmarks { Bitmap, Font, Letter, Line, Part, Screen }

fn main() {
  var font = Font.new()
  ma = font.add_letter(Letter {
    bitmap: Bitmap.from_art("........ ..#...#. ..#...#. .######. .##...#. ......#."),
    advance: 8,
  })

  bha = font.add_letter(Letter {
    bitmap: Bitmap.from_art("..##.... .#.#..#. ...#..#. ..#####. ..##..#. ......#."),
    advance: 8,
    headline: :open(0, 5),
  })

  var line = Line.new(Frozen.of(font), capacity: 64)
  var pixels = [u8(0); 12]
  line.lay_out([Part { piece: ma, cluster: 0 }, Part { piece: bha, cluster: 1 }])
  line.draw(Screen.new(16, 6), edit pixels, 0, 0)
  for row in pixels.chunks(2) {
    bits = row.map(byte => byte.to_radix(2, 8)).join("")
    Console.print(bits.replace("0", ".").replace("1", "#"))
  }
}
```

That prints म and then भ:

    ########..##.###
    ..#...#..#.#..#.
    ..#...#....#..#.
    .######...#####.
    .##...#...##..#.
    ......#.......#.

A mark that would close an opening collides with its letter, and so is moved or reported. Some other
ways of bridging one aren't noticed, and "Openings" under "What's proved" lists them.

## Wrapping a label

A `Label` takes the same parts as a `Line`, and breaks them at spaces into rows that fit a field. A
space is a cluster with no ink and no headline, and a word is a run of other clusters. A `Field` has
a width, an alignment and a **pitch**, which is the usual distance from one headline to the next.

```stet
import local/stackedmarks { Bitmap, Field, Font, Label, Letter, Part, Screen }

fn main() {
  var font = Font.new()
  art = "####### .#..#.. .#..#.. ##..#.. ....#.."
  ga = font.add_letter(Letter { bitmap: Bitmap.from_art(art), advance: 7 })
  space = font.add_letter(Letter { bitmap: Bitmap.blank(), advance: 2, headline: :absent })
  pieces = [ga, ga, space, ga]
  parts = List.filled_by(pieces.size, at => Part { piece: pieces[at], cluster: at })

  // Make room once, and use it for any label and any field.
  var label = Label.new(Frozen.of(font), capacity: 64)
  var pixels = [u8(0); 24]

  // A row only drops lower than the pitch to stay clear of those above it.
  label.lay_out(parts, Field { width: 16, pitch: 7, alignment: :center })
  bounds = label.bounds else return
  label.draw(Screen.new(16, 12), edit pixels, 0, -bounds.top)
  for row in pixels.chunks(2) {
    bits = row.map(byte => byte.to_radix(2, 8)).join("")
    Console.print(bits.replace("0", ".").replace("1", "#"))
  }
}
```

That prints:

    .##############.
    ..#..#...#..#...
    ..#..#...#..#...
    .##..#..##..#...
    .....#......#...
    ................
    ................
    ....#######.....
    .....#..#.......
    .....#..#.......
    ....##..#.......
    ........#.......

| Call | What it does |
|-|-|
| `label.lay_out(parts, field)` | Wraps a label, aligned `:left` (the default), `:center` or `:right`. It fails with a line's `LayoutError`, or else with a `FieldError` if a word that starts a row is wider than the field, or a row would start over 2^62 pixels into it. |
| `label.row_count`, `label.row(n)` | Give each row's parts (`first` up to but not including `end`), its headline's `y` and its exact bounds. |
| `label.row_of(i)` | Gives a part's row, or none for a space at a break or at either end. |
| `label.bounds`, `placement`, `collision`, `each_collision` | As for a line. Positions are the field's, and parts are numbered through the whole label. |
| `label.draw`, `draw_despite_collisions` | As for a line, given the field's left edge and the first headline's top. A refusal draws no row. |

## Highlighting a label

To show that a field has the focus, draw its label as background on a bar of ink. The bar spans the
field and a `margin` on each side. It starts `rise` pixels above the first headline, and ends where
a further row's bar would start, so every label of one row gets a bar that's one pitch tall.

```stet
import local/stackedmarks { Bitmap, Field, Font, Highlight, Label, Letter, Part, Screen }

fn main() {
  var font = Font.new()
  art = "####### .#..#.. .#..#.. ##..#.. ....#.."
  ga = font.add_letter(Letter { bitmap: Bitmap.from_art(art), advance: 7 })
  var label = Label.new(Frozen.of(font), capacity: 64)
  label.lay_out([Part { piece: ga, cluster: 0 }], Field { width: 14, pitch: 8 })
  var pixels = [u8(0); 16]

  // The rise has to cover your highest mark, and the rest of the pitch your lowest ink.
  highlight = Highlight { rise: 2, margin: 1 }
  bar = label.bar(highlight) else return
  label.draw_highlighted(Screen.new(16, 8), edit pixels, -bar.left, -bar.top, highlight)
  for row in pixels.chunks(2) {
    bits = row.map(byte => byte.to_radix(2, 8)).join("")
    Console.print(bits.replace("0", ".").replace("1", "#"))
  }
}
```

That prints:

    ################
    ################
    #.......########
    ##.##.##########
    ##.##.##########
    #..##.##########
    #####.##########
    ################

| Call | What it does |
|-|-|
| `label.bar(highlight)` | Gives the bar's `Rect` in the field's positions, or none if the label has no rows. Use `bar.has(x, y)` to test a tap. It fails with a `HighlightError` if the rise isn't less than the pitch, or the bar's width or height wouldn't fit in an Int. A bar may end at the largest Int, so moving it can still overflow and panic. |
| `label.draw_highlighted` | Takes the same position as `draw`, and replaces whatever was under the bar. It fails, and draws nothing, with `draw`'s `DrawError`, or else with a `HighlightError` if `bar` fails, the bar is partly off the screen, or any ink is outside the bar. |
| `label.draw_highlighted_despite_collisions` | The same, but draws marks that collide in their default places. |

**The bar doesn't grow to fit the ink.** A mark above or below it would be background on the
background, so that draw is refused with `ink_outside_bar`. Give it a greater rise or pitch. Ink may
touch the bar's edge, but it's easier to read with a pixel to spare.

A plain draw only adds ink, so clear the bar's rectangle before you draw a label that has lost the
focus.

## The demo

The program in demo/ draws a Nepali form's labels, plain, wrapped and highlighted, as in
demo/expected.txt. Build it with `stet build demo/main.stet -o tmp/demo`, and run `tmp/demo`.

**Its font is a small sample, which can't draw every syllable.** It has only the pieces that those
labels need, and some of them collide. The reph (the hook that stands for र्) collides with ि on र
and ठ, and with a dot or a moon on most letters. Those collisions are reported like any others.

## What the install reports

**The first install on a machine takes one to two minutes on four cores,** and longer on fewer,
because Stet proves there that the package's indexes and sums are safe. Later installs use its cache
and take under a second, and a build doesn't repeat those proofs.

The install mentions 10 unproved guards, which are checks at run time, and 10 loops that may not
terminate. The claims below cover both: the loops end, and the guards are `Rect`'s sums, which the
package's own calls never overflow. **Your calls can overflow them and panic, even on a `Rect` that
the package gave you.** `stet prove deps` proves all of the claims in your project, in about a
minute.

## What's proved

These hold for every font and every line, however often the line has been laid out before. Most are
claims on `Line`, in line.stet. They're worded a pixel at a time, in promises.stet, pixels.stet and
choices.stet.

- **Refusals.** A layout is refused exactly when it has more parts than the line's capacity, an id
  that's past the font's last piece, or a mark with no letter or no anchor for it. The line is then
  empty. **An id from another font isn't noticed** if this font has a piece with the same number.
- **Pieces.** Otherwise the line has every piece that it was given, in order. A letter has just the
  ink of its bitmap and its headline, and a mark has one of its bitmaps, nudged within its limits.
  `placement(i)` says which bitmap, and which nudge.
- **Attachment.** Each mark belongs to the last letter before it, in its own cluster. Its default
  place is on that letter's anchor, or on the last earlier mark there that has the same anchor. No
  nudge or variant takes its origin, the middle of its ink or the whole of its ink sideways off that
  letter, or further off than its font put it. Up and down, only its nudge limits hold it, so
  it may cross the headline.
- **Defaults.** A mark is in its default place if that was clear before anything moved, or is clear
  at the end. Otherwise it takes its first choice of variant and nudge that's on its letter, and
  clear of where the other parts ended up. If there's none, it stays in its default place and
  collides, even if moving other marks could have made room.
- **Collisions.** `line.collision` gives two parts that collide, or none if no two do.
  `placement(i).collides` says whether a part collides, and `each_collision` reports each colliding
  pair once, and no other. **Not every overlap is a collision.** The letters of one cluster may
  overlap, and a letter's headline may run over a neighboring letter or digit.
- **The headline** is unbroken, at its full thickness, across each letter that has one and across
  the gap between two such letters. The exception is an opening that a letter declares.
- **Openings.** Unless it's reported as colliding, no mark has ink in an opening, or in all of its
  columns in the row just above the headline or the row just below it. **Nothing is reported if an
  opening is bridged in another way:** further from the headline, by several marks together, by a
  letter (whose overhang may even fill it), or by another row of a label at a clearance of 0.
- **Bounds.** All of a line's ink is inside its bounds, and there's ink against each edge. The same
  is true of each part's bounds.
- **Drawing** is refused exactly when the buffer is too small, some ink would be off the screen, or
  (for `draw`) there's a collision. A refusal leaves the buffer as it was. Otherwise every pixel of
  the line's ink shows, with either kind of `Ink`, and no other bit of the buffer changes.
- **No panic and no hang.** Reading a bitmap, adding a piece, laying out, drawing and
  `each_collision` always end, and never panic unless memory runs out. How long they take isn't
  proved. `has_ink` never panics, and nor does `placement` for a part that the line has.
- **No allocation.** `lay_out`, `placement`, `has_ink`, `each_collision` and both ways to draw
  allocate no memory. The compiler checks this.

These hold for every label and every field. They're claims on `Label`, in label.stet and label/,
and are worded there and in label_promises.stet and row.stet.

- **Each row keeps all that's said above of a line's** pieces, attachment, defaults, collisions,
  headline, openings and bounds. What's said of bounds, reporting collisions, drawing, panics, hangs
  and allocation holds for the whole label too.
- **Refusals.** A label fails with a `LayoutError` exactly when a line would. It may also fail with
  a `FieldError`, and it's only tested that a label which fits never does. Any refusal leaves it
  empty.
- **Words.** If the label isn't refused, every word is in one row, whole and in order. A row starts
  and ends with a word, and only spaces are in no row.
- **The field.** All of the ink is inside the field's width, and each row with ink is aligned as
  asked.
- **Stacking.** The first headline is at 0. Each later one is a pitch below the one before, or just
  as much lower as its row needs to be clear below all earlier rows. No ink or opening of one row is
  within the clearance of another row's.

These hold for every highlight, and are claims on `Label` too, in label/highlight.stet.

- **The bar** has the edges that are described above, in the field of the latest layout. A label
  with no rows has no bar. For any other, `bar` is refused exactly when the rise isn't less than the
  pitch, or the bar's width or height wouldn't fit in an Int.
- **Refusals.** A highlighted draw fails with a `DrawError` exactly when the plain draw would. It's
  also refused if the label has rows and the rise isn't less than the pitch, the bar is partly off
  the screen, or some ink is outside the bar. Nothing else is refused, and a refusal leaves the
  buffer as it was.
- **Drawing.** Otherwise the label's ink shows as background and the rest of the bar as ink, with
  either kind of `Ink`, and no other bit of the buffer changes.
- **No ink is off the bar,** and none of the bar is off the screen. That's checked on every draw, so
  a label that can be drawn plain may still be refused. Ink on the bar's very edge is allowed, and
  merges with the background around the bar.
- **No panic, hang or allocation.** `bar` and both highlighted draws always end, never panic and
  allocate no memory.

What's said of `each_collision` is proved with one closure, which only counts (proved.stet). Yours
may fail, panic or allocate.

## What's only tested

These are tested by examples, and most also on thousands of random lines and fonts against a plain
version that works one pixel at a time (test/random/plain.tests):

- That a bitmap has the pixels of the drawing or the bytes that it was read from.
- Which bitmaps and pieces are refused, and what each failure holds and says.
- That a piece's anchors are kept as they were given, and matched by name. The proofs start from the
  numbered anchors that the font stored.
- The order of a mark's choices after its default, and that the later of two marks gives way.
- That two marks are moved together when that would clear them, and that a run of marks is tried at
  its narrowest. The proofs only cover what one mark could do alone.
- The one line that hands a pair to your closure.
- How a layout's time grows (test/growth.stet, test/chain_growth.stet and test/label_growth.stet).

For labels, these are tested by examples, and most also against a plain version
(test/random/plain_labels.tests):

- Where a row ends. The proofs say that it fits, and not that it took every word that it should.
- When a label fails with a `FieldError`, and which part any failure names.
- That a piece is blank just if it has no ink and no headline.
- That a row has the very same pixels as a new `Line` of its parts.
- Which reason a refused highlight gives, and what that holds (test/examples/highlighting.tests).

slow/install.sh follows each example in new projects, with nothing cached, and slow/chains.sh times
more fonts whose collisions form chains. They take minutes, so `stet test` doesn't run them.

## What's checked at run time

A caller's mistake panics: asking about a part or a row that the line or the label doesn't have, a
number that's outside its type's range, a `Screen` that's wider than its stride, or arithmetic that
overflows on a `Rect`. That may be your own or one from the package: in a field of the largest
width, a bar with no margin ends at the largest Int, and `bar.moved(1, 0)` panics.

## Speed

On one core of an x86-64 machine, bench/main.stet lays out a label of 17 parts in
0.2 µs, or 2 µs for one like it with two collisions to resolve, and draws it in 0.2 µs. A line of
950,000 parts with 100,000 collisions takes 0.3 s. The time grows in step with a line's length, but
with the square of the number of marks on one letter, and of a mark's choices: two marks of the
largest size, with 867 choices each and no way out, take 50 ms.

Wrapping the 17 parts into two rows takes 1 µs, and the 950,000 take 0.5 s in a narrow field or a
wide one. A label's time grows in step with its number of words. It takes about three times the
memory of a line with the same capacity.

In a rare font, each collision can only be resolved once the one before it has been. The time grows
in the same way, but is up to some tens of times as long: 6,400 such clusters take 0.5 s, and 2,560
such marks on one letter take 0.6 s. **Two kinds of font can still be slower than that:**

- One whose chain of collisions needs a long run of marks to be narrowed at once for each link, so
  long that it spans more than about eight marks' reach each way. Each link then takes a pass over
  the whole line, so the time can grow with the square of a line's length, or the cube of the marks
  on one letter. No such font is known, but it isn't ruled out.
- One whose pieces can reach sideways over many letters, by a far anchor, a far variant or a stack
  that leans. Each part is compared with all that are in reach, and a label may lay a row out again
  for each word that's in reach of its end. So the time only grows in step once a line is much
  longer than that reach. Until then it can grow with the square of the length, or faster.

Highlighting the 17 parts on a bar of 68 by 40 takes 0.4 µs. A million words on a bar that fills a
screen of 65,535 by 65,535 take half a second, layout included (test/largest_bar.stet).
