# Reviews

## 2027-01-08, at 7c78852

I looked where the review below didn't, and found two bugs. No code has changed since that review,
so its bug is still open too.

### Bug 1: a mark is nudged onto a letter's opening and seals it, unreported

**Input.** A letter with an opening, as भ has, and two marks that touch in their default places:

```stet
var font = Font.new()
bha = font.add_letter(Letter {
  bitmap: Bitmap.from_art("..... .#.#. .###."),
  advance: 5,
  headline: :open(2, 3),
  anchors: [Anchor { name: "top", x: 2, y: -2 }],
})

dot = font.add_mark(Mark { bitmap: Bitmap.from_art("#", Point { y: 1 }), attaches_to: "top" })
bar = font.add_mark(Mark {
  bitmap: Bitmap.from_art("###", Point { x: 1 }),
  attaches_to: "top",
  nudge: Nudge { up: 3, down: 1 },
  is_detached: true,
})

var line = Line.new(Frozen.of(font), 3)
line.lay_out([bha, dot, bar].map(piece => Part { piece, cluster: 0 }))
```

**The right answer.** The opening stays open, or a collision is reported. NOTES.md's rule 5 is that
"no mark closes a letter's opening unreported", since the opening is what tells भ from म. The font
allows the place on the left below, and the package takes it if the bar's `down` is 0.

**What it did.** It moved the bar down a pixel, reported no collision, and drew the picture on the
right. The bar joins the two halves of the headline, so it reads as a bump in an unbroken one.

    .###.      .....
    .....      .....
    ..#..      ..#..
    .....      .....
    .....      .###.
    ##.##      ##.##
    .#.#.      .#.#.
    .###.      .###.

README.md's proved sentence still holds, as no ink is *in* the opening. NOTES.md's finer rules allow
this too, since a mark may touch the headline. So if the owner wants it, rule 5 says too much.

### Bug 2: with some fonts, the time grows with the cube of the number of marks on one letter

**Input.** One letter under a stack of two kinds of mark:

```stet
var font = Font.new(Style { clearance: 0 })
anchors: List<Anchor> = [Anchor { name: "top", x: 1, y: -5 }]
letter = font.add_letter(Letter { bitmap: Bitmap.blank(), advance: 6, anchors })
flat = font.add_mark(Mark {
  bitmap: Bitmap.from_art("###..#", Point { x: 4 }),
  attaches_to: "top",
  variants: [Bitmap.from_art("## ##", Point { y: 1 })],
  nudge: Nudge { left: 1, right: 2 },
})

tall = font.add_mark(Mark {
  bitmap: Bitmap.from_art("#### #### ####", Point { x: 1, y: 2 }),
  attaches_to: "top",
  variants: [Bitmap.from_art("# # #", Point { y: 2 }), Bitmap.from_art("###", Point { x: 2 })],
  nudge: Nudge { left: 1, right: 2, down: 1 },
  anchors: [Anchor { name: "top", x: 0, y: -3 }],
})

parts = List.filled_by(1 + marks, at => Part {
  piece: if at == 0 { letter } else if at % 4 == 0 { tall } else { flat },
  cluster: 0,
})

var line = Line.new(Frozen.of(font), parts.size)
line.lay_out(parts)
```

**The right answer.** Twice the marks should take about four times as long. README.md says that the
time grows "with the square of the number of marks on one letter". The benchmark's hopeless pile of
5,000 of the largest marks takes 1 s.

**What it did.** Each doubling takes six to eight times as long. Every one of these lines ends up
clear.

| Marks | 40 | 160 | 320 | 640 | 1,280 | 2,560 | 5,120 |
|-|-|-|-|-|-|-|-|
| Time | 0.7 ms | 17 ms | 0.11 s | 0.63 s | 4.5 s | 33 s | 272 s |

A `Label` of the 1,280 marks takes 2.8 s. No real word has such a stack, so this needs garbled or
hostile text, and a capacity in the thousands. It's also rare: three of 75,000 random fonts grew
faster than the square, and this was the steepest. The demo's font didn't show it.

### For the owner to decide

1. **Allowing a mark a longer nudge can turn a clear line into a refused one.** Take a blank letter
   of advance 11 with an anchor at (5, -2), and three dots of one pixel. The first is on the anchor
   and may go 2 right. The second is on it too, and may go 2 left or 1 right. The third is a pixel
   to its left, and may go 1 right. That line is clear, but if the second may go 2 right, it
   collides. This follows from the settled limit on the search, but would surprise a font's author.
2. **A `Rect` that the package gave can overflow,** though README.md says that only "a `Rect` of
   your own" does. In a field of width `Int.max_value()`, used to turn wrapping off, `bar` with a
   margin of 0 succeeds, and `bar.moved(1, 0)` panics.
3. **The demo's font can't draw गर्ने.** Both `na+e+reph` and `na+reph+e` collide, as they do on most
   of its letters. That's reported, as it should be, but a user may start from this font.

### What I tried

- 600,000 labels in random fonts, with openings, blank words, thick headlines, every clearance and
  far-flung variants, against rows made from `Line`s. The breaks, the marks' choices and the 140,000
  refusals all agreed. Adding text far to the right never moved a mark.
- How the time grows, for stacks on one letter, for wrapped labels in 66,000 random fonts at four
  widths, and for up to 1,734 choices for each mark. Only the stacks were out of step.
- Which mark gives way, on 40,000 random lines. Twenty times, a mark stayed moved though the later
  one in its way could have moved instead. Both ended up clear, so I don't count that as a bug.
- Twenty words and clusters in the demo's font, checked by eye, and 64 tasks that share one font,
  which drew the same pictures as they do in turn. The demo builds for 64-bit ARM, where I couldn't
  run it.

## 2027-01-07, at 726f71e

I found one bug, in how long a layout takes, and no wrong picture, lost mark or panic.

### Bug: with some fonts, a line's time grows with the square of its length

**Input.** One cluster, a letter with three small marks, repeated with no spaces:

```stet
var font = Font.new(Style { clearance: 0 })
anchors: List<Anchor> = [Anchor { name: "top", x: 4, y: -4 }]
pieces = [
  font.add_letter(Letter { bitmap: Bitmap.blank(), advance: 5, anchors }),
  font.add_mark(Mark {
    bitmap: Bitmap.from_art("##", Point { x: 1 }),
    attaches_to: "top",
    nudge: Nudge { left: 2, right: 1 },
  }),
  font.add_mark(Mark {
    bitmap: Bitmap.from_art("# # #", Point { y: 2 }),
    attaches_to: "top",
    nudge: Nudge { left: 3, right: 3, up: 1, down: 1 },
  }),
  font.add_mark(Mark {
    bitmap: Bitmap.from_art("##### ##### #####", Point { y: 2 }),
    attaches_to: "top",
    variants: [Bitmap.from_art("### ### ###", Point { x: 1, y: 2 })],
    nudge: Nudge { right: 3, up: 1, down: 1 },
  }),
]

parts = List.filled_by(4 * clusters, at => Part { piece: pieces[at % 4], cluster: at / 4 })
var line = Line.new(Frozen.of(font), parts.size)
line.lay_out(parts)
```

**The right answer.** Twice the clusters should take about twice as long. README.md says that "the
time grows in step with a line's length", and only excepts many marks on one letter, or many
choices. With an advance of 6 in place of 5, 6,400 clusters take 7 ms.

**What it did.** Each doubling takes four times as long. Every one of these lines ends up clear.

| Clusters | 20 | 160 | 800 | 1,600 | 3,200 | 6,400 |
|-|-|-|-|-|-|-|
| Width in pixels | 104 | 804 | 4,004 | 8,004 | 16,004 | 32,004 |
| Time | 1 ms | 64 ms | 1.6 s | 6.3 s | 25 s | 101 s |

A `Label` of the 1,600 clusters takes 6.3 s too. The bug is rare, and a label that fits a tablet
would hardly show it. But 16 random fonts did the same, 8 of them in a search that kept the default
clearance, and the slowest took 66 s for 3,200 clusters. None of the demo font's words did.

### For the owner to decide

Each of these is as README.md or NOTES.md describes it, but could hurt a user.

1. **Some labels can be drawn, but never highlighted at the same pitch.** In the demo's font at a
   pitch of 14, तपाईंको पूरा नाम and मेँ (`ma+e+moon`) are refused with every rise, though the demo's
   five other labels work with a rise of 4 or 5. So a form may only fail when one field gets the
   focus. This is NOTES.md's open question.
2. **Ink on the bar's edge merges with the background.** थर with a rise of 0 is drawn, and its whole
   headline becomes part of the light area above the bar. A mark in the bar's top row is just a
   notch. Should a highlight need a pixel to spare?
3. **A plain draw over a highlight leaves a solid bar,** with no label and no error. That's the
   obvious way to take the focus off a field, and the package has no call that clears the bar.
4. **An overhanging headline may change the next digit, and isn't reported.** A letter of advance 3
   with the top row `######`, before a digit `#.# #.# ###` with no headline, closes the digit's open
   top. The owner has accepted this for a letter's opening, but NOTES.md doesn't mention digits.

The five gaps that the owner has settled still behave as tests/settled.tests says. The likeliest to
hurt is that an id from another font silently draws the wrong piece.

### What I tried

- 60,000 random labels in the demo's font, against rows made from new `Line`s. All broke in the same
  places. A word's marks also went to the same places alone, twice in a line, and among other words.
- Widths and pitches from 1 to the largest Int, each alignment, positions at both ends of an Int,
  and rises and margins of 0 and 255, with empty, blank and colliding labels. Nothing panicked, and
  no refused highlight changed the buffer.
- Drawings that are empty, ragged, too wide or have CR LF, and bytes with padding or a partial row.
- How the time grows, on repeated clusters from random fonts and on 20,000 of the demo font's words.
- The demo, the benchmark and slow/install.sh. The pictures, the times and the install's report are
  as README.md gives them.
