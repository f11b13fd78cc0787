# Reviews

## 2027-01-07, at 726f71e

I found one bug, in how long a layout takes, and no wrong picture, lost mark or panic.

### Bug: with some fonts, a line's time grows with the square of its length

**Input.** One cluster, a letter with three small marks, repeated with no spaces:

```stet
var font = Font.new(Style { clearance: 0 })
anchors: List<Anchor> = [Anchor { name: "top", x: 4, y: -4 }]
pieces = [
  font.add_letter(Letter { bitmap: Bitmap.blank(), advance: 5, anchors }),
  font.add_mark(Mark {
    bitmap: Bitmap.from_art("##", Point { x: 1 }),
    attaches_to: "top",
    nudge: Nudge { left: 2, right: 1 },
  }),
  font.add_mark(Mark {
    bitmap: Bitmap.from_art("# # #", Point { y: 2 }),
    attaches_to: "top",
    nudge: Nudge { left: 3, right: 3, up: 1, down: 1 },
  }),
  font.add_mark(Mark {
    bitmap: Bitmap.from_art("##### ##### #####", Point { y: 2 }),
    attaches_to: "top",
    variants: [Bitmap.from_art("### ### ###", Point { x: 1, y: 2 })],
    nudge: Nudge { right: 3, up: 1, down: 1 },
  }),
]

parts = List.filled_by(4 * clusters, at => Part { piece: pieces[at % 4], cluster: at / 4 })
var line = Line.new(Frozen.of(font), parts.size)
line.lay_out(parts)
```

**The right answer.** Twice the clusters should take about twice as long. README.md says that "the
time grows in step with a line's length", and only excepts many marks on one letter, or many
choices. With an advance of 6 in place of 5, 6,400 clusters take 7 ms.

**What it did.** Each doubling takes four times as long. Every one of these lines ends up clear.

| Clusters | 20 | 160 | 800 | 1,600 | 3,200 | 6,400 |
|-|-|-|-|-|-|-|
| Width in pixels | 104 | 804 | 4,004 | 8,004 | 16,004 | 32,004 |
| Time | 1 ms | 64 ms | 1.6 s | 6.3 s | 25 s | 101 s |

A `Label` of the 1,600 clusters takes 6.3 s too. The bug is rare, and a label that fits a tablet
would hardly show it. But 16 random fonts did the same, 8 of them in a search that kept the default
clearance, and the slowest took 66 s for 3,200 clusters. None of the demo font's words did.

### For the owner to decide

Each of these is as README.md or NOTES.md describes it, but could hurt a user.

1. **Some labels can be drawn, but never highlighted at the same pitch.** In the demo's font at a
   pitch of 14, तपाईंको पूरा नाम and मेँ (`ma+e+moon`) are refused with every rise, though the demo's
   five other labels work with a rise of 4 or 5. So a form may only fail when one field gets the
   focus. This is NOTES.md's open question.
2. **Ink on the bar's edge merges with the background.** थर with a rise of 0 is drawn, and its whole
   headline becomes part of the light area above the bar. A mark in the bar's top row is just a
   notch. Should a highlight need a pixel to spare?
3. **A plain draw over a highlight leaves a solid bar,** with no label and no error. That's the
   obvious way to take the focus off a field, and the package has no call that clears the bar.
4. **An overhanging headline may change the next digit, and isn't reported.** A letter of advance 3
   with the top row `######`, before a digit `#.# #.# ###` with no headline, closes the digit's open
   top. The owner has accepted this for a letter's opening, but NOTES.md doesn't mention digits.

The five gaps that the owner has settled still behave as tests/settled.tests says. The likeliest to
hurt is that an id from another font silently draws the wrong piece.

### What I tried

- 60,000 random labels in the demo's font, against rows made from new `Line`s. All broke in the same
  places. A word's marks also went to the same places alone, twice in a line, and among other words.
- Widths and pitches from 1 to the largest Int, each alignment, positions at both ends of an Int,
  and rises and margins of 0 and 255, with empty, blank and colliding labels. Nothing panicked, and
  no refused highlight changed the buffer.
- Drawings that are empty, ragged, too wide or have CR LF, and bytes with padding or a partial row.
- How the time grows, on repeated clusters from random fonts and on 20,000 of the demo font's words.
- The demo, the benchmark and slow/install.sh. The pictures, the times and the install's report are
  as README.md gives them.
