# Notes

## Open questions
SPEC.md is a brief, so these were decided here. The owner may want them otherwise.
- **Is touching a collision?** Yes. On a monochrome screen two marks that touch read as one, so by
  default a mark keeps one blank pixel from other marks and from other clusters' letters. A font can
  set that clearance to 0.
- **Is a deliberate gap in the headline a break?** No. Such a gap is what tells भ from म and ध from
  घ, so a letter may declare one, and it's left as the letter's bitmap has it.
- **Is a line with an unresolved collision drawn?** Only when the caller asks for that by name.
- **May a mark that's clear be moved to make room for another?** No, since the default is kept
  "whenever it is clear". The other mark's collision is reported.

## Rules that must always hold
1. Every mark that I give is drawn, whole. A line that doesn't fit is refused, and never clipped.
2. A mark stays on its own letter, however it's moved.
3. A mark whose default place is clear stays there.
4. I'm told of every collision that's left, and of no others.
5. The headline runs unbroken through a word.
6. A line's measured bounds are exactly the bounds of its ink.
7. Laying out, measuring and drawing a line allocate no memory.
