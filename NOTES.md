# Notes

## Open questions
1. **Should a piece's id from another font be refused?** Today it's just a number, so a mix-up draws
   this font's piece with that number, and gives no error. An id could carry a fingerprint of its
   piece. Then two sizes of a font that were built in the same order could no longer share ids.
2. **Should it be a collision when a letter's overhang fills the next letter's opening?** Today it
   isn't, so a headline that's drawn a pixel past its advance closes an opening of one pixel there,
   and भ reads as म. Reporting it would have `draw` refuse those pairs, even where the opening is only
   shortened, since letters are never moved.
3. **May a nudge take a mark across the headline?** Today it may, if the font allows enough: a dot
   two rows above the headline with `down: 3` can end up under it, inside its letter. The
   alternative is to skip such places, and report the collision if there's no other.
4. **Should a stacked mark follow the mark under it?** Today it keeps its own clear default, so if
   the lower mark is nudged two pixels aside, the upper is left over whatever was in the way.
   Following would move a mark whose default is clear, against rule 3.
5. **Should three or more marks be searched together?** Today three dots on one anchor, each free to
   move a pixel each way, are reported as colliding, though they'd fit in three corners. A full
   search would clear more lines, but its time multiplies with each mark.

## Rules that must always hold
1. Every mark that I give is drawn, whole. A line that doesn't fit is refused, and never clipped.
2. A mark stays on its own letter, however it's moved.
3. A mark whose default place is clear stays there.
4. I'm told of every collision that's left, and of no others.
5. The headline runs unbroken through a word, and no mark closes a letter's opening unreported.
6. A line's measured bounds are exactly the bounds of its ink.
7. Laying out, measuring and drawing a line allocate no memory.
8. Laying out and drawing a line always end, and never panic.
9. A line that's laid out again keeps nothing of its earlier layouts.
10. Following README.md in a new project gives no errors, even with nothing cached.

## Other rules that a user would notice
- Touching is a collision by default, since on a monochrome screen two marks that touch read as one.
  The clearance is one blank pixel, and a font can set it to 0.
- A mark collides if it shares a pixel with anything, or comes within the clearance of another mark
  or of another cluster's letter. Diagonal neighbors count as touching. It may touch the headline,
  and unless it's `is_detached`, the letters of its own cluster.
- Letters collide if they're in different clusters and share a pixel that isn't the headline of
  either. That's reported, but letters are never moved.
- A letter's ink in the headline's rows counts as headline, even where it overhangs. Ink in its
  opening doesn't, and nor does any ink of a letter without one, such as a digit or a danda.
- A line with a collision is drawn only when the caller asks for that by name.
- The package draws the headline across each letter's whole advance, and across the gap between two
  clusters if the letters on both sides have one. That counts toward a letter's 56 pixels of width.
- A letter may declare a gap in its headline, such as tells भ from म and ध from घ. That isn't a
  break, and it's left as the letter's bitmap has it. So a mark with ink in it collides with that
  letter, even in its default place.
- A mark's choices are its default, then its variants in order, then nudges from the shortest. Ties
  go to the earlier variant, then sideways before vertical, left before right, and up before down.
- Of two marks that collide, the later moves if it can.
- A mark that's clear in its default place never moves to make room for another. The other mark's
  collision is reported. One that had to move anyway may take another of its choices to make room.
- A moved mark is on its letter while the middle of its ink is over the letter or on its edge, so up
  to half of it may overhang. A default place is the font's design, and is kept even if it's further
  off, as the hook of ि is.
- No nudge or variant takes a mark's origin, the middle of its ink, or the whole of its ink outside
  its letter's advance, or further out if it starts there. The collision is reported instead.
- If no mark can move alone, two are moved together, and failing that, all that collide are tried at
  their last variants, where those are on their letters. The search goes no further, so a collision
  is reported even if some other arrangement of three or more marks would have cleared it.
- A mark that still collides is left in its default place, with its usual bitmap.
- A stacked mark's default is measured from the default place of the mark under it, and doesn't
  follow that mark when it moves.
- A mark or a variant with no ink is refused, since it would look like a dropped mark.
- A line has room for at most 2^40 parts, which is more than memory can hold.
- A layout that's refused leaves the line empty. A line with no ink has no bounds, and fits anywhere.
- Drawing adds ink, and never clears the background.
