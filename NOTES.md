# Notes

## Rules that must always hold
1. Every mark that I give is drawn, whole. A line that doesn't fit is refused, and never clipped.
2. A mark stays on its own letter, however it's moved.
3. A mark whose default place is clear stays there.
4. I'm told of every collision that's left, and of no others.
5. The headline runs unbroken through a word. No mark lies in a letter's opening, or right across
   it, without my being told. README.md gives the limits of that.
6. A line's measured bounds are exactly the bounds of its ink.
7. Laying out, measuring and drawing a line allocate no memory.
8. Laying out and drawing a line always end, and never panic.
9. A line that's laid out again keeps nothing of its earlier layouts.
10. Following README.md in a new project gives no errors, even with nothing cached.
11. Each of those rules holds for a wrapped label too.
12. All of a label's ink is inside its field's width, and no row's ink comes within the clearance of
    another row's.
13. A highlighted draw that's refused leaves the buffer as it was.
14. A layout's time grows no faster than README.md says, for a line and for a wrapped label.

## Other rules that a user would notice
- Touching is a collision by default, since on a monochrome screen two marks that touch read as one.
  The clearance is one blank pixel, and a font can set it to 0.
- A mark collides if it shares a pixel with anything, or comes within the clearance of another mark
  or of another cluster's letter. Diagonal neighbors count as touching. It may touch the headline,
  and unless it's `is_detached`, the letters of its own cluster.
- Letters collide if they're in different clusters and share a pixel that isn't the headline of
  either. That's reported, but letters are never moved.
- A letter's ink in the headline's rows counts as headline, even where it overhangs. Ink in its
  opening doesn't, and nor does any ink of a letter without one, such as a digit or a danda.
- A line with a collision is drawn only when the caller asks for that by name.
- The package draws the headline across each letter's whole advance, and across the gap between two
  clusters if the letters on both sides have one. That counts toward a letter's 56 pixels of width.
- A letter may declare a gap in its headline, such as tells भ from म and ध from घ. That isn't a
  break, and it's left as the letter's bitmap has it. So a mark with ink in it collides with that
  letter, even in its default place.
- So does a mark with ink in every column of the opening, in the row just above the headline or in
  the row just below it. That goes for any cluster's mark, at any clearance. A mark may cover only
  some of those columns, as words such as र्थिक need.
- A mark's choices are its default, then its variants in order, then nudges from the shortest. Ties
  go to the earlier variant, then sideways before vertical, left before right, and up before down.
- Of two marks that collide, the later moves if it can.
- A mark that's clear in its default place never moves to make room for another. The other mark's
  collision is reported. One that had to move anyway may take another of its choices to make room.
- A moved mark is on its letter while the middle of its ink is over the letter or on its edge, so up
  to half of it may overhang. A default place is the font's design, and is kept even if it's further
  off, as the hook of ि is.
- No nudge or variant takes a mark's origin, the middle of its ink, or the whole of its ink outside
  its letter's advance, or further out if it starts there. The collision is reported instead.
- If no mark can move alone, two are moved together, and failing that, all that collide are tried at
  their last variants, where those are on their letters. The search goes no further, so a collision
  is reported even if some other arrangement of three or more marks would have cleared it. So
  allowing a longer nudge can leave a collision that a shorter one cleared.
- Those steps are repeated while they help. Once the whole line has been narrowed eight times, a
  mark that no pair can free is also tried at its last variant with just the marks around it.
- A mark that still collides is left in its default place, with its usual bitmap.
- A stacked mark's default is measured from the default place of the mark under it, and doesn't
  follow that mark when it moves.
- A nudge may take a mark across the headline, if the font allows it enough pixels.
- A letter's overhanging headline may fill the next letter's opening, or run over a digit, and that
  isn't a collision.
- A piece's id is just a number, so one from another font draws this font's piece with that number.
- A mark or a variant with no ink is refused, since it would look like a dropped mark.
- A line has room for at most 2^40 parts, which is more than memory can hold.
- A layout that's refused leaves the line empty. A line with no ink has no bounds, and fits
  anywhere.
- A plain draw adds ink, and never clears the background, or an earlier highlight's bar.

### Wrapped labels
- A space is a cluster whose pieces have no ink and no headline. A word is a run of other clusters,
  and is never split.
- A row takes words one at a time, and ends before the first that would make its ink wider than the
  field, even if a later word would have narrowed it again. A collision never causes a break.
- A row looks exactly as a line of just its own parts would, and is measured that way. No mark is
  moved or narrowed to fit, or for another row.
- Spaces inside a row keep their width. Those at a break or at either end are in no row and have no
  bounds, but still count toward the capacity. A label with no words has no rows and no bounds.
- Left puts a row's leftmost ink in column 0, and right puts its rightmost in the field's last
  column. Center shares the spare columns, with an odd one on the right.
- A blank letter whose headline is all opening is a word with no ink. A row of just those has no
  bounds, and is aligned as if it had ink of no width where its pen starts.
- The first headline's top is at y = 0. Each later one is a pitch below the one before, or lower by
  the fewest pixels that put each of its row's pixels more than the clearance below every pixel of
  an earlier row that's within the clearance of it sideways. An opening counts as ink here, in
  either row, even where it's outside the field.
- Parts that a line would refuse are refused first, for the same reason. Next, the first word that
  starts a row and is wider than the field by itself is refused, with its first part and its width.
- A width or a pitch is any Int from 1 up. So that rule 8 holds, a label is refused, last of all, if
  a row would start over 2^62 pixels to the right or down, where its positions could overflow.
- A label is drawn with a line's refusals, and a refused draw draws no row.

### Highlighted labels
- A rise and a margin are each from 0 to 255. The bar spans the field of the latest layout, and the
  margin on each side. It starts the rise above the first headline, and ends just before the last
  headline's y plus the pitch, less the rise. A rise that isn't less than the pitch is refused.
- A label with no rows has no bar, whatever the rise, and draws nothing. A buffer that's too small
  is still refused. A label whose rows have no ink has a bar.
- The label's ink shows as background and the rest of the bar as ink, whatever was there before. No
  other bit of the buffer changes.
- So that rule 8 holds, a bar is refused if its width or its height wouldn't fit in an Int.
- A draw is refused if any ink is outside the bar, so that bars in a list look alike and no mark is
  lost. Ink may touch the bar's edge. Asking for the rectangle isn't refused for this, since it
  draws nothing.
- A draw's refusals come in this order: a plain draw's, the rise, a bar that's too large for an Int,
  a bar that's partly off the screen, and ink outside the bar.
