# Notes

## Rules that must always hold
1. Every mark that I give is drawn, whole. A line that doesn't fit is refused, and never clipped.
2. A mark stays on its own letter, however it's moved.
3. A mark whose default place is clear stays there, even if moving it would make room for another.
4. I'm told of every collision that's left, and of no others.
5. The headline runs unbroken through a word, but for the openings that its letters declare. A mark
   collides with a letter if it has ink in its opening, or in every column of the opening in the row
   just above the headline or just below it. That goes for any cluster's mark, at any clearance, and
   even in its default place. It may cover only some of those columns, as words such as र्थिक need.
6. A line's measured bounds are exactly the bounds of its ink.
7. Laying out, measuring and drawing a line allocate no memory.
8. Laying out and drawing a line always end, and never panic.
9. A line that's laid out again keeps nothing of its earlier layouts.
10. Following README.md in a new project gives no errors, even with nothing cached.
11. Each of those rules holds for a wrapped label too.
12. All of a label's ink is inside its field's width, and no row's ink comes within the clearance of
    another row's.
13. A highlighted draw that's refused leaves the buffer as it was.
14. A layout's time grows no faster than README.md says, for a line and for a wrapped label.

## Other rules that a user would notice

### Pieces and lines
- A letter's headline, and the gap between clusters, count toward its 56 pixels of width.
- A mark or a variant with no ink is refused, since it would look like a dropped mark.
- A line has room for at most 2^40 parts, which is more than memory can hold.
- A line with no ink has no bounds, and fits anywhere.

### Collisions
- A mark can't share a pixel with anything, but it may touch the headline. Diagonal neighbors count
  as touching.
- Letters collide if they're in different clusters and share a pixel that isn't the headline of
  either. That's reported, but letters are never moved.
- A letter's ink in the headline's rows counts as headline, even where it overhangs. Ink in its
  opening doesn't, and nor does any ink of a letter without one, such as a digit or a danda.

### Moving marks
- A mark's choices are its default, then its variants in order, then nudges from the shortest. Ties
  go to the earlier variant, then sideways before vertical, left before right, and up before down.
- Of two marks that collide, the later moves if it can. One that had to move anyway may take another
  of its choices to make room.
- A moved mark is on its letter while the middle of its ink is over the letter's advance or on its
  edge, so up to half of it may overhang. A default place is the font's design, and is kept even if
  it's further off, as the hook of ि is.
- If no mark can move alone, two are moved together, and failing that, all that collide are tried at
  their last variants, where those are on their letters. Those steps are repeated while they help.
  Once the whole line has been narrowed eight times, a mark that no pair can free is also tried at
  its last variant with just the marks around it.
- The search goes no further, even if some other arrangement of three or more marks would have been
  clear. So allowing a longer nudge can leave a collision that a shorter one cleared.
- A stacked mark's default is measured from the default place of the mark under it, and doesn't
  follow that mark when it moves.

### Wrapped labels
- A width or a pitch is any Int from 1 up.
- A row takes words one at a time, and ends before the first that would make its ink wider than the
  field, even if a later word would have narrowed it again. It's measured as a line of just its own
  parts, so no mark is moved or narrowed to fit. A collision never causes a break.
- Spaces inside a row keep their width. Those that are in no row have no bounds, but still count
  toward the capacity. A label with no words has no rows and no bounds.
- Left puts a row's leftmost ink in column 0, and right puts its rightmost in the field's last
  column. Center shares the spare columns, with an odd one on the right.
- A blank letter whose headline is all opening is a word with no ink. A row of just those has no
  bounds, and is aligned as if it had ink of no width where its pen starts.
- A row is clear below the earlier rows when each of its pixels is more than the clearance below
  every pixel of theirs that's within the clearance of it sideways. An opening counts as ink here,
  in either row, even where it's outside the field.
- Of the words that are too wide, the first is refused, with its first part and its width. A row
  that would start too far into the field is refused last of all.

### Highlighted labels
- A rise and a margin are each from 0 to 255.
- A label with no rows draws nothing, whatever the rise. One whose rows have no ink still has a bar.
- A draw's refusals come in this order: a plain draw's, the rise, a bar that's too large for an Int,
  a bar that's partly off the screen, and ink outside the bar.
