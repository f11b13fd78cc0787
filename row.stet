// What's known about each row of a label.

import ./collide { Collision }
import ./geometry { Rect }

// A row's slots are just those of a line of its own parts, so their positions and indexes are
// measured from the row's start. So are `ink` and `collision`.
internal data RowSlot {
  // The indexes in the label of its first part, and of the part after its last.
  first: Int = 0,
  end: Int = 0,

  // The bounds of that line, and one of its collisions.
  ink: Rect? = none,
  collision: Collision? = none,

  // Where its pen starts in the field, and the top of its headline.
  x: Int = 0,
  y: Int = 0,

  // The edges of its parts' areas, measured from its headline.
  top: Int = 0,
  bottom: Int = 0,

  // No part's area starts more than this far left of where an earlier one's ends, so a search to
  // the right can stop.
  span: Int = 0,

  // The last row before it whose bottom is lower, so that a search upward can skip those between.
  deeper: Int? = none,
}

// No row starts further right or down than this, which keeps every position inside an Int.
internal const farthest_row = 1 << 62

// Turns bounds that are measured from the row's start into the field's.
internal fn RowSlot.in_field(self, bounds: Rect?) -> Rect? { (try bounds).moved(@x, @y) }
