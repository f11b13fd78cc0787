// What's known about each row of a label.

import ./collide { Collision }
import ./geometry { Rect }

// A row's slots are just those of a line of its own parts, so their positions and indexes are
// measured from the row's start. So are `ink` and `collision`.
internal data RowSlot {
  // The indexes in the label of its first part, and of the part after its last.
  first: Int = 0,
  end: Int = 0,

  // The bounds of that line, and one of its collisions.
  ink: Rect? = none,
  collision: Collision? = none,
}
