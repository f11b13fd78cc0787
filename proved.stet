// This file is only here for its proofs, and the package's users can't import it.

import ./label { Label }
import ./line { Line }

// `each_collision` can't claim these itself, since a caller's closure is free to break them.
pub fn count_collisions(line: Line) -> Int {
  claim never allocates
  claim never panics
  claim terminates

  var count = 0
  line.each_collision(_ => count +%= 1)
  count
}

pub fn count_label_collisions(label: Label) -> Int {
  claim never allocates
  claim never panics
  claim terminates

  var count = 0
  label.each_collision(_ => count +%= 1)
  count
}
