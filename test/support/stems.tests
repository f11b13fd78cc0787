// Letters that are just a headline with a stem under its middle.

import stackedmarks { Anchor, Letter }
import ./helpers { art }

// 3 wide, with no anchors.
pub fn narrow_letter() -> Letter { Letter { bitmap: art("... .#. .#."), advance: 3 } }

// 3 wide, with an anchor at the top of its stem, in the headline.
pub fn tall_letter() -> Letter {
  Letter {
    bitmap: art("... .#. .#. .#."),
    advance: 3,
    anchors: [Anchor { name: "top", x: 1, y: 0 }],
  }
}

// 5 wide, with an anchor that's a blank row above the headline.
pub fn short_letter() -> Letter {
  Letter { bitmap: art("..... ..#.."), advance: 5, anchors: [Anchor { name: "top", x: 2, y: -2 }] }
}

// 5 wide, with an anchor just above it and one just below it.
pub fn two_anchor_letter() -> Letter {
  Letter {
    bitmap: art("..... ..#.. ..#.."),
    advance: 5,
    anchors: [Anchor { name: "above", x: 2, y: -1 }, Anchor { name: "below", x: 2, y: 3 }],
  }
}
