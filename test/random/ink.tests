// What the random checks need to compare the package's ink with a list of pixels.

import stackedmarks { Rect }
import ./plain { Pixel }

pub fn bounds_of(ink: [Pixel]) -> Rect? {
  (xs, ys) = (ink.map(pixel => pixel.x), ink.map(pixel => pixel.y))
  Rect {
    left: try xs.min(),
    top: try ys.min(),
    right: (try xs.max()) + 1,
    bottom: (try ys.max()) + 1,
  }
}
