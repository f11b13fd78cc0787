// What's known about each part of a line.

internal data Slot {
  // The shape that's drawn, and where its origin goes.
  shape: Int = 0,
  x: Int = 0,
  y: Int = 0,
}
