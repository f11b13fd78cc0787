// What's known about each part of a line.

internal data Slot {
  piece: Int = 0,

  // The index of the letter that a mark is on. A letter has its own index.
  letter: Int = 0,

  // The shape that's drawn, and where its origin goes.
  shape: Int = 0,
  x: Int = 0,
  y: Int = 0,
}
