// Why stamping each part in turn draws them all.

part of draw

proof fn one_more_stamp(
  font: Font,
  slots: [Slot],
  index: Int,
  screen: Screen,
  start: [u8],
  before: [u8],
  after: [u8],
  x: Int,
  y: Int,
) {
  require 0 <= index < slots.size, after.size == before.size
  require adds_ink(font, slots[..index], screen, start, before, x, y)
  require every at in 0..after.size {
    every bit in 0..8 {
      screen.shows_ink(after[at], bit)
        == (screen.shows_ink(before[at], bit)
          or slots[index].spot()
            .has_ink(font, screen.column_of(at, bit) - x, screen.row_of(at) - y))
    }
  }

  claim adds_ink(font, slots[..index + 1], screen, start, after, x, y)
}
