// What follows from a row's being a line.

part of row

internal proof fn bounds_are_near(bounds: Rect?, font: Font, slots: [Slot]) {
  require encloses_tightly(bounds, font, slots), every slot in slots { is_placed(font, slot) }
  claim if bounds is some(ink) { ink.is_within(line_limit) and not ink.is_empty() }
}
