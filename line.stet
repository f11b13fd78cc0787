// A line of clusters, which can be laid out again and again in the same memory.

part proofs/line

must only panic explicitly

import ./attach {
  LayoutError, Part, are_at_home, are_attached, are_well_formed, homes_stay, max_parts,
  place_defaults,
}
import ./choices { are_resolved }
import ./collide { Collision, are_flagged, flag_collisions, is_collision, last_collision, reports }
import ./font { Font }
import ./geometry { Point, Rect, nowhere }
import ./pixels { Pixel }
import ./promises {
  adds_ink, clear_defaults_are_kept, headlines_join, is_bounds_of_ink, is_headline_unbroken,
  is_inked, marks_keep_out, marks_stay_over_letters, openings_stay_open, resolved_marks_stay,
  resolving_keeps_defaults,
}
import ./resolve { resolve }
import ./screen { Screen }
import ./slot { Slot, are_placed, can_search_left, is_clear, is_placed }

// The font is frozen, so a line is always drawn with the pieces that it was laid out with.
pub type Line {
  internal readonly font: Frozen<Font>,
  internal readonly slots: List<Slot>,

  // Scratch space for the resolver, which can't allocate.
  due: List<Bool>,
  trial_due: List<Bool>,

  // How many parts the line has. They're in the first slots.
  pub readonly size: Size = 0,

  // The smallest rectangle that has all of the ink, or none if there's no ink. The pen starts at
  // x = 0, and the top of the headline is y = 0.
  pub readonly bounds: Rect? = none,

  // One of the collisions that are left, or none if the line is clear.
  pub readonly collision: Collision? = none,
} where size <= slots.size <= max_parts and due.size == slots.size and trial_due.size == slots.size
  claim are_placed(@font.value, @slots[..@size]) and can_search_left(@slots[..@size])
  // `collision` and the parts' flags tell of just the collisions that the ink has.
  claim reports(@font.value, @slots[..@size], @collision)
    and are_flagged(@font.value, @slots[..@size])
  // Each mark has the first of its choices that's clear and on its letter, or else its default.
  claim are_resolved(@font.value, @slots[..@size])
  claim marks_stay_over_letters(@font.value, @slots[..@size])
  claim clear_defaults_are_kept(@font.value, @slots[..@size])
  claim is_headline_unbroken(@font.value, @slots[..@size])
  claim openings_stay_open(@font.value, @slots[..@size])
  claim is_bounds_of_ink(@bounds, @font.value, @slots[..@size])
  claim encloses_tightly(@bounds, @font.value, @slots[..@size])

pub type Capacity = Size where it <= max_parts

// Where one part of a line or a label went.
pub data Placement {
  // The index of the letter that a mark is on. A letter has its own index.
  letter: Int,

  // Which of a mark's variants is drawn, or none for its usual bitmap, and how far it was nudged.
  variant: Int? = none,
  nudge: Point = Point {},

  // The bounds of the part's ink, or none if it has none.
  bounds: Rect?,

  collides: Bool,
}

// `too_few_bytes` has the number that the screen needs, and `does_not_fit` has the ink's bounds.
pub type DrawError = too_few_bytes(Int) | does_not_fit(Rect) | collision(Collision)

DrawError is Shown {
  fn text(self) -> Text {
    match self {
      :too_few_bytes(needed) => "the screen needs {needed} bytes"
      :does_not_fit(bounds) => {
        "a line of {bounds.width()} by {bounds.height()} pixels would be clipped there"
      }
      :collision(pair) => "parts {pair.first} and {pair.second} collide"
    }
  }
}

// Makes an empty line with room for `capacity` parts. Nothing after this allocates.
pub fn Line.new(take font: Frozen<Font>, capacity: Capacity) -> Line {
  claim result.size == 0 and result.slots.size == capacity and identical(result.font, font)

  Line {
    font,
    slots: List.filled(capacity, Slot {}),
    due: List.filled(capacity, false),
    trial_due: List.filled(capacity, false),
  }
}

// Replaces the line's contents. If the parts are refused, the line is left empty.
pub fn Line.lay_out(edit self, parts: [Part]) fails LayoutError {
  claim never allocates
  claim never panics
  claim terminates
  claim succeeds == (parts.size <= old @slots.size and are_well_formed(@font.value, parts))
  claim @size == if succeeds { parts.size } else { 0 }
  claim @slots.size == old @slots.size and identical(@font, old @font)

  // No part is dropped or swapped, and each mark is on the last letter before it, in its cluster.
  claim if succeeds { are_attached(@font.value, parts, @slots[..@size]) }
  claim if succeeds { are_at_home(@font.value, parts, @slots[..@size]) }

  @size = 0
  @bounds = none
  @collision = none
  if parts.size > @slots.size { fail :no_room(parts.size) }

  @collision = arrange(
    @font.value,
    parts,
    edit @slots[..parts.size],
    edit @due[..parts.size],
    edit @trial_due[..parts.size],
  )
  @size = parts.size
  @bounds = measure(@font.value, @slots[..parts.size])
}

// Gives every part its place, and returns a collision that's left.
fn arrange(
  font: Font,
  parts: [Part],
  edit slots: [Slot],
  edit due: [Bool],
  edit trial_due: [Bool],
) -> Collision? fails LayoutError {
  proved require slots.size == parts.size <= max_parts
  proved require due.size == slots.size and trial_due.size == slots.size
  claim never panics
  claim terminates
  claim succeeds == are_well_formed(font, parts)
  claim if succeeds {
    are_attached(font, parts, slots) and are_at_home(font, parts, slots)
  }

  claim if succeeds { are_placed(font, slots) and can_search_left(slots) }
  claim if succeeds { reports(font, slots, result) and are_flagged(font, slots) }
  claim if succeeds {
    are_resolved(font, slots) and marks_stay_over_letters(font, slots)
  }

  claim if succeeds {
    clear_defaults_are_kept(font, slots) and is_headline_unbroken(font, slots)
  }

  claim if succeeds { openings_stay_open(font, slots) }

  place_defaults(font, parts, edit slots)
  spec defaults = slots
  var collision: Collision? = none
  has_collisions = flag_collisions(font, edit slots)
  spec flagged = slots
  if has_collisions {
    collision = resolve(font, edit slots, edit due, edit trial_due)
  }

  proof {
    homes_stay(font, parts, defaults, slots)
    resolved_marks_stay(font, slots)
    resolving_keeps_defaults(font, flagged, slots)
    headlines_join(font, parts, slots)
    marks_keep_out(font, parts, slots)
  }

  collision
}

pub fn Line.placement(self, part: Int) -> Placement {
  require 0 <= part < @size
  claim never allocates
  claim never panics
  claim result.letter == @slots[part].letter
  claim result.collides == not is_clear(@font.value, @slots[..@size], @slots[part].spot(), part)
  claim is_bounds_of_ink(result.bounds, @font.value, @slots[part..=part])
  claim names_choice(result, @font.value, @slots[part])

  placement_of(@font.value, @slots[..@size], part)
}

internal inline fn placement_of(font: Font, slots: [Slot], part: Int) -> Placement {
  proved require 0 <= part < slots.size and is_placed(font, slots[part])
  claim never panics
  claim result.letter == slots[part].letter and result.collides == slots[part].collides
  claim is_bounds_of_ink(result.bounds, font, slots[part..=part])
  claim encloses_tightly(result.bounds, font, slots[part..=part])
  claim names_choice(result, font, slots[part])

  slot = slots[part]
  bounds = measure(font, slots[part..=part])
  var placement = Placement { letter: slot.letter, bounds, collides: slot.collides }
  if slot.is_mark {
    choice = font.choices(slot.piece)[slot.choice]
    placement.nudge = Point { x: i16(choice.x), y: i16(choice.y) }
    first_variant = font.pieces[slot.piece].first_shape + 1
    if slot.shape >= first_variant { placement.variant = slot.shape - first_variant }
  }

  placement
}

// Whether a placement has the nudge and the variant that a part was given.
internal spec fn names_choice(placement: Placement, font: Font, slot: Slot) -> Bool {
  piece = font.pieces.get(slot.piece) else return false
  form = slot.shape - piece.first_shape
  placement.nudge.x == slot.x - slot.home_x
    and placement.nudge.y == slot.y - slot.home_y
    and if placement.variant is some(variant) {
      slot.is_mark and variant >= 0 and form == variant + 1
    } else {
      not slot.is_mark or form == 0
    }
}

// Calls `visit` once for each pair of parts that collide.
pub fn Line.each_collision<E>(self, visit: fn(Collision) fails E) fails E {
  spec slots = @slots[..@size]
  claim before report(first, second, _) { is_collision(@font.value, slots, first, second) } except [
    visit,
  ]
  claim before report(first, second, _) { not report(first, second) called } except [visit]
  claim if succeeds { are_reported(@font.value, slots, slots.size) } except [visit]

  for second, slot in @slots[..@size] {
    invariant are_reported(@font.value, slots, second)
    invariant every report(_, later, _) returned _ { later < second }
    invariant report never failed

    if not slot.collides { continue }
    var end = second
    while last_collision(@font.value, @slots[..@size], slot, end) is some(first) {
      decreases end
      invariant 0 <= end <= second and are_reported(@font.value, slots, second)
      invariant every earlier in end..second {
        if is_collision(@font.value, slots, earlier, second) { report(earlier, second) called }
      }

      invariant every report(earlier, later, _) returned _ {
        later < second or (later == second and earlier >= end)
      }

      invariant report never failed

      report(first, second, visit)
      end = first
    }
  }
}

// A claim can't name the calls of `visit`, so they all go through here.
internal inline fn report<E>(first: Int, second: Int, visit: fn(Collision) fails E) fails E {
  visit(Collision { first, second })
}

// Whether each collision among the parts before `end` has been reported.
spec fn are_reported(font: Font, slots: [Slot], end: Int) -> Bool {
  every second in 0..end {
    every first in 0..second {
      if is_collision(font, slots, first, second) { report(first, second) called }
    }
  }
}

// Adds the line's ink to a screen, with the pen's start at x and the top of the headline at y. It
// draws all of the line, or fails and draws none.
pub fn Line.draw(self, screen: Screen, edit pixels: [u8], x: Int, y: Int) fails DrawError {
  claim never allocates
  claim never panics
  claim terminates
  claim fails == (@collision is not none or @is_refused(screen, old pixels.size, x, y))
  claim if fails { pixels == old pixels }
  claim if succeeds {
    @is_drawn(screen, old pixels, pixels, x, y) and @is_on_screen(screen, x, y)
  }

  if @collision is some(pair) { fail :collision(pair) }
  @draw_despite_collisions(screen, edit pixels, x, y)
}

// The same, but a part that collides is drawn whole in its default place, over whatever is there.
pub fn Line.draw_despite_collisions(self, screen: Screen, edit pixels: [u8], x: Int, y: Int)
    fails DrawError {
  claim never allocates
  claim never panics
  claim terminates
  claim fails == @is_refused(screen, old pixels.size, x, y)
  claim if fails { pixels == old pixels }
  claim if succeeds {
    @is_drawn(screen, old pixels, pixels, x, y) and @is_on_screen(screen, x, y)
  }

  if pixels.size < screen.byte_count() { fail :too_few_bytes(screen.byte_count()) }
  bounds = @bounds else return
  if not screen.fits(bounds, x, y) { fail :does_not_fit(bounds) }

  stamp_parts(@font.value, @slots[..@size], screen, edit pixels, x, y)
}

internal inline fn stamp_parts(
  font: Font,
  slots: [Slot],
  screen: Screen,
  edit pixels: [u8],
  x: Int,
  y: Int,
) {
  proved require pixels.size >= screen.stride * screen.height
  proved require -(3 << 61) <= x <= 3 << 61 and -(3 << 61) <= y <= 3 << 61
  proved require every slot in slots {
    is_placed(font, slot) and has_room(font, slot, screen, x, y)
  }

  claim never panics
  claim terminates
  claim pixels.size == old pixels.size and adds_ink(font, slots, screen, old pixels, pixels, x, y)

  for index, slot in slots {
    spec before = pixels
    screen.stamp(edit pixels, font.shapes[slot.shape].ink, x + slot.x, y + slot.y)
    proof one_more_stamp(font, slots, index, screen, old pixels, before, pixels, x, y)
  }
}

internal spec fn has_room(font: Font, slot: Slot, screen: Screen, x: Int, y: Int) -> Bool {
  not has_any_ink(font, slot) or screen.has_room(own_bounds(font, slot), x + slot.x, y + slot.y)
}

// Whether the line's ink has been added to a buffer, and no other bit of it has changed.
pub spec fn Line.is_drawn(self, screen: Screen, before: [u8], after: [u8], x: Int, y: Int) -> Bool {
  adds_ink(@font.value, @slots[..@size], screen, before, after, x, y)
}

// Whether none of the line's ink is off the screen.
pub spec fn Line.is_on_screen(self, screen: Screen, x: Int, y: Int) -> Bool {
  every p: Pixel {
    if is_inked(@font.value, @slots[..@size], p.x, p.y) {
      0 <= x + p.x < screen.width and 0 <= y + p.y < screen.height
    }
  }
}

// Whether the buffer is too small for the screen, or any of the line's bounds would be off it.
pub spec fn Line.is_refused(self, screen: Screen, byte_count: Int, x: Int, y: Int) -> Bool {
  byte_count < screen.stride * screen.height
    or (@bounds is some(bounds)
      and not (0 <= x + bounds.left
        and x + bounds.right <= screen.width
        and 0 <= y + bounds.top
        and y + bounds.bottom <= screen.height))
}

// Whether the line has ink at a position. This looks at every part, so it's for spot checks.
pub fn Line.has_ink(self, x: Int, y: Int) -> Bool {
  claim never allocates
  claim never panics
  claim result == is_inked(@font.value, @slots[..@size], x, y)

  @slots[..@size].any(slot => {
    ink = @font.shapes[slot.shape].ink
    ink.bounds.moved(slot.x, slot.y).has(x, y) and ink.has_ink(x - slot.x, y - slot.y)
  })
}

fn measure(font: Font, slots: [Slot]) -> Rect? {
  proved require every slot in slots { is_placed(font, slot) }
  claim never panics
  claim encloses_tightly(result, font, slots)
  claim is_bounds_of_ink(result, font, slots) by { tight_bounds_fit_the_ink(result, font, slots) }

  var bounds = nowhere
  for slot in slots {
    bounds = bounds.union(font.shapes[slot.shape].ink.bounds.moved(slot.x, slot.y))
  }

  if bounds.is_empty() { none } else { bounds }
}

// Whether `bounds` has each part's bitmap inside it, and one of them against each of its edges.
internal spec fn encloses_tightly(bounds: Rect?, font: Font, slots: [Slot]) -> Bool {
  outer = bounds else return every slot in slots { not has_any_ink(font, slot) }
  (every slot in slots {
    if has_any_ink(font, slot) {
      outer.left <= slot.x + own_bounds(font, slot).left
        and outer.top <= slot.y + own_bounds(font, slot).top
        and outer.right >= slot.x + own_bounds(font, slot).right
        and outer.bottom >= slot.y + own_bounds(font, slot).bottom
    }
  })
    and (any slot in slots {
      has_any_ink(font, slot) and outer.left == slot.x + own_bounds(font, slot).left
    })
    and (any slot in slots {
      has_any_ink(font, slot) and outer.top == slot.y + own_bounds(font, slot).top
    })
    and (any slot in slots {
      has_any_ink(font, slot) and outer.right == slot.x + own_bounds(font, slot).right
    })
    and (any slot in slots {
      has_any_ink(font, slot) and outer.bottom == slot.y + own_bounds(font, slot).bottom
    })
}

spec fn own_bounds(font: Font, slot: Slot) -> Rect {
  font.shapes.get(slot.shape)?.ink.bounds else nowhere
}

spec fn has_any_ink(font: Font, slot: Slot) -> Bool {
  bounds = own_bounds(font, slot)
  bounds.left < bounds.right and bounds.top < bounds.bottom
}
