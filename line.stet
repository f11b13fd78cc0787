// A line of clusters, which can be laid out again and again in the same memory.

must only panic explicitly

import ./attach {
  LayoutError, Part, are_at_home, are_attached, are_well_formed, homes_stay, max_parts,
  place_defaults,
}
import ./bounds { encloses_tightly, measure }
import ./choices { are_resolved }
import ./collide { Collision, are_flagged, flag_collisions, is_collision, reports }
import ./draw { DrawError, check_room, lacks_room, stamp_parts }
import ./font { Font }
import ./geometry { Rect }
import ./pixels { Pixel }
import ./placement { Placement, names_choice, placement_of }
import ./promises {
  adds_ink, clear_defaults_are_kept, headlines_join, is_bounds_of_ink, is_headline_unbroken,
  is_inked, marks_keep_out, marks_stay_over_letters, openings_stay_open, resolved_marks_stay,
  resolving_keeps_defaults,
}
import ./report { are_reported, report, report_collisions }
import ./resolve { Worklists, resolve }
import ./screen { Screen }
import ./slot { Slot, are_placed, can_search_left, is_clear }

// The font is frozen, so a line is always drawn with the pieces that it was laid out with.
pub type Line {
  internal readonly font: Frozen<Font>,
  internal readonly slots: List<Slot>,

  // Scratch space for the resolver.
  worklists: Worklists,

  // How many parts the line has. They're in the first slots.
  pub readonly size: Size = 0,

  // The smallest rectangle that has all of the ink, or none if there's no ink. The pen starts at
  // x = 0, and the top of the headline is y = 0.
  pub readonly bounds: Rect? = none,

  // One of the collisions that are left, or none if the line is clear.
  pub readonly collision: Collision? = none,
} where size <= slots.size <= max_parts and worklists.capacity() == slots.size
  claim are_placed(@font.value, @slots[..@size]) and can_search_left(@slots[..@size])
  // `collision` and the parts' flags tell of just the collisions that the ink has.
  claim reports(@font.value, @slots[..@size], @collision)
    and are_flagged(@font.value, @slots[..@size])
  // Each mark has the first of its choices that's clear and on its letter, or else its default.
  claim are_resolved(@font.value, @slots[..@size])
  claim marks_stay_over_letters(@font.value, @slots[..@size])
  claim clear_defaults_are_kept(@font.value, @slots[..@size])
  claim is_headline_unbroken(@font.value, @slots[..@size])
  claim openings_stay_open(@font.value, @slots[..@size])
  claim is_bounds_of_ink(@bounds, @font.value, @slots[..@size])
  claim encloses_tightly(@bounds, @font.value, @slots[..@size])

pub type Capacity = Size where it <= max_parts

// Makes an empty line with room for `capacity` parts. Nothing after this allocates.
pub fn Line.new(take font: Frozen<Font>, capacity: Capacity) -> Line {
  claim result.size == 0 and result.slots.size == capacity and identical(result.font, font)

  Line { font, slots: List.filled(capacity, Slot {}), worklists: Worklists.new(capacity) }
}

// Replaces the line's contents. If the parts are refused, the line is left empty.
pub fn Line.lay_out(edit self, parts: [Part]) fails LayoutError {
  claim never allocates
  claim never panics
  claim terminates
  claim succeeds == (parts.size <= old @slots.size and are_well_formed(@font.value, parts))
  claim @size == if succeeds { parts.size } else { 0 }
  claim @slots.size == old @slots.size and identical(@font, old @font)

  // No part is dropped or swapped, and each mark is on the last letter before it, in its cluster.
  claim if succeeds { are_attached(@font.value, parts, @slots[..@size]) }
  claim if succeeds { are_at_home(@font.value, parts, @slots[..@size]) }

  @size = 0
  @bounds = none
  @collision = none
  if parts.size > @slots.size { fail :no_room(parts.size) }

  @collision = arrange(@font.value, parts, edit @slots[..parts.size], edit @worklists)
  @size = parts.size
  @bounds = measure(@font.value, @slots[..parts.size])
}

// Gives every part its place, and returns a collision that's left.
fn arrange(font: Font, parts: [Part], edit slots: [Slot], edit worklists: Worklists) -> Collision?
    fails LayoutError {
  proved require slots.size == parts.size <= max_parts
  proved require slots.size <= worklists.capacity()
  claim never panics
  claim terminates
  claim worklists.capacity() == old worklists.capacity()
  claim succeeds == are_well_formed(font, parts)
  claim if succeeds {
    are_attached(font, parts, slots) and are_at_home(font, parts, slots)
  }

  claim if succeeds { are_placed(font, slots) and can_search_left(slots) }
  claim if succeeds { reports(font, slots, result) and are_flagged(font, slots) }
  claim if succeeds {
    are_resolved(font, slots) and marks_stay_over_letters(font, slots)
  }

  claim if succeeds {
    clear_defaults_are_kept(font, slots) and is_headline_unbroken(font, slots)
  }

  claim if succeeds { openings_stay_open(font, slots) }

  place_defaults(font, parts, edit slots)
  spec defaults = slots
  var collision: Collision? = none
  has_collisions = flag_collisions(font, edit slots)
  spec flagged = slots
  if has_collisions { collision = resolve(font, edit slots, edit worklists) }

  proof {
    homes_stay(font, parts, defaults, slots)
    resolved_marks_stay(font, slots)
    resolving_keeps_defaults(font, flagged, slots)
    headlines_join(font, parts, slots)
    marks_keep_out(font, parts, slots)
  }

  collision
}

pub fn Line.placement(self, part: Int) -> Placement {
  require 0 <= part < @size
  claim never allocates
  claim never panics
  claim result.letter == @slots[part].letter
  claim result.collides == not is_clear(@font.value, @slots[..@size], @slots[part].spot(), part)
  claim is_bounds_of_ink(result.bounds, @font.value, @slots[part..=part])
  claim names_choice(result, @font.value, @slots[part])

  placement_of(@font.value, @slots[..@size], part)
}

// Calls `visit` once for each pair of parts that collide.
pub fn Line.each_collision<E>(self, visit: fn(Collision) fails E) fails E {
  spec slots = @slots[..@size]
  claim before report(first, second, _) { is_collision(@font.value, slots, first, second) } except [
    visit,
  ]
  claim before report(first, second, _) { not report(first, second) called } except [visit]
  claim if succeeds { are_reported(@font.value, slots, 0, slots.size) } except [visit]

  report_collisions(@font.value, @slots[..@size], 0, visit)
}

// Adds the line's ink to a screen, with the pen's start at x and the top of the headline at y. It
// draws all of the line, or fails and draws none.
pub fn Line.draw(self, screen: Screen, edit pixels: [u8], x: Int, y: Int) fails DrawError {
  claim never allocates
  claim never panics
  claim terminates
  claim fails == (@collision is not none or @is_refused(screen, old pixels.size, x, y))
  claim if fails { pixels == old pixels }
  claim if succeeds {
    @is_drawn(screen, old pixels, pixels, x, y) and @is_on_screen(screen, x, y)
  }

  if @collision is some(pair) { fail :collision(pair) }
  @draw_despite_collisions(screen, edit pixels, x, y)
}

// The same, but a part that collides is drawn whole in its default place, over whatever is there.
pub fn Line.draw_despite_collisions(self, screen: Screen, edit pixels: [u8], x: Int, y: Int)
    fails DrawError {
  claim never allocates
  claim never panics
  claim terminates
  claim fails == @is_refused(screen, old pixels.size, x, y)
  claim if fails { pixels == old pixels }
  claim if succeeds {
    @is_drawn(screen, old pixels, pixels, x, y) and @is_on_screen(screen, x, y)
  }

  check_room(screen, pixels.size, @bounds, x, y)
  if @bounds is none { return }

  stamp_parts(@font.value, @slots[..@size], screen, edit pixels, x, y)
}

// Whether the line's ink has been added to a buffer, and no other bit of it has changed.
pub spec fn Line.is_drawn(self, screen: Screen, before: [u8], after: [u8], x: Int, y: Int) -> Bool {
  adds_ink(@font.value, @slots[..@size], screen, before, after, x, y)
}

// Whether none of the line's ink is off the screen.
pub spec fn Line.is_on_screen(self, screen: Screen, x: Int, y: Int) -> Bool {
  every p: Pixel {
    if is_inked(@font.value, @slots[..@size], p.x, p.y) {
      0 <= x + p.x < screen.width and 0 <= y + p.y < screen.height
    }
  }
}

// Whether the buffer is too small for the screen, or any of the line's bounds would be off it.
pub spec fn Line.is_refused(self, screen: Screen, byte_count: Int, x: Int, y: Int) -> Bool {
  lacks_room(screen, byte_count, @bounds, x, y)
}

// Whether the line has ink at a position. This looks at every part, so it's for spot checks.
pub fn Line.has_ink(self, x: Int, y: Int) -> Bool {
  claim never allocates
  claim never panics
  claim result == is_inked(@font.value, @slots[..@size], x, y)

  @slots[..@size].any(slot => {
    ink = @font.shapes[slot.shape].ink
    ink.bounds.moved(slot.x, slot.y).has(x, y) and ink.has_ink(x - slot.x, y - slot.y)
  })
}
