// Says what ink and collisions are, a pixel at a time. Only claims use this, and it shares nothing
// with the code that they check.

part proofs/pixels

import ./bitmap { farthest }
import ./font { Font, is_letter_shape, is_mark_shape }

internal spec data Pixel { x: Int, y: Int }

// One place that a part has, or could have.
internal spec data Spot { shape: Int, x: Int, y: Int, cluster: Int, is_mark: Bool }

internal spec fn Spot.has_ink(self, font: Font, x: Int, y: Int) -> Bool {
  font.shapes.get(@shape) is some(shape) and shape.ink.is_inked(x - @x, y - @y)
}

// Whether two parts collide.
internal spec fn clash(font: Font, a: Spot, b: Spot) -> Bool {
  opaque
  a.lies_across(font, b) or b.lies_across(font, a) or any p: Pixel {
    any q: Pixel { clash_at(font, a, b, p, q) }
  }
}

// Whether a mark has ink in every column of a letter's opening, just above the headline or just
// below it.
internal spec fn Spot.lies_across(self, font: Font, letter: Spot) -> Bool {
  opaque
  shape = font.shapes.get(letter.shape) else return false
  :open(from, to) = shape.headline else return false
  (left, right) = (letter.x + from, letter.x + to)
  @is_mark
    and not letter.is_mark
    and ((every x in left..right { @has_ink(font, x, -1) })
      or every x in left..right { @has_ink(font, x, font.style.headline_thickness) })
}

// Whether a's pixel at p is too close to b's at q.
internal spec fn clash_at(font: Font, a: Spot, b: Spot, p: Pixel, q: Pixel) -> Bool {
  opaque
  if p == q and (a.fills_opening(font, b, p) or b.fills_opening(font, a, p)) { return true }
  if not a.has_ink(font, p.x, p.y) or not b.has_ink(font, q.x, q.y) { return false }

  clearance = Int(font.style.clearance)
  is_same = p.x == q.x and p.y == q.y
  is_near = -clearance <= p.x - q.x <= clearance and -clearance <= p.y - q.y <= clearance
  in_headline = a.is_headline(font, p) or b.is_headline(font, q)
  keep_apart =
    not in_headline and (a.cluster != b.cluster or a.is_detached(font) or b.is_detached(font))
  if a.is_mark and b.is_mark {
    is_near
  } else if a.is_mark or b.is_mark {
    is_same or (is_near and keep_apart)
  } else {
    is_same and keep_apart
  }
}

// Whether a part's ink at p would be headline. A letter has none in its opening, and a digit or a
// danda has none at all.
spec fn Spot.is_headline(self, font: Font, p: Pixel) -> Bool {
  shape = font.shapes.get(@shape) else return false
  not @is_mark and 0 <= p.y < font.style.headline_thickness and match shape.headline {
    :full => true
    :open(from, to) => not from <= p.x - @x < to
    :absent => false
  }
}

spec fn Spot.fills_opening(self, font: Font, letter: Spot, p: Pixel) -> Bool {
  @is_mark and @has_ink(font, p.x, p.y) and letter.is_open_at(font, p)
}

// Whether p is in the opening of a letter's headline.
internal spec fn Spot.is_open_at(self, font: Font, p: Pixel) -> Bool {
  shape = font.shapes.get(@shape) else return false
  :open(from, to) = shape.headline else return false
  not @is_mark and from <= p.x - @x < to and 0 <= p.y < font.style.headline_thickness
}

spec fn Spot.is_detached(self, font: Font) -> Bool {
  font.shapes.get(@shape) is some(shape) and shape.is_detached
}

// Whether a part has a pixel that isn't more than the clearance below one of an earlier row's part,
// and is within the clearance of it sideways. Its row starts at x and y + headline from that row.
internal spec fn crowds(
  font: Font,
  upper: Spot,
  lower: Spot,
  x: Int,
  y: Int,
  headline: Int,
) -> Bool {
  opaque
  any p: Pixel {
    any q: Pixel {
      upper.covers(font, p)
        and lower.covers(font, q)
        and is_too_high(q.x + x - p.x, q.y + y + headline - p.y, font.style.clearance)
    }
  }
}

internal spec fn is_too_high(across: Int, down: Int, clearance: Int) -> Bool {
  -clearance <= across <= clearance and down <= clearance
}

// Between rows, an opening counts as ink.
internal spec fn Spot.covers(self, font: Font, p: Pixel) -> Bool {
  opaque
  @has_ink(font, p.x, p.y) or @is_open_at(font, p)
}
