// What follows from the rule for collisions.

part of pixels

internal proof fn clash_is_mutual(font: Font, a: Spot, b: Spot) {
  about clash(font, a, b)
  claim clash(font, a, b) == clash(font, b, a)
}

// Whether a spot has a shape of its own kind, somewhere that a line can reach.
internal spec fn is_valid(font: Font, spot: Spot) -> Bool {
  shape = font.shapes.get(spot.shape) else return false
  -2 * farthest <= spot.x <= 2 * farthest
    and -2 * farthest <= spot.y <= 2 * farthest
    and if spot.is_mark {
      is_mark_shape(shape, font.style)
    } else {
      spot.y == 0 and is_letter_shape(shape, font.style)
    }
}

internal spec fn areas_meet(font: Font, a: Spot, b: Spot) -> Bool {
  own = font.shapes.get(a.shape) else return false
  theirs = font.shapes.get(b.shape) else return false
  own.area.left + a.x < theirs.area.right + b.x
    and theirs.area.left + b.x < own.area.right + a.x
    and own.area.top + a.y < theirs.area.bottom + b.y
    and theirs.area.top + b.y < own.area.bottom + a.y
}

internal proof fn clashing_areas_meet(font: Font, a: Spot, b: Spot) {
  about clash(font, a, b)

  require is_valid(font, a), is_valid(font, b)

  claim if clash(font, a, b) { areas_meet(font, a, b) }

  prove every p: Pixel {
    every q: Pixel {
      if clash_at(font, a, b, p, q) { areas_meet(font, a, b) }
    }
  } by {
    is_in_area(font, a, p)
    is_in_area(font, b, q)
  }
}

proof fn is_in_area(font: Font, spot: Spot, p: Pixel) {
  require is_valid(font, spot)
  claim if spot.has_ink(font, p.x, p.y) or spot.is_open_at(font, p) {
    area = font.shapes[spot.shape].area
    area.left <= p.x - spot.x < area.right and area.top <= p.y - spot.y < area.bottom
  }

  opening = font.shapes[spot.shape].opening
  prove if spot.is_open_at(font, p) { opening.is_inked(p.x - spot.x, p.y - spot.y) }
}
