// Lemmas that tie the masks that `collide` compares to the rule about pixels.

part of collide

// What the masks say, when `a` is a mark or both are letters.
spec fn masks_collide(font: Font, a: Spot, b: Spot) -> Bool {
  own = font.shapes.get(a.shape) else return false
  theirs = font.shapes.get(b.shape) else return false
  (x, y) = (b.x - a.x, b.y - a.y)
  if b.is_mark { return share_a_pixel(own.fence, theirs.ink, x, y) }
  (a.is_mark and share_a_pixel(own.ink, theirs.ink, x, y))
    or (a.is_mark and share_a_pixel(own.ink, theirs.opening, x, y))
    or ((own.is_detached or a.cluster != b.cluster)
      and share_a_pixel(own.fence, theirs.fence, x, y))
    or masks_lie_across(font, a, b)
}

spec fn masks_lie_across(font: Font, a: Spot, b: Spot) -> Bool {
  own = font.shapes.get(a.shape) else return false
  theirs = font.shapes.get(b.shape) else return false
  :open(from, to) = theirs.headline else return false
  (x, y) = (b.x - a.x, b.y - a.y)
  a.is_mark
    and not b.is_mark
    and (own.ink.is_inked_across(x + from, x + to, y - 1)
      or own.ink.is_inked_across(x + from, x + to, y + font.style.headline_thickness))
}

proof fn masks_see_across(font: Font, a: Spot, b: Spot) {
  require is_valid(font, a), is_valid(font, b), a.is_mark or not b.is_mark
  claim masks_lie_across(font, a, b) == a.lies_across(font, b) and not b.lies_across(font, a)
}

proof fn masks_find_clashes(font: Font, a: Spot, b: Spot) {
  require is_valid(font, a), is_valid(font, b), a.is_mark or not b.is_mark
  claim masks_collide(font, a, b) == clash(font, a, b)

  masks_see_across(font, a, b)
  prove every p: Pixel {
    every q: Pixel {
      if clash_at(font, a, b, p, q) { masks_collide(font, a, b) }
    }
  } by {
    masks_see(font, a, b, p, q)
  }

  (own, theirs) = (font.shapes[a.shape], font.shapes[b.shape])
  prove every row in own.fence.bounds.top..own.fence.bounds.bottom {
    every column in own.fence.bounds.left..own.fence.bounds.right {
      if fence_is_crossed(font, a, b, column, row) { clash(font, a, b) }
    }
  } by {
    crossing_is_a_clash(font, a, b, column, row)
  }

  prove every row in own.ink.bounds.top..own.ink.bounds.bottom {
    every column in own.ink.bounds.left..own.ink.bounds.right {
      if a.is_mark
          and own.ink.is_inked(column, row)
          and (theirs.ink.is_inked(column - (b.x - a.x), row - (b.y - a.y))
            or (not b.is_mark
              and theirs.opening.is_inked(column - (b.x - a.x), row - (b.y - a.y)))) {
        clash(font, a, b)
      }
    }
  } by {
    shared = Pixel { x: column + a.x, y: row + a.y }
    witness(font, a, b, shared, shared)
  }
}

// Whether a pixel of a's fence has something of b's that has to keep out of it.
spec fn fence_is_crossed(font: Font, a: Spot, b: Spot, column: Int, row: Int) -> Bool {
  own = font.shapes.get(a.shape) else return false
  theirs = font.shapes.get(b.shape) else return false
  (x, y) = (column - (b.x - a.x), row - (b.y - a.y))
  own.fence.is_inked(column, row)
    and if b.is_mark {
      theirs.ink.is_inked(x, y)
    } else {
      (own.is_detached or a.cluster != b.cluster) and theirs.fence.is_inked(x, y)
    }
}

proof fn crossing_is_a_clash(font: Font, a: Spot, b: Spot, column: Int, row: Int) {
  require is_valid(font, a), is_valid(font, b), a.is_mark or not b.is_mark
  require fence_is_crossed(font, a, b, column, row)
  claim clash(font, a, b)

  (own, theirs) = (font.shapes[a.shape], font.shapes[b.shape])
  q = Pixel { x: column + a.x, y: row + a.y }
  if not b.is_mark {
    body_at(theirs.fence, theirs.ink, theirs.headline, font.style, q.x - b.x, q.y - b.y)
  }

  if a.is_mark {
    distance = Int(font.style.clearance)
    spread_at(own.fence, own.ink, distance, column, row)
    prove every y in row - distance..row + distance + 1 {
      every x in column - distance..column + distance + 1 {
        if own.ink.is_inked(x, y) { clash(font, a, b) }
      }
    } by {
      p = Pixel { x: x + a.x, y: y + a.y }
      prove clash_at(font, a, b, p, q)
      witness(font, a, b, p, q)
    }
  } else {
    body_at(own.fence, own.ink, own.headline, font.style, column, row)
    prove clash_at(font, a, b, q, q)
    witness(font, a, b, q, q)
  }
}

proof fn masks_see(font: Font, a: Spot, b: Spot, p: Pixel, q: Pixel) {
  require is_valid(font, a), is_valid(font, b), a.is_mark or not b.is_mark
  require clash_at(font, a, b, p, q)
  claim masks_collide(font, a, b)

  (own, theirs) = (font.shapes[a.shape], font.shapes[b.shape])
  (column, row) = (q.x - a.x, q.y - a.y)
  if a.is_mark {
    spread_at(own.fence, own.ink, font.style.clearance, column, row)
  } else {
    body_at(own.fence, own.ink, own.headline, font.style, column, row)
  }
}

proof fn witness(font: Font, a: Spot, b: Spot, p: Pixel, q: Pixel) {
  claim if clash_at(font, a, b, p, q) { clash(font, a, b) }
}

proof fn spread_at(fence: Mask, ink: Mask, distance: Int, x: Int, y: Int) {
  require is_spread(fence, ink, distance), 0 <= distance <= 4
  claim fence.is_inked(x, y) == ink.is_inked_near(x, y, distance)
}

proof fn body_at(body: Mask, ink: Mask, headline: Headline, style: Style, x: Int, y: Int) {
  require is_body(body, ink, headline, style)
  claim body.is_inked(x, y) == (ink.is_inked(x, y) and not is_along_headline(headline, style, x, y))
}

// Whether both parts are flagged, for each collision of `second` with one from `start` up to it.
spec fn has_flags(font: Font, unflagged: [Slot], slots: [Slot], second: Int, start: Int) -> Bool {
  0 <= start
    and 0 <= second < slots.size
    and slots.size == unflagged.size
    and every first in start..second {
      if clash(font, unflagged[second].spot(), unflagged[first].spot()) {
        slots[first].collides and slots[second].collides
      }
    }
}
