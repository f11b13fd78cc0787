// Gives each part of a line its default place.

import ./font { Font, PieceId }
import ./slot { Slot }

// Neighboring parts with the same `cluster` are one cluster. Any numbers will do, such as each
// cluster's offset in the text. Letters go from left to right, and each is followed by its marks.
pub data Part { piece: PieceId, cluster: Int }

// `no_room` has the capacity that is needed, and the others have the index of a part.
pub type LayoutError = no_room(Size) | unknown_piece(Size) | no_letter(Size) | no_anchor(Size)

LayoutError is Shown {
  fn text(self) -> Text {
    match self {
      :no_room(needed) => "the line needs room for {needed} parts"
      :unknown_piece(part) => "part {part} isn't a piece of this font"
      :no_letter(part) => "part {part} is a mark with no letter before it in its cluster"
      :no_anchor(part) => "part {part} is a mark that its letter has no anchor for"
    }
  }
}

internal fn place_defaults(font: Font, parts: [Part], edit slots: [Slot]) fails LayoutError {
  require slots.size == parts.size
  claim succeeds == are_well_formed(font, parts)
  claim if succeeds { are_attached(font, parts, slots) }

  var pen = 0, cluster = 0, letter = 0, reach_right = Int.min_value(), follows_headline = false
  for index, part in parts {
    invariant if index > 0 { letter == slots[index - 1].letter }

    piece = font.pieces.get(part.piece.index) else fail :unknown_piece(index)
    starts_cluster = index == 0 or part.cluster != parts[index - 1].cluster
    if starts_cluster { cluster = index }
    var shape: Int = piece.first_shape, x = 0, y = 0
    match piece.role {
      :letter(role) => {
        if starts_cluster and index > 0 { pen += font.style.cluster_gap }
        if starts_cluster and follows_headline and role.has_headline() { shape += 1 }
        x = pen
        pen += role.advance
        letter = index
        follows_headline = role.has_headline()
      }
      :mark(role) => {
        if starts_cluster { fail :no_letter(index) }
        (x, y) = find_anchor(font, slots[letter..index], role.anchor) else fail :no_anchor(index)
      }
    }

    area = font.shapes[shape].area.moved(x, y)
    reach_right = max(reach_right, area.right)
    is_mark = letter != index
    slots[index] = Slot {
      piece: part.piece.index,
      is_mark,
      cluster,
      letter,
      shape,
      x,
      y,
      area,
      reach_right,
    }
  }
}

// `stack` is a letter and the marks that it has so far. The latest to offer the anchor wins.
fn find_anchor(font: Font, stack: [Slot], number: Int) -> (Int, Int)? {
  claim (result is not none) == any slot in stack { offers(font, slot.piece, number) }

  for slot in reverse stack {
    for anchor in font.pieces[slot.piece].anchors {
      if anchor.number == number { return (slot.x + anchor.x, slot.y + anchor.y) }
    }
  }

  none
}

internal spec fn are_attached(font: Font, parts: [Part], slots: [Slot]) -> Bool {
  slots.size == parts.size
    and every index, slot in slots { is_attached(font, parts, index, slot.piece, slot.letter) }
}

// Whether `piece` is the one that the part at `index` asked for, and `letter` is the last letter up
// to there, with no change of cluster in between.
spec fn is_attached(font: Font, parts: [Part], index: Int, piece: Int, letter: Int) -> Bool {
  are_marks_after(font, parts, letter, index)
    and is_letter(font, parts[letter])
    and piece == parts[index].piece.index
}

spec fn is_letter(font: Font, part: Part) -> Bool {
  font.pieces.get(part.piece.index) is some(piece) and piece.role is :letter(_)
}

internal spec fn are_well_formed(font: Font, parts: [Part]) -> Bool {
  every index in 0..parts.size { is_well_formed(font, parts, index) }
}

// Whether the font has a part's piece, and if it's a mark, its anchor is offered by an earlier part
// of its cluster, with no other letter in between.
spec fn is_well_formed(font: Font, parts: [Part], index: Int) -> Bool {
  part = parts.get(index) else return false
  piece = font.pieces.get(part.piece.index) else return false
  :mark(role) = piece.role else return true
  any host in 0..index {
    offers(font, parts[host].piece.index, role.anchor) and are_marks_after(font, parts, host, index)
  }
}

spec fn offers(font: Font, piece: Int, number: Int) -> Bool {
  font.pieces.get(piece) is some(found) and any anchor in found.anchors { anchor.number == number }
}

// Whether the parts that follow `first`, up to and including `last`, are all marks in its cluster.
spec fn are_marks_after(font: Font, parts: [Part], first: Int, last: Int) -> Bool {
  0 <= first <= last < parts.size and every mark in first + 1..last + 1 {
    not is_letter(font, parts[mark]) and parts[mark].cluster == parts[first].cluster
  }
}
