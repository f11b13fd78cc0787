// Gives each part of a line its default place.

part proofs/attach

must only panic explicitly

import ./font { Font, LetterRole, PieceId }
import ./slot { Slot, are_placed, can_search_left, is_placed, same_parts }

// Neighboring parts with the same `cluster` are one cluster. Any numbers will do, such as each
// cluster's offset in the text. Letters go from left to right, and each is followed by its marks.
pub data Part { piece: PieceId, cluster: Int }

// This many slots would take over 100 TB, so it refuses no line that could be made. It keeps every
// position far inside an Int.
pub const max_parts = 1 << 40

// `no_room` has the capacity that is needed, and the others have the index of a part.
pub type LayoutError = no_room(Size) | unknown_piece(Size) | no_letter(Size) | no_anchor(Size)

LayoutError is Shown {
  fn text(self) -> Text {
    match self {
      :no_room(needed) => "the line needs room for {needed} parts"
      :unknown_piece(part) => "part {part} isn't a piece of this font"
      :no_letter(part) => "part {part} is a mark with no letter before it in its cluster"
      :no_anchor(part) => "part {part} is a mark that its letter has no anchor for"
    }
  }
}

internal fn place_defaults(font: Font, parts: [Part], edit slots: [Slot]) fails LayoutError {
  require slots.size == parts.size
  require parts.size <= max_parts
  claim never panics
  claim succeeds == are_well_formed(font, parts)
  claim if succeeds { are_attached(font, parts, slots) }
  claim if succeeds { are_at_home(font, parts, slots) }
  claim if succeeds { are_placed(font, slots) and can_search_left(slots) }
  claim if succeeds {
    every slot in slots { slot.choice == 0 and not slot.collides }
  }

  var pen = 0, cluster = 0, letter = 0, reach_right = Int.min_value(), follows_headline = false
  for index, part in parts {
    invariant if index > 0 {
      0 <= letter < index
        and letter == slots[index - 1].letter
        and is_attached(font, parts, index - 1, slots[index - 1].piece, letter)
        and cluster == slots[index - 1].cluster
        and reach_right == slots[index - 1].reach_right
        and letter_role(font, slots[letter]) is some(role)
        and pen == slots[letter].home_x + role.advance
        and follows_headline == role.has_headline()
    } else {
      pen == 0 and not follows_headline
    }

    invariant 0 <= pen <= index * max_step
    invariant every done in 0..index {
      is_placed(font, slots[done])
        and slots[done].choice == 0
        and is_near_start(slots[done], done)
        and 0 <= slots[done].letter <= done
        and not slots[slots[done].letter].is_mark
    }

    invariant every done in 0..index { is_at_home(font, parts, slots, done) }
    invariant every done in 0..index { is_well_formed(font, parts, done) }
    invariant every done in 0..index { slots[done].piece == parts[done].piece.index }
    invariant every done in 0..index {
      is_attached(font, parts, done, slots[done].piece, slots[done].letter)
    }

    proof hosts_are_in_the_stack(font, parts, slots, letter, index)

    piece = font.pieces.get(part.piece.index) else fail :unknown_piece(index)
    starts_cluster = index == 0 or part.cluster != parts[index - 1].cluster
    if starts_cluster { cluster = index }
    var shape: Int = piece.first_shape, x = 0, y = 0
    match piece.role {
      :letter(role) => {
        if starts_cluster and index > 0 { pen += font.style.cluster_gap }
        if starts_cluster and follows_headline and role.has_headline() { shape += 1 }
        x = pen
        pen += role.advance
        letter = index
        follows_headline = role.has_headline()
      }
      :mark(role) => {
        if starts_cluster { fail :no_letter(index) }
        (x, y) = find_anchor(font, slots[letter..index], role.anchor) else fail :no_anchor(index)
      }
    }

    area = font.shapes[shape].area.moved(x, y)
    reach_right = max(reach_right, area.right)
    is_mark = letter != index
    slots[index] = Slot {
      piece: part.piece.index,
      is_mark,
      cluster,
      letter,
      home_x: proof_only(x),
      home_y: proof_only(y),
      shape,
      x,
      y,
      area,
      reach_right,
    }
  }
}

// `stack` is a letter and the marks that it has so far. The latest to offer the anchor wins.
fn find_anchor(font: Font, stack: [Slot], number: Int) -> (Int, Int)? {
  proved require every slot in stack { is_placed(font, slot) and slot.choice == 0 }
  claim never panics
  claim (result is not none) == any slot in stack { offers(font, slot.piece, number) }
  claim if result is some((x, y)) { is_latest_anchor(font, stack, 0, stack.size, number, x, y) }

  for slot in reverse stack {
    for anchor in font.pieces[slot.piece].anchors {
      if anchor.number == number { return (slot.x + anchor.x, slot.y + anchor.y) }
    }
  }

  none
}

internal spec fn are_attached(font: Font, parts: [Part], slots: [Slot]) -> Bool {
  slots.size == parts.size
    and every index, slot in slots { is_attached(font, parts, index, slot.piece, slot.letter) }
}

// Whether `piece` is the one that the part at `index` asked for, and `letter` is the last letter up
// to there, with no change of cluster in between.
spec fn is_attached(font: Font, parts: [Part], index: Int, piece: Int, letter: Int) -> Bool {
  opaque
  are_marks_after(font, parts, letter, index)
    and is_letter(font, parts[letter])
    and piece == parts[index].piece.index
}

spec fn is_letter(font: Font, part: Part) -> Bool {
  font.pieces.get(part.piece.index) is some(piece) and piece.role is :letter(_)
}

internal spec fn are_well_formed(font: Font, parts: [Part]) -> Bool {
  every index in 0..parts.size { is_well_formed(font, parts, index) }
}

// Whether the font has a part's piece, and if it's a mark, its anchor is offered by an earlier part
// of its cluster, with no other letter in between.
spec fn is_well_formed(font: Font, parts: [Part], index: Int) -> Bool {
  opaque
  part = parts.get(index) else return false
  piece = font.pieces.get(part.piece.index) else return false
  :mark(role) = piece.role else return true
  any host in 0..index {
    offers(font, parts[host].piece.index, role.anchor) and are_marks_after(font, parts, host, index)
  }
}

spec fn offers(font: Font, piece: Int, number: Int) -> Bool {
  font.pieces.get(piece) is some(found) and any anchor in found.anchors { anchor.number == number }
}

// Whether the parts that follow `first`, up to and including `last`, are all marks in its cluster.
spec fn are_marks_after(font: Font, parts: [Part], first: Int, last: Int) -> Bool {
  0 <= first <= last < parts.size and every mark in first + 1..last + 1 {
    not is_letter(font, parts[mark]) and parts[mark].cluster == parts[first].cluster
  }
}

// Whether each part's default place is the right one.
internal spec fn are_at_home(font: Font, parts: [Part], slots: [Slot]) -> Bool {
  every index in 0..slots.size { is_at_home(font, parts, slots, index) }
}

// A letter goes where the one before it ends, after a gap if it starts a cluster, and carries the
// headline back across that gap if both have one. A mark goes on its anchor.
spec fn is_at_home(font: Font, parts: [Part], slots: [Slot], index: Int) -> Bool {
  if not 0 <= index < slots.size or index >= parts.size { return false }
  slot = slots[index]
  piece = font.pieces.get(slot.piece) else return false
  starts_cluster = index == 0 or parts[index].cluster != parts[index - 1].cluster
  if slot.cluster != if starts_cluster { index } else { slots[index - 1].cluster } { return false }

  match piece.role {
    :letter(role) => {
      if slot.home_y != 0 { return false }
      if index == 0 { return slot.home_x == 0 and slot.shape == piece.first_shape }
      if not 0 <= slots[index - 1].letter < index { return false }
      before = slots[slots[index - 1].letter]
      before_role = letter_role(font, before) else return false
      gap = if starts_cluster { Int(font.style.cluster_gap) } else { 0 }
      joins =
        starts_cluster and before_role.headline is not :absent and role.headline is not :absent
      slot.home_x == before.home_x + before_role.advance + gap
        and slot.shape == piece.first_shape + Int(joins)
    }
    :mark(role) => {
      is_latest_anchor(font, slots, slot.letter, index, role.anchor, slot.home_x, slot.home_y)
    }
  }
}

// Whether x and y are at an anchor of the last of the parts from `first` to `end` to offer it.
spec fn is_latest_anchor(
  font: Font,
  slots: [Slot],
  first: Int,
  end: Int,
  number: Int,
  x: Int,
  y: Int,
) -> Bool {
  0 <= first and end <= slots.size and any host in first..end {
    has_anchor(font, slots[host].piece, number, x - slots[host].home_x, y - slots[host].home_y)
      and every later in host + 1..end { not offers(font, slots[later].piece, number) }
  }
}

spec fn has_anchor(font: Font, piece: Int, number: Int, x: Int, y: Int) -> Bool {
  font.pieces.get(piece) is some(found)
    and any anchor in found.anchors { anchor.number == number and anchor.x == x and anchor.y == y }
}

internal spec fn letter_role(font: Font, slot: Slot) -> LetterRole? {
  if font.pieces.get(slot.piece) is some(piece) and piece.role is :letter(role) {
    role
  } else {
    none
  }
}

// No advance with its gap, and no anchor, is as much as this.
const max_step = 1 << 17

spec fn is_near_start(slot: Slot, index: Int) -> Bool {
  limit = (index + 1) * max_step
  -limit <= slot.home_x <= limit and -limit <= slot.home_y <= limit
}
