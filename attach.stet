// Gives each part of a line its default place.

import ./font { Font, PieceId }
import ./slot { Slot }

// Neighboring parts with the same `cluster` are one cluster. Any numbers will do, such as each
// cluster's offset in the text.
pub data Part { piece: PieceId, cluster: Int }

// `no_room` has the capacity that is needed, and the others have the index of a part.
pub type LayoutError = no_room(Size) | unknown_piece(Size)

LayoutError is Shown {
  fn text(self) -> Text {
    match self {
      :no_room(needed) => "the line needs room for {needed} parts"
      :unknown_piece(part) => "part {part} isn't a piece of this font"
    }
  }
}

internal fn place_defaults(font: Font, parts: [Part], edit slots: [Slot]) fails LayoutError {
  require slots.size == parts.size

  var pen = 0, follows_headline = false
  for index, part in parts {
    piece = font.pieces.get(part.piece.index) else fail :unknown_piece(index)
    crosses_gap = index > 0 and part.cluster != parts[index - 1].cluster
    if crosses_gap { pen += font.style.cluster_gap }
    is_joined = crosses_gap and follows_headline and piece.has_headline
    slots[index] = Slot { shape: piece.first_shape + Int(is_joined), x: pen, y: 0 }
    pen += piece.advance
    follows_headline = piece.has_headline
  }
}
