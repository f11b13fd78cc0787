// Finds the words and the spaces in a label's parts.

must only panic explicitly

import ./attach { Part }
import ./font { Font }

// The indexes of a word's first part, and of the part after its last.
internal data Word { first: Int, end: Int }

// Returns the first word at or after `from`, which is the start of the label or the end of a word.
internal fn next_word(font: Font, parts: [Part], from: Int) -> Word? {
  first = end_of_run(font, parts, from, of_spaces: true)
  if first == parts.size { return none }
  Word { first, end: end_of_run(font, parts, first, of_spaces: false) }
}

// Skips the clusters that are spaces, or else those that aren't.
fn end_of_run(font: Font, parts: [Part], from: Int, of_spaces: Bool) -> Int {
  var first = from
  while first < parts.size {
    end = end_of_cluster(parts, first)
    if parts[first..end].all(part => is_blank(font, part)) != of_spaces { break }
    first = end
  }

  first
}

fn end_of_cluster(parts: [Part], first: Int) -> Int {
  var end = first + 1
  while end < parts.size and parts[end].cluster == parts[first].cluster { end += 1 }
  end
}

// Whether a part has no ink and no headline. A mark always has ink.
fn is_blank(font: Font, part: Part) -> Bool {
  font.pieces.get(part.piece.index) is some(piece)
    and piece.role is :letter(role)
    and not role.has_headline()
    and font.shapes[piece.first_shape].ink.bounds.is_empty()
}
