// Finds the words and the spaces in a label's parts.

must only panic explicitly

import ./attach { Part }
import ./font { Font }

// The indexes of a word's first part, and of the part after its last.
internal data Word { first: Int, end: Int }

// Returns the first word at or after `from`, which is the start of the label or the end of a word.
internal fn next_word(font: Font, parts: [Part], from: Int) -> Word? {
  proved require is_between_clusters(parts, from)
  claim never panics
  claim terminates
  claim are_spaces(font, parts, from, result?.first else parts.size)
  claim if result is some(word) {
    from <= word.first
      and is_between_clusters(parts, word.first)
      and not is_in_space(font, parts, word.first)
      and word.first < word.end
      and ends_word(font, parts, word.end)
  }

  first = end_of_run(font, parts, from, of_spaces: true)
  if first == parts.size { return none }
  Word { first, end: end_of_run(font, parts, first, of_spaces: false) }
}

// Skips the clusters that are spaces, or else those that aren't.
fn end_of_run(font: Font, parts: [Part], from: Int, of_spaces: Bool) -> Int {
  proved require is_between_clusters(parts, from)
  claim never panics
  claim terminates
  claim from <= result and is_between_clusters(parts, result)
  claim every index in from..result { is_in_space(font, parts, index) == of_spaces }
  claim result == parts.size or is_in_space(font, parts, result) != of_spaces

  var first = from
  while first < parts.size {
    decreases parts.size - first

    end = end_of_cluster(parts, first)
    if parts[first..end].all(part => is_blank(font, part)) != of_spaces { break }
    first = end
  }

  first
}

fn end_of_cluster(parts: [Part], first: Int) -> Int {
  proved require 0 <= first < parts.size
  claim first < result and is_between_clusters(parts, result)
  claim every index in first..result { parts[index].cluster == parts[first].cluster }

  var end = first + 1
  while end < parts.size and parts[end].cluster == parts[first].cluster { end += 1 }
  end
}

// Whether a part has no ink and no headline. A mark always has ink.
fn is_blank(font: Font, part: Part) -> Bool {
  font.pieces.get(part.piece.index) is some(piece)
    and piece.role is :letter(role)
    and not role.has_headline()
    and font.shapes[piece.first_shape].ink.bounds.is_empty()
}

// Whether every part of a part's cluster is blank.
internal spec fn is_in_space(font: Font, parts: [Part], index: Int) -> Bool {
  opaque
  every other, part in parts {
    if is_one_cluster(parts, min(index, other), max(index, other)) { is_blank(font, part) }
  }
}

spec fn is_one_cluster(parts: [Part], first: Int, last: Int) -> Bool {
  0 <= first <= last < parts.size
    and every index in first..last + 1 { parts[index].cluster == parts[first].cluster }
}

internal spec fn are_spaces(font: Font, parts: [Part], first: Int, end: Int) -> Bool {
  every index in first..end { is_in_space(font, parts, index) }
}

internal spec fn is_between_clusters(parts: [Part], at: Int) -> Bool {
  0 <= at <= parts.size
    and (at == 0 or at == parts.size or parts[at - 1].cluster != parts[at].cluster)
}

internal spec fn ends_word(font: Font, parts: [Part], end: Int) -> Bool {
  is_between_clusters(parts, end)
    and not is_in_space(font, parts, end - 1)
    and (end == parts.size or is_in_space(font, parts, end))
}
