// A lemma that ties a cluster's parts to the rule for spaces.

part of words

proof fn one_cluster(font: Font, parts: [Part], first: Int, end: Int) {
  require is_between_clusters(parts, first), is_between_clusters(parts, end), first < end
  require every index in first..end { parts[index].cluster == parts[first].cluster }
  claim every index in first..end {
    is_in_space(font, parts, index) == parts[first..end].all(part => is_blank(font, part))
  } by {
    prove every other in 0..parts.size {
      is_one_cluster(parts, min(index, other), max(index, other)) == (first <= other < end)
    }
  }
}
