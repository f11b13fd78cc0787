// Makes random labels, and fields to wrap them in.

import random { Rng }
import stackedmarks { Alignment, Bitmap, Field, Letter, Part }
import ../support/helpers { parts_of }
import ./plain { Sample }
import ./plain_labels { PlainLabel, PlainPiece }
import ./samples { real_clusters }

// Returns a label that's made of a sample's clusters, and a field of each alignment.
pub fn random_label_and_fields(sample: Sample, seed: Int) -> (PlainLabel, List<Field>) {
  var rng = random.new(~seed)
  label = random_label(sample, edit rng)
  fields = Alignment.all.map(alignment => {
    Field { width: 1 + rng.below(70), pitch: 1 + rng.below(14), alignment }
  })

  (label, fields)
}

// Mixes a sample's clusters with spaces, and with a letter that's all opening and has no ink.
fn random_label(sample: Sample, edit rng: Rng) -> PlainLabel {
  (sample_font, sample_clusters) = real_clusters(sample)
  var font = sample_font
  advance = 1 + rng.below(3)
  blank = Letter { bitmap: Bitmap.blank(), advance: u16(advance), headline: :absent }
  space = PlainPiece { id: font.add_letter(blank), advance, is_blank: true }
  open = font.add_letter(Letter { ..blank, advance: 2, headline: :open(0, 2) })
  var kinds = clusters_of(sample, parts_of(sample_clusters))
  kinds.push([PlainPiece { id: open, advance: 2, opening: [0, 1] }])

  var clusters = List<List<PlainPiece>>()
  for _ in 0..rng.below(25) {
    if rng.chance(0.55) {
      clusters.push([space])
    } else {
      clusters.push(kinds[rng.below(kinds.size)])
    }
  }

  PlainLabel { sample, font: Frozen.of(font), clusters }
}

// Returns a sample's clusters, with the ids that its pieces have in `parts`.
fn clusters_of(sample: Sample, parts: [Part]) -> List<List<PlainPiece>> {
  var clusters = List<List<PlainPiece>>(), at = 0
  for stack in sample.stacks {
    if stack.starts_cluster or at == 0 { clusters.push([]) }
    edit pieces = clusters[clusters.size - 1]
    letter = stack.letter
    pieces.push(PlainPiece {
      id: parts[at].piece,
      advance: letter.advance,
      opening: if letter.hangs { letter.opening } else { [] },
      is_blank: letter.ink.is_empty() and not letter.hangs,
    })

    for mark in 1..=stack.marks.size { pieces.push(PlainPiece { id: parts[at + mark].piece }) }
    at += 1 + stack.marks.size
  }

  clusters
}
