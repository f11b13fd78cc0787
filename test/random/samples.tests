// Makes crowded lines in random fonts, and gives them to the package.

import random { Rng }
import stackedmarks { Anchor, Bitmap, Font, Headline, Letter, Mark, Nudge, PieceId, Style }
import ../support/helpers { art }
import ./plain { Pixel, PlainLetter, PlainMark, Sample, Stack }

pub fn samples_of_each_kind(seed: Int) -> List<Sample> {
  [random_sample(seed), sliding_sample(seed), extreme_sample(seed), bridging_sample(seed)]
}

pub fn random_sample(seed: Int) -> Sample {
  var rng = random.new(seed)
  stacks = List.filled_by(rng.below(7), _ => {
    letter = random_letter(edit rng)
    marks = List.filled_by(rng.below(4), _ => random_mark(edit rng))
    Stack { letter, marks, starts_cluster: rng.chance(0.7) }
  })

  Sample { thickness: 1 + rng.below(2), gap: rng.below(3), clearance: rng.below(3), stacks }
}

// Small marks in a single row, which can only slide along it. They often meet away from their
// default places, which random_sample's seldom do.
pub fn sliding_sample(seed: Int) -> Sample {
  var rng = random.new(seed)
  stacks = List.filled_by(pick(edit rng, 2, 6), _ => {
    advance = pick(edit rng, 3, 8)
    anchors = List.filled_by(2, _ => random_pixel(edit rng, 0, advance - 1, -3, -3))
    marks = List.filled_by(rng.below(4), _ => PlainMark {
      forms: List.filled_by(pick(edit rng, 1, 2), _ => [random_pixel(edit rng, -3, 3, 0, 0)]),
      anchor: rng.below(2),
      offers: none,
      is_detached: false,
      least_nudge: random_pixel(edit rng, -4, 0, 0, 0),
      greatest_nudge: random_pixel(edit rng, 0, 4, 0, 0),
    })

    letter = PlainLetter { ink: [], advance, hangs: true, opening: [], anchors }
    Stack { letter, marks, starts_cluster: true }
  })

  Sample { thickness: 1, gap: 0, clearance: pick(edit rng, 1, 3), stacks }
}

// Letters with wide openings, and flat marks that start near the headline, on either side of it.
pub fn bridging_sample(seed: Int) -> Sample {
  var rng = random.new(seed)
  thickness = pick(edit rng, 1, 3)
  stacks = List.filled_by(pick(edit rng, 1, 4), _ => {
    advance = pick(edit rng, 1, 7)
    from = rng.below(advance)
    opening = List.filled_by(rng.below(advance - from + 1), at => from + at)
    above = random_pixel(edit rng, 0, advance - 1, -2, -1)
    below = random_pixel(edit rng, 0, advance - 1, thickness, thickness + 1)
    marks = List.filled_by(rng.below(3), _ => PlainMark {
      ..random_mark(edit rng),
      forms: List.filled_by(pick(edit rng, 1, 2), _ => random_dash(edit rng)),
    })

    letter = PlainLetter { ink: [], advance, hangs: true, opening, anchors: [above, below] }
    Stack { letter, marks, starts_cluster: rng.chance(0.7) }
  })

  Sample { thickness, gap: rng.below(2), clearance: rng.below(3), stacks }
}

// A row of ink through the origin, which may have holes.
fn random_dash(edit rng: Rng) -> List<Pixel> {
  left = -rng.below(5)
  List
    .filled_by(pick(edit rng, 1, 5) - left, at => Pixel { x: left + at, y: 0 })
    .filter(pixel => pixel.x == 0 or rng.chance(0.9))
}

// Lines in fonts that use the whole range of each setting, so that marks are thrown far.
pub fn extreme_sample(seed: Int) -> Sample {
  var rng = random.new(seed)
  thickness = if rng.chance(0.05) { 255 } else { pick(edit rng, 1, 6) }
  stacks = List.filled_by(pick(edit rng, 1, 3), _ => {
    letter = PlainLetter { ..random_letter(edit rng), advance: pick(edit rng, 7, 20) }
    marks = List.filled_by(rng.below(3), _ => PlainMark {
      ..random_mark(edit rng),
      least_nudge: Pixel { x: -far_or_not(edit rng), y: -far_or_not(edit rng) },
      greatest_nudge: Pixel { x: far_or_not(edit rng), y: far_or_not(edit rng) },
    })

    Stack { letter, marks, starts_cluster: rng.chance(0.7) }
  })

  Sample { thickness, gap: rng.below(12), clearance: pick(edit rng, 2, 4), stacks }
}

fn far_or_not(edit rng: Rng) -> Int {
  if rng.chance(0.4) { pick(edit rng, 5, 8) } else { 0 }
}

// Returns a number from low to high, inclusive.
fn pick(edit rng: Rng, low: Int, high: Int) -> Int { low + rng.below(high - low + 1) }

fn random_pixel(edit rng: Rng, left: Int, right: Int, top: Int, bottom: Int) -> Pixel {
  Pixel { x: pick(edit rng, left, right), y: pick(edit rng, top, bottom) }
}

fn random_letter(edit rng: Rng) -> PlainLetter {
  advance = pick(edit rng, 1, 7)
  overhang = if rng.chance(0.2) { 3 } else { 0 }
  ink = List.filled_by(rng.below(6), _ => {
    random_pixel(edit rng, -overhang, advance - 1 + overhang, -overhang, 4 + overhang)
  })

  opening: List<Int> = if rng.chance(0.2) { [rng.below(advance)] } else { [] }
  above = random_pixel(edit rng, -1, advance, -3, -1)
  below = random_pixel(edit rng, -1, advance, 4, 6)
  PlainLetter { ink, advance, hangs: rng.chance(0.8), opening, anchors: [above, below] }
}

fn random_mark(edit rng: Rng) -> PlainMark {
  radius = if rng.chance(0.1) { 12 } else { pick(edit rng, 0, 4) }
  forms = List.filled_by(pick(edit rng, 1, 3), form => {
    half = radius / (form + 1)
    List.filled_by(pick(edit rng, 1, 4), _ => random_pixel(edit rng, -half, half, -1, 1))
  })

  offers: Pixel? = if rng.chance(0.3) { random_pixel(edit rng, -2, 2, -4, 4) } else { none }
  limit = rng.below(3)
  PlainMark {
    forms,
    anchor: rng.below(2),
    offers,
    is_detached: rng.chance(0.3),
    least_nudge: random_pixel(edit rng, -limit, 0, -limit, 0),
    greatest_nudge: random_pixel(edit rng, 0, limit, 0, limit),
  }
}

// Returns a font with a piece for each of a sample's parts, and the sample's clusters in it.
pub fn real_clusters(sample: Sample) -> (Font, List<List<PieceId>>) {
  var font = Font.new(Style {
    headline_thickness: u8(sample.thickness),
    cluster_gap: u8(sample.gap),
    clearance: u8(sample.clearance),
  })

  var clusters = List<List<PieceId>>()
  for stack in sample.stacks {
    if stack.starts_cluster or clusters.is_empty() { clusters.push([]) }
    edit cluster = clusters[clusters.size - 1]
    cluster.push(font.add_letter(real_letter(stack.letter)))
    for mark in stack.marks { cluster.push(font.add_mark(real_mark(mark))) }
  }

  (font, clusters)
}

fn real_letter(letter: PlainLetter) -> Letter {
  var headline = Headline.full
  if letter.opening.first() is some(from) {
    headline = :open(u16(from), u16(from + letter.opening.size))
  }

  if not letter.hangs { headline = :absent }

  anchors = List.filled_by(2, number => real_anchor(number, letter.anchors[number]))
  Letter { bitmap: real_bitmap(letter.ink), advance: u16(letter.advance), headline, anchors }
}

fn real_mark(mark: PlainMark) -> Mark {
  Mark {
    bitmap: real_bitmap(mark.forms[0]),
    attaches_to: "{mark.anchor}",
    variants: mark.forms[1..].map(real_bitmap),
    is_detached: mark.is_detached,
    nudge: Nudge {
      left: u8(-mark.least_nudge.x),
      right: u8(mark.greatest_nudge.x),
      up: u8(-mark.least_nudge.y),
      down: u8(mark.greatest_nudge.y),
    },
    anchors: if mark.offers is some(at) { [real_anchor(mark.anchor, at)] } else { [] },
  }
}

fn real_anchor(number: Int, at: Pixel) -> Anchor {
  Anchor { name: "{number}", x: i16(at.x), y: i16(at.y) }
}

fn real_bitmap(ink: List<Pixel>) -> Bitmap {
  var rows = List.filled(11, List.filled(25, u8('.')))
  for pixel in ink { rows[pixel.y + 3][pixel.x + 12] = '#' }
  art(rows.map(row => row.utf8_lossy()).join(" "), 12, 3)
}
