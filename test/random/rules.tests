// Checks the rules in README.md and NOTES.md on random lines, against the plain version.

import stackedmarks { Ink, Line, Screen }
import ../support/helpers { collisions, laid_out }
import ./ink { bounds_of, moved, paint }
import ./plain { Pixel, PlainPart, Sample }
import ./samples { bridging_sample, extreme_sample, random_sample, real_clusters, sliding_sample }

// Returns the option that each part took. It has to be one that the plain version allows.
fn chosen_options(line: Line, parts: [PlainPart]) -> List<Int> {
  expect line.size == parts.size
  List.filled_by(parts.size, part => {
    placement = line.placement(part)
    form = if placement.variant is some(variant) { variant + 1 } else { 0 }
    nudge = Pixel { x: placement.nudge.x, y: placement.nudge.y }
    parts[part].options.find_where(option => option.form == form and option.nudge == nudge)
      else panic("part {part} was moved off its letter, or beyond its limits")
  })
}

// The screen is exactly as large as the bounds, so this also shows that nothing is clipped.
fn expect_ink(line: Line, parts: [PlainPart], chosen: [Int]) {
  var ink = List<Pixel>()
  for index, part in parts {
    own_ink = part.options[chosen[index]].ink
    expect line.placement(index).letter == part.letter
    expect line.placement(index).bounds == bounds_of(own_ink)
    ink.extend(own_ink)
  }

  expect line.bounds == bounds_of(ink)
  bounds = line.bounds else return
  size = Screen.new(u16(bounds.width()), u16(bounds.height()))
  for kind in Ink.all {
    screen = Screen { ..size, ink: kind }

    // The background is blank, full and speckled in turn, and nothing but the ink may change it.
    for background in [u8(0), 0xff, 0x69] {
      var drawn = List.filled(screen.byte_count(), background)
      var expected = copy drawn
      line.draw_despite_collisions(screen, edit drawn, -bounds.left, -bounds.top)
      paint(screen, edit expected, moved(ink, -bounds.left, -bounds.top))
      expect drawn == expected
    }
  }
}

fn expect_reports(line: Line, sample: Sample, parts: [PlainPart], chosen: [Int]) {
  var pairs = List<(Int, Int)>()
  for part, option in chosen {
    blockers = sample.blockers(parts, chosen, part, option)
    expect line.placement(part).collides == not blockers.is_empty()
    for other in blockers {
      if part < other { pairs.push((part, other)) }
    }
  }

  expect collisions(line) == pairs
  expect if line.collision is some(pair) {
    pairs.has((pair.first, pair.second))
  } else {
    pairs.is_empty()
  }
}

// No mark is in a letter's opening or right across it, unless the caller is told that it collides.
fn expect_open_openings(line: Line, sample: Sample, parts: [PlainPart], chosen: [Int]) {
  openings = parts.map(part => part.opening).filter(columns => not columns.is_empty())
  for index, part in parts {
    if not part.is_mark or line.placement(index).collides { continue }
    ink = part.options[chosen[index]].ink
    for columns in openings {
      for y in -1..=sample.thickness {
        blank = columns.count(x => not ink.has(Pixel { x, y }))
        expect if 0 <= y < sample.thickness { blank == columns.size } else { blank > 0 }
      }
    }
  }
}

fn expect_best_choices(line: Line, sample: Sample, parts: [PlainPart], chosen: [Int]) {
  defaults = List.filled(parts.size, 0)
  for index, part in parts {
    // The default is kept if it was clear before anything moved, and if it's clear now.
    if sample.blockers(parts, defaults, index, 0).is_empty() { expect chosen[index] == 0 }
    first_clear = List
      .filled_by(part.options.size, option => option)
      .find_where(option => sample.blockers(parts, chosen, index, option).is_empty())
    expect chosen[index] == (first_clear else 0)
    expect line.placement(index).collides == (first_clear is none)
  }
}

// No mark is left colliding if it and one other could both have been made clear. The other only has
// the right to stay where it is if it's clear in its default place.
fn expect_no_pair_could_move(line: Line, sample: Sample, parts: [PlainPart], chosen: [Int]) {
  stuck = List.filled_by(parts.size, part => part).filter(part => line.placement(part).collides)
  for a in stuck {
    for option in 0..parts[a].options.size {
      [b] = sample.blockers(parts, chosen, a, option)[..] else continue
      if chosen[b] == 0 and not stuck.has(b) { continue }
      var moved = chosen.list()
      moved[a] = option
      for way_out in 0..parts[b].options.size {
        expect not sample.blockers(parts, moved, b, way_out).is_empty()
      }
    }
  }
}

fn check(sample: Sample) -> Line {
  parts = sample.parts()
  (font, clusters) = real_clusters(sample)
  line = laid_out(font, clusters)
  chosen = chosen_options(line, parts)
  expect_ink(line, parts, chosen)
  expect_reports(line, sample, parts, chosen)
  expect_open_openings(line, sample, parts, chosen)
  expect_best_choices(line, sample, parts, chosen)
  expect_no_pair_could_move(line, sample, parts, chosen)
  line
}

test "a random line keeps every rule" (seed: Int) {
  _ = check(random_sample(seed))
  _ = check(sliding_sample(seed))
  _ = check(bridging_sample(seed))
}

test "a random line in a font with extreme settings keeps every rule" (seed: Int) {
  set_time_limit(120s)
  _ = check(extreme_sample(seed))
}

test "a thousand fixed lines keep every rule, with plenty of each outcome" {
  set_time_limit(120s)
  var narrowed = 0, nudged = 0, colliding = 0, clear_lines = 0
  for seed in 0..1000 {
    line = check(random_sample(seed))
    clear_lines += Int(line.size > 4 and line.collision is none)
    for part in 0..line.size {
      placement = line.placement(part)
      narrowed += Int(placement.variant is not none)
      nudged += Int(placement.nudge.x != 0 or placement.nudge.y != 0)
      colliding += Int(placement.collides)
    }
  }

  expect narrowed > 100 and nudged > 100 and colliding > 100 and clear_lines > 100
}

test "lines whose marks slide toward each other keep every rule" {
  set_time_limit(120s)
  for seed in 0..4000 { _ = check(sliding_sample(seed)) }
}

test "lines whose marks lie along the headline, near its openings, keep every rule" {
  set_time_limit(120s)
  for seed in 0..2000 { _ = check(bridging_sample(seed)) }
}
