// Checks how random labels are wrapped and drawn, against the plain version.

import stackedmarks { Label, Placement, Row, Screen }
import ../support/helpers { collisions, label_collisions }
import ../support/tiny { rows_of }
import ./ink { bounds_of, moved, paint }
import ./label_samples { random_label_and_fields }
import ./plain { Pixel, Sample }
import ./plain_labels { PlainRow }
import ./samples { random_sample, samples_of_each_kind }

data Tally { refused: Int = 0, dropped: Int = 0, at_pitch: Int = 0 }

fn expect_parts(label: Label, rows: [PlainRow]) {
  for part in 0..label.size {
    number = rows.find_where(row => row.parts.first <= part < row.parts.end)
    expect label.row_of(part) == number
    var expected = Placement { letter: part, bounds: none, collides: false }
    if number is some(found) {
      row = rows[found]
      expected = row.line.placement(part - row.parts.first)
      expected.letter += row.parts.first
      expected.bounds = expected.bounds.map(bounds => bounds.moved(row.x, row.y))
    }

    expect label.placement(part) == expected
  }

  pairs = rows.flat_map(row => {
    collisions(row.line).map(((a, b)) => (row.parts.first + a, row.parts.first + b))
  })

  expect label_collisions(label) == pairs
  expect if label.collision is some(pair) {
    pairs.has((pair.first, pair.second))
  } else {
    pairs.is_empty()
  }
}

fn expect_picture(label: Label, ink: [Pixel]) {
  expect label.bounds == bounds_of(ink)
  bounds = label.bounds else return
  screen = Screen.new(u16(bounds.width()), u16(bounds.height()))
  var drawn = List.filled(screen.byte_count(), u8(0))
  var expected = copy drawn
  label.draw_despite_collisions(screen, edit drawn, -bounds.left, -bounds.top)
  paint(screen, edit expected, moved(ink, -bounds.left, -bounds.top))
  expect drawn == expected
}

// One label is used for several fields, so this also shows that nothing is left over.
fn check(sample: Sample, seed: Int, edit tally: Tally) {
  (plain_label, fields) = random_label_and_fields(sample, seed)
  parts = plain_label.parts(0, plain_label.clusters.size)
  var label = Label.new(plain_label.font, parts.size)
  for field in fields {
    rows = plain_label.rows(field) catch refusal {
      :word_too_wide(part, width) = refusal else panic("the plain version refuses nothing else")
      expect label.lay_out(parts, field) fails :word_too_wide(at, found)
        and (at, found) == (part, width)
      expect label.size == 0 and label.row_count == 0
      expect label.bounds is none and label.collision is none
      tally.refused += 1
      continue
    }

    label.lay_out(parts, field)
    expect label.size == parts.size
    expect rows_of(label) == rows.map(row => {
      Row { first: row.parts.first, end: row.parts.end, y: row.y, bounds: bounds_of(row.ink) }
    })

    expect_parts(label, rows)
    expect_picture(label, rows.flat_map(row => row.ink))
    for number in 1..rows.size {
      if rows[number].y - rows[number - 1].y > field.pitch {
        tally.dropped += 1
      } else {
        tally.at_pitch += 1
      }
    }
  }
}

test "a random label is wrapped as the plain version wraps it" (seed: Int) {
  set_time_limit(120s)
  var tally = Tally {}
  for sample in samples_of_each_kind(seed) { check(sample, seed, edit tally) }
}

test "a thousand fixed labels are wrapped as in the plain version, with plenty of each outcome" {
  set_time_limit(120s)
  var tally = Tally {}
  for seed in 0..1000 { check(random_sample(seed), seed, edit tally) }
  expect tally.refused > 300 and tally.dropped > 300 and tally.at_pitch > 300
}
