// Checks random labels' highlights against a plain version, which draws one pixel at a time.

import random { Rng }
import stackedmarks { DrawError, Field, Highlight, HighlightError, Label, Rect, Screen }
import ../support/helpers { message_of }
import ./ink { bounds_of, moved, paint }
import ./label_samples { random_label_and_fields }
import ./plain { Pixel, Sample }
import ./plain_labels { PlainRow }
import ./samples { random_sample, samples_of_each_kind }

data Tally { highlighted: Int = 0, uncovered: Int = 0 }

// Highlights the label over noise, at a random place on a screen that may be a little too small.
fn expect_highlight(
  label: Label,
  rows: [PlainRow],
  field: Field,
  edit rng: Rng,
  edit tally: Tally,
) {
  (rise, margin) = (rng.below(min(field.pitch, 6) + 1), rng.below(4))
  highlight = Highlight { rise: u8(rise), margin: u8(margin) }
  last = rows.last() else {
    expect label.bar(highlight) is none
    return
  }

  if rise >= field.pitch {
    expect label.bar(highlight) fails :rise_too_large(_)
    return
  }

  bar = Rect {
    left: -margin,
    top: -rise,
    right: field.width + margin,
    bottom: last.y + field.pitch - rise,
  }

  expect label.bar(highlight) == bar

  (x, y) = (margin - 1 + rng.below(12), rise - 1 + rng.below(12))
  (width, height) = (x + bar.right - 1 + rng.below(12), y + bar.bottom - 1 + rng.below(12))
  screen = Screen {
    width: u16(max(width, 0)),
    height: u16(max(height, 0)),
    stride: u16(width / 8 + 1 + rng.below(3)),
    ink: if rng.chance(0.5) { :ones } else { :zeros },
  }

  var drawn = List.filled_by(screen.byte_count() + rng.below(9), _ => u8(rng.below(256)))
  var expected = copy drawn, refusal: Text? = none
  (ink, filled) = (rows.flat_map(row => row.ink), pixels_of(bar))
  bounds = bounds_of(ink)
  if bounds is some(area) and moved(ink, x, y).any(pixel => is_off(screen, pixel)) {
    refusal = "{DrawError.does_not_fit(area)}"
  } else if moved(filled, x, y).any(pixel => is_off(screen, pixel)) {
    refusal = "{HighlightError.bar_does_not_fit(bar)}"
  } else if bounds is some(area) and ink.any(pixel => not bar.has(pixel.x, pixel.y)) {
    refusal = "{HighlightError.ink_outside_bar(area)}"
    tally.uncovered += 1
  } else {
    paint(screen, edit expected, moved(filled, x, y))
    paint(screen, edit expected, moved(ink, x, y), as_ink: false)
    tally.highlighted += 1
  }

  expect refusal == message_of(
    () => label.draw_highlighted_despite_collisions(screen, edit drawn, x, y, highlight)
  )
  expect drawn == expected
}

fn pixels_of(area: Rect) -> List<Pixel> {
  var pixels = List<Pixel>()
  for y in area.top..area.bottom {
    for x in area.left..area.right { pixels.push(Pixel { x, y }) }
  }

  pixels
}

fn is_off(screen: Screen, pixel: Pixel) -> Bool {
  not (0 <= pixel.x < screen.width and 0 <= pixel.y < screen.height)
}

// One label is used for several fields, so this also shows that a bar follows the latest.
fn check(sample: Sample, seed: Int, edit tally: Tally) {
  (plain_label, fields) = random_label_and_fields(sample, seed)
  parts = plain_label.parts(0, plain_label.clusters.size)
  var label = Label.new(plain_label.font, parts.size), rng = random.new(seed ^ 1)
  for field in fields {
    rows = plain_label.rows(field) catch _ {
      expect label.lay_out(parts, field) fails :word_too_wide(_, _)
      continue
    }

    label.lay_out(parts, field)
    expect_highlight(label, rows, field, edit rng, edit tally)
  }
}

test "a random label is highlighted as the plain version highlights it" (seed: Int) {
  set_time_limit(120s)
  var tally = Tally {}
  for sample in samples_of_each_kind(seed) { check(sample, seed, edit tally) }
}

test "a thousand fixed highlights match the plain version, with plenty of each outcome" {
  set_time_limit(120s)
  var tally = Tally {}
  for seed in 0..1000 { check(random_sample(seed), seed, edit tally) }
  expect tally.highlighted > 300 and tally.uncovered > 300
}
