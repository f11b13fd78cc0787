// Drawing a label on its bar.

import stackedmarks { Collision, Field, Highlight, Ink, Label, Rect, Screen }
import ../support/helpers { bits_of, shown }
import ../support/tiny { tiny_face, wrapped }

const usual = Highlight { rise: 2, margin: 1 }

const reversed_t = """
  #########
  #########
  ##.....##
  ####.####
  ####.####
  #########
  """

fn centered_t() -> Label { wrapped("T", 7, alignment: :center) }

// Draws a label on a blank screen that's just the size of its bar.
fn highlighted(label: Label, highlight: Highlight) -> Text {
  bar = label.bar(highlight) else return ""
  screen = Screen.new(u16(bar.width()), u16(bar.height()))
  var pixels = List.filled(screen.byte_count(), u8(0))
  label.draw_highlighted(screen, edit pixels, -bar.left, -bar.top, highlight)
  shown(screen, pixels)
}

test "a label shows as background on a bar of ink" {
  screen = Screen.new(9, 6)
  var pixels = [u8(0); 12]
  centered_t().draw_highlighted(screen, edit pixels, 1, 2, usual)
  expect shown(screen, pixels) == reversed_t
}

test "a highlight looks the same with either ink and over anything, and changes no other bit" {
  screen = Screen { width: 20, height: 8, stride: 4, ink: each(Ink.all) }
  var pixels = List.filled(32, each<u8>(0x00, 0xff, 0x5a))
  var expected = bits_of(screen, pixels)
  for y, row in reversed_t.lines() {
    expected[1 + y] = "{expected[1 + y][..7]}{row}{expected[1 + y][16..]}"
  }

  for _ in 0..2 {
    centered_t().draw_highlighted(screen, edit pixels, 8, 3, usual)
    expect bits_of(screen, pixels) == expected
  }
}

test "a bar that's a pixel over any edge is refused, though a plain draw fits" {
  (width, height, x, y) = each((8, 6, 1, 2), (9, 5, 1, 2), (9, 6, 0, 2), (9, 6, 1, 1))
  screen = Screen.new(u16(width), u16(height))
  var pixels = [u8(0x5a); 12]
  expect centered_t().draw_highlighted(screen, edit pixels, x, y, usual) fails :bar_does_not_fit(
    Rect { left: -1, top: -2, right: 8, bottom: 4 }
  )
  expect pixels == [0x5a; 12]
  centered_t().draw(screen, edit pixels, x, y)
}

test "the bar is filled between rows, and ink may touch its edge" {
  expect highlighted(wrapped("T+down _ T+up _ T", 5), usual).lines() == [
    "#######", "#######", "#.....#", "###.###", "###.###", "###.###", "###.###", "#######",
    "###.###", "###.###", "#.....#", "###.###", "###.###", "#######", "#######", "#######",
    "#.....#", "###.###", "###.###", "#######",
  ]

  expect highlighted(wrapped("T+up+down", 5, pitch: 7), Highlight { rise: 2, margin: 0 }).lines()
    == ["##.##", "##.##", ".....", "##.##", "##.##", "##.##", "##.##"]
}

test "a collision is refused unless it's allowed, and then marks that overlap both show" {
  label = wrapped("T+up+up", 5, pitch: 9)
  (screen, highlight) = (Screen.new(7, 9), Highlight { rise: 3, margin: 1 })
  var pixels = [u8(0); 9]
  expect label.draw_highlighted(screen, edit pixels, 1, 3, highlight) fails :collision(Collision {
    first: 1,
    second: 2,
  })

  expect pixels == [0; 9]

  label.draw_highlighted_despite_collisions(screen, edit pixels, 1, 3, highlight)
  expect shown(screen, pixels) == highlighted(wrapped("T+up", 5, pitch: 9), highlight)
}

test "a label with no rows draws nothing, anywhere and whatever the rise" {
  var refused = wrapped("T", 5)
  parts = tiny_face().spell("T")
  expect refused.lay_out(parts, Field { width: 4, pitch: 6 }) fails :word_too_wide(0, 5)

  (screen, highlight) = (Screen.new(7, 6), Highlight { rise: each<u8>(2, 255), margin: 1 })
  var pixels = [u8(0x5a); 6]
  for label in [wrapped("_ _", 5), refused] {
    label.draw_highlighted(screen, edit pixels, each(1, Int.max_value()), 2, highlight)
    expect label.draw_highlighted(screen, edit pixels[..5], 1, 2, highlight) fails :too_few_bytes(6)
    expect pixels == [0x5a; 6]
  }
}

test "a row with no ink still gets its bar, which has to fit" {
  label = wrapped("ghost", 5, pitch: 3)
  expect highlighted(label, usual).lines() == ["#######", "#######", "#######"]

  off = each(0, 3, Int.min_value(), Int.max_value())
  var pixels = [u8(0); 3]
  expect label.draw_highlighted(
    Screen.new(7, 3),
    edit pixels,
    off,
    2,
    usual,
  ) fails :bar_does_not_fit(_)
  expect label.draw_highlighted(
    Screen.new(7, 3),
    edit pixels,
    1,
    off,
    usual,
  ) fails :bar_does_not_fit(_)
}

test "ink that's above or below the bar would be lost, so it's refused" {
  // The last has a tail in its first row, which hangs below the second row.
  (spelling, pitch, rise) =
    each(("T+up", 9, 1), ("T+up", 9, 0), ("T+down", 6, 2), ("T", 4, 2), ("T+tail _ danda", 4, 0))
  label = wrapped(spelling, 5, pitch, :right)
  (screen, highlight) = (Screen.new(16, 32), Highlight { rise: u8(rise), margin: 1 })
  var pixels = [u8(0x5a); 64]
  expect label.draw_highlighted(screen, edit pixels, 4, 4, highlight) fails :ink_outside_bar(ink)
    and ink == label.bounds
  expect label.draw_highlighted_despite_collisions(
    screen,
    edit pixels,
    4,
    4,
    highlight,
  ) fails :ink_outside_bar(_)
  expect pixels == [0x5a; 64]
}

test "a plain draw's refusals come first, and then the highlight's, in order" {
  (label, wide) = (wrapped("T+up", 5), wrapped("T+up", Int.max_value()))
  (screen, steep, low) =
    (Screen.new(8, 8), Highlight { rise: 6, margin: 1 }, Highlight { rise: 1, margin: 1 })
  var pixels = [u8(0x5a); 8]
  expect wrapped("T+up+up", 5)
    .draw_highlighted(screen, edit pixels[..7], 9, 2, steep) fails :collision(_)
  expect wide.draw_highlighted(screen, edit pixels[..7], 9, 2, steep) fails :too_few_bytes(8)
  expect wide.draw_highlighted(screen, edit pixels, 9, 2, steep) fails :does_not_fit(ink)
    and ink == wide.bounds
  expect wide.draw_highlighted(screen, edit pixels, 0, 2, steep) fails :rise_too_large(6)
  expect wide.draw_highlighted(screen, edit pixels, 0, 2, low) fails :bar_too_large
  expect label.draw_highlighted(screen, edit pixels, 0, 2, low) fails :bar_does_not_fit(_)
  expect label.draw_highlighted(screen, edit pixels, 1, 2, low) fails :ink_outside_bar(_)
  expect pixels == [0x5a; 8]
}

test "a bar of any width is filled at every shift, down to the screen's last byte" {
  (x, ink) = (each(0..8), each(Ink.all))
  for width in 1..=200 {
    screen = Screen.new(u16(x + width), 2, ink)
    var pixels = List.filled(screen.byte_count(), if ink == :ones { u8(0) } else { u8(0xff) })
    label = wrapped("ghost", width, pitch: 2)
    label.draw_highlighted(screen, edit pixels, x, 0, Highlight { rise: 0, margin: 0 })
    row = (".".repeat(x) + "#".repeat(width)).pad_end(8 * Int(screen.stride), '.')
    expect bits_of(screen, pixels) == [row, row]
  }
}

test "a plain draw doesn't clear an earlier bar" {
  (label, screen) = (wrapped("T", 8, pitch: 4), Screen.new(8, 4))
  var pixels = [u8(0); 4]
  label.draw_highlighted(screen, edit pixels, 0, 0, Highlight { rise: 0, margin: 0 })
  label.draw(screen, edit pixels, 0, 0)
  expect pixels == [0xff; 4]
}
