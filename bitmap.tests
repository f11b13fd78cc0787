test "blank margins aren't part of a bitmap's bounds" {
  bitmap = Bitmap.from_art("..... ..#.. .##.. .....", Point { x: 2, y: 3 })
  expect bitmap.bounds == Rect { left: -1, top: -2, right: 1, bottom: 0 }
  expect bitmap.has_ink(0, -2) and bitmap.has_ink(-1, -1) and not bitmap.has_ink(-1, -2)
}

test "a drawing with no ink is blank" {
  expect Bitmap.from_art(each("", "...", ". .. .")) == Bitmap.blank()
}

test "a stray character is refused, and not taken for a blank" {
  expect Bitmap.from_art("##.\n#.o") fails :bad_character(2, 1)
}

test "a bitmap's limit is on the width of its ink, and not of its drawing" {
  widest = "#".repeat(max_width)
  expect Bitmap.from_art("........{widest}........").bounds.width() == 56
  expect Bitmap.from_art("{widest}#") fails :too_wide(57)
}

test "bytes are read highest bit first, without their padding" {
  bitmap = Bitmap.from_bytes([0b1000_0001, 0b0111_1111, 0b0100_0000, 0b1000_0000], 10)
  expect bitmap == Bitmap.from_art("#......#.# .#......#.")
  expect Bitmap.from_bytes([1, 2, 3], each(0, 10)) fails :partial_row
}

test "a glyph is read from the rows of a real BDF font" {
  // The letter A of GNU Unifont, whose ink starts in row 4.
  rows: [u8; 16] = [0, 0, 0, 0, 0x18, 0x24, 0x24, 0x42, 0x42, 0x7e, 0x42, 0x42, 0x42, 0x42, 0, 0]
  drawing =
    "...##... ..#..#.. ..#..#.. .#....#. .#....#. .######. .#....#. .#....#. .#....#. .#....#."
  expect Bitmap.from_bytes(rows, 8, Point { y: 4 }) == Bitmap.from_art(drawing)
}

test "the farthest origin is accepted" {
  bitmap = Bitmap.from_art("#", Point { x: -32768, y: 32767 })
  expect bitmap.has_ink(32768, -32767)
}

test "a bitmap has just the ink that it was given, with some on each edge" (
  rows: List<u8>,
  origin: Point,
) {
  bitmap = Bitmap.from_bytes(rows, 8, origin)
  var xs = List<Int>(), ys = List<Int>()
  for y in -1..=rows.size {
    for x in -1..=8 {
      is_ink = 0 <= x < 8 and 0 <= y < rows.size and (rows[y] <<% x) >= 128
      expect bitmap.has_ink(x - origin.x, y - origin.y) == is_ink
      if is_ink {
        xs.push(x - origin.x)
        ys.push(y - origin.y)
      }
    }
  }

  if xs.is_empty() {
    expect bitmap.bounds.is_empty()
  } else {
    expect xs.min() == bitmap.bounds.left and xs.max() == bitmap.bounds.right - 1
    expect ys.min() == bitmap.bounds.top and ys.max() == bitmap.bounds.bottom - 1
  }
}

test "shifted row masks find an overlap just when two pixels coincide" (
  a_rows: [u8; 6],
  b_rows: [u8; 6],
) {
  a = Bitmap.from_bytes(a_rows, 16)
  b = Bitmap.from_bytes(b_rows, 9, Point { x: 2, y: 1 })
  for y in -3..=5 {
    for x in -8..=19 {
      coincide = List
        .filled_by(48, at => (at % 16, at / 16))
        .any(((column, row)) => a.has_ink(column, row) and b.has_ink(column - x, row - y))
      expect overlap(a, b, x, y) == coincide
    }
  }
}

test "the two ends of the widest rows can overlap" {
  halo = spread(Bitmap.from_art("#".repeat(max_width)), 4)
  expect halo.bounds == Rect { left: -4, top: -4, right: 60, bottom: 5 }
  expect overlap(halo, halo, each(-63, 63), each(-8, 8))
  expect not overlap(halo, halo, each(-64, 64), 0)
}
