// The ink of one piece, kept as a 64-bit mask for each row.

import ./geometry { Point, Rect, nowhere }

// A row is one 64-bit word. The other 8 bits are for the clearance on both sides of a mark.
pub const max_width = 56

// `bounds` is measured from the piece's origin, and has ink on each of its four edges. The highest
// bit of a row is the pixel at `bounds.left`.
pub type Bitmap { pub readonly bounds: Rect, internal readonly rows: List<u64> }

pub type BitmapError = too_wide(Int) | bad_character(Int, Int) | partial_row

BitmapError is Shown {
  fn text(self) -> Text {
    match self {
      :too_wide(width) => "the ink is {width} pixels wide, and the limit is {max_width}"
      :bad_character(x, y) => "column {x} of row {y} is neither # nor ."
      :partial_row => "the bytes aren't a whole number of rows"
    }
  }
}

// Reads a drawing in which # is ink and . is blank. Its rows are separated by spaces or newlines.
// `origin` is the pixel of the drawing that's put on the pen, or on a mark's anchor.
pub fn Bitmap.from_art(art: Str, origin: Point = Point {}) -> Bitmap fails BitmapError {
  rows = art.words().list()
  var width = 0
  for y, row in rows {
    if row.bytes.find_where(c => c != '#' and c != '.') is some(x) { fail :bad_character(x, y) }
    width = max(width, row.size)
  }

  from_pixels(width, rows.size, origin, (x, y) => rows[y].get(x) == '#')
}

// Reads rows that are each padded to whole bytes, with the leftmost pixel in the highest bit, as in
// a BDF or a PBM file.
pub fn Bitmap.from_bytes(bytes: [u8], width: u16, origin: Point = Point {}) -> Bitmap
    fails BitmapError {
  if bytes.is_empty() { return Bitmap.blank() }
  stride = Int(width).ceil_div(8)
  if stride == 0 or bytes.size % stride != 0 { fail :partial_row }

  from_pixels(width, bytes.size / stride, origin, (x, y) => {
    (bytes[y * stride + x / 8] >> (7 - x % 8)) & 1 == 1
  })
}

// A bitmap with no ink, as for a space.
pub fn Bitmap.blank() -> Bitmap { Bitmap { bounds: nowhere, rows: [] } }

// Whether there's ink at a position that's measured from the origin.
pub fn Bitmap.has_ink(self, x: Int, y: Int) -> Bool {
  @bounds.has(x, y) and (@rows[y - @bounds.top] >> (63 - (x - @bounds.left))) & 1 == 1
}

// Whether two bitmaps share a pixel of ink, when b's origin is at x and y from a's.
internal fn overlap(a: Bitmap, b: Bitmap, x: Int, y: Int) -> Bool {
  moved = b.bounds.moved(x, y)
  if not a.bounds.meets(moved) { return false }

  // Whichever starts further right is shifted right, to line up with the other.
  a_shift = max(a.bounds.left - moved.left, 0)
  b_shift = max(moved.left - a.bounds.left, 0)
  for row in max(a.bounds.top, moved.top)..min(a.bounds.bottom, moved.bottom) {
    if (a.rows[row - a.bounds.top] >> a_shift) & (b.rows[row - moved.top] >> b_shift) != 0 {
      return true
    }
  }

  false
}

// Returns the ink and every pixel within `distance` of it, counting diagonal steps as one.
internal fn Bitmap.spread(self, distance: Int) -> Bitmap {
  traced(@bounds.grown(distance), (x, y) => {
    for near_y in y - distance..=y + distance {
      for near_x in x - distance..=x + distance {
        if @has_ink(near_x, near_y) { return true }
      }
    }

    false
  })
}

fn from_pixels(width: Int, height: Int, origin: Point, is_ink: fn(Int, Int) -> Bool) -> Bitmap {
  area =
    Rect { left: 0, top: 0, right: width, bottom: height }.moved(-Int(origin.x), -Int(origin.y))
  bounds = ink_bounds(area, (x, y) => is_ink(x + origin.x, y + origin.y))
  if bounds.width() > max_width { fail BitmapError.too_wide(bounds.width()) }

  traced(bounds, (x, y) => is_ink(x + origin.x, y + origin.y))
}

// Makes a bitmap of the ink in an area. Every bitmap with ink is made here, so all have tight
// bounds.
internal fn traced(area: Rect, is_ink: fn(Int, Int) -> Bool) -> Bitmap {
  require area.width() <= 64

  bounds = ink_bounds(area, is_ink)
  var rows = List.filled(bounds.height(), u64(0))
  for y in bounds.top..bounds.bottom {
    for x in bounds.left..bounds.right {
      if is_ink(x, y) { rows[y - bounds.top] |= u64(1) << (63 - (x - bounds.left)) }
    }
  }

  Bitmap { bounds, rows }
}

fn ink_bounds(area: Rect, is_ink: fn(Int, Int) -> Bool) -> Rect {
  var bounds = nowhere
  for y in area.top..area.bottom {
    for x in area.left..area.right {
      if is_ink(x, y) {
        bounds = bounds.union(Rect { left: x, top: y, right: x + 1, bottom: y + 1 })
      }
    }
  }

  bounds
}
