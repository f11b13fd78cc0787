// The ink of one piece, kept as a 64-bit mask for each row.

part proofs/bitmap

must only panic explicitly

import ./geometry { Point, Rect, nowhere }

// A row is one 64-bit word. The other 8 bits are for the clearance on both sides of a mark.
pub const max_width = 56

// No drawing that fits in memory has ink further than this from its origin.
internal const farthest = 1 << 57

// `bounds` is measured from the piece's origin. The highest bit of a row is the pixel at
// `bounds.left`.
pub type Mask { pub readonly bounds: Rect, internal readonly rows: List<u64> }
  claim @bounds.is_within(2 * farthest)
  claim 0 <= @bounds.right - @bounds.left <= 64 and @rows.size == @bounds.bottom - @bounds.top
  claim (@bounds.left == @bounds.right) == (@bounds.top == @bounds.bottom)
  claim every row in @rows { is_padded(row, @bounds.right - @bounds.left) }
  claim @rows.is_empty() or has_ink_on_each_edge(@bounds, @rows)

// A mask that still has room for a clearance around it. Callers can't make any other kind.
pub type Bitmap = Mask
  where it.bounds.right - it.bounds.left <= max_width
    and -farthest <= it.bounds.left
    and it.bounds.right <= farthest
    and -farthest <= it.bounds.top
    and it.bounds.bottom <= farthest

pub type BitmapError = too_wide(Int) | bad_character(Int, Int) | partial_row

BitmapError is Shown {
  fn text(self) -> Text {
    match self {
      :too_wide(width) => "the ink is {width} pixels wide, and the limit is {max_width}"
      :bad_character(x, y) => "column {x} of row {y} is neither # nor ."
      :partial_row => "the bytes aren't a whole number of rows"
    }
  }
}

// Reads a drawing in which # is ink and . is blank. Its rows are separated by spaces or newlines.
// `origin` is the pixel of the drawing that's put on the pen, or on a mark's anchor.
pub fn Bitmap.from_art(art: Str, origin: Point = Point {}) -> Bitmap fails BitmapError {
  claim never panics
  claim terminates

  rows = art.words().list()
  var width = 0
  for y, row in rows {
    if row.bytes.find_where(c => c != '#' and c != '.') is some(x) { fail :bad_character(x, y) }
    width = max(width, row.size)
  }

  from_pixels(width, rows.size, origin, (x, y) => 0 <= y < rows.size and rows[y].get(x) == '#')
}

// Reads rows that are each padded to whole bytes, with the leftmost pixel in the highest bit, as in
// a BDF or a PBM file.
pub fn Bitmap.from_bytes(bytes: [u8], width: u16, origin: Point = Point {}) -> Bitmap
    fails BitmapError {
  claim never panics
  claim terminates

  if bytes.is_empty() { return Bitmap.blank() }
  stride = Int(width).ceil_div(8)
  if stride == 0 or bytes.size % stride != 0 { fail :partial_row }

  height = bytes.size / stride
  from_pixels(width, height, origin, (x, y) => {
    0 <= x < width and 0 <= y < height and (bytes[y * stride + x / 8] >> (7 - x % 8)) & 1 == 1
  })
}

// A bitmap with no ink, as for a space.
pub fn Bitmap.blank() -> Bitmap { Mask { bounds: nowhere, rows: [] } }

// Whether there's ink at a position that's measured from the origin.
pub fn Mask.has_ink(self, x: Int, y: Int) -> Bool {
  claim result == @is_inked(x, y)
  claim never panics

  @bounds.has(x, y) and (@rows[y - @bounds.top] >> (63 - (x - @bounds.left))) & 1 == 1
}

// Whether two masks share a pixel of ink, when b's origin is at x and y from a's.
internal fn overlap(a: Mask, b: Mask, x: Int, y: Int) -> Bool {
  claim result == share_a_pixel(a, b, x, y)

  moved = b.bounds.moved(x, y)
  if not a.bounds.meets(moved) { return false }

  // Whichever starts further right is shifted right, to line up with the other.
  a_shift = max(a.bounds.left - moved.left, 0)
  b_shift = max(moved.left - a.bounds.left, 0)
  for row in max(a.bounds.top, moved.top)..min(a.bounds.bottom, moved.bottom) {
    invariant every above in a.bounds.top..row { not share_in_row(a, b, x, y, above) }

    proof shifted_rows_meet(a, b, x, y, row, a_shift, b_shift)
    if (a.rows[row - a.bounds.top] >> a_shift) & (b.rows[row - moved.top] >> b_shift) != 0 {
      return true
    }
  }

  false
}

// Whether a row has ink in every column from `left` up to `right`.
internal fn spans(ink: Mask, left: Int, right: Int, y: Int) -> Bool {
  claim result == ink.is_inked_across(left, right, y)

  for x in left..right {
    if not ink.has_ink(x, y) { return false }
  }

  true
}

// Returns the ink and every pixel within `distance` of it, counting diagonal steps as one.
internal fn spread(ink: Bitmap, distance: u8) -> Mask {
  require distance <= 4
  claim is_spread(result, ink, distance)
  claim never panics

  traced(ink.bounds.grown(distance), (x, y) => has_ink_near(ink, x, y, distance))
}

fn has_ink_near(ink: Mask, x: Int, y: Int, distance: u8) -> Bool {
  claim result == ink.is_inked_near(x, y, distance)
  claim never panics
  claim terminates

  if not ink.bounds.grown(distance).has(x, y) { return false }
  for near_y in y - distance..y + distance + 1 {
    for near_x in x - distance..x + distance + 1 {
      if ink.has_ink(near_x, near_y) { return true }
    }
  }

  false
}

// `is_ink` has to be safe for any position, with no ink outside the picture. It's only asked about
// those inside, but `stet add` can't prove that.
fn from_pixels(width: Size, height: Size, origin: Point, is_ink: fn(Int, Int) -> Bool) -> Bitmap {
  area =
    Rect { left: 0, top: 0, right: width, bottom: height }.moved(-Int(origin.x), -Int(origin.y))
  bounds = ink_bounds(area, (x, y) => is_ink(x + origin.x, y + origin.y))
  if bounds.width() > max_width { fail BitmapError.too_wide(bounds.width()) }

  traced(bounds, (x, y) => is_ink(x + origin.x, y + origin.y))
}

// Makes a mask of the ink in an area. Every mask with ink is made here.
internal fn traced(area: Rect, is_ink: fn(Int, Int) -> Bool) -> Mask {
  require area.width() <= 64
  proved require area.is_within(2 * farthest)
  claim result.bounds == nowhere or area.encloses(result.bounds)
  claim every y in area.top..area.bottom {
    every x in area.left..area.right { result.is_inked(x, y) == is_ink(x, y) }
  }

  bounds = ink_bounds(area, is_ink)
  var rows = List.filled(bounds.height(), u64(0))
  for y in bounds.top..bounds.bottom {
    invariant rows.size == bounds.bottom - bounds.top
    invariant every row in rows { is_padded(row, bounds.right - bounds.left) }
    invariant every above in bounds.top..y {
      every x in bounds.left..bounds.right { has_pixel(bounds, rows, x, above) == is_ink(x, above) }
    }

    rows[y - bounds.top] = traced_row(bounds.left, bounds.right, y, is_ink)
  }

  Mask { bounds, rows }
}

fn traced_row(left: Int, right: Int, y: Int, is_ink: fn(Int, Int) -> Bool) -> u64 {
  require 0 <= right - left <= 64
  claim is_padded(result, right - left)
  claim every x in left..right { has_column(result, x - left) == is_ink(x, y) }

  var row: u64 = 0
  for x in left..right {
    invariant is_padded(row, x - left)
    invariant every done in left..x { has_column(row, done - left) == is_ink(done, y) }

    proof setting_a_column(row, x - left)
    if is_ink(x, y) { row |= u64(1) << (63 - (x - left)) }
  }

  row
}

fn ink_bounds(area: Rect, is_ink: fn(Int, Int) -> Bool) -> Rect {
  claim result == nowhere or (not result.is_empty() and area.encloses(result))
  claim every y in area.top..area.bottom {
    every x in area.left..area.right {
      if is_ink(x, y) { result.has(x, y) }
    }
  }

  claim result == nowhere or touches_each_edge(result, is_ink)

  // An install has to find this proof by itself, and that's slow unless the edges' ink is named.
  spec var edges = EdgeInk {}
  var bounds = nowhere
  for y in area.top..area.bottom {
    invariant bounds == nowhere or (area.encloses(bounds) and touches_at(bounds, edges, is_ink))
    invariant has_all_ink(bounds, Rect { ..area, bottom: y }, is_ink)

    for x in area.left..area.right {
      invariant bounds == nowhere or (area.encloses(bounds) and touches_at(bounds, edges, is_ink))
      invariant has_all_ink(bounds, Rect { ..area, bottom: y }, is_ink)
      invariant every done in area.left..x {
        if is_ink(done, y) { bounds.has(done, y) }
      }

      if is_ink(x, y) {
        bounds = bounds.union(Rect { left: x, top: y, right: x + 1, bottom: y + 1 })
        spec edges = edges.with_pixel(bounds, x, y)
      }
    }
  }

  bounds
}

spec fn touches_each_edge(bounds: Rect, is_ink: fn(Int, Int) -> Bool) -> Bool {
  not bounds.is_empty()
    and (any x in bounds.left..bounds.right { is_ink(x, bounds.top) })
    and (any x in bounds.left..bounds.right { is_ink(x, bounds.bottom - 1) })
    and (any y in bounds.top..bounds.bottom { is_ink(bounds.left, y) })
    and (any y in bounds.top..bounds.bottom { is_ink(bounds.right - 1, y) })
}

// Whether a row has ink in a column, counting from its highest bit.
internal spec fn has_column(row: u64, column: Int) -> Bool {
  opaque
  0 <= column < 64 and (row >> (63 - column)) & 1 == 1
}

internal spec fn is_padded(row: u64, width: Int) -> Bool {
  every column in width..64 { not has_column(row, column) }
}

spec fn has_pixel(bounds: Rect, rows: [u64], x: Int, y: Int) -> Bool {
  bounds.left <= x < bounds.right
    and bounds.top <= y < bounds.bottom
    and y - bounds.top < rows.size
    and has_column(rows[y - bounds.top], x - bounds.left)
}

spec fn has_ink_on_each_edge(bounds: Rect, rows: [u64]) -> Bool {
  (any x in bounds.left..bounds.right { has_pixel(bounds, rows, x, bounds.top) })
    and (any x in bounds.left..bounds.right { has_pixel(bounds, rows, x, bounds.bottom - 1) })
    and (any y in bounds.top..bounds.bottom { has_pixel(bounds, rows, bounds.left, y) })
    and (any y in bounds.top..bounds.bottom { has_pixel(bounds, rows, bounds.right - 1, y) })
}

pub spec fn Mask.is_inked(self, x: Int, y: Int) -> Bool { has_pixel(@bounds, @rows, x, y) }

internal spec fn Mask.is_inked_across(self, left: Int, right: Int, y: Int) -> Bool {
  every x in left..right { @is_inked(x, y) }
}

internal spec fn Mask.is_inked_near(self, x: Int, y: Int, distance: Int) -> Bool {
  any near_y in y - distance..y + distance + 1 {
    any near_x in x - distance..x + distance + 1 { @is_inked(near_x, near_y) }
  }
}

internal spec fn is_spread(fence: Mask, ink: Mask, distance: Int) -> Bool {
  opaque
  every y: Int {
    every x: Int { fence.is_inked(x, y) == ink.is_inked_near(x, y, distance) }
  }
}

internal spec fn share_a_pixel(a: Mask, b: Mask, x: Int, y: Int) -> Bool {
  any row in a.bounds.top..a.bounds.bottom { share_in_row(a, b, x, y, row) }
}

spec fn share_in_row(a: Mask, b: Mask, x: Int, y: Int, row: Int) -> Bool {
  any column in a.bounds.left..a.bounds.right {
    a.is_inked(column, row) and b.is_inked(column - x, row - y)
  }
}
