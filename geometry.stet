// Positions and rectangles, in pixels. x grows to the right and y grows downward.

// A position in a piece.
pub data Point { x: i16 = 0, y: i16 = 0 }

// The right and bottom edges are just outside the rectangle.
pub data Rect { left: Int, top: Int, right: Int, bottom: Int }

pub fn Rect.width(self) -> Int { @right - @left }

pub fn Rect.height(self) -> Int { @bottom - @top }

pub fn Rect.is_empty(self) -> Bool { @right <= @left or @bottom <= @top }

pub fn Rect.has(self, x: Int, y: Int) -> Bool { @left <= x < @right and @top <= y < @bottom }

pub fn Rect.moved(self, x: Int, y: Int) -> Rect {
  Rect { left: @left + x, top: @top + y, right: @right + x, bottom: @bottom + y }
}

// Whether two rectangles that aren't empty share a pixel.
internal fn Rect.meets(self, other: Rect) -> Bool {
  (@left < other.right) & (other.left < @right) & (@top < other.bottom) & (other.top < @bottom)
}

internal fn Rect.grown(self, by: Int) -> Rect {
  Rect { left: @left - by, top: @top - by, right: @right + by, bottom: @bottom + by }
}

// Returns the smallest rectangle that has the pixels of both.
pub fn Rect.union(self, other: Rect) -> Rect {
  if other.is_empty() { return self }
  if @is_empty() { return other }

  Rect {
    left: min(@left, other.left),
    top: min(@top, other.top),
    right: max(@right, other.right),
    bottom: max(@bottom, other.bottom),
  }
}

internal const nowhere = Rect { left: 0, top: 0, right: 0, bottom: 0 }

internal spec fn Rect.encloses(self, inner: Rect) -> Bool {
  @left <= inner.left and inner.right <= @right and @top <= inner.top and inner.bottom <= @bottom
}

// Whether no edge is further than `limit` from the origin.
internal spec fn Rect.is_within(self, limit: Int) -> Bool {
  -limit <= @left <= limit
    and -limit <= @right <= limit
    and -limit <= @top <= limit
    and -limit <= @bottom <= limit
}
