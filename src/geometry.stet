// Points, spans and rectangles on the plan. x grows eastward and y southward.
//
// Lengths are whole quarters of a micrometer. Those hold millimeters and sixteenths of an inch
// exactly, and their halves too, which a wall's faces need. Areas are whole squares of that size.

pub const micrometer = 4
pub const millimeter = 1000 * micrometer
pub const meter = 1000 * millimeter
pub const inch = 25_400 * micrometer
pub const foot = 12 * inch

// How far the sheet reaches from its middle.
pub const reach = 500 * meter

pub type Coordinate = Int where -reach <= it <= reach
pub type Length = Int where 1 <= it <= 2 * reach
pub type Area = i128

pub type Axis = east_west | north_south

pub fn Axis.other(self) -> Axis {
  if self is :east_west { :north_south } else { :east_west }
}

pub data Point { x: Int, y: Int }

// Makes a point from its coordinates along an axis and across it.
pub fn Point.on(axis: Axis, along: Int, across: Int) -> Point {
  if axis is :east_west { Point { x: along, y: across } } else { Point { x: across, y: along } }
}

pub fn Point.along(self, axis: Axis) -> Int {
  if axis is :east_west { @x } else { @y }
}

pub fn Point.across(self, axis: Axis) -> Int {
  if axis is :east_west { @y } else { @x }
}

// A stretch of one axis, including both of its ends.
pub data Span { low: Int, high: Int }

pub fn Span.between(a: Int, b: Int) -> Span { Span { low: min(a, b), high: max(a, b) } }

pub fn Span.around(middle: Int, length: Int) -> Span {
  low = middle - length / 2
  Span { low, high: low + length }
}

// The west or north end of a span, or its east or south one.
pub type End = low | high

pub fn End.other(self) -> End {
  if self is :low { :high } else { :low }
}

pub fn Span.at(self, end: End) -> Int {
  if end is :low { @low } else { @high }
}

pub fn Span.length(self) -> Int { @high - @low }
pub fn Span.middle(self) -> Int { @low + @length() / 2 }
pub fn Span.has(self, at: Int) -> Bool { @low <= at <= @high }
pub fn Span.covers(self, other: Span) -> Bool { @low <= other.low and other.high <= @high }
pub fn Span.touches(self, other: Span) -> Bool { @low <= other.high and other.low <= @high }
pub fn Span.overlaps(self, other: Span) -> Bool { @low < other.high and other.low < @high }
pub fn Span.is_on_sheet(self) -> Bool { -reach <= @low and @high <= reach }

// Returns what both cover, which has no length if they don't overlap.
pub fn Span.shared(self, other: Span) -> Span {
  low = max(@low, other.low)
  Span { low, high: max(min(@high, other.high), low) }
}

// Returns the smallest span that covers both.
pub fn Span.hull(self, other: Span) -> Span {
  Span { low: min(@low, other.low), high: max(@high, other.high) }
}

pub data Rect { x: Span, y: Span }

pub fn Rect.on(axis: Axis, along: Span, across: Span) -> Rect {
  if axis is :east_west { Rect { x: along, y: across } } else { Rect { x: across, y: along } }
}

pub fn Rect.around(middle: Point, size: Point) -> Rect {
  Rect { x: Span.around(middle.x, size.x), y: Span.around(middle.y, size.y) }
}

pub fn Rect.along(self, axis: Axis) -> Span {
  if axis is :east_west { @x } else { @y }
}

pub fn Rect.across(self, axis: Axis) -> Span {
  if axis is :east_west { @y } else { @x }
}

pub fn Rect.area(self) -> Area { Area(@x.length()) * @y.length() }
pub fn Rect.middle(self) -> Point { Point { x: @x.middle(), y: @y.middle() } }
pub fn Rect.has(self, point: Point) -> Bool { @x.has(point.x) and @y.has(point.y) }
pub fn Rect.touches(self, other: Rect) -> Bool { @x.touches(other.x) and @y.touches(other.y) }
pub fn Rect.overlaps(self, other: Rect) -> Bool { @x.overlaps(other.x) and @y.overlaps(other.y) }
pub fn Rect.hull(self, other: Rect) -> Rect { Rect { x: @x.hull(other.x), y: @y.hull(other.y) } }

// Like `has`, but the south and east edges are left out.
pub fn Rect.holds(self, point: Point) -> Bool {
  @x.low <= point.x < @x.high and @y.low <= point.y < @y.high
}

pub fn Rect.grown(self, by: Int) -> Rect {
  Rect {
    x: Span { low: @x.low - by, high: @x.high + by },
    y: Span { low: @y.low - by, high: @y.high + by },
  }
}

// Keeps the northwest corner where it is.
pub fn Rect.resized(self, width: Int, depth: Int) -> Rect {
  Rect {
    x: Span { low: @x.low, high: @x.low + width },
    y: Span { low: @y.low, high: @y.low + depth },
  }
}

pub fn Rect.shared(self, other: Rect) -> Rect {
  Rect { x: @x.shared(other.x), y: @y.shared(other.y) }
}

// The area that's in both `first` and `second`, and not in `skipped`. The rectangles within each of
// the three don't overlap.
pub fn common_area(first: [Rect], second: [Rect], skipped: [Rect]) -> Area {
  first.sum(one => second.sum(other => one.shared(other).area_without(skipped)))
}

// The rectangles in `skipped` don't overlap.
pub fn Rect.area_without(self, skipped: [Rect]) -> Area {
  @area() - skipped.sum(rect => @shared(rect).area())
}

// Cuts this down to the largest side of each obstacle in turn. One that would leave nothing is
// passed over.
pub fn Rect.clear_of(self, obstacles: [Rect]) -> Rect {
  var clear = self
  for obstacle in obstacles {
    if not clear.overlaps(obstacle) { continue }
    var sides = List<Rect>()
    for axis in Axis.all {
      (whole, gap) = (clear.along(axis), obstacle.along(axis))
      for side in [
        Span { low: whole.low, high: gap.low },
        Span { low: gap.high, high: whole.high },
      ] {
        if side.length() > 0 { sides.push(Rect.on(axis, side, clear.across(axis))) }
      }
    }

    clear = sides.max_by(side => side.area()) else continue
  }

  clear
}

test "spans that meet at an end touch, but don't overlap" {
  left = Span.between(5, 0)
  right = Span.between(5, 9)
  expect left.touches(right) and not left.overlaps(right) and left.shared(right).length() == 0
  expect left.hull(right) == Span { low: 0, high: 9 }
}

expect Span.around(10, 5) == Span { low: 8, high: 13 }
