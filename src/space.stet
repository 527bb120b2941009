// Finds clear space on a picture, for labels that mustn't be made smaller. It's all in pixels.
import ./geometry { Axis, Point, Rect, Span }

const square = 4
const stride = 24

// `taken` is the squares that have anything in them.
pub type Space { taken: Set<(Int, Int)> }

pub fn Space.new() -> Space { Space { taken: Set() } }

fn squares(span: Span) -> Span {
  Span { low: span.low.floor_div(square), high: span.high.floor_div(square) }
}

pub fn Space.reserve(edit self, box: Rect) {
  (columns, rows) = (squares(box.x), squares(box.y))
  for row in rows.low..=rows.high {
    for column in columns.low..=columns.high { @taken.add((column, row)) }
  }
}

// A picture can grow to the east and south, but not to the west or north.
pub fn Space.is_clear(self, box: Rect) -> Bool {
  if box.x.low < 0 or box.y.low < 0 { return false }
  (columns, rows) = (squares(box.x), squares(box.y))
  for row in rows.low..=rows.high {
    for column in columns.low..=columns.high {
      if @taken.has((column, row)) { return false }
    }
  }

  true
}

// Looks for a clear box in wider and wider rings around `near`. In each ring, it starts with the
// two sides of a wall that runs along `axis`.
pub fn Space.find(self, size: Point, near: Point, axis: Axis) -> Rect {
  var ring = 1
  loop {
    for step in 0..=2 * ring {
      (along, across) = (min(step, ring) * stride, min(2 * ring - step, ring) * stride)
      for (ahead, aside) in [
        (along, across),
        (along, -across),
        (-along, across),
        (-along, -across),
      ] {
        box = Rect.around(Point.on(axis, near.along(axis) + ahead, near.across(axis) + aside), size)
        if @is_clear(box) { return box }
      }
    }

    ring += 1
  }
}

test "boxes that are found around one point are apart, and on the picture" {
  var space = Space(), found = List<Rect>()
  for width in 10..60 {
    box = space.find(Point { x: width, y: 18 }, Point { x: 30, y: 30 }, :east_west)
    expect box.x.low >= 0 and box.y.low >= 0 and not found.any(other => other.touches(box))
    space.reserve(box)
    found.push(box)
  }
}
