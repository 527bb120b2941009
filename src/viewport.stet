// Which part of the sheet is on the screen. A step is one row down, or two columns across, since a
// terminal's cells are about twice as tall as they're wide.
import ./geometry { Point, Rect, Span, inch, millimeter }
import ./units { Units }

const zoom_levels = 10
type Zoom = Int where 0 <= it < zoom_levels

const inch_steps = [1, 3, 6, 12, 18, 24, 36, 48, 120, 2400]
const millimeter_steps = [25, 50, 100, 250, 400, 500, 1000, 2000, 5000, 50_000]

// `size` is in columns and rows.
pub data Viewport {
  middle: Point = Point { x: 0, y: 0 },
  zoom: Zoom = 3,
  size: Point = Point { x: 1, y: 1 },
}

pub fn Viewport.step(self, shown_in: Units) -> Int {
  match shown_in {
    :imperial => inch_steps[@zoom] * inch
    :metric => millimeter_steps[@zoom] * millimeter
  }
}

// The column and row that show a point.
pub fn Viewport.cell(self, point: Point, shown_in: Units) -> Point {
  step = @step(shown_in)
  Point {
    x: @size.x / 2 + nearest(2 * point.x, step) - nearest(2 * @middle.x, step),
    y: @size.y / 2 + nearest(point.y, step) - nearest(@middle.y, step),
  }
}

pub fn Viewport.cells(self, rect: Rect, shown_in: Units) -> Rect {
  first = @cell(Point { x: rect.x.low, y: rect.y.low }, shown_in)
  last = @cell(Point { x: rect.x.high, y: rect.y.high }, shown_in)
  Rect { x: Span { low: first.x, high: last.x }, y: Span { low: first.y, high: last.y } }
}

fn nearest(at: Int, step: Int) -> Int { (at + step / 2).floor_div(step) }

// At either end of the range, this does nothing.
pub fn Viewport.zoom_by(edit self, levels: Int) { @zoom = Zoom.of(@zoom + levels) else return }

// Zooms in as far as it can while showing all of `bounds`.
pub fn Viewport.fit(edit self, bounds: Rect, shown_in: Units) {
  @middle = bounds.middle()
  for level in 0..zoom_levels {
    @zoom = level
    shown = @cells(bounds, shown_in)
    if shown.x.length() + 4 < @size.x and shown.y.length() + 2 < @size.y { return }
  }
}

// Scrolls just enough to keep a point a step away from the edges.
pub fn Viewport.follow(edit self, point: Point, shown_in: Units) {
  cell = @cell(point, shown_in)
  @middle.x += overshoot(cell.x, @size.x, 2) * @step(shown_in) / 2
  @middle.y += overshoot(cell.y, @size.y, 1) * @step(shown_in)
}

fn overshoot(at: Int, size: Int, margin: Int) -> Int {
  if size <= 2 * margin { at - size / 2 } else { at - at.clamp(margin, size - 1 - margin) }
}

test "a followed point is on the screen" (
  x: i32,
  y: i32,
  zoom: Zoom,
  columns: u8,
  rows: u8,
  shown_in: Units,
) {
  var viewport = Viewport { zoom, size: Point { x: Int(columns) + 1, y: Int(rows) + 1 } }
  viewport.follow(Point { x, y }, shown_in)
  cell = viewport.cell(Point { x, y }, shown_in)
  expect 0 <= cell.x <= columns and 0 <= cell.y <= rows
}
