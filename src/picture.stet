// An SVG picture of part of the sheet, with labels over it and tables below it. Both plan.svg and
// work.svg are drawn on one.
import markup
import ./geometry { Axis, Point, Rect, Span }
import ./labels { Label, Labels, char_width, font_size, text_width }

// These are in pixels. `plan_size` is for the building's longer side.
pub const plan_size = 900
pub const margin = 110
pub const line_height = 17

// `ground` is the part of the sheet that's drawn, and its longer side takes `size` pixels. `extent`
// is how far the picture goes so far.
pub type Picture {
  ground: Rect,
  size: Int,
  parts: List<Html> = [],
  pub labels: Labels = Labels(),
  pub readonly extent: Point = Point { x: 0, y: 0 },
}

pub fn Picture.new(ground: Rect, size: Int = plan_size) -> Picture { Picture { ground, size } }

pub fn Picture.svg(self) -> Text {
  (width, height) = (@extent.x, @extent.y)
  whole: Html = """
    <svg xmlns="http://www.w3.org/2000/svg" width="{width}" height="{height}"
      viewBox="0 0 {width} {height}" font-family="sans-serif" font-size="{font_size}">
    <rect width="{width}" height="{height}" fill="white"/>
    {@parts}</svg>

    """
  whole.xml()
}

// Converts a coordinate on the sheet to pixels.
pub fn Picture.pixel(self, axis: Axis, at: Int) -> Int {
  margin + (at - @ground.along(axis).low) * @size / max(@ground.x.length(), @ground.y.length())
}

pub fn Picture.pixels(self, axis: Axis, span: Span) -> Span {
  Span { low: @pixel(axis, span.low), high: @pixel(axis, span.high) }
}

pub fn Picture.place(self, rect: Rect) -> Rect {
  Rect { x: @pixels(:east_west, rect.x), y: @pixels(:north_south, rect.y) }
}

pub data Stroke { color: Str, width: Int, dashes: Str = "none" }

// A rectangle with no width or no height is drawn as a line.
pub fn Picture.add_rect(edit self, box: Rect, fill: Str, outline: Stroke? = none) {
  (width, height) = (max(box.x.length(), 1), max(box.y.length(), 1))
  if outline is some(stroke) {
    @parts.push("""
      <rect x="{box.x.low}" y="{box.y.low}" width="{width}" height="{height}" fill="{fill}"
        stroke="{stroke.color}" stroke-width="{stroke.width}" stroke-dasharray="{stroke.dashes}"/>

      """)
  } else {
    @parts.push("""
      <rect x="{box.x.low}" y="{box.y.low}" width="{width}" height="{height}" fill="{fill}"/>

      """)
  }
}

pub fn Picture.add_line(edit self, from: Point, to: Point, dashes: Str = "none") {
  @parts.push("""
    <line x1="{from.x}" y1="{from.y}" x2="{to.x}" y2="{to.y}"
      stroke="black" stroke-dasharray="{dashes}"/>

    """)
}

pub fn Picture.add_dot(edit self, at: Point) {
  @parts.push("""
    <circle cx="{at.x}" cy="{at.y}" r="2.5" fill="black" stroke="white"/>

    """)
}

// Writes the labels over the drawing, and leaves space around both.
pub fn Picture.end_plan(edit self) {
  @parts += @labels.svg()
  frame = @place(@ground)
  @extent = Point {
    x: max(frame.x.high + margin, @labels.extent.x),
    y: max(frame.y.high + margin / 2, @labels.extent.y + line_height),
  }
}

// Makes the picture `height` taller, and at least `width` wide.
pub fn Picture.grow(edit self, height: Int, width: Int = 0) {
  @extent = Point { x: max(@extent.x, width), y: @extent.y + height }
}

// Writes text that starts at `at`. Unlike a label, it's never made smaller.
pub fn Picture.add_caption(edit self, at: Point, text: Str) {
  @parts.push(Label(at, text).svg("start"))
}

// Adds a table at the bottom. The columns after the first `text_columns` are aligned right.
pub fn Picture.add_table(edit self, rows: [List<Text>], text_columns: Int) {
  var left = margin
  for column in 0..rows[0].size {
    width = rows.map(row => text_width(row[column])).max() else panic("there's a first row")
    (x, anchor) = if column < text_columns { (left, "start") } else { (left + width, "end") }
    for index, row in rows {
      at = Point { x, y: @extent.y + index * line_height }
      @parts.push(Label(at, row[column], is_bold: index == 0 and rows.size > 1).svg(anchor))
    }

    left += width + 4 * char_width
  }

  @grow((rows.size + 1) * line_height, left)
}
