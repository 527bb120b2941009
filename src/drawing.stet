// The dimensioned plan, as an SVG picture with the lists of rooms and openings below it.
import markup
import ./geometry { Axis, Point, Rect, Span }
import ./labels { Label, Labels, char_width, font_size, text_width }
import ./plan { Plan }
import ./schedule { Row, Schedule }
import ./units { Units }
import ./wall { Opening, OpeningKind, Wall }

// These are in pixels. `plan_size` is for the building's longer side.
pub const plan_size = 900
pub const margin = 110
const line_height = 17

// `ground` is the part of the sheet that's drawn, and its longer side takes `size` pixels. `extent`
// is how far the picture goes so far.
pub data Picture {
  ground: Rect,
  size: Int = plan_size,
  units: Units,
  parts: List<Html> = [],
  labels: Labels = Labels(),
  extent: Point = Point { x: 0, y: 0 },
}

pub fn svg(home: Plan) -> Text {
  blank = Rect { x: Span.between(0, 1), y: Span.between(0, 0) }
  var picture = Picture { ground: home.layout.bounds() else blank, units: home.units }
  for floor in home.survey.floors {
    for tile in floor.tiles { picture.fill(picture.place(tile), "#f6f1e4") }
  }

  for solid in home.layout.solids() { picture.fill(picture.place(solid), "#30343b") }
  listed = Schedule(home)
  for room, floor in home.survey.floors {
    picture.label_room(floor.largest_tile(), listed.rooms[room])
  }

  if not home.layout.walls.is_empty() {
    for axis in Axis.all {
      overall = picture.ground.along(axis)
      picture.draw_dimensions(axis, home.layout.stations(axis), margin - 35)
      picture.draw_dimensions(axis, [overall.low, overall.high], margin - 75)
    }
  }

  // The tags come last, since they can keep out of the other labels' way.
  openings = picture.draw_openings(home.layout.walls)
  picture.end_plan()

  picture.add_table(listed.rows().map(row => row.cells()), 2)
  if openings.size > 1 { picture.add_table(openings, 4) }
  picture.add_table(
    [["Overall sizes are to outside faces. The other dimensions are to walls' center lines."]],
    1,
  )

  picture.svg()
}

pub fn Picture.svg(self) -> Text {
  (width, height) = (@extent.x, @extent.y)
  whole: Html = """
    <svg xmlns="http://www.w3.org/2000/svg" width="{width}" height="{height}"
      viewBox="0 0 {width} {height}" font-family="sans-serif" font-size="{font_size}">
    <rect width="{width}" height="{height}" fill="white"/>
    {@parts}</svg>

    """
  whole.xml()
}

// Converts a coordinate on the sheet to pixels.
fn Picture.pixel(self, axis: Axis, at: Int) -> Int {
  margin + (at - @ground.along(axis).low) * @size / max(@ground.x.length(), @ground.y.length())
}

fn Picture.pixels(self, axis: Axis, span: Span) -> Span {
  Span { low: @pixel(axis, span.low), high: @pixel(axis, span.high) }
}

pub fn Picture.place(self, rect: Rect) -> Rect {
  Rect { x: @pixels(:east_west, rect.x), y: @pixels(:north_south, rect.y) }
}

// A rectangle with no width or no height is drawn as a line.
fn Picture.fill(edit self, box: Rect, color: Str) {
  (width, height) = (max(box.x.length(), 1), max(box.y.length(), 1))
  @parts.push("""
    <rect x="{box.x.low}" y="{box.y.low}" width="{width}" height="{height}" fill="{color}"/>

    """)
}

// Writes the labels over the drawing, and leaves space around both.
pub fn Picture.end_plan(edit self) {
  @parts += @labels.svg()
  frame = @place(@ground)
  @extent = Point {
    x: max(frame.x.high + margin, @labels.extent.x),
    y: max(frame.y.high + margin / 2, @labels.extent.y + line_height),
  }
}

// A name that's too wide is turned to run the room's longer way. Details that don't fit in the room
// are left to the list below.
fn Picture.label_room(edit self, tile: Rect, row: Row) {
  box = @place(tile)
  is_turned = box.x.length() < min(text_width(row.name), box.y.length())
  axis: Axis = if is_turned { :north_south } else { :east_west }
  (along, across) = (box.along(axis), box.across(axis))
  var lines: List<Text> = [row.name]
  for detail in ["{row.floor} {@units.area_name()}", row.size] {
    fits =
      text_width(detail) <= along.length() and (lines.size + 1) * line_height <= across.length()
    if fits and not detail.is_empty() { lines.push(detail) }
  }

  top = across.middle() - (lines.size - 1) * line_height / 2
  for index, line in lines {
    at = Point.on(axis, along.middle(), top + index * line_height)
    @labels.add(Label(at, line, axis, is_bold: index == 0))
  }
}

// Draws each opening with a tag such as D1, and returns the table that the tags refer to.
fn Picture.draw_openings(edit self, walls: [Wall]) -> List<List<Text>> {
  var rows: List<List<Text>> = [["Opening", "Width", "Height", "Near edge"]]
  for kind in OpeningKind.all {
    var count = 0
    for wall in walls {
      for opening in wall.openings.filter(opening => opening.kind == kind) {
        count += 1
        tag = "{if kind is :door { "D" } else { "W" }}{count}"
        @draw_opening(wall, opening, tag)
        end = if wall.axis is :east_west { "west" } else { "north" }
        rows.push([
          "{tag} {kind.name}",
          @units.size_text(opening.width),
          @units.size_text(opening.height),
          "{@units.length_text(opening.start - wall.span.low)} from its wall's {end} end",
        ])
      }
    }
  }

  rows
}

fn Picture.draw_opening(edit self, wall: Wall, opening: Opening, tag: Str) {
  box = @place(Rect.on(wall.axis, opening.span(), wall.faces()))
  @fill(box, if opening.kind is :door { "#ecd3a5" } else { "#9fd0ee" })
  (along, across) = (box.along(wall.axis), box.across(wall.axis))
  if opening.kind is :window {
    @fill(Rect.on(wall.axis, along, Span.around(across.middle(), 1)), "#30343b")
  }

  // The tag goes south or east of the wall, unless there's more space on the other side.
  usual = Label(Point.on(wall.axis, along.middle(), across.high + 10), tag, wall.axis)
  other = Label(Point.on(wall.axis, along.middle(), across.low - 10), tag, wall.axis)
  @labels.add(if @labels.percent_for(other) > @labels.percent_for(usual) { other } else { usual })
}

// Draws a chain of dimensions, `across` pixels from the picture's edge. Labels that are wider than
// their gaps take turns on each side of the line.
fn Picture.draw_dimensions(edit self, axis: Axis, stations: [Int], across: Int) {
  for station in stations {
    @fill(Rect.on(axis, Span.around(@pixel(axis, station), 1), Span.around(across, 11)), "#666666")
  }

  var is_inside = true
  for index in 1..stations.size {
    span = Span { low: stations[index - 1], high: stations[index] }
    gap = @pixels(axis, span)
    label = @units.length_text(span.length())
    is_inside = not is_inside and text_width(label) > gap.length()
    @fill(Rect.on(axis, gap, Span.around(across, 1)), "#666666")
    at = Point.on(axis, gap.middle(), across + if is_inside { 14 } else { -12 })
    @labels.add(Label(at, label, axis))
  }
}

// Adds a table at the bottom. The columns after the first `text_columns` are aligned right.
pub fn Picture.add_table(edit self, rows: [List<Text>], text_columns: Int) {
  var left = margin
  for column in 0..rows[0].size {
    width = rows.map(row => text_width(row[column])).max() else panic("there's a first row")
    (x, anchor) = if column < text_columns { (left, "start") } else { (left + width, "end") }
    for index, row in rows {
      at = Point { x, y: @extent.y + index * line_height }
      @parts.push(Label(at, row[column], is_bold: index == 0 and rows.size > 1).svg(anchor))
    }

    left += width + 4 * char_width
  }

  @extent = Point { x: max(@extent.x, left), y: @extent.y + (rows.size + 1) * line_height }
}
