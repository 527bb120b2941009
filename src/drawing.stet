// The dimensioned plan, as an SVG picture with the lists of rooms and openings below it.
import ./descriptions { opening_place }
import ./geometry { Axis, Point, Rect, Span }
import ./labels { Label, text_width }
import ./picture { Picture, line_height, margin }
import ./plan { Plan }
import ./schedule { Row, Schedule }
import ./units { Units }
import ./wall { Opening, OpeningKind, Wall }

type PlanDrawing { picture: Picture, units: Units }

pub fn svg(home: Plan) -> Text {
  blank = Rect { x: Span.between(0, 1), y: Span.between(0, 0) }
  ground = home.layout.bounds() else blank
  var drawing = PlanDrawing { picture: Picture(ground), units: home.units }
  for floor in home.survey.floors {
    for tile in floor.tiles { drawing.fill_ground(tile, "#f6f1e4") }
  }

  for solid in home.layout.solids() { drawing.fill_ground(solid, "#30343b") }
  listed = Schedule(home)
  for room, floor in home.survey.floors {
    drawing.label_room(floor.largest_tile(), listed.rooms[room])
  }

  if not home.layout.walls.is_empty() {
    for axis in Axis.all {
      overall = ground.along(axis)
      drawing.draw_dimensions(axis, home.layout.stations(axis), margin - 35)
      drawing.draw_dimensions(axis, [overall.low, overall.high], margin - 75)
    }
  }

  // The tags come last, since they can keep out of the other labels' way.
  openings = drawing.draw_openings(home.layout.walls)
  drawing.picture.end_plan()

  drawing.picture.add_table(listed.rows().map(row => row.cells()), 2)
  if openings.size > 1 { drawing.picture.add_table(openings, 4) }
  drawing.picture.add_table(
    [["Overall sizes are to outside faces. The other dimensions are to walls' center lines."]],
    1,
  )

  drawing.picture.svg()
}

fn PlanDrawing.fill_ground(edit self, ground: Rect, color: Str) {
  @picture.add_rect(@picture.place(ground), color)
}

// A name that's too wide is turned to run the room's longer way. Details that don't fit in the room
// are left to the list below.
fn PlanDrawing.label_room(edit self, tile: Rect, row: Row) {
  box = @picture.place(tile)
  is_turned = box.x.length() < min(text_width(row.name), box.y.length())
  axis: Axis = if is_turned { :north_south } else { :east_west }
  (along, across) = (box.along(axis), box.across(axis))
  var lines: List<Text> = [row.name]
  for detail in ["{row.floor} {@units.area_name()}", row.size] {
    fits =
      text_width(detail) <= along.length() and (lines.size + 1) * line_height <= across.length()
    if fits and not detail.is_empty() { lines.push(detail) }
  }

  top = across.middle() - (lines.size - 1) * line_height / 2
  for index, line in lines {
    at = Point.on(axis, along.middle(), top + index * line_height)
    @picture.labels.add(Label(at, line, axis, is_bold: index == 0))
  }
}

// Draws each opening with a tag such as D1, and returns the table that the tags refer to.
fn PlanDrawing.draw_openings(edit self, walls: [Wall]) -> List<List<Text>> {
  var rows: List<List<Text>> = [["Opening", "Width", "Height", "Near edge"]]
  for kind in OpeningKind.all {
    var count = 0
    for wall in walls {
      for opening in wall.openings.filter(opening => opening.kind == kind) {
        count += 1
        tag = "{if kind is :door { "D" } else { "W" }}{count}"
        @draw_opening(wall, opening, tag)
        rows.push([
          "{tag} {kind.name}",
          @units.size_text(opening.width),
          @units.size_text(opening.height),
          opening_place(wall, opening, @units),
        ])
      }
    }
  }

  rows
}

fn PlanDrawing.draw_opening(edit self, wall: Wall, opening: Opening, tag: Str) {
  box = @picture.place(Rect.on(wall.axis, opening.span(), wall.faces()))
  @picture.add_rect(box, if opening.kind is :door { "#ecd3a5" } else { "#9fd0ee" })
  (along, across) = (box.along(wall.axis), box.across(wall.axis))
  if opening.kind is :window {
    @picture.add_rect(Rect.on(wall.axis, along, Span.around(across.middle(), 1)), "#30343b")
  }

  // The tag goes south or east of the wall, unless there's more space on the other side.
  usual = Label(Point.on(wall.axis, along.middle(), across.high + 10), tag, wall.axis)
  other = Label(Point.on(wall.axis, along.middle(), across.low - 10), tag, wall.axis)
  @picture.labels.add(
    if @picture.labels.percent_for(other) > @picture.labels.percent_for(usual) {
      other
    } else {
      usual
    }
  )
}

// Draws a chain of dimensions, `across` pixels from the picture's edge. Labels that are wider than
// their gaps take turns on each side of the line.
fn PlanDrawing.draw_dimensions(edit self, axis: Axis, stations: [Int], across: Int) {
  for station in stations {
    @picture.add_rect(
      Rect.on(axis, Span.around(@picture.pixel(axis, station), 1), Span.around(across, 11)),
      "#666666",
    )
  }

  var is_inside = true
  for index in 1..stations.size {
    span = Span { low: stations[index - 1], high: stations[index] }
    gap = @picture.pixels(axis, span)
    label = @units.length_text(span.length())
    is_inside = not is_inside and text_width(label) > gap.length()
    @picture.add_rect(Rect.on(axis, gap, Span.around(across, 1)), "#666666")
    at = Point.on(axis, gap.middle(), across + if is_inside { 14 } else { -12 })
    @picture.labels.add(Label(at, label, axis))
  }
}
