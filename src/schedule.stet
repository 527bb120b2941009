// The list of rooms, with each one's floor, paint and baseboard.
import unicode
import ./geometry { Area, Rect, Span }
import ./layout { Layout }
import ./plan { Plan }
import ./survey { Floor }
import ./units { Units, hundredths_text }

pub data Finishes { paint: Area, baseboard: Int }

pub fn finishes(built: Layout, floor: Floor) -> Finishes {
  var paint = Area(floor.perimeter) * built.ceiling, baseboard = floor.perimeter
  for wall in built.walls {
    for opening in wall.openings {
      // This sticks out of each face by 1, so the floor that it covers is the length that faces the
      // room. That's twice the width if the room is on both sides.
      across = Span { low: wall.faces().low - 1, high: wall.faces().high + 1 }
      facing = Int(floor.area_in(Rect.on(wall.axis, opening.span(), across)))
      paint -= Area(facing) * opening.height
      if opening.kind is :door { baseboard -= facing }
    }
  }

  Finishes { paint, baseboard }
}

// One line of the list, as it's shown.
pub data Row { name: Text, size: Text = "", floor: Text, paint: Text = "", baseboard: Text = "" }

pub data Schedule { heading: Row, rooms: List<Row>, totals: List<Row> }

pub fn Schedule.new(home: Plan) -> Schedule {
  shown_in = home.units
  shown = home.survey.areas.rounded(shown_in.area_step())
  var rooms = List<Row>(), paint = Area(0), baseboard = 0
  for room, floor in home.survey.floors {
    needed = finishes(home.layout, floor)
    paint += needed.paint
    baseboard += needed.baseboard
    rooms.push(Row {
      name: home.names.current[room].text(),
      size: inside_size(floor, shown_in),
      floor: hundredths_text(shown.rooms[room]),
      paint: shown_in.area_text(needed.paint),
      baseboard: shown_in.length_text(needed.baseboard),
    })
  }

  heading = Row {
    name: "Room",
    size: "Inside size",
    floor: "Floor {shown_in.area_name()}",
    paint: "Paint {shown_in.area_name()}",
    baseboard: "Baseboard",
  }

  totals: List<Row> = [
    Row {
      name: "All rooms",
      floor: hundredths_text(shown.rooms.sum()),
      paint: shown_in.area_text(paint),
      baseboard: shown_in.length_text(baseboard),
    },
    Row { name: "Walls", floor: hundredths_text(shown.walls) },
    Row { name: "Footprint", floor: hundredths_text(shown.footprint) },
  ]

  Schedule { heading, rooms, totals }
}

// Only a rectangular room has one.
fn inside_size(floor: Floor, shown_in: Units) -> Text {
  [tile] = floor.tiles else return ""
  "{shown_in.length_text(tile.x.length())} × {shown_in.length_text(tile.y.length())}"
}

pub fn Schedule.rows(self) -> List<Row> { [@heading] + @rooms + @totals }

pub fn Row.cells(self) -> List<Text> { [@name, @size, @floor, @paint, @baseboard] }

pub fn Schedule.text(self) -> Text {
  unicode.format_table(@rows().map(row => row.cells()), [:left, :left, :right, :right, :right])
}
