// What plan.json holds. Lengths are in micrometers. The rooms' shapes aren't saved, since they
// follow from the walls.
import json { Json }
import ./geometry { Axis, Coordinate, Length, Point, Rect, Span, reach }
import ./layout { Layout }
import ./naming { Name, NamedFloor }
import ./plan { Plan }
import ./units { Units }
import ./wall { Opening, Wall }

data SavedPlan {
  units: Units,
  ceiling: Length,
  walls: List<SavedWall>,
  rooms: List<SavedRoom>,
  former_rooms: List<FormerRoom>,
}

data SavedWall {
  axis: Axis,
  center: Coordinate,
  from: Coordinate,
  to: Coordinate,
  thickness: Length,
  openings: List<Opening>,
}

data SavedRoom { name: Name, inside: Point }
data FormerRoom { name: Name, tiles: List<Rect> } where is_floor(tiles), "isn't the shape of a room"

SavedPlan is Json { is_saved = true }

// A thick wall at the sheet's edge can enclose floor beyond it, though by less than `reach`.
fn is_floor(tiles: [Rect]) -> Bool {
  for index, tile in tiles {
    if not [tile.x, tile.y].all(side => -2 * reach <= side.low < side.high <= 2 * reach) {
      return false
    }

    if tiles[..index].any(other => other.overlaps(tile)) { return false }
  }

  true
}

pub fn encode(home: Plan) -> Text {
  saved = SavedPlan {
    units: home.units,
    ceiling: home.layout.ceiling,
    walls: home.layout.walls.map(wall => SavedWall {
      axis: wall.axis,
      center: wall.center,
      from: wall.span.low,
      to: wall.span.high,
      thickness: wall.thickness,
      openings: wall.openings,
    }),
    rooms: List.filled_by(home.survey.floors.size, room => SavedRoom {
      name: home.names.current[room],
      inside: home.survey.floors[room].largest_tile().middle(),
    }),
    former_rooms: home.names.former.map(room => FormerRoom { name: room.name, tiles: room.tiles }),
  }

  json.encode(saved) + "\n"
}

// A file has to pass the same checks as an edit.
pub fn decode(contents: [u8]) -> Plan {
  saved = json.decode_saved<SavedPlan>(contents)
  var walls = List<Wall>()
  for entry in saved.walls {
    var wall =
      Wall(entry.axis, entry.center, Span { low: entry.from, high: entry.to }, entry.thickness)
    for opening in entry.openings { wall.add_opening(opening) }
    walls.push(wall)
  }

  Plan(Layout(walls, saved.ceiling), saved.units).with_labels(
    saved.rooms.map(room => (room.name, room.inside)),
    saved.former_rooms.map(room => NamedFloor { name: room.name, tiles: room.tiles }),
  )
}
