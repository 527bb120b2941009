// What plan.json holds. The rooms' shapes aren't saved, since they follow from the walls.
part old_lengths

import json { Json }
import ./geometry { Axis, Coordinate, Length, Point, Rect, Span, micrometer, reach }
import ./layout { Layout }
import ./naming { Name, NamedFloor }
import ./plan { Plan }
import ./refusal { Refusal }
import ./survey { Floor }
import ./units { Units }
import ./wall { Opening, Wall }

type LengthUnit = micrometers | quarter_micrometers

data SavedPlan {
  lengths_in: LengthUnit = :micrometers,
  units: Units,
  ceiling: Length,
  walls: List<SavedWall>,
  rooms: List<SavedRoom>,
  former_rooms: List<FormerRoom>,
  mark: SavedMark? = none,
}

data SavedMark { ceiling: Length, walls: List<SavedWall>, rooms: List<SavedRoom> }

data SavedWall {
  axis: Axis,
  center: Coordinate,
  from: Coordinate,
  to: Coordinate,
  thickness: Length,
  openings: List<Opening>,
}

data SavedRoom { name: Name, inside: Point }
data FormerRoom { name: Name, tiles: List<Rect> } where is_floor(tiles), "isn't the shape of a room"

SavedPlan is Json { is_saved = true }

// A thick wall at the sheet's edge can enclose floor beyond it, though by less than `reach`.
fn is_floor(tiles: [Rect]) -> Bool {
  for index, tile in tiles {
    if not [tile.x, tile.y].all(side => -2 * reach <= side.low < side.high <= 2 * reach) {
      return false
    }

    if tiles[..index].any(other => other.overlaps(tile)) { return false }
  }

  true
}

pub fn encode(home: Plan) -> Text {
  saved = SavedPlan {
    lengths_in: :quarter_micrometers,
    units: home.units,
    ceiling: home.layout.ceiling,
    walls: saved_walls(home.layout),
    rooms: saved_rooms(home.names.current, home.survey.floors),
    former_rooms: home.names.former.map(room => FormerRoom { name: room.name, tiles: room.tiles }),
    mark: home.mark.map(mark => SavedMark {
      ceiling: mark.layout.ceiling,
      walls: saved_walls(mark.layout),
      rooms: saved_rooms(mark.names, mark.survey.floors),
    }),
  }

  json.encode(saved) + "\n"
}

fn saved_walls(built: Layout) -> List<SavedWall> {
  built.walls.map(wall => SavedWall {
    axis: wall.axis,
    center: wall.center,
    from: wall.span.low,
    to: wall.span.high,
    thickness: wall.thickness,
    openings: wall.openings,
  })
}

fn saved_rooms(names: [Name], floors: [Floor]) -> List<SavedRoom> {
  List.filled_by(floors.size, room => SavedRoom {
    name: names[room],
    inside: floors[room].largest_tile().middle(),
  })
}

// A file has to pass the same checks as an edit.
pub fn decode(contents: [u8]) -> Plan {
  var saved = json.decode_saved<SavedPlan>(contents)
  if saved.lengths_in is :micrometers { convert_micrometers(edit saved) }
  home = Plan(layout_of(saved.walls, saved.ceiling), saved.units).with_labels(
    labels_of(saved.rooms),
    saved.former_rooms.map(room => NamedFloor { name: room.name, tiles: room.tiles }),
  )

  mark = saved.mark else return home
  house = Plan(layout_of(mark.walls, mark.ceiling), saved.units)
  home.with_mark(house.with_labels(labels_of(mark.rooms), []))
}

fn layout_of(entries: [SavedWall], ceiling: Length) -> Layout {
  var walls = List<Wall>()
  for entry in entries {
    var wall =
      Wall(entry.axis, entry.center, Span { low: entry.from, high: entry.to }, entry.thickness)
    for opening in entry.openings { wall.add_opening(opening) }
    walls.push(wall)
  }

  Layout(walls, ceiling)
}

fn labels_of(rooms: [SavedRoom]) -> List<(Name, Point)> {
  rooms.map(room => (room.name, room.inside))
}
