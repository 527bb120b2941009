// Follows the names on graph paper, by the rules in NOTES.md.
import random
import ./drag { line_through }
import ./layout { Layout }
import ./paper { Paper, Square }
import ./plan { Plan }
import ./plan_file
import ./remodels { Edit, any_edit, apply, apply_to_plan, hut }

data Room { name: Name, squares: Set<Square> }

// `former` is latest first.
data Model { rooms: List<Room>, former: List<Room> = [] }

fn floors_of(built: Layout) -> List<Set<Square>> {
  Paper.of_walls(built.walls).rooms.map(squares => Set.of(squares))
}

// The new rooms that are parts of an old one. Floor that a dragged wall passed over only makes a
// part if that has no other old floor.
fn Model.parts(self, room: Room, floors: [Set<Square>], swept: Set<Square>) -> List<Size> {
  var parts = List<Size>()
  for index, floor in floors {
    unswept = floor.difference(swept)
    is_all_swept = not @rooms.any(other => other.squares.has_any(unswept))
    if room.squares.has_any(if is_all_swept { floor } else { unswept }) { parts.push(index) }
  }

  parts
}

fn Model.after(self, floors: [Set<Square>], swept: Set<Square>) -> Model {
  var names: List<Name?> = List.filled(floors.size, none), former = List<Room>()
  largest_first = @rooms.sorted_by(room => -room.squares.size)
  for room in largest_first.filter(room => room.name is :given(_))
      + largest_first.filter(room => room.name is :numbered(_)) {
    if @parts(room, floors, swept).max_by(part => floors[part].size) is some(part)
        and names[part] is none {
      names[part] = room.name
    } else if room.name is :given(_) {
      former.push(room)
    }
  }

  var waiting = @former
  for index, floor in floors {
    if names[index] is not none { continue }
    returning = waiting
      .filter(room => 2 * floor.intersection(room.squares).size > room.squares.size)
      .max_by(room => floor.intersection(room.squares).size)
    if returning is some(room) {
      names[index] = room.name
      _ = waiting.remove(waiting.find(room) else panic("it came from there"))
    }
  }

  former += waiting

  var rooms = List<Room>()
  for index, floor in floors {
    var number = 1
    while names.has(Name.numbered(number)) or @rooms.any(room => room.name == :numbered(number)) {
      number += 1
    }

    name = names[index] else Name.numbered(number)
    names[index] = name
    rooms.push(Room { name, squares: floor })
  }

  Model { rooms, former }
}

fn swept_squares(built: Layout, change: Edit) -> Set<Square> {
  :drag(grabbed, distance) = change else return Set()
  paper.swept(line_through(built.walls, grabbed), distance)
}

test "names go where they do on graph paper, and are saved, through any remodel" (seed: u64) {
  var rng = random.new(seed), home = Plan(hut(), :metric)
  var model = Model { rooms: [Room { name: :numbered(1), squares: floors_of(hut())[0] }] }
  for _ in 0..40 {
    // With only three names, rooms often share one.
    if not model.rooms.is_empty() and rng.below(4) == 0 {
      (room, text) = (rng.below(model.rooms.size), ["Bed", "Bath", "Den"][rng.below(3)])
      home = home.with_name(room, text)
      model.rooms[room].name = :given(text)
      model.former.retain(former => former.name != :given(text))
    }

    change = any_edit(edit rng, home.layout)
    built = apply(home.layout, change) catch _ { continue }
    if not paper.blocked_openings(built.walls).is_empty() { continue }
    floors = floors_of(built)
    swept = swept_squares(home.layout, change)
    after: Plan? = apply_to_plan(home, change) catch :room_lost | :room_opened { none }
    if change is :drag(grabbed, distance) {
      // The rules don't say whose a part is that two rooms gave floor to, so that drag is left out.
      parts = model.rooms.flat_map(room => model.parts(room, floors, swept))
      if Set.of(parts).size < parts.size { continue }
      (drawn, walls) = (Paper.of_walls(built.walls), home.layout.walls)
      with_corners = paper.swept(line_through(walls, grabbed), distance, walls)
      expect (after is not none) == model.rooms.all(room => {
        floors.any(floor => floor.has_any(room.squares.difference(swept)))
          and not drawn.leaves_outside(room.squares.difference(with_corners))
      })

      if after is none { continue }
    }

    home = after else panic("only a drag is refused for losing a room")
    model = model.after(floors, swept)
    expect home.names.current == model.rooms.map(room => room.name)
    expect home.names.former.map(room => (room.name, room.area()))
      == model.former.map(room => (room.name, Area(room.squares.size)))
  }

  expect plan_file.decode(plan_file.encode(home)) == home
}
