import ./geometry { Axis, Span }
import ./layout { Layout }
import ./paper { Paper, Square }
import ./remodels { remodeled }
import ./samples { east_west, north_south }

fn rect(west: Int, north: Int, east: Int, south: Int) -> Rect {
  Rect { x: Span.between(west, east), y: Span.between(north, south) }
}

// Four walls, 1 thick, around a square from 1 to 15.
fn shell() -> List<Rect> {
  [rect(0, 0, 16, 1), rect(0, 15, 16, 16), rect(0, 0, 1, 16), rect(15, 0, 16, 16)]
}

test "four walls enclose a room, and their corners count once" {
  found = Survey(shell())
  expect found.floors == [Floor { tiles: [rect(1, 1, 15, 15)], perimeter: 56 }]
  expect found.areas == Areas { rooms: [196], walls: 60, footprint: 256 }
}

test "three walls, or none, enclose nothing" {
  expect Survey(shell()[..3]).areas == Areas { rooms: [], walls: 46, footprint: 46 }
  expect Survey([]).areas == Areas { rooms: [], walls: 0, footprint: 0 }
}

test "a freestanding wall takes floor from its room, and adds to its perimeter" {
  found = Survey(shell() + [rect(4, 4, 9, 5)])
  expect found.areas.rooms == [191] and found.floors[0].perimeter == 68
}

fn expect_as_on_paper(found: Survey, model: Paper) {
  expect found.floors.size == model.rooms.size
  expect found.areas.walls == model.walls.size
  expect found.areas.footprint == model.walls.size + model.rooms.sum(squares => squares.size)
  for room, squares in model.rooms {
    floor = found.floors[room]
    expect found.areas.rooms[room] == squares.size
    expect floor.area() == squares.size
    expect squares.all(((x, y)) => floor.area_in(rect(x, y, x + 1, y + 1)) == 1)
    expect squares.all(((x, y)) => found.room_at(Point { x, y }) == room)
    expect floor.perimeter == model.perimeter(squares)
  }
}

type GridLine = Int where 0 <= it <= 15

test "the rooms are those found by counting squares" (
  strokes: List<(Axis, GridLine, GridLine, GridLine)>,
  has_shell: Bool,
) {
  var solids = strokes.map(((axis, at, a, b)) => {
    Rect.on(axis, Span.between(min(a, b), max(a, b) + 1), Span.between(at, at + 1))
  })

  if has_shell { solids += shell() }

  var shaded = Set<Square>()
  for solid in solids {
    for y in solid.y.low..solid.y.high {
      for x in solid.x.low..solid.x.high { shaded.add((x, y)) }
    }
  }

  expect_as_on_paper(Survey(solids), Paper(shaded))
}

test "the rooms of any remodel are those on graph paper" (seed: u64) {
  built = remodeled(seed)
  expect_as_on_paper(Survey(built.solids()), Paper.of_walls(built.walls))
}

// Each of two walls stops short of the other, reaches a face or the center, or runs past.
test "a corner is filled as on graph paper, for any thicknesses and however its walls meet" {
  (north, west) = (each(1..=4), each(1..=4))
  for x in -3..=3 {
    for y in -3..=3 {
      built = Layout(
        [
          east_west(0, x, 6, north),
          north_south(0, y, 6, west),
          east_west(6, 0, 6, 1),
          north_south(6, 0, 6, 1),
        ],
        9,
      )
      expect_as_on_paper(Survey(built.solids()), Paper.of_walls(built.walls))
    }
  }
}

test "rounded areas still add up, and those that lost the most go up" {
  exact = Areas { rooms: [14, 24, 33], walls: 12, footprint: 83 }
  expect exact.rounded(10) == Areas { rooms: [2, 2, 3], walls: 1, footprint: 8 }
}

test "parts are rounded to match a total that was rounded either way" {
  expect apportion([14, 27], 10, 4) == [1, 3] and apportion([14, 27], 10, 5) == [2, 3]
}
