import ./geometry { Axis, Span }

fn rect(west: Int, north: Int, east: Int, south: Int) -> Rect {
  Rect { x: Span.between(west, east), y: Span.between(north, south) }
}

// Four walls, 1 thick, around a square from 1 to 15.
fn shell() -> List<Rect> {
  [rect(0, 0, 16, 1), rect(0, 15, 16, 16), rect(0, 0, 1, 16), rect(15, 0, 16, 16)]
}

test "four walls enclose a room, and their corners count once" {
  found = Survey(shell())
  expect found.floors == [Floor { tiles: [rect(1, 1, 15, 15)], perimeter: 56 }]
  expect found.areas == Areas { rooms: [196], walls: 60, footprint: 256 }
}

test "three walls, or none, enclose nothing" {
  expect Survey(shell()[..3]).areas == Areas { rooms: [], walls: 46, footprint: 46 }
  expect Survey([]).areas == Areas { rooms: [], walls: 0, footprint: 0 }
}

test "a freestanding wall takes floor from its room, and adds to its perimeter" {
  found = Survey(shell() + [rect(4, 4, 9, 5)])
  expect found.areas.rooms == [191] and found.floors[0].perimeter == 68
}

// The model is graph paper from -1 to 17. Each open square takes the lowest number among its open
// neighbors until nothing changes, so the outside ends up as 0. A wall's squares have no number.
fn number_squares(solids: [Rect]) -> Map<(Int, Int), Int> {
  var numbers = Map<(Int, Int), Int>()
  for y in -1..17 {
    for x in -1..17 {
      if not solids.any(
        solid => solid.x.low <= x < solid.x.high and solid.y.low <= y < solid.y.high
      ) {
        numbers[(x, y)] = numbers.size
      }
    }
  }

  var is_settled = false
  while not is_settled {
    is_settled = true
    for square in numbers.keys() {
      for neighbor in neighbors(square) {
        if numbers.get(neighbor) is some(number)
            and numbers.get(square) is some(own)
            and number < own {
          numbers[square] = number
          is_settled = false
        }
      }
    }
  }

  numbers
}

fn neighbors(square: (Int, Int)) -> [(Int, Int); 4] {
  (x, y) = square
  [(x - 1, y), (x + 1, y), (x, y - 1), (x, y + 1)]
}

type Mark = Int where 0 <= it <= 15

test "the rooms are those found by counting squares" (
  strokes: List<(Axis, Mark, Mark, Mark)>,
  has_shell: Bool,
) {
  var solids = strokes.map(((axis, at, a, b)) => {
    Rect.on(axis, Span.between(min(a, b), max(a, b) + 1), Span.between(at, at + 1))
  })

  if has_shell { solids += shell() }

  numbers = number_squares(solids)
  rooms = Set.of(numbers.values().filter(number => number != 0)).keys()
  found = Survey(solids)
  expect found.floors.size == rooms.size
  expect found.areas.walls == 18 * 18 - numbers.size
  expect found.areas.footprint == 18 * 18 - numbers.values().count(number => number == 0)
  for room, number in rooms {
    squares = numbers.keys().filter(square => numbers.get(square) == number)
    floor = found.floors[room]
    expect found.areas.rooms[room] == squares.size
    expect floor.area() == squares.size
    expect squares.all(((x, y)) => floor.area_in(rect(x, y, x + 1, y + 1)) == 1)
    expect floor.perimeter
      == squares.sum(square => neighbors(square).count(next => not numbers.has(next)))
  }
}

test "rounded areas still add up, and those that lost the most go up" {
  exact = Areas { rooms: [14, 24, 33], walls: 12, footprint: 83 }
  expect exact.rounded(10) == Areas { rooms: [2, 2, 3], walls: 1, footprint: 8 }
}
