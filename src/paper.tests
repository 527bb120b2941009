// A slow, plain model of a plan: squares on graph paper. It uses none of the program's geometry.
import ./geometry { Axis }
import ./wall { Opening, Wall }

// A square is known by its northwest corner.
pub type Square = (Int, Int)

// Each room is its squares. Rooms and squares are in order from north to south, and then from west
// to east.
pub data Paper { walls: Set<Square>, rooms: List<List<Square>> }

pub fn Paper.of_walls(walls: [Wall]) -> Paper {
  var shaded = Set<Square>()
  for wall in walls {
    shaded.extend(body(wall))
    for other in walls { shaded.extend(corner(wall, other)) }
  }

  Paper(shaded)
}

// Each open square takes the lowest number among its open neighbors until nothing changes, so the
// outside ends up as 0.
pub fn Paper.new(take walls: Set<Square>) -> Paper {
  xs = walls.map(square => square.0)
  ys = walls.map(square => square.1)
  var numbers = Map<Square, Int>()
  for y in (ys.min() else 0) - 1..=(ys.max() else 0) + 1 {
    for x in (xs.min() else 0) - 1..=(xs.max() else 0) + 1 {
      if not walls.has((x, y)) { numbers[(x, y)] = numbers.size }
    }
  }

  var is_settled = false
  while not is_settled {
    is_settled = true
    for square in numbers.keys() {
      for neighbor in neighbors(square) {
        if numbers.get(neighbor) is some(number)
            and numbers.get(square) is some(own)
            and number < own {
          numbers[square] = number
          is_settled = false
        }
      }
    }
  }

  var rooms = Map<Int, List<Square>>()
  for square, number in numbers {
    if number != 0 { rooms.get_or_insert(number, []).push(square) }
  }

  Paper { walls, rooms: rooms.values() }
}

pub fn neighbors(square: Square) -> [Square; 4] {
  (x, y) = square
  [(x - 1, y), (x + 1, y), (x, y - 1), (x, y + 1)]
}

pub fn Paper.perimeter(self, room: [Square]) -> Int {
  room.sum(square => neighbors(square).count(next => @walls.has(next)))
}

// The extra square of an odd thickness is on the south or east side.
fn first_face(wall: Wall) -> Int { wall.center - wall.thickness / 2 }
fn last_face(wall: Wall) -> Int { first_face(wall) + wall.thickness }

pub fn is_between_faces(wall: Wall, across: Int) -> Bool {
  first_face(wall) <= across <= last_face(wall)
}

// The squares in a wall's full thickness, between two places along it.
fn strip(wall: Wall, from: Int, to: Int) -> List<Square> {
  var squares = List<Square>()
  for along in from..to {
    for across in first_face(wall)..last_face(wall) {
      squares.push(if wall.axis is :east_west { (along, across) } else { (across, along) })
    }
  }

  squares
}

pub fn body(wall: Wall) -> List<Square> { strip(wall, wall.span.low, wall.span.high) }

// The squares that walls pass over as they move sideways, from where they start to where they end.
// That includes the corners where they join any of `others`.
pub fn swept(walls: [Wall], distance: Int, others: [Wall] = []) -> Set<Square> {
  var squares = Set<Square>()
  for wall in walls {
    ground = body(wall) + others.flat_map(other => corner(wall, other))
    for step in min(distance, 0)..=max(distance, 0) {
      squares.extend(ground.map(((x, y)) => if wall.axis is :east_west {
        (x, y + step)
      } else {
        (x + step, y)
      }))
    }
  }

  squares
}

// Whether any of these squares is neither wall nor floor.
pub fn Paper.leaves_outside(self, squares: Set<Square>) -> Bool {
  floor = Set.of(@rooms.join([]))
  squares.any(square => not @walls.has(square) and not floor.has(square))
}

fn reaches(wall: Wall, other: Wall) -> Bool {
  wall.span.low <= last_face(other) and first_face(other) <= wall.span.high
}

pub fn are_joined(wall: Wall, other: Wall) -> Bool {
  wall.axis != other.axis and reaches(wall, other) and reaches(other, wall)
}

// Where two walls are joined, the squares that are in line with both of them.
pub fn corner(wall: Wall, other: Wall) -> List<Square> {
  if are_joined(wall, other) { strip(wall, first_face(other), last_face(other)) } else { [] }
}

pub fn under(wall: Wall, opening: Opening) -> List<Square> {
  strip(wall, opening.start, opening.start + opening.width)
}

// The door or window that someone sees, who stands on `square` and faces the one `next` to it.
pub fn opening_seen(walls: [Wall], square: Square, next: Square) -> Opening? {
  is_facing_north_or_south = square.0 == next.0
  for wall in walls {
    if (wall.axis is :east_west) != is_facing_north_or_south { continue }
    for opening in wall.openings {
      if under(wall, opening).has(next) { return opening }
    }
  }

  none
}

// The openings that have another wall, or a corner that it fills, in them or right in front of
// them. Each comes with its wall's axis and center line.
pub fn blocked_openings(walls: [Wall]) -> List<(Axis, Int, Opening)> {
  walls.flat_map(wall => {
    var taken = Set<Square>()
    for other in walls {
      if other == wall or wall.openings.is_empty() { continue }
      taken.extend(body(other) + walls.flat_map(third => corner(other, third)))
    }

    (east, south) = if wall.axis is :east_west { (0, 1) } else { (1, 0) }
    blocked = wall.openings.filter(opening => under(wall, opening).any(((x, y)) => {
      [-1, 0, 1].any(step => taken.has((x + step * east, y + step * south)))
    }))

    blocked.map(opening => (wall.axis, Int(wall.center), opening))
  })
}
