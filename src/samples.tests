// Small layouts for tests, in round numbers of no particular unit.
import ./geometry { Length, Point, Span }
import ./layout { Layout, Spot }
import ./wall { Wall }

pub fn east_west(y: Int, from: Int, to: Int, thickness: Length = 4) -> Wall {
  Wall(:east_west, y, Span.between(from, to), thickness)
}

pub fn north_south(x: Int, from: Int, to: Int, thickness: Length = 4) -> Wall {
  Wall(:north_south, x, Span.between(from, to), thickness)
}

// A house of 200 by 100 between center lines, with a ceiling of 96, and then the `extra` walls.
pub fn house(extra: [Wall] = []) -> Layout {
  shell = [
    east_west(0, 0, 200),
    east_west(100, 0, 200),
    north_south(0, 0, 100),
    north_south(200, 0, 100),
  ]
  var built = Layout(copy shell[..], 96)
  for wall in extra { built = built.with_wall(wall) }
  built
}

pub fn spot(built: Layout, x: Int, y: Int) -> Spot {
  built.spot_at(Point { x, y }) else panic("there's no wall at {x}, {y}")
}

// Adds a door of 30 by 80.
pub fn with_door(built: Layout, x: Int, y: Int) -> Layout {
  built.with_opening(spot(built, x, y), :door, 30, 80)
}
