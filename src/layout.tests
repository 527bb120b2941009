import ./samples { east_west, house, north_south, spot, with_door }
import ./survey { Survey }

fn room_areas(built: Layout) -> List<Int> { Survey(built.solids()).areas.rooms }

test "corners are filled, even between walls of different thicknesses" {
  thick = house().with_thickness(spot(house(), 0, 50), 20)
  expect Survey(thick.solids()).areas.footprint == 212 * 104
  expect room_areas(thick) == [188 * 96]
}

test "a wall that only reaches another's face still closes a room" {
  expect room_areas(house([north_south(60, 2, 98)])) == [56 * 96, 136 * 96]
  expect room_areas(house([north_south(60, 2, 97)])).size == 1
}

test "tracing over a wall builds only what's new" {
  expect house([east_west(0, 150, 300)]).walls.has(east_west(0, 0, 300))
  expect house([east_west(0, -50, 300, 6)]).walls[4..]
    == [east_west(0, -50, 0, 6), east_west(0, 200, 300, 6)]
  expect house([east_west(0, 10, 20)]) fails :already_built
  expect house([east_west(3, 10, 20)]) fails :walls_overlap
}

test "only the section between junctions is knocked out, with its doors" {
  built =
    with_door(with_door(house([north_south(60, 0, 100), north_south(140, 0, 100)]), 30, 0), 100, 0)
  left = built.without(spot(built, 70, 0))
  expect room_areas(left) == [56 * 96, 56 * 96]
  expect left.walls.flat_map(wall => wall.openings.map(opening => opening.start)) == [15]

  rebuilt = left.with_wall(east_west(0, 60, 140))
  expect rebuilt.walls.size == 6 and spot(rebuilt, 30, 0).opening is not none
}

test "a door can be replaced, or walled up" {
  built = with_door(house(), 100, 0)
  glazed = built.with_opening(spot(built, 90, 0), :window, 50, 40)
  expect glazed.walls[0].openings == [Opening { kind: :window, start: 75, width: 50, height: 40 }]
  expect built.without(spot(built, 90, 0)) == house()
}

test "a door keeps clear of other walls, and of the ceiling" {
  built = with_door(house(), 17, 0)
  expect with_door(house(), 16, 0) fails :opening_blocked
  expect with_door(house(), 14, 0) fails :opening_hangs
  expect built.with_wall(north_south(33, 0, 100)) fails :opening_blocked
  expect built.with_wall(east_west(4, 20, 60)) fails :opening_blocked
  expect Layout(built.walls, 79) fails :opening_too_tall
}
