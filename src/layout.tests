import random
import ./drag { drag_wall }
import ./paper
import ./remodels { Edit, any_edit, apply, hut }
import ./samples { east_west, house, north_south, spot, with_door }
import ./survey { Survey }

fn room_areas(built: Layout) -> List<geometry.Area> { Survey(built.solids()).areas.rooms }

test "corners are filled, even between walls of different thicknesses" {
  thick = house().with_thickness(spot(house(), 0, 50), 20)
  expect Survey(thick.solids()).areas.footprint == 212 * 104
  expect room_areas(thick) == [188 * 96]
}

test "a wall that only reaches another's face still closes a room" {
  expect room_areas(house([north_south(60, 2, 98)])) == [56 * 96, 136 * 96]
  expect room_areas(house([north_south(60, 2, 97)])).size == 1
}

test "tracing over a wall builds only what's new" {
  expect house([east_west(0, 150, 300)]).walls.has(east_west(0, 0, 300))
  expect house([east_west(0, -50, 300, 6)]).walls[4..]
    == [east_west(0, -50, 0, 6), east_west(0, 200, 300, 6)]
  expect house([east_west(0, 10, 20)]) == house()
  expect house([east_west(3, 10, 20)]) fails :walls_overlap
}

test "only the section between junctions is knocked out, with its doors" {
  built =
    with_door(with_door(house([north_south(60, 0, 100), north_south(140, 0, 100)]), 30, 0), 100, 0)
  left = built.without(spot(built, 70, 0))
  expect room_areas(left) == [56 * 96, 56 * 96]
  expect left.walls.flat_map(wall => wall.openings.map(opening => opening.start)) == [15]

  rebuilt = left.with_wall(east_west(0, 60, 140))
  expect rebuilt.walls.size == 6 and spot(rebuilt, 30, 0).opening is not none
}

test "a door can be replaced, or walled up" {
  built = with_door(house(), 100, 0)
  glazed = built.with_opening(spot(built, 90, 0), :window, 50, 40)
  expect glazed.walls[0].openings == [Opening { kind: :window, start: 75, width: 50, height: 40 }]
  expect built.without(spot(built, 90, 0)) == house()
}

test "a door keeps clear of other walls, and of the ceiling" {
  built = with_door(house(), 17, 0)
  expect with_door(house(), 16, 0) fails :opening_blocked
  expect with_door(house(), 14, 0) fails :opening_hangs
  expect built.with_wall(north_south(33, 0, 100)) fails :opening_blocked
  expect built.with_wall(east_west(4, 20, 60)) fails :opening_blocked
  expect Layout(built.walls, 79) fails :opening_too_tall
}

test "a wall keeps its doors and windows when it's extended, or joined by a new thickness" {
  built = with_door(house([east_west(0, 200, 300, 6)]), 250, 0)
  glazed = built.with_opening(spot(built, 100, 0), :window, 40, 50)
  for after in [
    glazed.with_wall(east_west(0, -50, 0)),
    glazed.with_thickness(spot(glazed, 210, 0), 4),
  ] {
    expect spot(after, 100, 0).opening is not none and spot(after, 250, 0).opening is not none
  }
}

// The model doesn't know one wall from the next. It has the thickness of each unit of center line,
// and where each door or window is.
data Line { axis: Axis, center: Int }
data Pieces { thicknesses: Map<(Line, Int), Int> = Map(), openings: Set<(Line, Opening)> = Set() }

fn line_of(wall: Wall) -> Line { Line { axis: wall.axis, center: wall.center } }

fn pieces_of(built: Layout) -> Pieces {
  var pieces = Pieces {}
  for wall in built.walls {
    for along in wall.span.low..wall.span.high {
      pieces.thicknesses[(line_of(wall), along)] = wall.thickness
    }

    for opening in wall.openings { pieces.openings.add((line_of(wall), opening)) }
  }

  pieces
}

// Walks each way from the spot, until the wall ends or another joins it short of its ends.
fn between_junctions(built: Layout, at: Spot) -> (Int, Int) {
  wall = built.walls[at.wall]
  ends = [wall.span.low, wall.span.high]
  junctions = built.walls
    .filter(
      other => paper.are_joined(wall, other)
        and not ends.any(end => paper.is_between_faces(other, end))
    )
    .map(other => other.center)

  var from = at.along, to = min(at.along + 1, wall.span.high)
  while from > wall.span.low and not junctions.has(from) { from -= 1 }
  while to < wall.span.high and not junctions.has(to) { to += 1 }
  (from, to)
}

fn pieces_after(built: Layout, change: Edit) -> Pieces {
  var pieces = pieces_of(built)
  match change {
    :build(drawn) => for along in drawn.span.low..drawn.span.high {
      _ = pieces.thicknesses.get_or_insert((line_of(drawn), along), drawn.thickness)
    }
    :thicken(at, thickness) => {
      wall = built.walls[at.wall]
      for along in wall.span.low..wall.span.high {
        pieces.thicknesses[(line_of(wall), along)] = thickness
      }
    }
    :set_opening(at, kind, width, height) => {
      wall = built.walls[at.wall]
      var middle = at.along
      if at.opening is some(index) {
        replaced = wall.openings[index]
        _ = pieces.openings.swap_remove((line_of(wall), replaced))
        middle = replaced.start + replaced.width / 2
      }

      pieces.openings.add(
        (line_of(wall), Opening { kind, start: middle - width / 2, width, height })
      )
    }
    :knock_out(at) => {
      wall = built.walls[at.wall]
      if at.opening is some(index) {
        _ = pieces.openings.swap_remove((line_of(wall), wall.openings[index]))
      } else {
        (from, to) = between_junctions(built, at)
        pieces.thicknesses.retain(
          ((line, along), _) => line != line_of(wall) or not (from <= along < to)
        )
        pieces.openings.retain(
          ((line, opening)) => line != line_of(wall) or not (from <= opening.start < to)
        )
      }
    }
    :slide(index, position, distance) => {
      wall = built.walls[index]
      slid = wall.openings[position]
      _ = pieces.openings.swap_remove((line_of(wall), slid))
      pieces.openings.add((line_of(wall), Opening { ..slid, start: slid.start + distance }))
    }
    // Where a drag puts each wall is proved, so this only checks the merging that follows it.
    :drag(index, distance) => pieces = pieces_of(drag_wall(built, index, distance))
  }

  pieces
}

fn has_walls_to_merge(built: Layout) -> Bool {
  built.walls.any(wall => built.walls.any(next => {
    line_of(next) == line_of(wall)
      and next.thickness == wall.thickness
      and next.span.low == wall.span.high
  }))
}

test "an edit changes the walls, doors and windows that it's meant to, and no others" (seed: u64) {
  var rng = random.new(seed), before = hut()
  for _ in 0..40 {
    change = any_edit(edit rng, before)
    after = apply(before, change) catch _ {
      expect change is not :knock_out(_)
      continue
    }

    expected = pieces_after(before, change)
    expect pieces_of(after) == expected
    expect after.walls.sum(wall => wall.openings.size) == expected.openings.size
    expect after.ceiling == before.ceiling and not has_walls_to_merge(after)
    before = after
  }
}
