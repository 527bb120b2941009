import ./geometry { reach }
import ./paper

fn door(start: Coordinate) -> Opening { Opening { kind: :door, start, width: 30, height: 80 } }

fn wall_with_door() -> Wall {
  var wall = Wall(:east_west, 0, Span.between(0, 100), 4)
  wall.add_opening(door(50))
  wall
}

test "a wall can shrink as far as its door, and no further" {
  var wall = wall_with_door()
  wall.stretch(Span.between(50, 80))
  expect wall.stretch(Span.between(51, 80)) fails :opening_hangs
  expect wall.stretch(Span.between(50, 79)) fails :opening_hangs
  expect wall.span == Span.between(50, 80) and wall.openings == [door(50)]
}

test "a door has to fit in its wall, beside the others" {
  var wall = wall_with_door()
  expect wall.add_opening(door(-1)) fails :opening_hangs
  expect wall.add_opening(door(80)) fails :opening_hangs
  expect wall.add_opening(door(21)) fails :openings_overlap
  wall.add_opening(door(20))
  expect wall.remove_opening(0) == door(50)
  expect wall.openings == [door(20)]
}

test "a wall has a length, and stays on the sheet" {
  expect Wall(:east_west, 0, Span.between(7, 7), 4) fails :no_length
  expect Wall(:east_west, 0, Span.between(0, reach + 1), 4) fails :off_sheet
  var wall = wall_with_door()
  wall.shift(reach)
  expect wall.shift(1) fails :off_sheet
  expect wall.rect() == Rect { x: Span.between(0, 100), y: Span.between(reach - 2, reach + 2) }
}

// The drag's claims call these two, so they'd share a mistake in either.
test "parallel walls butt and touch as their squares do on graph paper" {
  (axis, thickness) = (each(Axis.all), each(1, 2, 3))
  wall = Wall(axis, 0, Span.between(0, 3), each(1, 2, 3))
  squares = paper.body(wall)
  (east, south) = if axis is :east_west { (1, 0) } else { (0, 1) }
  in_line = squares.flat_map(((x, y)) => [-1, 1].map(step => (x + step * east, y + step * south)))
  for center in -4..=4 {
    for start in -3..=4 {
      other = Wall(axis, center, Span.between(start, start + 2), thickness)
      others = Set.of(paper.body(other))
      if squares.any(square => others.has(square)) { continue }

      expect wall.butts(other) == in_line.any(square => others.has(square))
      expect wall.touches(other)
        == squares.any(square => paper.neighbors(square).any(next => others.has(next)))
    }
  }
}
