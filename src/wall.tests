import ./geometry { reach }

fn door(start: Coordinate) -> Opening { Opening { kind: :door, start, width: 30, height: 80 } }

fn wall_with_door() -> Wall {
  var wall = Wall(:east_west, 0, Span.between(0, 100), 4)
  wall.add_opening(door(50))
  wall
}

test "a wall can shrink as far as its door, and no further" {
  var wall = wall_with_door()
  wall.stretch(Span.between(50, 80))
  expect wall.stretch(Span.between(51, 80)) fails :opening_hangs
  expect wall.stretch(Span.between(50, 79)) fails :opening_hangs
  expect wall.span == Span.between(50, 80) and wall.openings == [door(50)]
}

test "a door has to fit in its wall, beside the others" {
  var wall = wall_with_door()
  expect wall.add_opening(door(-1)) fails :opening_hangs
  expect wall.add_opening(door(80)) fails :opening_hangs
  expect wall.add_opening(door(21)) fails :openings_overlap
  wall.add_opening(door(20))
  expect wall.remove_opening(0) == door(50)
  expect wall.openings == [door(20)]
}

test "a wall has a length, and stays on the sheet" {
  expect Wall(:east_west, 0, Span.between(7, 7), 4) fails :no_length
  expect Wall(:east_west, 0, Span.between(0, reach + 1), 4) fails :off_sheet
  var wall = wall_with_door()
  wall.shift(reach)
  expect wall.shift(1) fails :off_sheet
  expect wall.rect() == Rect { x: Span.between(0, 100), y: Span.between(reach - 2, reach + 2) }
}
