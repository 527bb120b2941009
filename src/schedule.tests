import ./geometry { foot, inch }
import ./samples { east_west, house, north_south, spot, with_door }

fn all_finishes(built: Layout) -> List<Finishes> {
  Plan(built, :metric).survey.floors.map(floor => finishes(built, floor))
}

test "a door takes paint and baseboard from both rooms, and a window only paint from one" {
  divided = with_door(house([north_south(60, 0, 100)]), 60, 50)
  built = divided.with_opening(spot(divided, 150, 0), :window, 40, 50)
  expect all_finishes(built) == [
    Finishes { paint: 304 * 96 - 30 * 80, baseboard: 304 - 30 },
    Finishes { paint: 464 * 96 - 30 * 80 - 40 * 50, baseboard: 464 - 30 },
  ]
}

test "a wall that juts into a room is finished on both sides and its end" {
  built = with_door(house([north_south(60, 0, 70)]), 60, 30)
  perimeter = 2 * (196 + 96) + 2 * 68
  expect all_finishes(built)
    == [Finishes { paint: perimeter * 96 - 2 * 30 * 80, baseboard: perimeter - 60 }]
}

// Returns a plan with one room, whose walls' center lines are this far apart.
fn one_room(
  width: Int,
  depth: Int,
  thickness: geometry.Length,
  ceiling: geometry.Length,
) -> Layout {
  (x, y) = (width / 2, depth / 2)
  Layout(
    [
      east_west(-y, -x, x, thickness),
      east_west(y, -x, x, thickness),
      north_south(-x, -y, y, thickness),
      north_south(x, -y, y, thickness),
    ],
    ceiling,
  )
}

test "the list for a room of 12 by 10 feet" {
  built = one_room(150 * inch, 126 * inch, 6 * inch, 8 * foot)
  expect Schedule(Plan(built, :imperial)).text().lines() == [
    `Room       Inside size    Floor ft²  Paint ft²  Baseboard`,
    `Room 1     12'0" × 10'0"     120.00     352.00      44'0"`,
    `All rooms                    120.00     352.00      44'0"`,
    `Walls                         23.00`,
    `Footprint                    143.00`,
  ]
}

test "the largest sizes that can be typed don't overflow" {
  most = 2 * geometry.reach
  var built = one_room(most, most, 2, most)
  for y in 0..20 {
    built = built.with_wall(east_west(y * foot, -most / 2, most / 2))
  }

  expect Schedule(Plan(built, :metric)).totals[2].floor == "1000000.00"
  solid = one_room(most, most, most, most)
  expect Schedule(Plan(solid, :metric)).totals[2].floor == "4000000.00"
}
