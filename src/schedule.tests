import ./geometry { foot, inch, micrometer }
import ./paper { Paper, neighbors, opening_seen }
import ./remodels { enlarged, remodeled }
import ./samples { east_west, house, north_south, spot, with_door }

fn all_finishes(built: Layout) -> List<Finishes> {
  Plan(built, :metric).survey.floors.map(floor => finishes(built, floor))
}

test "a door takes paint and baseboard from both rooms, and a window only paint from one" {
  divided = with_door(house([north_south(60, 0, 100)]), 60, 50)
  built = divided.with_opening(spot(divided, 150, 0), :window, 40, 50)
  expect all_finishes(built) == [
    Finishes { paint: 304 * 96 - 30 * 80, baseboard: 304 - 30 },
    Finishes { paint: 464 * 96 - 30 * 80 - 40 * 50, baseboard: 464 - 30 },
  ]
}

test "a wall that juts into a room is finished on both sides and its end" {
  built = with_door(house([north_south(60, 0, 70)]), 60, 30)
  perimeter = 2 * (196 + 96) + 2 * 68
  expect all_finishes(built)
    == [Finishes { paint: perimeter * 96 - 2 * 30 * 80, baseboard: perimeter - 60 }]
}

// Goes around a room, one square of wall at a time.
fn finishes_on_paper(built: Layout, model: Paper, room: [paper.Square]) -> Finishes {
  var paint = 0, baseboard = 0
  for square in room {
    for next in neighbors(square) {
      if not model.walls.has(next) { continue }
      opening = opening_seen(built.walls, square, next)
      paint += built.ceiling - (opening?.height else 0)
      if opening?.kind is not some(:door) { baseboard += 1 }
    }
  }

  Finishes { paint, baseboard }
}

test "each room's paint and baseboard are those counted on graph paper" (seed: u64) {
  built = remodeled(seed)
  model = Paper.of_walls(built.walls)
  expect all_finishes(built) == model.rooms.map(room => finishes_on_paper(built, model, room))
}

// A square is a foot or a meter here, so the figures are whole numbers.
test "the list has each room's figures from graph paper, and their totals" (
  seed: u64,
  shown_in: Units,
) {
  built = remodeled(seed)
  model = Paper.of_walls(built.walls)
  needed = model.rooms.map(room => finishes_on_paper(built, model, room))
  floors = model.rooms.map(room => room.size)
  listed = Schedule(Plan(enlarged(built, shown_in.large), shown_in))

  expect listed.rooms.map(row => row.cells()[2..].join("|"))
    == List.filled_by(floors.size, room => figures(floors[room], needed[room], shown_in))
  total = Finishes {
    paint: needed.sum(room => room.paint),
    baseboard: needed.sum(room => room.baseboard),
  }

  expect listed.totals.map(row => "{row.name}|{row.floor}|{row.paint}|{row.baseboard}") == [
    "All rooms|{figures(floors.sum(), total, shown_in)}",
    "Walls|{model.walls.size}.00||",
    "Footprint|{model.walls.size + floors.sum()}.00||",
  ]
}

fn figures(floor: Int, needed: Finishes, shown_in: Units) -> Text {
  baseboard = match shown_in {
    :metric => "{needed.baseboard}.00 m"
    :imperial if needed.baseboard == 0 => `0"`
    :imperial => "{needed.baseboard}'0\""
  }

  "{floor}.00|{needed.paint}.00|{baseboard}"
}

// Each room needs 9.604 m² of paint and 4.0004 m of baseboard.
test "the totals of paint and baseboard are rounded from their exact sums" {
  side = 1_000_100 * micrometer + 2
  long = [0, side].map(y => east_west(y, 0, 2 * side, 2))
  short = [0, side, 2 * side].map(x => north_south(x, 0, side, 2))
  listed = Schedule(Plan(Layout(long + short, 2_400_760 * micrometer), :metric))
  expect listed.rooms.all(row => row.paint == "9.60" and row.baseboard == "4.00 m")
  expect listed.totals[0]
    == Row { name: "All rooms", floor: "2.00", paint: "19.21", baseboard: "8.001 m" }
}

// Returns a plan with one room, whose walls' center lines are this far apart.
fn one_room(
  width: Int,
  depth: Int,
  thickness: geometry.Length,
  ceiling: geometry.Length,
) -> Layout {
  (x, y) = (width / 2, depth / 2)
  Layout(
    [
      east_west(-y, -x, x, thickness),
      east_west(y, -x, x, thickness),
      north_south(-x, -y, y, thickness),
      north_south(x, -y, y, thickness),
    ],
    ceiling,
  )
}

test "the list for a room of 12 by 10 feet" {
  built = one_room(150 * inch, 126 * inch, 6 * inch, 8 * foot)
  expect Schedule(Plan(built, :imperial)).text().lines() == [
    `Room       Inside size    Floor ft²  Paint ft²  Baseboard`,
    `Room 1     12'0" × 10'0"     120.00     352.00      44'0"`,
    `All rooms                    120.00     352.00      44'0"`,
    `Walls                         23.00`,
    `Footprint                    143.00`,
  ]
}

test "the largest sizes that can be typed don't overflow" {
  most = 2 * geometry.reach
  var built = one_room(most, most, 2, most)
  for y in 0..20 {
    built = built.with_wall(east_west(y * foot, -most / 2, most / 2))
  }

  expect Schedule(Plan(built, :metric)).totals[2].floor == "1000000.00"
  solid = one_room(most, most, most, most)
  expect Schedule(Plan(solid, :metric)).totals[2].floor == "4000000.00"
}
