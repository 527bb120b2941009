import ./samples { east_west, house, north_south, spot, with_door }

fn dragged(built: Layout, x: Int, y: Int, distance: Int) -> Layout {
  drag_wall(built, spot(built, x, y).wall, distance)
}

test "a dragged wall stretches its corners and partitions, and carries its door" {
  after = dragged(with_door(house([east_west(30, 0, 200)]), 200, 70), 200, 10, 50)
  expect [0, 30, 100].all(y => after.walls.any(wall => wall.center == y and wall.span.high == 250))
  expect after.walls[2] == north_south(0, 0, 100)
  expect spot(after, 250, 70).opening is not none
}

test "a partition slides along the walls that it stands between" {
  expect dragged(house([north_south(60, 0, 100)]), 60, 50, -25) == house([north_south(35, 0, 100)])
}

test "a move that would leave a door hanging beyond its wall is refused" {
  built = with_door(house(), 150, 0)
  expect dragged(built, 200, 50, -33).walls[0].span.high == 167
  expect dragged(built, 200, 50, -34) fails :opening_blocked
  expect dragged(built, 200, 50, -36) fails :opening_hangs
  expect dragged(built, 200, 50, -100) fails :opening_hangs
  expect dragged(built, 0, 50, 140) fails :opening_hangs
}

test "walls of different thicknesses in one line move together" {
  built = house([north_south(60, 0, 50), north_south(60, 50, 100, 8)])
  expect dragged(built, 60, 20, 10) == house([north_south(70, 0, 50), north_south(70, 50, 100, 8)])
}

test "a wall grows when another is dragged past its end" {
  built = house([east_west(50, 0, 80), north_south(60, 0, 50)])
  expect dragged(built, 60, 20, 40) == house([east_west(50, 0, 100), north_south(100, 0, 50)])
}

test "a joint slides onto the next wall in the line" {
  line: List<Wall> = [east_west(50, 0, 80), east_west(50, 80, 200, 8)]
  built = house(line + [north_south(60, 0, 50)])
  expect dragged(built, 60, 20, 40) == house(line + [north_south(100, 0, 50)])
}

test "a wall can't jump over another, turn one inside out, or strand one" {
  expect dragged(
    house([north_south(60, 0, 100), north_south(90, 0, 100)]),
    60,
    50,
    60,
  ) fails :walls_overlap
  expect dragged(house(), 200, 50, -300) fails :no_length
  expect dragged(ell([north_south(160, 20, 50)]), 120, 70, 90) fails :pulled_apart
}

// The partition stops at the thick wall's face, so the thin one doesn't follow it.
test "a drag can't open a gap between two walls in a line" {
  line: List<Wall> = [east_west(50, 0, 80, 12), east_west(50, 80, 140)]
  expect dragged(house(line + [north_south(80, 0, 44)]), 80, 20, -20) fails :pulled_apart
}

test "walls that butt off center stay joined over some width" {
  built = house([north_south(60, 0, 40), north_south(61, 40, 70, 6)])
  expect dragged(built, 61, 60, each(-5, 3)) succeeds
  expect dragged(built, 61, 60, each(-6, 4)) fails :pulled_apart
  expect dragged(built, 60, 20, 6) fails :pulled_apart
}

test "walls that only touch at a corner, or side by side, aren't joined" {
  built = house([north_south(60, 0, 40), north_south(64, each(30, 40), 70)])
  expect dragged(built, 64, 60, 20) succeeds
}

test "a drag can't shorten a wall away from one that butts it off center" {
  line: List<Wall> = [east_west(50, 0, 80), east_west(53, 80, 140)]
  expect dragged(house(line + [north_south(80, 0, 50)]), 80, 20, -20) fails :pulled_apart
}

// The house without its southeast corner, and then the `extra` walls.
fn ell(extra: [Wall] = []) -> Layout {
  shell: List<Wall> = [
    east_west(0, 0, 200),
    east_west(100, 0, 120),
    north_south(0, 0, 100),
    north_south(200, 0, 50),
    east_west(50, 120, 200),
    north_south(120, 50, 100),
  ]
  Layout(shell + extra, 96)
}

test "a wall that's shortened to nothing goes, from either end" {
  expect dragged(ell(), 120, 70, 80).merged() == house()
  expect dragged(ell(), 200, 20, -80).merged() == dragged(house(), 200, 20, -80)
  expect dragged(house([east_west(30, 200, 220)]), 200, 70, 20) == dragged(house(), 200, 70, 20)
}

test "the walls in line with one that goes close up, and take over its joints" {
  (partition, fence) = (north_south(160, 0, 50), east_west(50, 200, 240, 2))
  after = dragged(ell([east_west(50, 0, 120, 2), fence, partition]), 120, 70, 80)
  expect after.merged() == house([east_west(50, 0, 240, 2), partition])
}

// Drags the south wall of a step, which starts at y = `start`, to the middle wall's `end`.
fn closed_step(end: Int, start: Int) -> List<Wall> {
  walls: List<Wall> = [north_south(0, start, 50), east_west(0, 0, end), north_south(30, -50, 0)]
  drag_wall(Layout(walls, 96), 0, end).walls
}

test "a wall only goes if those that it joined touch" {
  expect closed_step(28, 0) == [north_south(28, 0, 50), north_south(30, -50, 0)]
  expect closed_step(30, 2) fails :pulled_apart
  expect closed_step(30, -2) fails :walls_overlap
}

test "the walls that it joined may end up side by side, but not corner to corner" {
  link: List<Wall> = [north_south(0, 0, 50), east_west(0, 2, 28)]
  expect drag_wall(Layout(link + [north_south(30, 0, 50)], 96), 0, 26).walls.size == 2
  expect drag_wall(Layout(link + [north_south(30, -50, 0)], 96), 0, 26) fails :pulled_apart
}

test "a shortened wall stops at the first wall that it would leave, from either end" {
  built = house([20, 40, 160, 180].map(x => north_south(x, -40, 0)))
  expect dragged(built, 200, 50, each(-23, -50, -190)).walls[0] == east_west(0, 0, 180)
  expect dragged(built, 0, 50, each(23, 50, 190)).walls[0] == east_west(0, 20, 200)
}

test "a wall doesn't stop at one that it still touches" {
  expect dragged(house([north_south(180, -40, 0)]), 200, 50, -22).walls[0] == east_west(0, 0, 178)
}

test "an end that's already short of the corner's center line stays put" {
  built = house([north_south(201, -40, 0), north_south(-1, -40, 0)])
  expect dragged(built, 200, 50, -50).walls[0] == east_west(0, 0, 200)
  expect dragged(built, 0, 50, 50).walls[0] == east_west(0, 0, 200)
}

test "a wall that has stopped keeps its door, which the dragged wall may pass but not block" {
  built = with_door(house([north_south(180, -40, 0)]), 150, 0)
  expect spot(dragged(built, 200, 50, -100), 150, 0).opening is not none
  expect dragged(built, 200, 50, -50) fails :opening_blocked
}

test "a joint that passes to the next wall in the line stops nothing" {
  (stub, partition) = (north_south(100, 50, 70), north_south(80, 0, 50))
  built = house([east_west(50, 0, 80, 8), east_west(50, 80, 200), stub, partition])
  expect dragged(built, 80, 20, 40)
    == house([east_west(50, 0, 120, 8), east_west(50, 120, 200), stub, north_south(120, 0, 50)])
}

test "an L that's dragged square keeps as much of its inner wall as a partition needs" {
  partition = north_south(160, 0, 50)
  after = dragged(ell([partition]), 120, 70, 80).merged()
  expect after.walls.size == 6
  expect house([partition, east_west(50, 160, 200)]).walls.all(wall => after.walls.has(wall))
}

test "a dragged wall slides on past one that has stopped, if another carries on" {
  built = ell([north_south(160, 0, 50), east_west(50, 200, 240, 2)])
  expect dragged(built, 120, 70, 100).walls[4] == east_west(50, 160, 200)
}

test "the corner at a wall's far end doesn't let a drag go past where the wall would go" {
  built = ell([east_west(50, 200, 202), east_west(50, 202, 240, 2)])
  expect dragged(built, 120, 70, each(83, 100)) fails :no_length
}

type Thickness = Int where 1 <= it <= 12
type Offset = Int where -15 <= it <= 15

// Two parallel walls, and the jog between them. Other walls may carry on from the jog's ends, as a
// partition or a fence does.
data Step {
  moved: Thickness,
  staying: Thickness,
  jog: Thickness,
  north: Thickness?,
  south: Thickness?,
}

fn Step.staying_wall(self) -> Wall { east_west(0, 80, 200, @staying) }

// The jog runs from `start`, in the wall that stays, to the other's center line at `y`.
fn Step.at(self, start: Int, y: Int) -> Layout {
  var walls: List<Wall> = [east_west(y, 0, 80, @moved), @staying_wall()]
  if y != start { walls.push(north_south(80, start, y, @jog)) }
  if @north is some(thickness) { walls.push(north_south(80, -100, min(y, start), thickness)) }
  if @south is some(thickness) { walls.push(north_south(80, max(y, start), 100, thickness)) }
  Layout(walls, 96).merged()
}

test "a jog of any length stretches from the wall that stays, and goes at exactly nothing" (
  step: Step,
  length: Offset,
  starts_at_face: Bool,
) {
  if length == 0 { return }
  faces = step.staying_wall().faces()
  start = if not starts_at_face { 0 } else if length > 0 { faces.high } else { faces.low }
  (before, y) = (step.at(start, start + length), start + length)

  // A jog that's one wall with a partition or a fence doesn't go, and may be passed.
  is_whole_wall = step.north != step.jog and step.south != step.jog
  for wanted in -15..=15 {
    // With no jog left, the two walls may only be corner to corner.
    if wanted == 0
        and is_whole_wall
        and not east_west(start, 0, 80, step.moved).butts(step.staying_wall()) {
      expect dragged(before, 10, y, -length) fails :pulled_apart
    } else if wanted * length >= 0 {
      after = dragged(before, 10, y, wanted - length).merged()
      expect Set.of(after.walls) == Set.of(step.at(start, start + wanted).walls)
    } else if is_whole_wall {
      expect dragged(before, 10, y, wanted - length) fails :no_length
    }
  }
}

test "a jog that's drawn from a face of the wall that stays keeps that end" {
  (side, length, distance) = (each(-1, 1), each(1, 2, 30), each(1, 20))
  (face, y) = (2 * side, (2 + length) * side)
  walls: List<Wall> = [east_west(y, 0, 80, 8), east_west(0, 80, 200), north_south(80, face, y)]
  expect drag_wall(Layout(walls, 96), 0, distance * side).walls[2]
    == north_south(80, face, y + distance * side)
  expect drag_wall(Layout(walls, 96), 0, -length * side).walls.size == 2
}

test "a short jog that runs on to the dragged wall's far face stretches too" {
  (side, y) = (each(-1, 1), each(1, 2, 3, 30))
  jog = north_south(80, 2 * side, (y + 2) * side)
  walls: List<Wall> = [east_west(y * side, 0, 80), east_west(0, 80, 200), jog]
  expect drag_wall(Layout(walls, 96), 0, 20 * side).walls[2]
    == north_south(80, 2 * side, (y + 22) * side)
}

test "a door slides along its wall, but not off it" {
  built = with_door(house(), 150, 0)
  expect slide_opening(built, 0, 0, -100) == with_door(house(), 50, 0)
  expect slide_opening(built, 0, 0, 36) fails :opening_hangs
}
