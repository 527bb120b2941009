// Random remodels of a hut that's small enough to be drawn on graph paper.
import random
import ./drag { drag_wall, slide_opening }
import ./geometry { Axis, Length, Span }
import ./layout { Layout, Spot }
import ./plan { Plan }
import ./samples { east_west, north_south }
import ./survey { Survey }
import ./wall { Opening, OpeningKind, Wall }

pub type Edit =
  | build(Wall)
  | thicken(Spot, Length)
  | set_opening(Spot, OpeningKind, width: Length, height: Length)
  | knock_out(Spot)
  | slide(wall: Size, opening: Size, distance: Int)
  | drag(wall: Size, distance: Int)

// 24 by 16 between center lines, with a ceiling of 9.
pub fn hut() -> Layout {
  Layout(
    [
      east_west(0, 0, 24, 2),
      east_west(16, 0, 24, 2),
      north_south(0, 0, 16, 2),
      north_south(24, 0, 16, 2),
    ],
    9,
  )
}

// A hut whose east wall is in two parts, off center. They butt, touch at a corner or lap. A stub on
// the west wall is level with the jog.
pub fn jogged_hut(edit rng: random.Rng) -> Layout {
  (jog, offset) = (4 + rng.below(9), [-2, -1, 1, 2][rng.below(4)])
  lap = if offset.abs() == 2 { rng.below(3) } else { 0 }
  Layout(
    [
      east_west(0, 0, 24, 2),
      east_west(16, 0, 24 + offset, 2),
      north_south(0, 0, 16, 2),
      north_south(24, 0, jog, 2),
      north_south(24 + offset, jog - lap, 16, 2),
      east_west(jog, 0, 4 + rng.below(17), 2),
    ],
    9,
  )
}

// Each wall's position in the list, with each distance that lines it up with a wall or a wall's
// end.
pub fn drags_to_stations(built: Layout) -> List<(Size, Int)> {
  var drags = List<(Size, Int)>()
  for index, wall in built.walls {
    for station in built.stations(wall.axis.other()) {
      if station != wall.center { drags.push((index, station - wall.center)) }
    }
  }

  drags
}

pub fn apply(built: Layout, change: Edit) -> Layout {
  match change {
    :build(drawn) => built.with_wall(drawn)
    :thicken(spot, thickness) => built.with_thickness(spot, thickness)
    :set_opening(spot, kind, width, height) => built.with_opening(spot, kind, width, height)
    :knock_out(spot) => built.without(spot)
    :slide(wall, opening, distance) => slide_opening(built, wall, opening, distance)
    :drag(wall, distance) => drag_wall(built, wall, distance).merged()
  }
}

// The same, but the names follow, and the edit has to pass a plan's checks too.
pub fn apply_to_plan(home: Plan, change: Edit) -> Plan {
  if change is :drag(grabbed, distance) { return home.with_wall_dragged(grabbed, distance) }
  home.with_layout(apply(home.layout, change))
}

// Tries some edits on the hut, and returns it with those that were allowed.
pub fn remodeled(seed: u64, edits: Int = 40) -> Layout {
  var rng = random.new(seed)
  edited(edit rng, hut(), edits)
}

// A house that has some walls, and a remodel of it.
pub fn before_and_after(seed: u64) -> (Layout, Layout) {
  var rng = random.new(seed), before = edited(edit rng, hut(), 30)
  if before.walls.is_empty() { before = hut() }
  (before, edited(edit rng, before, 30))
}

fn edited(edit rng: random.Rng, take built: Layout, edits: Int) -> Layout {
  for _ in 0..edits {
    built = apply(built, any_edit(edit rng, built)) catch _ { continue }
  }

  built
}

// The same plan, with each square `scale` wide. A wall of odd thickness has its center line moved
// by half a square, so that its faces stay on the lines.
pub fn enlarged(built: Layout, scale: Int) -> Layout {
  require scale % 2 == 0

  var walls = List<Wall>()
  for wall in built.walls {
    center = wall.center * scale + wall.thickness % 2 * scale / 2
    span = Span { low: wall.span.low * scale, high: wall.span.high * scale }
    var large = Wall(wall.axis, center, span, wall.thickness * scale)
    for opening in wall.openings {
      large.add_opening(Opening {
        ..opening,
        start: opening.start * scale,
        width: opening.width * scale,
        height: opening.height * scale,
      })
    }

    walls.push(large)
  }

  Layout(walls, built.ceiling * scale)
}

// A seed gives edits that more often fit the walls than generated values would.
pub fn any_edit(edit rng: random.Rng, built: Layout, longest_drag: Int = 6) -> Edit {
  if built.walls.is_empty() { return :build(any_wall(edit rng, built)) }
  index = rng.below(built.walls.size)
  chosen = built.walls[index]
  along = chosen.span.low + rng.below(chosen.span.length() + 1)
  spot = Spot {
    wall: index,
    along,
    opening: chosen.openings.find_where(opening => opening.span().has(along)),
  }

  match rng.below(12) {
    0 => :thicken(spot, 1 + rng.below(4))
    1 => :knock_out(spot)
    2..=5 => :set_opening(spot, OpeningKind.all[rng.below(2)], 1 + rng.below(3), 6 + rng.below(5))
    6 if not chosen.openings.is_empty() =>
      :slide(index, rng.below(chosen.openings.size), rng.below(9) - 4)
    6 | 7 => :drag(index, rng.below(2 * longest_drag + 1) - longest_drag)
    else => :build(any_wall(edit rng, built))
  }
}

// A third of the walls go all the way across.
fn any_wall(edit rng: random.Rng, built: Layout) -> Wall {
  axis = Axis.all[rng.below(2)]
  (center, from, to) = if rng.below(3) == 0 {
    stations = built.stations(axis)
    (
      2 + rng.below(if axis is :east_west { 13 } else { 21 }),
      stations.first() else 0,
      stations.last() else 0,
    )
  } else {
    (
      any_place(edit rng, built, axis.other()),
      any_place(edit rng, built, axis),
      any_place(edit rng, built, axis),
    )
  }

  span = Span.between(from, if to == from { from + 5 } else { to })
  thickness = [1, 2, 2, 2, 3, 4][rng.below(6)]
  Wall(axis, center, span, thickness) catch _ { panic("it has a length, and is on the sheet") }
}

// Half the places are in line with a wall, and others just miss one.
fn any_place(edit rng: random.Rng, built: Layout, axis: Axis) -> Int {
  station = rng.choice(built.stations(axis)) else 0
  match rng.below(6) {
    0..=2 => station
    3 => station + rng.below(5) - 2
    else => rng.below(29) - 2
  }
}

test "a remodel often has several rooms, doors and windows" {
  samples = List.filled_by(20, seed => remodeled(u64(seed)))
  expect samples.count(built => Survey(built.solids()).floors.size >= 3) >= 5
  expect samples.count(built => built.walls.sum(wall => wall.openings.size) >= 3) >= 10
}
