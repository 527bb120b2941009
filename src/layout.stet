// All of a home's walls, and the edits that build and remove them. An edit returns a new Layout, so
// one that's refused changes nothing.
import ./geometry { Axis, Coordinate, Length, Point, Rect, Span }
import ./refusal { Refusal }
import ./wall { Opening, OpeningKind, Wall }
import ./wall_rules { Sliver, are_apart, is_in, stands }

pub type Layout { pub readonly walls: List<Wall>, pub readonly ceiling: Length }
  claim is_sound(@walls, @ceiling)

pub spec fn is_sound(walls: [Wall], ceiling: Int) -> Bool {
  every index in 0..walls.size { fits_in(walls, index, ceiling) }
}

spec fn fits_in(walls: [Wall], index: Int, ceiling: Int) -> Bool {
  wall = walls.get(index) else return false
  wall.has_length()
    and (every opening in wall.openings { opening.height <= ceiling })
    and every other_index, other in walls { other_index == index or is_clear_of(wall, other) }
}

// Parallel walls don't overlap, and no wall stands in or against another's door or window.
spec fn is_clear_of(wall: Wall, other: Wall) -> Bool {
  along = other.rect().along(wall.axis)
  across = other.rect().across(wall.axis)
  (other.axis != wall.axis or not along.overlaps(wall.span) or not across.overlaps(wall.faces()))
    and every opening in wall.openings {
      not along.overlaps(opening.span()) or not across.touches(wall.faces())
    }
}

// Every edit and every saved plan comes through here.
pub fn Layout.new(take walls: List<Wall>, ceiling: Length) -> Layout {
  claim succeeds == is_sound(old walls, ceiling)
  claim if succeeds { result.walls == old walls and result.ceiling == ceiling }

  for index in 0..walls.size { check_wall(walls, index, ceiling) }
  Layout { walls, ceiling }
}

pub fn Layout.empty(ceiling: Length) -> Layout { Layout { walls: [], ceiling } }

fn check_wall(walls: [Wall], index: Size, ceiling: Length) {
  claim succeeds == fits_in(walls, index, ceiling)

  wall = walls[index]
  if not wall.has_length() { fail Refusal.no_length }
  if wall.openings.any(opening => opening.height > ceiling) { fail Refusal.opening_too_tall }
  for other_index, other in walls {
    if other_index == index or not other.rect().touches(wall.rect()) { continue }
    if other.axis == wall.axis and other.rect().overlaps(wall.rect()) { fail Refusal.walls_overlap }

    contact = other.rect().along(wall.axis)
    if wall.openings.any(opening => opening.span().overlaps(contact)) {
      fail Refusal.opening_blocked
    }
  }
}

// The ground that a wall stands on. An end that meets another wall runs on to that wall's far face,
// which fills the corner.
pub fn Layout.solid(self, wall: Wall) -> Rect {
  claim result.across(wall.axis) == wall.faces()
  claim every along: Int {
    result.along(wall.axis).has(along) == runs_to(wall, @walls, along)
  }

  var span = wall.span
  for other in @walls {
    invariant span.covers(wall.span)

    if wall.meets(other) { span = span.hull(other.faces()) }
  }

  Rect.on(wall.axis, span, wall.faces())
}

pub spec fn runs_to(wall: Wall, others: [Wall], along: Int) -> Bool {
  wall.span.low <= along <= wall.span.high or any other in others {
    wall.meets(other) and other.faces().low <= along <= other.faces().high
  }
}

pub fn Layout.solids(self) -> List<Rect> { @walls.map(wall => @solid(wall)) }

// The doors and windows that a filled corner stands in or against, each with its wall's axis and
// center line. That can happen just past the end of a wall that's alongside its own.
pub fn Layout.blocked_by_corners(self) -> Set<(Axis, Coordinate, Opening)> {
  solids = @solids()
  var blocked = Set<(Axis, Coordinate, Opening)>()
  for index, wall in @walls {
    for other_index, solid in solids {
      if other_index == index or not solid.touches(wall.rect()) { continue }
      for opening in wall.openings {
        if opening.span().overlaps(solid.along(wall.axis)) {
          blocked.add((wall.axis, wall.center, opening))
        }
      }
    }
  }

  blocked
}

// The smallest rectangle around the walls, if there are any.
pub fn Layout.bounds(self) -> Rect? {
  var bounds = (try @walls.first()).rect()
  for wall in @walls { bounds = bounds.hull(wall.rect()) }
  bounds
}

// The places along an axis, in order, where a wall ends or has its center line.
pub fn Layout.stations(self, axis: Axis) -> List<Int> {
  var stations = List<Int>()
  for wall in @walls {
    if wall.axis == axis {
      stations.extend([wall.span.low, wall.span.high])
    } else {
      stations.push(wall.center)
    }
  }

  stations.sort()
  stations.dedup()
  stations
}

// A place on a wall. `wall` and `opening` are positions in their lists.
pub data Spot { wall: Size, along: Int, opening: Size? }

pub fn Layout.spot_at(self, point: Point) -> Spot? {
  index = try @walls.find_where(wall => wall.rect().has(point))
  wall = @walls[index]
  along = point.along(wall.axis)
  Spot {
    wall: index,
    along,
    opening: wall.openings.find_where(opening => opening.span().has(along)),
  }
}

// The wall along `axis` that has the most of its face on the east or south side of `inside`.
pub fn Layout.wall_beyond(self, inside: Rect, axis: Axis) -> Size? {
  contacts = @walls.map(wall => {
    is_flush = wall.axis == axis and wall.faces().low == inside.across(axis).high
    if is_flush { @solid(wall).along(axis).shared(inside.along(axis)).length() } else { 0 }
  })

  best = try contacts.find_max_by(contact => contact)
  if contacts[best] > 0 { best } else { none }
}

// The part of a wall around `spot`, as far as the next junction or end on each side.
pub fn Layout.section(self, spot: Spot) -> Span {
  wall = @walls[spot.wall]
  var section = wall.span
  for other in @walls {
    is_at_end = other.faces().has(wall.span.low) or other.faces().has(wall.span.high)
    if is_at_end or not wall.meets(other) { continue }
    if other.center <= spot.along {
      section.low = max(section.low, other.center)
    } else {
      section.high = min(section.high, other.center)
    }
  }

  section
}

// Whether `walls` has this opening of `wall`, in the same place and of the same kind and size.
pub spec fn has_opening(walls: [Wall], wall: Wall, opening: Opening) -> Bool {
  any other in walls {
    other.axis == wall.axis and other.center == wall.center and other.openings.has(opening)
  }
}

pub spec fn keeps_openings(before: [Wall], after: [Wall]) -> Bool {
  every wall in before {
    every opening in wall.openings { has_opening(after, wall, opening) }
  }
}

// Whether every opening is kept, other than the one at `position` in the wall at `chosen`.
pub spec fn keeps_other_openings(
  before: [Wall],
  after: [Wall],
  chosen: Size,
  position: Size?,
) -> Bool {
  every index, wall in before {
    every at, opening in wall.openings {
      (index == chosen and position == at) or has_opening(after, wall, opening)
    }
  }
}

// Builds the parts of `drawn` that aren't built yet, so a new room can be traced over a shared
// wall.
pub fn Layout.with_wall(self, drawn: Wall) -> Layout {
  claim if succeeds { keeps_openings(@walls, result.walls) }

  var parts: List<Wall> = [drawn]
  for wall in @walls {
    if wall.continues(drawn) { parts = parts.flat_map(part => part.without(wall.span)) }
  }

  var walls = @walls
  for part in parts { merge_into(edit walls, part) }

  Layout(walls, @ceiling)
}

// Adds a wall, as one with any of the same thickness that it continues.
pub fn merge_into(edit walls: List<Wall>, take wall: Wall) {
  claim if succeeds {
    keeps_openings(old walls, walls) and keeps_openings([old wall], walls)
  }

  claim if succeeds {
    every sliver: Sliver {
      stands(sliver, walls) == (stands(sliver, old walls) or is_in(sliver, old wall))
    }
  }

  claim if succeeds and are_apart(old walls) { are_apart(walls) }

  while walls.find_where(other => other.continues(wall) and other.thickness == wall.thickness)
      is some(index) {
    invariant if are_apart(old walls) { are_apart(walls) }

    other = walls.remove(index)
    wall.stretch(wall.span.hull(other.span))
    for opening in other.openings { wall.add_opening(opening) }
  }

  walls.push(wall)
}

// Makes one wall of those of one thickness that meet end to end.
pub fn Layout.merged(self) -> Layout {
  claim if succeeds { keeps_openings(@walls, result.walls) }

  var walls = List<Wall>()
  for done, wall in @walls {
    invariant keeps_openings(@walls[..done], walls)

    merge_into(edit walls, wall)
  }

  Layout(walls, @ceiling)
}

pub fn Layout.with_thickness(self, spot: Spot, thickness: Length) -> Layout {
  claim if succeeds { keeps_openings(@walls, result.walls) }

  var walls = @walls
  var wall = walls.remove(spot.wall)
  wall.thickness = thickness
  merge_into(edit walls, wall)
  Layout(walls, @ceiling)
}

// Centers an opening on `spot`, or puts it in place of the one that's there.
pub fn Layout.with_opening(
  self,
  spot: Spot,
  kind: OpeningKind,
  width: Length,
  height: Length,
) -> Layout {
  claim if succeeds {
    keeps_other_openings(@walls, result.walls, spot.wall, spot.opening)
  }

  var walls = @walls
  edit wall = walls[spot.wall]
  middle = if spot.opening is some(index) {
    wall.remove_opening(index).span().middle()
  } else {
    spot.along
  }

  start = Coordinate.of(Span.around(middle, width).low) else fail Refusal.opening_hangs
  wall.add_opening(Opening { kind, start, width, height })
  Layout(walls, @ceiling)
}

// Walls up the opening at `spot`, or else knocks out that section with the openings in it.
pub fn Layout.without(self, spot: Spot) -> Layout {
  claim if succeeds and spot.opening is not none {
    keeps_other_openings(@walls, result.walls, spot.wall, spot.opening)
  }

  // Only the doors and windows in the section go with it.
  claim if succeeds and spot.opening is none {
    every index, wall in @walls {
      every opening in wall.openings {
        (index == spot.wall and opening.span().overlaps(@section(spot)))
          or has_opening(result.walls, wall, opening)
      }
    }
  }

  var walls = @walls
  if spot.opening is some(index) {
    _ = walls[spot.wall].remove_opening(index)
  } else {
    wall = walls.remove(spot.wall)
    walls += wall.without(@section(spot))
  }

  Layout(walls, @ceiling)
}
