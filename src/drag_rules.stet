// The terms that a drag's claims are written in. None of this runs.
import ./wall { Wall }

pub spec fn ends_on(wall: Wall, other: Wall) -> Bool {
  wall.meets(other) and (other.faces().has(wall.span.low) or other.faces().has(wall.span.high))
}

// The walls are parallel, and their ends touch over some width.
pub spec fn are_end_to_end(wall: Wall, other: Wall) -> Bool {
  wall.axis == other.axis
    and (wall.span.high == other.span.low or other.span.high == wall.span.low)
    and max(wall.faces().low, other.faces().low) < min(wall.faces().high, other.faces().high)
}

// A wall at right angles meets both.
pub spec fn are_bridged(walls: [Wall], wall: Wall, other: Wall) -> Bool {
  any across in walls { across.meets(wall) and across.meets(other) }
}

// Only the line moves sideways, and only the walls that meet it change their length.
pub spec fn moves_with(before: Wall, after: Wall, line: [Wall], distance: Int) -> Bool {
  if after.axis != before.axis or after.thickness != before.thickness { return false }
  if line.has(before) {
    return after.center == before.center + distance and after.span == before.span
  }

  if line.any(moved => before.meets(moved)) {
    after.center == before.center
  } else {
    after == before
  }
}

// `after` has every wall in `before`, in order, including any that has no length left.
pub spec fn is_allowed(before: [Wall], after: [Wall], line: [Wall], distance: Int) -> Bool {
  is_dragged(before, after, line, distance)
    and is_path_clear(before, line, distance)
    and keeps_joints(before, after)
    and leaves_no_gap(after)
}

pub spec fn is_dragged(before: [Wall], after: [Wall], line: [Wall], distance: Int) -> Bool {
  after.size == before.size
    and every index, wall in before { ends_up(wall, after[index], before, line, distance) }
}

// Just where a drag puts one of the walls. An end that's on the line goes with it. Otherwise a wall
// that the line slides off grows to follow it, unless another carries on from that end.
pub spec fn ends_up(wall: Wall, after: Wall, walls: [Wall], line: [Wall], distance: Int) -> Bool {
  if after.openings != wall.openings or not moves_with(wall, after, line, distance) { return false }
  if line.has(wall) or not line.any(moved => wall.meets(moved)) { return true }

  (low, high) = (wall.span.low, wall.span.high)
  is_low_held = any moved in line { wall.meets(moved) and moved.faces().has(low) }
  is_high_held = any moved in line { wall.meets(moved) and moved.faces().has(high) }
  target = line[0].center + distance
  grows_low = target < low
    and not any other in walls { other.continues(wall) and other.span.low < low }
  grows_high = target > high
    and not any other in walls { other.continues(wall) and other.span.high > high }
  if is_low_held or is_high_held {
    after.span.low == low + (if is_low_held { distance } else { 0 })
      and after.span.high == high + (if is_high_held { distance } else { 0 })
  } else {
    after.span.low == (if grows_low { target } else { low })
      and after.span.high == (if grows_high { target } else { high })
  }
}

// No wall alongside the line is anywhere between where it starts and where it ends.
pub spec fn is_path_clear(walls: [Wall], line: [Wall], distance: Int) -> Bool {
  every moved in line {
    every wall in walls {
      wall == moved
        or wall.axis != moved.axis
        or not wall.span.overlaps(moved.span)
        or wall.faces().high <= moved.faces().low + min(distance, 0)
        or wall.faces().low >= moved.faces().high + max(distance, 0)
    }
  }
}

pub spec fn keeps_joints(before: [Wall], after: [Wall]) -> Bool {
  after.size == before.size and every a in 0..before.size {
    every b in 0..a { keeps_joint(before, after, a, b) }
  }
}

// Walls that met at right angles still do, or else others in their lines do. Walls that butted
// still do, unless they were off center with a wall across the joint.
pub spec fn keeps_joint(before: [Wall], after: [Wall], a: Int, b: Int) -> Bool {
  if not (0 <= b < a < before.size and after.size == before.size) { return false }
  (wall, other) = (before[a], before[b])
  is_held = wall.center == other.center or not are_bridged(before, wall, other)
  (if wall.meets(other) { lines_meet(after, a, b) })
    and (if wall.butts(other) and is_held { after[a].butts(after[b]) })
}

// Any two walls that are joined to one with no length touch each other.
pub spec fn leaves_no_gap(walls: [Wall]) -> Bool {
  every gone in walls {
    gone.has_length() or every wall in walls {
      every other in walls {
        if wall.joins(gone) and other.joins(gone) { wall.touches(other) }
      }
    }
  }
}

pub spec fn lines_meet(walls: [Wall], a: Int, b: Int) -> Bool {
  any wall in walls {
    any other in walls {
      0 <= a < walls.size
        and 0 <= b < walls.size
        and is_in_line(walls, walls[a], wall)
        and is_in_line(walls, walls[b], other)
        and wall.meets(other)
    }
  }
}

// Whether two walls have one center line, and `walls` leave no gap between them.
pub spec fn is_in_line(walls: [Wall], first: Wall, wall: Wall) -> Bool {
  wall.axis == first.axis
    and wall.center == first.center
    and every along in min(wall.span.low, first.span.low)..max(wall.span.high, first.span.high) {
      is_built(walls, first, along)
    }
}

// Whether any wall is on the center line of `first`, from `along` to just past it.
pub spec fn is_built(walls: [Wall], first: Wall, along: Int) -> Bool {
  any link in walls {
    link.axis == first.axis
      and link.center == first.center
      and link.span.low <= along < link.span.high
  }
}

// How a wall changes when `moved` is dragged.
pub spec fn follows(before: Wall, after: Wall, moved: Wall, distance: Int) -> Bool {
  if after.axis != before.axis or after.thickness != before.thickness { return false }
  if before == moved {
    return after.center == before.center + distance and after.span == before.span
  }

  if not before.meets(moved) { return true }
  after.center == before.center
    and (not moved.faces().has(before.span.low) or after.span.low == before.span.low + distance)
    and (not moved.faces().has(before.span.high) or after.span.high == before.span.high + distance)
}
