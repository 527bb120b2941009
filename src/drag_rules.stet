// The terms that a drag's claims are written in. None of this runs. drag.stet's first lines say
// what its words mean.
import ./geometry { End }
import ./wall { Wall }

pub spec fn ends_on(wall: Wall, other: Wall) -> Bool {
  wall.meets(other) and (other.faces().has(wall.span.low) or other.faces().has(wall.span.high))
}

// The walls are parallel, and their ends touch over some width.
pub spec fn are_end_to_end(wall: Wall, other: Wall) -> Bool {
  wall.axis == other.axis
    and (wall.span.high == other.span.low or other.span.high == wall.span.low)
    and max(wall.faces().low, other.faces().low) < min(wall.faces().high, other.faces().high)
}

// A wall at right angles meets both.
pub spec fn are_bridged(walls: [Wall], wall: Wall, other: Wall) -> Bool {
  any across in walls { across.meets(wall) and across.meets(other) }
}

// Only the line moves sideways, and only the walls that meet it change their length.
pub spec fn moves_with(before: Wall, after: Wall, line: [Wall], distance: Int) -> Bool {
  if after.axis != before.axis or after.thickness != before.thickness { return false }
  if line.has(before) {
    return after.center == before.center + distance and after.span == before.span
  }

  if line.any(moved => before.meets(moved)) {
    after.center == before.center
  } else {
    after == before
  }
}

// `after` has every wall in `before`, in order, including any that has no length left.
pub spec fn is_allowed(before: [Wall], after: [Wall], line: [Wall], distance: Int) -> Bool {
  is_dragged(before, after, line, distance)
    and is_path_clear(before, line, distance)
    and keeps_joints(before, after)
    and leaves_no_gap(after)
}

pub spec fn is_one_line(line: [Wall]) -> Bool {
  every moved in line {
    moved.axis == line[0].axis and moved.center == line[0].center
  }
}

// No wall that carries on from the line is left out of it.
pub spec fn is_whole_line(walls: [Wall], line: [Wall]) -> Bool {
  every wall in walls {
    every next in walls {
      if wall.continues(next) { line.has(wall) == line.has(next) }
    }
  }
}

pub spec fn is_dragged(before: [Wall], after: [Wall], line: [Wall], distance: Int) -> Bool {
  after.size == before.size and any sketch: List<Wall> {
    is_sketch(before, sketch, line, distance)
      and every index, wall in after { ends_up(before, index, wall, sketch, line, distance) }
  }
}

// Just where a drag puts the wall at `index`. If it's shortened, its end stops at the center line
// of the first wall that it would leave, or stays put if it's already short of that line.
pub spec fn ends_up(
  walls: [Wall],
  index: Int,
  after: Wall,
  sketch: [Wall],
  line: [Wall],
  distance: Int,
) -> Bool {
  wall = walls.get(index) else return false
  if after.openings != wall.openings or not moves_with(wall, after, line, distance) { return false }

  (low, high) = pulled_ends(wall, walls, line, distance)
  is_stopped = high - low < wall.span.high - wall.span.low
    and any other in 0..walls.size { is_stop(walls, index, other, sketch, line) }
  if not is_stopped { return after.span.low == low and after.span.high == high }

  any stop, corner in walls {
    is_first_stop(walls, index, stop, sketch, line, distance)
      and after.span.low == (if distance > 0 { max(corner.center, wall.span.low) } else { low })
      and after.span.high == (if distance < 0 { min(corner.center, wall.span.high) } else { high })
  }
}

// Where a wall's ends go if nothing stops them. An end that's on the line is pulled, unless it's
// anchored. Otherwise a wall that the line slides off grows to
// follow it, unless another carries on from that end.
pub spec fn pulled_ends(wall: Wall, walls: [Wall], line: [Wall], distance: Int) -> (Int, Int) {
  (low, high) = (wall.span.low, wall.span.high)
  if not line.any(moved => wall.meets(moved)) { return (low, high) }

  is_low_pulled = is_on_line(wall, :low, line) and not is_anchored(wall, :low, walls, line)
  is_high_pulled = is_on_line(wall, :high, line) and not is_anchored(wall, :high, walls, line)
  target = line[0].center + distance
  grows_low = target < low
    and not any other in walls { other.continues(wall) and other.span.low < low }
  grows_high = target > high
    and not any other in walls { other.continues(wall) and other.span.high > high }
  if is_low_pulled or is_high_pulled {
    (
      low + (if is_low_pulled { distance } else { 0 }),
      high + (if is_high_pulled { distance } else { 0 }),
    )
  } else {
    (if grows_low { target } else { low }, if grows_high { target } else { high })
  }
}

spec fn tip_of(wall: Wall, end: End) -> Int {
  if end is :low { wall.span.low } else { wall.span.high }
}

pub spec fn is_on_line(wall: Wall, end: End, line: [Wall]) -> Bool {
  any moved in line { wall.meets(moved) and moved.faces().has(tip_of(wall, end)) }
}

// Whether this end belongs to a parallel wall that stays, if it's on the line. It's at or past that
// wall's center line, or it's in that wall with a jog from there toward the line, or else the whole
// wall is on the line and this is the end on that side.
pub spec fn is_anchored(wall: Wall, end: End, walls: [Wall], line: [Wall]) -> Bool {
  first = line.first() else return false
  tip = tip_of(wall, end)
  has_jog = any jog in walls {
    jog.continues(wall)
      and max(jog.span.low, min(tip, first.center)) < min(jog.span.high, max(tip, first.center))
  }

  any other in walls {
    wall.meets(other)
      and if other.center < first.center {
        tip <= other.center
          or (has_jog and tip < first.center and other.faces().has(tip))
          or (end is :low and is_on_line(wall, :high, line))
      } else {
        other.center > first.center
          and (tip >= other.center
            or (has_jog and tip > first.center and other.faces().has(tip))
            or (end is :high and is_on_line(wall, :low, line)))
      }
  }
}

// Whether this end of the wall is in `moved`, and isn't anchored.
pub spec fn is_pulled_by(wall: Wall, end: End, moved: Wall, walls: [Wall], line: [Wall]) -> Bool {
  wall.meets(moved)
    and moved.faces().has(tip_of(wall, end))
    and not is_anchored(wall, end, walls, line)
}

// If `before` is a jog from `other` to `moved`, its end at `other` is where it was, unless `moved`
// has slid along it and drawn that end out.
pub spec fn keeps_jog_end(
  before: Wall,
  after: Wall,
  other: Wall,
  moved: Wall,
  distance: Int,
) -> Bool {
  if not (before.meets(other) and before.meets(moved)) { return true }
  (low, high, target) = (before.span.low, before.span.high, moved.center + distance)
  (if other.center < moved.center and moved.faces().has(high) {
    after.span.low == low or (after.span.low == target and target < low)
  })
    and (if other.center > moved.center and moved.faces().has(low) {
      after.span.high == high or (after.span.high == target and target > high)
    })
}

pub spec fn is_sketch(before: [Wall], sketch: [Wall], line: [Wall], distance: Int) -> Bool {
  sketch.size == before.size
    and every index, wall in before { is_sketched(wall, sketch[index], before, line, distance) }
}

// In a sketch, a wall has no openings, and only its other end stops one that's pulled.
pub spec fn is_sketched(
  wall: Wall,
  bare: Wall,
  walls: [Wall],
  line: [Wall],
  distance: Int,
) -> Bool {
  (low, high) = pulled_ends(wall, walls, line, distance)
  bare.axis == wall.axis
    and bare.center == wall.center + (if line.has(wall) { distance } else { 0 })
    and bare.span.low == (if distance > 0 { min(low, high) } else { low })
    and bare.span.high == (if distance < 0 { max(low, high) } else { high })
    and bare.thickness == wall.thickness
    and bare.openings.is_empty()
}

// Whether `other` isn't being dragged, and the wall at `index` has left it in the sketch.
pub spec fn is_stop(walls: [Wall], index: Int, other: Int, sketch: [Wall], line: [Wall]) -> Bool {
  0 <= index < walls.size
    and 0 <= other < walls.size
    and not line.has(walls[other])
    and walls[index].meets(walls[other])
    and not lines_meet(sketch, index, other)
}

pub spec fn is_first_stop(
  walls: [Wall],
  index: Int,
  stop: Int,
  sketch: [Wall],
  line: [Wall],
  distance: Int,
) -> Bool {
  is_stop(walls, index, stop, sketch, line) and every other, wall in walls {
    if is_stop(walls, index, other, sketch, line) {
      distance.sign() * (wall.center - walls[stop].center) >= 0
    }
  }
}

// The wall now ends on one that it would have left behind, if it had followed the line.
pub spec fn stops_at_corner(
  before: Wall,
  after: Wall,
  walls: [Wall],
  line: [Wall],
  distance: Int,
) -> Bool {
  any corner in walls {
    not line.has(corner)
      and before.meets(corner)
      and ends_on(after, corner)
      and (before.span.low + distance > corner.faces().high
        or before.span.high + distance < corner.faces().low)
  }
}

// No wall alongside the line is anywhere between where it starts and where it ends.
pub spec fn is_path_clear(walls: [Wall], line: [Wall], distance: Int) -> Bool {
  every moved in line {
    every wall in walls {
      wall == moved
        or wall.axis != moved.axis
        or not wall.span.overlaps(moved.span)
        or wall.faces().high <= moved.faces().low + min(distance, 0)
        or wall.faces().low >= moved.faces().high + max(distance, 0)
    }
  }
}

pub spec fn keeps_joints(before: [Wall], after: [Wall]) -> Bool {
  after.size == before.size and every a in 0..before.size {
    every b in 0..a { keeps_joint(before, after, a, b) }
  }
}

// Walls that met at right angles still do, or else others in their lines do. Walls that butted
// still do, unless they were off center with a wall across the joint.
pub spec fn keeps_joint(before: [Wall], after: [Wall], a: Int, b: Int) -> Bool {
  if not (0 <= b < a < before.size and after.size == before.size) { return false }
  (wall, other) = (before[a], before[b])
  must_butt = wall.center == other.center or not are_bridged(before, wall, other)
  (if wall.meets(other) { lines_meet(after, a, b) })
    and (if wall.butts(other) and must_butt { after[a].butts(after[b]) })
}

// Any two walls that are joined to one with no length touch each other.
pub spec fn leaves_no_gap(walls: [Wall]) -> Bool {
  every gone in walls {
    gone.has_length() or every wall in walls {
      every other in walls {
        if wall.joins(gone) and other.joins(gone) { wall.touches(other) }
      }
    }
  }
}

pub spec fn lines_meet(walls: [Wall], a: Int, b: Int) -> Bool {
  any wall in walls {
    any other in walls {
      0 <= a < walls.size
        and 0 <= b < walls.size
        and is_in_line(walls, walls[a], wall)
        and is_in_line(walls, walls[b], other)
        and wall.meets(other)
    }
  }
}

// Whether two walls have one center line, and `walls` leave no gap between them.
pub spec fn is_in_line(walls: [Wall], first: Wall, wall: Wall) -> Bool {
  wall.axis == first.axis
    and wall.center == first.center
    and every along in min(wall.span.low, first.span.low)..max(wall.span.high, first.span.high) {
      is_built(walls, first, along)
    }
}

// Whether any wall is on the center line of `first`, from `along` to just past it.
pub spec fn is_built(walls: [Wall], first: Wall, along: Int) -> Bool {
  any link in walls {
    link.axis == first.axis
      and link.center == first.center
      and link.span.low <= along < link.span.high
  }
}

// How a wall changes when `moved` is dragged.
pub spec fn follows(
  before: Wall,
  after: Wall,
  moved: Wall,
  walls: [Wall],
  line: [Wall],
  distance: Int,
) -> Bool {
  if after.axis != before.axis or after.thickness != before.thickness { return false }
  if before == moved {
    return after.center == before.center + distance and after.span == before.span
  }

  if not before.meets(moved) { return true }
  after.center == before.center
    and (not is_pulled_by(before, :low, moved, walls, line)
      or after.span.low == before.span.low + distance)
    and (not is_pulled_by(before, :high, moved, walls, line)
      or after.span.high == before.span.high + distance)
}
