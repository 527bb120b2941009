// Drags a wall sideways, or slides an opening along its wall.
//
// The *line* is the walls that are dragged: the grabbed one, and any in an unbroken line with it.
// Another wall's end that's *on the line* is *pulled* along, unless it's at a short jog and is
// *anchored* to a parallel wall that stays. A pulled end may then *stop* at a corner on its way.
import ./drag_rules {
  are_bridged, are_end_to_end, ends_on, ends_up, follows, is_allowed, is_built, is_dragged,
  is_first_stop, is_in_line, is_one_line, is_path_clear, is_pulled_by, is_sketch, is_sketched,
  is_stop, is_whole_line, keeps_jog_end, keeps_joint, keeps_joints, leaves_no_gap, lines_meet,
  moves_with, pulled_ends, stops_at_corner,
}
import ./geometry { Coordinate, End, Rect, Span }
import ./layout { Layout, is_sound, keeps_other_openings }
import ./refusal { Refusal }
import ./wall { Wall }

// Moves a wall, with any that are in an unbroken line with it, and stretches those attached to
// them. One that's shortened to nothing goes. A positive distance is southward or eastward.
pub fn drag_wall(before: Layout, grabbed: Size, distance: Int) -> Layout {
  require grabbed < before.walls.size
  spec line = line_through(before.walls, grabbed)

  // No door or window is lost, resized or slid along its wall.
  claim if succeeds {
    every wall in before.walls {
      wall.openings.is_empty() or any after in result.walls {
        after.openings == wall.openings and moves_with(wall, after, line, distance)
      }
    }
  }

  // A drag that breaks no rule is allowed. A Wall isn't inside out, is on the sheet and holds its
  // openings, so there's no such `after` if the drag would break one of those rules.
  claim every after: List<Wall> {
    if is_allowed(before.walls, after, line, distance)
        and is_sound(after.filter(wall => wall.has_length()), before.ceiling) {
      succeeds and result.walls == after.filter(wall => wall.has_length())
    }
  }

  // Any other is refused.
  claim if succeeds {
    any after: List<Wall> {
      is_allowed(before.walls, after, line, distance)
        and result.walls == after.filter(wall => wall.has_length())
    }
  }

  walls = move_walls(before.walls, line_through(before.walls, grabbed), distance)
  prove every wall in walls { wall.openings.is_empty() or wall.has_length() } by {
    prove if wall.openings.first() is some(opening) { wall.span.covers(opening.span()) }
  }

  Layout(walls.filter(wall => wall.has_length()), before.ceiling)
}

// Each wall keeps its position in the list, even if it has no length left.
fn move_walls(before: [Wall], line: [Wall], distance: Int) -> List<Wall> {
  proved require is_one_line(line) and is_whole_line(before, line)

  // Each wall keeps its doors and windows.
  claim if succeeds {
    result.size == before.size
      and every index, wall in before { result[index].openings == wall.openings }
  }

  // The whole line moves, and no other wall moves sideways. One that isn't attached doesn't change.
  claim if succeeds {
    every index, wall in before { moves_with(wall, result[index], line, distance) }
  }

  // A wall that ended on any wall in the line still does, or else on one that it would have left.
  // That leaves out an end that's anchored.
  claim if succeeds {
    every moved_index, moved in before {
      every index, wall in before {
        if line.has(moved)
            and (is_pulled_by(wall, :low, moved, before, line)
              or is_pulled_by(wall, :high, moved, before, line)) {
          ends_on(result[index], result[moved_index])
            or stops_at_corner(wall, result[index], before, line, distance)
        }
      }
    }
  }

  // However short a jog is, its end at the wall that stays isn't carried along.
  claim if succeeds {
    every index, wall in before {
      every moved in line {
        every other in before { keeps_jog_end(wall, result[index], other, moved, distance) }
      }
    }
  }

  // No gap opens between two walls in a line.
  claim if succeeds {
    every index, wall in before {
      every next_index, next in before {
        if wall.continues(next) { result[index].continues(result[next_index]) }
      }
    }
  }

  // Nor do two that butt off center come apart, unless a wall at right angles meets both.
  claim if succeeds {
    every index, wall in before {
      every next_index, next in before {
        if are_end_to_end(wall, next) and not are_bridged(before, wall, next) {
          result[index].butts(result[next_index])
        }
      }
    }
  }

  // A drag is made just when the rules allow it, and just as they say.
  claim every after: List<Wall> {
    if is_allowed(before, after, line, distance) { succeeds and result == after }
  }

  claim if succeeds { is_allowed(before, result, line, distance) }

  sketch = sketch_drag(before, line, distance)
  var walls = List<Wall>()
  for done in 0..before.size {
    invariant walls.size == done and every index in 0..done {
      moves_with(before[index], walls[index], line, distance)
        and ends_up(before, index, walls[index], sketch, line, distance)
        and (every moved in line {
          every other in before {
            keeps_jog_end(before[index], walls[index], other, moved, distance)
          }
        })
        and (stops_at_corner(before[index], walls[index], before, line, distance)
          or every moved in line {
            follows(before[index], walls[index], moved, before, line, distance)
          })
    }

    walls.push(after_drag(before, done, sketch, line, distance))
  }

  prove every after: List<Wall> {
    if is_dragged(before, after, line, distance) { after == walls }
  }

  check_path(before, line, distance)
  check_joints(before, walls)
  check_gaps(walls)
  walls
}

// Returns the walls that are in an unbroken line with one of them, including itself.
pub fn line_through(walls: [Wall], index: Size) -> List<Wall> {
  claim result.has(walls[index])
  claim every wall in walls { result.has(wall) == is_in_line(walls, walls[index], wall) }
  claim every wall in result {
    wall.axis == walls[index].axis and wall.center == walls[index].center and walls.has(wall)
  }

  first = walls[index]
  in_line = walls.filter(wall => wall.axis == first.axis and wall.center == first.center)
  var span = first.span
  while in_line.first_where(wall => span.touches(wall.span) and not span.covers(wall.span))
      is some(next) {
    invariant span.covers(first.span)
    invariant every along in span.low..span.high {
      any link in in_line {
        span.covers(link.span) and link.span.low <= along < link.span.high
      }
    }

    span = span.hull(next.span)
  }

  // No wall covers the ground just past either end, so there's a gap before any that's left out.
  prove every wall in in_line {
    if not span.covers(wall.span) { not is_in_line(walls, first, wall) }
  } by {
    prove not is_built(walls, first, span.high) and not is_built(walls, first, span.low - 1)
  }

  in_line.filter(wall => span.covers(wall.span))
}

// Where the walls would be if no corner stopped them, which shows the joints that would come
// undone.
fn sketch_drag(walls: [Wall], line: [Wall], distance: Int) -> List<Wall> {
  proved require is_one_line(line)
  claim if succeeds { is_sketch(walls, result, line, distance) }
  claim every sketch: List<Wall> {
    if is_sketch(walls, sketch, line, distance) { succeeds and result == sketch }
  }

  walls.map(wall => sketch_wall(wall, walls, line, distance))
}

// A corner may yet stop the wall short of its openings or its other end, so neither refuses it
// here.
fn sketch_wall(wall: Wall, walls: [Wall], line: [Wall], distance: Int) -> Wall {
  proved require is_one_line(line)
  claim if succeeds { is_sketched(wall, result, walls, line, distance) }
  claim every after: Wall {
    if is_sketched(wall, after, walls, line, distance) { succeeds and result == after }
  }

  var span = pulled_span(wall, walls, line, distance)
  if span.low > span.high {
    span = Span { low: min(span.low, wall.span.high), high: max(span.high, wall.span.low) }
  }

  var bare = wall.without_openings()
  if line.has(wall) { bare.shift(distance) } else { bare.stretch(span) }
  bare
}

fn after_drag(walls: [Wall], index: Size, sketch: [Wall], line: [Wall], distance: Int) -> Wall {
  proved require index < walls.size
    and is_one_line(line)
    and is_sketch(walls, sketch, line, distance)
  claim if succeeds { ends_up(walls, index, result, sketch, line, distance) }
  claim every after: Wall {
    if ends_up(walls, index, after, sketch, line, distance) { succeeds and result == after }
  }

  claim if succeeds {
    result.openings == walls[index].openings and moves_with(walls[index], result, line, distance)
  }

  claim if succeeds {
    stops_at_corner(walls[index], result, walls, line, distance)
      or every moved in line { follows(walls[index], result, moved, walls, line, distance) }
  }

  claim if succeeds {
    every moved in line {
      every other in walls { keeps_jog_end(walls[index], result, other, moved, distance) }
    }
  }

  wall = walls[index]
  var span = pulled_span(wall, walls, line, distance)
  if span.length() < wall.span.length()
      and first_stop(walls, index, sketch, line, distance) is some(stop) {
    end = walls[stop].center.clamp(wall.span.low, wall.span.high)
    if distance > 0 { span.low = end } else { span.high = end }
  }

  var changed = wall
  if line.has(wall) { changed.shift(distance) } else { changed.stretch(span) }
  changed
}

// Finds the first wall at right angles that the one at `index` would leave, as it's shortened.
fn first_stop(walls: [Wall], index: Size, sketch: [Wall], line: [Wall], distance: Int) -> Size? {
  claim if result is some(stop) {
    is_first_stop(walls, index, stop, sketch, line, distance)
  } else {
    every other in 0..walls.size { not is_stop(walls, index, other, sketch, line) }
  }

  var stops = List<Size>()
  for other, wall in walls {
    invariant every stop in stops { is_stop(walls, index, stop, sketch, line) }
    invariant every earlier in 0..other {
      if is_stop(walls, index, earlier, sketch, line) { stops.has(earlier) }
    }

    if parts_corner(walls, sketch, index, other) and not line.has(wall) { stops.push(other) }
  }

  stops.min_by(stop => distance.sign() * walls[stop].center)
}

// Where the line takes a wall's ends. The span is inside out if one end passes the other.
fn pulled_span(wall: Wall, walls: [Wall], line: [Wall], distance: Int) -> Span {
  proved require is_one_line(line)
  claim (result.low, result.high) == pulled_ends(wall, walls, line, distance)

  moved = line.first_where(other => wall.meets(other)) else return wall.span
  pulls_low = is_pulled(wall, :low, walls, line)
  pulls_high = is_pulled(wall, :high, walls, line)
  if not pulls_low and not pulls_high { return span_reaching(wall, walls, moved.center + distance) }
  Span {
    low: wall.span.low + if pulls_low { distance } else { 0 },
    high: wall.span.high + if pulls_high { distance } else { 0 },
  }
}

fn is_pulled(wall: Wall, end: End, walls: [Wall], line: [Wall]) -> Bool {
  is_on_line(wall, end, line) and not is_anchored(wall, end, walls, line)
}

fn is_on_line(wall: Wall, end: End, line: [Wall]) -> Bool {
  line.any(moved => wall.meets(moved) and moved.faces().has(wall.span.at(end)))
}

// The rule of the short jog, where an end is on the line and yet belongs to a parallel wall that
// stays. drag_rules words it separately, and the claims prove that the two agree.
fn is_anchored(wall: Wall, end: End, walls: [Wall], line: [Wall]) -> Bool {
  (tip, center) = (wall.span.at(end), line[0].center)
  gap = Span.between(tip, center)
  has_jog = walls.any(jog => jog.continues(wall) and jog.span.shared(gap).length() > 0)
  walls.any(staying => {
    if not wall.meets(staying) or staying.center == center { return false }
    side = side_of(staying.center, center)

    // The end reaches the center line of the wall that stays.
    gap.has(staying.center)
      // Or it's within that wall, and the jog runs on from it toward the line.
      or (has_jog and staying.faces().has(tip) and side == side_of(tip, center))
      // Or both ends are on the line, and this is the one on that wall's side.
      or (side == end and is_on_line(wall, end.other(), line))
  })
}

fn side_of(at: Int, center: Int) -> End {
  if at < center { :low } else { :high }
}

// The dragged wall slides along this one. If it goes past the end, this one grows to follow it,
// unless another wall carries on from there.
fn span_reaching(wall: Wall, walls: [Wall], target: Int) -> Span {
  growth = Span.between(target.clamp(wall.span.low, wall.span.high), target)
  is_carried_on =
    walls.any(other => other.continues(wall) and other.span.shared(growth).length() > 0)
  if is_carried_on { wall.span } else { wall.span.hull(growth) }
}

// The ground that a drag passes over, including where it starts and ends.
pub fn swept_by(walls: [Wall], grabbed: Size, distance: Int) -> List<Rect> {
  line_through(walls, grabbed).map(moved => path_of(moved, distance))
}

// The same, with the corners that the dragged walls fill. These rectangles may overlap.
pub fn swept_with_corners(built: Layout, grabbed: Size, distance: Int) -> List<Rect> {
  line_through(built.walls, grabbed).map(moved => path_of(moved, distance).hull(built.solid(moved)))
}

fn path_of(moved: Wall, distance: Int) -> Rect {
  arrival = Span.around(moved.center + distance, moved.thickness)
  Rect.on(moved.axis, moved.span, moved.faces().hull(arrival))
}

// A long drag can't jump over a wall that a short one would run into.
fn check_path(walls: [Wall], line: [Wall], distance: Int) {
  claim succeeds == is_path_clear(walls, line, distance)

  for moved in line {
    path = path_of(moved, distance)
    if walls.any(wall => wall != moved and wall.axis == moved.axis and wall.rect().overlaps(path)) {
      fail Refusal.walls_overlap
    }
  }
}

fn check_joints(before: [Wall], after: [Wall]) {
  require after.size == before.size
  claim succeeds == keeps_joints(before, after)
  claim if succeeds {
    every index, wall in before {
      every next_index, next in before {
        if index != next_index
            and (wall.continues(next)
              or (are_end_to_end(wall, next) and not are_bridged(before, wall, next))) {
          after[index].butts(after[next_index])
        }
      }
    }
  }

  for a in 0..before.size {
    for b in 0..a {
      invariant every earlier in 0..b { keeps_joint(before, after, a, earlier) }

      if parts_ends(before, after, a, b) or parts_corner(before, after, a, b) {
        fail Refusal.pulled_apart
      }
    }
  }
}

// Walls that butt off center may part if a wall at right angles meets both.
fn parts_ends(before: [Wall], after: [Wall], a: Size, b: Size) -> Bool {
  if not before[a].butts(before[b]) or after[a].butts(after[b]) { return false }
  before[a].continues(before[b])
    or not before.any(across => across.meets(before[a]) and across.meets(before[b]))
}

// A joint at right angles may slide from one wall to the next in its line.
fn parts_corner(before: [Wall], after: [Wall], a: Size, b: Size) -> Bool {
  claim result == (before[a].meets(before[b]) and not lines_meet(after, a, b))

  if not before[a].meets(before[b]) or after[a].meets(after[b]) { return false }
  other_line = line_through(after, b)
  not line_through(after, a).any(wall => other_line.any(other => wall.meets(other)))
}

// Where a wall has no length left, those that it joins have to touch without it.
fn check_gaps(walls: [Wall]) {
  claim succeeds == leaves_no_gap(walls)

  for gone in walls {
    if gone.has_length() { continue }
    joined = walls.filter(wall => wall.joins(gone))
    if not joined.all(wall => joined.all(other => wall.touches(other))) {
      fail Refusal.pulled_apart
    }
  }
}

pub fn slide_opening(
  before: Layout,
  wall_index: Size,
  opening_index: Size,
  distance: Int,
) -> Layout {
  claim if succeeds {
    keeps_other_openings(before.walls, result.walls, wall_index, opening_index)
  }

  var walls = before.walls
  var opening = walls[wall_index].remove_opening(opening_index)
  opening.start = Coordinate.of(opening.start + distance) else fail Refusal.opening_hangs
  walls[wall_index].add_opening(opening)
  Layout(walls, before.ceiling)
}
