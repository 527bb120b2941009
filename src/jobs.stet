// The jobs that turn the marked house's walls, doors and windows into the remodel's.
import ./geometry { Axis, Point, Rect, Span }
import ./layout { merge_into }
import ./wall { Opening, Wall }

// What only the marked house has is going, and what only the remodel has is new.
pub type Change = going | new

// These are in the work list's order.
pub table Task | title: Str | change: Change {
  take_out     | "Take out" | :going
  build        | "Build"    | :new
  remove       | "Remove"   | :going
  wall_up      | "Wall up"  | :going
  cut          | "Cut"      | :new
  frame        | "Frame"    | :new
}

table opening_task(change: Change, is_in_kept_wall: Bool) -> Task {
  :going | true  => :wall_up
  :going | false => :remove
  :new   | true  => :cut
  :new   | false => :frame
}

// `wall` is the stretch to take out or build, or else the one that `opening` takes up. It holds no
// openings itself.
pub data Job { task: Task, wall: Wall, opening: Opening? = none }

pub fn Job.start(self) -> Point { Point.on(@wall.axis, @wall.span.low, @wall.center) }
pub fn Job.end(self) -> Point { Point.on(@wall.axis, @wall.span.high, @wall.center) }

// Returns the jobs in the order that they're numbered.
pub fn jobs_between(marked: [Wall], remodel: [Wall]) -> List<Job> {
  found = jobs_for(:going, marked, remodel) + jobs_for(:new, remodel, marked)
  found.sorted_by(
    job => (Int(job.task), job.start().y, job.start().x, job.wall.axis is :north_south)
  )
}

// The jobs for all that's in `walls` and isn't kept in `others`.
fn jobs_for(change: Change, walls: [Wall], others: [Wall]) -> List<Job> {
  task: Task = if change is :going { :take_out } else { :build }
  stretches_outside(walls, others).map(wall => Job { task, wall })
    + walls.flat_map(wall => opening_jobs(change, wall, others))
}

fn opening_jobs(change: Change, wall: Wall, others: [Wall]) -> List<Job> {
  alike = others.filter(other => other.is_like(wall))
  changed = wall.openings.filter(opening => not alike.any(other => other.openings.has(opening)))
  changed.map(opening => Job {
    task: opening_task(change, alike.any(other => other.span.overlaps(opening.span()))),
    wall: wall.part_around(opening),
    opening,
  })
}

// The unbroken stretches of `walls` where `others` has no wall like them.
pub fn stretches_outside(walls: [Wall], others: [Wall]) -> List<Wall> {
  // A saved plan may have walls that are end to end and not yet merged.
  var stretches = List<Wall>()
  for part in walls.flat_map(wall => parts_outside(wall, others)) {
    merge_into(edit stretches, part) catch _ { panic("walls with no openings always merge") }
  }

  stretches
}

fn parts_outside(wall: Wall, others: [Wall]) -> List<Wall> {
  var parts: List<Wall> = [wall.without_openings()]
  for other in others {
    if other.is_like(wall) and other.span.overlaps(wall.span) {
      parts = parts.flat_map(part => part.without(other.span))
    }
  }

  parts
}
