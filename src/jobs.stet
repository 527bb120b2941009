// The jobs that turn the marked house's walls, doors and windows into the remodel's.
import ./geometry { Point }
import ./job_rules { is_listed, is_needed, misses_no_opening }
import ./layout { merge_into }
import ./wall { Opening, Wall }
import ./wall_rules { Sliver, are_apart, is_in, stands }

// What only the marked house has is going, and what only the remodel has is new.
pub type Change = going | new

// These are in the work list's order.
pub table Task | title: Str | change: Change {
  take_out     | "Take out" | :going
  build        | "Build"    | :new
  remove       | "Remove"   | :going
  wall_up      | "Wall up"  | :going
  cut          | "Cut"      | :new
  frame        | "Frame"    | :new
}

table wall_task(change: Change) -> Task {
  :going => :take_out
  :new   => :build
}

table opening_task(change: Change, is_in_kept_wall: Bool) -> Task {
  :going | true  => :wall_up
  :going | false => :remove
  :new   | true  => :cut
  :new   | false => :frame
}

// `wall` is the stretch to take out or build, or else the one that `opening` takes up. It holds no
// openings itself.
pub data Job { task: Task, wall: Wall, opening: Opening? = none }

pub fn Job.start(self) -> Point { Point.on(@wall.axis, @wall.span.low, @wall.center) }
pub fn Job.end(self) -> Point { Point.on(@wall.axis, @wall.span.high, @wall.center) }

// Returns the jobs in the order that they're numbered.
pub fn jobs_between(marked: [Wall], remodel: [Wall]) -> List<Job> {
  // Just the wall that only one plan has is taken out, or built.
  claim every sliver: Sliver {
    is_listed(sliver, :take_out, result) == (stands(sliver, marked) and not stands(sliver, remodel))
      and is_listed(sliver, :build, result)
        == (stands(sliver, remodel) and not stands(sliver, marked))
  }

  // So a builder who does the jobs ends up with the remodel's walls.
  claim every sliver: Sliver {
    stands(sliver, remodel)
      == ((stands(sliver, marked) and not is_listed(sliver, :take_out, result))
        or is_listed(sliver, :build, result))
  }

  // Each door and window that isn't kept has the right job, and there are no others.
  claim misses_no_opening(result, :going, marked, remodel)
  claim misses_no_opening(result, :new, remodel, marked)
  claim every job in result {
    (job.task is :take_out | :build and job.opening is none)
      or is_needed(job, :going, marked, remodel)
      or is_needed(job, :new, remodel, marked)
  }

  found = jobs_for(:going, marked, remodel) + jobs_for(:new, remodel, marked)
  found.sorted_by(
    job => (Int(job.task), job.start().y, job.start().x, job.wall.axis is :north_south)
  )
}

// The jobs for all that's in `walls` and isn't kept in `others`.
fn jobs_for(change: Change, walls: [Wall], others: [Wall]) -> List<Job> {
  claim every sliver: Sliver {
    is_listed(sliver, wall_task(change), result)
      == (stands(sliver, walls) and not stands(sliver, others))
  }

  claim misses_no_opening(result, change, walls, others)
  claim every job in result {
    (job.task == wall_task(change) and job.opening is none) or is_needed(job, change, walls, others)
  }

  stretches_outside(walls, others).map(wall => Job { task: wall_task(change), wall })
    + walls.flat_map(wall => opening_jobs(change, wall, others))
}

fn opening_jobs(change: Change, wall: Wall, others: [Wall]) -> List<Job> {
  claim misses_no_opening(result, change, [wall], others)
  claim every job in result { is_needed(job, change, [wall], others) }

  alike = others.filter(other => other.is_like(wall))
  changed = wall.openings.filter(opening => not alike.any(other => other.openings.has(opening)))
  changed.map(opening => Job {
    task: opening_task(change, alike.any(other => other.span.overlaps(opening.span()))),
    wall: wall.part_around(opening),
    opening,
  })
}

// The unbroken stretches of `walls` where `others` has no wall like them.
pub fn stretches_outside(walls: [Wall], others: [Wall]) -> List<Wall> {
  claim every sliver: Sliver {
    stands(sliver, result) == (stands(sliver, walls) and not stands(sliver, others))
  }

  claim are_apart(result)

  parts = walls.flat_map(wall => parts_outside(wall, others))

  // A saved plan may have walls that are end to end and not yet merged.
  var stretches = List<Wall>()
  for done, part in parts {
    invariant every sliver: Sliver { stands(sliver, stretches) == stands(sliver, parts[..done]) }

    merge_into(edit stretches, part) catch _ { panic("walls with no openings always merge") }
  }

  stretches
}

fn parts_outside(wall: Wall, others: [Wall]) -> List<Wall> {
  claim every sliver: Sliver {
    stands(sliver, result) == (is_in(sliver, wall) and not stands(sliver, others))
  }

  var parts: List<Wall> = [wall.without_openings()]
  for other in others {
    if other.is_like(wall) and other.span.overlaps(wall.span) {
      parts = parts.flat_map(part => part.without(other.span))
    }
  }

  parts
}
