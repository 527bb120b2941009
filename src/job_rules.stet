// The terms of the claims about jobs.
import ./jobs { Change, Job, Task }
import ./wall { Opening, Wall }
import ./wall_rules { Sliver, are_alike, is_in }

pub spec fn is_listed(sliver: Sliver, task: Task, listed: [Job]) -> Bool {
  any job in listed { job.task == task and is_in(sliver, job.wall) }
}

// An opening is wholly in its wall, so one that's in a like wall in each plan is wholly in kept
// wall.
pub spec fn is_kept(wall: Wall, opening: Opening, others: [Wall]) -> Bool {
  any other in others { are_alike(wall, other) and other.openings.has(opening) }
}

// Whether this is the right job for an opening of `wall` that isn't kept in `others`.
pub spec fn is_job_for(
  job: Job,
  change: Change,
  wall: Wall,
  opening: Opening,
  others: [Wall],
) -> Bool {
  is_in_kept_wall = any other in others {
    are_alike(wall, other)
      and other.span.low < opening.start + opening.width
      and opening.start < other.span.high
  }

  job.opening == opening
    and are_alike(job.wall, wall)
    and job.wall.span.low == opening.start
    and job.wall.span.high == opening.start + opening.width
    and match job.task {
      :take_out | :build => false
      :remove => change is :going and not is_in_kept_wall
      :wall_up => change is :going and is_in_kept_wall
      :cut => change is :new and is_in_kept_wall
      :frame => change is :new and not is_in_kept_wall
    }
}

pub spec fn misses_no_opening(
  listed: [Job],
  change: Change,
  walls: [Wall],
  others: [Wall],
) -> Bool {
  every wall in walls {
    every opening in wall.openings {
      is_kept(wall, opening, others)
        or any job in listed { is_job_for(job, change, wall, opening, others) }
    }
  }
}

// Whether the job is for an opening in `walls` that isn't kept.
pub spec fn is_needed(job: Job, change: Change, walls: [Wall], others: [Wall]) -> Bool {
  any wall in walls {
    any opening in wall.openings {
      not is_kept(wall, opening, others) and is_job_for(job, change, wall, opening, others)
    }
  }
}
