// What's kept, going and new, for the screen and the builder's drawing to show.
import ./geometry { Rect }
import ./jobs { Job, jobs_between, stretches_outside }
import ./layout { Layout }
import ./wall { Wall }

// `kept` is the stretches of wall that both plans have.
pub data Work { marked: read Layout, remodel: read Layout, jobs: List<Job>, kept: List<Wall> }

pub fn Work.new(marked: Layout, remodel: Layout) -> Work {
  found = jobs_between(marked.walls, remodel.walls)
  built = found.filter(job => job.task is :build).map(job => job.wall)
  Work { marked, remodel, jobs: found, kept: stretches_outside(remodel.walls, built) }
}

// The ground that a job is done on. A wall's includes the corners that it fills in its own plan.
pub fn Work.ground(self, job: Job) -> Rect {
  match job.task {
    :take_out => @marked.solid(job.wall)
    :build => @remodel.solid(job.wall)
    :remove | :wall_up | :cut | :frame => job.wall.rect()
  }
}
