// What's kept, going and new, for the screen and the builder's drawing to show.
import ./geometry { Rect }
import ./jobs { Job, jobs_between, stretches_outside }
import ./layout { Layout }
import ./wall { OpeningKind, Wall }

// `kept` is the stretches of wall that both plans have.
pub data Work { marked: read Layout, remodel: read Layout, jobs: List<Job>, kept: List<Wall> }

pub fn Work.new(marked: Layout, remodel: Layout) -> Work {
  found = jobs_between(marked.walls, remodel.walls)
  built = found.filter(job => job.task is :build).map(job => job.wall)
  Work { marked, remodel, jobs: found, kept: stretches_outside(remodel.walls, built) }
}

// The ground that a job is done on. A wall's includes the corners that it fills in its own plan.
pub fn Work.ground(self, job: Job) -> Rect {
  match job.task {
    :take_out => @marked.solid(job.wall)
    :build => @remodel.solid(job.wall)
    :remove | :wall_up | :cut | :frame => job.wall.rect()
  }
}

// A kept wall's corner is only kept if it's filled in both plans.
pub fn Work.kept_ground(self, wall: Wall) -> Rect {
  @marked.solid(wall).shared(@remodel.solid(wall))
}

// The remodel's doors and windows that are in no job, each with the stretch that it takes up.
pub fn Work.kept_openings(self) -> List<(Wall, OpeningKind)> {
  new = Set.of(@jobs.filter(job => job.task is :cut | :frame).map(job => job.wall.rect()))
  @remodel.walls
    .flat_map(wall => wall.openings.map(opening => (wall.part_around(opening), opening.kind)))
    .filter(((part, _)) => not new.has(part.rect()))
}
