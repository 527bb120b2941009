import ./geometry { Axis, Span }
import ./remodels { before_and_after }
import ./samples { east_west, house, north_south, spot, with_door }

fn summary(jobs: [Job]) -> List<Text> {
  jobs.map(job => "{job.task.title} {job.start().x},{job.start().y} {job.end().x},{job.end().y}")
}

test "a job runs across junctions, and stops where the thickness changes" {
  crossed = house([north_south(60, 0, 100)])
  remodel = crossed.with_wall(east_west(50, 0, 120)).with_wall(east_west(50, 120, 200, 6))
  expect summary(jobs_between(crossed.walls, remodel.walls))
    == ["Build 0,50 120,50", "Build 120,50 200,50"]
}

test "a door that's only partly in kept wall is walled up, or cut" {
  whole = with_door(house([north_south(60, 0, 100)]), 60, 50).walls
  (end, going, new) = each((36, Task.wall_up, Task.cut), (35, Task.remove, Task.frame))
  short = house([north_south(60, 0, end)]).walls
  expect jobs_between(whole, short).map(job => job.task) == [:take_out, going]
  expect jobs_between(short, whole).map(job => job.task) == [:build, new]
}

test "a door isn't kept if its kind or its height changes" {
  marked = with_door(house(), 100, 0)
  (kind, height) = each((wall.OpeningKind.window, 80), (wall.OpeningKind.door, 84))
  remodel = marked.with_opening(spot(marked, 100, 0), kind, 30, height)
  expect summary(jobs_between(marked.walls, remodel.walls))
    == ["Wall up 85,0 115,0", "Cut 85,0 115,0"]
}

// The slow model takes each wall apart into bricks, which are one square long.
data Brick { axis: Axis, center: Int, thickness: Int, at: Int }
data Hole { axis: Axis, center: Int, opening: Opening }

fn bricks_in(wall: Wall, from: Int, to: Int) -> List<Brick> {
  List.filled_by(to - from, step => Brick {
    axis: wall.axis,
    center: wall.center,
    thickness: wall.thickness,
    at: from + step,
  })
}

fn bricks(walls: [Wall]) -> List<Brick> {
  walls.flat_map(wall => bricks_in(wall, wall.span.low, wall.span.high))
}

fn hole(wall: Wall, opening: Opening) -> Hole {
  Hole { axis: wall.axis, center: wall.center, opening }
}

fn holes(walls: [Wall]) -> List<Hole> {
  walls.flat_map(wall => wall.openings.map(opening => hole(wall, opening)))
}

test "doing the jobs to the marked house gives the remodel, and touches nothing that's kept" (
  seed: u64,
) {
  (marked, remodel) = before_and_after(seed)
  var standing = Set.of(bricks(marked.walls)), open = Set.of(holes(marked.walls))
  kept = standing.intersection(Set.of(bricks(remodel.walls)))
  in_both = open.intersection(Set.of(holes(remodel.walls)))
  for job in jobs_between(marked.walls, remodel.walls) {
    is_going = job.task is :take_out | :remove | :wall_up
    if job.opening is some(opening) {
      around = bricks_in(job.wall, opening.start, opening.start + opening.width)
      place = hole(job.wall, opening)
      expect not (in_both.has(place) and around.all(brick => kept.has(brick)))
      expect if around.any(brick => kept.has(brick)) {
        job.task is :wall_up | :cut
      } else {
        job.task is :remove | :frame
      }

      expect open.has(place) == is_going
      if is_going { open.swap_remove(place) } else { open.add(place) }
    } else {
      expect job.task is :take_out | :build and job.wall.has_length()
      for brick in bricks([job.wall]) {
        expect not kept.has(brick) and standing.has(brick) == is_going
        if is_going { standing.swap_remove(brick) } else { standing.add(brick) }
      }
    }
  }

  expect standing == Set.of(bricks(remodel.walls)) and open == Set.of(holes(remodel.walls))
}

test "no stretch is in two jobs, and the jobs are in order" (seed: u64) {
  (marked, remodel) = before_and_after(seed)
  found = jobs_between(marked.walls, remodel.walls)
  for task in [Task.take_out, Task.build] {
    walls = found.filter(job => job.task == task).map(job => job.wall)
    all = bricks(walls)
    expect not walls.any(wall => all.has(bricks_in(wall, wall.span.high, wall.span.high + 1)[0]))
  }

  titles = ["Take out", "Build", "Remove", "Wall up", "Cut", "Frame"]
  places = found.map(job => {
    rank = titles.find(job.task.title) else panic("that isn't a job")
    (along, across) = (Int(job.opening?.start else job.wall.span.low), Int(job.wall.center))
    if job.wall.axis is :east_west { (rank, across, along, 0) } else { (rank, along, across, 1) }
  })

  expect places.is_sorted()
}

// The same walls in reverse order, with each cut in two if its middle is clear.
fn chopped(walls: [Wall]) -> List<Wall> {
  walls.reversed().flat_map(wall => {
    middle = Span.around(wall.span.middle(), 0)
    if wall.openings.any(opening => opening.span().touches(middle)) { return List.filled(1, wall) }
    wall.without(middle)
  })
}

test "the jobs don't depend on how the walls were put together" (seed: u64) {
  (marked, remodel) = before_and_after(seed)
  found = jobs_between(marked.walls, remodel.walls)
  expect jobs_between(chopped(marked.walls), remodel.walls) == found
  expect jobs_between(marked.walls, chopped(remodel.walls)) == found
  expect jobs_between(marked.walls, chopped(marked.walls)).is_empty()
}

test "the random remodels have every kind of job" {
  tasks = List
    .filled_by(20, seed => before_and_after(u64(seed)))
    .flat_map(((marked, remodel)) => jobs_between(marked.walls, remodel.walls))
    .map(job => job.task)
  expect Task.all.all(task => tasks.count(other => other == task) >= 5)
}
