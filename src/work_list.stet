// The work list: the jobs, what each room's floor was, and the areas before and after.
import unicode
import ./descriptions { opening_text }
import ./geometry { Point }
import ./grid { Ground }
import ./jobs { Job, Task, jobs_between }
import ./origins { origins_of }
import ./plan { MarkedHouse, Plan }
import ./units { Units, hundredths_text }

// This is also the last caption of work.svg, which `work_drawing.is_own` knows that file by.
pub const corner_note = "Ends are (east, south) from the marked center lines' northwest corner."

pub fn text(home: Plan, mark: MarkedHouse) -> Text {
  found = jobs_between(mark.layout.walls, home.layout.walls)
  [jobs_text(found, mark, home.units), floors_text(home, mark), areas_text(home, mark)].join("\n")
}

// Whether a file begins and ends as a work list does. That has to hold for the lists that earlier
// versions wrote too.
pub fn is_own(contents: Str) -> Bool {
  lines = contents.lines()
  (some(first), some(last)) = (lines.first(), lines.last()) else return false
  is_job =
    first.trim_start().starts_with("1  ") and first.contains("  from (") and first.ends_with(")")
  (first == "No work" or is_job)
    and last.words().list() is ["Footprint", before, after]
    and [before, after].all(figure => figure.to_float() is not none)
}

fn jobs_text(found: [Job], mark: MarkedHouse, shown_in: Units) -> Text {
  if found.is_empty() { return "No work\n" }
  var totals = List<List<Text>>()
  for task in [Task.take_out, Task.build] {
    length = found.filter(job => job.task == task).sum(job => job.wall.span.length())
    totals.push(["Total to {task.title.lower_ascii()}", shown_in.length_text(length)])
  }

  unicode.format_table(job_rows(found, mark, shown_in), [:right])
    + unicode.format_table(totals, [:left, :right])
    + "{corner_note}\n"
}

// Each job's number, its task, what that's done to, and its ends.
pub fn job_rows(found: [Job], mark: MarkedHouse, shown_in: Units) -> List<List<Text>> {
  corner = mark.corner()
  var rows = List<List<Text>>()
  for index, job in found {
    (start, end) =
      (place_text(job.start(), corner, shown_in), place_text(job.end(), corner, shown_in))
    rows.push(["{index + 1}", job.task.title, size_text(job, shown_in), "from {start} to {end}"])
  }

  rows
}

fn size_text(job: Job, shown_in: Units) -> Text {
  if job.opening is some(opening) {
    opening_text(opening, shown_in)
  } else {
    "{shown_in.length_text(job.wall.span.length())} of {shown_in.size_text(job.wall.thickness)} wall"
  }
}

fn place_text(point: Point, corner: Point, shown_in: Units) -> Text {
  "({shown_in.signed_text(point.x - corner.x)}, {shown_in.signed_text(point.y - corner.y)})"
}

fn floors_text(home: Plan, mark: MarkedHouse) -> Text {
  step = home.units.area_step()
  figures = home.survey.areas.rounded(step).rooms
  var rows: List<List<Text>> = [["What each floor was", home.units.area_name()]]
  for room, floor in home.survey.floors {
    rows.push([home.names.current[room].text(), hundredths_text(figures[room])])
    for part in origins_of(floor, mark.survey, step, figures[room]) {
      rows.push(["  {origin_text(part.was, mark)}", hundredths_text(part.shown)])
    }
  }

  unicode.format_table(rows, [:left, :right])
}

fn origin_text(was: Ground, mark: MarkedHouse) -> Text {
  match was {
    :room(room) => "from {mark.names[room].text()}"
    :wall => "was wall"
    :outside => "was outside"
  }
}

fn areas_text(home: Plan, mark: MarkedHouse) -> Text {
  step = home.units.area_step()
  (before, after) = (mark.survey.areas.rounded(step), home.survey.areas.rounded(step))
  rows: List<List<Text>> = [
    ["Area {home.units.area_name()}", "Before", "After"],
    ["All rooms", hundredths_text(before.rooms.sum()), hundredths_text(after.rooms.sum())],
    ["Walls", hundredths_text(before.walls), hundredths_text(after.walls)],
    ["Footprint", hundredths_text(before.footprint), hundredths_text(after.footprint)],
  ]

  unicode.format_table(rows, [:left, :right, :right])
}
