// The builder's drawing, as an SVG picture in black and white, with its legend and jobs below it.
import ./geometry { Axis, Point, Rect, Span }
import ./jobs { Task }
import ./labels { Label, font_size, text_width }
import ./picture { Picture, Stroke, margin, plan_size }
import ./plan { MarkedHouse, Plan }
import ./space { Space }
import ./wall { OpeningKind }
import ./work { Work }
import ./work_list

// A door or window sticks out of its wall by `overhang` pixels, so that one which is going still
// shows around a new one in the same place.
table Look | title: Str | wall_fill: Str | opening_fill: Str | pen: Int | dashes: Str
    | overhang: Int {
  kept  | "Kept"  | "white" | "white" | 1 | "none" | 3
  going | "Going" | "none"  | "none"  | 2 | "6 4"  | 11
  new   | "New"   | "black" | "white" | 3 | "none" | 4
}

// These are in pixels. A crowded picture grows, to give each label a square of `label_pitch`.
const thinnest_wall = 4
const label_pitch = 100
const label_padding = 3

// `cards` is the box and border behind each label. They're drawn last, so no line crosses a label.
type WorkDrawing { picture: Picture, space: Space = Space(), cards: List<(Rect, Text)> = [] }

pub fn svg(home: Plan, mark: MarkedHouse) -> Text {
  planned = Work(mark.layout, home.layout)
  ground = home.bounds_with_mark() else panic("a mark has walls")
  size = max(plan_size, label_pitch * (planned.jobs.size + home.survey.floors.size).isqrt())
  var drawing = WorkDrawing { picture: Picture(ground, size) }
  drawing.draw_walls(planned)
  drawing.draw_openings(planned)
  drawing.name_rooms(home, planned)
  drawing.number_jobs(planned)
  for (box, border) in drawing.cards {
    drawing.picture.add_rect(box, "white", Stroke { color: border, width: 1 })
  }

  drawing.picture.end_plan()

  drawing.add_legend()
  if planned.jobs.is_empty() {
    drawing.picture.add_table([["No work"]], 1)
  } else {
    heading: List<List<Text>> = [["Job", "Task", "Size", "Ends"]]
    drawing.picture.add_table(heading + work_list.job_rows(planned.jobs, mark, home.units), 4)
    drawing.picture.add_table([[work_list.corner_note]], 1)
  }

  drawing.picture.svg()
}

// How a drawing's last caption ends, as it's written in the file. That's "No work", or else the end
// of `work_list.corner_note` with its apostrophe escaped. They're spelled out because they have to
// match the drawings that earlier versions wrote too, so if a caption changes, add its new ending.
const last_words: List<Text> = [`font-weight="normal">No work`, "lines&#39; northwest corner."]

// Whether a file begins and ends as this drawing does.
pub fn is_own(contents: Str) -> Bool {
  contents.starts_with(`<svg xmlns="http://www.w3.org/2000/svg" width="`)
    and last_words.any(words => contents.ends_with("{words}</text>\n</svg>\n"))
}

fn WorkDrawing.draw_walls(edit self, planned: Work) {
  for (task, look) in [(Task.build, Look.new), (Task.take_out, Look.going)] {
    for job in planned.jobs {
      if job.task == task { @draw_wall(@place(planned.ground(job), job.wall.axis), look) }
    }
  }

  kept = planned.kept
    .map(wall => @place(planned.kept_ground(wall), wall.axis))
    .sorted_by(box => position(box))
  for box in kept { @draw_wall(box, :kept) }

  // This rubs out the lines inside their joints.
  for box in kept {
    @picture.add_rect(box.grown(-1), "white", Stroke { color: "none", width: 0 })
  }
}

fn WorkDrawing.draw_openings(edit self, planned: Work) {
  for (wall, kind) in planned.kept_openings().sorted_by(((wall, _)) => position(wall.rect())) {
    @draw_opening(@place(wall.rect(), wall.axis), wall.axis, kind, :kept)
  }

  // Those that are going come earlier in the list, and are drawn on top.
  for job in planned.jobs.reversed() {
    opening = job.opening else continue
    look: Look = if job.task.change is :going { :going } else { :new }
    @draw_opening(@place(planned.ground(job), job.wall.axis), job.wall.axis, opening.kind, look)
  }
}

// Sorting by this keeps the order that the walls were drawn in out of the picture.
fn position(box: Rect) -> (Int, Int, Int, Int) { (box.y.low, box.x.low, box.y.high, box.x.high) }

fn WorkDrawing.place(self, ground: Rect, axis: Axis) -> Rect {
  box = @picture.place(ground)
  across = box.across(axis)
  Rect.on(axis, box.along(axis), across.hull(Span.around(across.middle(), thinnest_wall)))
}

fn WorkDrawing.draw_wall(edit self, box: Rect, look: Look) { @outline(box, look.wall_fill, look) }

// A door has a slanting line through it, and a window a straight one.
fn WorkDrawing.draw_opening(edit self, in_wall: Rect, axis: Axis, kind: OpeningKind, look: Look) {
  (along, across) = (in_wall.along(axis), in_wall.grown(look.overhang).across(axis))
  @outline(Rect.on(axis, along, across), look.opening_fill, look)
  (first, last) = if kind is :door {
    (across.low, across.high)
  } else {
    (across.middle(), across.middle())
  }

  @picture.add_line(Point.on(axis, along.low, first), Point.on(axis, along.high, last), look.dashes)
}

// Dashes have white between them, so they show on a new wall too.
fn WorkDrawing.outline(edit self, box: Rect, fill: Str, look: Look) {
  if look is :going {
    @picture.add_rect(box, "none", Stroke { color: "white", width: look.pen })
  }

  @picture.add_rect(box, fill, Stroke { color: "black", width: look.pen, dashes: look.dashes })
  @space.reserve(box)
}

// Names that fit in their rooms go first, so that the others don't take their space.
fn WorkDrawing.name_rooms(edit self, home: Plan, planned: Work) {
  going = planned.jobs.filter(job => job.task is :take_out).map(job => planned.ground(job))
  var crowded = List<(Text, Point)>()
  for room, floor in home.survey.floors {
    name = home.names.current[room].text()
    at = @picture.place(floor.largest_tile().clear_of(going)).middle()
    if not @write_at(at, name, :east_west) and not @write_at(at, name, :north_south) {
      @space.reserve(Rect.around(at, Point { x: 6, y: 6 }))  // for the dot that its line ends in
      crowded.push((name, at))
    }
  }

  for (name, at) in crowded { @point_at(at, name, :east_west, "none") }
}

// Returns false if there's no space for it.
fn WorkDrawing.write_at(edit self, at: Point, text: Str, axis: Axis) -> Bool {
  box = Rect.around(at, label_size(text, axis))
  if not @space.is_clear(box) { return false }
  @write(box, text, axis, "none")
  true
}

// Each number points at a part of its job that has nothing else in or across it, if there is one.
fn WorkDrawing.number_jobs(edit self, planned: Work) {
  kept = planned.kept.map(wall => wall.rect()).sorted_by(rect => position(rect))
  drawn = planned.jobs.map(job => job.wall.rect()) + kept
  for index, job in planned.jobs {
    (axis, middle) = (job.wall.axis, Span.around(job.wall.center, 1))
    clear = Rect.on(axis, job.wall.span, middle).clear_of(drawn)
    @point_at(@picture.place(clear).middle(), "{index + 1}", axis, "black")
  }
}

// Writes the text in clear space near `target`, with a line to it.
fn WorkDrawing.point_at(edit self, target: Point, text: Str, axis: Axis, border: Str) {
  box = @space.find(label_size(text, :east_west), target, axis)
  edge = Point {
    x: target.x.clamp(box.x.low, box.x.high),
    y: target.y.clamp(box.y.low, box.y.high),
  }

  @picture.add_line(edge, target)
  @picture.add_dot(target)
  @write(box, text, :east_west, border)
}

fn WorkDrawing.write(edit self, box: Rect, text: Str, axis: Axis, border: Str) {
  @space.reserve(box)
  @cards.push((box, border))
  @picture.labels.add(Label(box.middle(), text, axis, is_bold: true))
}

fn label_size(text: Str, axis: Axis) -> Point {
  Point.on(axis, text_width(text) + 4 * label_padding, font_size + 2 * label_padding)
}

// There's a row for each look, with a wall, a door and a window.
fn WorkDrawing.add_legend(edit self) {
  (column_width, row_height) = (170, 32)
  for look in Look.all {
    @picture.grow(row_height)
    @draw_wall(@add_sample(margin, "{look.title} wall"), look)
    for index, kind in OpeningKind.all {
      box = @add_sample(margin + (index + 1) * column_width, "{look.title} {kind.name}")
      @draw_opening(box, :east_west, kind, look)
    }
  }

  @picture.grow(2 * row_height, margin + 3 * column_width)
}

// Writes a caption in the legend, and returns the place for its sample.
fn WorkDrawing.add_sample(edit self, left: Int, caption: Str) -> Rect {
  y = @picture.extent.y
  @picture.add_caption(Point { x: left + 56, y }, caption)
  Rect { x: Span { low: left, high: left + 48 }, y: Span.around(y, 10) }
}
