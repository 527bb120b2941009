// The builder's drawing, as an SVG picture in black and white, with its legend and jobs below it.
import ./drawing { Picture, margin, plan_size }
import ./geometry { Axis, Point, Rect, Span }
import ./jobs { Task }
import ./labels { Label, font_size, text_width }
import ./plan { MarkedHouse, Plan }
import ./space { Space }
import ./wall { OpeningKind }
import ./work { Work }
import ./work_list

// A door or window sticks out of its wall by `overhang` pixels, so that one which is going still
// shows around a new one in the same place.
table Look | title: Str | wall_fill: Str | opening_fill: Str | pen: Int | dashes: Str
    | overhang: Int {
  kept  | "Kept"  | "white" | "white" | 1 | "none" | 3
  going | "Going" | "none"  | "none"  | 2 | "6 4"  | 11
  new   | "New"   | "black" | "white" | 3 | "none" | 4
}

// These are in pixels. A crowded picture grows, to give each label a square of `label_pitch`.
const thinnest_wall = 4
const label_pitch = 100
const label_padding = 3

// `cards` is the box and border behind each label. They're drawn last, so no line crosses a label.
type Sheet { picture: Picture, space: Space = Space(), cards: List<(Rect, Text)> = [] }

pub fn svg(home: Plan, mark: MarkedHouse) -> Text {
  planned = Work(mark.layout, home.layout)
  ground = home.bounds_with_mark() else panic("a mark has walls")
  size = max(plan_size, label_pitch * (planned.jobs.size + home.survey.floors.size).isqrt())
  var sheet = Sheet { picture: Picture { ground, size, units: home.units } }
  sheet.draw_walls(planned)
  sheet.draw_openings(planned)
  sheet.name_rooms(home, planned)
  sheet.number_jobs(planned)
  for (box, border) in copy sheet.cards { sheet.add_rect(box, "white", border, 1) }
  sheet.picture.end_plan()

  sheet.add_legend()
  if planned.jobs.is_empty() {
    sheet.picture.add_table([["No work"]], 1)
  } else {
    heading: List<List<Text>> = [["Job", "Task", "Size", "Ends"]]
    sheet.picture.add_table(heading + work_list.job_rows(planned.jobs, mark, home.units), 4)
    sheet.picture.add_table([[work_list.corner_note]], 1)
  }

  sheet.picture.svg()
}

// How a drawing's last caption ends, as it's written in the file. That's "No work", or else the end
// of `work_list.corner_note` with its apostrophe escaped. They're spelled out because they have to
// match the drawings that earlier versions wrote too, so if a caption changes, add its new ending.
const last_words: List<Text> = [`font-weight="normal">No work`, "lines&#39; northwest corner."]

// Whether a file begins and ends as this drawing does.
pub fn is_own(contents: Str) -> Bool {
  contents.starts_with(`<svg xmlns="http://www.w3.org/2000/svg" width="`)
    and last_words.any(words => contents.ends_with("{words}</text>\n</svg>\n"))
}

fn Sheet.draw_walls(edit self, planned: Work) {
  for (task, look) in [(Task.build, Look.new), (Task.take_out, Look.going)] {
    for job in planned.jobs {
      if job.task == task { @draw_wall(@place(planned.ground(job), job.wall.axis), look) }
    }
  }

  kept = planned.kept
    .map(wall => @place(planned.kept_ground(wall), wall.axis))
    .sorted_by(box => position(box))
  for box in kept { @draw_wall(box, :kept) }

  // This rubs out the lines inside their joints.
  for box in kept { @add_rect(box.grown(-1), "white", "none", 0) }
}

fn Sheet.draw_openings(edit self, planned: Work) {
  for (wall, kind) in planned.kept_openings().sorted_by(((wall, _)) => position(wall.rect())) {
    @draw_opening(@place(wall.rect(), wall.axis), wall.axis, kind, :kept)
  }

  // Those that are going come earlier in the list, and are drawn on top.
  for job in planned.jobs.reversed() {
    opening = job.opening else continue
    look: Look = if job.task.change is :going { :going } else { :new }
    @draw_opening(@place(planned.ground(job), job.wall.axis), job.wall.axis, opening.kind, look)
  }
}

// Sorting by this keeps the order that the walls were drawn in out of the picture.
fn position(box: Rect) -> (Int, Int, Int, Int) { (box.y.low, box.x.low, box.y.high, box.x.high) }

fn Sheet.place(self, ground: Rect, axis: Axis) -> Rect {
  box = @picture.place(ground)
  across = box.across(axis)
  Rect.on(axis, box.along(axis), across.hull(Span.around(across.middle(), thinnest_wall)))
}

fn Sheet.draw_wall(edit self, box: Rect, look: Look) { @outline(box, look.wall_fill, look) }

// A door has a slanting line through it, and a window a straight one.
fn Sheet.draw_opening(edit self, in_wall: Rect, axis: Axis, kind: OpeningKind, look: Look) {
  (along, across) = (in_wall.along(axis), in_wall.grown(look.overhang).across(axis))
  @outline(Rect.on(axis, along, across), look.opening_fill, look)
  (first, last) = if kind is :door {
    (across.low, across.high)
  } else {
    (across.middle(), across.middle())
  }

  @add_line(Point.on(axis, along.low, first), Point.on(axis, along.high, last), look.dashes)
}

// Dashes have white between them, so they show on a new wall too.
fn Sheet.outline(edit self, box: Rect, fill: Str, look: Look) {
  if look is :going { @add_rect(box, "none", "white", look.pen) }
  @add_rect(box, fill, "black", look.pen, look.dashes)
  @space.reserve(box)
}

// Names that fit in their rooms go first, so that the others don't take their space.
fn Sheet.name_rooms(edit self, home: Plan, planned: Work) {
  going = planned.jobs.filter(job => job.task is :take_out).map(job => planned.ground(job))
  var crowded = List<(Text, Point)>()
  for room, floor in home.survey.floors {
    name = home.names.current[room].text()
    at = @picture.place(floor.largest_tile().clear_of(going)).middle()
    if not @write_at(at, name, :east_west) and not @write_at(at, name, :north_south) {
      @space.reserve(Rect.around(at, Point { x: 6, y: 6 }))  // for the dot that its line ends in
      crowded.push((name, at))
    }
  }

  for (name, at) in crowded { @point_at(at, name, :east_west, "none") }
}

// Returns false if there's no space for it.
fn Sheet.write_at(edit self, at: Point, text: Str, axis: Axis) -> Bool {
  box = Rect.around(at, label_size(text, axis))
  if not @space.is_clear(box) { return false }
  @write(box, text, axis, "none")
  true
}

// Each number points at a part of its job that has nothing else in or across it, if there is one.
fn Sheet.number_jobs(edit self, planned: Work) {
  kept = planned.kept.map(wall => wall.rect()).sorted_by(rect => position(rect))
  drawn = planned.jobs.map(job => job.wall.rect()) + kept
  for index, job in planned.jobs {
    (axis, middle) = (job.wall.axis, Span.around(job.wall.center, 1))
    clear = Rect.on(axis, job.wall.span, middle).clear_of(drawn)
    @point_at(@picture.place(clear).middle(), "{index + 1}", axis, "black")
  }
}

// Writes the text in clear space near `target`, with a line to it.
fn Sheet.point_at(edit self, target: Point, text: Str, axis: Axis, border: Str) {
  box = @space.find(label_size(text, :east_west), target, axis)
  edge = Point {
    x: target.x.clamp(box.x.low, box.x.high),
    y: target.y.clamp(box.y.low, box.y.high),
  }

  @add_line(edge, target)
  @picture.parts.push("""
    <circle cx="{target.x}" cy="{target.y}" r="2.5" fill="black" stroke="white"/>

    """)
  @write(box, text, :east_west, border)
}

fn Sheet.write(edit self, box: Rect, text: Str, axis: Axis, border: Str) {
  @space.reserve(box)
  @cards.push((box, border))
  @picture.labels.add(Label(box.middle(), text, axis, is_bold: true))
}

fn label_size(text: Str, axis: Axis) -> Point {
  Point.on(axis, text_width(text) + 4 * label_padding, font_size + 2 * label_padding)
}

// There's a row for each look, with a wall, a door and a window.
fn Sheet.add_legend(edit self) {
  (column_width, row_height) = (170, 32)
  for look in Look.all {
    @picture.extent.y += row_height
    @draw_wall(@add_sample(margin, "{look.title} wall"), look)
    for index, kind in OpeningKind.all {
      box = @add_sample(margin + (index + 1) * column_width, "{look.title} {kind.name}")
      @draw_opening(box, :east_west, kind, look)
    }
  }

  @picture.extent.x = max(@picture.extent.x, margin + 3 * column_width)
  @picture.extent.y += 2 * row_height
}

// Writes a caption in the legend, and returns the place for its sample.
fn Sheet.add_sample(edit self, left: Int, caption: Str) -> Rect {
  y = @picture.extent.y
  @picture.parts.push(Label(Point { x: left + 56, y }, caption).svg("start"))
  Rect { x: Span { low: left, high: left + 48 }, y: Span.around(y, 10) }
}

fn Sheet.add_rect(edit self, box: Rect, fill: Str, stroke: Str, pen: Int, dashes: Str = "none") {
  (width, height) = (max(box.x.length(), 1), max(box.y.length(), 1))
  @picture.parts.push("""
    <rect x="{box.x.low}" y="{box.y.low}" width="{width}" height="{height}" fill="{fill}"
      stroke="{stroke}" stroke-width="{pen}" stroke-dasharray="{dashes}"/>

    """)
}

fn Sheet.add_line(edit self, from: Point, to: Point, dashes: Str = "none") {
  @picture.parts.push("""
    <line x1="{from.x}" y1="{from.y}" x2="{to.x}" y2="{to.y}"
      stroke="black" stroke-dasharray="{dashes}"/>

    """)
}
