// Draws the plan in a terminal's cells.
import extra/tui { Frame, Style }
import ./geometry { Axis, Point, Rect, Span }
import ./jobs { Job }
import ./layout { Layout }
import ./plan { Plan }
import ./schedule { Row }
import ./units { Units }
import ./viewport { Viewport }
import ./wall { OpeningKind, Wall }
import ./work { Work }

// A stretch of center line to highlight.
pub data Highlight { axis: Axis, center: Int, span: Span }

// The directions in which a wall leaves a cell are bits, which add up to a position in `joints`.
const west = 1
const east = 2
const north = 4
const south = 8
const joints = ["▪", "╸", "╺", "━", "╹", "┛", "┗", "┻", "╻", "┓", "┏", "┳", "┃", "┫", "┣", "╋"]

table opening_glyph(kind: OpeningKind, axis: Axis) -> Str {
  :door   | :east_west   => "┄"
  :door   | :north_south => "┆"
  :window | :east_west   => "═"
  :window | :north_south => "║"
}

// What a job shows in a cell. A swap is where one thing is going and another is new.
table Sign     | glyph: Str | color: tui.Color {
  going_wall   | "x"        | :magenta
  going_door   | "d"        | :magenta
  going_window | "w"        | :magenta
  new_wall     | "▒"        | :usual
  new_door     | "D"        | :yellow
  new_window   | "W"        | :cyan
  wall_swap    | "▚"        | :magenta
  opening_swap | "*"        | :magenta
}

pub const legend = """
       wall door window
  kept   ━    ┄    ═
  going  x    d    w
  new    ▒    D    W
  both   ▚    *    *
  """

// What's going from a cell, or what's new there.
type Content = nothing | wall | door | window

table sign_for(going: Content, new: Content) -> Sign? {
  :door or :window | :door or :window => :opening_swap
  :door            | _                => :going_door
  :window          | _                => :going_window
  _                | :door            => :new_door
  _                | :window          => :new_window
  :wall            | :wall            => :wall_swap
  :wall            | :nothing         => :going_wall
  :nothing         | :wall            => :new_wall
  :nothing         | :nothing         => none
}

data Cell {
  arms: Int? = none,
  is_solid: Bool = false,
  opening: (OpeningKind, Axis)? = none,
  is_loose_end: Bool = false,
  is_highlighted: Bool = false,
  is_kept: Bool = false,
  going: Content = :nothing,
  new: Content = :nothing,
}

// `going_walls` is the cells of each wall that's going, which labels keep clear of.
type Canvas {
  viewport: Viewport,
  units: Units,
  cells: Map<Point, Cell> = Map(),
  going_walls: List<Rect> = [],
}

pub fn draw(
  edit frame: Frame,
  home: Plan,
  rooms: [Row],
  viewport: Viewport,
  highlights: [Highlight],
  shows_work: Bool = false,
) {
  var canvas = Canvas { viewport, units: home.units }
  canvas.draw_dots(edit frame, home)
  for wall in home.layout.walls { canvas.add_wall(wall, home.layout) }
  if shows_work and home.mark is some(mark) { canvas.add_work(Work(mark.layout, home.layout)) }
  for line in highlights { canvas.add_line(line, is_highlighted: true) }
  for at, cell in canvas.cells { frame.put(at.x, at.y, cell.glyph(), cell.style()) }
  for room, floor in home.survey.floors {
    canvas.draw_label(edit frame, floor.largest_tile(), rooms[room])
  }
}

fn Cell.sign(self) -> Sign? {
  // A wall that's being drawn shows over one that's going.
  if @is_highlighted and not @is_kept and @new is :nothing { none } else { sign_for(@going, @new) }
}

fn Cell.glyph(self) -> Str {
  if @sign() is some(sign) { return sign.glyph }
  if @opening is some((kind, axis)) { return opening_glyph(kind, axis) }
  if not @is_solid and @arms is some(arms) { joints[arms] } else { "█" }
}

fn Cell.style(self) -> Style {
  if @is_loose_end { return Style { color: :red } }
  if @is_highlighted { return Style { color: :green, bold: true } }
  if @sign() is some(sign) { return Style { color: sign.color } }
  (kind, _) = @opening else return Style {}
  Style { color: if kind is :door { :yellow } else { :cyan } }
}

// Changes each cell of `area` that's on the screen.
fn Canvas.change(edit self, area: Rect, change: fn(Point, edit Cell)) {
  for y in max(area.y.low, 0)..min(area.y.high + 1, @viewport.size.y) {
    for x in max(area.x.low, 0)..min(area.x.high + 1, @viewport.size.x) {
      change(Point { x, y }, edit @cells.get_or_insert(Point { x, y }, Cell {}))
    }
  }
}

fn Canvas.line_cells(self, axis: Axis, center: Int, span: Span) -> Rect {
  @viewport.cells(Rect.on(axis, span, Span.between(center, center)), @units)
}

fn Canvas.add_line(edit self, line: Highlight, is_highlighted: Bool) {
  area = @line_cells(line.axis, line.center, line.span)
  (back, forward) = if line.axis is :east_west { (west, east) } else { (north, south) }
  @change(area, (at, edit cell) => {
    var arms = cell.arms else 0
    if at.along(line.axis) > area.along(line.axis).low { arms |= back }
    if at.along(line.axis) < area.along(line.axis).high { arms |= forward }
    cell.arms = arms
    cell.is_highlighted = is_highlighted
  })
}

// A wall is a line until the zoom is close enough to show its thickness.
fn Canvas.is_thick(self, wall: Wall) -> Bool { wall.thickness > 2 * @viewport.step(@units) }

fn Canvas.add_wall(edit self, wall: Wall, built: Layout) {
  @add_line(
    Highlight { axis: wall.axis, center: wall.center, span: wall.span },
    is_highlighted: false,
  )

  is_thick = @is_thick(wall)
  across = if is_thick { wall.faces() } else { Span.between(wall.center, wall.center) }
  if is_thick {
    @change(@viewport.cells(built.solid(wall), @units), (_, edit cell) => cell.is_solid = true)
  }

  for opening in wall.openings {
    area = @viewport.cells(Rect.on(wall.axis, opening.span(), across), @units)
    @change(area, (_, edit cell) => if cell.is_solid or not cell.is_junction() {
      cell.opening = (opening.kind, wall.axis)
    })
  }

  // A gap that keeps a room open can be too small to see, so ends that touch nothing stand out.
  for end in [wall.span.low, wall.span.high] {
    tip = Span.between(end, end)
    @change(@line_cells(wall.axis, wall.center, tip), (_, edit cell) => {
      touching =
        built.walls.count(other => other.rect().touches(Rect.on(wall.axis, tip, wall.faces())))
      if touching == 1 { cell.is_loose_end = true }
    })
  }
}

fn Canvas.add_work(edit self, planned: Work) {
  for wall in planned.kept {
    @change(@wall_cells(wall, () => wall.rect()), (_, edit cell) => cell.is_kept = true)
  }

  // Doors and windows come after walls in the list, and so are drawn over them.
  for job in planned.jobs {
    area = @wall_cells(job.wall, () => planned.ground(job))
    @add_job(job, area)
    if job.task is :take_out { @going_walls.push(area) }
  }
}

fn Canvas.wall_cells(self, wall: Wall, ground: fn() -> Rect) -> Rect {
  if @is_thick(wall) {
    @viewport.cells(ground(), @units)
  } else {
    @line_cells(wall.axis, wall.center, wall.span)
  }
}

// A wall's job gives way to kept walls, but takes one cell if it would be wholly hidden.
fn Canvas.add_job(edit self, job: Job, area: Rect) {
  var is_hidden = true
  @change(area, (_, edit cell) => if job.opening is not none or not cell.is_kept {
    cell.add(job)
    is_hidden = false
  })

  if is_hidden {
    @change(area, (at, edit cell) => if at == area.middle() { cell.add(job) })
  }
}

fn Cell.add(edit self, job: Job) {
  content: Content = match job.opening?.kind {
    none => :wall
    some(:door) => :door
    some(:window) => :window
  }

  if job.task.change is :going { @going = content } else { @new = content }
}

fn Cell.is_junction(self) -> Bool {
  @arms is some(arms) and (arms & (west | east)) != 0 and (arms & (north | south)) != 0
}

// Outside the rooms, there's a dot at every other step.
fn Canvas.draw_dots(self, edit frame: Frame, home: Plan) {
  origin = @viewport.cell(Point { x: 0, y: 0 }, @units)
  step = @viewport.step(@units)
  for y in origin.y.floor_mod(2)..@viewport.size.y by 2 {
    for x in origin.x.floor_mod(4)..@viewport.size.x by 4 {
      point = Point { x: (x - origin.x) / 2 * step, y: (y - origin.y) * step }
      if home.survey.room_at(point) is none { frame.put(x, y, "·", Style { dim: true }) }
    }
  }
}

// Centers as much of the label as fits in the visible part of the tile.
fn Canvas.draw_label(self, edit frame: Frame, tile: Rect, row: Row) {
  screen = Rect {
    x: Span { low: -1, high: @viewport.size.x },
    y: Span { low: -1, high: @viewport.size.y },
  }

  box = @viewport.cells(tile, @units).shared(screen).clear_of(@going_walls)
  (width, height) = (box.x.length() - 1, box.y.length() - 1)
  if width < 1 or height < 1 { return }

  var lines: List<Text> = [tui.truncate(row.name, width)]
  for detail in ["{row.floor} {@units.area_name()}", row.size] {
    if 0 < tui.display_width(detail) <= width and lines.size < height { lines.push(detail) }
  }

  top = box.y.low + 1 + (height - lines.size) / 2
  for index, line in lines {
    left = box.x.low + 1 + (width - tui.display_width(line)) / 2
    frame.put(left, top + index, line, Style { bold: index == 0, dim: index > 0 })
  }
}
