// What the screen shows.
import extra/term_ui as ui
import extra/tui { Style }
import ./app { App, Mode }
import ./canvas
import ./descriptions { opening_place, opening_text, place_on_wall }
import ./geometry { Point }
import ./keys
import ./questions { Question }
import ./schedule { Row, Schedule }
import ./work_list

const sidebar_width = 24

// The title, the status and two lines of hints.
const bar_rows = 4
const muted = Style { dim: true }
const strong = Style { bold: true }

table hints(mode: Mode) -> List<Str> {
  :browsing   => ["w wall  d door  o window  m move  x knock out  n name  s size  t thickness", "u undo  r redo  + - zoom  f fit  b mark  v view  Tab room list  ? help  q quit"]
  :moving(_)  => ["Arrows drag it. For an exact move, or to pass a door, type the distance first.", "Enter drop  Esc put back"]
  :asking(_)  => ["Enter accept  Esc cancel"]
  :drawing(_) => ["Arrows draw and turn corners. For an exact wall, type its length first.", "Enter finish  Esc cancel"]
}

const help = """
  Arrows or h j k l move the cursor, which stops in line with each wall.
  For an exact distance, type it first: 12'6, 30in, 3.6m or 90cm.
  With Shift, they nudge by an inch or a centimeter.

  w    Draw walls. Each turn makes a corner, and Enter finishes.
  d o  Set a door or a window into the wall under the cursor.
  m    Drag that wall sideways, or slide that door or window.
  x    Knock out the highlighted part, or wall up a door or window.
  n    Name the room.
  s    Type its inside size: 10x12, 10 or x12. East and south walls move.
  t T  Set this wall's thickness, or that of new walls.
  c U  Set the ceiling's height, or switch between feet and meters.
  b B  Mark the house as it stands, or forget it. Losing a mark takes a yes.
  v    Switch the plain and work views: x d w going, ▒ D W new, ▚ * both.
  u r  Undo, or redo.
  + -  Zoom, which also changes the cursor's step. f fits all that's shown.
  Tab  List each room's floor, paint and baseboard, and the work.
  q    Quit. The plan is saved as you go.

  A wall's length is along its center line, and a room's size is inside.
  A red end touches no other wall, so look there if a room doesn't appear.
  """

pub fn show(edit state: App) {
  // This has to come first, since the editor takes every key.
  if state.mode is :browsing and ui.is_pressed(:char('q')) { ui.quit() }

  match state.page {
    :floor_plan => show_editor(edit state)
    :room_list => show_lists(edit state)
    :help => show_text(edit state, "Help", help)
  }
}

fn show_lists(edit state: App) {
  rooms = Schedule(state.home).text()
  mark = state.home.mark else return show_text(edit state, "Rooms", rooms)
  show_text(edit state, "Rooms and work", "{rooms}\n{work_list.text(state.home, mark)}")
}

fn show_text(edit state: App, caption: Str, text: Str) {
  lines = text.lines()
  ui.panel(caption, height: :fill, padding: (1, 0), () => {
    ui.scroll_list(caption, lines.size, index => ui.text(lines[index]))
  })

  ui.label("Up Down scroll  Esc back", style: muted)
  ui.intercept_keys(event => {
    if event is not :key(:escape | :enter | :tab | :char('?'), :plain) { return false }
    state.page = :floor_plan
    true
  })
}

fn show_editor(edit state: App) {
  ui.with_size((columns, rows) => {
    size = Point { x: columns - sidebar_width, y: rows - bar_rows }
    if size.x < 1 or size.y < 1 { return ui.text("This window is too small.") }
    state.settle_view(size)
    show_plan(edit state)
  })

  ui.on_event(event => {
    :key(key, mods) = event else return false
    if mods is not :plain | :shift { return false }
    keys.press(edit state, key, mods.has_shift)
    true
  })
}

fn show_plan(edit state: App) {
  home = state.shown()
  listed = Schedule(home)
  if state.save_problem is some(problem) {
    ui.label(" Not saved: {problem}", style: Style { color: :red, reverse: true })
  } else {
    ui.label(title(state), style: Style { reverse: true })
  }

  ui.row(height: :fill, () => {
    ui.canvas((edit frame) => {
      canvas.draw(
        edit frame,
        home,
        listed.rooms,
        state.viewport,
        state.highlights(),
        state.shows_work(),
      )
      cursor = state.viewport.cell(state.cursor, home.units)
      frame.cursor = (cursor.x, cursor.y)
    })

    sidebar(listed, home.survey.room_at(state.cursor), state.viewport.size.y, state.shows_work())
  })

  if state.warning.is_empty() {
    ui.label(status(state, listed), style: strong)
  } else {
    ui.label(state.warning, style: Style { color: :red, bold: true })
  }

  if state.mode is :asking(question) { ask(edit state, question) }
  for line in hints(state.mode) { ui.label(line, style: muted) }
}

fn ask(edit state: App, question: Question) {
  ui.row(gap: 1, () => {
    ui.label(questions.prompt(state, question))
    suggested = questions.suggestion(state, question)
    if ui.text_input("answer", edit state.answer, placeholder: suggested) {
      keys.press(edit state, :enter)
    }
  })
}

fn title(state: App) -> Text {
  shown_in = state.home.units
  step = shown_in.length_text(state.viewport.step(shown_in))
  thickness = shown_in.size_text(state.sizes.thickness)
  ceiling = shown_in.length_text(state.home.layout.ceiling)
  view = if state.shows_work() { "   work view" } else { "" }
  " Walls Into Rooms   step {step}   new walls {thickness}   ceiling {ceiling}{view}"
}

// If there's no space for every room, the totals still show. The legend only takes spare space.
fn sidebar(listed: Schedule, current: Size?, height: Int, wants_legend: Bool) {
  space = height - listed.totals.size - 3
  shown = if listed.rooms.size <= space { listed.rooms.size } else { max(space - 1, 0) }
  ui.panel(listed.heading.floor, width: :fixed(sidebar_width), () => {
    for room, row in listed.rooms[..shown] { area_line(row, Style { reverse: current == room }) }
    if shown < listed.rooms.size {
      ui.label("and {listed.rooms.size - shown} more", style: muted)
    }

    ui.separator()
    for row in listed.totals { area_line(row, strong) }
    legend = canvas.legend.lines()
    if wants_legend and listed.rooms.size + legend.size < space {
      ui.separator()
      for line in legend { ui.label(line) }
    }
  })
}

fn area_line(row: Row, style: Style) {
  ui.row(gap: 1, style: style, () => {
    ui.label(row.name, width: :fill)
    ui.label(row.floor)
  })
}

// Describes what's being done, or else what's under the cursor.
fn status(state: App, listed: Schedule) -> Text {
  shown_in = state.home.units
  if not state.distance.is_empty() {
    return "Distance: {state.distance}_  Now press an arrow. A bare number is in {shown_in.large_name}."
  }

  if state.mode is :drawing(start) { return "New wall: {offset_text(state, start)}" }
  if state.mode is :moving(grab) { return "Moved {offset_text(state, grab.start)}" }
  if state.spot() is some(spot) {
    wall = state.home.layout.walls[spot.wall]
    if spot.opening.map(index => wall.openings[index]) is some(opening) {
      return "A {opening_text(opening, shown_in)}, {opening_place(wall, opening, shown_in)}"
    }

    length = shown_in.length_text(wall.span.length())
    place = place_on_wall(wall, spot.along, shown_in)
    return "A wall {length} long and {shown_in.size_text(wall.thickness)} thick, {place}"
  }

  if state.home.survey.room_at(state.cursor).map(room => listed.rooms[room]) is some(row) {
    area = shown_in.area_name()
    return "{row.name}: floor {row.floor} {area}, paint {row.paint} {area}, baseboard {row.baseboard}"
  }

  if state.home.layout.walls.is_empty() { "Press w to start the first wall." } else { "Outside" }
}

// How far the cursor is from a point that it's in line with.
fn offset_text(state: App, start: Point) -> Text {
  (east, south) = (state.cursor.x - start.x, state.cursor.y - start.y)
  "{state.home.units.length_text(east.abs() + south.abs())} {heading(east.sign(), south.sign())}"
}

table heading(east: Int, south: Int) -> Str {
  1  | _  => "east"
  -1 | _  => "west"
  _  | 1  => "south"
  _  | -1 => "north"
  _  | _  => ""
}
