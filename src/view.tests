import extra/tui { Frame }
import ./app { Folder, blank_plan }
import ./drawing
import ./editor {
  Choices, EmptyFolder, chosen_keys, plan_after, rooms_after, run_keys, screen_after, type_keys,
}
import ./geometry { foot }
import ./plan_file
import ./sample_keys { divided, escape, house, marked, measured }
import ./work_drawing

with Folder = EmptyFolder {}

// These bounds only keep the test quick, since every key redraws the whole window.
type Columns = u8 where it <= 100
type Rows = u8 where it <= 40

test "any keys, in any window, leave a plan that can be saved and undone" (
  choices: Choices,
  columns: Columns,
  rows: Rows,
) {
  set_time_limit(120s)
  groups = "h|j|k|l|3h|4j|2k|7l|w|\r|{escape}|m|x|d\r|o\r|nA\r|s|s4x7\r|t|T|c|9|u|r|U|b|B|byes\r|Byes\r|v|+|-|f|\t|?"
  var state = App(plan_after(divided))
  first = copy state.home
  _ = type_keys(edit state, chosen_keys(groups, choices).join(""), (columns, rows))

  expect Frozen.of(plan_file.decode(plan_file.encode(state.home))) == state.home
  expect drawing.svg(state.home).ends_with("</svg>\n")
  if state.home.mark is some(mark) {
    expect work_drawing.svg(state.home, mark).ends_with("</svg>\n")
    expect work_list.text(state.home, mark).contains("Footprint")
  }

  while not state.past.is_empty() { state.undo() }
  expect state.home == first
}

test "a window that's too small says so" {
  expect run_keys("", (24, 10)).1.replace("\n", " ").words().list().join(" ")
    == "This window is too small."
}

// Where the screen is red, as columns and rows of the canvas.
fn red_cells(frame: Frame) -> List<Point> {
  var cells = List<Point>()
  for row, runs in frame.runs() {
    var column = 0
    for run in runs {
      for _ in run.text.chars {
        if run.style.color is :red { cells.push(Point { x: column, y: row - 1 }) }
        column += 1
      }
    }
  }

  cells
}

test "an end that touches no other wall is red, and nothing else is" {
  var state = App(blank_plan(:imperial))
  frame = type_keys(edit state, "{measured}f3k5hw5j\r")
  expect red_cells(frame) == [state.viewport.cell(Point { x: 3 * foot, y: 5 * foot }, :imperial)]
  expect red_cells(type_keys(edit state, "w7j\r")).is_empty()
}

// Messages and questions

test "a refusal says why" {
  expect screen_after("x").contains("Refused: there's no wall under the cursor.")
  expect screen_after("1..2l").contains("Refused: that isn't a length")
  expect screen_after("w12\r").contains("Refused: a distance needs an arrow")
  expect screen_after("2000l").contains("Refused: that would be off the sheet")
}

test "a door's width isn't shown as a distance in feet" {
  expect not screen_after("{house}5ld36").contains("A bare number is in ft")
}

test "typing an answer changes only the question's own line" {
  asked = "{house}5l{each("d", "o", "t", "T", "c", "jn", "js")}"
  answer = each("9", "2'6", "Den")
  (before, after) = (screen_after(asked), screen_after("{asked}{answer}"))
  changed = after.lines().filter(line => not before.lines().has(line))
  expect changed.size == 1 and changed[0].ends_with(": {answer}")
}

// The lists and the help

test "Tab lists the rooms, and ? explains the keys" {
  expect screen_after("{house}\t")
    .contains(`19'7 1/2" × 11'7 1/2"     228.14     500.00      62'6"`)
  expect screen_after("{house}\t\t") == screen_after(house)
  expect screen_after("?").contains("if a room doesn't appear")
  expect plan_after("{house}?x{escape}") == plan_after(house)
}

test "if the list at the side has no space for every room, the totals still show" {
  (_, screen) = run_keys("{measured}3k9lw12j\r", (80, 12))
  listed = screen.lines()
    .filter_map(line => line.split_text("│").get(1).map(row => row.words().list().join(" ")))
  expect listed.filter(row => not row.contains("─"))
    == ["Kitchen 88.64", "and 2 more", "All rooms 219.42", "Walls 32.72", "Footprint 252.14"]
}

test "Tab shows the work list under the room list" {
  below = screen_after("{marked}x\t").cut_text("Footprint").1 else panic("there's no room list")
  expect below.contains("1  Take out") and below.contains("was wall")
}

test "the help explains s, and the hints fit on the screen" {
  expect screen_after("?")
    .contains("s    Type its inside size: 10x12, 10 or x12. East and south walls move.")
  expect hints(:browsing).all(line => screen_after("").contains(line))
}

// The work view

// What the screen shows along a straight line between two points, which are in feet.
fn glyphs_after(typed: Str, from: (Int, Int), to: (Int, Int)) -> Text {
  (state, screen) = run_keys(typed)
  first = state.viewport.cell(Point { x: from.0 * foot, y: from.1 * foot }, :imperial)
  last = state.viewport.cell(Point { x: to.0 * foot, y: to.1 * foot }, :imperial)
  expect first.x >= 0
    and first.y >= 0
    and last.x < state.viewport.size.x
    and last.y < state.viewport.size.y

  var seen = ""
  for line in screen.lines()[first.y + 1..last.y + 2] {
    for char in line.char_list()[first.x..last.x + 1] { seen.push_char(char) }
  }

  seen
}

test "kept, going and new are told apart without color, and follow a drag" {
  expect glyphs_after("{marked}f", (8, 0), (8, 12)) == "┳┃┃┃┃┆┆┆┃┃┃┃┻"
  dragged = "{marked}fm2l{each("", "\r")}"
  expect glyphs_after(dragged, (8, 0), (8, 12)) == "━xxxxdddxxxx━"
  expect glyphs_after(dragged, (10, 0), (10, 12)) == "┳▒▒▒▒DDD▒▒▒▒┻"
  expect canvas.legend.lines().all(line => screen_after(dragged).contains(line))
}

test "what's going isn't hidden by what's new in the same place" {
  expect glyphs_after("{marked}ft6\r", (8, 0), (8, 12)) == "┳▚▚▚▚***▚▚▚▚┻"
  expect glyphs_after("{marked}f3k6lm1l", (12, 0), (17, 0)) == "━ww*****WW━"
}

test "what's going isn't hidden by a label, nor a short job by a kept wall" {
  expect glyphs_after("{marked}fx", (8, 0), (8, 12)) == "━xxxxdddxxxx━"
  expect glyphs_after("{marked}fx", (8, 5), (20, 5)).contains("Dining")
  expect glyphs_after("{marked}fw2inl\r", (8, 2), (8, 4)) == "┃▒┃"
}

test "a close zoom shows the thickness of what's going and what's new" {
  expect glyphs_after("{marked}fm1l\r+++1h", (8, 3), (9, 3)) == "xxxxxx              ▒▒▒▒▒"
}

test "a wall that's going encloses nothing, blocks nothing and can't be picked" {
  gone = "{marked}fx"
  expect rooms_after(gone) == ["Dining 228.14"]
  expect screen_after("{gone}{each("m", "x", "d", "t")}").contains("no wall under the cursor")
  expect plan_after("{gone}3j8hw20l\r").survey.floors.size == 2
  expect glyphs_after("{gone}w2j", (8, 2), (8, 6)) == "x╻┃╹d"
}

test "v switches to the plain view and back" {
  expect screen_after("{marked}m2l\rv") == screen_after("{measured}m2l\r")
  expect screen_after("{marked}m2l\rvv") == screen_after("{marked}m2l\r")
  expect screen_after("{marked}vb") == screen_after(marked)
  expect screen_after("{measured}v").contains("Refused: there's no mark.")
}

test "f fits the walls that are going too, if they're shown" {
  shed = "60lw5j\r2k"
  expect glyphs_after("{measured}{shed}bxf", (0, 6), (68, 6)).ends_with("x")
  expect screen_after("{measured}{shed}bxvf") == screen_after("{measured}{shed}xf")
  expect run_keys("{measured}{shed}bxf").0.cursor == run_keys("{measured}{shed}xf").0.cursor
  expect glyphs_after("w4l\rbx90lf", (0, 0), (4, 0)).chars.all(char => char == 'x')
}
