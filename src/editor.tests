// Types keys into the editor, with no terminal and no files, and reads back what it has and shows.
import extra/term_ui as ui
import extra/tui { Frame }
import ./app { App, Folder, blank_plan }
import ./plan { Plan }
import ./schedule { Schedule }
import ./view
import ./work_list

pub data EmptyFolder {}

pub EmptyFolder is Folder {
  fn check_room_for_work(self) {}
}

// `window` is in columns and rows.
pub fn type_keys(edit state: App, typed: Str, window: (Int, Int) = (80, 24)) -> Frame {
  var session = ui.Session.new(window)
  session.send_keys(typed, uses_alt: false)
  session.render((edit provider) => with ui.View = edit provider, Folder = EmptyFolder {} {
    view.show(edit state)
  })
}

// Starts from a new plan, and returns the editor and its screen.
pub fn run_keys(typed: Str, window: (Int, Int) = (80, 24)) -> (App, Text) {
  var state = App(blank_plan(:imperial))
  frame = type_keys(edit state, typed, window)
  (state, frame.text())
}

pub fn screen_after(typed: Str) -> Text { run_keys(typed).1 }
pub fn plan_after(typed: Str) -> Plan { run_keys(typed).0.home }

pub fn rooms_after(typed: Str) -> List<Text> {
  Schedule(plan_after(typed)).rooms.map(row => "{row.name} {row.floor}")
}

pub fn sizes_after(typed: Str) -> List<Text> {
  Schedule(plan_after(typed)).rooms.map(row => "{row.name} {row.size} {row.floor}")
}

// The areas of all the rooms, the walls and the footprint.
pub fn totals_after(typed: Str) -> List<Text> {
  Schedule(plan_after(typed)).totals.map(row => row.floor)
}

// The work list's three parts, as lines with single spaces.
pub data Listed { jobs: List<Text>, floors: List<Text>, areas: List<Text> }

pub fn work_after(typed: Str) -> Listed {
  home = plan_after(typed)
  text = work_list.text(home, home.mark else panic("there's no mark"))
  parts =
    text.split_text("\n\n").map(part => part.lines().map(line => line.words().list().join(" ")))
  Listed {
    jobs: parts[0].filter(line => line != work_list.corner_note),
    floors: parts[1][1..],
    areas: parts[2][1..],
  }
}

// Each choice picks one of a test's groups of keys. The bound only keeps the tests quick, since
// every key redraws the whole window.
pub type Choices = List<u8> where it.size <= 150

// The groups are written with | between them.
pub fn chosen_keys(groups: Str, choices: Choices) -> List<Text> {
  all = groups.split('|').list()
  choices.map(choice => "{all[choice % all.size]}")
}
