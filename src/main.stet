// rooms FOLDER
//
// Edits a home's floor plan on the terminal, and saves it in FOLDER as it changes.
import cli
import io
import json
import screen_io { ScreenIo }
import terminal
import extra/term_ui as ui
import ./app { App, Folder, blank_plan }
import ./conflicts { NewPlanBlocked }
import ./plan { Plan }
import ./plan_file
import ./refusal { Refusal }
import ./storage
import ./view

// Draws a home's walls and finds its rooms. FOLDER gets plan.json, plan.svg and rooms.txt, and
// work.txt and work.svg while the house is marked.
data Options { folder: cli.File }

Options is cli.Cli { folder as "FOLDER" }

// How long the program has to finish after a signal such as SIGTERM.
const time_to_stop = 5s
const save_delay = 500ms

type Failure { message: LogLine }

// `saved` starts as none, so that every run rewrites a picture that a crash left out of date.
type State { editor: App, saved: Frozen<Plan>? = none, known: storage.Known }

type OpenFolder { path: Path }

OpenFolder is Folder {
  fn check_room_for_work(self) {
    // If the folder can't be read, the save looks again and reports it.
    storage.check_room_for_work(@path) catch io.Error(_) {}
  }
}

fn save_changes(folder: Path, edit state: State) {
  if state.saved == state.editor.home { return }

  // A save that fails partway leaves files that match neither plan.
  state.saved = none
  storage.save(folder, state.editor.home, edit state.known)
  state.saved = state.editor.home
}

// After a failure, editing goes on and the save is tried again.
fn autosave(folder: Path, edit state: State) {
  if state.saved != state.editor.home and ui.every("save", save_delay) {
    state.editor.save_problem = none
    save_changes(folder, edit state) catch e { state.editor.save_problem = "{e}" }
  }
}

fn open(folder: Path, edit known: storage.Known) -> Plan {
  found = storage.load(folder, edit known) catch e {
    reason: LogLine = match e {
      io.Error(problem) => "{problem}"
      json.Error(problem) => "{problem}"
      Refusal(problem) => problem.message
      NewPlanBlocked(problem) => fail Failure { message: "rooms: {problem}" }
    }

    fail Failure { message: "rooms: can't read plan.json: {reason}" }
  }

  found else blank_plan(:imperial)
}

fn run(folder: Path) -> ui.Ending {
  // A plan that can't be read is never overwritten.
  claim before storage.save(_, _, _) { storage.load returned _ }
  claim never uses files except [storage.lock, files.read, storage.save]

  _lock = storage.lock(folder) catch e {
    if e.reason is :busy {
      fail Failure { message: "rooms: that plan is already being edited" }
    }

    fail Failure { message: "rooms: can't use the folder: {e}" }
  }

  var known = storage.Known()
  home = open(folder, edit known)
  var state = State { editor: App(home), known }
  options = ui.Options { uses_mouse: false, uses_alt: false }
  (ending, received) = terminal.full_screen(time_to_stop, screen => with ScreenIo = screen.io() {
    ui.run(edit state, options, (edit draft, edit provider) => with ui.View = edit provider {
      with Folder = OpenFolder { path: folder } { view.show(edit draft.editor) }
      autosave(folder, edit draft)
    })
  }) catch e {
    fail Failure { message: "rooms: can't use the terminal: {e}" }
  }

  // If a signal stopped the program, it exits by that signal once main has returned.
  if received is some(signal) { Signals.exit_with_signal(signal) }

  save_changes(folder, edit state) catch e {
    Console.print(plan_file.encode(state.editor.home))
    fail Failure { message: "rooms: can't save, so plan.json is printed above: {e}" }
  }

  ending
}

fn main() -> u8 {
  options = cli.read<Options>("rooms") catch e { return cli.report(e) }
  ending = run(options.folder.path()) catch failure { return io.report(1, failure.message) }
  match ending {
    :quit => 0
    :interrupted => 130  // as a shell reports Ctrl-C
  }
}
