// These tests run the real main on a simulated machine.
import extra/tui
import server/scenarios {
  HostProcess, becomes_true, power_loss, read_file, run_command, set_disk_fault, start_command,
  wait, write_file,
}
import ./geometry { foot }
import ./sample_keys { house, measured }
import ./samples

fn screen(editor: HostProcess) -> Text {
  var pane = tui.Pane.new(80, 24, 0)
  _ = pane.push(editor.terminal_output().bytes)
  pane.frame(0).text()
}

// Types the keys, and waits for the screen to show the text.
fn press(editor: HostProcess, keys: Str, expected: Str) {
  editor.type_text(keys)
  expect becomes_true(2s, () => screen(editor).contains(expected))
}

// Types the keys, and waits for the save.
fn type_and_wait(editor: HostProcess, keys: Str) {
  editor.type_text(keys)
  wait(2s)
}

fn start_editor() -> HostProcess { start_command("home", has_terminal: true) }

fn quit(editor: HostProcess) {
  editor.type_text("q")
  expect editor.wait_for_exit(1s) == 0 and has_left_screen(editor)
}

fn has_left_screen(editor: HostProcess) -> Bool { editor.terminal_output().contains("\x1b[?1049l") }

fn file_has(name: Str, text: Str) -> Bool {
  read_file("home/{name}") is some(contents) and contents.contains(text)
}

fn saved_text(name: Str) -> Text { read_file("home/{name}") else panic("{name} isn't there") }
fn saved_plan() -> Plan { plan_file.decode(saved_text("plan.json")) }

fn home_files() -> List<Text?> {
  ["plan.json", "plan.svg", "rooms.txt", "work.txt", "work.svg"].map(
    name => read_file("home/{name}")
  )
}

fn work_files() -> (Text?, Text?) { (read_file("home/work.txt"), read_file("home/work.svg")) }

fn work_files_after(editor: HostProcess, keys: Str) -> (Text?, Text?) {
  type_and_wait(editor, keys)
  work_files()
}

// Starting, saving and stopping

test "a plan is saved with its picture and its list, and opens again" with scenarios {
  scenarios.run(main, autostart: false, () => {
    first = start_editor()
    press(first, "{house}ljnStudio\r", "Studio: floor")
    quit(first)
    expect file_has("plan.svg", "Studio") and file_has("rooms.txt", "228.14")

    second = start_editor()
    press(second, "", "Studio: floor 228.14")
    quit(second)
  })
}

test "sixteenths of an inch add up across restarts" with scenarios {
  scenarios.run(main, autostart: false, () => {
    // After a restart, the cursor goes west to the partition, and then clear of its door.
    for keys in ["{measured}bm2 1/16inl", "hh3km3 1/16inl", "hh3km5 1/8inh"] {
      editor = start_editor()
      editor.type_text("{keys}\r")
      quit(editor)
      expect file_has("work.txt", if keys.contains("1/8") { "No work" } else { "4  Frame" })
    }
  })
}

test "Ctrl-C and a hangup save the last edit" with scenarios {
  scenarios.run(main, autostart: false, () => {
    first = start_editor()
    press(first, house, "228.14")
    first.type_text("ljnDen\r\x03")
    expect first.wait_for_exit(1s) == 130 and file_has("plan.json", "Den")

    second = start_editor()
    press(second, "nStudy\r", "Study: floor")
    second.signal(:hup)
    expect second.wait_for_exit(1s) == 129 and file_has("plan.json", "Study")
    expect has_left_screen(second)
  })
}

test "a second editor is kept out while the first is open" with scenarios {
  scenarios.run(main, autostart: false, () => {
    first = start_editor()
    press(first, house, "228.14")
    expect run_command("home") == scenarios.CommandResult {
      exit_code: 1,
      stderr: "rooms: that plan is already being edited\n",
    }

    quit(first)
  })
}

test "it says so if there's no terminal" with scenarios {
  scenarios.run(main, autostart: false, () => {
    ended = run_command("home")
    expect ended.exit_code == 1 and ended.stderr.contains("can't use the terminal")
  })
}

// Failing disks and power cuts

test "an edit survives a power cut a second later" with scenarios {
  scenarios.run(main, autostart: false, () => {
    first = start_editor()
    press(first, house, "228.14")
    wait(1s)
    power_loss()

    second = start_editor()
    press(second, "", "228.14")
    quit(second)
  })
}

test "whatever fails during a save, the old plan or the new one is there" with scenarios {
  scenarios.run(main, autostart: false, () => {
    first = start_editor()
    press(first, "{house}ljnDen\r", "Den: floor")
    quit(first)

    simulate(() => {
      second = start_editor()
      type_and_wait(second, "nStudy\rq")
      second.signal(:kill)
    })

    expect saved_plan().names.current[0].text() is "Den" | "Study"
  })
}

test "a full disk is reported, and the save is tried again" with scenarios {
  scenarios.run(main, autostart: false, () => {
    editor = start_editor()
    press(editor, "", "Press w")
    set_disk_fault(:full)
    press(editor, house, "Not saved")
    set_disk_fault(:ok)
    press(editor, "", "Walls Into Rooms")
    expect file_has("rooms.txt", "228.14")

    set_disk_fault(:full)
    editor.type_text("ljnDen\rq")
    expect editor.wait_for_exit(1s) == 1 and editor.terminal_output().contains(`"given":"Den"`)
    set_disk_fault(:ok)
  })
}

test "whatever fails during the first save, the folder opens again" with scenarios {
  scenarios.run(main, autostart: false, () => {
    simulate(() => {
      first = start_editor()
      type_and_wait(first, "{house}q")
      first.signal(:kill)
    })

    wait(1s)
    second = start_editor()
    press(second, "", "Walls Into Rooms")
    quit(second)
  })
}

test "whatever fails, no work file is left behind without its mark" with scenarios {
  set_time_limit(120s)
  (before, key) = each(("", "b"), ("b", "Byes\r"))
  scenarios.run(main, autostart: false, () => {
    first = start_editor()
    press(first, "{house}{before}", "228.14")
    quit(first)

    simulate(() => {
      second = start_editor()
      type_and_wait(second, "{key}q")
      second.signal(:kill)
    })

    wait(1s)
    third = start_editor()
    press(third, "", "228.14")
    quit(third)
    (list, picture) = work_files()
    has_mark = file_has("plan.json", `"mark"`)
    expect (list is not none) == has_mark and (picture is not none) == has_mark
  })
}

test "a save that fails partway isn't taken for someone else's" with scenarios {
  calls = each(0..10)  // Each of the five files takes two.
  scenarios.run(main, autostart: false, () => {
    editor = start_editor()
    type_and_wait(editor, house)
    set_disk_fault(:error_after(calls))
    press(editor, "c9\rb", "Not saved")
    type_and_wait(editor, "c10\r")
    set_disk_fault(:ok)
    quit(editor)
    expect saved_plan().layout.ceiling == 10 * foot
  })
}

// What the folder held before the editor started

test "a file that isn't a plan is left alone" with scenarios {
  scenarios.run(main, autostart: false, () => {
    write_file("home/plan.json", "shopping list")
    ended = run_command("home")
    expect ended.exit_code == 1 and ended.stderr.contains("can't read plan.json")
    expect read_file("home/plan.json") == "shopping list"
  })
}

test "a plan that's cut short, or breaks a rule, is left alone" with scenarios {
  whole = plan_file.encode(Plan(samples.with_door(samples.house(), 100, 0), :metric))
  damaged = each("", whole.first_bytes(whole.size / 2), whole.replace(`"start":85`, `"start":185`))
  scenarios.run(main, autostart: false, () => {
    write_file("home/plan.json", damaged)
    editor = start_editor()
    expect editor.wait_for_exit(1s) == 1
      and editor.terminal_output().contains("can't read plan.json")
    expect read_file("home/plan.json") == damaged and read_file("home/plan.svg") is none
  })
}

test "a picture that was in the folder before any plan is left alone" with scenarios {
  scenarios.run(main, autostart: false, () => {
    write_file("home/plan.svg", "the architect's drawing")
    editor = start_editor()
    wait(1s)
    expect read_file("home/plan.svg") == "the architect's drawing"
    expect editor.wait_for_exit(1s) == 1
  })
}

test "no file that the editor saves takes the place of one that it didn't" with scenarios {
  scenarios.run(main, autostart: false, () => {
    first = start_editor()
    press(first, house, "228.14")
    quit(first)
    saved = scenarios.main_host().edit_disk(disk => disk.files.keys())
    expect saved.size >= 3

    for path in saved {
      for other in saved { scenarios.remove_file(other) }
      write_file(path, "mine")
      editor = start_editor()
      expect editor.wait_for_exit(1s) == 1 and read_file(path) == "mine"
      expect screen(editor).contains(path.trim_prefix("home/"))
      expect saved.count(other => read_file(other) is not none) == 1
    }
  })
}

// This is how the program saved that house before there were marks.
const old_plan = """
  \{"units":"imperial","ceiling":2438400,"walls":[
  \{"axis":"east_west","center":0,"from":0,"to":6096000,"thickness":114300,
  "openings":[\{"kind":"window","start":3810000,"width":914400,"height":1219200}]},
  \{"axis":"north_south","center":6096000,"from":0,"to":3657600,"thickness":114300,"openings":[]},
  \{"axis":"east_west","center":3657600,"from":0,"to":6096000,"thickness":114300,"openings":[]},
  \{"axis":"north_south","center":0,"from":0,"to":3657600,"thickness":114300,"openings":[]},
  \{"axis":"north_south","center":2438400,"from":0,"to":3657600,"thickness":114300,
  "openings":[\{"kind":"door","start":1422400,"width":812800,"height":2032000}]}],
  "rooms":[\{"name":\{"given":"Kitchen"},"inside":\{"x":1219200,"y":1828800}},
  \{"name":\{"given":"Dining"},"inside":\{"x":4267200,"y":1828800}}],"former_rooms":[]}
  """.replace("\n", "")

test "an old plan opens with no mark, and my own work file refuses one" with scenarios {
  name = each("work.txt", "work.svg")
  scenarios.run(main, autostart: false, () => {
    write_file("home/plan.json", old_plan)
    write_file("home/{name}", "my notes")
    mine = work_files()
    editor = start_editor()
    press(editor, "b", "Refused: a mark would overwrite the folder's {name}.")
    press(editor, "B", "Refused: there's no mark.")
    expect work_files_after(editor, "nDen\r") == mine
    quit(editor)
    expect work_files() == mine
    expect saved_plan() == plan_file.decode(old_plan.replace("Dining", "Den"))
  })
}

test "an old plan is the same as one that's drawn now" with scenarios {
  scenarios.run(main, autostart: false, () => {
    editor = start_editor()
    editor.type_text(measured)
    quit(editor)
    expect saved_plan() == plan_file.decode(old_plan)
  })
}

// A plan.json that changes under an open editor

test "an open editor leaves alone a folder that has taken its own folder's place" with scenarios {
  scenarios.run(main, autostart: false, () => {
    first = start_editor()
    type_and_wait(first, "{measured}b")
    scenarios.main_host().edit_disk(disk => with Fs = edit disk {
      expect Fs.rename(:path("home"), :path("old")) is :done
    })

    second = start_editor()
    type_and_wait(second, "w8l6j8h6k\rljnShed\r")
    write_file("home/work.txt", "my notes")
    shed = home_files()
    press(first, "c9\r", "Not saved: plan.json")
    first.type_text("q")
    expect first.wait_for_exit(1s) == 1 and first.terminal_output().contains(`"given":"Kitchen"`)
    quit(second)
    expect home_files() == shed and file_has("plan.json", "Shed")
  })
}

test "saving stops while plan.json is replaced, but not if it's just missing" with scenarios {
  scenarios.run(main, autostart: false, () => {
    editor = start_editor()
    type_and_wait(editor, measured)
    earlier = saved_text("plan.json")
    write_file("home/plan.json", "garbage")
    replaced = home_files()
    press(editor, "c9\r", "Not saved: plan.json")
    expect home_files() == replaced

    write_file("home/plan.json", earlier)
    press(editor, "", "Walls Into Rooms")
    expect saved_plan().layout.ceiling == 9 * foot

    scenarios.remove_file("home/plan.json")
    editor.type_text("c10\r")
    quit(editor)
    expect saved_plan().layout.ceiling == 10 * foot
  })
}

// What another program does to plan.json, between two of the editor's saves.
type Meddling = leave | delete | put_back | restore_first | write_garbage | empty | add_space

// The bound only keeps the test quick.
type Meddlings = List<Meddling> where it.size <= 8

test "a save changes the folder just when plan.json is missing, or is as the editor left it" (
  steps: Meddlings,
) with scenarios {
  set_time_limit(120s)
  scenarios.run(main, autostart: false, () => {
    editor = start_editor()
    type_and_wait(editor, house)
    first = saved_text("plan.json")
    var last = first, is_saved = true
    for index, step in steps {
      match step {
        :leave => {}
        :delete => scenarios.remove_file("home/plan.json")
        :put_back => write_file("home/plan.json", last)
        :restore_first => write_file("home/plan.json", first)
        :write_garbage => write_file("home/plan.json", "garbage")
        :empty => write_file("home/plan.json", "")
        :add_space => write_file("home/plan.json", "{last} ")
      }

      // Every other save would write the work files, and the rest would remove them.
      before = home_files()
      is_saved = before[0] is none or before[0] == last
      type_and_wait(editor, "c{9 + index}\r{if index % 2 == 0 { "b" } else { "Byes\r" }}")
      expect screen(editor).contains("Not saved") != is_saved
      if is_saved {
        expect saved_plan().layout.ceiling == (9 + index) * foot
        expect file_has("work.txt", "No work") == (index % 2 == 0)
        last = saved_text("plan.json")
      } else {
        expect home_files() == before
      }
    }

    editor.type_text("q")
    expect editor.wait_for_exit(1s) == if is_saved { 0 } else { 1 }
  })
}

// The work files

test "the work files come and go with the mark" with scenarios {
  scenarios.run(main, autostart: false, () => {
    first = start_editor()
    press(first, "{measured}bm2l\r", "111.89")
    quit(first)
    saved = work_files()
    expect file_has("work.txt", "4  Frame") and file_has("work.svg", ">Kitchen<")

    second = start_editor()
    press(second, "\t", "4  Frame")
    expect work_files_after(second, "\t") == saved
    expect work_files_after(second, "byes\r") != saved and file_has("work.txt", "No work")
    expect work_files_after(second, "u") == saved
    expect work_files_after(second, "BYES\r") is (none, none) and file_has("rooms.txt", "111.89")
    expect work_files_after(second, "u") == saved

    // The program's own files aren't in the way, though there's been no time to remove them.
    expect work_files_after(second, "Byes\ru") == saved
    expect work_files_after(second, "Byes\rb") != saved and file_has("work.txt", "No work")
    quit(second)

    third = start_editor()
    third.type_text("Byes\r")
    quit(third)
    expect work_files() is (none, none)
  })
}

test "work files that are out of date are still the program's" with scenarios {
  scenarios.run(main, autostart: false, () => {
    first = start_editor()
    unchanged = work_files_after(first, "{measured}b")
    backup = saved_text("plan.json")
    first.type_text("m2l\r")
    quit(first)
    expect file_has("work.txt", "4  Frame")
    write_file("home/plan.json", backup)

    second = start_editor()
    expect work_files_after(second, "") == unchanged and not screen(second).contains("Not saved")
    quit(second)
    expect file_has("work.txt", "No work")
  })
}

test "undo and redo don't bring a mark back over my own file" with scenarios {
  (away, back) = each(("Byes\r", "u"), ("u", "r"), ("Byes\r", "b"))
  scenarios.run(main, autostart: false, () => {
    editor = start_editor()
    saved = work_files_after(editor, "{house}b")
    expect work_files_after(editor, away) is (none, none)
    write_file("home/work.txt", "my notes")
    mine = work_files()
    expect work_files_after(editor, back) == mine and screen(editor).contains("folder's work.txt")

    scenarios.remove_file("home/work.txt")
    expect work_files_after(editor, back) == saved
    quit(editor)
  })
}

test "a file that appears before the mark is saved is left alone" with scenarios {
  scenarios.run(main, autostart: false, () => {
    editor = start_editor()
    type_and_wait(editor, house)
    press(editor, "b", "work view")
    write_file("home/work.txt", "my notes")
    press(editor, "", "Not saved: a mark would overwrite the folder's work.txt")
    press(editor, "Byes\r", "Walls Into Rooms")
    quit(editor)
    expect read_file("home/work.txt") == "my notes"
  })
}

test "notes at the end of both work files stop the save, and the plan is printed" with scenarios {
  scenarios.run(main, autostart: false, () => {
    first = start_editor()
    type_and_wait(first, "{measured}b")
    quit(first)
    for name in ["work.txt", "work.svg"] {
      write_file("home/{name}", "{saved_text(name)}Call the plumber\n")
    }

    before = home_files()
    second = start_editor()
    second.type_text("c9\rq")
    expect second.wait_for_exit(1s) == 1 and home_files() == before
    output = second.terminal_output()
    expect output.contains("\"ceiling\":{9 * foot}")
    expect output.lines().last()
      == "rooms: can't save, so plan.json is printed above: a mark would overwrite the folder's work.txt and work.svg"
  })
}

test "a marked plan that's restored from a backup leaves my own work file alone" with scenarios {
  name = each("work.txt", "work.svg")
  scenarios.run(main, autostart: false, () => {
    first = start_editor()
    type_and_wait(first, "{measured}b")
    backup = saved_text("plan.json")
    first.type_text("Byes\r")
    quit(first)
    write_file("home/{name}", "Call the plumber")
    write_file("home/plan.json", backup)
    restored = home_files()

    second = start_editor()
    press(second, "", "Not saved: a mark would overwrite the folder's {name}")
    expect screen(second).contains("Kitchen") and screen(second).contains("going")
    expect home_files() == restored
    second.type_text("Byes\r")
    quit(second)
    expect saved_plan().mark is none and read_file("home/{name}") == "Call the plumber"
  })
}

// The user's file is their notes, or else a work file with their notes added.
type Wording = only_notes | notes_first | notes_last
type Action = raise_ceiling | mark | forget | undo | redo | restart | restore_backup
type Actions = List<Action> where it.size <= 6

test "my own work file is never touched, whenever I put it there" (
  notes: Text,
  wording: Wording,
  is_picture: Bool,
  earlier: Actions,
  later: Actions,
) with scenarios {
  set_time_limit(120s)
  name = if is_picture { "work.svg" } else { "work.txt" }
  scenarios.run(main, autostart: false, () => {
    var editor = start_editor()
    type_and_wait(editor, "{house}b")
    backup = saved_text("plan.json")
    made = saved_text(name)
    mine = match wording {
      :only_notes => notes
      :notes_first => "Note: {notes}\n{made}"
      :notes_last => "{made}Note: {notes}\n"
    }

    for action in earlier { act(edit editor, action, backup) }
    write_file("home/{name}", mine)
    for action in later + [Action.restart] {
      act(edit editor, action, backup)
      expect read_file("home/{name}") == mine
    }

    // With no mark, it isn't in the way.
    act(edit editor, :forget, backup)
    quit(editor)
    expect read_file("home/{name}") == mine
  })
}

fn act(edit editor: HostProcess, action: Action, backup: Str) {
  match action {
    :raise_ceiling => editor.type_text("c9\r")
    :mark => editor.type_text("b")
    :forget => editor.type_text("Byes\r")
    :undo => editor.type_text("u")
    :redo => editor.type_text("r")
    :restart | :restore_backup => {
      editor.signal(:kill)
      wait(1s)
      if action is :restore_backup { write_file("home/plan.json", backup) }
      editor = start_editor()
    }
  }

  wait(2s)
}
