// A home's folder. plan.json is the plan, and the other files are made from it.
import io
import ./drawing
import ./plan { MarkedHouse, Plan }
import ./plan_file
import ./refusal { InTheWay, Replaced }
import ./schedule { Schedule }
import ./work_drawing
import ./work_list

// Makes the folder if it's new, and keeps a second editor out of it.
pub fn lock(folder: Path) -> io.Lock {
  io.make_folders(folder)
  io.lock("{folder}/", 0s)
}

// What this editor knows of plan.json. `contents` is what it last read or wrote. A save that fails
// may have replaced that all the same, so `attempted` is what it was writing.
pub type Known {
  contents: List<u8>? = none,
  attempted: List<u8>? = none,
  pub readonly owns_work_files: Bool = false,
}

pub fn Known.new() -> Known { Known {} }

// Returns none if there's no plan yet.
pub fn load(folder: Path, edit known: Known) -> Plan? {
  // A file that can't be read, or isn't a plan, is never taken for a missing one.
  claim if succeeds and result is none { io.read failed io.Error { reason: :missing, .. } }
  claim if succeeds and result is some(home) { plan_file.decode returned home }

  contents = io.read("{folder}/plan.json") catch io.Error { reason: :missing, .. } {
    for name in ["plan.svg", "rooms.txt"] {
      if io.exists("{folder}/{name}") { fail InTheWay { name } }
    }

    return none
  }

  home = plan_file.decode(contents)
  known = Known { contents, owns_work_files: home.mark is not none }
  home
}

// Fails unless plan.json is missing, or is as this editor left it.
fn check_plan(folder: Path, edit known: Known) {
  claim if succeeds {
    io.read failed io.Error { reason: :missing, .. } or any io.read(_, _) returned found {
      (old known).contents == found or (old known).attempted == found
    }
  }

  found = io.read("{folder}/plan.json") catch io.Error { reason: :missing, .. } { return }
  if known.contents != found and known.attempted != found { fail Replaced {} }
  known.contents = found
}

const work_files = ["work.txt", "work.svg"]

// Fails if saving a mark for the first time would replace a file.
pub fn check_no_work_files(folder: Path) {
  var found = List<Text>()
  for name in work_files {
    if io.exists("{folder}/{name}") { found.push(name) }
  }

  if not found.is_empty() { fail InTheWay { name: found.join(" and ") } }
}

// The work files are the program's only while plan.json has a mark, which `owns_work_files` keeps
// track of. So they're removed before it's written, and every other file is written after it. A
// crash then never leaves one that would be taken for the user's.
pub fn save(folder: Path, home: Plan, edit known: Known) {
  // Nothing is written or removed beside someone else's plan.
  claim before io.save(_, _, _) { check_plan returned _ }
  claim before io.remove(_, _) { check_plan returned _ }

  // Files that aren't the program's are never removed, and are only written if none was found.
  claim if not (old known).owns_work_files { io.remove never called }
  claim before save_work(_, _, _) {
    (old known).owns_work_files or check_no_work_files returned _
  }

  claim if known.owns_work_files {
    (old known).owns_work_files or check_no_work_files returned _
  }

  check_plan(folder, edit known)
  if home.mark is not none and not known.owns_work_files { check_no_work_files(folder) }
  if home.mark is none and known.owns_work_files {
    for name in work_files { io.remove("{folder}/{name}") }
    known.owns_work_files = false
  }

  contents = plan_file.encode(home).into_bytes()
  known.attempted = contents
  io.save("{folder}/plan.json", contents)
  known = Known { contents, owns_work_files: home.mark is not none }
  io.save("{folder}/plan.svg", drawing.svg(home))
  io.save("{folder}/rooms.txt", Schedule(home).text())
  if home.mark is some(mark) { save_work(folder, home, mark) }
}

fn save_work(folder: Path, home: Plan, mark: MarkedHouse) {
  io.save("{folder}/work.txt", work_list.text(home, mark))
  io.save("{folder}/work.svg", work_drawing.svg(home, mark))
}
