// A home's folder. plan.json is the plan, and the other files are made from it.
import io
import ./conflicts { MarkBlocked, NewPlanBlocked, PlanReplaced }
import ./drawing
import ./plan { MarkedHouse, Plan }
import ./plan_file
import ./schedule { Schedule }
import ./work_drawing
import ./work_list

// Makes the folder if it's new, and keeps a second editor out of it.
pub fn lock(folder: Path) -> io.Lock {
  io.make_folders(folder)
  io.lock("{folder}/", 0s)
}

// What this editor knows of plan.json. `contents` is what it last read or wrote. A save that fails
// may have replaced that all the same, so `attempted` is what it was writing.
pub type Known { contents: List<u8>? = none, attempted: List<u8>? = none, has_mark: Bool = false }

pub fn Known.new() -> Known { Known {} }

// Returns none if there's no plan yet.
pub fn load(folder: Path, edit known: Known) -> Plan? {
  // A file that can't be read, or isn't a plan, is never taken for a missing one.
  claim if succeeds and result is none { io.read failed io.Error { reason: :missing, .. } }
  claim if succeeds and result is some(home) { plan_file.decode returned home }

  contents = io.read("{folder}/plan.json") catch io.Error { reason: :missing, .. } {
    for name in ["plan.svg", "rooms.txt"] {
      if io.exists("{folder}/{name}") { fail NewPlanBlocked { file_name: name } }
    }

    return none
  }

  home = plan_file.decode(contents)
  known = Known { contents, has_mark: home.mark is not none }
  home
}

// Fails unless plan.json is missing, or is as this editor left it.
fn check_plan(folder: Path, edit known: Known) {
  claim if succeeds {
    io.read failed io.Error { reason: :missing, .. } or any io.read(_, _) returned found {
      (old known).contents == found or (old known).attempted == found
    }
  }

  found = io.read("{folder}/plan.json") catch io.Error { reason: :missing, .. } { return }
  if known.contents != found and known.attempted != found { fail PlanReplaced {} }
  known.contents = found
}

type WorkFile = list | picture

// A save follows a link to another file in the folder only if the name is written in the path, and
// not if it's interpolated. So this is where the names are kept.
fn WorkFile.path_to_save(self, folder: Path) -> Path {
  match self {
    :list => "{folder}/work.txt"
    :picture => "{folder}/work.svg"
  }
}

fn WorkFile.name_in(self, folder: Path) -> Text {
  "{@path_to_save(folder).name() else panic("the path ends in a name")}"
}

// Looking at this path never follows a link out of the folder.
fn WorkFile.path_in(self, folder: Path) -> Path { "{folder}/{@name_in(folder)}" }

fn WorkFile.contents(self, home: Plan, mark: MarkedHouse) -> Text {
  match self {
    :list => work_list.text(home, mark)
    :picture => work_drawing.svg(home, mark)
  }
}

type Owner = nobody | program | user

// A work file is the program's if it begins and ends as the program's do.
fn owner_of(path: Path, file: WorkFile) -> Owner {
  if not io.exists(path) { return :nobody }

  // A folder, a pipe, a broken link or a file that can't be read is none of the program's making.
  contents = {
    some(io.Stat { kind: :file, size, .. }) = io.stat(path) else return :user
    io.open(path).read_exact(0, size)
  } catch io.Error { reason: :denied | :invalid, .. } {
    return :user
  }

  text = contents?.utf8() else return :user
  is_own = match file {
    :list => work_list.is_own(text)
    :picture => work_drawing.is_own(text)
  }

  if is_own { :program } else { :user }
}

// Fails if saving a mark would replace a file of the user's.
pub fn check_room_for_work(folder: Path) {
  claim if succeeds {
    every file in WorkFile.all {
      any owner_of(_, asked) returned owner { asked == file and owner is not :user }
    }
  }

  var found = List<Text>()
  for file in WorkFile.all {
    if owner_of(file.path_in(folder), file) is :user { found.push(file.name_in(folder)) }
  }

  if not found.is_empty() { fail MarkBlocked { file_names: found } }
}

// The work files are removed before plan.json loses its mark, and every other file is written after
// plan.json. A crash then never leaves one behind, or one that would keep a new plan from starting.
pub fn save(folder: Path, home: Plan, edit known: Known) {
  // Nothing is written or removed beside someone else's plan.
  claim before io.save(_, _, _) { check_plan returned _ }
  claim before io.remove(_, _) { check_plan returned _ }

  // A mark isn't saved while a file of the user's is in the way, and only the program's are
  // removed.
  claim before io.save(_, _, _) { home.mark is none or check_room_for_work returned _ }
  claim before save_work(_, _, _) { check_room_for_work returned _ }
  claim before io.remove(removed, _) {
    last owner_of(path, _) returned :program and path == removed
  }

  claim if not (old known).has_mark { io.remove never called }

  check_plan(folder, edit known)
  if home.mark is not none {
    check_room_for_work(folder)
  } else if known.has_mark {
    for file in WorkFile.all {
      path = file.path_in(folder)
      if owner_of(path, file) is :program { io.remove(path) }
    }
  }

  contents = plan_file.encode(home).into_bytes()
  known.attempted = contents
  io.save("{folder}/plan.json", contents)
  known = Known { contents, has_mark: home.mark is not none }
  io.save("{folder}/plan.svg", drawing.svg(home))
  io.save("{folder}/rooms.txt", Schedule(home).text())
  if home.mark is some(mark) { save_work(folder, home, mark) }
}

fn save_work(folder: Path, home: Plan, mark: MarkedHouse) {
  for file in WorkFile.all {
    io.save(file.path_to_save(folder), file.contents(home, mark))
  }
}
