// A home's folder. plan.json is the plan, and the other files are made from it.
import io
import ./drawing
import ./plan { Plan }
import ./plan_file
import ./schedule { Schedule }

// Makes the folder if it's new, and keeps a second editor out of it.
pub fn lock(folder: Path) -> io.Lock {
  io.make_folders(folder)
  io.lock("{folder}/", 0s)
}

// The folder has no plan, but it has a file that saving one would replace.
pub data InTheWay { name: Text }

// Returns none if there's no plan yet.
pub fn load(folder: Path) -> Plan? {
  // A file that can't be read, or isn't a plan, is never taken for a missing one.
  claim if succeeds and result is none { io.read failed io.Error { reason: :missing, .. } }
  claim if succeeds and result is some(home) { plan_file.decode returned home }

  contents = io.read("{folder}/plan.json") catch io.Error { reason: :missing, .. } {
    for name in ["plan.svg", "rooms.txt"] {
      if io.exists("{folder}/{name}") { fail InTheWay { name } }
    }

    return none
  }

  plan_file.decode(contents)
}

// plan.json goes first, so the others are never there without it.
pub fn save(folder: Path, home: Plan) {
  io.save("{folder}/plan.json", plan_file.encode(home))
  io.save("{folder}/plan.svg", drawing.svg(home))
  io.save("{folder}/rooms.txt", Schedule(home).text())
}
