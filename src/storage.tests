import file_details
import system { FakeDisk }
import ./geometry { meter }
import ./remodels { before_and_after, enlarged }
import ./samples { house }
import ./units { Units }

with Fs, Disk, FileInfo, FileControl = FakeDisk.new()

fn marked_house() -> Plan {
  home = Plan(house(), :metric)
  home.with_mark(home)
}

fn save_all(plans: [Plan]) {
  var known = Known()
  _ = lock("home")
  _ = load("home", edit known)
  for home in plans { save("home", home, edit known) }
}

test "the work files of any remodel are known as the program's" (seed: u64, shown_in: Units) {
  (before, after) = before_and_after(seed)
  home = Plan(enlarged(after, meter), shown_in).with_mark(Plan(enlarged(before, meter), shown_in))
  save_all([home])
  expect WorkFile.all.all(file => owner_of(file.path_in("home"), file) is :program)
}

// These are the first and last lines of files from before there was a rule to tell them by.
const old_list = """
  1  Take out  12'0" of 4 1/2" wall  from (8'0", 0") to (8'0", 12'0")
  Footprint  252.14  252.14

  """

const old_picture = """
  <svg xmlns="http://www.w3.org/2000/svg" width="1120" height="1007"
    text-anchor="start" font-weight="normal">Ends are (east, south) from the marked center lines&#39; northwest corner.</text>
  </svg>

  """

test "work files that an earlier version wrote are rewritten and removed" {
  (name, contents) = each(("work.txt", old_list), ("work.svg", old_picture))
  Fs.files["home/{name}"] = copy contents.bytes
  save_all([marked_house()])
  expect io.read_text("home/{name}").contains("No work")

  Fs.files["home/{name}"] = copy contents.bytes
  save_all([marked_house().without_mark()])
  expect not io.exists("home/{name}")
}

test "with no mark, even a copy of the program's own work file is left there" {
  Fs.files["home/work.txt"] = copy old_list.bytes
  save_all([Plan(house(), :metric)])
  expect io.read_text("home/work.txt") == old_list
}

test "a file that's only a little like the program's is the user's" {
  (name, contents) = each(
    ("work.txt", "No work\n"),
    ("work.txt", "1  Call the plumber\nFootprint  252.14  252.14\n"),
    ("work.txt", "{old_list.trim()} (check)\n"),
    ("work.txt", old_picture),
    ("work.svg", drawing.svg(marked_house())),
  )
  Fs.files["home/{name}"] = copy contents.bytes
  expect save_all([marked_house()]) fails MarkBlocked { file_names: [name] }
}

test "a work file that's a link to one of the program's in the folder is saved through it" {
  save_all([marked_house()])
  io.rename("home/work.txt", "home/jobs.txt")
  file_details.make_symlink("jobs.txt", "home/work.txt")
  save_all([marked_house().with_name(0, "Den")])
  expect io.read_text("home/jobs.txt").contains("Den")
}

test "what can't be read as text is in a mark's way, and stays when the mark goes" {
  save_all([marked_house()])
  io.remove("home/work.txt")
  match each(0..3) {
    0 => io.make_folders("home/work.txt")
    1 => io.save("home/work.txt", [0xff])
    else => file_details.make_symlink("elsewhere", "home/work.txt")
  }

  expect save_all([marked_house()]) fails MarkBlocked { file_names: ["work.txt"] }
  save_all([marked_house().without_mark()])
  expect io.exists("home/work.txt") and not io.exists("home/work.svg")
}
