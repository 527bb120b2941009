// Typing a room's inside size with s.
import ./app { App, Folder }
import ./editor {
  EmptyFolder, plan_after, rooms_after, run_keys, screen_after, sizes_after, totals_after,
  work_after,
}
import ./geometry { Point, foot, inch, millimeter }
import ./keys
import ./sample_keys { ell, escape, in_dining, in_kitchen, marked, measured }

with Folder = EmptyFolder {}

// The question

test "s asks for the room's inside size, and shows the present one" {
  expect screen_after("{in_kitchen}s")
    .contains(`Inside size, east-west x north-south (ft): 7'7 1/2" x 11'7 1/2"`)
  expect screen_after("{in_kitchen}Us").contains("(m): 2.324 m x 3.543 m")
}

test "s is refused outside a room, and in one that isn't a rectangle" {
  (before, reason) = each(
    ("{in_kitchen}10h", "the cursor isn't inside a room"),
    ("{in_kitchen}1l", "the cursor isn't inside a room"),
    ("{ell}1h", "only a rectangular room can be given a size"),
  )
  (state, screen) = run_keys("{before}s")
  expect screen.contains("Refused: {reason}.") and state.mode is :browsing
}

test "a room's size is typed like a door's, but in feet" {
  (typed, expected) = each(
    ("x10", `7'7 1/2" × 10'0" 76.25`),
    ("108x120in", `9'0" × 10'0" 90.00`),
    ("108in X 120", `9'0" × 10'0" 90.00`),
    ("9x10'6", `9'0" × 10'6" 94.50`),
  )
  expect sizes_after("{in_kitchen}s{typed}\r")[0] == "Kitchen {expected}"
}

test "a room's size is in meters in a metric plan" {
  sized = "UT200\rw6l5j6h5k\rT100\r3lw5j\r1h1ks2.5x4\r"
  built = plan_after(sized).layout
  expect built.stations(:east_west) == [0, 2650 * millimeter, 6000 * millimeter]
  expect built.stations(:north_south) == [0, 4200 * millimeter]
  expect rooms_after(sized) == ["Room 1 10.00", "Room 2 12.80"]
}

test "a length that's left out stays exact, though it's shown rounded" {
  before = plan_after(in_kitchen).inside(0)
  expect plan_after("{in_kitchen}Us3\r").inside(0).y == before.y
  expect plan_after("{in_kitchen}Usx3\r").inside(0).x == before.x
}

test "a size that's refused says why, changes nothing and leaves the question open" {
  (size, reason) = each(
    ("0x10", "that isn't a length"),
    ("10xabc", "that isn't a length"),
    ("10x", "that isn't a length"),
    ("14", "a door or window would be blocked"),
    ("19'3", "a door or window would be blocked"),
    ("25", "one wall would run into another"),
    ("x3000", "that would be off the sheet"),
    ("5x5", "a door or window would hang"),  // The east wall could move, but not the south one.
  )
  (before, _) = run_keys("{in_kitchen}s{size}")
  (after, screen) = run_keys("{in_kitchen}s{size}\r")
  expect screen.contains("Refused: {reason}") and screen.contains("(ft): {size}")
  expect after == App { ..before, warning: after.warning }
  expect plan_after("{in_kitchen}s{size}\r{"\x7f".repeat(size.size)}10\r")
    == plan_after("{in_kitchen}s10\r")
}

test "typing the rounded size that's shown can add jobs" {
  expect work_after("{in_kitchen}Ubs2.324x3.543\r").jobs.last() == "Total to build 9.753 m"
}

// What moves

test "a room's width moves the partition and its door, and the next room gives the space" {
  wider = "{in_kitchen}s10\r"
  expect sizes_after(wider)
    == [`Kitchen 10'0" × 11'7 1/2" 116.25`, `Dining 9'3" × 11'7 1/2" 107.53`]
  expect totals_after(wider)[2] == "252.14"
  expect plan_after(wider) == plan_after("{measured}m2'4 1/2l\r")
}

test "a room's size moves outside walls, and is one step to undo or redo" {
  larger = "{in_dining}s12x14\r"
  built = plan_after(larger).layout
  expect built.stations(:east_west) == [0, 8 * foot, 20 * foot + 9 * inch / 2]
  expect built.stations(:north_south) == [0, 14 * foot + 9 * inch / 2]
  expect rooms_after(larger) == ["Kitchen 106.75", "Dining 168.00"]
  expect totals_after(larger)[2] == "306.06"
  for wall in plan_after(in_dining).layout.walls.filter(wall => not wall.openings.is_empty()) {
    expect built.walls.any(after => after.is_like(wall) and after.openings == wall.openings)
  }

  expect rooms_after("{larger}u") == ["Kitchen 88.64", "Dining 135.14"]
  expect plan_after("{larger}u") == plan_after(in_dining)
  expect plan_after("{larger}ur") == plan_after(larger)
}

test "a room's size stretches a short jog, or takes it away" {
  before = "w20l12j12h2inj8h12'2k\r14lw12j\r6k3l"
  expect rooms_after("{before}sx10\r") == ["Room 1 149.91", "Room 2 56.25"]
  square = "{before}sx11'9 1/2\r"
  expect plan_after(square).layout.walls.size == 5
  expect rooms_after(square) == ["Room 1 160.66", "Room 2 66.33"]
}

test "the cursor goes to the room's middle only if its new size leaves the cursor out" {
  expect sizes_after("{in_kitchen}s5\rnPantry\r")
    == [`Pantry 5'0" × 11'7 1/2" 58.12`, `Dining 14'3" × 11'7 1/2" 165.66`]

  // The cursor is 6'9 3/4" from the west face, and 8'9 3/4" from the north one.
  before = "{in_kitchen}7j"
  for size in ["10", "6'9 7/8x8'9 7/8"] {
    expect run_keys("{before}s{size}\r").0.cursor == Point { x: 7 * foot, y: 9 * foot }
  }

  for size in ["5", "x8", "6'9 3/4", "x8'9 3/4"] {
    (state, _) = run_keys("{before}s{size}\r")
    expect state.cursor == state.home.inside(0).middle()
  }
}

test "a room's size doesn't change those for new walls, doors and windows" {
  before = "{in_kitchen}T6\r"
  expect run_keys("{before}s9x10\r").0.sizes == run_keys(before).0.sizes
}

// Undo

test "Esc, an empty answer or the same size adds no step to undo, and keeps those to redo" {
  same = each("s\rs7'7 1/2\r", "s10{escape}", "s \r", "s91.5x139.5in\r")
  raised = "{in_kitchen}c9\r"
  expect plan_after("{raised}{same}") == plan_after(raised)
  expect plan_after("{raised}{same}u") == plan_after(in_kitchen)
  expect plan_after("{raised}u{same}r") == plan_after(raised)
}

type Inches = Int where 1 <= it <= 240

test "any size that's accepted is the room's, and is one step" (
  sizes: List<(Bool, Inches, Inches)>,
) {
  var state = App(plan_after(marked))
  for (is_kitchen, width, depth) in sizes {
    room = if is_kitchen { 0 } else { 1 }
    state.cursor = state.home.inside(room).middle()
    (before, was) = (copy state.home, state.home.inside(room))
    keys.press(edit state, :char('s'))
    state.answer = "{width}x{depth}in"
    keys.press(edit state, :enter)
    if state.mode is :asking(_) {
      expect state.home == before and state.warning.starts_with("Refused")
      keys.press(edit state, :escape)
      continue
    }

    (after, inside) = (copy state.home, state.home.inside(room))
    expect (inside.x.length(), inside.y.length()) == (width * inch, depth * inch)
    expect (inside.x.low, inside.y.low) == (was.x.low, was.y.low)
    expect after.survey.room_at(state.cursor) == room and after.names == before.names
    if after == before { continue }
    keys.press(edit state, :char('u'))
    expect state.home == before
    keys.press(edit state, :char('r'))
    expect state.home == after
  }
}
