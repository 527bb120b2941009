// Dragging walls with m. drag.tests has the rules for the walls alone, and plan.tests for the
// rooms.
import ./canvas
import ./editor { plan_after, rooms_after, run_keys, screen_after, totals_after, work_after }
import ./geometry { Span, foot }
import ./sample_keys { divided, ell, escape, house, marked, nearly_square, study }
import ./schedule { Schedule }

fn expect_refused(before: Str, drag: Str, reason: Str) {
  expect screen_after("{before}m{drag}").contains("Refused: {reason}")
  expect plan_after("{before}m{drag}\r") == plan_after(before)
}

test "the areas follow a drag as it goes, and Esc puts the wall back" {
  expect screen_after("{divided}mlllll").count("111.89 ft²") == 2

  // These are 170.015625 and 53.765625, which tie for the one hundredth that's left to give out.
  expect rooms_after("{divided}m10l\r") == ["Room 2 170.02", "Room 1 53.76"]
  expect plan_after("{divided}m10l{escape}") == plan_after(divided)
  expect screen_after("{divided}mk").contains("a wall moves sideways")
}

test "Shift nudges by an inch" {
  expect plan_after("{divided}mLL\x1b[1;2C\r") == plan_after("{divided}m3inl\r")
}

test "in a metric plan, Shift nudges by a centimeter" {
  expect rooms_after("Uw6l5j6h5k\r3lw5j\r1km{"\x1b[1;2C".repeat(3)}\r")
    == ["Room 1 14.36", "Room 2 14.06"]
}

test "a whole drag is one step to undo or redo" {
  expect plan_after("{divided}mlll\ru") == plan_after(divided)
  expect plan_after("{divided}mlll\rur") == plan_after("{divided}m3l\r")
  expect screen_after("{divided}uw3l\rr").contains("nothing to redo")
}

test "only the walls that are being dragged are highlighted, where they are now" {
  (state, _) = run_keys("{house}8lw9j\r3lw3j\r3h8km3l")
  span = Span { low: 0, high: 9 * foot }
  expect state.highlights() == [canvas.Highlight { axis: :north_south, center: 11 * foot, span }]
}

test "drags in sixteenths of an inch add up" {
  drop = each("", "\rm")
  expect work_after("{marked}m2 1/16inl{drop}3 1/16inl{drop}5 1/8inh\r").jobs == ["No work"]
}

// Names

test "a named room keeps its name through a split and a drag" {
  expect rooms_after("{house}ljnQuiet quarters\rk4lw12j\rkm10l\r")
    == ["Room 1 170.02", "Quiet quarters 53.76"]
  expect screen_after("n").contains("isn't inside a room")
}

test "a partition that's dragged into line with a stub leaves the name with the larger part" {
  expect rooms_after("{house}ljnKitchen\rkh8lw9j\r3lw3j\r3h8km3l\r")
    == ["Kitchen 123.52", "Room 1 100.26"]
}

// Joints

test "a wall that's dragged end to end with another becomes one with it" {
  before = "{house}8lw9j\r3lw3j\r3h8km3l"
  expect plan_after("{before}\r").layout == plan_after("{house}11lw12j\r").layout
  expect plan_after("{before}3h\r") == plan_after("{house}8lw9j\r3lw3j\r")
}

test "walls that butt end to end off center can't be dragged apart, and don't move as one" {
  first = "{house}10lw4j\r"
  before = "{first}1inlw3j\r1k"
  expect_refused(before, "3l", "that would pull two joined walls apart")
  expect plan_after("{before}m1inl\r") == plan_after("{first}2inlw3j\r")
}

// The north wall is half 6 1/2" and half 4 1/2", flush outside.
test "a partition can't be dragged past a joint that's off center" {
  before = "T6.5\rw10l\rT4.5\r1inkw10l12j20h\r12k1injw11'11j\r12k1inj5lw11'11j\r3k"
  expect plan_after("{before}m3l\r") != plan_after(before)
  expect_refused(before, "7l", "one wall would run into another alongside it")
}

test "partitions on opposite sides of a wall can be dragged apart" {
  rooms = Schedule(plan_after("{house}6jw20l\r10h6kw6j\r1inlw6j\r3km3l\r")).rooms
  expect rooms[2..].map(row => row.floor) == ["71.48", "36.80"]
}

test "a drag that would leave only a corner of the kitchen enclosed is refused" {
  thick = "UT200\rw6l2j\r6h2kw5j6.05l\r"
  before = "{thick}T100\rw3k\r6.05hw1l\r1jnKitchen\r5.05l"
  expect rooms_after(before) == ["Kitchen 28.04"]

  // The two parts of the east wall butt, and that's found first.
  expect_refused(before, "5.05h", "that would pull two joined walls apart")
}

test "a drag that would leave a door hanging is refused, and changes nothing" {
  before = "{house}5ld\r5h6j"
  expect screen_after("{before}m5l")
    .contains("Refused: a door or window would hang beyond its wall.")
  expect plan_after("{before}m5l\r") == plan_after(before)
}

// Walls that are shortened to nothing

test "an L is dragged square" {
  square = "{ell}m8l\r"
  expect rooms_after(ell) == ["Living 180.14"] and rooms_after(square) == ["Living 228.14"]
  expect plan_after(square).layout.walls.size == 4
  expect totals_after(square) == ["228.14", "24.00", "252.14"]
  expect plan_after("{ell}mllllllll\r") == plan_after(square)
}

test "moving back, Esc and undo each bring back a wall that a drag removed" {
  expect plan_after("{ell}m8l{each("8h\r", escape, "\ru")}") == plan_after(ell)
  expect plan_after("{ell}m8l2h\r") == plan_after("{ell}m6l\r")
}

test "an L can't be dragged past square, or lose a window" {
  expect_refused(ell, each("9l", "8'1l"), "a wall would have no length left")
  expect_refused("{ell}3k4lo\r4h3j", "8l", "a door or window would hang")
}

// Short jogs

test "an L is dragged the last 2 inches to square, or back out, but not past square" {
  square = "{nearly_square}m2ink\r"
  expect plan_after(square).layout.walls.size == 4 and totals_after(square)[0] == "228.14"
  expect work_after(square).jobs.last() == `Total to build 8'0"`

  back = "{nearly_square}m2'10j\r"
  expect totals_after(back)[0] == "251.02" and work_after(back).jobs == ["No work"]
  expect_refused(nearly_square, "3ink", "a wall would have no length left")
}

test "a jog of 150 mm in walls of 300 mm is dragged square" {
  square = "UT300\rw6l5j3h.15j3h5.15k\r1l5.15jm150mmk\r"
  expect plan_after(square).layout.walls.size == 4 and totals_after(square)[0] == "26.79"
}

// Walls that stop at a corner

test "an addition is dragged out past the house's corner, and back" {
  out = "{study}m6j\r"
  back = "{out}m{each("6k", "kkkkkk")}\r"
  expect rooms_after(study)[1] == "Study 42.89" and rooms_after(out)[1] == "Study 88.64"
  expect rooms_after(back)[1] == "Study 42.89" and totals_after(back)[2] == "303.14"
  east = plan_after(back).layout.walls.filter(wall => wall.center == 20 * foot)
  expect east.map(wall => wall.span) == [Span { low: 0, high: 12 * foot }]
  expect plan_after(back) == plan_after(study)
}

test "an addition isn't dragged back if a window beyond the corner would hang" {
  before = "{study}m6j\r4h1ko12x24\r1j4l"
  expect_refused(before, "6k", "a door or window would hang beyond its wall")
  expect rooms_after(before)[1] == "Study 88.64"
}
