// Drawing walls with w, knocking them out, and setting their thickness.
import ./editor { plan_after, rooms_after, run_keys, screen_after, sizes_after, work_after }
import ./geometry { foot }
import ./sample_keys { escape, house, measured }
import ./schedule { Schedule }

test "closing a loop of walls makes a room" {
  expect screen_after("").contains("Press w")
  expect rooms_after("w20l12j20h11k\r").is_empty()
  expect screen_after("{house}lj")
    .contains(`Room 1: floor 228.14 ft², paint 500.00 ft², baseboard 62'6"`)
}

test "the example in README.md gives the same house, and the same jobs, in any window" {
  (typed, window) =
    ("{house}f1l1jnKitchen\r1k4lw12j\r6kd\r3km2l\r", each((80, 24), (140, 40), (25, 5)))
  expect Schedule(run_keys(typed, window).0.home).rooms.map(row => "{row.name} {row.floor}")
    == ["Room 1 77.02", "Kitchen 146.76"]

  changed = "{typed}1lb1hm2l\r"
  expect run_keys(changed, window).0.home.value == plan_after(changed)
  expect work_after(changed).jobs[..4] == [
    `1 Take out 12'0" of 4 1/2" wall from (7'0", 0") to (7'0", 12'0")`,
    `2 Build 12'0" of 4 1/2" wall from (9'0", 0") to (9'0", 12'0")`,
    `3 Remove door of 32" × 80" from (7'0", 4'8") to (7'0", 7'4")`,
    `4 Frame door of 32" × 80" from (9'0", 4'8") to (9'0", 7'4")`,
  ]
}

test "arrows stop in line with walls that are off the grid" {
  expect rooms_after("w3'4l2'2jhhhkk\r") == ["Room 1 5.30"]
}

test "the screen describes the wall under the cursor" {
  expect screen_after(measured)
    .contains(`A wall 12'0" long and 4 1/2" thick, 3'0" from its north end`)
  expect screen_after("{measured}3k2h").contains(`6'0" from its west end`)
}

test "Backspace corrects a distance" {
  expect plan_after("w25\x7f0l\r").layout.walls.map(wall => wall.span.length()) == [20 * foot]
}

test "a comma in a distance is refused, and the digits on both sides of it stay" {
  expect screen_after("Uw3,").contains("Refused")
  expect plan_after("Uw3,6l\r") == plan_after("Uw36l\r")
}

test "Esc drops the wall that's being drawn" {
  expect screen_after("w12'6l").contains(`New wall: 12'6" east`)
  expect plan_after("{house}w5h{escape}") == plan_after(house)
}

test "a room is split, and joined again" {
  expect rooms_after("{house}5lw12j\r") == ["Room 2 53.77", "Room 1 170.01"]
  expect rooms_after("{house}5lw12j\rkx") == ["Room 1 228.14"]
}

test "Delete knocks out a partition" {
  expect rooms_after("{measured}\x1b[3~") == ["Dining 228.14"]
}

test "an addition can be traced from the wall that it shares with the house" {
  expect rooms_after("{house}20lw12j10l12k10h\r") == ["Room 1 228.14", "Room 2 111.89"]
}

test "a room comes out the same, whichever way it's traced and whichever walls it shares" {
  west = each(0, 5, 10, 20)
  (first, is_clockwise) = (each(0..4), each(true, false))
  corners = ["", "10l", "10l12j", "12j"]
  sides = if is_clockwise { ["10l", "12j", "10h", "12k"] } else { ["12j", "10l", "12k", "10h"] }
  start = if is_clockwise { first } else { (4 - first) % 4 }
  to_corner = "{house}h{west + 1}l{corners[first]}"
  (state, screen) = run_keys("{to_corner}w{(sides[start..] + sides[..start]).join("")}\r")

  expect state.mode is :browsing and not screen.contains("Refused")
  expect Schedule(state.home).rooms.any(row => row.size == `9'7 1/2" × 11'7 1/2"`)
}

test "walls can be any thickness, in either system of units" {
  expect rooms_after("UT200\rw4.2l3.2j4.2h3.2k\r") == ["Room 1 12.00"]
  expect rooms_after("UT200\rw4.2l3.2j4.2h3.2k\rlt40cm\r") == ["Room 1 11.60"]
  expect screen_after("Uu").contains(`new walls 4 1/2"`)
}

test "a thinner wall can open a gap that merges two rooms, until it's thickened again" {
  before = "T12\r{house}T4.5\r8l6injw11j\r1h1knKitchen\r2lnDining\r1'6j"
  expect rooms_after(before) == ["Kitchen 80.44", "Dining 124.44"]
  expect rooms_after("{before}t8\r") == ["Dining 208.04"]
  expect rooms_after("{before}t8\rt12\r") == rooms_after(before)
}

test "a partition that's measured in sixteenths from both sides is one wall" {
  halves = "{house}7'7 1/16lw6j\r7'7 1/16h6j20l12'4 15/16hw6k\r2h"
  expect plan_after(halves).layout.walls.size == 5
  expect sizes_after(halves)
    == [`Room 2 7'2 5/8" × 11'7 1/2" 83.86`, `Room 1 12'0 1/2" × 11'7 1/2" 139.92`]
  expect rooms_after("{halves}s10\r") == ["Room 2 116.25", "Room 1 107.53"]
}
