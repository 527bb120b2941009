// The work list, after each kind of edit to a marked house.
import ./editor { work_after }
import ./sample_keys { in_kitchen, marked }

const partition_out = `1 Take out 12'0" of 4 1/2" wall from (8'0", 0") to (8'0", 12'0")`
const old_door = `door of 32" × 80" from (8'0", 4'8") to (8'0", 7'4")`

test "edits that put everything back leave no work" {
  edits = ["m2l\rm2h\r", "x3kw12j\r6kd\r", "c9\r", "1hnDen\r"]
  listed = work_after("{marked}{edits[..each(0..=4)].join("")}")
  expect listed.jobs == ["No work"]
  expect work_after("{marked}{edits.join("")}").floors
    == ["Den 88.64", "from Kitchen 88.64", "Dining 135.14", "from Dining 135.14"]
}

test "the work of knocking out a partition, and cutting a door where it was" {
  listed = work_after("{marked}x3kd\r")
  expect listed.jobs == [
    partition_out,
    "2 Remove {old_door}",
    `3 Cut door of 32" × 80" from (6'8", 0") to (9'4", 0")`,
    `Total to take out 12'0"`,
    `Total to build 0"`,
  ]
  expect listed.floors
    == ["Dining 228.14", "from Dining 135.14", "from Kitchen 88.64", "was wall 4.36"]
  expect listed.areas == ["All rooms 223.78 228.14", "Walls 28.36 24.00", "Footprint 252.14 252.14"]
}

test "the work of moving a partition" {
  listed = work_after("{marked}m2l\r")
  expect listed.jobs[..4] == [
    partition_out,
    `2 Build 12'0" of 4 1/2" wall from (10'0", 0") to (10'0", 12'0")`,
    "3 Remove {old_door}",
    `4 Frame door of 32" × 80" from (10'0", 4'8") to (10'0", 7'4")`,
  ]
  expect listed.floors == [
    "Kitchen 111.89", "from Kitchen 88.64", "from Dining 18.89", "was wall 4.36", "Dining 111.89",
    "from Dining 111.89",
  ]
}

test "the work of moving an outside wall" {
  listed = work_after("{marked}8hm4h\r")
  expect listed.jobs == [
    `1 Take out 12'0" of 4 1/2" wall from (0", 0") to (0", 12'0")`,
    `2 Build 4'0" of 4 1/2" wall from (-4'0", 0") to (0", 0")`,
    `3 Build 12'0" of 4 1/2" wall from (-4'0", 0") to (-4'0", 12'0")`,
    `4 Build 4'0" of 4 1/2" wall from (-4'0", 12'0") to (0", 12'0")`,
    `Total to take out 12'0"`,
    `Total to build 20'0"`,
  ]
  expect listed.floors[..4]
    == ["Kitchen 135.14", "from Kitchen 88.64", "was wall 4.36", "was outside 42.14"]
  expect listed.areas[2] == "Footprint 252.14 301.64"
}

test "the work of sliding a window" {
  expect work_after("{marked}3k6lm1l\r").jobs == [
    `1 Wall up window of 36" × 48" from (12'6", 0") to (15'6", 0")`,
    `2 Cut window of 36" × 48" from (13'6", 0") to (16'6", 0")`,
    `Total to take out 0"`,
    `Total to build 0"`,
  ]
}

test "the work of thickening a partition" {
  listed = work_after("{marked}t6\r")
  expect listed.jobs[..4] == [
    partition_out,
    `2 Build 12'0" of 6" wall from (8'0", 0") to (8'0", 12'0")`,
    "3 Remove {old_door}",
    "4 Frame {old_door}",
  ]
  expect listed.floors
    == ["Kitchen 87.92", "from Kitchen 87.92", "Dining 134.41", "from Dining 134.41"]
}

test "the work of thickening an addition's wall, which is one wall with the house's" {
  expect work_after("{marked}3k12lw10l12j10h\r12k5lt6.5\r").jobs == [
    `1 Take out 20'0" of 4 1/2" wall from (0", 0") to (20'0", 0")`,
    `2 Build 30'0" of 6 1/2" wall from (0", 0") to (30'0", 0")`,
    `3 Build 12'0" of 4 1/2" wall from (30'0", 0") to (30'0", 12'0")`,
    `4 Build 10'0" of 4 1/2" wall from (20'0", 12'0") to (30'0", 12'0")`,
    `5 Remove window of 36" × 48" from (12'6", 0") to (15'6", 0")`,
    `6 Frame window of 36" × 48" from (12'6", 0") to (15'6", 0")`,
    `Total to take out 20'0"`,
    `Total to build 52'0"`,
  ]
}

test "the work of giving a room a size" {
  expect work_after("{in_kitchen}bs10\r").jobs == [
    partition_out,
    `2 Build 12'0" of 4 1/2" wall from (10'4 1/2", 0") to (10'4 1/2", 12'0")`,
    "3 Remove {old_door}",
    `4 Frame door of 32" × 80" from (10'4 1/2", 4'8") to (10'4 1/2", 7'4")`,
    `Total to take out 12'0"`,
    `Total to build 12'0"`,
  ]
}

test "the work is measured from the marked house's corner, in the current units" {
  expect work_after("7h5j{marked}8hm4h\r") == work_after("{marked}8hm4h\r")
  listed = work_after("{marked}xU")
  expect listed.jobs[0]
    == "1 Take out 3.658 m of 114 mm wall from (2.438 m, 0.00 m) to (2.438 m, 3.658 m)"
  expect listed.floors
    == ["Dining 21.19", "from Dining 12.55", "from Kitchen 8.23", "was wall 0.41"]
  expect listed.areas[2] == "Footprint 23.42 23.42"
}
