// Setting and sliding doors and windows.
import ./drawing
import ./editor { plan_after, screen_after }
import ./sample_keys { house, measured }
import ./schedule { Schedule }
import ./svg_reader { tags_in }

test "doors, windows and the ceiling change the paint and baseboard" {
  screen = screen_after("{house}5ld36x84\r8lo\rc9\rj")
  expect screen.contains(`paint 529.50 ft², baseboard 59'6"`)
}

test "the screen and plan.svg give the same distance to a door or window" {
  (to_opening, size, place) = each(
    ("3j", `A door of 32" × 80"`, `4'8" from its wall's north end`),
    ("3k6l", `A window of 36" × 48"`, `12'6" from its wall's west end`),
  )
  expect screen_after("{measured}{to_opening}").contains("{size}, {place}")
  expect tags_in(drawing.svg(plan_after(measured))).any(tag => tag.text == place)
}

test "a bare size takes the other size's unit" {
  door = "Uw6l5j6h5k\r3ld{each("90x210cm", "90cmx210", "0.9x2.1m")}\r"
  expect screen_after(door).contains("A door of 900 mm × 2100 mm")
  expect Schedule(plan_after(door)).rooms[0].baseboard == "20.70 m"
}

test "a size in feet lends its unit, but one in feet and inches doesn't" {
  (window, door) = ("{house}10lo3x4ft\r", "{house}10ld32x6'8\r")
  expect screen_after(window).contains(`A window of 36" × 48"`)
  expect Schedule(plan_after(window)).rooms[0].paint == "488.00"
  expect screen_after(door).contains(`A door of 32" × 80"`)
  expect Schedule(plan_after(door)).rooms[0].paint == "482.22"
}

test "a length that's left out is the last one typed, and not the door's own" {
  expect screen_after("{measured}4h9jd30x80\r4l6kdx84\r").contains(`A door of 30" × 84"`)
}

test "a refused answer can be corrected" {
  expect screen_after("{house}5ld360\r").contains("would hang")
  expect plan_after("{house}5ld360\r\x7f\r") == plan_after("{house}5ld36\r")
}

test "a door slides along its wall" {
  expect plan_after("{house}5ld\rm4l\r") == plan_after("{house}9ld\r")
}
