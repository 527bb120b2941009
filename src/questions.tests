import ./geometry { foot, inch, meter, millimeter }
import ./plan { Plan }
import ./samples { east_west, spot }
import ./units { Units }

// The wall is long and tall enough for a size in any unit.
fn size_after(shown_in: Units, kind: OpeningKind, typed: Str) -> (Int, Int) {
  built = Layout([east_west(0, -100 * meter, 100 * meter)], 100 * meter)
  var state = App(Plan(built, shown_in))
  answer(edit state, :opening_size(spot(built, 0, 0), kind), typed)
  opening = state.home.layout.walls[0].openings[0]
  (opening.width, opening.height)
}

const spellings: List<(Text, Int)> = [
  ("mm", millimeter),
  ("cm", 10 * millimeter),
  (" M", meter),
  ("in", inch),
  (`"`, inch),
  (" ft", foot),
  ("'", foot),
]

test "a unit that's given once is the unit of both sizes" {
  (shown_in, kind, times) = (each(Units.all), each(OpeningKind.all), each("x", " X ", "×"))
  for (name, unit) in spellings {
    for (width, halves) in [("3", 6), ("2.5", 5), ("1/2", 1), ("3 1/2", 7)] {
      expected = (halves * unit / 2, 7 * unit)
      expect size_after(shown_in, kind, "{width}{times}7{name}") == expected
      expect size_after(shown_in, kind, "{width}{name}{times}7") == expected
    }
  }
}

test "a size that has its own unit keeps it" {
  shown_in = each(Units.all)
  for (name, unit) in spellings {
    expect size_after(shown_in, :door, "3{name}x6'8") == (3 * unit, 80 * inch)
    for (other_name, other) in spellings {
      expect size_after(shown_in, :door, "3{name}x7{other_name}") == (3 * unit, 7 * other)
    }
  }
}

test "a bare size with no unit to take is in the prompt's" {
  shown_in = each(Units.all)
  bare = 32 * shown_in.small
  expect size_after(shown_in, :door, "32x32") == (bare, bare)
  for mixed in ["6'8", `6' 8"`, "6ft 8in", "5'-20"] {
    expect size_after(shown_in, :door, "32x{mixed}") == (bare, 80 * inch)
    expect size_after(shown_in, :door, "{mixed}x32") == (80 * inch, bare)
  }
}

test "a size that's left out stays as it was, and a unit alone isn't a size" {
  expect size_after(:metric, :door, "90cm") == (900 * millimeter, 2 * meter)
  expect size_after(:metric, :door, "x210cm") == (800 * millimeter, 2100 * millimeter)
  expect size_after(:metric, :door, each("90xcm", "cmx210", "90cmx")) fails :not_a_length
}
