test "lengths are read in either system" {
  for text in ["12'6", `12' 6"`, `12'-6"`, "12.5", "150in", "12 FT 6 in", "3.81m", "381 cm"] {
    expect parse_length(text, foot) == 3810 * millimeter
  }

  expect parse_length(`4 1/2"`, meter) == 9 * inch / 2
  expect parse_length("3/4", inch) == 3 * inch / 4
  expect parse_length("900", millimeter) == 900 * millimeter
}

test "what isn't a length is refused" {
  for text in ["", "0", "-3", "1e3", "nan", "1/0", "1.2.3", "'", "3 4", "1001m", "5'x"] {
    expect parse_length(text, foot) is none
  }

  expect parse_length("9".repeat(400), foot) is none
}

expect Units.imperial.length_text(11 * foot + 15 * inch / 2) == `11'7 1/2"`
expect Units.imperial.length_text(foot - 1) == `1'0"`
expect Units.metric.length_text(3 * meter) == "3.00 m"
expect Units.metric.length_text(3125 * millimeter) == "3.125 m"
expect Units.imperial.area_text(10 * foot * 18 * inch) == "15.00"

test "a length that's written reads back" (units: Units, count: u16) {
  length = (Int(count) + 1) * if units is :imperial { inch / 8 } else { millimeter }
  expect parse_length(units.length_text(length), 1) == length
  expect parse_length(units.size_text(length), 1) == length
}

// Types a count of sixteenths as a tape shows it, or else a count of millimeters.
fn typed(shown_in: Units, count: Int) -> Length {
  text = match shown_in {
    :imperial => "{count / 192}'{count % 192 / 16} {count % 16}/16"
    :metric => "{count / 1000}.{(count % 1000).zero_pad(3)}m"
  }

  parse_length(text, 1) else panic("{text} is a length")
}

type Count = Int where 1 <= it <= 300_000

test "sixteenths and millimeters add up exactly" (shown_in: Units, first: Count, second: Count) {
  expect typed(shown_in, first) + typed(shown_in, second) == typed(shown_in, first + second)
}

// That's where a wall's faces are, and a door's edges.
test "half of a length in sixteenths or millimeters is exact" (shown_in: Units, count: Count) {
  span = geometry.Span.around(0, typed(shown_in, count))
  expect span.low == -span.high
}

expect typed(:imperial, 5 * 16) == typed(:metric, 127)

test "a negative distance has a sign, unless it rounds to nothing" {
  expect [-54 * inch, -inch / 2, -1, inch].map(distance => Units.imperial.signed_text(distance))
    == [`-4'6"`, `-0 1/2"`, `0"`, `1"`]
  expect Units.metric.signed_text(-250 * millimeter) == "-0.25 m"
}
