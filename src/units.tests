test "lengths are read in either system" {
  for text in ["12'6", `12' 6"`, `12'-6"`, "12.5", "150in", "12 FT 6 in", "3.81m", "381 cm"] {
    expect parse_length(text, foot) == 3810 * millimeter
  }

  expect parse_length(`4 1/2"`, meter) == 9 * inch / 2
  expect parse_length("3/4", inch) == 3 * inch / 4
  expect parse_length("900", millimeter) == 900 * millimeter
}

test "what isn't a length is refused" {
  for text in ["", "0", "-3", "1e3", "nan", "1/0", "1.2.3", "'", "3 4", "1001m", "5'x"] {
    expect parse_length(text, foot) is none
  }

  expect parse_length("9".repeat(400), foot) is none
}

expect Units.imperial.length_text(11 * foot + 15 * inch / 2) == `11'7 1/2"`
expect Units.imperial.length_text(foot - 1) == `1'0"`
expect Units.metric.length_text(3 * meter) == "3.00 m"
expect Units.metric.length_text(3125 * millimeter) == "3.125 m"
expect Units.imperial.area_text(10 * foot * 18 * inch) == "15.00"

test "a length that's written reads back" (units: Units, count: u16) {
  length = (Int(count) + 1) * if units is :imperial { inch / 8 } else { millimeter }
  expect parse_length(units.length_text(length), 1) == length
  expect parse_length(units.size_text(length), 1) == length
}

test "a negative distance has a sign, unless it rounds to nothing" {
  expect [-54 * inch, -inch / 2, -1, inch].map(distance => Units.imperial.signed_text(distance))
    == [`-4'6"`, `-0 1/2"`, `0"`, `1"`]
  expect Units.metric.signed_text(-250 * millimeter) == "-0.25 m"
}
