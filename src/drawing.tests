import ./geometry { meter, millimeter }
import ./layout { Layout }
import ./samples { east_west, north_south, spot }

fn cabin() -> Plan {
  thickness = 200 * millimeter
  long = [0, 4].map(y => east_west(y * meter, 0, 7 * meter, thickness))
  short = [0, 2, 7].map(x => north_south(x * meter, 0, 4 * meter, thickness))
  built = Layout(long + short, 3 * meter)
  Plan(built.with_opening(spot(built, 4 * meter, 0), :door, 900 * millimeter, 2 * meter), :metric)
}

test "the plan has its dimensions, rooms and openings" {
  picture = svg(cabin())
  for text in [
    "2.00 m", "5.00 m", "4.00 m", "7.20 m", "4.20 m", "1.80 m × 3.80 m", "6.84 m²", "30.24", "D1",
    "900 mm",
  ] {
    expect picture.contains(">{text}<")
  }

  expect picture.contains(">3.55 m from its wall")
}

test "a name can't add markup" {
  expect svg(cabin().with_name(0, "<b> & c")).contains(">&lt;b&gt; &amp; c<")
}

test "an empty plan can be drawn" {
  expect svg(Plan(Layout.empty(meter), :metric)).ends_with("</svg>\n")
}
