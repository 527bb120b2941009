import ./refusal { Refusal }
import ./samples { house, north_south, spot, with_door }

// It has a door, a named room, a numbered one and a former one.
fn remodeled() -> Plan {
  built = with_door(house([north_south(20, 0, 100), north_south(120, 0, 100)]), 150, 0)
  named = Plan(built, :metric).with_name(0, "Pantry").with_name(1, `Zoë's "den"`)
  named.with_layout(built.without(spot(built, 20, 50)))
}

test "a saved plan reads back the same" {
  expect remodeled().names.former.size == 1
  expect decode(encode(remodeled())) == remodeled()
}

test "a file that breaks a rule is refused" {
  text = encode(remodeled())
  expect decode(text.replace(`"start":135`, `"start":190`)) fails Refusal.opening_hangs
  expect decode(text.replace(`"x":160`, `"x":70`)) fails Refusal.stray_name
  expect decode(text.replace(`"x":160`, `"x":900`)) fails Refusal.stray_name
  expect decode(text.replace(`"thickness":4`, `"thickness":0`)) fails json.Error { .. }
  expect decode(text.replace(`"high":18`, `"high":9000000000000000000`)) fails json.Error { .. }
  expect decode(text.replace("Zoë", `\u001b`)) fails json.Error { .. }
}
