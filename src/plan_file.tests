import ./refusal { Refusal }
import ./samples { house, north_south, spot, with_door }

// It has a door, a named room, a numbered one and a former one.
fn remodeled() -> Plan {
  built = with_door(house([north_south(20, 0, 100), north_south(120, 0, 100)]), 150, 0)
  named = Plan(built, :metric).with_name(0, "Pantry").with_name(1, `Zoë's "den"`)
  named.with_layout(built.without(spot(built, 20, 50)))
}

test "a saved plan reads back the same" {
  expect remodeled().names.former.size == 1
  expect decode(encode(remodeled())) == remodeled()
}

test "a file that breaks a rule is refused" {
  text = encode(remodeled())
  expect decode(text.replace(`"start":135`, `"start":190`)) fails Refusal.opening_hangs
  expect decode(text.replace(`"x":160`, `"x":70`)) fails Refusal.stray_name
  expect decode(text.replace(`"x":160`, `"x":900`)) fails Refusal.stray_name
  expect decode(text.replace(`"thickness":4`, `"thickness":0`)) fails json.Error { .. }
  expect decode(text.replace(`"high":18`, `"high":9000000000000000000`)) fails json.Error { .. }
  expect decode(text.replace("Zoë", `\u001b`)) fails json.Error { .. }
}

test "a mark reads back the same, and a plan with none is written as it always was" {
  home = Plan(house(), :imperial).with_mark(remodeled())
  expect decode(encode(home)) == home
  expect not encode(remodeled()).contains("mark")
}

test "a mark that breaks a rule is refused" {
  text = encode(Plan(house(), :metric).with_mark(remodeled()))
  expect decode(text.replace(`"start":135`, `"start":190`)) fails Refusal.opening_hangs
  expect decode(text.replace(`"x":160`, `"x":900`)) fails Refusal.stray_name

  empty = `"mark":{"ceiling":96,"walls":[],"rooms":[]},"units"`
  expect decode(encode(remodeled()).replace(`"units"`, empty)) fails Refusal.nothing_to_mark
}
