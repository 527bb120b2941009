import ./geometry { foot, inch }
import ./jobs { jobs_between }
import ./remodels { before_and_after, enlarged }
import ./samples { house, north_south, spot, with_door }

// It has a door, a named room, a numbered one and a former one.
fn remodeled() -> Plan {
  built = with_door(house([north_south(20, 0, 100), north_south(120, 0, 100)]), 150, 0)
  named = Plan(built, :metric).with_name(0, "Pantry").with_name(1, `Zoë's "den"`)
  named.with_layout(built.without(spot(built, 20, 50)))
}

test "a saved plan reads back the same" {
  expect remodeled().names.former.size == 1
  expect decode(encode(remodeled())) == remodeled()
}

test "a file that breaks a rule is refused" {
  text = encode(remodeled())
  expect decode(text.replace(`"start":135`, `"start":190`)) fails Refusal.opening_hangs
  expect decode(text.replace(`"x":160`, `"x":70`)) fails Refusal.stray_name
  expect decode(text.replace(`"x":160`, `"x":900`)) fails Refusal.stray_name
  expect decode(text.replace(`"thickness":4`, `"thickness":0`)) fails json.Error { .. }
  expect decode(text.replace(`"high":18`, `"high":9000000000000000000`)) fails json.Error { .. }
  expect decode(text.replace("Zoë", `\u001b`)) fails json.Error { .. }
}

test "a mark reads back the same, and a plan with none is written without one" {
  home = Plan(house(), :imperial).with_mark(remodeled())
  expect decode(encode(home)) == home
  expect not encode(remodeled()).contains("mark")
}

test "a mark that breaks a rule is refused" {
  text = encode(Plan(house(), :metric).with_mark(remodeled()))
  expect decode(text.replace(`"start":135`, `"start":190`)) fails Refusal.opening_hangs
  expect decode(text.replace(`"x":160`, `"x":900`)) fails Refusal.stray_name

  empty = `"mark":{"ceiling":96,"walls":[],"rooms":[]},"units"`
  expect decode(encode(remodeled()).replace(`"units"`, empty)) fails Refusal.nothing_to_mark
}

// The file that has this plan's numbers as micrometers.
fn in_micrometers(home: Plan) -> Text {
  encode(home).replace(`"lengths_in":"quarter_micrometers",`, "")
}

fn marked_plan(before: Layout, after: Layout) -> Plan {
  house = Plan(before, :metric)
  named = if house.survey.floors.is_empty() { house } else { house.with_name(0, "Den") }

  // Clearing the walls first lets it have doors against corners, and a former room.
  former = named.with_layout(Layout.empty(9)).names.former
  Plan(after, :metric).with_labels([], former).with_mark(named)
}

test "a plan in micrometers opens with everything just where it was" (seed: u64) {
  (before, after) = before_and_after(seed)
  expect decode(in_micrometers(marked_plan(enlarged(before, 2), enlarged(after, 2))))
    == marked_plan(enlarged(before, 2 * micrometer), enlarged(after, 2 * micrometer))
}

fn expect_same_house(was: Layout, now: Layout) {
  expect now.walls.size == was.walls.size
  expect now.blocked_by_corners().size == was.blocked_by_corners().size
  for index, wall in was.walls {
    after = now.walls[index]
    expect after.thickness == wall.thickness * micrometer
    expect was.walls.map(other => (wall.joins(other), wall.touches(other)))
      == now.walls.map(other => (after.joins(other), after.touches(other)))

    var places: List<(Int, Int)> = [
      (wall.center, after.center),
      (wall.span.low, after.span.low),
      (wall.span.high, after.span.high),
    ]
    for at, opening in wall.openings {
      expect after.openings[at].width == opening.width * micrometer
      places.push((opening.start, after.openings[at].start))
    }

    expect places.all(((old_place, place)) => 0 <= old_place * micrometer - place <= micrometer / 2)
  }
}

test "walls of an odd number of micrometers keep their joints, rooms and jobs" (seed: u64) {
  (before, after) = before_and_after(seed)
  was = marked_plan(before, after)
  now = decode(in_micrometers(was))
  (some(old_mark), some(mark)) = (was.mark, now.mark) else panic("both have a mark")
  expect_same_house(after, now.layout)
  expect_same_house(before, mark.layout)
  expect now.names.current == was.names.current and mark.names == old_mark.names
  expect jobs_between(mark.layout.walls, now.layout.walls).map(job => job.task)
    == jobs_between(before.walls, after.walls).map(job => job.task)
  expect decode(encode(now)) == now
}

// An earlier version saved this. Its partition was drawn from face to face, between walls of 4
// 5/8".
const face_to_face = """
  \{"units":"imperial","ceiling":2438400,"walls":[
  \{"axis":"east_west","center":0,"from":0,"to":6096000,"thickness":117475,"openings":[]},
  \{"axis":"north_south","center":6096000,"from":0,"to":3657600,"thickness":117475,"openings":[]},
  \{"axis":"east_west","center":3657600,"from":0,"to":6096000,"thickness":117475,"openings":[]},
  \{"axis":"north_south","center":0,"from":0,"to":3657600,"thickness":117475,"openings":[]},
  \{"axis":"north_south","center":2438400,"from":58738,"to":3598863,"thickness":117475,"openings":[]}],
  "rooms":[\{"name":\{"given":"Kitchen"},"inside":\{"x":1219200,"y":1828800}},
  \{"name":\{"given":"Dining"},"inside":\{"x":4267200,"y":1828800}}],"former_rooms":[]}
  """.replace("\n", "")

test "an old partition that was drawn from face to face still divides its rooms" {
  home = decode(face_to_face)
  expect home.names.current.map(name => name.text()) == ["Kitchen", "Dining"]
  expect home.layout.walls[..4].all(wall => wall.center % foot == 0 and wall.span.low == 0)
  expect home.layout.walls[4].span == Span { low: 37 * inch / 16, high: 12 * foot - 37 * inch / 16 }
}

test "a plan in micrometers may reach the sheet's edge, but not go past it" {
  edge = reach / micrometer
  walls: List<Wall> = [north_south(1 - edge, -edge, edge, 3), samples.east_west(0, -edge, edge)]
  text = in_micrometers(Plan(Layout(walls, 96), :metric))
  expect decode(text).layout.walls[1].span == Span { low: -reach, high: reach }
  expect decode(text.replace(`"to":500000000`, `"to":500000001`)) fails Refusal.off_sheet

  far = each(`"x":1000000001`, `"x":9000000000000000000`)
  expect decode(in_micrometers(remodeled()).replace(`"x":160`, far)) fails Refusal.off_sheet
  expect decode(
    in_micrometers(remodeled()).replace(`"high":18`, `"high":1000000001`)
  ) fails Refusal.off_sheet
}
