import random
import ./geometry { Axis, Span }
import ./paper { Paper }
import ./plan_file
import ./remodels {
  Edit, any_edit, apply, apply_to_plan, drags_to_stations, hut, jogged_hut, remodeled,
}
import ./samples { east_west, house, north_south, spot }
import ./wall { Wall }

fn Plan.texts(self) -> List<Text> { @names.current.map(name => name.text()) }
fn Plan.plus(self, added: Wall) -> Plan { @with_layout(@layout.with_wall(added)) }
fn Plan.minus(self, x: Int, y: Int) -> Plan { @with_layout(@layout.without(spot(@layout, x, y))) }

fn kitchen() -> Plan { Plan(house(), :metric).with_name(0, "Kitchen") }

fn pantry_and_kitchen() -> Plan {
  kitchen().plus(north_south(20, 0, 100)).with_name(0, "Pantry")
}

test "when a room is split, its name stays with the larger part" {
  expect kitchen().plus(north_south(99, 0, 100)).texts() == ["Room 1", "Kitchen"]
  expect kitchen().plus(north_south(101, 0, 100)).texts() == ["Kitchen", "Room 1"]
  corner = kitchen().plus(east_west(80, 0, 150)).plus(north_south(150, 0, 80))
  expect corner.texts() == ["Kitchen", "Room 1"]
}

test "in an even split, the name stays with the northern or western part" {
  expect kitchen().plus(north_south(100, 0, 100)).texts() == ["Kitchen", "Room 1"]
  expect kitchen().plus(east_west(50, 0, 200)).texts() == ["Kitchen", "Room 1"]
}

test "merged rooms keep the larger one's name, but any name beats a number" {
  expect pantry_and_kitchen().minus(20, 50).texts() == ["Kitchen"]
  unnamed = Plan(house([north_south(20, 0, 100)]), :metric)
  expect unnamed.minus(20, 50).texts() == ["Room 2"]
  expect unnamed.with_name(0, "Pantry").minus(20, 50).texts() == ["Pantry"]
}

test "a name comes back when its room does" {
  expect pantry_and_kitchen().minus(20, 50).plus(north_south(30, 0, 100)).texts()
    == ["Pantry", "Kitchen"]

  opened = pantry_and_kitchen().minus(200, 50)
  expect opened.texts() == ["Pantry"]
  expect opened.plus(north_south(40, 0, 100)).texts() == ["Pantry", "Room 1"]
  extended = opened.plus(east_west(0, 200, 500)).plus(east_west(100, 200, 500))
  expect extended.plus(north_south(500, 0, 100)).texts() == ["Pantry", "Kitchen"]
  expect opened.with_name(0, "Kitchen").plus(north_south(200, 0, 100)).texts()
    == ["Kitchen", "Room 1"]
}

test "rooms that are merged while they're open to the outside take the larger one's name" {
  opened = pantry_and_kitchen().minus(200, 50).minus(20, 50)
  expect opened.plus(north_south(200, 0, 100)).texts() == ["Kitchen"]
}

test "the order of the work decides a merged room's name only in a tie" {
  (first, second) = (each(20, 60, 100), each(110, 140, 180))
  var home = kitchen().plus(north_south(first, 0, 100)).plus(north_south(second, 0, 100))
  for room, name in ["Bed", "Bath", "Den"] { home = home.with_name(room, name) }
  (start, step) = (each(0..3), each(1, 2))
  order = List.filled_by(3, count => (start + count * step) % 3)
  largest = order.reversed().max_by(room => home.survey.areas.rooms[room]) else panic("no rooms")
  expected = home.texts()[largest]

  // The south wall comes down a room at a time, and then both partitions do.
  middles = [first / 2, (first + second) / 2, (second + 200) / 2]
  for room in order { home = home.minus(middles[room], 100) }
  home = home.minus(first, 50).minus(second, 50)
  expect home.plus(east_west(100, 0, 200)).texts() == [expected]
}

test "a name doesn't come back to just half of its floor" {
  merged = pantry_and_kitchen().minus(20, 50)
  expect merged.plus(north_south(12, 0, 100)).texts() == ["Room 1", "Kitchen"]
  expect merged.plus(north_south(13, 0, 100)).texts() == ["Pantry", "Kitchen"]
}

test "a drag that hands most of one room's floor to another doesn't swap their names" {
  before = pantry_and_kitchen()
  after = before.with_wall_dragged(spot(before.layout, 20, 50).wall, 170)
  expect after.texts() == ["Pantry", "Kitchen"] and after.survey.areas.rooms == [186 * 96, 6 * 96]
}

test "when a drag splits a room, its name stays with the larger part" {
  from = each(10, 50, 110, 150, 190)
  to = each(20, 80, 99, 100, 101, 120, 180)
  before = kitchen().plus(north_south(from, 0, 70)).plus(north_south(to, 70, 100))
  after = before.with_wall_dragged(spot(before.layout, from, 20).wall, to - from)
  expect after.texts() == if to < 100 { ["Room 1", "Kitchen"] } else { ["Kitchen", "Room 1"] }
}

test "a wall that's dragged away from another splits the room that it crosses" {
  before = kitchen().plus(north_south(4, 0, 100))
  grabbed = spot(before.layout, 5, 50).wall
  expect before.with_wall_dragged(grabbed, 90).texts() == ["Room 1", "Kitchen"]
  expect before.with_wall_dragged(grabbed, 100).texts() == ["Kitchen", "Room 1"]
  expect before.with_wall_dragged(grabbed, 192) fails :room_lost
}

test "a room that a drag splits doesn't take its larger neighbor's name, or lose its own" {
  before = pantry_and_kitchen().plus(east_west(30, 150, 200))
  after = before.with_wall_dragged(spot(before.layout, 20, 50).wall, 130)
  expect after.texts() == ["Pantry", "Room 1", "Kitchen"]
}

test "names stay on their sides of a line of walls that's dragged by its shortest one" {
  divided = kitchen().plus(north_south(20, 0, 10, 6)).plus(north_south(20, 10, 100))
  before = divided.with_name(0, "Pantry")
  expect before.with_wall_dragged(spot(before.layout, 20, 5).wall, 170).texts()
    == ["Pantry", "Kitchen"]
}

// The pantry gains the floor between the two stubs, which the wall never passes over.
test "names stay on their sides of a wall that's dragged from one stub to another" {
  stubs = kitchen().plus(north_south(14, 50, 100)).plus(north_south(120, 50, 100))
  before = stubs.plus(north_south(10, 0, 50)).with_name(0, "Pantry")
  expect before.with_wall_dragged(spot(before.layout, 10, 20).wall, 110).texts()
    == ["Pantry", "Kitchen"]
}

test "a drag is refused if most of the floor that a room keeps would join another room" {
  stubs = kitchen().plus(north_south(14, 50, 100)).plus(north_south(180, 50, 100))
  before = stubs.plus(north_south(10, 0, 50)).with_name(0, "Pantry")
  expect before.with_wall_dragged(spot(before.layout, 10, 20).wall, 170) fails :room_lost
}

// The east wall has a jog, and its short part is dragged across to a stub on the west wall.
test "a drag can't open a room to the outside, even if it leaves a part of it enclosed" {
  walls: List<Wall> = [
    east_west(0, 0, 200),
    east_west(100, 0, 204),
    north_south(0, 0, 100),
    north_south(200, 0, 30),
    north_south(204, 30, 100),
    east_west(30, 0, 20),
  ]
  before = Plan(Layout(walls, 96), :metric).with_name(0, "Kitchen")
  expect before.with_wall_dragged(3, -180) fails :room_opened
}

// The east wall stops at the north wall's face, and its corner passes along a niche in that wall.
test "floor that a dragged wall's corner passes over may end up outside" {
  walls: List<Wall> = [
    east_west(0, 0, 120, 12),
    east_west(0, 120, 160),
    east_west(0, 160, 240, 12),
    east_west(100, 0, 200),
    north_south(0, 0, 100),
    north_south(200, 6, 100),
  ]
  after = Plan(Layout(walls, 96), :metric).with_wall_dragged(5, -100)
  expect after.survey.areas.rooms == [96 * 92]
}

test "a drag is refused just when it leaves floor outside that it didn't pass over" (seed: u64) {
  var rng = random.new(seed), built = jogged_hut(edit rng)
  for _ in 0..rng.below(6) {
    built = apply(built, any_edit(edit rng, built)) catch _ { continue }
  }

  home = Plan(built, :metric)
  floor = Set.of(Paper.of_walls(built.walls).rooms.join([]))
  for (grabbed, distance) in drags_to_stations(built) {
    moved = drag_wall(built, grabbed, distance) catch _ { continue }
    after: Plan? = home.with_wall_dragged(grabbed, distance) catch reason {
      // These two have their own tests on graph paper.
      if reason is :room_lost | :opening_blocked { continue }
      none
    }

    swept = paper.swept(drag.line_through(built.walls, grabbed), distance, built.walls)
    expect (after is none) == Paper.of_walls(moved.walls).leaves_outside(floor.difference(swept))
  }
}

test "a drag can't squeeze a room away" {
  before = pantry_and_kitchen()
  expect before.with_wall_dragged(spot(before.layout, 20, 50).wall, -16) fails :room_lost
}

fn expect_names_with_larger_parts(before: Plan, after: Plan) {
  for room, floor in before.survey.floors {
    parts = after.survey.floors.filter(part => part.tiles.any(tile => floor.area_in(tile) > 0))
    heir = after.names.current.find(before.names.current[room])
    expect heir.map(index => after.survey.floors[index]) == parts.max_by(part => part.area())
  }
}

// Each name is still on floor that it had before.
fn expect_names_in_place(before: Plan, after: Plan) {
  for room, floor in before.survey.floors {
    heir = after.names.current.find(before.names.current[room]) else panic("a name was lost")
    expect after.survey.floors[heir].tiles.any(tile => floor.area_in(tile) > 0)
  }
}

// A room that has just appeared in one old room is no larger than the one that kept its name.
fn expect_no_larger_offshoots(before: Plan, after: Plan) {
  for room, part in after.survey.floors {
    if before.names.current.has(after.names.current[room]) { continue }
    [whole] = before.survey.floors.filter(floor => part.tiles.any(tile => floor.area_in(tile) > 0))
      else continue
    name = before.names.current[before.survey.floors.find(whole) else panic("it came from there")]
    heir = after.names.current.find(name) else panic("a name was lost")
    expect part.area() <= after.survey.floors[heir].area()
  }
}

test "the rules hold through any remodel" (seed: u64) {
  var rng = random.new(seed), before = Plan(hut(), :metric).with_name(0, "Kitchen")
  longest_drag = each(6, 24)
  for _ in 0..80 {
    change = any_edit(edit rng, before.layout, longest_drag)
    after = apply_to_plan(before, change) catch _ { continue }
    areas = after.survey.areas
    expect after.survey.floors.sum(floor => floor.area()) + areas.walls == areas.footprint
    expect Set.of(after.texts()).size == areas.rooms.size
    match change {
      :build(_) => expect_names_with_larger_parts(before, after)
      :drag(..) | :set_opening(..) | :slide(..) => {
        expect_names_in_place(before, after)
        expect_no_larger_offshoots(before, after)
      }
      :knock_out(_) | :thicken(..) =>
        expect after.texts().has("Kitchen") or not after.names.former.is_empty()
    }

    before = after
  }
}

// The new room once took the lost one's number, which hid the loss.
test "a drag can't lose one room while it closes off another" {
  changes: List<Edit> = [
    :drag(2, 32),
    :build(east_west(20, 40, 60, 1)),
    :build(east_west(0, 0, 20, 2)),
    :build(north_south(40, 0, 20, 1)),
    :build(east_west(20, 0, 20, 1)),
    :drag(0, -3),
    :build(north_south(0, 0, 20, 1)),
    :build(east_west(40, 40, 60, 1)),
    :build(north_south(20, 0, 20, 1)),
    :build(east_west(0, 0, 40, 1)),
    :build(north_south(60, 0, 40, 1)),
  ]
  var before = kitchen()
  for change in changes { before = apply_to_plan(before, change) }
  expect before.texts() == ["Room 2", "Kitchen", "Room 1"]
  expect before.with_wall_dragged(2, 6) fails :room_lost
}

// The northwest corner is filled out to x = -2, which is beyond the north wall's own end.
test "a door can't be set against a corner, though a plan that was saved with one still opens" {
  beside = kitchen().plus(east_west(-4, -40, 40))
  clear = beside.with_layout(samples.with_door(beside.layout, -17, -4))
  expect clear.with_layout(drag.slide_opening(clear.layout, 4, 0, 1)) fails :opening_blocked

  saved = plan_file.decode(plan_file.encode(clear).replace(`"start":-32`, `"start":-31`))
  expect saved.layout.walls[4].openings[0].start == -31
  expect saved.plus(north_south(60, 0, 100)).texts() == ["Room 1", "Kitchen"]
}

// The extra wall runs along the outside of the north wall, past both of its filled corners.
test "a door that was saved against one corner can't be slid against another" {
  home = Plan(samples.with_door(house([east_west(-4, -40, 240)]), -16, -4), :metric)
  expect home.with_layout(drag.slide_opening(home.layout, 4, 0, 232)) fails :opening_blocked
}

fn hut_with_blocked_door() -> Layout {
  beside = hut().with_wall(east_west(-2, -6, 2, 2))
  beside.with_opening(spot(beside, -2, -2), :door, 3, 6)
}

test "an edit is refused just when it would block a door or window on graph paper" (seed: u64) {
  var rng = random.new(seed), home = Plan(each(hut(), hut_with_blocked_door()), :metric)
  for _ in 0..40 {
    built = apply(home.layout, any_edit(edit rng, home.layout)) catch _ { continue }
    after: Plan? = home.with_layout(built) catch :opening_blocked { none }
    already = paper.blocked_openings(home.layout.walls)
    expect (after is none) == paper.blocked_openings(built.walls).any(door => not already.has(door))
    if after is some(allowed) { home = allowed }
  }
}

// The other pantry's name came back in the same drag, which hid the loss.
test "a drag can't lose one room while it brings back another of the same name" {
  var before = pantry_and_kitchen().plus(north_south(60, 100, 150)).plus(east_west(150, 4, 60))
  before = before.plus(north_south(4, 100, 150)).with_name(2, "Pantry").minus(4, 120)
  before = before.plus(north_south(4, 130, 150)).plus(north_south(20, 100, 130))
  expect before.texts() == ["Pantry", "Kitchen"]
  expect before.with_wall_dragged(spot(before.layout, 20, 50).wall, -16) fails :room_lost
}

fn Plan.sizes(self) -> List<(Int, Int)> {
  List.filled_by(@survey.floors.size, room => (@inside(room).x.length(), @inside(room).y.length()))
}

test "a room gets exactly its size, however thick its walls are" {
  thickness = each(1, 4, 7)
  before = kitchen().plus(north_south(120, 0, 100, thickness))
  (width, depth) = (each(1, 51, 180), each(1, 96, 301))
  after = before.with_room_size(0, width, depth)
  expect after.sizes() == [(width, depth), (196 - thickness - width, depth)]
  expect after.texts() == ["Kitchen", "Room 1"]
}

test "a room's new size brings along the walls in an unbroken line with its own" {
  halves = kitchen().plus(east_west(60, 0, 200))
  before = halves.plus(north_south(120, 0, 60)).plus(north_south(120, 60, 100, 8))
  expect before.with_room_size(0, 50, 20).sizes() == [(50, 20), (142, 20), (48, 72), (140, 72)]
}

test "only a rectangular room can be given a size" {
  extra = each(north_south(50, 0, 30), north_south(50, 30, 60), east_west(4, 0, 50))
  expect kitchen().plus(extra).with_room_size(0, 196, 96) fails :not_rectangular
}

test "a room can't grow to take in a freestanding wall or a niche" {
  island = pantry_and_kitchen().plus(east_west(50, 60, 80))
  niche = pantry_and_kitchen()
    .minus(100, 100)
    .plus(east_west(100, 20, 60))
    .plus(east_west(100, 60, 200, 2))
  before = each(island, niche)
  expect before.with_room_size(0, 58, 96).inside(0).x == Span { low: 2, high: 60 }
  expect before.with_room_size(0, 59, 96) fails :shape_lost
}

// The two east walls' west faces are both at 118, and a wall at right angles meets both.
test "a side that's two walls off center can't be moved, but the other side can" {
  upper = kitchen().plus(north_south(120, 0, 50)).plus(east_west(50, 120, 200))
  before = upper.plus(north_south(122, 50, 100, 8))
  expect before.with_room_size(0, each(100, 130), 96) fails :shape_lost
  expect before.with_room_size(0, 116, 80).sizes()[0] == (116, 80)
}

// The east wall has another against its far face, so there's a new room behind it when it moves.
test "a size is refused if the room would be split and its name go to the other part" {
  before = kitchen().plus(north_south(196, 0, 100))
  expect before.with_room_size(0, 96, 96).texts() == ["Kitchen", "Room 1"]
  expect before.with_room_size(0, 95, 96) fails :shape_lost
}

// The wall whose side is seen from a square, looking east or south.
fn wall_seen(home: Plan, axis: Axis, from: paper.Square) -> Size? {
  next = if axis is :north_south { (from.0 + 1, from.1) } else { (from.0, from.1 + 1) }
  home.layout.walls.find_where(wall => wall.axis == axis and paper.body(wall).has(next))
}

fn block(corner: paper.Square, width: Int, depth: Int) -> List<paper.Square> {
  List.filled_by(width * depth, count => (corner.0 + count % width, corner.1 + count / width))
}

fn Plan.squares_of(self, name: Name) -> List<paper.Square> {
  Paper.of_walls(@layout.walls).rooms[@names.current.find(name) else panic("a name was lost")]
}

// What a user did before sizes could be typed: subtract, and drag the east wall and then the south.
fn dragged_by_hand(take home: Plan, squares: [paper.Square], width: Int, depth: Int) -> Plan? {
  ((west, north), (east, south)) = (squares[0], squares[squares.size - 1])
  for (axis, from, distance) in [
    (Axis.north_south, (east, north), west + width - 1 - east),
    (Axis.east_west, (west, south), north + depth - 1 - south),
  ] {
    if distance == 0 { continue }
    home = home.with_wall_dragged(try wall_seen(home, axis, from), distance) catch _ { return none }
  }

  home
}

test "a size gives that rectangle on graph paper, and is accepted if two drags would" (seed: u64) {
  var rng = random.new(seed)
  home = Plan(remodeled(seed, each(10, 40)), :metric)
  for room, squares in Paper.of_walls(home.layout.walls).rooms {
    (first, last, name) = (squares[0], squares[squares.size - 1], home.names.current[room])
    (wide, deep) = (last.0 - first.0 + 1, last.1 - first.1 + 1)
    if wide < 1 or squares != block(first, wide, deep) {
      expect home.with_room_size(room, 5, 5) fails :not_rectangular
      continue
    }

    expect home.with_room_size(room, wide, deep) == home
    (wider, deeper) = (1 + rng.below(wide + 6), 1 + rng.below(deep + 6))
    for (width, depth) in [(wider, deep), (wide, deeper), (wider, deeper)] {
      wanted = block(first, width, depth)
      after: Plan? = home.with_room_size(room, width, depth) catch _ { none }
      if after is some(accepted) { expect accepted.squares_of(name) == wanted }
      if dragged_by_hand(home, squares, width, depth) is some(dragged)
          and dragged.squares_of(name) == wanted {
        expect after == dragged
      }
    }
  }
}
