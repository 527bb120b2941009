// A home's walls, with the named rooms that they enclose.
import ./drag { drag_wall, swept_by, swept_with_corners }
import ./layout { Layout }
import ./naming { Name, NamedFloor, Names, Title, number_the_rest }
import ./refusal { Refusal }
import ./survey { Survey }
import ./geometry { Axis, Length, Point, Rect }
import ./units { Units }

pub type Plan {
  pub readonly layout: Layout,
  pub readonly survey: Survey,
  pub readonly names: Names,
  pub readonly mark: Frozen<MarkedHouse>? = none,
  pub units: Units,
}
  // Every room has a name.
  claim @names.current.size == @survey.floors.size
  // The rooms and areas are never out of date.
  claim @survey == Survey(@layout.solids())

// The house as it stood when the user marked it. No edit looks at it, or changes it.
pub type MarkedHouse {
  pub readonly layout: Layout,
  pub readonly survey: Survey,
  pub readonly names: List<Name>,
}
  claim not @layout.walls.is_empty()
  claim @names.size == @survey.floors.size and @survey == Survey(@layout.solids())

// The northwest corner of the box around the center lines, which jobs are measured from.
pub fn MarkedHouse.corner(self) -> Point {
  Point { x: @layout.stations(:east_west)[0], y: @layout.stations(:north_south)[0] }
}

pub fn Plan.new(built: Layout, shown_in: Units) -> Plan {
  found = Survey(built.solids())
  names = Names { current: number_the_rest(List.filled(found.floors.size, none), []) }
  Plan { layout: built, survey: found, names, units: shown_in }
}

// Each label has a point inside the room that it names.
pub fn Plan.with_labels(self, labels: [(Name, Point)], former: [NamedFloor]) -> Plan {
  var names: List<Name?> = List.filled(@survey.floors.size, none)
  for (name, point) in labels {
    room = @survey.room_at(point) else fail Refusal.stray_name
    if names[room] is not none { fail Refusal.stray_name }
    names[room] = name
  }

  Plan { ..self, names: Names { current: number_the_rest(names, []), former } }
}

pub fn Plan.with_layout(self, built: Layout, swept: [Rect] = []) -> Plan {
  claim if succeeds { result.mark == @mark }

  // Layout doesn't refuse these itself, since a plan that was saved with one still has to open.
  if not @layout.blocked_by_corners().has_all(built.blocked_by_corners()) {
    fail Refusal.opening_blocked
  }

  found = Survey(built.solids())
  names = @names.carried(@survey.floors, found.floors, swept)
  Plan { layout: built, survey: found, names, mark: @mark, units: @units }
}

pub fn Plan.with_wall_dragged(self, grabbed: Size, distance: Int) -> Plan {
  // Moving a wall never loses a name.
  claim if succeeds {
    every name in @names.current { result.names.current.has(name) }
  }

  claim if succeeds { result.mark == @mark }

  built = drag_wall(@layout, grabbed, distance).merged()
  after = @with_layout(built, swept_by(@layout.walls, grabbed, distance))
  if after.survey.leaves_outside(@survey.floors, swept_with_corners(@layout, grabbed, distance)) {
    fail Refusal.room_opened
  }

  after
}

// The floor of a rectangular room, between its walls' faces.
pub fn Plan.inside(self, room: Size) -> Rect {
  [tile] = @survey.floors[room].tiles else fail Refusal.not_rectangular
  tile
}

// Drags a rectangular room's east wall to give it `width`, and then its south wall to give `depth`.
pub fn Plan.with_room_size(self, room: Size, width: Length, depth: Length) -> Plan {
  require room < @survey.floors.size
  claim if succeeds { is_resized(self, result, room, width, depth) }

  // The size that it has already is accepted, and changes nothing.
  claim if @survey.floors[room].tiles is [tile]
      and tile.x.length() == width
      and tile.y.length() == depth {
    succeeds and result == self
  }

  // No other room loses its name to make space.
  claim if succeeds {
    every name in @names.current { result.names.current.has(name) }
  }

  claim if succeeds { result.mark == @mark and result.units == @units }

  before = @inside(room)
  wanted = before.resized(width, depth)
  if wanted == before { return self }

  halfway = before.resized(width, before.y.length())
  widened = @with_side_moved(:north_south, before, halfway)
  after = widened.with_side_moved(:east_west, halfway, wanted)

  // A drag may take in a stub or a niche, leave part of a side behind, or split the room so that
  // its name goes to the other part.
  found =
    after.survey.floors.find_where(floor => floor.tiles == [wanted]) else fail Refusal.shape_lost
  if after.names.current[found] != @names.current[room] { fail Refusal.shape_lost }
  after
}

// `after` has a rectangle of that size, with the room's name and its northwest corner.
pub spec fn is_resized(before: Plan, after: Plan, room: Int, width: Int, depth: Int) -> Bool {
  floor = before.survey.floors.get(room) else return false
  [was] = floor.tiles else return false
  any index, found in after.survey.floors {
    after.names.current.get(index) == before.names.current.get(room)
      and found.tiles is [now]
      and (now.x.low, now.y.low) == (was.x.low, was.y.low)
      and (now.x.high - now.x.low, now.y.high - now.y.low) == (width, depth)
  }
}

// Drags the wall along `axis` from the east or south side of one rectangle to that of another.
fn Plan.with_side_moved(self, axis: Axis, from: Rect, to: Rect) -> Plan {
  distance = to.across(axis).high - from.across(axis).high

  // Even a drag of no distance may merge walls, which would be a step to undo.
  if distance == 0 { return self }
  @with_wall_dragged(@layout.wall_beyond(from, axis) else fail Refusal.shape_lost, distance)
}

// A name that the user has put somewhere new no longer waits for its former room.
pub fn Plan.with_name(self, room: Size, text: Str) -> Plan {
  claim if succeeds { result.mark == @mark }

  name = Name.given(Title.of(text) else fail Refusal.bad_name)
  var names = @names
  names.current[room] = name
  names.former.retain(former => former.name != name)
  Plan { ..self, names }
}

pub fn Plan.check_markable(self) {
  if @layout.walls.is_empty() { fail Refusal.nothing_to_mark }
}

// Takes `house` as the house as it stands, in place of any earlier mark.
pub fn Plan.with_mark(self, house: Plan) -> Plan {
  claim fails == house.layout.walls.is_empty()
  claim if succeeds { result.without_mark() == @without_mark() }

  house.check_markable()
  mark = MarkedHouse { layout: house.layout, survey: house.survey, names: house.names.current }
  Plan { ..self, mark: Frozen.of(mark) }
}

pub fn Plan.without_mark(self) -> Plan { Plan { ..self, mark: none } }

// The smallest rectangle around the walls and the marked walls, if there are any.
pub fn Plan.bounds_with_mark(self) -> Rect? {
  marked = @mark?.layout.bounds() else return @layout.bounds()
  marked.hull(@layout.bounds() else marked)
}

// Two plans that differ only in their marks give the same walls, rooms and names after an edit.
pub proof fn edits_ignore_the_mark(one: Plan, other: Plan, built: Layout, swept: [Rect]) {
  require identical(one.layout, other.layout) and identical(one.names, other.names)
  claim outcome(one, built, swept) == outcome(other, built, swept)
}

fn outcome(home: Plan, built: Layout, swept: [Rect]) -> (Layout, Survey, Names)? {
  after = home.with_layout(built, swept) catch _ { return none }
  (after.layout, after.survey, after.names)
}
