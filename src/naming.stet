// Decides which room has which name after an edit. Rooms are found afresh each time, so a name
// follows the floor that it had.
import ./geometry { Area, Rect, common_area }
import ./refusal { Refusal }
import ./survey { Floor }

pub type Title = Text where not it.is_blank() and is_printable(it)

fn is_printable(text: Str) -> Bool { not text.chars.any(char => char.is_unsafe_to_print()) }

// A room has a number until the user names it.
pub type Name = given(Title) | numbered(Int)

pub fn Name.text(self) -> Text {
  match self {
    :given(text) => text
    :numbered(number) => "Room {number}"
  }
}

pub data NamedFloor { name: Name, tiles: List<Rect> }

fn NamedFloor.area(self) -> Area { @tiles.sum(tile => tile.area()) }

// `current` has a name for each room. `former` has the named rooms that were merged away or opened
// to the outside, latest first, so that a name comes back if its room does.
pub data Names { current: List<Name> = [], former: List<NamedFloor> = [] }

// Names the rooms in `after`. `swept` is the ground that a dragged wall passed over, as rectangles
// that don't overlap, and is empty for any other edit. A drag that would lose a room is refused.
pub fn Names.carried(self, before: [Floor], after: [Floor], swept: [Rect]) -> Names {
  require @current.size == before.size
  claim if succeeds { result.current.size == after.size }
  claim if swept.is_empty() { succeeds }
  claim if succeeds and not swept.is_empty() {
    every name in @current { result.current.has(name) }
  }

  ranked = rank(@current, before)
  shares = part_areas(ranked, after, swept) + returning_areas(@former, after)
  claimants = ranked + @former
  winners = match_rooms(shares, after.size)
  if not swept.is_empty() {
    for claimant in 0..ranked.size {
      invariant every earlier in 0..claimant { winners.has(earlier) }

      if not winners.has(claimant) { fail Refusal.room_lost }
    }
  }

  var former = List<NamedFloor>()
  for index, claimant in claimants {
    if claimant.name is :given(_) and not winners.has(index) { former.push(claimant) }
  }

  Names { current: names_won(claimants, winners, @current), former }
}

// Puts the rooms in the order that their names win a merge: given names, and then larger rooms.
fn rank(names: [Name], floors: [Floor]) -> List<NamedFloor> {
  require names.size == floors.size
  claim result.size == names.size
  claim every name in names {
    any room in result { room.name == name }
  }

  rooms =
    List.filled_by(floors.size, room => NamedFloor { name: names[room], tiles: floors[room].tiles })
  rooms.sorted_by(room => (room.name is :numbered(_), -room.area()))
}

fn names_won(claimants: [NamedFloor], winners: [Size?], before: [Name]) -> List<Name> {
  claim result.size == winners.size
  claim every room, winner in winners {
    if winner is some(index) { claimants.get(index)?.name == result[room] }
  }

  claim every index, claimant in claimants {
    if winners.has(index) { result.has(claimant.name) }
  }

  number_the_rest(winners.map(winner => winner.map(index => claimants[index].name)), before)
}

// Gives each room that has no name the lowest number that's free. Those in use before the edit
// aren't, or a new room could be mistaken for one that has just gone.
pub fn number_the_rest(names: [Name?], before: [Name]) -> List<Name> {
  claim result.size == names.size
  claim every room, name in names {
    if name is some(kept) { result[room] == kept }
  }

  var number = 0
  names.map(name => name else {
    number += 1
    while names.has(Name.numbered(number)) or before.has(:numbered(number)) { number += 1 }
    Name.numbered(number)
  })
}

// Returns a row for each old room, with the area of each new room that's a part of it, and 0 for
// the others.
//
// A dragged wall hands the floor in `swept` from one room to the next, and a name mustn't go with
// it. So that floor doesn't decide where a room carries on, though it counts toward a part's size.
fn part_areas(before: [NamedFloor], after: [Floor], swept: [Rect]) -> List<List<Area>> {
  successors =
    before.map(old_room => largest_part(after.map(floor => shared_area(old_room, floor, swept))))
  var areas = List.filled(before.size, List.filled(after.size, Area(0)))
  for old_room, successor in successors {
    if successor is some(room) { areas[old_room][room] = after[room].area() }
  }

  // Any other room was split from the one that gave it the most floor.
  for room, floor in after {
    if successors.has(room) { continue }
    source = largest_part(before.map(old_room => shared_area(old_room, floor, swept)))
      else largest_part(before.map(old_room => shared_area(old_room, floor, [])))
    if source is some(old_room) and successors[old_room] is not none {
      areas[old_room][room] = floor.area()
    }
  }

  areas
}

// Returns a row for each former room, with the area of the new room that its name could come back
// to, and 0 for the others. Of several names for one room, that's the one with the most floor in
// it.
fn returning_areas(former: [NamedFloor], after: [Floor]) -> List<List<Area>> {
  var areas = List.filled(former.size, List.filled(after.size, Area(0)))
  for room, floor in after {
    // A closet that's built where the kitchen was isn't the kitchen.
    regained = former.map(old_room => {
      area = shared_area(old_room, floor, [])
      if area > old_room.area() / 2 { area } else { 0 }
    })

    if largest_part(regained) is some(old_room) { areas[old_room][room] = floor.area() }
  }

  areas
}

fn shared_area(before: NamedFloor, after: Floor, swept: [Rect]) -> Area {
  common_area(before.tiles, after.tiles, swept)
}

// `shares[claimant][room]` is how large a part of an old room a new one is. Returns whose name each
// new room gets. Where rooms have merged, the earliest claimant wins.
fn match_rooms(shares: [List<Area>], room_count: Size) -> List<Size?> {
  require shares.all(parts => parts.size == room_count)
  claim result.size == room_count

  // A name never goes to a smaller part, or to a room that has none of its floor.
  claim every room, winner in result {
    if winner is some(claimant) {
      claimant < shares.size
        and shares[claimant][room] > 0
        and shares[claimant].all(part => part <= shares[claimant][room])
    }
  }

  // It does go to its largest part, unless that also has floor from an earlier claimant.
  claim every claimant, parts in shares {
    if largest_part(parts) is some(room)
        and (every earlier in 0..claimant { shares[earlier][room] == 0 }) {
      result[room] == claimant
    }
  }

  heirs = shares.map(parts => largest_part(parts))
  List.filled_by(room_count, room => heirs.find_where(heir => heir == room))
}

fn largest_part(parts: [Area]) -> Size? {
  claim (result is none) == parts.all(part => part <= 0)
  claim if result is some(best) { best < parts.size and parts.all(part => part <= parts[best]) }

  best = try parts.find_max_by(part => part)
  if parts[best] > 0 { best } else { none }
}
