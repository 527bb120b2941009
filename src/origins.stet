// What the floor of a room in the remodel was in the marked house.
import ./geometry { Area }
import ./grid { Ground }
import ./survey { Floor, Survey, apportion }

// `area` is exact, and `shown` is in the steps that areas are shown in.
pub data Origin { was: Ground, area: Area, shown: Area }

// The marked rooms come first, from the largest part down, and then wall and outside. `figure` is
// how many steps the room list gives for this floor.
pub fn origins_of(floor: Floor, marked: Survey, step: Int, figure: Area) -> List<Origin> {
  claim result.sum(part => part.shown) == figure
  claim every part in result {
    part.area > 0 and (part.shown * step - part.area).abs() < step
  }

  parts = parts_of(floor, marked)
  shown = apportion(parts.map(part => part.1), step, figure)
  List.filled_by(parts.size, index => Origin {
    was: parts[index].0,
    area: parts[index].1,
    shown: shown[index],
  })
}

fn parts_of(floor: Floor, marked: Survey) -> List<(Ground, Area)> {
  claim every part in result { part.1 > 0 }

  under = marked.areas_under(floor)
  var parts = List<(Ground, Area)>()
  for room, area in under.rooms {
    if area > 0 { parts.push((:room(room), area)) }
  }

  parts.sort_by(part => -part.1)
  if under.walls > 0 { parts.push((:wall, under.walls)) }
  if floor.area() > under.footprint { parts.push((:outside, floor.area() - under.footprint)) }
  parts
}
