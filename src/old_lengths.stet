// Converts a plan that was saved in whole micrometers.
//
// A wall that was an odd number of them thick, such as 4 5/8", had both faces rounded half a
// micrometer east or south. They're exact now. So that no gap opens and no walls overlap, whatever
// was lined up with such a face goes with it. Everything else stays just where it was.
part of plan_file

// The old coordinates that were rounded up, each with the axis that it's measured along.
type Rounded { places: Set<(Axis, Int)> }

fn convert_micrometers(edit saved: SavedPlan) {
  // The mark gets the same answers as the remodel, so that no job appears.
  rounded = Rounded(saved.walls + (saved.mark?.walls else []))
  saved.lengths_in = :quarter_micrometers
  saved.ceiling = converted_length(saved.ceiling)
  rounded.convert(edit saved.walls, edit saved.rooms)
  saved.former_rooms = saved.former_rooms.map(room => FormerRoom {
    name: room.name,
    tiles: room.tiles.map(tile => rounded.rect(tile)),
  })

  if edit saved.mark is some(mark) {
    mark.ceiling = converted_length(mark.ceiling)
    rounded.convert(edit mark.walls, edit mark.rooms)
  }
}

fn Rounded.new(walls: [SavedWall]) -> Rounded {
  // Each of `bodies` is the places that have to move as one, for a wall or a door to keep its size.
  var places = Set<(Axis, Int)>(), bodies = List<List<(Axis, Int)>>()
  for wall in walls {
    (faces, across) = (Span.around(wall.center, wall.thickness), wall.axis.other())
    if wall.thickness % 2 == 1 {
      places.extend([(across, faces.low), (across, faces.high)])
    } else {
      bodies.push([(across, faces.low), (across, Int(wall.center)), (across, faces.high)])
    }

    for opening in wall.openings {
      bodies.push([(wall.axis, opening.span().low), (wall.axis, opening.span().high)])
    }
  }

  while bodies.find_where(body => body.any(place => places.has(place))) is some(index) {
    places.extend(bodies.swap_remove(index))
  }

  // Nothing goes off the sheet.
  places.retain(((_, at)) => at != -reach / micrometer)
  Rounded { places }
}

fn Rounded.convert(self, edit walls: List<SavedWall>, edit rooms: List<SavedRoom>) {
  for edit wall in walls {
    // The center line of a wall whose faces were rounded was right already.
    center = if wall.thickness % 2 == 1 {
      wall.center * micrometer
    } else {
      @place(wall.axis.other(), wall.center)
    }

    wall.center = on_sheet(center)
    wall.from = on_sheet(@place(wall.axis, wall.from))
    wall.to = on_sheet(@place(wall.axis, wall.to))
    wall.thickness = converted_length(wall.thickness)
    for edit opening in wall.openings {
      opening.start = on_sheet(@place(wall.axis, opening.start))
      opening.width = converted_length(opening.width)
      opening.height = converted_length(opening.height)
    }
  }

  for edit room in rooms {
    room.inside = Point {
      x: @place(:east_west, room.inside.x),
      y: @place(:north_south, room.inside.y),
    }
  }
}

fn Rounded.rect(self, rect: Rect) -> Rect {
  Rect {
    x: Span { low: @place(:east_west, rect.x.low), high: @place(:east_west, rect.x.high) },
    y: Span { low: @place(:north_south, rect.y.low), high: @place(:north_south, rect.y.high) },
  }
}

// Places keep their order. A floor's may be off the sheet, but only as far as `is_floor` allows.
fn Rounded.place(self, axis: Axis, at: Int) -> Int {
  exact = i128(at) * micrometer - if @places.has((axis, at)) { micrometer / 2 } else { 0 }
  if exact.abs() > 2 * reach { fail Refusal.off_sheet }
  Int(exact)
}

fn on_sheet(at: Int) -> Coordinate { Coordinate.of(at) else fail Refusal.off_sheet }

fn converted_length(length: Length) -> Length {
  Length.of(length * micrometer) else fail Refusal.not_a_length
}
