import ./paper { Paper, Square }
import ./remodels { before_and_after }

fn parts_on_paper(squares: [Square], marked: Paper) -> List<(Ground, Int)> {
  own = Set.of(squares)
  rooms: List<(Ground, Int)> = List.filled_by(marked.rooms.size, room => {
    (Ground.room(room), Int(marked.rooms[room].count(square => own.has(square))))
  })

  in_walls = squares.count(square => marked.walls.has(square))
  var parts = rooms.sorted_by(((_, area)) => -area)
  parts.push((:wall, in_walls))
  parts.push((:outside, squares.size - in_walls - rooms.sum(((_, area)) => area)))
  parts.filter(((_, area)) => area != 0)
}

test "each floor's parts are those on graph paper, and add up to its figure" (seed: u64) {
  (before, after) = before_and_after(seed)
  (marked, remodel) = (Survey(before.solids()), Survey(after.solids()))
  model = Paper.of_walls(before.walls)
  for room, squares in Paper.of_walls(after.walls).rooms {
    for step in [1, 7, 10] {
      figure = remodel.areas.rounded(step).rooms[room]
      found = origins_of(remodel.floors[room], marked, step, figure)
      expect found.map(part => (part.was, Int(part.area))) == parts_on_paper(squares, model)
      expect found.sum(part => part.shown) == figure
      expect found.all(part => (part.shown * step - part.area).abs() < step)
    }
  }
}
