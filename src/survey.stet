// Measures the rooms, the walls and the whole building.
import ./geometry { Area, Point, Rect, common_area }
import ./grid { Grid }

// The shape of one room's floor, as rectangles that don't overlap. A rectangular room has just one.
pub data Floor { tiles: List<Rect> = [], perimeter: Int = 0 }

// The south and east edges are left out, so that rooms which touch at a corner share no point.
pub fn Floor.has(self, point: Point) -> Bool { @tiles.any(tile => tile.holds(point)) }

pub fn Floor.area(self) -> Area { @tiles.sum(tile => tile.area()) }
pub fn Floor.area_in(self, rect: Rect) -> Area { @tiles.sum(tile => tile.shared(rect).area()) }

pub fn Floor.largest_tile(self) -> Rect {
  @tiles.max_by(tile => tile.area()) else panic("a room has some floor")
}

// `footprint` is all the ground that can't be reached from outside without crossing a wall.
pub type Areas {
  pub readonly rooms: List<Area>,
  pub readonly walls: Area,
  pub readonly footprint: Area,
}
  claim @rooms.sum() + @walls == @footprint

// Counts the areas in whole steps, for showing. The footprint is rounded to the nearest step. The
// parts are rounded down, and then those that lost the most are rounded up until they match it.
pub fn Areas.rounded(self, step: Int) -> Areas {
  require step > 0
  claim result.rooms.size == @rooms.size
  claim every room, area in @rooms { (result.rooms[room] * step - area).abs() < step }
  claim (result.walls * step - @walls).abs() < step
  claim 2 * (result.footprint * step - @footprint).abs() <= step

  counts = apportion(@rooms + [@walls], step, (@footprint + step / 2).floor_div(step))
  Areas { rooms: counts[..@rooms.size], walls: counts[@rooms.size], footprint: counts.sum() }
}

// Counts the parts in whole steps that add up to `total`, which is their sum rounded up or down.
pub fn apportion(parts: [Area], step: Int, total: Area) -> List<Area> {
  require step > 0 and -step < parts.sum() - total * step < step
  claim result.size == parts.size
  claim every index, part in parts { -step < part - result[index] * step < step }
  claim result.sum() == total

  var counts = List<Area>(), losses = List<Area>()
  for done, part in parts {
    invariant accounts_for(parts[..done], counts, losses, step) and losses.sum() >= 0

    counts.push(part.floor_div(step))
    losses.push(part.floor_mod(step))
  }

  while counts.sum() < total {
    invariant accounts_for(parts, counts, losses, step) and counts.sum() <= total

    worst = losses.find_max_by(loss => loss) else panic("something was lost")
    counts[worst] += 1
    losses[worst] -= step
  }

  counts
}

spec fn accounts_for(parts: [Area], counts: [Area], losses: [Area], step: Int) -> Bool {
  counts.size == parts.size
    and losses.size == parts.size
    and parts.sum() == counts.sum() * step + losses.sum()
    and every index, part in parts {
      part == counts[index] * step + losses[index] and -step < losses[index] < step
    }
}

// A room has the same position in `floors` and in `areas.rooms`. `footprint` is all the ground that
// isn't outside, as rectangles that don't overlap.
pub type Survey {
  pub readonly floors: List<Floor>,
  pub readonly areas: Areas,
  footprint: List<Rect>,
}

// `solids` is the ground that each wall stands on. Where they overlap, it's counted once.
pub fn Survey.new(solids: [Rect]) -> Survey {
  cells = Grid(solids)
  Survey { floors: trace_floors(cells), areas: measure(cells), footprint: trace_footprint(cells) }
}

pub fn Survey.room_at(self, point: Point) -> Size? { @floors.find_where(floor => floor.has(point)) }

// How much of another plan's floor lies on each of these rooms, on the walls and on the footprint.
pub fn Survey.areas_under(self, floor: Floor) -> Areas {
  rooms = @floors.map(room => common_area(floor.tiles, room.tiles, []))
  footprint = common_area(floor.tiles, @footprint, [])
  Areas { rooms, walls: footprint - rooms.sum(), footprint }
}

// Whether any part of `floors` is outside the building, other than what's in `skipped`.
pub fn Survey.leaves_outside(self, floors: [Floor], skipped: [Rect]) -> Bool {
  // This is the same ground, with no overlaps to count twice.
  tiles = trace_footprint(Grid(skipped))
  floors.any(floor => {
    common_area(floor.tiles, @footprint, tiles) < floor.tiles.sum(tile => tile.area_without(tiles))
  })
}

// The footprint is measured from the outside, and not by adding up its parts, so the claim on Areas
// says that no ground is missed or counted twice.
fn measure(cells: Grid) -> Areas {
  width = Area(cells.xs[cells.columns()] - cells.xs[0])
  depth = cells.ys[cells.rows()] - cells.ys[0]
  var rooms = List.filled(cells.room_count, Area(0)), walls = Area(0), outside = Area(0)
  for row in 0..cells.rows() {
    // All the ground north of this row has been counted, once.
    invariant rooms.sum() + walls + outside == width * (cells.ys[row] - cells.ys[0])

    row_depth = cells.ys[row + 1] - cells.ys[row]
    spec above = rooms.sum() + walls + outside
    for column in 0..cells.columns() {
      invariant rooms.sum() + walls + outside
        == above + (cells.xs[column] - cells.xs[0]) * row_depth

      area = Area(cells.xs[column + 1] - cells.xs[column]) * row_depth
      match cells.ground(column, row) {
        :outside => outside += area
        :wall => walls += area
        :room(room) => rooms[room] += area
      }
    }
  }

  Areas { rooms, walls, footprint: width * depth - outside }
}

fn trace_floors(cells: Grid) -> List<Floor> {
  var floors = List.filled(cells.room_count, Floor {})
  for row in 0..cells.rows() {
    var strip_start = 0
    for column in 0..cells.columns() {
      :room(room) = cells.ground(column, row) else continue
      edit floor = floors[room]
      cell = cells.rect(column, row)
      for step in [-1, 1] {
        if cells.ground(column + step, row) is :wall { floor.perimeter += cell.y.length() }
        if cells.ground(column, row + step) is :wall { floor.perimeter += cell.x.length() }
      }

      if cells.ground(column - 1, row) is :wall { strip_start = column }
      if cells.ground(column + 1, row) is :wall {
        add_strip(edit floor.tiles, cell.hull(cells.rect(strip_start, row)))
      }
    }
  }

  floors
}

fn trace_footprint(cells: Grid) -> List<Rect> {
  var tiles = List<Rect>()
  for row in 0..cells.rows() {
    // Every row starts and ends outside.
    var strip_start = 0
    for column in 0..cells.columns() {
      if cells.ground(column, row) is not :outside { continue }
      if strip_start < column {
        add_strip(edit tiles, cells.rect(strip_start, row).hull(cells.rect(column - 1, row)))
      }

      strip_start = column + 1
    }
  }

  tiles
}

// Adds a strip of one row, as part of the tile above it if they line up.
fn add_strip(edit tiles: List<Rect>, strip: Rect) {
  if tiles.find_last_where(tile => tile.x == strip.x and tile.y.high == strip.y.low) is some(at) {
    tiles[at].y.high = strip.y.high
  } else {
    tiles.push(strip)
  }
}
