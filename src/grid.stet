// Finds what the walls enclose. The plan is cut along every face and end of every wall, so each
// cell lies wholly in a wall, in one room, or outside.
import ./geometry { Rect, Span }

pub type Ground = outside | wall | room(Size)

// `xs` and `ys` are the cuts, in order. Rooms are numbered from north to south, and then from west
// to east, by their first cell.
pub type Grid {
  pub readonly xs: List<Int>,
  pub readonly ys: List<Int>,
  pub readonly room_count: Size = 0,
  cells: List<Ground?>,
} where xs.size >= 2 and ys.size >= 2

pub fn Grid.new(solids: [Rect]) -> Grid {
  xs = cuts(solids.map(solid => solid.x))
  ys = cuts(solids.map(solid => solid.y))
  cells: List<Ground?> = List.filled((xs.size - 1) * (ys.size - 1), none)
  var grid = Grid { xs, ys, cells }
  for solid in solids { grid.mark_wall(solid) }

  grid.flood(0, 0, :outside)
  for row in 0..grid.rows() {
    for column in 0..grid.columns() {
      if grid.cells[grid.index(column, row)] is none {
        grid.flood(column, row, :room(grid.room_count))
        grid.room_count += 1
      }
    }
  }

  grid
}

pub fn Grid.columns(self) -> Size { @xs.size - 1 }
pub fn Grid.rows(self) -> Size { @ys.size - 1 }

pub fn Grid.ground(self, column: Int, row: Int) -> Ground {
  @cells[@index(column, row)] else panic("every cell was flooded")
}

pub fn Grid.rect(self, column: Int, row: Int) -> Rect {
  Rect {
    x: Span { low: @xs[column], high: @xs[column + 1] },
    y: Span { low: @ys[row], high: @ys[row + 1] },
  }
}

fn Grid.index(self, column: Int, row: Int) -> Int { row * @columns() + column }

// There's an extra cut at each end, so that the outside goes all the way around.
fn cuts(spans: [Span]) -> List<Int> {
  var ends = spans.map(span => span.low) + spans.map(span => span.high)
  if ends.is_empty() { return [0, 1] }
  ends.sort()
  ends.dedup()
  ends.insert(0, ends[0] - 1)
  ends.push(ends[ends.size - 1] + 1)
  ends
}

fn Grid.mark_wall(edit self, solid: Rect) {
  columns = cut_numbers(@xs, solid.x)
  rows = cut_numbers(@ys, solid.y)
  for row in rows.low..rows.high {
    for column in columns.low..columns.high { @cells[@index(column, row)] = :wall }
  }
}

fn cut_numbers(all: [Int], span: Span) -> Span {
  Span {
    low: all.partition_point(cut => cut < span.low),
    high: all.partition_point(cut => cut < span.high),
  }
}

fn Grid.flood(edit self, first_column: Int, first_row: Int, ground: Ground) {
  var waiting: List<(Int, Int)> = [(first_column, first_row)]
  while waiting.pop() is some((column, row)) {
    if not (0 <= column < @columns() and 0 <= row < @rows()) { continue }
    index = @index(column, row)
    if @cells[index] is not none { continue }
    @cells[index] = ground
    waiting.extend([(column, row - 1), (column, row + 1), (column - 1, row), (column + 1, row)])
  }
}
