import ./geometry { meter, millimeter }
import ./layout { Layout }
import ./paper { Paper, Square }
import ./remodels { enlarged, remodeled }
import ./samples { east_west, north_south, spot }
import ./svg_reader { SeenLabel, labels_in, tags_in }

fn cabin() -> Plan {
  thickness = 200 * millimeter
  long = [0, 4].map(y => east_west(y * meter, 0, 7 * meter, thickness))
  short = [0, 2, 7].map(x => north_south(x * meter, 0, 4 * meter, thickness))
  built = Layout(long + short, 3 * meter)
  Plan(built.with_opening(spot(built, 4 * meter, 0), :door, 900 * millimeter, 2 * meter), :metric)
}

test "the plan has its dimensions, rooms and openings" {
  picture = svg(cabin())
  for text in [
    "2.00 m", "5.00 m", "4.00 m", "7.20 m", "4.20 m", "1.80 m × 3.80 m", "6.84 m²", "30.24", "D1",
    "900 mm",
  ] {
    expect picture.contains(">{text}<")
  }

  expect picture.contains(">3.55 m from its wall")
}

test "a name can't add markup" {
  expect svg(cabin().with_name(0, "<b> & c")).contains(">&lt;b&gt; &amp; c<")
}

test "a name can't make the picture unreadable as XML" {
  expect svg(cabin().with_name(0, "Den\u{FFFE}\u{FFFF}")).contains(">Den\u{FFFD}\u{FFFD}<")
}

test "an empty plan can be drawn" {
  expect svg(Plan(Layout.empty(meter), :metric)).ends_with("</svg>\n")
}

// The picture, read back from its text. Each box comes with its color.
data Seen { size: Point, boxes: List<(Rect, Text)>, labels: List<SeenLabel> }

fn look_at(picture: Str) -> Seen {
  tags = tags_in(picture)
  size = tags[0].point("width", "height")
  expect tags[0].name == "svg" and tags[0].attribute("viewBox") == "0 0 {size.x} {size.y}"
  boxes = tags.filter(tag => tag.name == "rect").map(tag => (tag.box(), tag.attribute("fill")))
  expect boxes.all(((_, color)) => not color.is_empty())
  Seen { size, boxes, labels: labels_in(tags) }
}

fn Seen.color_at(self, at: Point) -> Text {
  (@boxes.last_where(((box, _)) => box.holds(at)) else panic("that's off the picture")).1
}

// The cells of each line of the tables, which are below `top`.
fn Seen.table_rows(self, top: Int) -> List<Text> {
  var rows = Map<Int, List<SeenLabel>>()
  for label in @labels {
    if label.at.y >= top and not label.text.is_empty() {
      rows.get_or_insert(label.at.y, []).push(label)
    }
  }

  rows.values().map(row => row.sorted_by(label => label.at.x).map(label => label.text).join("|"))
}

// A remodel with squares of a meter, and its picture. `first` and `last` are its corner squares.
data Drawn { small: Layout, model: Paper, home: Plan, seen: Seen, first: Point, last: Point }

fn draw_remodel(seed: u64) -> Drawn {
  small = remodeled(seed)
  model = Paper.of_walls(small.walls)
  home = Plan(enlarged(small, meter), :metric)
  (xs, ys) =
    (model.walls.map(square => square.0).sorted(), model.walls.map(square => square.1).sorted())
  Drawn {
    small,
    model,
    home,
    seen: look_at(svg(home)),
    first: Point { x: xs.first() else 0, y: ys.first() else 0 },
    last: Point { x: xs.last() else 0, y: ys.last() else 0 },
  }
}

// The building's longer side takes 900 pixels, after a margin of 110.
fn Drawn.pixel(self, axis: Axis, at: Int) -> Int {
  squares = max(@last.x - @first.x, @last.y - @first.y) + 1
  110 + (at - @first.along(axis) * meter) * 900 / (squares * meter)
}

fn Drawn.corner_of(self, square: Square) -> Point {
  Point { x: @pixel(:east_west, square.0 * meter), y: @pixel(:north_south, square.1 * meter) }
}

fn Drawn.table_rows(self) -> List<Text> { @seen.table_rows(@corner_of((0, @last.y + 1)).y + 30) }

test "each square of the picture shows the wall, door, window or floor that's there" (seed: u64) {
  drawn = draw_remodel(seed)
  var colors = Map<Square, Text>()
  for square in drawn.model.rooms.flat_map(room => room) { colors[square] = "#f6f1e4" }
  for square in drawn.model.walls { colors[square] = "#30343b" }
  for wall in drawn.small.walls {
    for opening in wall.openings {
      for square in paper.under(wall, opening) {
        colors[square] = if opening.kind is :door { "#ecd3a5" } else { "#9fd0ee" }
      }
    }
  }

  // The points are 2 pixels inside, to miss the line down the middle of a window.
  for y in drawn.first.y..=drawn.last.y {
    for x in drawn.first.x..=drawn.last.x {
      (start, end) = (drawn.corner_of((x, y)), drawn.corner_of((x + 1, y + 1)))
      for at in [Point { x: start.x + 2, y: start.y + 2 }, Point { x: end.x - 2, y: end.y - 2 }] {
        expect drawn.seen.color_at(at) == (colors.get((x, y)) else "white")
      }
    }
  }

  size = drawn.seen.size
  expect drawn.seen.boxes.all(
    ((box, _)) => 0 <= box.x.low
      and box.x.high <= size.x
      and 0 <= box.y.low
      and box.y.high <= size.y
  )
  expect drawn.seen.labels.all(label => 0 < label.at.x < size.x and 0 < label.at.y < size.y)
}

test "each room's name is written in it, and its row is listed below" (seed: u64) {
  drawn = draw_remodel(seed)
  for room, squares in drawn.model.rooms {
    at = (drawn.seen.labels.first_where(label => label.text == "Room {room + 1}")
      else panic("it has no label")).at
    expect squares.any(((x, y)) => {
      (start, end) = (drawn.corner_of((x, y)), drawn.corner_of((x + 1, y + 1)))
      start.x <= at.x < end.x and start.y <= at.y < end.y
    })
  }

  rows = Schedule(drawn.home)
    .rows()
    .map(row => row.cells().filter(cell => not cell.is_empty()).join("|"))
  expect drawn.table_rows().first_items(rows.size) == rows
}

// Whether a label would overlap another if it were moved to `place` along `axis`, at full size.
fn Seen.is_taken(self, label: SeenLabel, axis: Axis, place: Int) -> Bool {
  moved = SeenLabel { ..label, at: Point.on(axis, place, label.at.across(axis)), scale: 1.0 }
  @plan_labels().any(other => other != label and moved.overlaps(SeenLabel { ..other, scale: 1.0 }))
}

test "each door and window has a tag beside it, which leads to its size and place" (seed: u64) {
  drawn = draw_remodel(seed)
  rows = drawn.table_rows()
  for wall in drawn.home.layout.walls {
    (across, end) = if wall.axis is :east_west {
      (Axis.north_south, "west")
    } else {
      (Axis.east_west, "north")
    }

    usual = drawn.pixel(across, wall.center + wall.thickness / 2) + 10
    other_side = drawn.pixel(across, wall.center - wall.thickness / 2) - 10
    for opening in wall.openings {
      middle = drawn.pixel(wall.axis, opening.start + opening.width / 2)
      tags = drawn.seen.labels.filter(
        label => (label.at.along(wall.axis) - middle).abs() <= 1
          and (label.at.along(across) == usual
            or (label.at.along(across) == other_side and drawn.seen.is_taken(label, across, usual)))
      )
      sizes = "{opening.width / millimeter} mm|{opening.height / millimeter} mm"
      place = "{(opening.start - wall.span.low) / meter}.00 m from its wall's {end} end"
      expect tags.any(
        tag => rows.filter(row => row.starts_with("{tag.text} "))
          == ["{tag.text} {opening.kind.name}|{sizes}|{place}"]
      )
    }
  }
}

// The dimension line is `across` pixels from the picture's edge.
fn Drawn.expect_dimensions(self, axis: Axis, places: [Int], across: Int) {
  labels =
    @seen.labels.filter(label => label.axis == axis and (label.at.across(axis) - across).abs() < 15)
  expect labels.size == places.size - 1
  for index, label in labels {
    (from, to) = (places[index], places[index + 1])
    expect label.text == "{(F64(to - from) / F64(meter)).to_fixed(2)} m"
    expect (label.at.along(axis) - @pixel(axis, (from + to) / 2)).abs() <= 1
    expect @seen.color_at(Point.on(axis, label.at.along(axis), across)) == "#666666"
  }

  expect places.all(
    place => @seen.color_at(Point.on(axis, @pixel(axis, place), across + 4)) == "#666666"
  )
}

test "the dimensions are between ticks that line up with the walls" (seed: u64, axis: Axis) {
  drawn = draw_remodel(seed)
  walls = drawn.home.layout.walls
  if walls.is_empty() { return }
  var places = Set.of(walls.filter(wall => wall.axis != axis).map(wall => wall.center))
  for wall in walls {
    if wall.axis == axis { places.extend([wall.span.low, wall.span.high]) }
  }

  drawn.expect_dimensions(axis, places.keys().sorted(), 75)
  drawn.expect_dimensions(
    axis,
    [drawn.first.along(axis) * meter, (drawn.last.along(axis) + 1) * meter],
    35,
  )
}

fn SeenLabel.half_size(self, axis: Axis) -> F64 { @scale * F64(@full_size().along(axis)) / 2.0 }

fn SeenLabel.overlaps(self, other: SeenLabel) -> Bool {
  Axis.all.all(axis => {
    apart = F64((@at.along(axis) - other.at.along(axis)).abs())
    apart + 0.001 < @half_size(axis) + other.half_size(axis)
  })
}

// The labels above the tables.
fn Seen.plan_labels(self) -> List<SeenLabel> {
  @labels[..@labels.find_where(label => label.text == "Room") else panic("there's no list")]
}

fn overlapping(labels: [SeenLabel]) -> List<(SeenLabel, SeenLabel)> {
  var pairs = List<(SeenLabel, SeenLabel)>()
  for index, label in labels {
    for other in labels[..index] {
      if label.overlaps(other) { pairs.push((other, label)) }
    }
  }

  pairs
}

// The house is 60 by 14 feet. It has two closets side by side, and then three narrow chases.
test "the labels of narrow rooms, their doors and their dimensions can be read" {
  (foot, thickness) = (geometry.foot, 9 * geometry.inch / 2)
  long = [0, 14].map(y => east_west(y * foot, 0, 60 * foot, thickness))
  short =
    [0, 48, 56, 64, 68, 72, 76, 240].map(x => north_south(x * foot / 4, 0, 14 * foot, thickness))
  var built = Layout(long + short, 8 * foot)
  built = built.with_opening(spot(built, 12 * foot, 7 * foot), :door, 3 * foot, 7 * foot)
  home = Plan(built, :imperial).with_name(1, "Walk-in closet").with_name(2, "Linen closet")

  labels = look_at(svg(home)).plan_labels()
  expect overlapping(labels).map(((a, b)) => "{a.text} / {b.text}") == []
  expect labels.all(label => label.scale >= 0.9)
}

// Two labels that are within a pixel or so of each other can't be told apart at any size.
test "no label covers another or is cut off, and only a crowded one is small" (seed: u64) {
  var home = draw_remodel(seed).home
  for room in 0..home.survey.floors.size {
    home =
      home.with_name(room, ["Den", "Linen closet", "Grandma's sewing and music room"][room % 3])
  }

  seen = look_at(svg(home))
  labels = seen.plan_labels()
  expect overlapping(labels).all(((a, b)) => a.scale <= 0.05 and b.scale <= 0.05)
  expect labels.all(label => seen.holds(label))

  full_size = labels.map(label => SeenLabel { ..label, scale: 1.0 })
  for index, label in full_size {
    is_crowded = full_size.count(other => other.overlaps(label)) > 1 or not seen.holds(label)
    expect is_crowded or labels[index].scale == 1.0
  }
}

fn Seen.holds(self, label: SeenLabel) -> Bool {
  Axis.all.all(axis => {
    at = label.at.along(axis)
    label.half_size(axis) <= F64(min(at, @size.along(axis) - at)) + 0.001
  })
}
