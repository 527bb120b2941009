import ./geometry { meter, millimeter }
import ./layout { Layout }
import ./remodels { before_and_after, enlarged, hut }
import ./samples { east_west, north_south }
import ./svg_reader { Tag, labels_in, tags_in }

// A marked plan, and the tags of its picture.
data Drawn { home: Plan, text: Text, tags: List<Tag> }

fn draw(before: Layout, after: Layout) -> Drawn {
  var home = Plan(after, :metric).with_mark(Plan(before, :metric))
  for room in 0..home.survey.floors.size {
    home = home.with_name(room, "{["Den", "Sewing and music room"][room % 2]} {room}")
  }

  text = svg(home, home.mark else panic("it's marked"))
  Drawn { home, text, tags: tags_in(text) }
}

fn draw_remodel(seed: u64) -> (Drawn, Layout, Layout) {
  (small_before, small_after) = before_and_after(seed)
  (before, after) = (enlarged(small_before, meter), enlarged(small_after, meter))
  (draw(before, after), before, after)
}

fn Drawn.all(self, name: Str) -> List<Tag> { @tags.filter(tag => tag.name == name) }

// The labels above the legend.
fn Drawn.labels(self) -> List<(Text, Rect)> {
  all = labels_in(@tags)
  legend = all.find_where(label => label.text == "Kept wall") else panic("there's no legend")
  all[..legend].map(label => (label.text, Rect.around(label.at, label.full_size())))
}

// Where a label's line leads, or else where the label is.
fn Drawn.target_of(self, text: Str) -> Point {
  [(_, box)] = @labels().filter(label => label.0 == text) else panic("{text} isn't there once")
  card = @all("rect").last_where(tag => tag.box().has(box.middle())) else panic("it has no card")
  line =
    @all("line").first_where(tag => card.box().has(tag.point("x1", "y1"))) else return box.middle()
  line.point("x2", "y2")
}

fn Drawn.pixels(self, rect: Rect) -> Rect {
  Picture(@home.bounds_with_mark() else panic("it's marked")).place(rect)
}

// How each outline around a point looks in black and white.
fn Drawn.looks_at(self, at: Point) -> List<Look> {
  outlines = @all("rect").filter(tag => tag.attribute("stroke") == "black" and tag.box().has(at))
  outlines.map(tag => if tag.attribute("stroke-dasharray") != "none" {
    Look.going
  } else if tag.number("stroke-width") == 1 {
    Look.kept
  } else {
    Look.new
  })
}

fn Drawn.expect_legible(self) {
  expect labels_in(@tags).all(label => label.scale == 1.0)
  (page, boxes) = (@all("svg")[0].box(), @labels().map(label => label.1))
  for index, box in boxes {
    expect page.hull(box) == page and not boxes[..index].any(other => other.overlaps(box))
  }

  expect @tags.all(
    tag => ["fill", "stroke"].all(ink => tag.attribute(ink) is "" | "none" | "black" | "white")
  )
}

test "each job's number leads to it, and each name to its room" (seed: u64) {
  (drawn, before, after) = draw_remodel(seed)
  drawn.expect_legible()
  for index, job in Work(before, after).jobs {
    target = drawn.target_of("{index + 1}")
    expect drawn.pixels(job.wall.rect()).has(target)
    expect drawn.looks_at(target)
      .has(if job.task is :take_out | :remove | :wall_up { :going } else { :new })
  }

  for room, floor in drawn.home.survey.floors {
    target = drawn.target_of(drawn.home.names.current[room].text())
    expect floor.tiles.any(tile => drawn.pixels(tile).has(target))
  }
}

test "what's in no job is drawn as kept, whatever order the walls are in" (seed: u64) {
  (drawn, before, after) = draw_remodel(seed)
  new = Work(before, after).jobs.filter(job => job.task.change is :new)
  for wall in after.walls {
    middle = wall.rect().middle()
    expect new.any(job => job.wall.rect().has(middle))
      or drawn.looks_at(drawn.pixels(wall.rect()).middle()).has(:kept)
  }

  // Each kept or new opening has one solid line, as do four in the legend, and each dot.
  solid_lines = drawn.all("line").count(tag => tag.attribute("stroke-dasharray") == "none")
  expect solid_lines - drawn.all("circle").size == after.walls.sum(wall => wall.openings.size) + 4

  reversed = [before, after].map(built => Layout(built.walls.reversed(), built.ceiling))
  expect draw(reversed[0], reversed[1]).text == drawn.text
}

test "numbers stay legible when the jobs are all within a few pixels" {
  far = [east_west(400 * meter, 0, 400 * meter, 100)]
  close = List.filled_by(40, x => north_south(x * millimeter, 0, meter, 100))
  drawn = draw(Layout(far + close, meter), Layout(copy far[..], meter))
  drawn.expect_legible()
  expect drawn.labels().map(label => label.0) == List.filled_by(40, index => "{index + 1}")
}

test "the legend and the jobs are below the drawing" {
  built = enlarged(hut(), meter)
  expect draw(built, Layout.empty(meter)).text.count(">Take out<") == 4
  for text in ["No work", "Kept window", "Going door", "New wall"] {
    expect draw(built, built).text.contains(">{text}<")
  }
}

test "the largest sizes that can be typed don't overflow" {
  far = geometry.reach
  sizes = [2, 2 * far].map(
    thickness => Layout(
      [-far, far].map(y => east_west(y, -far, far, thickness))
        + [-far, far].map(x => north_south(x, -far, far, thickness)),
      2 * far,
    )
  )
  first = each(0, 1)
  drawn = draw(sizes[first], sizes[1 - first])
  drawn.expect_legible()
  expect work_list.text(drawn.home, drawn.home.mark else panic("it's marked"))
    .contains("4000000.00")
}
