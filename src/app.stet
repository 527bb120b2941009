// The editor's state, and what the user can do to it. An action that's refused fails with a
// Refusal, and leaves the plan as it was.
part marking

import ./canvas { Highlight }
import ./conflicts { MarkBlocked }
import ./drag { line_through, slide_opening }
import ./geometry { Axis, Coordinate, Length, Point, Rect, Span, inch, millimeter }
import ./jobs { jobs_between }
import ./layout { Layout, Spot }
import ./plan { Plan, is_resized }
import ./questions { Question }
import ./refusal { Refusal }
import ./units { Units, parse_length }
import ./viewport { Viewport }
import ./wall { Wall }
import ./wall_rules { Sliver, stands }

pub table Direction | axis: Axis   | sign: Int {
  west              | :east_west   | -1
  east              | :east_west   | 1
  north             | :north_south | -1
  south             | :north_south | 1
}

// While drawing, the new wall runs from that point to the cursor.
pub type Mode = browsing | drawing(Point) | moving(Grab) | asking(Question)

// Each preview is made from the plan as it was at `start`. So a dragged wall doesn't pick up the
// walls that it brushes on its way, and going back restores everything.
pub data Grab { spot: Spot, start: Point, preview: Frozen<Plan> }

pub type Page = floor_plan | room_list | help

// The sizes for what's added next. An opening's are its width and height.
pub data Sizes { thickness: Length, door: (Length, Length), window: (Length, Length) }

table usual_sizes(shown_in: Units) -> Sizes {
  :imperial => Sizes { thickness: 9 * inch / 2, door: (32 * inch, 80 * inch), window: (36 * inch, 48 * inch) }
  :metric   => Sizes { thickness: 100 * millimeter, door: (800 * millimeter, 2000 * millimeter), window: (1000 * millimeter, 1200 * millimeter) }
}

pub fn blank_plan(shown_in: Units) -> Plan {
  Plan(Layout.empty(if shown_in is :imperial { 96 * inch } else { 2400 * millimeter }), shown_in)
}

pub data App {
  home: Frozen<Plan>,
  past: List<Frozen<Plan>> = [],
  future: List<Frozen<Plan>> = [],
  sizes: Sizes,
  cursor: Point,
  mode: Mode = :browsing,
  page: Page = :floor_plan,
  viewport: Viewport = Viewport {},
  wants_fit: Bool = true,
  wants_plain_view: Bool = false,
  // What's been typed for the next arrow key, and in reply to a question.
  distance: Text = "",
  answer: Text = "",
  warning: Text = "",
  save_problem: Text? = none,
}

pub fn App.new(take home: Plan) -> App {
  cursor = home.layout.bounds().map(bounds => bounds.middle()) else Point { x: 0, y: 0 }
  App { sizes: usual_sizes(home.units), cursor, home: Frozen.of(home) }
}

// Keeps the cursor in view on a canvas of this size. Calling it again changes nothing.
pub fn App.settle_view(edit self, size: Point) {
  @viewport.size = size
  if @wants_fit and @shown_bounds() is some(shown) {
    @viewport.fit(shown, @home.units)
    bounds = @home.layout.bounds() else shown
    if not bounds.has(@cursor) and @mode is :browsing { @cursor = bounds.middle() }
  }

  @wants_fit = false
  @viewport.follow(@cursor, @home.units)
}

fn App.shown_bounds(self) -> Rect? {
  if @shows_work() { @shown().bounds_with_mark() } else { @home.layout.bounds() }
}

pub fn App.shown(self) -> Frozen<Plan> {
  if @mode is :moving(grab) { grab.preview } else { @home }
}

pub fn App.spot(self) -> Spot? { @home.layout.spot_at(@cursor) }

pub fn App.chosen_spot(self) -> Spot { @spot() else fail Refusal.no_wall }
pub fn App.chosen_room(self) -> Size { @home.survey.room_at(@cursor) else fail Refusal.no_room }

// What the next key would act on.
pub fn App.highlights(self) -> List<Highlight> {
  match @mode {
    :drawing(start) => [stroke(start, @cursor)]
    :moving(grab) => {
      // A dragged wall may have merged with another in the preview, so it's found in `home`.
      grabbed = @home.layout.walls[grab.spot.wall]
      spans = if grab.spot.opening is none {
        line_through(@home.layout.walls, grab.spot.wall).map(part => part.span)
      } else {
        grab.preview.layout.walls[grab.spot.wall].openings
          .map(opening => opening.span())
          .filter(span => span.has(@cursor.along(grabbed.axis)))
      }

      spans.map(span => Highlight {
        axis: grabbed.axis,
        center: @cursor.across(grabbed.axis),
        span,
      })
    }
    :browsing | :asking(_) => {
      spot = @spot() else return []
      under = @home.layout.walls[spot.wall]
      span = if spot.opening is some(index) {
        under.openings[index].span()
      } else {
        @home.layout.section(spot)
      }

      [Highlight { axis: under.axis, center: under.center, span }]
    }
  }
}

fn stroke(start: Point, end: Point) -> Highlight {
  axis: Axis = if start.y == end.y { :east_west } else { :north_south }
  Highlight {
    axis,
    center: start.across(axis),
    span: Span.between(start.along(axis), end.along(axis)),
  }
}

pub fn App.go(edit self, direction: Direction) {
  axis = direction.axis
  typed = replace(edit @distance, "")
  along = if typed.is_empty() {
    @next_stop(direction)
  } else {
    distance = parse_length(typed, @home.units.large) else fail Refusal.not_a_length
    @cursor.along(axis) + direction.sign * distance
  }

  @go_to(axis, along)
}

// Moves by an inch or a centimeter, whatever the zoom.
pub fn App.nudge(edit self, direction: Direction) {
  distance = if @home.units is :imperial { inch } else { 10 * millimeter }
  @go_to(direction.axis, @cursor.along(direction.axis) + direction.sign * distance)
}

fn App.go_to(edit self, axis: Axis, along: Int) {
  target = Point.on(axis, Coordinate.of(along) else fail Refusal.off_sheet, @cursor.across(axis))

  // Turning a corner builds the wall so far, and starts the next.
  if @mode is :drawing(start) and start.across(axis) != target.across(axis) {
    @finish()
    @start_wall()
  }

  if @mode is :moving(grab) {
    @mode = :moving(Grab { ..grab, preview: Frozen.of(@moved(grab, target)) })
  }

  @cursor = target
}

fn App.moved(self, grab: Grab, target: Point) -> Plan {
  axis = @home.layout.walls[grab.spot.wall].axis
  along = target.along(axis) - grab.start.along(axis)
  sideways = target.across(axis) - grab.start.across(axis)
  if grab.spot.opening is some(opening) {
    if sideways != 0 { fail Refusal.wrong_way }
    return @home.with_layout(slide_opening(@home.layout, grab.spot.wall, opening, along))
  }

  if along != 0 { fail Refusal.wrong_way }
  @home.with_wall_dragged(grab.spot.wall, sideways)
}

// The cursor stops at each grid line, and in line with each wall. It skips a grid line that's too
// near a wall's line to be told from it on the screen.
fn App.next_stop(self, direction: Direction) -> Int {
  step = @viewport.step(@home.units)

  // Westward and northward moves are mirrored, so that ahead always means greater.
  from = direction.sign * @cursor.along(direction.axis)
  grid_line = ((from + step / 2).floor_div(step) + 1) * step
  stations = @home.layout.stations(direction.axis).map(station => direction.sign * station)
  direction.sign * (stations.filter(at => from < at < grid_line + step / 2).min() else grid_line)
}

pub fn App.start_wall(edit self) { @mode = :drawing(@cursor) }

// The cursor goes to the center line, so that its stops line this wall up with others.
pub fn App.grab(edit self) {
  spot = @chosen_spot()
  grabbed = @home.layout.walls[spot.wall]
  @cursor = Point.on(grabbed.axis, spot.along, grabbed.center)
  @mode = :moving(Grab { spot, start: @cursor, preview: @home })
}

// Keeps what the user was in the middle of.
pub fn App.finish(edit self) {
  if @mode is :drawing(start) and start != @cursor {
    line = stroke(start, @cursor)
    @rebuild(@home.layout.with_wall(Wall(line.axis, line.center, line.span, @sizes.thickness)))
  }

  if @mode is :moving(grab) { @commit(grab.preview) }
  @mode = :browsing
}

pub fn App.cancel(edit self) {
  if @mode is :drawing(start) { @cursor = start }
  if @mode is :moving(grab) { @cursor = grab.start }
  @answer.clear()
  @mode = :browsing
}

pub fn App.knock_out(edit self) { @rebuild(@home.layout.without(@chosen_spot())) }

pub fn App.resize_room(edit self, room: Size, width: Length, depth: Length) {
  require room < @home.survey.floors.size
  claim if succeeds { is_resized(old @home, @home, room, width, depth) }
  claim if succeeds {
    @home.value == (old @home).with_room_size(room, width, depth)
  }

  claim if fails { identical(self, old self) }
  claim @sizes == old @sizes

  // The whole change is one step to undo, and no change is none.
  claim @past == if @home == old @home { old @past } else { old @past + [old @home] }

  inside = @home.inside(room).resized(width, depth)
  @commit(@home.with_room_size(room, width, depth))
  if not inside.holds(@cursor) { @cursor = inside.middle() }
}

pub fn App.switch_units(edit self) {
  var changed: Plan = @home
  changed.units = if changed.units is :imperial { :metric } else { :imperial }
  @commit(changed)
}

pub fn App.rebuild(edit self, built: Layout) { @commit(@home.with_layout(built)) }

pub fn App.commit(edit self, take changed: Plan) {
  next = Frozen.of(changed)
  if next == @home { return }
  @past.push(@swap_plan(next))
  @future.clear()
}

pub fn App.undo(edit self) {
  if @past.last() is some(next) { @check_folder(next) }
  earlier = @past.pop() else fail Refusal.nothing_to_undo
  @future.push(@swap_plan(earlier))
}

pub fn App.redo(edit self) {
  if @future.last() is some(next) { @check_folder(next) }
  later = @future.pop() else fail Refusal.nothing_to_redo
  @past.push(@swap_plan(later))
}

// Returns the plan that was there.
fn App.swap_plan(edit self, take next: Frozen<Plan>) -> Frozen<Plan> {
  if next.units != @home.units { @sizes = usual_sizes(next.units) }
  replace(edit @home, next)
}
