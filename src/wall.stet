// One straight wall, with its doors and windows.
import ./geometry { Axis, Coordinate, Length, Rect, Span }
import ./refusal { Refusal }
import ./wall_rules { Sliver, is_in, stands }

pub type OpeningKind = door | window

// `start` is a coordinate on the wall's axis, and not a distance from the wall's end, so an opening
// stays where it is when its wall is stretched, split or merged.
pub data Opening { kind: OpeningKind, start: Coordinate, width: Length, height: Length }

pub fn Opening.span(self) -> Span { Span { low: @start, high: @start + @width } }

// The wall's center line runs over `span` along `axis`, and is at `center` across it. A drag may
// shorten a wall to nothing, but no Layout has such a wall.
pub type Wall {
  pub readonly axis: Axis,
  pub readonly center: Coordinate,
  pub readonly span: Span,
  pub thickness: Length,
  pub readonly openings: List<Opening> = [],
}
  claim @span.low <= @span.high and @span.is_on_sheet()
  // No door or window hangs beyond its wall.
  claim every opening in @openings {
    @span.low <= opening.start and opening.start + opening.width <= @span.high
  }
  // No two of them overlap.
  claim every later, opening in @openings {
    every earlier in 0..later { not @openings[earlier].span().overlaps(opening.span()) }
  }

pub fn Wall.new(axis: Axis, center: Int, span: Span, thickness: Length) -> Wall {
  if span.low >= span.high { fail Refusal.no_length }
  if not span.is_on_sheet() { fail Refusal.off_sheet }
  Wall { axis, center: Coordinate.of(center) else fail Refusal.off_sheet, span, thickness }
}

pub fn Wall.has_length(self) -> Bool { @span.low < @span.high }

// From one face of the wall to the other.
pub fn Wall.faces(self) -> Span {
  claim result.high - result.low == @thickness and 0 <= result.low + result.high - 2 * @center <= 1

  Span.around(@center, @thickness)
}

// The wall cut square at both ends, without the corners that it fills where it meets others.
pub fn Wall.rect(self) -> Rect { Rect.on(@axis, @span, @faces()) }

// Whether the walls form a corner, a T or a cross.
pub fn Wall.meets(self, other: Wall) -> Bool {
  // Each reaches at least to a face of the other.
  claim result
    == (@axis != other.axis
      and @span.low <= other.faces().high
      and other.faces().low <= @span.high
      and other.span.low <= @faces().high
      and @faces().low <= other.span.high)

  @axis != other.axis and @rect().touches(other.rect())
}

// Whether the walls are on one center line, with no gap between them.
pub fn Wall.continues(self, other: Wall) -> Bool {
  @axis == other.axis and @center == other.center and @span.touches(other.span)
}

// Whether the walls have the same center line and thickness, wherever they are along it.
pub fn Wall.is_like(self, other: Wall) -> Bool {
  @axis == other.axis and @center == other.center and @thickness == other.thickness
}

// Whether the walls are end to end over some width, on one center line or not. That takes in
// parallel walls that overlap, which no Layout has.
pub fn Wall.butts(self, other: Wall) -> Bool {
  @axis == other.axis and @span.touches(other.span) and @faces().overlaps(other.faces())
}

pub fn Wall.joins(self, other: Wall) -> Bool { @meets(other) or @butts(other) }

// Whether the walls are joined, or side by side. Corner to corner doesn't count.
pub fn Wall.touches(self, other: Wall) -> Bool {
  @joins(other)
    or (@axis == other.axis and @span.overlaps(other.span) and @faces().touches(other.faces()))
}

// Returns what's left on either side of `gap`, with the openings that are wholly there.
pub fn Wall.without(self, gap: Span) -> List<Wall> {
  claim every sliver: Sliver {
    stands(sliver, result) == (is_in(sliver, self) and not (gap.low <= sliver.at < gap.high))
  }

  before = Span { low: @span.low, high: min(gap.low, @span.high) }
  after = Span { low: max(gap.high, @span.low), high: @span.high }
  var parts = List<Wall>()
  for span in [before, after] {
    if span.low >= span.high { continue }
    openings = @openings.filter(opening => span.covers(opening.span()))
    parts.push(Wall { ..self, span, openings })
  }

  parts
}

pub fn Wall.without_openings(self) -> Wall { Wall { ..self, openings: [] } }

// The stretch of this wall that one of its doors or windows takes up.
pub fn Wall.part_around(self, opening: Opening) -> Wall {
  require @span.covers(opening.span())

  Wall { ..self, span: opening.span(), openings: [] }
}

// Moves the wall's ends.
pub fn Wall.stretch(edit self, span: Span) {
  claim succeeds
    == (span.low <= span.high
      and span.is_on_sheet()
      and (old @openings).all(opening => span.covers(opening.span())))
  claim @span == if succeeds { span } else { old @span }
  claim @axis == old @axis and @center == old @center and @thickness == old @thickness
  claim @openings == old @openings

  if not @openings.all(opening => span.covers(opening.span())) { fail Refusal.opening_hangs }
  if span.low > span.high { fail Refusal.no_length }
  if not span.is_on_sheet() { fail Refusal.off_sheet }
  @span = span
}

// Moves the wall sideways, with its openings.
pub fn Wall.shift(edit self, distance: Int) {
  @center = Coordinate.of(@center + distance) else fail Refusal.off_sheet
}

pub fn Wall.add_opening(edit self, opening: Opening) {
  claim succeeds
    == (@span.covers(opening.span())
      and not (old @openings).any(other => other.span().overlaps(opening.span())))

  if not @span.covers(opening.span()) { fail Refusal.opening_hangs }
  if @openings.any(other => other.span().overlaps(opening.span())) { fail Refusal.openings_overlap }
  @openings.push(opening)
}

pub fn Wall.remove_opening(edit self, index: Size) -> Opening { @openings.remove(index) }
