// The terms of the claims about where walls stand. None of this runs.
import ./geometry { Axis }
import ./wall { Wall }

// The shortest piece of wall, from `at` onward along its center line.
pub data Sliver { axis: Axis, center: Int, thickness: Int, at: Int }

pub spec fn is_in(sliver: Sliver, wall: Wall) -> Bool {
  wall.axis == sliver.axis
    and wall.center == sliver.center
    and wall.thickness == sliver.thickness
    and wall.span.low <= sliver.at < wall.span.high
}

pub spec fn stands(sliver: Sliver, walls: [Wall]) -> Bool {
  any wall in walls { is_in(sliver, wall) }
}

pub spec fn are_alike(wall: Wall, other: Wall) -> Bool {
  wall.axis == other.axis and wall.center == other.center and wall.thickness == other.thickness
}

// Whether the walls overlap, or are parts of one unbroken stretch.
spec fn run_together(wall: Wall, other: Wall) -> Bool {
  are_alike(wall, other) and wall.span.low <= other.span.high and other.span.low <= wall.span.high
}

pub spec fn are_apart(walls: [Wall]) -> Bool {
  every index, wall in walls {
    every other_index, other in walls { index == other_index or not run_together(wall, other) }
  }
}
