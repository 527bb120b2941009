// The words for a door, a window or a place on a wall, wherever they're shown.
import ./units { Units }
import ./wall { Opening, Wall }

// Such as: door of 32" × 80"
pub fn opening_text(opening: Opening, shown_in: Units) -> Text {
  "{opening.kind.name} of {shown_in.size_text(opening.width)} × {shown_in.size_text(opening.height)}"
}

// Such as: 4'8" from its wall's north end
pub fn opening_place(wall: Wall, opening: Opening, shown_in: Units) -> Text {
  from_low_end(wall, opening.start, "its wall's", shown_in)
}

// Such as: 3'0" from its north end
pub fn place_on_wall(wall: Wall, along: Int, shown_in: Units) -> Text {
  from_low_end(wall, along, "its", shown_in)
}

fn from_low_end(wall: Wall, along: Int, whose: Str, shown_in: Units) -> Text {
  side = if wall.axis is :east_west { "west" } else { "north" }
  "{shown_in.length_text(along - wall.span.low)} from {whose} {side} end"
}
