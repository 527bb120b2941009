// Why an edit wasn't made.
pub table Refusal  | message: LogLine {
  off_sheet        | "that would be off the sheet, which is 1 km (3,280 ft) across"
  no_length        | "a wall would have no length left"
  opening_hangs    | "a door or window would hang beyond its wall"
  openings_overlap | "two doors or windows would overlap"
  opening_blocked  | "a door or window would be blocked by another wall"
  opening_too_tall | "a door or window would be taller than the ceiling"
  walls_overlap    | "one wall would run into another alongside it"
  no_wall          | "there's no wall under the cursor"
  pulled_apart     | "that would pull two joined walls apart"
  room_lost        | "a room would be squeezed away or broken open"
  room_opened      | "part of a room would be left open to the outside"
  bad_name         | "a name can't be blank, or have control characters"
  stray_name       | "a name isn't in a room of its own"
  not_a_length     | "that isn't a length such as 12'6, 30in or 3.6m, up to 1 km"
  no_direction     | "a distance needs an arrow key after it, or Esc to drop it"
  wrong_way        | "a wall moves sideways, and a door or window along its wall"
  nothing_to_undo  | "there's nothing to undo"
  nothing_to_redo  | "there's nothing to redo"
  no_room          | "the cursor isn't inside a room"
  not_rectangular  | "only a rectangular room can be given a size"
  shape_lost       | "the room wouldn't end up as one rectangle of that size"
  nothing_to_mark  | "there are no walls to mark"
  no_mark          | "there's no mark. Press b to mark the house as it stands"
}
