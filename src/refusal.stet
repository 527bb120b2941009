// Why an edit wasn't made.
pub table Refusal  | message: LogLine {
  off_sheet        | "that would be off the sheet, which is 1 km (3,280 ft) across"
  no_length        | "a wall would have no length left"
  opening_hangs    | "a door or window would hang beyond its wall"
  openings_overlap | "two doors or windows would overlap"
}
