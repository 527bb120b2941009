// The edits that need a typed answer: a name, a size or a yes.
import unicode
import ./app { App, MarkChange }
import ./geometry { Length }
import ./layout { Layout, Spot }
import ./refusal { Refusal }
import ./units { parse_length, unit_of }
import ./wall { OpeningKind }

pub type Question =
  | room_name(Size)
  | room_size(Size, present: (Length, Length))
  | opening_size(Spot, OpeningKind)
  | wall_thickness(Spot)
  | new_thickness
  | ceiling_height
  | mark_change(MarkChange, job_count: Size)

// Asks for the size of the room that the cursor is in.
pub fn room_size(state: App) -> Question {
  room = state.chosen_room()
  inside = state.home.inside(room)
  :room_size(room, (inside.x.length(), inside.y.length()))
}

pub fn prompt(state: App, question: Question) -> Text {
  shown_in = state.home.units
  match question {
    :room_name(_) => "Name this room:"
    :room_size(..) => "Inside size, east-west x north-south ({shown_in.large_name}):"
    :opening_size(_, kind) => "The {kind.name}'s width x height ({shown_in.small_name}):"
    :wall_thickness(_) => "This wall's thickness ({shown_in.small_name}):"
    :new_thickness => "New walls' thickness ({shown_in.small_name}):"
    :ceiling_height => "The ceiling's height ({shown_in.large_name}):"
    :mark_change(change, job_count) => change.prompt(job_count)
  }
}

// What an empty answer stands for.
pub fn suggestion(state: App, question: Question) -> Text {
  shown_in = state.home.units
  match question {
    :room_name(room) => state.home.names.current[room].text()
    :room_size(_, (width, depth)) => "{shown_in.length_text(width)} x {shown_in.length_text(depth)}"
    :opening_size(_, kind) => {
      (width, height) = if kind is :door { state.sizes.door } else { state.sizes.window }
      "{shown_in.size_text(width)} x {shown_in.size_text(height)}"
    }
    :wall_thickness(spot) => shown_in.size_text(state.home.layout.walls[spot.wall].thickness)
    :new_thickness => shown_in.size_text(state.sizes.thickness)
    :ceiling_height => shown_in.length_text(state.home.layout.ceiling)
    :mark_change(..) => "no"
  }
}

pub fn answer(edit state: App, question: Question, typed: Str) {
  text = unicode.trim(typed)

  // An empty answer changes nothing, except that it sets a door or window of the suggested size.
  if text.is_empty() and question is not :opening_size(..) { return }

  home = state.home
  match question {
    :room_name(room) => state.commit(home.with_name(room, text))
    :room_size(room, present) => {
      (width, depth) = two_lengths(text, present, home.units.large)
      state.resize_room(room, width, depth)
    }
    :opening_size(spot, kind) => add_opening(edit state, spot, kind, text)
    :wall_thickness(spot) =>
      state.rebuild(home.layout.with_thickness(spot, length(text, home.units.small)))
    :new_thickness => state.sizes.thickness = length(text, home.units.small)
    :ceiling_height => state.rebuild(Layout(home.layout.walls, length(text, home.units.large)))
    :mark_change(change, _) => state.answer_mark_change(change, text)
  }
}

// A width or a height that's left out is the same as last time.
fn add_opening(edit state: App, spot: Spot, kind: OpeningKind, text: Str) {
  last = if kind is :door { state.sizes.door } else { state.sizes.window }
  size = two_lengths(text, last, state.home.units.small)
  state.rebuild(state.home.layout.with_opening(spot, kind, size.0, size.1))
  if kind is :door { state.sizes.door = size } else { state.sizes.window = size }
}

// Reads a size such as 32x80. A length that's left out is as in `present`. One that's a bare number
// takes the other's unit, if that has one.
fn two_lengths(text: Str, present: (Length, Length), bare_unit: Int) -> (Length, Length) {
  var size = present
  plain = text.lower_ascii().replace("×", "x")
  (first, second) = plain.cut('x')
  if not first.is_empty() {
    size.0 = length(first, unit_of(second else "") else bare_unit)
  }

  if second is some(given) { size.1 = length(given, unit_of(first) else bare_unit) }
  size
}

fn length(text: Str, bare_unit: Int) -> Length {
  parse_length(text, bare_unit) else fail Refusal.not_a_length
}
