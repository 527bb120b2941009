// What each key does to the plan.
import extra/tui { Key }
import ./app { App, Direction }
import ./conflicts { MarkBlocked }
import ./questions
import ./refusal { Refusal }

table direction_of(key: Key) -> Direction? {
  :left or :char('h') or :char('H')  => :west
  :right or :char('l') or :char('L') => :east
  :up or :char('k') or :char('K')    => :north
  :down or :char('j') or :char('J')  => :south
  else                               => none
}

pub fn press(edit state: App, key: Key, has_shift: Bool = false) {
  state.warning.clear()
  act(edit state, key, has_shift) catch e {
    state.warning = match e {
      Refusal(reason) => "Refused: {reason.message}."
      MarkBlocked(problem) => "Refused: {problem}."
    }
  }
}

fn act(edit state: App, key: Key, has_shift: Bool) {
  // The view's text input takes the answer. If that's refused, the question stays open.
  if state.mode is :asking(question) {
    if key is :enter { questions.answer(edit state, question, state.answer) }
    if key is :enter | :escape { state.cancel() }
    return
  }

  if direction_of(key) is some(direction) {
    is_nudge = state.distance.is_empty() and (has_shift or key is :char('A'..='Z'))
    return if is_nudge { state.nudge(direction) } else { state.go(direction) }
  }

  if not state.distance.is_empty() or key is :char('0'..='9' | '.') {
    return type_distance(edit state.distance, key)
  }

  match key {
    :enter => state.finish()
    :escape => state.cancel()
    :char('+' | '=') => state.viewport.zoom_by(-1)
    :char('-') => state.viewport.zoom_by(1)
    :char('f') => state.wants_fit = true
    _ if state.mode is not :browsing => {}
    :char('w') => state.start_wall()
    :char('m') => state.grab()
    :char('d') => state.mode = :asking(:opening_size(state.chosen_spot(), :door))
    :char('o') => state.mode = :asking(:opening_size(state.chosen_spot(), :window))
    :char('n') => state.mode = :asking(:room_name(state.chosen_room()))
    :char('s') => state.mode = :asking(questions.room_size(state))
    :char('t') => state.mode = :asking(:wall_thickness(state.chosen_spot()))
    :char('T') => state.mode = :asking(:new_thickness)
    :char('c') => state.mode = :asking(:ceiling_height)
    :char('U') => state.switch_units()
    :char('b') => state.request_mark()
    :char('B') => state.request_forget()
    :char('v') => state.switch_view()
    :tab => state.page = :room_list
    :char('?') => state.page = :help
    :char('u') => state.undo()
    :char('r') => state.redo()
    :char('x') | :delete => state.knock_out()
    else => {}
  }
}

fn type_distance(edit typed: Text, key: Key) {
  match key {
    :char(char) if `0123456789.'"/- cfimnt`.chars.has(char) => typed.push_char(char)
    :backspace => _ = typed.pop()
    :escape => typed.clear()
    else => fail Refusal.no_direction
  }
}
