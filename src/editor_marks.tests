// Marking the house with b, and forgetting the mark with B.
import ./app { App, Folder }
import ./editor {
  Choices, EmptyFolder, chosen_keys, plan_after, run_keys, screen_after, work_after,
}
import ./jobs { jobs_between }
import ./keys
import ./sample_keys { escape, house, marked, measured, remodel }

with Folder = EmptyFolder {}

test "b marks the house, and later edits change only the remodel" {
  change = each("x", "m2l\r", "t6\r", "c9\r", "1hnDen\r", "w4l\r", "o12\r", "U")
  after = plan_after("{marked}{change}")
  expect after == plan_after("{measured}{change}").with_mark(plan_after(measured))
  again = if work_after("{marked}{change}").jobs == ["No work"] { "b" } else { "byes\r" }
  expect plan_after("{marked}{change}{again}") == after.with_mark(after)
  expect plan_after("{marked}{change}Byes\r") == plan_after("{measured}{change}")
}

test "marking and forgetting can be undone and redone" {
  (before, key) = each((measured, "b"), ("{marked}x", "byes\r"), ("{marked}x", "Byes\r"))
  expect plan_after("{before}{key}") != plan_after(before)
  expect plan_after("{before}{key}u") == plan_after(before)
  expect plan_after("{before}{key}ur") == plan_after("{before}{key}")
}

test "there have to be walls to mark, and a mark to forget" {
  before = each("", "w5l\rbx")
  expect screen_after("{before}b").contains("Refused: there are no walls to mark.")
  expect plan_after("{before}b") == plan_after(before)
  expect screen_after("{house}B").contains("Refused: there's no mark.")
}

test "any keys do the same with a mark as without one" (choices: Choices) {
  groups = "h|j|k|l|3h|4j|2k|7l|w|\r|m|x|d\r|o\r|s5\r|s9x14\r|U|+|-"
  var states = [App(plan_after(measured)), App(plan_after(marked))]
  for group in chosen_keys(groups, choices) {
    for edit state in states {
      for char in group.chars {
        // This stands in for the view's text input.
        if state.mode is :asking(:room_size(..)) and char != '\r' { state.answer.push_char(char) }
        keys.press(edit state, if char == '\r' { :enter } else { :char(char) })
      }

      if state.mode is :asking(:room_size(..)) { state.cancel() }
    }

    expect states[0].shown().value == states[1].shown().without_mark()
    expect states[0].cursor == states[1].cursor and states[0].warning == states[1].warning
  }
}

// Asking before the mark is lost

test "b and B say what would be lost" {
  expect screen_after("{remodel}b")
    .contains("Mark again, and lose the marked house and its 4 jobs? Type yes: no")
  expect screen_after("{remodel}B")
    .contains("Forget the mark, and lose the marked house and its 4 jobs? Type yes: no")
  expect screen_after("{marked}3k6lxb").contains("the marked house and its 1 job?")
}

test "with no jobs, b doesn't ask, but B does" {
  renamed = "{marked}1hnDen\r"
  (state, _) = run_keys("{renamed}b")
  expect state.mode is :browsing
  expect state.home.value == plan_after(renamed).with_mark(plan_after(renamed))
  expect screen_after("{renamed}B").contains("Forget the mark, and lose the marked house? Type")
  expect plan_after("{renamed}B\r") == plan_after(renamed)
}

test "a refusal comes before the question" {
  (state, screen) = run_keys(each("w5l\rbxb", "{house}B"))
  expect state.mode is :browsing and screen.contains("Refused")
}

test "yes goes ahead, in capitals or not, and one undo brings the jobs back" {
  yes = each("yes\r", "YES\r", "Yes\r")
  expect work_after("{remodel}b{yes}").jobs == ["No work"]
  expect plan_after("{remodel}B{yes}").mark is none
  expect plan_after("{remodel}{each("b", "B")}{yes}u") == plan_after(remodel)
}

test "any answer but yes closes the question, and changes nothing" {
  reply = each("\r", escape, "y\r", "no\r", "yes please\r", "eyes\r", "q\r", "yes{escape}")
  before = "{remodel}c9\ruv"
  expect run_keys("{before}{each("b", "B")}{reply}").0 == run_keys(before).0
}

test "a name that's typed after a refused n leaves the mark alone" {
  typed = "{remodel}n{each("bath", "Bath")}\r"
  expect plan_after(typed) == plan_after(remodel)
  expect run_keys(typed).0.past == run_keys(remodel).0.past
}

// Undo and redo are left out, since they don't ask, and so is the y of yes.
test "no keys lose the marked walls without a yes" (choices: Choices) {
  set_time_limit(120s)
  groups = "a|b|B|c|d|e|f|h|j|k|l|m|n|o|s|t|T|U|v|w|x|2|no|\r|\r|{escape}|\t|?"
  typed = each(marked, remodel) + chosen_keys(groups, choices).join("")
  mark = plan_after(typed).mark else panic("the mark was forgotten")
  expect jobs_between(plan_after(measured).layout.walls, mark.layout.walls).is_empty()
}
