// Marking the house, forgetting the mark, and the view of the work.
part of app

// Where the plan is saved.
pub port Folder {
  check_room_for_work() fails MarkBlocked
}

// A change that loses the marked house, and so waits for a yes.
pub type MarkChange = replace | forget

// Marks the house, but asks first if that would lose any of the walls, doors or windows that are
// marked now.
pub fn App.request_mark(edit self) {
  // Until there's an answer, the same walls stay marked.
  claim if (old self).home.mark is some(before) {
    @home.mark is some(after) and every sliver: Sliver {
      stands(sliver, after.layout.walls) == stands(sliver, before.layout.walls)
    }
  }

  @home.check_markable()
  job_count = @job_count()
  if job_count == 0 { @mark() } else { @mode = :asking(:mark_change(:replace, job_count)) }
}

// This asks first even if there are no jobs.
pub fn App.request_forget(edit self) {
  if @home.mark is none { fail Refusal.no_mark }
  @mode = :asking(:mark_change(:forget, @job_count()))
}

fn App.job_count(self) -> Size {
  mark = @home.mark else return 0
  jobs_between(mark.layout.walls, @home.layout.walls).size
}

pub fn MarkChange.prompt(self, job_count: Size) -> Text {
  action = match self {
    :replace => "Mark again"
    :forget => "Forget the mark"
  }

  work = if job_count == 0 { "" } else { " and its {job_count.with_noun("job", "jobs")}" }
  "{action}, and lose the marked house{work}? Type yes:"
}

// Only a yes goes ahead, in capitals or not.
pub fn App.answer_mark_change(edit self, change: MarkChange, reply: Str) {
  if reply.lower_ascii() != "yes" { return }
  match change {
    :replace => @mark()
    :forget => @commit(@home.without_mark())
  }
}

fn App.mark(edit self) {
  marked = @home.with_mark(@home)
  @check_folder(marked)
  @commit(marked)
  @wants_plain_view = false
}

// A mark mustn't appear, even by undo or redo, while the user has files where its own would go.
fn App.check_folder(self, next: Plan) {
  if @home.mark is none and next.mark is not none { Folder.check_room_for_work() }
}

pub fn App.shows_work(self) -> Bool { @home.mark is not none and not @wants_plain_view }

pub fn App.switch_view(edit self) {
  if @home.mark is none { fail Refusal.no_mark }
  @wants_plain_view = not @wants_plain_view
}
