// How a folder's files can keep a plan from being started or saved. Each has its words here, for
// both the screen and the log.
import system

// There's no plan.json, but there's a file that saving one would replace.
pub data NewPlanBlocked { file_name: Text }

pub NewPlanBlocked is Shown {
  fn text(self) -> LogLine { "a new plan would overwrite the folder's {@file_name}" }
}

// The user has files of their own where a mark's work files would go.
pub data MarkBlocked { file_names: List<Text> }

pub MarkBlocked is Shown {
  fn text(self) -> LogLine {
    "a mark would overwrite the folder's {system.unquoted_line(@file_names.join(" and "))}"
  }
}

// plan.json isn't what this editor last read or wrote.
pub data PlanReplaced {}

pub PlanReplaced is Shown {
  fn text(self) -> LogLine { "plan.json was changed or replaced outside this editor" }
}
