// All that a teacher says about one use of an activity. It has no text on purpose, so that there's
// nowhere to write anything about the child.

pub const max_minutes = 240

pub type Minutes = Int where 1 <= it <= max_minutes, "Enter whole minutes, from 1 to 240."

// These two aren't Bools, so that a form starts with neither answer chosen.
pub table Ending | label: Str {
  finished       | "Finished"
  interrupted    | "Interrupted"
}

pub table Verdict | label: Str {
  worthwhile      | "Worthwhile"
  not_worthwhile  | "Not worthwhile"
}

pub data Session { minutes: Minutes, ending: Ending, verdict: Verdict }
