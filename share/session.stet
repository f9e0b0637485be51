// All that a teacher says about one use of an activity. It has no text on purpose, so that there's
// nowhere to write anything about the child.

pub const max_minutes = 240

pub type Minutes = Int where 1 <= it <= max_minutes, "Enter whole minutes, from 1 to 240."

pub fn read_minutes(text: Str) -> Minutes? { Minutes.of(try text.trim().to_int()) }

// These two aren't Bools, so that a form starts with neither answer chosen.
pub table Ending | label: Str {
  finished       | "Finished"
  interrupted    | "Interrupted"
}

pub table Verdict | label: Str {
  worthwhile      | "Worthwhile"
  not_worthwhile  | "Not worthwhile"
}

pub data Session { minutes: Minutes, ending: Ending, verdict: Verdict }

pub const timer_id_count = 1 << 50

// A device draws one at random for each session that it times, so that none is reviewed twice.
pub type TimerId = Int where 0 <= it < timer_id_count

// What became of a timed session's answer. It's `saved` even if an earlier one was saved instead.
pub type Delivery = saved | activity_deleted

// Returns the minutes for a timed session, or none if it can't have been one.
pub fn minutes_for(elapsed_ms: Int) -> Minutes? {
  claim (result is not none) == (0 < elapsed_ms <= 240 * 60_000)

  // It's rounded up, or a session of five and a half minutes would count for someone who has five.
  claim if result is some(minutes) { (minutes - 1) * 60_000 < elapsed_ms <= minutes * 60_000 }

  Minutes.of(elapsed_ms.ceil_div(60_000))
}
