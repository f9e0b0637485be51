// A timed session as a device keeps it, while it runs and once it has been stopped.
import json { Json }
import ../../share/session { Ending, Minutes, Session, TimerId, minutes_for }

// The id is drawn at the start, so that it's one session even if two tabs stop it. A tab from an
// earlier release can't stop a timer that has a field which it doesn't know.
pub data Running { activity_id: Text, title: Text, started_at: Moment, id: TimerId }

pub Running is Json

pub fn Running.stop(self, ending: Ending, now: Moment) -> Timed {
  Timed {
    id: @id,
    activity_id: @activity_id,
    title: @title,
    started_at: @started_at,
    stopped_at: now,
    minutes: minutes_for((now - @started_at).ms()),
    ending,
    is_carried_over: false,
  }
}

// `minutes` is none while the teacher has still to give them, as after a timer that ran too long.
// Only earlier_timer.stet makes one that's carried over, or that has no `stopped_at`.
pub data Timed {
  key id: TimerId,
  activity_id: Text,
  title: Text,
  started_at: Moment,
  stopped_at: Moment?,
  minutes: Minutes?,
  ending: Ending,
  is_carried_over: Bool,
  answer: Answer? = none,
}

pub Timed is Json

// It says whose it is, since a colleague may have signed in here by the time that it's sent.
pub data Answer { author_id: Text, session: Session }
