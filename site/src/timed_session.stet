// A timed session, as a device keeps it.
import json { Json }
import ../../share/session { Ending, Minutes, Session, TimerId }

// It says whose it is, since a colleague may have signed in here by the time that it's sent.
pub data Answer { author_id: Text, session: Session }

// `minutes` is none while the teacher has still to give them. `is_carried_over` says that an
// earlier release stopped it, and then `stopped_at` is worked out from its minutes, if it had any.
pub data Timed {
  key id: TimerId,
  activity_id: Text,
  title: Text,
  started_at: Moment,
  stopped_at: Moment?,
  minutes: Minutes?,
  ending: Ending,
  is_carried_over: Bool,
  answer: Answer? = none,
}

pub Timed is Json
