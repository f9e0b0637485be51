// Takes over a timer that an earlier release left on this device.
import json { Json }
import storage
import ../../share/session { Ending, Minutes, TimerId, timer_id_count }
import ../../src/reviews
import ./just_stopped
import ./timed_session { Timed }
import ./waiting

// Those releases kept a session in the timer after it was stopped. The ones from before there was a
// list kept no `at`, and drew an id only at the stop, if at all.
data Timer {
  activity_id: Text,
  title: Text,
  started_at: Moment,
  stopped: Stopped? = none,
  id: TimerId? = none,
}

data Stopped { minutes: Minutes?, ending: Ending, id: TimerId? = none, at: Moment? = none }

Timer is Json

// This is timer.stet's slot, as they read it.
live timer = storage.slot<Timer?>("timer", none)

// Leaves the slot empty, or with a running timer that has an id, as this release would have.
pub fn take_over() {
  @timer.read_again()
  left = copy (@timer.value else return)
  if left.stopped is some(stopped) {
    just_stopped.add(as_timed(left, stopped))
    @timer.set(none)
  } else if left.id is none {
    @timer.set(Timer { ..left, id: Random.below(timer_id_count) })
  }
}

// A tab that one of them opened may still be in use.
task watch {
  restart on @timer.value

  take_over()
}

fn as_timed(left: Timer, stopped: Stopped) -> Timed {
  Timed {
    id: stopped.id else Random.below(timer_id_count),
    activity_id: left.activity_id,
    title: left.title,
    started_at: left.started_at,
    stopped_at: stopped.at else stopped.minutes.map(it => left.started_at + 1m * it),
    minutes: stopped.minutes,
    ending: stopped.ending,
    is_carried_over: stopped.at is none,
  }
}

// ## Sessions from before there was a list

// That release may have saved a session's review, and never had the reply. This draws nothing. It
// asks about no other session, or the server could tell when each stopped.
pub view CheckCarriedOver() {
  for timed in waiting.sessions if timed.is_carried_over and timed.answer is none {
    <RemoveIfReviewed id={timed.id}/>
  }
}

view RemoveIfReviewed(id: TimerId) {
  live is_reviewed = Server.reviews.is_reviewed(id)

  task check {
    run while @is_reviewed == true

    waiting.remove_unanswered(id)
  }
}
