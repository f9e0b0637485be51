// Sends each answer on To review to the server, until it hears a reply.
import page
import tab
import ../../share/session { Delivery, Session, TimerId }
import ./orphans
import ./waiting

// This is `reviews.add_timed`. If it were called through `Server`, a lost reply or a closed tab
// would have the page warn that a change wasn't saved, though the answer is safe on the device.
pub port Reviews at "/_calls/reviews" {
  add_timed(
    header idempotency_key: Str,
    author_id: Str,
    activity_id: Str,
    session: Session,
    timer_id: TimerId,
  ) within 20s -> Delivery at "POST /add_timed"
}

live oldest_unsent =
  waiting.sessions.first_where(it => it.answer is not none and not orphans.has(it.id))

// Any tab may send an answer, any number of times, since the server saves only the first.
task send_oldest {
  run while @oldest_unsent is some(timed)
    and timed.answer is some(given)
    and not Server.session_ended
  restart on tab.online

  loop {
    key = page.uuid()  // Each try is a new call. It's the timer's id that makes it a repeat.
    delivery = await Reviews.add_timed(
      key, given.author_id, timed.activity_id, given.session, timed.id,
    ) catch _ {
      await sleep(5s)
      continue
    }

    match delivery {
      :saved => waiting.forget(timed.id)
      :activity_deleted => orphans.add(timed.id)
    }

    return
  }
}
