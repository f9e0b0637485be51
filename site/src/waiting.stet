// The timed sessions that wait on this device to be answered and saved. Stet keeps each account's
// records apart, and erases them at a sign-out or when a colleague signs in.
import storage
import ../../share/session { Ending, Minutes, Session, TimerId, Verdict }
import ./orphans
import ./timed_session { Answer, Timed }
import ./turn

// An answer has a key of its own, so that a tab which hasn't heard of it yet can't undo it by
// correcting or discarding the session.
live records = storage.records<Timed>("to-review")

fn unanswered_key(id: TimerId) -> Text { "{id}" }
fn answered_key(id: TimerId) -> Text { "{id}-answered" }

pub var is_loading = true

// Stet erases an account's records when a colleague signs in, but not in a scene's browser, so this
// makes sure. It goes by what the colleague's page wrote, and never by what a crash may have taken.
task load {
  await until not @records.is_loading
  if await turn.is_over() {
    for key in @records.all.keys() { @records.remove(key) }
    await until @records.is_saved
  }

  @is_loading = false
}

pub live by_key = @records.all

// Returns once they're on disk.
pub fn put_back(lost: Map<Text, Timed>) {
  await until not @is_loading
  for key, timed in lost {
    if not @records.all.has(key) { @records.set(key, timed) }
  }

  await until @records.is_saved
}

// Oldest first.
pub live sessions = @records.all.values()
  .filter(it => not @is_loading and not is_superseded(it))
  .sorted_by(it => (it.started_at, it.id))

fn is_superseded(timed: Timed) -> Bool {
  timed.answer is none and @records.all.has(answered_key(timed.id))
}

pub fn is_on_disk(id: TimerId) -> Bool { @records.is_saved and has(id) }

fn has(id: TimerId) -> Bool { @sessions.any(it => it.id == id) }

// Another tab may have added it already.
pub fn add(timed: Timed) {
  if not has(timed.id) { @records.set(unanswered_key(timed.id), timed) }
}

fn unanswered(id: TimerId) -> Timed? {
  @sessions.first_where(it => it.id == id and it.answer is none)
}

pub fn set_minutes(id: TimerId, minutes: Minutes?) {
  @records.set(unanswered_key(id), Timed { ..(unanswered(id) else return), minutes })
}

pub fn set_ending(id: TimerId, ending: Ending) {
  @records.set(unanswered_key(id), Timed { ..(unanswered(id) else return), ending })
}

pub fn remove_unanswered(id: TimerId) { @records.remove(unanswered_key(id)) }

// This leaves an answer that another tab has just given, unless it can never be saved.
pub fn discard(id: TimerId) {
  if orphans.has(id) { forget(id) } else { remove_unanswered(id) }
}

pub fn answer(id: TimerId, author_id: Str, verdict: Verdict) {
  timed = unanswered(id) else return
  session = Session { minutes: timed.minutes else return, ending: timed.ending, verdict }
  @records.set(answered_key(id), Timed { ..timed, answer: Answer { author_id, session } })
  remove_unanswered(id)
}

pub fn forget(id: TimerId) {
  @records.remove(answered_key(id))
  remove_unanswered(id)
}
