// A spare copy of the To review list, for the first minutes after a sign-in.
//
// A browser writes its cookies to disk late. If it's killed before then, it can come back with the
// cookie of the last sign-out. Stet then signs out again, which erases every account's records, but
// not the area `:unsent`.
import json { Json }
import storage
import ./timed_session { Timed }
import ./turn { Turn }
import ./waiting

// Chromium takes 30 seconds to write a cookie. A copy is kept for no longer than this, since a
// colleague's sign-in can't reach it.
const time_at_risk = 10m

data SpareList { turn: Turn, records: Map<Text, Timed> }

SpareList is Json

const prefix = "spare/"

// Each turn has a key of its own, so an empty list never replaces a copy that hasn't been read yet.
fn key_of(it: Turn) -> Text { "{prefix}{it.began_at.ms()}" }

fn keys() -> List<Text> { Storage.keys(:unsent).filter(it => it.starts_with(prefix)) }

task keep_copy {
  run while not waiting.is_loading and turn.current is some(current)
  restart on waiting.by_key

  time_left = current.began_at + time_at_risk - Clock.now()
  if time_left > 0s and not waiting.by_key.is_empty() {
    text = json.encode(SpareList { turn: current, records: waiting.by_key })
    _ = Storage.set(:unsent, key_of(current), text)
    await sleep(time_left)
  }

  _ = Storage.set(:unsent, key_of(current), none)
}

// What a crash took from `:unsent` comes back a moment after the page opens.
live late_copies = storage.watch(prefix, on.outside_change: recover())

// An earlier turn's copy is left only if something other than its teacher's sign-out ended it.
pub action recover() {
  queue if running

  current = copy (turn.current else return)
  for key in keys().filter(it => it != key_of(current)) {
    found = Storage.get(:unsent, key) else continue
    if json.try_decode<SpareList>(found) is some(left)
        and not turn.has_colleague_followed(left.turn) {
      await waiting.put_back(left.records)
    }

    _ = Storage.set(:unsent, key, none)
  }
}

pub fn erase() {
  for key in keys() { _ = Storage.set(:unsent, key, none) }
}
