// A spare copy of the To review list, for the first minutes after a sign-in.
//
// A browser writes its cookies to disk late. If it's killed before then, it can come back with the
// cookie of the last sign-out. Stet then signs out again, which erases every account's records, but
// not the area `:unsent`.
import json { Json }
import storage
import ./waiting { Timed }

// Chromium takes 30 seconds to write a cookie. A copy is kept for no longer than this, since a
// colleague's sign-in can't reach it.
const time_at_risk = 10m

// ## Turns

// A teacher's turn on this device lasts until Stet erases their records, and this with them.
data Turn { teacher_id: Text, number: Int, began_at: Moment }

Turn is Json

live own_turn = storage.records<Turn>("turn", shows_notice: false)
live turn = @own_turn.all.get("current")

// Each teacher's latest. A crash can take these back, which only hides that a colleague was here.
data Numbers { by_teacher: Map<Text, Int> = Map() }

Numbers is Json

live numbers = storage.slot("turns", Numbers {}, area: :device, shows_notice: false)

fn has_colleague_followed(it: Turn) -> Bool {
  @numbers.read_again()
  @numbers.value.by_teacher.any((id, number) => id != it.teacher_id and number >= it.number)
}

pub fn is_turn_over() -> Bool {
  await until not @own_turn.is_loading
  @turn is some(current) and has_colleague_followed(current)
}

// Call this just once, as the page learns who is signed in. Later on that may be out of date.
pub fn begin_turn(teacher_id: Str) {
  await until not waiting.is_loading
  if await is_turn_over() or @turn is none {
    @numbers.read_again()
    number = (@numbers.value.by_teacher.values().max() else 0) + 1
    @numbers.change(it => it.by_teacher[teacher_id] = number)
    @own_turn.set("current", Turn { teacher_id, number, began_at: Clock.now() })
  }

  recover()
}

// ## Copies

data SpareList { turn: Turn, records: Map<Text, Timed> }

SpareList is Json

const prefix = "spare/"

// Each turn has a key of its own, so an empty list never replaces a copy that hasn't been read yet.
fn key_of(it: Turn) -> Text { "{prefix}{it.began_at.ms()}" }

fn keys() -> List<Text> { Storage.keys(:unsent).filter(it => it.starts_with(prefix)) }

task keep_copy {
  run while not waiting.is_loading and @turn is some(current)
  restart on waiting.by_key

  time_left = current.began_at + time_at_risk - Clock.now()
  if time_left > 0s and not waiting.by_key.is_empty() {
    text = json.encode(SpareList { turn: current, records: waiting.by_key })
    _ = Storage.set(:unsent, key_of(current), text)
    await sleep(time_left)
  }

  _ = Storage.set(:unsent, key_of(current), none)
}

// What a crash took from `:unsent` comes back a moment after the page opens.
live late_copies = storage.watch(prefix, on.outside_change: recover())

// An earlier turn's copy is left only if something other than its teacher's sign-out ended it.
action recover() {
  queue if running

  current = copy (@turn else return)
  for key in keys().filter(it => it != key_of(current)) {
    found = Storage.get(:unsent, key) else continue
    if json.try_decode<SpareList>(found) is some(left) and not has_colleague_followed(left.turn) {
      await waiting.put_back(left.records)
    }

    _ = Storage.set(:unsent, key, none)
  }
}

pub fn erase() {
  for key in keys() { _ = Storage.set(:unsent, key, none) }
}
