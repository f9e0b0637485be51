// Whose turn it is on this device. A teacher's turn lasts until Stet erases their records, and the
// turn with them, or until a colleague's begins.
import json { Json }
import storage

pub data Turn { teacher_id: Text, number: Int, began_at: Moment }

Turn is Json

live own_turn = storage.records<Turn>("turn", shows_notice: false)
pub live current = @own_turn.all.get("current")

// Each teacher's latest. A crash can take these back, which only hides that a colleague was here.
data Numbers { by_teacher: Map<Text, Int> = Map() }

Numbers is Json

live numbers = storage.slot("turns", Numbers {}, area: :device, shows_notice: false)

pub fn has_colleague_followed(it: Turn) -> Bool {
  @numbers.read_again()
  @numbers.value.by_teacher.any((id, number) => id != it.teacher_id and number >= it.number)
}

pub fn is_over() -> Bool {
  await until not @own_turn.is_loading
  @current is some(last) and has_colleague_followed(last)
}

// Call this just once, as the page learns who is signed in. Later on that may be out of date.
pub fn begin(teacher_id: Str) {
  if await is_over() or @current is none {
    @numbers.read_again()
    number = (@numbers.value.by_teacher.values().max() else 0) + 1
    @numbers.change(it => it.by_teacher[teacher_id] = number)
    @own_turn.set("current", Turn { teacher_id, number, began_at: Clock.now() })
  }
}
