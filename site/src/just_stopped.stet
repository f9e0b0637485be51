// Puts a session that has just been stopped on To review. The list takes a moment to reach the
// disk, so until then the session is kept here too, and closing the tab at once loses nothing.
import storage
import ./timed_session { Timed }
import ./waiting

live latest = storage.slot<Timed?>("just-stopped", none)

pub fn add(timed: Timed) {
  list_latest()
  @latest.set(timed)
}

// Another tab may have listed it and cleared it since this one heard.
fn list_latest() {
  @latest.read_again()
  if @latest.value is some(timed) { waiting.add(timed) }
}

task move_to_list {
  run while @latest.value is not none and not waiting.is_loading
  restart on @latest.value

  list_latest()
}

task clear_once_listed {
  run while @latest.value?.id is some(id) and waiting.is_on_disk(id)

  @latest.change(it => if it?.id == id { it = none })
}
