// The waiting sessions whose activities the server has said are deleted. Each tab finds out for
// itself, by sending an answer or by asking.
import ../../share/session { TimerId }
import ../../src/activities { Activity }
import ./timed_session { Timed }

var ids = Set<TimerId>()

pub fn has(id: TimerId) -> Bool { @ids.has(id) }
pub fn add(id: TimerId) { @ids.add(id) }

// This draws nothing. It asks only about an activity that isn't among these, or the server could
// tell when each session stopped.
pub view FindOrphans(sessions: [Timed], activities: [Activity]) {
  live known_ids = Set.of(activities.map(it => it.id))

  for timed in sessions if timed.answer is none {
    if not @known_ids.has(timed.activity_id) and not has(timed.id) {
      <MarkIfDeleted id={timed.id} activity_id={timed.activity_id}/>
    }
  }
}

// An activity that this tab doesn't know may only be new, so it takes the server's word.
view MarkIfDeleted(id: TimerId, activity_id: Str) {
  live activity = Server.activities.one(activity_id)

  task mark {
    run while @activity.failure?.kind == :not_found

    add(id)
  }
}
