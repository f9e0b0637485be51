// The list of activities, which lead teachers keep.
import calls { Edit, Seen }
import fields
import server/backend { Staff, Tx, User }
import ../share/activity { Ages, Details, Subject }
import ../share/tally { Record }
import ./access
import ./spelling
import ./state { State }

// An activity as its own screen shows it.
pub data Activity { key id: Text, details: Details, is_retired: Bool }

fn shown(id: Str, saved: state.Activity) -> Activity {
  Activity { id, details: saved.details, is_retired: saved.is_retired }
}

// An activity as a row of the list.
pub data Listed {
  key id: Text,
  title: Text,
  subject: Subject,
  ages: Ages,
  is_retired: Bool,
  record: Record,
}

pub Listed is fields.Fields

export query list(user: User, db: State) -> List<Listed> {
  access.activities(db, user).map(((id, saved)) => {
    Details { title, subject, ages, .. } = saved.details
    record = Record.of(access.reviews_of(db, user, id).sessions())
    Listed { id, title, subject, ages, is_retired: saved.is_retired, record }
  })
}

// Every screen has these, so that a timer can show any activity's steps with no network.
export query all(user: User, db: State) -> List<Activity> {
  access.activities(db, user).map(((id, saved)) => shown(id, saved))
}

export query one(user: User, db: State, id: Text) -> Activity {
  shown(id, access.activity(db, user, id))
}

export mutation add(_: Staff, edit db: State, edit tx: Tx, details: Details) -> Text {
  id = tx.new_id()
  check_title(db, details.title, id)
  db.activities.insert(id, state.Activity { details })
  id
}

export mutation update(lead: Staff, edit db: State, id: Text, change: Edit<Details>) -> Details {
  var saved = access.activity_to_change(db, lead, id)
  saved.details = change.over(saved.details)
  check_title(db, saved.details.title, id)
  db.activities.put(id, saved)
  saved.details
}

export mutation set_retired(lead: Staff, edit db: State, seen: Seen<Activity>, is_retired: Bool) {
  id = seen.value.id
  var saved = access.activity_to_change(db, lead, id)
  seen.check_unchanged(shown(id, saved))
  saved.is_retired = is_retired
  db.activities.put(id, saved)
}

export mutation delete(lead: Staff, edit db: State, seen: Seen<Activity>) {
  id = seen.value.id
  seen.check_unchanged(shown(id, access.activity_to_change(db, lead, id)))
  if db.reviews.count_by(it => it.activity, id) > 0 {
    fail calls.invalid("This activity has reviews, so it can't be deleted. Retire it instead.")
  }

  db.activities.remove(id)
}

// `State.rules` would refuse a second use too, but not in words that a teacher would understand.
fn check_title(db: State, title: Str, own_id: Str) {
  spelling.check_is_readable(title, "title")
  key = spelling.key(title)
  is_own = db.activities.get(own_id) is some(own) and spelling.key(own.details.title) == key
  if db.activities.count_by(it => it.title, key) > Int(is_own) {
    fail calls.invalid("There's already an activity with that title.", field: "title")
  }
}
