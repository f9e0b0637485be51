// A teacher's reviews of their own sessions.
import calls { Edit, Seen }
import server/backend { Tx, User }
import server/private_rows { Private }
import ../share/session { Session }
import ./access
import ./state { State }

// A review as its author saw it when they chose to edit or delete it.
pub data Review { key id: Text, session: Session }

export mutation add(
  user: User,
  edit db: State,
  edit tx: Tx,
  activity_id: Text,
  session: Session,
) -> Text {
  _ = access.activity(db, user, activity_id)
  id = tx.new_id()
  written_at = Private<Moment>(user.id, tx.now)
  db.reviews.insert(id, state.Review { author_id: user.id, activity_id, session, written_at })
  id
}

export mutation update(user: User, edit db: State, id: Text, change: Edit<Session>) -> Session {
  var saved = access.review_to_change(db, user, id)
  saved.session = change.over(saved.session)
  db.reviews.put(id, saved)
  saved.session
}

export mutation delete(user: User, edit db: State, seen: Seen<Review>) {
  id = seen.value.id
  if not db.reviews.has(id) { return }
  saved = access.review_to_change(db, user, id)
  seen.check_unchanged(Review { id, session: saved.session })
  db.reviews.remove(id)
}
