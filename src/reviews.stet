// A teacher's reviews of their own sessions.
import calls { Edit, Seen }
import fields
import extra/data_table { Query, ServerPage }
import server/backend { Tx, User }
import server/private_rows { Private }
import ../share/session { Delivery, Session, TimerId }
import ./access
import ./state { State }

// A review as its author saw it when they chose to edit or delete it.
pub data Review { key id: Text, session: Session }

pub data OwnReview { review: Review, activity_id: Text, title: Text, written_at: Moment }

pub OwnReview is fields.Fields

// Gives the newest first.
export query mine(user: User, db: State, query: Query) -> ServerPage<OwnReview> {
  newest_first = access.own_reviews(db, user).reversed()
  query.page_of(newest_first.map(((id, saved)) => OwnReview {
    review: Review { id, session: saved.session },
    activity_id: saved.activity_id,
    title: access.activity(db, user, saved.activity_id).details.title,
    written_at: access.written_at(user, saved) else panic("the review is the user's own"),
  }))
}

// A device asks this only of a session that an earlier release stopped, since that release may have
// saved its review and never had the reply.
export query is_reviewed(user: User, db: State, timer_id: TimerId) -> Bool {
  access.has_reviewed(db, user, timer_id)
}

// The ordinary form's call. A retired activity can be reviewed too, since the session may have
// begun before it was retired. No screen sends `timer_id` now, but an earlier release's form did,
// and that page may still be open.
export mutation add(
  user: User,
  edit db: State,
  edit tx: Tx,
  activity_id: Text,
  session: Session,
  timer_id: TimerId? = none,
) -> Text {
  spec is_repeat = timer_id is some(timed) and was_saved(old db, user.id, timed)

  // Any teacher can review any activity on the list, and it's saved as they gave it. The exception
  // is a timed session that they've already reviewed.
  claim succeeds == (old db.activities.row(activity_id) is not none and not is_repeat)
  claim if succeeds {
    db.reviews.row(result) is some(saved)
      and saved.author_id == user.id
      and saved.activity_id == activity_id
      and saved.session == session
      and saved.timer_id == timer_id
      and db.reviews.differs_only_at(old db.reviews, result)
  }

  _ = access.activity(db, user, activity_id)
  if timer_id is some(timed) and access.has_reviewed(db, user, timed) {
    fail calls.invalid("You've already reviewed this session. It's under My reviews.")
  }

  insert(user, edit db, edit tx, activity_id, session, timer_id)
}

// A device sends an answered session by itself, from any of its tabs, until it hears a reply.
// site/src/sending.stet names these parameters too.
export mutation add_timed(
  user: User,
  edit db: State,
  edit tx: Tx,
  author_id: Text,
  activity_id: Text,
  session: Session,
  timer_id: TimerId,
) -> Delivery {
  spec is_repeat = was_saved(old db, user.id, timer_id)
  spec is_listed = (old db).activities.row(activity_id) is not none

  // Only a colleague's answer is refused, and a repeat never is.
  claim succeeds == (author_id == user.id)

  // The device is told to forget a session only if it has been saved, and to give up on one only if
  // its activity has gone. Retiring that makes no difference.
  claim if succeeds { (result is :saved) == was_saved(db, user.id, timer_id) }
  claim if succeeds {
    (result is :activity_deleted) == (not is_repeat and not is_listed)
  }

  // The first answer is saved as it was given, and any other changes nothing.
  claim if succeeds and is_listed and not is_repeat {
    any id: Text {
      db.reviews.row(id) is some(saved)
        and saved.author_id == author_id
        and saved.activity_id == activity_id
        and saved.session == session
        and saved.timer_id == timer_id
        and db.reviews.differs_only_at(old db.reviews, id)
    }
  }

  claim if fails or is_repeat or not is_listed { identical(db, old db) }

  access.check_is_author(user, author_id)
  if access.has_reviewed(db, user, timer_id) { return :saved }
  if not access.has_activity(db, user, activity_id) { return :activity_deleted }
  _ = insert(user, edit db, edit tx, activity_id, session, timer_id)
  :saved
}

// Returns the new review's id.
fn insert(
  user: User,
  edit db: State,
  edit tx: Tx,
  activity_id: Str,
  session: Session,
  timer_id: TimerId?,
) -> Text {
  id = tx.new_id()
  written_at = Private<Moment>(user.id, tx.now)
  db.reviews.insert(id, state.Review {
    author_id: user.id,
    activity_id,
    session,
    written_at,
    timer_id,
  })

  id
}

export mutation update(user: User, edit db: State, id: Text, change: Edit<Session>) -> Session {
  // Its author's edit is accepted unless they saw an older version, and it's all that changes.
  claim succeeds
    == ((old db).reviews.row(id) is some(earlier)
      and earlier.author_id == user.id
      and change.over(earlier.session) returns _)
  claim if succeeds {
    (old db).reviews.row(id) is some(earlier)
      and change.over(earlier.session) returns given
      and db.reviews.row(id) == state.Review { ..earlier, session: given }
      and db.reviews.differs_only_at(old db.reviews, id)
  }

  var saved = access.review_to_change(db, user, id)
  saved.session = change.over(saved.session)
  db.reviews.put(id, saved)
  saved.session
}

export mutation delete(user: User, edit db: State, seen: Seen<Review>) {
  // That review goes, and no other.
  claim if succeeds {
    db.reviews.row(seen.value.id) is none
      and db.reviews.differs_only_at(old db.reviews, seen.value.id)
  }

  id = seen.value.id
  if not db.reviews.has(id) { return }
  saved = access.review_to_change(db, user, id)
  seen.check_unchanged(Review { id, session: saved.session })
  db.reviews.remove(id)
  if saved.timer_id is some(timed) { db.deleted_timers.put((user.id, timed), ()) }
}

// ## What the claims mean

// This looks at every saved review, and uses no index.
spec fn was_saved(db: State, author_id: Str, timer_id: Int) -> Bool {
  db.reviews.entries().any(it => it.1.author_id == author_id and it.1.timer_id == timer_id)
    or db.deleted_timers.row((author_id, timer_id)) is not none
}
