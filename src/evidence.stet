// What colleagues' reviews say of one activity.
import fields
import extra/data_table { Query, ServerPage }
import server/backend { User }
import ../share/session { Minutes, Session, max_minutes }
import ../share/tally { Record, Tally, short_enough }
import ./access
import ./account
import ./state { State }

// The sessions that took from `shortest` to `longest` minutes.
pub data Band { key shortest: Int, longest: Int, tally: Tally }

// `within` is of the sessions that were short enough, if a time was given. The rest is of them all.
pub data Summary { record: Record, bands: List<Band>, within: Tally? }

const band_limits = [(1, 5), (6, 10), (11, 15), (16, 20), (21, 30), (31, max_minutes)]

// Each session is in exactly one band.
expect every minutes in 1..=max_minutes { band_limits.count(it => it.0 <= minutes <= it.1) == 1 }

export query summary(user: User, db: State, activity_id: Text, available: Minutes?) -> Summary {
  sessions = access.sessions(db, user, activity_id)
  Summary {
    record: Record.of(sessions),
    bands: band_limits.map(((shortest, longest)) => {
      tally = Tally.of(sessions.filter(it => shortest <= it.minutes <= longest))
      Band { shortest, longest, tally }
    }),
    within: available.map(minutes => Tally.of(short_enough(sessions, minutes))),
  }
}

// It has a position in place of the review's id, which would show when it was written.
pub data SharedReview { position: Int, author: Text, session: Session }

pub SharedReview is fields.Fields

// Gives the shortest first. Ties go by all that's shown, so that the order says nothing of time.
export query reviews(
  user: User,
  db: State,
  activity_id: Text,
  query: Query,
) -> ServerPage<SharedReview> {
  named = access.authored_sessions(db, user, activity_id)
    .map(((author_id, session)) => (account.name_of(db, author_id), session))
    .sorted_by(((name, it)) => (it.minutes, Int(it.verdict), Int(it.ending), name[..]))

  var rows = List<SharedReview>()
  for position, (author, session) in named { rows.push(SharedReview { position, author, session }) }
  query.page_of(rows)
}
