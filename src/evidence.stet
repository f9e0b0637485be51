// What colleagues' reviews say of one activity.
import fields
import extra/data_table { Query, ServerPage }
import server/backend { User }
import ../share/session { Minutes, Session, max_minutes }
import ../share/tally { Record, Tally, expected_record, short_enough }
import ./access
import ./account
import ./state { State }

// The sessions that took from `shortest` to `longest` minutes.
pub data Band { key shortest: Int, longest: Int, tally: Tally }

// `within` is of the sessions that were short enough, if a time was given. The rest is of them all.
pub data Summary { record: Record, bands: List<Band>, within: Tally? }

const band_limits = [(1, 5), (6, 10), (11, 15), (16, 20), (21, 30), (31, max_minutes)]

// Each session is in exactly one band.
expect every minutes in 1..=max_minutes { band_limits.count(it => it.0 <= minutes <= it.1) == 1 }

export query summary(user: User, db: State, activity_id: Text, available: Minutes?) -> Summary {
  spec saved = access.saved_sessions(db, activity_id)

  // This screen says how it went in the time available too, so it has to agree with the ranking.
  claim succeeds and match (available, result.within) {
    (some(minutes), some(tally)) => is_tally_of(tally, saved.filter(it => it.minutes <= minutes))
    (none, none) => true
    else => false
  }

  claim succeeds
    and result.bands.all(
      band => is_tally_of(
        band.tally,
        saved.filter(it => band.shortest <= it.minutes <= band.longest),
      )
    )

  // So the chart leaves no session out, and shows none twice.
  claim succeeds and every minutes in 1..=240 {
    result.bands.count(band => band.shortest <= minutes <= band.longest) == 1
  }

  claim succeeds and result.record == expected_record(saved)

  sessions = access.reviews_of(db, user, activity_id).sessions()
  Summary {
    record: Record.of(sessions),
    bands: band_limits.map(((shortest, longest)) => {
      tally = Tally.of(sessions.filter(it => shortest <= it.minutes <= longest))
      Band { shortest, longest, tally }
    }),
    within: available.map(minutes => Tally.of(short_enough(sessions, minutes))),
  }
}

spec fn is_tally_of(tally: Tally, sessions: [Session]) -> Bool {
  tally.total == sessions.size
    and tally.worthwhile == sessions.count(it => it.verdict == :worthwhile)
}

// It has a position in place of the review's id, which would show when it was written.
pub data SharedReview { position: Int, author: Text, session: Session }

pub SharedReview is fields.Fields

// Gives the shortest first. Ties go by all that's shown, so that the order says nothing of time.
export query reviews(
  user: User,
  db: State,
  activity_id: Text,
  query: Query,
) -> ServerPage<SharedReview> {
  query.page_of(shared_reviews(user, db, activity_id))
}

fn shared_reviews(user: User, db: State, activity_id: Str) -> List<SharedReview> {
  // Each review is there once, under its own author's name.
  claim is_permutation(
    result.map(it => (it.author, it.session)),
    access.saved_reviews(db, activity_id)
      .map(it => (db.names.row(it.1.author_id) else "", it.1.session)),
  )

  authored = access.reviews_of(db, user, activity_id).authored()
  var named = List<(Text, Session)>()
  for done, review in authored {
    invariant named == authored[..done].map(it => (db.names.row(it.author_id) else "", it.session))

    named.push((account.name_of(db, review.author_id), review.session))
  }

  named.sort_by(((name, it)) => (it.minutes, Int(it.verdict), Int(it.ending), name[..]))

  var rows = List<SharedReview>()
  for position, (author, session) in named { rows.push(SharedReview { position, author, session }) }
  rows
}
