// Suggests activities for the time that a teacher has.
part finder_claims

import server/backend { User }
import ../share/activity { Ages, Details, Subject }
import ../share/session { Minutes, Session }
import ../share/tally { Record, expected_record }
import ./access
import ./ranking { Entry, History }
import ./state { State }

// `record` is of the sessions that were short enough, and `own_worthwhile` is how many of its
// worthwhile ones were the user's. `shortest_session` is of all the activity's sessions.
pub data Suggestion {
  key id: Text,
  title: Text,
  subject: Subject,
  ages: Ages,
  materials: Text,
  record: Record,
  own_worthwhile: Size,
  shortest_session: Minutes?,
}

pub data Suggestions {
  available: Minutes,
  went_well: List<Suggestion>,
  went_badly: List<Suggestion>,
  untried: List<Suggestion>,
}

export query suggest(user: User, db: State, available: Minutes) -> Suggestions {
  claim succeeds and result.available == available

  // Every activity that isn't retired is listed exactly once, and nothing else is.
  claim succeeds and every id: Text {
    everything(result).count(it => it.id == id) == Int(is_offered(db, id))
  }

  // Each comes with its own description, and the figures of its own saved reviews.
  claim succeeds and everything(result).all(it => is_true_to_store(it, db, available))

  // Its count is of the user's own reviews, and of nobody else's.
  claim succeeds
    and everything(result)
      .all(it => it.own_worthwhile == times_worked_for(user, db, it.id, available))

  // The figures decide its group and its place in the group, and the count only settles a tie.
  claim succeeds and is_grouped(result)
  claim succeeds and is_best_first(result.went_well) and is_best_first(result.went_badly)
  claim succeeds and are_ties_settled(result.went_well) and are_ties_settled(result.went_badly)

  (histories, listings) = fetch(user, db)
  ranked = ranking.rank(histories, available)

  // Ranking only reorders the entries, so each still has the figures of its own activity.
  spec entries = ranked.went_well + ranked.went_badly + ranked.untried
  spec unranked = histories.map(it => ranking.expected_entry(it, available))
  prove entries.all(it => is_listed(listings, db, it.id))
  prove unranked.all(it => has_true_figures(it, user, db, available))
  proof permutation_all(entries, unranked, it => has_true_figures(it, user, db, available))

  Suggestions {
    available,
    went_well: describe(ranked.went_well, listings),
    went_badly: describe(ranked.went_badly, listings),
    untried: describe(ranked.untried, listings),
  }
}

// What's shown of an activity whatever the time available.
data Listing { details: Details, shortest_session: Minutes? }

// Returns the history of each activity that isn't retired, and their listings by id.
fn fetch(user: User, db: State) -> (List<History>, Map<Text, Listing>) {
  claim every id: Text { result.0.count(it => it.id == id) == Int(is_offered(db, id)) }
  claim result.0.map(it => it.id)
    == access.activities(db, user).filter(it => not it.1.is_retired).map(it => it.0)
  claim every it in result.0 {
    is_true_history(it, user, db) and is_listed(result.1, db, it.id)
  }

  var histories = List<History>(), listings = Map<Text, Listing>()
  all = access.activities(db, user)
  for done, (id, activity) in all {
    invariant every other: Text {
      histories.count(it => it.id == other)
        == all[..done].count(it => it.0 == other and not it.1.is_retired)
    }

    invariant histories.map(it => it.id)
      == all[..done].filter(it => not it.1.is_retired).map(it => it.0)
    invariant every it in histories {
      is_true_history(it, user, db) and is_listed(listings, db, it.id)
    }

    if activity.is_retired { continue }
    reviews = access.reviews_of(db, user, id)
    sessions = reviews.sessions()
    shortest_session = sessions.map(it => it.minutes).min()
    listings[id] = Listing { details: activity.details, shortest_session }
    histories.push(History { id, sessions, own_sessions: reviews.own_sessions(user) })
  }

  prove every id: Text {
    all.count(it => it.0 == id and not it.1.is_retired) == Int(is_offered(db, id))
  } by {
    is_counted_once(db, all, id)
  }

  (histories, listings)
}

// The figures are the ones that they were ranked by.
fn describe(entries: [Entry], listings: Map<Text, Listing>) -> List<Suggestion> {
  proved require entries.all(it => listings.has(it.id))
  claim result.size == entries.size
  claim every i, it in result { is_description(it, entries[i], listings) }
  claim every id: Text {
    result.count(it => it.id == id) == entries.count(it => it.id == id)
  }

  entries.map(entry => {
    listing = listings.get(entry.id) else panic("every history has a listing")
    Details { title, subject, ages, materials, .. } = listing.details
    Suggestion {
      id: entry.id,
      title,
      subject,
      ages,
      materials,
      record: entry.record,
      own_worthwhile: entry.own_worthwhile,
      shortest_session: listing.shortest_session,
    }
  })
}
