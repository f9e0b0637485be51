// Suggests activities for the time that a teacher has.
import server/backend { User }
import ../share/activity { Ages, Details, Subject }
import ../share/session { Minutes }
import ../share/tally { Record }
import ./access
import ./ranking { Entry, History }
import ./state { State }

// `record` is of the sessions that were short enough, and `shortest_session` is of them all.
pub data Suggestion {
  key id: Text,
  title: Text,
  subject: Subject,
  ages: Ages,
  materials: Text,
  record: Record,
  shortest_session: Minutes?,
}

pub data Suggestions {
  available: Minutes,
  went_well: List<Suggestion>,
  went_badly: List<Suggestion>,
  untried: List<Suggestion>,
}

export query suggest(user: User, db: State, available: Minutes) -> Suggestions {
  offered = access.activities(db, user).filter(it => not it.1.is_retired)
  histories = offered.map(it => History { id: it.0, sessions: access.sessions(db, user, it.0) })
  shortest_by_id = Map.of(histories, it => (it.id, it.sessions.map(each => each.minutes).min()))
  ranked = ranking.rank(histories, available)
  Suggestions {
    available,
    went_well: ranked.went_well.map(it => describe(user, db, it, shortest_by_id)),
    went_badly: ranked.went_badly.map(it => describe(user, db, it, shortest_by_id)),
    untried: ranked.untried.map(it => describe(user, db, it, shortest_by_id)),
  }
}

// The figures are the ones that it was ranked by.
fn describe(
  user: User,
  db: State,
  entry: Entry,
  shortest_by_id: Map<Text, Minutes?>,
) -> Suggestion {
  Details { title, subject, ages, materials, .. } = access.activity(db, user, entry.id).details
  shortest_session = shortest_by_id.get(entry.id) else panic("only a history's id is ranked")
  Suggestion {
    id: entry.id,
    title,
    subject,
    ages,
    materials,
    record: entry.record,
    shortest_session,
  }
}
