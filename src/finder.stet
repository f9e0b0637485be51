// Suggests activities for the time that a teacher has.
import server/backend { User }
import ../share/activity { Ages, Subject }
import ../share/session { Minutes, Session }
import ../share/tally { Record, short_enough }
import ./access
import ./ranking { Entry, History }
import ./state { State }

// `record` is of the sessions that were short enough, and `shortest_session` is of them all.
pub data Suggestion {
  key id: Text,
  title: Text,
  subject: Subject,
  ages: Ages,
  materials: Text,
  record: Record,
  shortest_session: Minutes?,
}

pub data Suggestions {
  available: Minutes,
  went_well: List<Suggestion>,
  went_badly: List<Suggestion>,
  untried: List<Suggestion>,
}

export query suggest(user: User, db: State, available: Minutes) -> Suggestions {
  var histories = List<History>(), by_id = Map<Text, Suggestion>()
  for (id, activity) in access.activities(db, user) {
    if activity.is_retired { continue }
    sessions = access.sessions(db, user, id)
    by_id[id] = describe(id, activity, sessions, available)
    histories.push(History { id, sessions })
  }

  ranked = ranking.rank(histories, available)
  Suggestions {
    available,
    went_well: look_up(ranked.went_well, by_id),
    went_badly: look_up(ranked.went_badly, by_id),
    untried: look_up(ranked.untried, by_id),
  }
}

fn describe(
  id: Str,
  activity: state.Activity,
  sessions: [Session],
  available: Minutes,
) -> Suggestion {
  Suggestion {
    id,
    title: activity.details.title,
    subject: activity.details.subject,
    ages: activity.details.ages,
    materials: activity.details.materials,
    record: Record.of(short_enough(sessions, available)),
    shortest_session: sessions.map(it => it.minutes).min(),
  }
}

fn look_up(entries: [Entry], by_id: Map<Text, Suggestion>) -> List<Suggestion> {
  entries.map(entry => by_id.get(entry.id) else panic("only described activities are ranked"))
}
