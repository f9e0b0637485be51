// What the claims in finder.stet mean, and what follows from them. This is written apart from the
// code, so that one slip can't change both.
part of finder

spec fn everything(found: Suggestions) -> [Suggestion] {
  found.went_well + found.went_badly + found.untried
}

spec fn is_offered(db: State, id: Str) -> Bool { db.activities.row(id)?.is_retired == false }

spec fn is_true_to_store(shown: Suggestion, db: State, available: Int) -> Bool {
  saved = db.activities.row(shown.id) else return false
  sessions = access.saved_sessions(db, shown.id)
  shown.title == saved.details.title
    and shown.subject == saved.details.subject
    and shown.ages == saved.details.ages
    and shown.materials == saved.details.materials
    and sessions.size <= Size.max_items()  // A proof's lists have no limit, but a Tally has.
    and shown.record == expected_record(sessions.filter(it => it.minutes <= available))
    and shown.shortest_session == sessions.map(it => it.minutes).min()
}

spec fn times_worked_for(user: User, db: State, id: Str, available: Int) -> Int {
  access.saved_sessions_by(db, user.id, id)
    .count(it => it.minutes <= available and it.verdict == :worthwhile)
}

spec fn is_grouped(found: Suggestions) -> Bool {
  found.untried.all(it => it.record.overall.total == 0)
    and found.went_badly.all(it => 2 * it.record.overall.worthwhile < it.record.overall.total)
    and found.went_well.all(it => 0 < it.record.overall.total <= 2 * it.record.overall.worthwhile)
}

spec fn is_best_first(group: [Suggestion]) -> Bool {
  every i in 1..group.size {
    (above, below) = (group[i - 1].record.overall, group[i].record.overall)
    above.worthwhile * below.total >= below.worthwhile * above.total
  }
}

// At the same share, more sessions put a good activity higher and a bad one lower. The teacher's
// count decides only where that doesn't: at exactly half, or with as many sessions.
spec fn are_ties_settled(group: [Suggestion]) -> Bool {
  every i in 1..group.size {
    (above, below) = (group[i - 1].record.overall, group[i].record.overall)
    if above.worthwhile * below.total == below.worthwhile * above.total {
      if 2 * above.worthwhile == above.total or above.total == below.total {
        group[i - 1].own_worthwhile >= group[i].own_worthwhile
      } else {
        (above.total > below.total) == (2 * above.worthwhile > above.total)
      }
    }
  }
}

// ## What must never happen to a teacher

// They're never steered to an activity that nobody has found worthwhile in the time that they have.
// Nor are they told that one is untried, when somebody has tried it in that time.
pub proof fn no_group_misleads(user: User, db: State, available: Minutes) {
  claim if suggest(user, db, available) returns found {
    found.went_well.all(
      shown => access.saved_sessions(db, shown.id)
        .any(it => it.minutes <= available and it.verdict == :worthwhile)
    )
  }

  claim if suggest(user, db, available) returns found {
    found.untried.all(
      shown => access.saved_sessions(db, shown.id).all(it => it.minutes > available)
    )
  }

  if suggest(user, db, available) returns found {
    prove every shown in found.went_well {
      access.saved_sessions(db, shown.id)
        .any(it => it.minutes <= available and it.verdict == :worthwhile)
    } by {
      has_good_session(access.saved_sessions(db, shown.id), available)
    }
  }
}

// They're never told that an activity has worked for them on the strength of a colleague's session,
// or of one that they haven't time for now.
pub proof fn no_count_misleads(user: User, db: State, available: Minutes) {
  claim if suggest(user, db, available) returns found {
    every shown in everything(found) {
      (shown.own_worthwhile > 0) == db.reviews.entries().any(
        ((_, review)) => review.author_id == user.id
          and review.activity_id == shown.id
          and review.session.verdict == :worthwhile
          and review.session.minutes <= available
      )
    }
  }
}

// If two stores differ only in sessions that took longer than a teacher has, they get the same
// groups, in the same order, with the same figures and counts. So such a session can't even break a
// tie, though it's their own.
pub proof fn longer_sessions_change_nothing(
  user: User,
  this: State,
  that: State,
  available: Minutes,
) {
  require identical(this.activities, that.activities)
  require every id: Text {
    access.saved_sessions(this, id).filter(it => it.minutes <= available)
        == access.saved_sessions(that, id).filter(it => it.minutes <= available)
      and access.saved_sessions_by(this, user.id, id).filter(it => it.minutes <= available)
        == access.saved_sessions_by(that, user.id, id).filter(it => it.minutes <= available)
  }

  claim if suggest(user, this, available) returns one
      and suggest(user, that, available) returns other {
    are_ranked_alike(one.went_well, other.went_well)
      and are_ranked_alike(one.went_badly, other.went_badly)
      and are_ranked_alike(one.untried, other.untried)
  }

  if fetch(user, this) returns (these, _) and fetch(user, that) returns (those, _) {
    prove these.map(it => it.id) == those.map(it => it.id)
    prove every i in 0..these.size { these[i].id == those[i].id }
    ranking.longer_sessions_change_nothing(these, those, available)
  }
}

spec fn are_ranked_alike(these: [Suggestion], those: [Suggestion]) -> Bool {
  these.size == those.size and every i in 0..these.size {
    these[i].id == those[i].id
      and these[i].record == those[i].record
      and these[i].own_worthwhile == those[i].own_worthwhile
  }
}

// ## For the steps of the proof

spec fn is_listed(listings: Map<Text, Listing>, db: State, id: Str) -> Bool {
  listings.get(id) is some(listing)
    and db.activities.row(id)?.details == listing.details
    and listing.shortest_session == access.saved_sessions(db, id).map(it => it.minutes).min()
}

spec fn is_description(shown: Suggestion, entry: Entry, listings: Map<Text, Listing>) -> Bool {
  listing = listings.get(entry.id) else return false
  shown.id == entry.id
    and shown.record == entry.record
    and shown.own_worthwhile == entry.own_worthwhile
    and shown.title == listing.details.title
    and shown.subject == listing.details.subject
    and shown.ages == listing.details.ages
    and shown.materials == listing.details.materials
    and shown.shortest_session == listing.shortest_session
}

spec fn is_true_history(history: History, user: User, db: State) -> Bool {
  history.sessions == access.saved_sessions(db, history.id)
    and history.own_sessions == access.saved_sessions_by(db, user.id, history.id)
}

spec fn has_true_figures(entry: Entry, user: User, db: State, available: Int) -> Bool {
  sessions = access.saved_sessions(db, entry.id)
  sessions.size <= Size.max_items()
    and entry.record == expected_record(sessions.filter(it => it.minutes <= available))
    and entry.own_worthwhile == times_worked_for(user, db, entry.id, available)
}

proof fn has_good_session(sessions: [Session], available: Int) {
  spec counted = sessions.filter(it => it.minutes <= available)

  require counted.filter(it => it.verdict == :worthwhile).size > 0

  claim sessions.any(it => it.minutes <= available and it.verdict == :worthwhile)
}

proof fn is_counted_once(db: State, rows: [(Text, state.Activity)], id: Text) {
  require is_permutation(rows, db.activities.entries())
  claim rows.count(it => it.0 == id and not it.1.is_retired) == Int(is_offered(db, id))

  spec saved = db.activities.entries()
  prove saved.all_distinct(it => it.0)
  prove saved.count(it => it.0 == id and not it.1.is_retired) <= 1
  prove saved.any(it => it.0 == id and not it.1.is_retired) == is_offered(db, id)
  prove saved.count(it => it.0 == id and not it.1.is_retired) == Int(is_offered(db, id))
}
