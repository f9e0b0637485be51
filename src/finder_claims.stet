// What the claims in finder.stet mean. This is written apart from the code, so that one slip can't
// change both.
part of finder

spec fn everything(found: Suggestions) -> [Suggestion] {
  found.went_well + found.went_badly + found.untried
}

spec fn is_offered(db: State, id: Str) -> Bool { db.activities.row(id)?.is_retired == false }

spec fn is_true_to_store(shown: Suggestion, db: State, available: Int) -> Bool {
  saved = db.activities.row(shown.id) else return false
  sessions = access.saved_sessions(db, shown.id)
  shown.title == saved.details.title
    and shown.subject == saved.details.subject
    and shown.ages == saved.details.ages
    and shown.materials == saved.details.materials
    and sessions.size <= Size.max_items()  // A proof's lists have no limit, but a Tally has.
    and shown.record == expected_record(sessions.filter(it => it.minutes <= available))
    and shown.shortest_session == sessions.map(it => it.minutes).min()
}

spec fn is_grouped(found: Suggestions) -> Bool {
  found.untried.all(it => it.record.overall.total == 0)
    and found.went_badly.all(it => 2 * it.record.overall.worthwhile < it.record.overall.total)
    and found.went_well.all(it => 0 < it.record.overall.total <= 2 * it.record.overall.worthwhile)
}

spec fn is_best_first(group: [Suggestion]) -> Bool {
  every i in 1..group.size {
    (above, below) = (group[i - 1].record.overall, group[i].record.overall)
    above.worthwhile * below.total >= below.worthwhile * above.total
  }
}

// ## For the steps of the proof

spec fn is_listed(listings: Map<Text, Listing>, db: State, id: Str) -> Bool {
  listings.get(id) is some(listing)
    and db.activities.row(id)?.details == listing.details
    and listing.shortest_session == access.saved_sessions(db, id).map(it => it.minutes).min()
}

spec fn is_description(shown: Suggestion, entry: Entry, listings: Map<Text, Listing>) -> Bool {
  listing = listings.get(entry.id) else return false
  shown.id == entry.id
    and shown.record == entry.record
    and shown.title == listing.details.title
    and shown.subject == listing.details.subject
    and shown.ages == listing.details.ages
    and shown.materials == listing.details.materials
    and shown.shortest_session == listing.shortest_session
}

spec fn has_true_record(entry: Entry, db: State, available: Int) -> Bool {
  sessions = access.saved_sessions(db, entry.id)
  sessions.size <= Size.max_items()
    and entry.record == expected_record(sessions.filter(it => it.minutes <= available))
}
