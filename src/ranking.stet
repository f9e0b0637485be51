// Ranks activities for the time that a teacher has. This knows nothing of the store, or of who is
// asking.
import ../share/session { Minutes, Session }
import ../share/tally { Record, Tally, expected_record, short_enough }

// An activity's id, all of its sessions, and those of them that are the teacher's own.
pub data History { id: Text, sessions: List<Session>, own_sessions: List<Session> }

// An activity's id, how its sessions that were short enough went, and how many of the worthwhile
// ones among those were the teacher's own.
pub data Entry { id: Text, record: Record, own_worthwhile: Size }

// The first two lists have the best first. Of entries whose records tie, the one that has worked
// for the teacher more often comes first, and otherwise they keep the order that they came in.
pub data Ranking { went_well: List<Entry>, went_badly: List<Entry>, untried: List<Entry> }

pub fn rank(histories: [History], available: Minutes) -> Ranking {
  spec expected = histories.map(history => expected_entry(history, available))

  // Every activity is in just one list, with a count of its sessions that were short enough. It's
  // untried if there are none, and went badly if fewer than half were worthwhile.
  claim result.untried == expected.filter(it => it.record.overall.total == 0)
  claim is_permutation(
    result.went_well,
    expected.filter(it => 0 < it.record.overall.total <= 2 * it.record.overall.worthwhile),
  )
  claim is_permutation(
    result.went_badly,
    expected.filter(it => 2 * it.record.overall.worthwhile < it.record.overall.total),
  )

  // So none is lost, repeated or made up.
  claim is_permutation(result.went_well + result.went_badly + result.untried, expected)
  claim every id: Text {
    (result.went_well + result.went_badly + result.untried).count(it => it.id == id)
      == histories.count(it => it.id == id)
  }

  // No activity comes before one that was worthwhile more often, whatever the teacher's own count.
  claim is_best_first(result.went_well) and is_best_first(result.went_badly)
  claim are_ties_settled(result.went_well) and are_ties_settled(result.went_badly)

  entries = histories.map(history => entry_for(history, available))
  prove entries == expected
  Ranking {
    went_well: best_first(entries.filter(it => it.record.overall.standing() is :went_well)),
    went_badly: best_first(entries.filter(it => it.record.overall.standing() is :went_badly)),
    untried: entries.filter(it => it.record.overall.standing() is :untried),
  }
}

fn entry_for(history: History, available: Minutes) -> Entry {
  claim result == expected_entry(history, available)

  Entry {
    id: history.id,
    record: Record.of(short_enough(history.sessions, available)),
    own_worthwhile: Tally.of(short_enough(history.own_sessions, available)).worthwhile,
  }
}

fn best_first(take entries: List<Entry>) -> List<Entry> {
  require entries.all(it => it.record.overall.total > 0)
  claim is_permutation(result, old entries) and is_best_first(result) and are_ties_settled(result)

  entries.sort_with((a, b) => a.comes_before(b))
  entries
}

// The teacher's own count matters only if neither record beats the other.
fn Entry.comes_before(self, other: Entry) -> Bool {
  if @record.overall.beats(other.record.overall) { return true }
  not other.record.overall.beats(@record.overall) and @own_worthwhile > other.own_worthwhile
}

// ## What the claims mean
// These are written apart from the code, so that one slip can't change both.

pub spec fn expected_entry(history: History, available: Int) -> Entry {
  counted = history.sessions.filter(it => it.minutes <= available)
  own_worthwhile =
    history.own_sessions.count(it => it.minutes <= available and it.verdict == :worthwhile)
  Entry { id: history.id, record: expected_record(counted), own_worthwhile }
}

spec fn is_best_first(entries: [Entry]) -> Bool {
  every i in 1..entries.size {
    (above, below) = (entries[i - 1].record.overall, entries[i].record.overall)
    above.worthwhile * below.total >= below.worthwhile * above.total
  }
}

// At the same share, the weight of evidence decides, and only then the teacher's own count.
spec fn are_ties_settled(entries: [Entry]) -> Bool {
  every i in 1..entries.size {
    (above, below) = (entries[i - 1].record.overall, entries[i].record.overall)
    if above.worthwhile * below.total == below.worthwhile * above.total {
      (2 * above.worthwhile - above.total, entries[i - 1].own_worthwhile)
        >= (2 * below.worthwhile - below.total, entries[i].own_worthwhile)
    }
  }
}

// Nobody is steered to an activity by a session that took more time than they have. If two sets of
// histories differ only in such sessions, they're ranked just the same.
pub proof fn longer_sessions_change_nothing(
  these: [History],
  those: [History],
  available: Minutes,
) {
  require these.size == those.size
  require every i in 0..these.size {
    these[i].id == those[i].id
      and these[i].sessions.filter(it => it.minutes <= available)
        == those[i].sessions.filter(it => it.minutes <= available)
      and these[i].own_sessions.filter(it => it.minutes <= available)
        == those[i].own_sessions.filter(it => it.minutes <= available)
  }

  claim rank(these, available) == rank(those, available)

  prove every i in 0..these.size {
    entry_for(these[i], available) == entry_for(those[i], available)
  }

  prove these.map(it => entry_for(it, available)) == those.map(it => entry_for(it, available))
}
