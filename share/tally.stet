// Counts how sessions went.
import ./session { Session }

pub fn short_enough(sessions: [Session], available: Int) -> List<Session> {
  sessions.filter(it => it.minutes <= available)
}

// How many sessions there were, and how many of those were worthwhile.
pub data Tally { total: Size, worthwhile: Size } where worthwhile <= total

pub fn Tally.of(sessions: [Session]) -> Tally {
  Tally { total: sessions.size, worthwhile: sessions.count(it => it.verdict is :worthwhile) }
}

pub type Standing = went_well | went_badly | untried

pub fn Tally.standing(self) -> Standing {
  if @total == 0 { :untried } else if @margin() >= 0 { :went_well } else { :went_badly }
}

// The shares are compared exactly, without dividing. If they're equal, more evidence strengthens a
// good record and worsens a bad one: 4 of 4 beats 1 of 1, and 0 of 1 beats 0 of 4.
pub fn Tally.beats(self, other: Tally) -> Bool {
  (own, others) = (i128(@worthwhile) * other.total, i128(other.worthwhile) * @total)
  own > others or (own == others and @margin() > other.margin())
}

// How many more sessions were worthwhile than weren't.
fn Tally.margin(self) -> Int { 2 * @worthwhile - @total }
