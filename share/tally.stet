// Counts how sessions went.
import ./session { Minutes, Session }

pub fn short_enough(sessions: [Session], available: Int) -> List<Session> {
  sessions.filter(it => it.minutes <= available)
}

// How many sessions there were, and how many of those were worthwhile.
pub data Tally { total: Size, worthwhile: Size } where worthwhile <= total

pub fn Tally.of(sessions: [Session]) -> Tally {
  Tally { total: sessions.size, worthwhile: sessions.count(it => it.verdict is :worthwhile) }
}

// It's rounded down, so 100 means every time, and 50 means at least half.
pub fn Tally.percent(self) -> Int? {
  claim (result is none) == (@total == 0)
  claim if result is some(n) { n * @total <= 100 * @worthwhile < (n + 1) * @total }

  if @total == 0 { none } else { 100 * @worthwhile / @total }
}

pub type Standing = went_well | went_badly | untried

pub fn Tally.standing(self) -> Standing {
  claim (result is :untried) == (@total == 0)
  claim (result is :went_badly) == (2 * @worthwhile < @total)

  if @total == 0 { :untried } else if @margin() >= 0 { :went_well } else { :went_badly }
}

// The shares are compared exactly, without dividing. If they're equal, more evidence strengthens a
// good record and worsens a bad one: 4 of 4 beats 1 of 1, and 0 of 1 beats 0 of 4.
pub fn Tally.beats(self, other: Tally) -> Bool {
  (own, others) = (i128(@worthwhile) * other.total, i128(other.worthwhile) * @total)
  own > others or (own == others and @margin() > other.margin())
}

// How many more sessions were worthwhile than weren't.
fn Tally.margin(self) -> Int { 2 * @worthwhile - @total }

// What a teacher wants to know of an activity's sessions.
pub data Record { overall: Tally, interrupted: Tally, quickest_worthwhile: Minutes? }

pub fn Record.of(sessions: [Session]) -> Record {
  claim result == expected_record(sessions)

  Record {
    overall: Tally.of(sessions),
    interrupted: Tally.of(sessions.filter(it => it.ending is :interrupted)),
    quickest_worthwhile: sessions
      .filter(it => it.verdict is :worthwhile)
      .map(it => it.minutes)
      .min(),
  }
}

// This is written apart from the code, so that one slip can't change both.
pub spec fn expected_record(sessions: [Session]) -> Record {
  good = sessions.filter(it => it.verdict == :worthwhile)
  Record {
    overall: Tally { total: sessions.size, worthwhile: good.size },
    interrupted: Tally {
      total: sessions.count(it => it.ending == :interrupted),
      worthwhile: sessions.count(it => it.ending == :interrupted and it.verdict == :worthwhile),
    },
    quickest_worthwhile: good.map(it => it.minutes).min(),
  }
}

expect Tally { total: 200, worthwhile: 199 }.percent() == 99
expect Tally { total: 201, worthwhile: 100 }.percent() == 49
