import ./helpers/lessons { bad, good }

fn history(id: Str, colleagues: [Session], own: [Session] = []) -> History {
  History { id, sessions: colleagues + own, own_sessions: own }
}

// The ids of those that went well, those that went badly, and those that are untried.
fn outline(histories: [History], available: Minutes) -> Text {
  Ranking { went_well, went_badly, untried } = rank(histories, available)
  [went_well, went_badly, untried].map(group => group.map(it => it.id).join(" ")).join(" / ")
}

test "an activity's place depends on the time available" {
  histories = [
    history("chess", [bad(5), good(20), good(25), good(30)]),
    history("haiku", [good(5), good(10), bad(10), bad(30), bad(30)]),
    history("mural", [good(11)]),
    history("new", []),
  ]

  expect outline(histories, 4) == " /  / chess haiku mural new"
  expect outline(histories, 5) == "haiku / chess / mural new"
  expect outline(histories, 10) == "haiku / chess / mural new"
  expect outline(histories, 11) == "mural haiku / chess / new"
  expect outline(histories, 20) == "mural haiku chess /  / new"
  expect outline(histories, 240) == "mural chess / haiku / new"
}

test "the share decides, and not the number of good sessions" {
  histories = [history("often", [good(5), good(5), good(5), bad(5)]), history("always", [good(5)])]
  expect outline(histories, 5) == "always often /  / "
}

test "at the same share, more sessions strengthen a good record and worsen a bad one" {
  histories = [
    history("good-once", [good(5), good(30), good(30), good(30)]),
    history("good-twice", [good(5), good(5)]),
    history("bad-twice", [bad(5), bad(5), good(30)]),
    history("bad-once", [bad(5)]),
  ]

  expect outline(histories, 10) == "good-twice good-once / bad-once bad-twice / "
}

test "a full tie keeps the order given, and an interruption doesn't break it" {
  (calm, cut_short) = (history("calm", [good(5)]), history("cut", [good(5, :interrupted)]))
  expect outline([calm, cut_short], 5) == "calm cut /  / "
  expect outline([cut_short, calm], 5) == "cut calm /  / "
}

test "the teacher's own count doesn't outweigh more evidence, whether that's good or bad" {
  histories = [
    history("good-own", [], own: [good(5)]),
    history("good-twice", [good(5), good(5)]),
    history("bad-own", [bad(5), bad(5), bad(5), bad(5)], own: [good(5), good(5)]),
    history("bad-less", [good(5), bad(5), bad(5)]),
  ]

  expect outline(histories, 10) == "good-twice good-own / bad-less bad-own / "
}

test "a teacher's own bad sessions take nothing off their count" {
  histories = [
    history("theirs", [good(5), good(5), bad(5), bad(5)]),
    history("own", [good(5)], own: [good(5), bad(5), bad(5)]),
  ]

  expect outline(histories, 10) == "own theirs /  / "
}

test "a teacher's own longer sessions settle no tie, even among the untried" {
  histories = [history("theirs", [good(5)]), history("own", [good(5)], own: [good(11)])]
  expect outline(histories, 4) == " /  / theirs own"
  expect outline(histories, 10) == "theirs own /  / "
}

expect outline([], 10) == " /  / "
