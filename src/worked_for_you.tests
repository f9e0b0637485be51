// Scenes of how Find shows what has worked for the teacher who is looking.
import test_tabs { BrowserTab, css, open_tab, role }
import server/scenarios { becomes_true, move_clock, wait }
import ./finder
import ./helpers/lessons { add_activity, bad, good, review }
import ./helpers/rounds { answer, is_cleared_within_a_minute, time }
import ./helpers/screens { out_of_date, ranking, scores, sign_in_by_form }
import ./helpers/team { Team, team }
import ./main { play }

// Atlas has one worthwhile review, by Bo, and Haiku has one, by Ann.
fn team_with_a_tie() -> Team {
  staff = team()
  review(staff.bo, add_activity(staff.lee, "Atlas"), [good(5)])
  review(staff.ann, add_activity(staff.lee, "Haiku"), [good(5)])
  staff
}

test "of two activities that tie, each teacher gets their own first" with scenarios, test_tabs {
  play(() => {
    Team { ann, bo, lee, .. } = team_with_a_tie()
    tabs = [ann, bo, lee].map(it => it.open_tab("/"))
    expect tabs.map(tab => ranking(tab))
      == ["Haiku (once), Atlas /  / ", "Atlas (once), Haiku /  / ", "Atlas, Haiku /  / "]
    for tab in tabs {
      expect scores(tab) == ["1 of 1 worthwhile", "1 of 1 worthwhile"]
    }
  })
}

test "the higher count comes first, and an interrupted session counts" with scenarios, test_tabs {
  play(() => {
    Team { ann, bo, lee, .. } = team()
    (atlas, chess, haiku) =
      (add_activity(lee, "Atlas"), add_activity(lee, "Chess"), add_activity(lee, "Haiku"))
    review(ann, chess, [good(5)])
    review(ann, haiku, [good(5), good(3, :interrupted)])
    review(bo, atlas, [good(5), good(5), good(5)])
    review(bo, chess, [good(5), good(5)])
    review(bo, haiku, [good(5)])
    expect ranking(ann.open_tab("/")) == "Haiku (2 times), Chess (once), Atlas /  / "
    expect ranking(bo.open_tab("/")) == "Atlas (3 times), Chess (2 times), Haiku (once) /  / "
  })
}

test "each teacher sees their own counts, which don't outweigh a better record"
    with scenarios, test_tabs {
  play(() => {
    Team { ann, bo, lee, .. } = team()
    review(bo, add_activity(lee, "Atlas"), [good(5), good(5)])
    review(ann, add_activity(lee, "Chess"), [good(5)])
    review(ann, add_activity(lee, "Haiku"), [good(5), good(5), good(5), bad(5)])
    tabs = [ann, bo, lee].map(it => it.open_tab("/"))
    expect tabs.map(tab => ranking(tab)) == [
      "Atlas, Chess (once), Haiku (3 times) /  / ",
      "Atlas (2 times), Chess, Haiku /  / ",
      "Atlas, Chess, Haiku /  / ",
    ]

    for tab in tabs {
      expect scores(tab) == ["2 of 2 worthwhile", "1 of 1 worthwhile", "3 of 4 worthwhile"]
    }
  })
}

test "a count settles a tie at exactly half, and among those that went badly"
    with scenarios, test_tabs {
  play(() => {
    Team { ann, bo, lee, .. } = team()
    review(bo, add_activity(lee, "Atlas"), [good(5), good(5), bad(5), bad(5)])
    review(bo, add_activity(lee, "Chess"), [good(5), bad(5), bad(5)])
    review(ann, add_activity(lee, "Haiku"), [good(5), bad(5)])
    review(ann, add_activity(lee, "Dice"), [good(5), bad(5), bad(5)])
    expect ranking(ann.open_tab("/")) == "Haiku (once), Atlas / Dice (once), Chess / "
    expect ranking(lee.open_tab("/")) == "Atlas, Haiku / Chess, Dice / "
  })
}

test "a count follows an edit and a deletion, in a tab that stays on Find too"
    with scenarios, test_tabs {
  play(() => {
    Team { ann, .. } = team_with_a_tie()
    (tab, other) = (ann.open_tab("/"), ann.open_tab("/"))
    for (verdict, expected) in [
      ("Not worthwhile", "Atlas / Haiku / "),
      ("Worthwhile", "Haiku (once), Atlas /  / "),
    ] {
      tab.click("My reviews")
      tab.click("Edit your 5-minute review of Haiku")
      tab.click(role(:radio, verdict))
      tab.click("Save")
      tab.click("Find")
      expect ranking(tab) == expected and becomes_true(15s, () => ranking(other) == expected)
    }

    tab.click("My reviews")
    tab.click("Delete your 5-minute review of Haiku")
    tab.click("Delete")
    tab.click("Find")
    expect ranking(tab) == "Atlas /  / Haiku"
    expect becomes_true(15s, () => ranking(other) == "Atlas /  / Haiku")
  })
}

test "with the same count the title decides, however many activities tie" with scenarios {
  play(() => {
    Team { ann, bo, lee, .. } = team()
    titles = List.filled_by(24, i => "Puzzle {i.zero_pad(2)}")
    for i, title in reverse titles {
      review(if i % 2 == 0 { bo } else { ann }, add_activity(lee, title), [good(5)])
    }

    (bos, anns) = (titles.chunks(2).map(it => copy it[0]), titles.chunks(2).map(it => copy it[1]))
    for (teacher, expected) in [(ann, anns + bos), (bo, bos + anns), (lee, titles)] {
      expect teacher.send(Server.finder.suggest(10)).went_well.map(it => it.title) == expected
    }
  })
}

test "a count leaves out sessions that took longer than the teacher has" with scenarios, test_tabs {
  play(() => {
    Team { ann, lee, .. } = team()
    review(ann, add_activity(lee, "Haiku"), [good(10), good(11, :interrupted)])
    tab = ann.open_tab("/")
    expect ranking(tab) == "Haiku (once) /  / "
    tab.click("15 minutes")
    expect ranking(tab) == "Haiku (2 times) /  / "
    tab.click("5 minutes")
    expect ranking(tab) == " /  / Haiku"
  })
}

test "more minutes change the groups, the shares and the counts together"
    with scenarios, test_tabs {
  play(() => {
    Team { ann, lee, .. } = team()
    review(ann, add_activity(lee, "Atlas"), [good(15)])
    review(ann, add_activity(lee, "Chess"), [bad(5), good(20), good(20)])
    review(ann, add_activity(lee, "Haiku"), [good(4), good(10), bad(8)])
    tab = ann.open_tab("/")
    expect ranking(tab) == "Haiku (2 times) / Chess / Atlas"
    expect tab.texts(css(".score strong")) == ["66%", "0%"]
    tab.click("20 minutes")
    expect ranking(tab) == "Atlas (once), Chess (2 times), Haiku (2 times) /  / "
    expect tab.texts(css(".score strong")) == ["100%", "66%", "66%"]
  })
}

// ## With no network, and on a shared device

test "a timed session counts only once its answer has been saved" with scenarios, test_tabs {
  play(() => {
    Team { ann, bo, lee, .. } = team()
    review(bo, add_activity(lee, "Atlas"), [good(5), good(5)])
    review(bo, add_activity(lee, "Haiku"), [good(5)])
    tab = ann.open_tab("/")
    tab.set_network(:offline)
    time(tab, "Haiku", 3m + 59s)
    expect ranking(tab) == "Atlas, Haiku /  / "
    answer(tab, 1, "Worthwhile")
    wait(1m)
    expect ranking(tab) == "Atlas, Haiku /  / "

    tab.set_network(:ok)
    expect is_cleared_within_a_minute(tab)
    expect becomes_true(15s, () => ranking(tab) == "Haiku (once), Atlas /  / ")
    expect scores(tab) == ["2 of 2 worthwhile", "2 of 2 worthwhile"]
  })
}

// Ann has Find open on the ward's tablet.
fn anns_tablet() -> BrowserTab {
  _ = team_with_a_tie()
  tablet = open_tab("/")
  sign_in_by_form(tablet, "ann", "a-password")
  expect ranking(tablet) == "Haiku (once), Atlas /  / "
  tablet
}

test "the last ranking keeps its counts and its order, but not for the next person"
    with scenarios, test_tabs {
  play(() => {
    tablet = anns_tablet()
    tablet.set_network(:offline)
    tablet.click("Activities")
    wait(1m)
    expect tablet.is_visible("The server can't be reached. Please try again.")
    tablet.click("Find")
    expect ranking(tablet) == "Haiku (once), Atlas /  / " and out_of_date(tablet).size == 1

    tablet.set_network(:ok)
    tablet.click("Your account")
    tablet.click("Sign out")
    sign_in_by_form(tablet, "lee", "a-password")
    expect ranking(tablet) == "Atlas, Haiku /  / "
  })
}

test "a sign-out with no network takes the counts from every tab" with scenarios, test_tabs {
  play(() => {
    (tablet, other_tab) = (anns_tablet(), open_tab("/"))
    for tab in [tablet, other_tab] { tab.set_network(:offline) }
    tablet.click("Your account")
    tablet.click("Sign out")
    wait(5s)
    for tab in [tablet, other_tab] { expect not tab.screen().contains("Worked for you") }
  })
}

test "if a sign-in ends by itself, a colleague who signs in there gets their own ranking"
    with scenarios, test_tabs {
  play(() => {
    (tablet, other_tab) = (anns_tablet(), open_tab("/"))
    move_clock(31 * 24h)
    wait(1m)
    expect tablet.is_visible("Your session has ended.")
    expect not tablet.is_visible("Worked for you once")

    sign_in_by_form(tablet, "bo", "a-password")
    for tab in [tablet, other_tab] { expect ranking(tab) == "Atlas (once), Haiku /  / " }
  })
}
