import test_tabs { css }
import server/scenarios { TestClient, becomes_true, kill, start, wait }
import ./activities
import ./helpers/accounts { invited }
import ./helpers/lessons { add_activity, bad, details_for, good, review }
import ./helpers/screens { groups, out_of_date, scores }
import ./main { play }

// Chess only works when there's time, and the mural has never been tried in under 11 minutes.
fn fill_list(lead: TestClient, colleague: TestClient) {
  review(lead, add_activity(lead, "Mural"), [good(25), good(11)])
  review(lead, add_activity(lead, "Chess"), [bad(5, :interrupted), good(20), good(25), good(30)])
  haiku = add_activity(lead, "Haiku")
  review(lead, haiku, [good(10), bad(3, :interrupted), bad(30), bad(30)])
  review(colleague, haiku, [good(6, :interrupted), bad(11, :interrupted)])
  review(colleague, add_activity(lead, "Riddles"), [good(4)])
  _ = add_activity(lead, "Atlas")
}

test "the ranking counts everyone's sessions that were short enough, and no others"
    with scenarios, test_tabs {
  play(() => {
    (ann, _) = invited("ann")
    fill_list(invited("lee", :lead).0, ann)
    tab = ann.open_tab("/")
    expect groups(tab) == "Riddles, Haiku / Chess / Atlas, Mural"
    expect tab.texts(css(".place")) == ["1", "2", "3"]
    expect tab.texts(css(".score strong")) == ["100%", "66%", "0%"]
    expect scores(tab) == ["1 of 1 worthwhile", "2 of 3 worthwhile", "0 of 1 worthwhile"]
    expect tab.attribute(css("#went-well li:nth-child(2) .bar rect"), "width") == "66%"
    expect tab.count(css(".score .badge")) == 2
    expect tab.texts(css(".facts li")) == [
      "Worked for you once",
      "Worthwhile in as little as 4 min",
      "Worked for you once",
      "Worthwhile in as little as 6 min",
      "When interrupted, 1 of 2 worthwhile",
      "When interrupted, 0 of 1 worthwhile",
    ]
    expect tab.texts(css(".history")) == ["No reviews yet", "Shortest session so far: 11 min"]

    tab.click("30 minutes")
    expect groups(tab) == "Mural, Riddles, Chess / Haiku / Atlas"
    expect tab.texts(css(".score strong")) == ["100%", "100%", "75%", "33%"]

    tab.type("Minutes available", "2")
    tab.reload()
    expect groups(tab) == " /  / Atlas, Chess, Haiku, Mural, Riddles"
    expect tab.is_visible("Nothing here has gone well in 2 minutes or less yet.")
  })
}

test "a time that isn't valid is explained, and the lists say which time they're for"
    with scenarios, test_tabs {
  play(() => {
    (lead, _) = invited("lee", :lead)
    review(lead, add_activity(lead, "Mural"), [good(25)])
    tab = lead.open_tab("/")

    // The ranking follows each keystroke, so it stays at the last time that was valid.
    (typed, last_valid) = each(("0", 10), ("500", 50), ("2.5", 2))
    tab.type("Minutes available", typed)
    expect tab.is_visible("Enter whole minutes, from 1 to 240.")
    expect tab.is_visible("Went well in {last_valid} minutes or less")
  })
}

test "the filters narrow every group, and the age is neither sent nor stored"
    with scenarios, test_tabs {
  play(() => {
    (lead, _) = invited("lee", :lead)
    review(lead, lead.send(Server.activities.add(details_for("Algebra", :math, :teen))), [good(5)])
    review(lead, lead.send(Server.activities.add(details_for("Dice", :math, :any_age))), [bad(5)])
    _ = lead.send(Server.activities.add(details_for("Puppets", :art, :young)))
    tab = lead.open_tab("/")
    tab.set_network(:offline)
    tab.type("Age", "young")
    expect groups(tab) == " / Dice / Puppets"
    tab.type("Subject", "math")
    expect groups(tab) == " / Dice / "
    expect tab.address() == "/"

    tab.set_network(:ok)
    tab.reload()
    expect groups(tab) == "Algebra / Dice / Puppets"
  })
}

test "an open ranking follows a colleague's work, from an empty list on" with scenarios, test_tabs {
  play(() => {
    (lead, tab) = (invited("lee", :lead).0, invited("ann").0.open_tab("/"))
    expect tab.has_text(css(".empty"), "Your lead teacher can add some.")
    review(lead, add_activity(lead, "Haiku"), [bad(10)])
    expect becomes_true(15s, () => groups(tab) == " / Haiku / ")
  })
}

// ## With no network

test "the last ranking outlasts a visit to another screen, and says that it may be out of date"
    with scenarios, test_tabs {
  play(() => {
    ((ann, _), (lead, _)) = (invited("ann"), invited("lee", :lead))
    review(lead, add_activity(lead, "Mural"), [good(25)])
    tab = ann.open_tab("/")
    tab.click("30 minutes")
    wait(5s)
    expect out_of_date(tab).is_empty()

    is_server_down = each(false, true)
    if is_server_down { kill() } else { tab.set_network(:offline) }
    tab.click("Mural")
    wait(6m)
    expect tab.is_visible("The server can't be reached. Please try again.")
    if each(false, true) { tab.back() } else { tab.click("Find") }
    expect groups(tab) == "Mural /  / " and tab.is_visible("Went well in 30 minutes or less")
    expect out_of_date(tab) == ["This ranking is for 30 minutes, and may be out of date."]

    tab.click("5 minutes")
    wait(10s)
    expect groups(tab) == "Mural /  / " and tab.is_visible("Went well in 30 minutes or less")

    if is_server_down { start([]) } else { tab.set_network(:ok) }
    expect becomes_true(30s, () => groups(tab) == " /  / Mural" and out_of_date(tab).is_empty())
  })
}

test "a ranking that's slow to come leaves the last one, which is marked"
    with scenarios, test_tabs {
  play(() => {
    (lead, _) = invited("lee", :lead)
    review(lead, add_activity(lead, "Mural"), [good(25)])
    tab = lead.open_tab("/")
    tab.set_network(:lost_request(100), only: "/_calls/")
    tab.click("30 minutes")
    wait(2500ms)
    expect groups(tab) == " /  / Mural"
    expect out_of_date(tab) == ["This ranking is for 10 minutes, and may be out of date."]
  })
}

test "if no ranking was ever loaded, Find says that there's no network" with scenarios, test_tabs {
  play(() => {
    tab = invited("ann").0.open_tab("/reviews")
    tab.set_network(:offline)
    tab.click("Find")
    wait(10s)
    expect tab.texts(css(".empty")) == ["The server can't be reached. Please try again."]
  })
}

test "the ranking stays marked when the notice about the network is dismissed"
    with scenarios, test_tabs {
  play(() => {
    tab = invited("ann").0.open_tab("/")
    kill()
    wait(20s)
    tab.click("Dismiss")
    wait(1m)
    expect out_of_date(tab) == ["This ranking is for 10 minutes, and may be out of date."]
    start([])
    expect becomes_true(30s, () => out_of_date(tab).is_empty())
  })
}
