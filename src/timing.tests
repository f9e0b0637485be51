// Scenes of a teacher's round: timing sessions, and correcting and answering them.
import test_tabs { BrowserTab, TestFile, css, role }
import extra/data_table { Query }
import server/scenarios { wait }
import ./helpers/lessons { activity_id, bad, good, own_sessions }
import ./helpers/rounds {
  answer, complaints, in_session, is_cleared_within_a_minute, on_list, read_steps, time,
  time_a_round, to_review,
}
import ./helpers/screens { fill_in, groups, scores }
import ./helpers/team { Team, team_with_activities }
import ./main { play }
import ./reviews

// ## Timing

test "a timer shows its own activity's steps and materials, with no network"
    with scenarios, test_tabs {
  play(() => {
    tab = team_with_activities().ann.open_tab("/")
    tab.set_network(:offline)
    (title, steps) = each(
      ("Haiku", "Count the syllables. / A pencil"),
      ("Chess", "No steps have been written yet."),
    )
    tab.click("Start {title}")
    expect read_steps(tab) == steps and tab.is_enabled("Cut short")
  })
}

test "one timer runs at a time, outlasts a reload, and can be discarded" with scenarios, test_tabs {
  play(() => {
    Team { ann, .. } = team_with_activities()
    haiku_id = activity_id(ann, "Haiku")
    (tab, other) = (ann.open_tab("/activities/{haiku_id}"), ann.open_tab("/"))
    tab.click("Start Haiku")
    expect other.is_disabled("Start Chess")
    wait(5m + 7s)
    tab.reload()
    expect tab.texts(css("[role=timer]")) == ["5:07"]

    tab.click("Discard the timer")
    tab.click("Discard")
    expect other.is_enabled("Start Chess") and tab.count(css(".timer")) == 0
    expect to_review(tab).is_empty() and own_sessions(ann).is_empty()
  })
}

test "a teacher times a round, and answers its sessions in any order" with scenarios, test_tabs {
  set_time_limit(2m)
  play(() => {
    Team { ann, bo, .. } = team_with_activities()
    tab = ann.open_tab("/")
    time_a_round(tab)
    round: List<Text> = [
      "Haiku, 4 min, Interrupted",
      "Chess, 7 min, Finished",
      "Haiku, 11 min, Finished",
    ]
    expect to_review(tab) == round
    on_list(tab, () => {
      expect tab.texts(css(".sessions small"))
        == ["9:03", "9:09", "9:20"].map(it => "Stopped Mar 1, 2027, {it} AM")
    })

    tab.reload()
    expect to_review(tab) == round
    for address in ["/activities", "/reviews", "/reviews/new", "/account"] {
      other = ann.open_tab(address)
      expect to_review(other) == round
      other.close()
    }

    expect to_review(ann.open_tab("/", browser: "laptop")).is_empty()
    colleague = bo.open_tab("/")
    expect groups(colleague) == "Haiku /  / Chess" and scores(colleague) == ["1 of 1 worthwhile"]

    answer(tab, 3, "Worthwhile")
    answer(tab, 1, "Not worthwhile")
    answer(tab, 1, "Worthwhile")
    wait(1s)
    expect to_review(tab).is_empty()
    expect own_sessions(ann) == [good(7), bad(4, :interrupted), good(11)]
    expect groups(tab) == "Chess, Haiku /  / "
    expect scores(tab) == ["1 of 1 worthwhile", "1 of 2 worthwhile"]
    tab.type("Minutes available", "11")
    expect scores(tab) == ["1 of 1 worthwhile", "2 of 3 worthwhile"]
  })
}

test "a session is listed even if its tab closed just as it was stopped" with scenarios, test_tabs {
  play(() => {
    Team { ann, .. } = team_with_activities()
    tab = ann.open_tab("/")
    tab.click("Start Chess")
    id = running_id(tab)
    wait(30s)
    tab.click("Finish")

    // This is how the device would be if the list had never got to the disk.
    listed = tab.stored_file("to-review/{id}") else panic("it's on the list")
    tab.store_file("to-review/{id}", none)
    tab.store(:local, "just-stopped", listed.body.utf8_lossy(), is_heard: false)
    tab.close()
    later = ann.open_tab("/")
    expect to_review(later) == ["Chess, 1 min, Finished"] and later.count(css(".timer")) == 0
    expect later.stored(:local, "just-stopped") == "null"
  })
}

test "a device that's full says so, and still lists and sends a round" with scenarios, test_tabs {
  play(() => {
    Team { ann, .. } = team_with_activities()
    tab = ann.open_tab("/")
    tab.click("Start Chess")
    wait(30s)
    tab.set_storage_full(true)
    tab.click("Finish")
    expect tab.has_text(css("#notices"), "Your changes couldn't be saved on this device.")
    time(tab, "Haiku", 90s)
    expect to_review(tab) == ["Chess, 1 min, Finished", "Haiku, 2 min, Finished"]
    for _ in 0..2 { answer(tab, 1, "Worthwhile") }
    expect own_sessions(ann) == [good(2), good(1)] and to_review(tab).is_empty()
  })
}

fn says_one_is_waiting(tab: BrowserTab) -> Bool {
  tab.has_text(css("form"), "A timed session of this activity is waiting under To review.")
}

test "however the ordinary form is reached, it mentions a timed session and leaves it alone"
    with scenarios, test_tabs {
  set_time_limit(3m)
  play(() => {
    Team { ann, .. } = team_with_activities()
    haiku_id = activity_id(ann, "Haiku")
    chess_id = activity_id(ann, "Chess")
    tab = ann.open_tab("/")
    tab.click("Start Chess")
    wait(30s)
    is_stopped = each(true, false)
    if is_stopped { tab.click("Cut short") }
    opened_for = each("", haiku_id, chess_id)
    tab.visit("/reviews/new?activity={opened_for}")
    expect says_one_is_waiting(tab) == (is_stopped and opened_for == chess_id)
    expect tab.value("Minutes you got") == "" and not tab.is_checked(role(:radio, "Interrupted"))

    picked = each("Haiku", "Chess")
    tab.type("Activity", picked)
    tab.click(role(:option, picked))
    expect says_one_is_waiting(tab) == (is_stopped and picked == "Chess")
    fill_in(tab, "9", "Finished", "Worthwhile")
    tab.click("Save review")
    expect ann.send(Server.reviews.mine(Query {})).rows.map(it => it.title) == [picked]
    if not is_stopped { tab.click("Cut short") }
    expect to_review(tab) == ["Chess, 1 min, Interrupted"]
  })
}

// ## Correcting and discarding

test "a session of over 240 minutes needs its minutes, and its ending can be corrected"
    with scenarios, test_tabs {
  play(() => {
    Team { ann, .. } = team_with_activities()
    haiku_id = activity_id(ann, "Haiku")
    first = ann.open_tab("/")
    first.click("Start Haiku")
    first.close()
    wait(240m + 30s)
    tab = ann.open_tab("/")
    tab.click("Finish")
    expect to_review(tab) == ["Haiku,  min, Finished"]
    on_list(tab, () => {
      for typed in ["0", "241", "2.5", ""] {
        tab.type("Minutes", typed)
        expect tab.value("Minutes") == typed
        expect tab.is_disabled("Worthwhile") and tab.is_disabled("Not worthwhile")
        expect tab.is_visible("Enter whole minutes, from 1 to 240, before you answer.")
      }
    })

    tab.visit("/reviews/new?activity={haiku_id}")
    expect says_one_is_waiting(tab)
    fill_in(tab, "8", "Finished", "Worthwhile")
    tab.click("Save review")
    other = ann.open_tab("/")
    other.click("To review: 1")
    on_list(tab, () => {
      tab.type("Minutes", "25")
      tab.click("Interrupted")
    })

    expect other.value("Minutes") == "25"
    tab.reload()
    expect to_review(tab) == ["Haiku, 25 min, Interrupted"]
    answer(tab, 1, "Worthwhile")
    expect own_sessions(ann) == [good(25, :interrupted), good(8)]
  })
}

test "a session is discarded only after confirming, and no other goes" with scenarios, test_tabs {
  play(() => {
    Team { ann, .. } = team_with_activities()
    tab = ann.open_tab("/")
    for length in [30s, 90s] { time(tab, "Haiku", length) }
    for choice in ["Cancel", "Discard"] {
      expect to_review(tab).size == 2
      on_list(tab, () => {
        tab.click(in_session(1, "button.icon"))
        tab.click(choice)
      })
    }

    tab.reload()
    expect to_review(tab) == ["Haiku, 2 min, Finished"] and own_sessions(ann).is_empty()
  })
}

// ## In two tabs

// Has the tab hold the session as it was before it was answered, as one does that's a moment
// behind.
fn put_back(tab: BrowserTab, id: Int, record: TestFile) {
  tab.store_file("to-review/{id}", record.body)
}

fn running_id(tab: BrowserTab) -> Int {
  stored = tab.stored(:local, "timer") else panic("a timer is running")
  (stored.cut_text(`"id":`).1 else "").cut('}').0.to_int() else panic("it has an id")
}

test "two tabs that give different answers at once save one, and show no error"
    with scenarios, test_tabs {
  play(() => {
    Team { ann, .. } = team_with_activities()
    (tab, other) = (ann.open_tab("/"), ann.open_tab("/"))
    tab.click("Start Chess")
    id = running_id(tab)
    wait(30s)
    tab.click("Finish")
    unanswered = tab.stored_file("to-review/{id}") else panic("it's on the list")

    // The first answer is held on its way, or has already been saved.
    is_held = each(true, false)
    if is_held { tab.set_network(:late_request(3s)) }
    answer(tab, 1, "Worthwhile")
    other.store_file("to-review/{id}-answered", none)
    put_back(other, id, unanswered)
    answer(other, 1, "Not worthwhile")

    wait(10s)
    expect own_sessions(ann) is [saved] and (saved == good(1) or (is_held and saved == bad(1)))
    for each_tab in [tab, other] {
      expect to_review(each_tab).is_empty() and complaints(each_tab).is_empty()
    }
  })
}

test "a tab that's behind can't discard or correct an answer" with scenarios, test_tabs {
  play(() => {
    Team { ann, .. } = team_with_activities()
    (tab, other) = (ann.open_tab("/"), ann.open_tab("/"))
    tab.set_network(:offline)
    tab.click("Start Chess")
    id = running_id(tab)
    wait(30s)
    tab.click("Finish")
    unanswered = tab.stored_file("to-review/{id}") else panic("it's on the list")
    other.click("To review: 1")
    other.click("Discard Chess")
    answer(tab, 1, "Worthwhile")
    if each(true, false) { other.click("Discard") } else { put_back(tab, id, unanswered) }
    expect to_review(tab) == ["Chess, 1 min, Finished, Worthwhile, Waiting to send"]

    tab.set_network(:ok)
    expect is_cleared_within_a_minute(tab) and own_sessions(ann) == [good(1)]
  })
}

test "a timer that's stopped twice is one session" with scenarios, test_tabs {
  play(() => {
    Team { ann, .. } = team_with_activities()
    tab = ann.open_tab("/")
    tab.click("Start Chess")
    running = tab.stored(:local, "timer")
    wait(30s)
    tab.click("Cut short")
    is_saved = each(false, true)
    if is_saved { answer(tab, 1, "Worthwhile") }

    // A browser that's killed may forget that it was stopped.
    tab.store(:local, "timer", running)
    wait(1m)
    tab.click("Finish")
    if not is_saved { expect to_review(tab) == ["Chess, 1 min, Interrupted"] }
    answer(tab, 1, "Worthwhile")
    expect to_review(tab).is_empty() and own_sessions(ann) == [good(1, :interrupted)]
  })
}

test "a tab that hasn't heard of the next timer can't stop, discard or replace it"
    with scenarios, test_tabs {
  play(() => {
    tab = team_with_activities().ann.open_tab("/")
    tab.click("Start Chess")
    next = tab.stored(:local, "timer")
    tab.store(:local, "timer", none)
    button = each("Start Haiku", "Finish", "Discard")
    if button != "Start Haiku" { tab.click("Start Haiku") }
    if button == "Discard" { tab.click("Discard the timer") }
    tab.store(:local, "timer", next, is_heard: false)
    tab.click(button)
    expect tab.texts(css(".timer .title")) == ["Chess"] and to_review(tab).is_empty()
  })
}
