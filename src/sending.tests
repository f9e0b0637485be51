// Scenes of how an answered session gets to the server, whatever happens on the way.
import calls { Edit, Seen }
import test_tabs { BrowserTab, css }
import extra/data_table { Query }
import server/scenarios { becomes_true, kill, start, wait }
import ./activities
import ./helpers/lessons {
  activity_id, add_activity, bad, delete_activity, good, own_sessions, rename_activity,
}
import ./helpers/rounds {
  answer, complaints, is_cleared_within_a_minute, on_list, read_steps, time, time_a_round,
  to_review,
}
import ./helpers/screens { groups, out_of_date }
import ./helpers/team { Team, team_with_activities }
import ./main { play }
import ./reviews

test "a round with no network is saved when the app is next opened" with scenarios, test_tabs {
  set_time_limit(2m)
  play(() => {
    Team { ann, .. } = team_with_activities()
    tab = ann.open_tab("/")
    tab.set_network(:offline)
    tab.click("Haiku")
    wait(5s)
    tab.back()
    expect out_of_date(tab) == ["This ranking is for 10 minutes, and may be out of date."]
    expect groups(tab) == "Haiku /  / Chess"

    time_a_round(tab)
    answer(tab, 3, "Worthwhile")
    answer(tab, 1, "Not worthwhile")
    answer(tab, 2, "Worthwhile")
    expect to_review(tab) == [
      "Haiku, 4 min, Interrupted, Not worthwhile, Waiting to send",
      "Chess, 7 min, Finished, Worthwhile, Waiting to send",
      "Haiku, 11 min, Finished, Worthwhile, Waiting to send",
    ]
    on_list(tab, () => { expect tab.count(css(".sessions :is(button, input)")) == 0 })
    tab.close()

    wait(1h)
    later = ann.open_tab("/reviews")
    later.set_network(:ok)
    expect becomes_true(1m, () => own_sessions(ann) == [good(11), good(7), bad(4, :interrupted)])
    wait(1s)
    expect later.texts(css("tbody td:nth-child(5)")) == List.filled(3, "Mar 1, 2027, 10:20 AM")
    expect to_review(later).is_empty() and complaints(later).is_empty()
  })
}

test "an answer whose reply was lost undoes no later edit or deletion" with scenarios, test_tabs {
  play(() => {
    Team { ann, .. } = team_with_activities()
    phone = ann.open_tab("/")
    time(phone, "Haiku", 30s)
    phone.set_network(:lost_reply(1))
    answer(phone, 1, "Worthwhile")
    phone.set_network(:offline)
    wait(1m)
    expect to_review(phone) == ["Haiku, 1 min, Finished, Worthwhile, Waiting to send"]

    saved = copy ann.send(Server.reviews.mine(Query {})).rows[0].review
    is_deleted = each(true, false)
    if is_deleted {
      ann.send(Server.reviews.delete(Seen.of(saved)))
    } else {
      _ = ann.send(Server.reviews.update(saved.id, Edit.of(good(1), bad(1))))
    }

    kill()
    start([])
    phone.set_network(:ok)
    expect is_cleared_within_a_minute(phone)
    wait(5s)
    expect complaints(phone).is_empty()
    expect own_sessions(ann) == if is_deleted { [] } else { [bad(1)] }
  })
}

test "an answer is saved once, whatever becomes of its request or its tab"
    with scenarios, test_tabs {
  set_time_limit(3m)
  play(() => {
    Team { ann, .. } = team_with_activities()
    var tab = ann.open_tab("/")
    time(tab, "Chess", 30s)
    tab.set_network(each(:lost_request(100), :lost_reply(100), :late_request(25s), :offline))
    answer(tab, 1, "Worthwhile")
    match each("stays", "reloads", "closes") {
      "stays" => wait(1m)
      "reloads" => tab.reload()
      else => {
        tab.close()
        tab = ann.open_tab("/")
      }
    }

    tab.set_network(:ok)
    wait(1m)
    expect own_sessions(ann) == [good(1)] and to_review(tab).is_empty()
    expect complaints(tab).is_empty()
  })
}

test "an answer waits for a server that's down" with scenarios, test_tabs {
  play(() => {
    Team { ann, .. } = team_with_activities()
    tab = ann.open_tab("/")
    time(tab, "Chess", 30s)
    kill()
    answer(tab, 1, "Worthwhile")
    wait(5m)
    start([])
    expect is_cleared_within_a_minute(tab) and own_sessions(ann) == [good(1)]
  })
}

// ## When the list of activities changes

const deleted = "This activity has been deleted, so the session can only be discarded."

fn discard_chess(tab: BrowserTab) {
  on_list(tab, () => {
    expect tab.count(css(".sessions :is(button, input)")) == 1
    tab.click("Discard Chess")
    tab.click("Discard")
  })
}

test "a deleted activity's session holds up no other, and a retired one's is saved"
    with scenarios, test_tabs {
  play(() => {
    Team { ann, lee, .. } = team_with_activities()
    haiku_id = activity_id(ann, "Haiku")
    chess_id = activity_id(ann, "Chess")
    tab = ann.open_tab("/")
    tab.set_network(:offline)
    for place, title in ["Chess", "Haiku"] {
      time(tab, title, 30s)
      answer(tab, place + 1, "Worthwhile")
    }

    delete_activity(lee, chess_id)
    rename_activity(lee, haiku_id, "Short poems")
    lee.send(
      Server.activities.set_retired(Seen.of(lee.send(Server.activities.one(haiku_id))), true)
    )

    tab.set_network(:ok)
    expect becomes_true(1m, () => tab.is_visible("To review: 1"))
    expect ann.send(Server.reviews.mine(Query {})).rows.map(it => it.title) == ["Short poems"]
    if each(false, true) { tab.reload() }
    expect to_review(tab) == ["Chess, 1 min, Finished, {deleted}"]
    discard_chess(tab)
    tab.reload()
    expect to_review(tab).is_empty() and complaints(tab).is_empty()
  })
}

test "a session says that its activity was deleted before it's answered" with scenarios, test_tabs {
  play(() => {
    Team { ann, lee, .. } = team_with_activities()
    chess_id = activity_id(ann, "Chess")
    tab = ann.open_tab("/")
    tab.click("Start Chess")
    delete_activity(lee, chess_id)
    wait(30s)
    expect read_steps(tab) == "The steps can't be found. This activity may have been deleted."
    tab.click("Finish")
    expect to_review(tab) == ["Chess, 1 min, Finished, {deleted}"]
    discard_chess(tab)
    expect to_review(tab).is_empty() and complaints(tab).is_empty()
  })
}

test "a session follows its activity's new title, and not a new activity with its old one"
    with scenarios, test_tabs {
  play(() => {
    Team { ann, lee, .. } = team_with_activities()
    tab = ann.open_tab("/")
    for title in ["Haiku", "Chess"] { time(tab, title, 30s) }
    tab.click("Start Haiku")
    rename_activity(lee, activity_id(lee, "Haiku"), "Short poems")
    delete_activity(lee, activity_id(lee, "Chess"))
    _ = add_activity(lee, "Chess")
    wait(1m)
    expect tab.texts(css(".timer .title")) == ["Short poems"]
    expect to_review(tab) == ["Short poems, 1 min, Finished", "Chess, 1 min, Finished, {deleted}"]
    expect groups(tab) == "Short poems /  / Chess"
  })
}

test "a tab that hasn't heard of a new activity doesn't call it deleted" with scenarios, test_tabs {
  play(() => {
    Team { ann, lee, .. } = team_with_activities()
    behind = ann.open_tab("/")
    behind.hide()
    _ = add_activity(lee, "Origami")
    tab = ann.open_tab("/")
    tab.set_network(:offline)
    time(tab, "Origami", 30s)
    behind.show()
    wait(10s)
    expect not behind.has_text(css("main"), "Origami")
    expect to_review(behind) == ["Origami, 1 min, Finished"]
  })
}
