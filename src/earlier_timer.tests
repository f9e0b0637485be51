// Scenes of a device on which an earlier release left a timer.
import json
import test_tabs { BrowserTab, css }
import server/scenarios { TestClient, wait }
import ./helpers/lessons { activity_id, bad, good, own_sessions }
import ./helpers/rounds { answer, complaints, on_list, read_steps, to_review }
import ./helpers/team { Team, team_with_activities }
import ./main { play }
import ./reviews

// A timer of Haiku from 8:50, with these fields too.
fn old_timer(teacher: TestClient, fields: Str) -> Text {
  start = `{"activity_id":"` + activity_id(teacher, "Haiku") + `","title":"Haiku"`
  start + `,"started_at":"2027-03-01T08:50:00Z",` + fields + "}"
}

// Returns a tab that has just been opened where that timer was left.
fn with_old_timer(teacher: TestClient, fields: Str) -> BrowserTab {
  tab = teacher.open_tab("/")
  tab.store(:local, "timer", old_timer(teacher, fields), is_heard: false)
  tab.reload()
  tab
}

// How the release that brought in the list stopped one.
const stopped_with_time =
  `"stopped":{"minutes":4,"ending":"finished","id":7,"at":"2027-03-01T08:53:10Z"},"id":7`

test "an old timer that's running goes on, and has its steps" with scenarios, test_tabs {
  play(() => {
    Team { ann, .. } = team_with_activities()
    tab = with_old_timer(ann, each(`"stopped":null`, `"id":7`))
    expect tab.texts(css("[role=timer]")) == ["10:00"]
    expect read_steps(tab) == "Count the syllables. / A pencil"
    tab.click("Finish")
    answer(tab, 1, "Worthwhile")
    expect own_sessions(ann) == [good(11)] and complaints(tab).is_empty()
  })
}

test "an old timer that was stopped is on the list, once" with scenarios, test_tabs {
  play(() => {
    Team { ann, .. } = team_with_activities()
    id = each(`,"id":7`, `,"id":null`, "")
    tab = with_old_timer(ann, `"stopped":{"minutes":4,"ending":"interrupted"` + id + "}")
    for each_tab in [tab, ann.open_tab("/")] {
      each_tab.reload()
      expect to_review(each_tab) == ["Haiku, 4 min, Interrupted"]
      expect each_tab.is_enabled("Start Chess") and each_tab.count(css(".timer")) == 0
    }

    on_list(tab, () => { expect tab.is_visible("Stopped Mar 1, 2027, 8:54 AM") })
    answer(tab, 1, "Worthwhile")
    expect to_review(tab).is_empty() and own_sessions(ann) == [good(4, :interrupted)]
  })
}

test "an old timer that ran too long says when it started" with scenarios, test_tabs {
  play(() => {
    Team { ann, .. } = team_with_activities()
    tab = with_old_timer(ann, `"stopped":{"minutes":null,"ending":"finished","id":7}`)
    expect to_review(tab) == ["Haiku,  min, Finished"]
    on_list(tab, () => { expect tab.is_visible("Started Mar 1, 2027, 8:50 AM") })
  })
}

test "an old timer whose review was saved doesn't ask again" with scenarios, test_tabs {
  play(() => {
    Team { ann, .. } = team_with_activities()
    haiku_id = activity_id(ann, "Haiku")
    _ = ann.send(Server.reviews.add(haiku_id, bad(4), 7))
    tab = with_old_timer(ann, `"stopped":{"minutes":4,"ending":"finished","id":7}`)
    wait(1s)
    tab.reload()
    expect to_review(tab).is_empty() and own_sessions(ann) == [bad(4)]
  })
}

test "an old timer that had its stopping time keeps that, and its id" with scenarios, test_tabs {
  play(() => {
    Team { ann, .. } = team_with_activities()
    tab = with_old_timer(ann, stopped_with_time)
    expect to_review(tab) == ["Haiku, 4 min, Finished"] and tab.count(css(".timer")) == 0
    on_list(tab, () => { expect tab.is_visible("Stopped Mar 1, 2027, 8:53 AM") })
    answer(tab, 1, "Worthwhile")
    expect own_sessions(ann) == [good(4)] and ann.send(Server.reviews.is_reviewed(7))
  })
}

test "a session that an old tab has just stopped isn't lost to the next Start"
    with scenarios, test_tabs {
  play(() => {
    Team { ann, .. } = team_with_activities()
    tab = ann.open_tab("/")
    fields = each(stopped_with_time, `"stopped":{"minutes":4,"ending":"finished"}`)
    tab.store(:local, "timer", old_timer(ann, fields), is_heard: each(true, false))
    tab.click("Start Chess")
    expect tab.texts(css(".timer .title")) == ["Chess"]
    expect to_review(tab) == ["Haiku, 4 min, Finished"] and complaints(tab).is_empty()
  })
}

test "a timer that an old tab has just started isn't replaced" with scenarios, test_tabs {
  play(() => {
    Team { ann, .. } = team_with_activities()
    tab = ann.open_tab("/")
    tab.store(:local, "timer", old_timer(ann, each(`"stopped":null`, `"id":7`)), is_heard: false)
    tab.click("Start Chess")
    expect tab.texts(css(".timer .title")) == ["Haiku"] and complaints(tab).is_empty()
  })
}

// An old tab won't save over a timer that has any other field, and so couldn't stop it.
test "a running timer is stored with just the fields that an old tab knows"
    with scenarios, test_tabs {
  play(() => {
    tab = team_with_activities().ann.open_tab("/")
    tab.click("Start Haiku")
    stored = json.decode<Map<Text, json.RawJson>>(tab.stored(:local, "timer") else "")
    expect stored.keys().sorted() == ["activity_id", "id", "started_at", "title"]
  })
}
