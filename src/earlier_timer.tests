// Scenes of a device on which an earlier release left a timer.
import test_tabs { BrowserTab, css }
import server/scenarios { TestClient, wait }
import ./helpers/lessons { activity_id, bad, good, own_sessions }
import ./helpers/rounds { answer, on_list, read_steps, to_review }
import ./helpers/team { Team, team_with_activities }
import ./main { play }
import ./reviews

// Returns a tab that has just been opened where that release left a timer of Haiku, from 8:50.
fn with_old_timer(teacher: TestClient, stopped: Str) -> BrowserTab {
  (tab, haiku_id) = (teacher.open_tab("/"), activity_id(teacher, "Haiku"))
  start = `{"activity_id":"` + haiku_id + `","title":"Haiku","started_at":"2027-03-01T08:50:00Z"`
  tab.store(:local, "timer", start + `,"stopped":` + stopped + "}", is_heard: false)
  tab.reload()
  tab
}

test "an old timer that's running goes on, and has its steps" with scenarios, test_tabs {
  play(() => {
    Team { ann, .. } = team_with_activities()
    tab = with_old_timer(ann, "null")
    expect tab.texts(css("[role=timer]")) == ["10:00"]
    expect read_steps(tab) == "Count the syllables. / A pencil"
    tab.click("Finish")
    answer(tab, 1, "Worthwhile")
    expect own_sessions(ann) == [good(11)]
  })
}

test "an old timer that was stopped is on the list, once" with scenarios, test_tabs {
  play(() => {
    Team { ann, .. } = team_with_activities()
    id = each(`,"id":7`, `,"id":null`, "")
    tab = with_old_timer(ann, `{"minutes":4,"ending":"interrupted"` + id + "}")
    for each_tab in [tab, ann.open_tab("/")] {
      each_tab.reload()
      expect to_review(each_tab) == ["Haiku, 4 min, Interrupted"]
      expect each_tab.is_enabled("Start Chess") and each_tab.count(css(".timer")) == 0
    }

    on_list(tab, () => { expect tab.is_visible("Stopped Mar 1, 2027, 8:54 AM") })
    answer(tab, 1, "Worthwhile")
    expect to_review(tab).is_empty() and own_sessions(ann) == [good(4, :interrupted)]
  })
}

test "an old timer that ran too long says when it started" with scenarios, test_tabs {
  play(() => {
    Team { ann, .. } = team_with_activities()
    tab = with_old_timer(ann, `{"minutes":null,"ending":"finished","id":7}`)
    expect to_review(tab) == ["Haiku,  min, Finished"]
    on_list(tab, () => { expect tab.is_visible("Started Mar 1, 2027, 8:50 AM") })
  })
}

test "an old timer whose review was saved doesn't ask again" with scenarios, test_tabs {
  play(() => {
    Team { ann, .. } = team_with_activities()
    haiku_id = activity_id(ann, "Haiku")
    _ = ann.send(Server.reviews.add(haiku_id, bad(4), 7))
    tab = with_old_timer(ann, `{"minutes":4,"ending":"finished","id":7}`)
    wait(1s)
    tab.reload()
    expect to_review(tab).is_empty() and own_sessions(ann) == [bad(4)]
  })
}
