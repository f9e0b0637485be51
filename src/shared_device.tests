// Scenes of what becomes of a teacher's timed sessions when their sign-in ends.
import test_tabs { BrowserTab, css, open_tab }
import extra/data_table { Query }
import server/scenarios { anonymous, checkpoint, move_clock, wait }
import ./evidence
import ./helpers/accounts { disable, enable, mailed_code, signed_in }
import ./helpers/lessons { activity_id, add_activity, good, own_sessions }
import ./helpers/rounds { answer, in_session, on_list, time, to_review }
import ./helpers/screens { choose_new_password, follow_link, sign_in_by_form }
import ./helpers/team { Team, team_with_activities }
import ./main { play }
import ./reset
import ./reviews

// Ann signs in on the ward's tablet, times two sessions, and starts a third.
fn busy_tablet() -> BrowserTab {
  tablet = open_tab("/")
  sign_in_by_form(tablet, "ann", "a-password")
  time(tablet, "Haiku", 30s, "Cut short")
  time(tablet, "Chess", 30s)
  tablet.click("Start Haiku")
  expect_all_there(tablet)
  tablet
}

fn expect_all_there(tab: BrowserTab) {
  expect tab.count(css(".timer")) == 1
  expect to_review(tab) == ["Haiku, 1 min, Interrupted", "Chess, 1 min, Finished"]
}

fn expect_none_there(tab: BrowserTab, name: Str) {
  expect tab.count(css(".timer, .to-review")) == 0
  tab.visit("/")
  expect tab.has_text(css(".account-link"), name)
  expect tab.count(css(".timer, .to-review")) == 0 and tab.is_enabled("Start Haiku")
}

const three_would_be_lost = "3 timed sessions would be lost. Sign out anyway?"

test "Sign out asks first, and then erases the timer and the list, whoever signs in next"
    with scenarios, test_tabs {
  set_time_limit(2m)
  play(() => {
    _ = team_with_activities()
    (tablet, other_tab) = (busy_tablet(), open_tab("/activities"))
    tablet.click("Your account")
    tablet.click("Sign out")
    expect tablet.is_visible(three_would_be_lost)
    tablet.click("Cancel")
    for tab in [tablet, other_tab] { expect_all_there(tab) }

    tablet.click("Sign out")
    tablet.click("Sign out and erase")
    for tab in [tablet, other_tab] { expect tab.count(css(".timer, .to-review")) == 0 }

    next = each("ann", "bo")
    sign_in_by_form(tablet, next, "a-password")
    for tab in [tablet, other_tab] { expect_none_there(tab, next) }
    tablet.click("Your account")
    tablet.click("Sign out")
    expect tablet.is_visible("Sign in")
  })
}

test "a running timer alone is asked about, and so is one session alone" with scenarios, test_tabs {
  play(() => {
    tab = team_with_activities().ann.open_tab("/")
    tab.click("Start Haiku")
    if each(false, true) { tab.click("Finish") }
    tab.visit("/account")
    tab.click("Sign out")
    expect tab.is_visible("1 timed session would be lost. Sign out anyway?")
  })
}

test "a sign-out with no network erases them too, even an answer" with scenarios, test_tabs {
  play(() => {
    Team { ann, .. } = team_with_activities()
    tablet = busy_tablet()
    tablet.set_network(:offline)
    answer(tablet, 1, "Worthwhile")
    tablet.click("Your account")
    tablet.click("Sign out")
    expect tablet.is_visible(three_would_be_lost)
    tablet.click("Sign out and erase")
    wait(1m)
    tablet.set_network(:ok)
    tablet.visit("/")
    sign_in_by_form(tablet, "ann", "a-password")
    expect_none_there(tablet, "ann")
    expect own_sessions(ann).is_empty()
  })
}

test "choosing a new password keeps one's own sessions, and asks about a colleague's"
    with scenarios, test_tabs {
  play(() => {
    _ = team_with_activities()
    (tablet, since, name) = (busy_tablet(), checkpoint(), each("ann", "bo"))
    anonymous().send(Server.reset.send_link("{name}@example.com"))
    follow_link(tablet, mailed_code(name, since), "another-password")
    if name == "bo" {
      expect tablet.is_visible(three_would_be_lost)
      tablet.click("Sign out and erase")
    }

    sign_in_by_form(tablet, name, "another-password")
    if name == "ann" { expect_all_there(tablet) } else { expect_none_there(tablet, name) }
  })
}

test "if a sign-in ends with no sign-out, only its own teacher gets them back"
    with scenarios, test_tabs {
  play(() => {
    _ = team_with_activities()
    (tablet, admin) = (busy_tablet(), signed_in("admin"))
    disable(admin, "ann")
    enable(admin, "ann")
    wait(1m)
    expect tablet.is_visible("Your session has ended.")

    next = each("ann", "bo")
    sign_in_by_form(tablet, next, "a-password")
    if next == "ann" { expect_all_there(tablet) } else { expect_none_there(tablet, next) }
  })
}

// With no network, Ann answers one of two sessions, and then her sign-in expires.
fn expired_tablet() -> BrowserTab {
  tablet = open_tab("/")
  sign_in_by_form(tablet, "ann", "a-password")
  tablet.set_network(:offline)
  for title in ["Haiku", "Chess"] { time(tablet, title, 30s) }
  tablet.click("To review: 2")
  tablet.click(in_session(1, "button", "Worthwhile"))
  move_clock(31 * 24h)
  tablet
}

test "an answer outlasts a sign-in that expires, and is then saved as its teacher's"
    with scenarios, test_tabs {
  play(() => {
    _ = team_with_activities()
    tablet = expired_tablet()
    tablet.set_network(:ok)
    wait(1m)
    expect tablet.is_visible("Your session has ended.") and not tablet.is_visible("Waiting to send")
    if each(false, true) { tablet.reload() }
    sign_in_by_form(tablet, "ann", "a-password")
    wait(1m)
    expect own_sessions(signed_in("ann")) == [good(1)]
    expect to_review(tablet) == ["Chess, 1 min, Finished"]
  })
}

test "a colleague who signs in beside her open tab sees nothing of hers, and gains no review"
    with scenarios, test_tabs {
  play(() => {
    _ = team_with_activities()
    tablet = expired_tablet()

    // Her tab either finds out that her sign-in has ended, or sends its answer just as he signs in.
    if each(false, true) { tablet.set_network(:ok) } else { tablet.set_network(:late_request(3s)) }
    new_tab = open_tab("/")
    sign_in_by_form(new_tab, "bo", "a-password")
    wait(2m)
    for tab in [new_tab, tablet] { expect_none_there(tab, "bo") }
    expect own_sessions(signed_in("ann")).is_empty() and own_sessions(signed_in("bo")).is_empty()

    new_tab.click("Your account")
    new_tab.click("Sign out")
    sign_in_by_form(new_tab, "ann", "a-password")
    expect_none_there(new_tab, "ann")
  })
}

test "a forgotten password keeps a teacher's sessions, and shows a colleague none of them"
    with scenarios, test_tabs {
  set_time_limit(2m)
  play(() => {
    Team { lee, .. } = team_with_activities()
    _ = add_activity(lee, "Atlas")
    tablet = open_tab("/")
    sign_in_by_form(tablet, "ann", "a-password")
    tablet.set_network(:offline)
    for title in ["Haiku", "Chess"] { time(tablet, title, 30s) }
    answer(tablet, 1, "Worthwhile")
    tablet.click("Start Atlas")
    if each(true, false) {
      move_clock(31 * 24h)
    } else {
      disable(lee, "ann")
      enable(lee, "ann")
    }

    tablet.set_network(:ok)
    wait(1m)
    name = each("ann", "bo")
    choose_new_password(tablet, name, "a-password")
    sign_in_by_form(tablet, name, "a-password")
    wait(1m)
    anns = signed_in("ann").send(Server.reviews.mine(Query {})).rows
    if name == "ann" {
      expect anns.map(it => (it.title, it.review.session)) == [("Haiku", good(1))]
      expect to_review(tablet) == ["Chess, 1 min, Finished"]
      expect tablet.texts(css(".timer .title")) == ["Atlas"]
    } else {
      expect_none_there(tablet, "bo")
      expect anns.is_empty() and own_sessions(signed_in("bo")).is_empty()
    }
  })
}

fn has_spare(tab: BrowserTab) -> Bool {
  tab.stored_keys(:unsent).any(it => it.starts_with("spare/"))
}

test "the list has a spare copy for just ten minutes after a sign-in" with scenarios, test_tabs {
  play(() => {
    _ = team_with_activities()
    var tablet = busy_tablet()
    expect has_spare(tablet)
    is_left_open = each(true, false)
    if not is_left_open { tablet.close() }
    wait(10m)
    if not is_left_open { tablet = open_tab("/") }
    expect not has_spare(tablet)
    expect_all_there(tablet)
  })
}

test "a spare copy undoes no discard, no correction and no colleague's sign-in"
    with scenarios, test_tabs {
  play(() => {
    Team { lee, .. } = team_with_activities()
    var tablet = open_tab("/")
    sign_in_by_form(tablet, "ann", "a-password")
    for title in ["Haiku", "Chess"] { time(tablet, title, 30s) }
    on_list(tablet, () => {
      tablet.click("Discard Haiku")
      tablet.click("Discard")
      tablet.type("Minutes", "9")
    })

    expect has_spare(tablet)
    tablet.close()
    disable(lee, "ann")
    enable(lee, "ann")
    tablet = open_tab("/")
    is_bo_first = each(false, true)
    if is_bo_first {
      sign_in_by_form(tablet, "bo", "a-password")
      expect_none_there(tablet, "bo")
      tablet.click("Your account")
      tablet.click("Sign out")
    }

    sign_in_by_form(tablet, "ann", "a-password")
    expect to_review(tablet) == if is_bo_first { [] } else { ["Chess, 9 min, Finished"] }
  })
}

test "nothing is saved for someone who is disabled" with scenarios, test_tabs {
  play(() => {
    Team { lee, .. } = team_with_activities()
    chess_id = activity_id(lee, "Chess")
    tablet = busy_tablet()
    tablet.set_network(:offline)
    answer(tablet, 2, "Worthwhile")
    disable(lee, "ann")
    tablet.set_network(:ok)
    wait(2m)
    expect lee.send(Server.evidence.reviews(chess_id, Query {})).total == 0
  })
}
