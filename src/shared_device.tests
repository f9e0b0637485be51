// Scenes of what becomes of a teacher's timed sessions when their sign-in ends.
import test_tabs { BrowserTab, css, open_tab }
import server/scenarios { wait }
import ./account { sign_in_by_form, signed_in }
import ./main { play }
import ./people { invited }
import ./team { disable, enable }
import ./timing { time, to_review, ward }

// Ann signs in on the ward's tablet, times two sessions, and starts a third.
fn busy_tablet() -> BrowserTab {
  tablet = open_tab("/")
  sign_in_by_form(tablet, "ann", "a-password")
  time(tablet, "Haiku", 30s, "Cut short")
  time(tablet, "Chess", 30s)
  tablet.click("Start Haiku")
  expect_all_there(tablet)
  tablet
}

fn expect_all_there(tab: BrowserTab) {
  expect tab.count(css(".timer")) == 1
  expect to_review(tab) == ["Haiku, 1 min, Interrupted", "Chess, 1 min, Finished"]
}

fn expect_none_there(tab: BrowserTab, name: Str) {
  expect tab.count(css(".timer, .to-review")) == 0
  tab.visit("/")
  expect tab.has_text(css(".account-link"), name)
  expect tab.count(css(".timer, .to-review")) == 0 and tab.is_enabled("Start Haiku")
}

test "the timer and the list go at a sign-out, whoever signs in next" with scenarios, test_tabs {
  set_time_limit(2m)
  play(() => {
    _ = (ward(), invited("bo"))
    (tablet, other_tab) = (busy_tablet(), open_tab("/activities"))
    expect_all_there(other_tab)
    tablet.click("Your account")
    tablet.click("Sign out")
    for tab in [tablet, other_tab] { expect tab.count(css(".timer, .to-review")) == 0 }

    next = each("ann", "bo")
    sign_in_by_form(tablet, next, "a-password")
    for tab in [tablet, other_tab] { expect_none_there(tab, next) }
  })
}

test "they go at a sign-out that the server doesn't hear of" with scenarios, test_tabs {
  play(() => {
    _ = ward()
    tablet = busy_tablet()
    tablet.click("Your account")
    tablet.set_network(:offline)
    tablet.click("Sign out")
    wait(1m)
    tablet.set_network(:ok)
    tablet.visit("/")
    sign_in_by_form(tablet, "ann", "a-password")
    expect_none_there(tablet, "ann")
  })
}

test "if a sign-in ends with no sign-out, only its own teacher gets them back"
    with scenarios, test_tabs {
  play(() => {
    _ = (ward(), invited("bo"))
    (tablet, admin) = (busy_tablet(), signed_in("admin"))
    disable(admin, "ann")
    enable(admin, "ann")
    wait(1m)
    expect tablet.is_visible("Your session has ended.")

    next = each("ann", "bo")
    sign_in_by_form(tablet, next, "a-password")
    if next == "ann" { expect_all_there(tablet) } else { expect_none_there(tablet, next) }
  })
}
