// The example in README.md, step by step.
import test_tabs { css, open_tab, role }
import server/scenarios
import ./helpers/screens { fill_in, ranking, scores, sign_in_by_form }
import ./main { play }

test "the example gives the rankings that it shows" with scenarios, test_tabs {
  set_time_limit(2m)
  play(() => {
    tab = open_tab("/")
    sign_in_by_form(tab, "admin", "a-password")
    for (title, subject) in [("Atlas", "world"), ("Chess", "games"), ("Haiku", "writing")] {
      tab.click(css("nav a", text: "Activities"))
      tab.click("Add an activity")
      tab.type("Title", title)
      tab.type("Subject", subject)
      tab.click("Add to the list")
    }

    tab.click("My reviews")
    for (title, minutes, ending, verdict) in [
      ("Haiku", "4", "Interrupted", "Worthwhile"),
      ("Haiku", "8", "Interrupted", "Not worthwhile"),
      ("Haiku", "10", "Finished", "Worthwhile"),
      ("Chess", "5", "Interrupted", "Not worthwhile"),
      ("Chess", "20", "Finished", "Worthwhile"),
      ("Atlas", "15", "Finished", "Worthwhile"),
    ] {
      tab.click("Review a session")
      tab.type("Activity", title)
      tab.click(role(:option, title))
      fill_in(tab, minutes, ending, verdict)
      tab.click("Save review")
    }

    tab.click("Find")
    expect ranking(tab) == "Haiku (2 times) / Chess / Atlas"
    expect tab.texts(css(".score strong")) == ["66%", "0%"]
    expect scores(tab) == ["2 of 3 worthwhile", "0 of 1 worthwhile"]
    expect tab.is_visible("Shortest session so far: 15 min")

    tab.click("20 minutes")
    expect ranking(tab) == "Atlas (once), Haiku (2 times), Chess (once) /  / "
    expect tab.texts(css(".score strong")) == ["100%", "66%", "50%"]
  })
}
