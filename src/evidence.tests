import calls { Seen }
import test_tabs { BrowserTab, css }
import server/scenarios { anonymous, wait }
import server/two_worlds
import ./activities
import ./helpers/accounts { invited }
import ./helpers/lessons { add_activity, bad, good, review }
import ./main { play }
import ./reviews

// Gives the top and the height of one part of each of the chart's columns.
fn bars(tab: BrowserTab, part: Str) -> Text {
  columns = List.filled_by(6, i => css(".chart li:nth-child({i + 1}) .{part}"))
  columns
    .map(bar => "{tab.attribute(bar, "y") else ""}+{tab.attribute(bar, "height") else ""}")
    .join(" ")
}

test "an activity's figures, chart and table match its reviews" with scenarios, test_tabs {
  play(() => {
    ((ann, _), (lead, _)) = (invited("ann"), invited("lee", :lead))
    id = add_activity(lead, "Chess")
    review(lead, id, [good(31), bad(5, :interrupted), good(10), good(6, :interrupted)])
    review(ann, id, [bad(10, :interrupted), good(8), good(30)])
    review(ann, add_activity(lead, "Haiku"), [good(2, :interrupted)])

    tab = ann.open_tab("/activities/{id}")
    expect tab.texts(css(".stats dd")) == ["6 min", "5 of 7", "1 of 3"]
    expect tab.texts(css(".chart strong"))
      == ["1–5 min", "6–10 min", "11–15 min", "16–20 min", "21–30 min", "31+ min"]
    expect tab.texts(css(".chart small")) == ["0 of 1", "3 of 4", "–", "–", "1 of 1", "1 of 1"]
    expect bars(tab, "worthwhile") == "100%+0% 25%+75% 100%+0% 100%+0% 75%+25% 75%+25%"
    expect bars(tab, "not-worthwhile") == "75%+25% 0%+25% 100%+0% 100%+0% 75%+0% 75%+0%"

    expect tab.texts(css("tbody td")).chunks(4).map(row => row.join(", ")) == [
      "lee, 5, Interrupted, Not worthwhile",
      "lee, 6, Interrupted, Worthwhile",
      "ann, 8, Finished, Worthwhile",
      "lee, 10, Finished, Worthwhile",
      "ann, 10, Interrupted, Not worthwhile",
      "ann, 30, Finished, Worthwhile",
      "lee, 31, Finished, Worthwhile",
    ]

    tab.click("Activities")
    expect tab.texts(css("tbody td:nth-child(n+4)"))
      == ["7", "6 min", "1 of 3", "1", "2 min", "1 of 1"]
  })
}

test "coming from the ranking, an activity says how it went in that time"
    with scenarios, test_tabs {
  play(() => {
    (lead, _) = invited("lee", :lead)
    review(lead, add_activity(lead, "Chess"), [bad(5), good(20), good(25)])
    (minutes, expected) = each(
      (1, "Untried in 1 minute or less."),
      (19, "Went badly in 19 minutes or less: 0 of 1 worthwhile."),
      (20, "Went well in 20 minutes or less: 1 of 2 worthwhile."),
    )
    tab = lead.open_tab("/?minutes={minutes}")
    tab.click("Chess")
    expect tab.texts(css(".alert")) == [expected]
  })
}

test "an activity with no reviews says so, and one with many has pages" with scenarios, test_tabs {
  play(() => {
    (lead, _) = invited("lee", :lead)
    id = add_activity(lead, "Chess")
    tab = lead.open_tab("/activities/{id}")
    expect tab.is_visible("Nobody has reviewed this activity yet.")
    review(lead, id, List.filled_by(12, i => good(i + 1)))
    tab.reload()
    tab.click("Next page")
    expect tab.texts(css("tbody td:nth-child(2)")) == ["11", "12"]
  })
}

// Ann writes two reviews an hour apart, in one order or the other. Bo, a lead teacher, then makes
// every call, and the test fails if any reply differs.
test "no query tells a colleague which of two reviews came first" with scenarios {
  set_time_limit(5m)
  two_worlds.run(play, worlds => {
    ((ann, _), (bo, _)) = (invited("ann"), invited("bo", :lead))
    id = add_activity(bo, "Chess")
    _ = worlds.secretly_either(
      owner: ann,
      outsiders: [bo, anonymous()],
      () => {
        reply = ann.post_call(Server.reviews.add(id, good(5)))
        wait(1h)
        review(ann, id, [bad(5)])
        reply
      },
      () => {
        review(ann, id, [bad(5)])
        wait(1h)
        ann.post_call(Server.reviews.add(id, good(5)))
      },
    )
  })
}

// These say whether a review's id exists. Only its author is sent that id, and it can't be guessed,
// but the test would hand it to Bo.
const by_review_id: [Str] = ["POST /_calls/reviews/update", "POST /_calls/reviews/delete"]

// In the test above, both worlds have a review at each of the same two times, so a "last reviewed"
// time would pass. Here Ann's only review comes at the start of an hour, or at its end.
test "no query or refusal tells a colleague when a review was written" with scenarios {
  set_time_limit(5m)
  two_worlds.run(play, worlds => {
    ((ann, _), (bo, _)) = (invited("ann"), invited("bo", :lead))
    id = add_activity(bo, "Chess")
    _ = worlds.secretly_either(
      owner: ann,
      outsiders: [copy bo, anonymous()],
      () => {
        reply = ann.post_call(Server.reviews.add(id, good(5)))
        wait(1h)
        reply
      },
      () => {
        wait(1h)
        ann.post_call(Server.reviews.add(id, good(5)))
      },
    )

    // The calls that the test makes up wouldn't get as far as this refusal.
    for activity_id in [add_activity(bo, "Haiku"), copy id] {
      deleting = Server.activities.delete(Seen.of(bo.send(Server.activities.one(activity_id))))
      expect bo.post_call(deleting).contains("reviews") == (activity_id == id)
    }
  }, except: by_review_id)
}
