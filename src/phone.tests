// How the screens fit a phone. These need layout, so they run in Chromium.
import test_tabs { BoundingBox, css }
import server/scenarios { wait }
import ./helpers/lessons { activity_id, add_activity, bad, good, review }
import ./helpers/rounds { in_session, time, to_review }
import ./helpers/team { Team, team_with_activities }
import ./main { play }

fn bottom(box: BoundingBox) -> F64 { box.y + box.height }

test "on a phone, the list takes no room from the ranking, and no notice covers a button"
    with scenarios, test_tabs {
  set_time_limit(3m)
  play(() => {
    tab = team_with_activities().lee.open_tab("/")
    tab.resize(360, 740)
    height = tab.bounding_box(css("main")).height
    for _ in 0..5 { time(tab, "Haiku", 1s) }
    expect tab.bounding_box(css("main")).height == height
    expect not tab.overflows_horizontally(css("html"))

    tab.set_network(:offline)
    wait(10s)
    bar = tab.bounding_box(css("header nav"))
    expect tab.has_text(css("#notices"), "couldn't be brought up to date")
    expect bottom(tab.bounding_box(css("#notices"))) <= bar.y
    expect tab.bounding_box("To review: 5").overlaps(bar)

    // A step fails if something covers what it taps.
    tab.tap("To review: 5")
    expect tab.bounding_boxes(css(".sessions button")).all(it => min(it.width, it.height) >= 44.0)
    for place in reverse 1..=5 {
      wait(1s)
      tab.tap(in_session(place, "button", "Not worthwhile"))
    }

    tab.tap("Close")
    expect to_review(tab).count(it => it.ends_with("Not worthwhile, Waiting to send")) == 5
  })
}

test "on a phone, each of My reviews takes three lines" with scenarios, test_tabs {
  set_time_limit(3m)
  play(() => {
    Team { ann, lee, .. } = team_with_activities()
    review(ann, add_activity(lee, "Paper cranes ".repeat(6)), [bad(240, :interrupted)])
    tab = ann.open_tab("/reviews")
    for width in [320, 390, 740] {
      tab.resize(width, 740)
      [title, minutes, ending, verdict, written, buttons] =
        tab.bounding_boxes(css("tbody td")) else panic("a review has six cells")
      expect [title, minutes, ending, verdict, written].all(it => it.height < 30.0)
      expect bottom(title) <= verdict.y and bottom(verdict) <= written.y
      expect [minutes, ending].all(it => verdict.y <= it.y and bottom(it) <= bottom(verdict))
      expect bottom(buttons) <= verdict.y and not buttons.overlaps(tab.bounding_box(css("tbody a")))
      expect not tab.overflows_horizontally(css("html, .own-reviews"))
    }
  })
}

test "on a phone, a teacher's count adds one line to an activity" with scenarios, test_tabs {
  set_time_limit(3m)
  play(() => {
    Team { ann, lee, .. } = team_with_activities()
    chess_id = activity_id(ann, "Chess")
    review(ann, chess_id, List.filled(100, good(5)))
    (own, others) = (ann.open_tab("/"), lee.open_tab("/"))
    chess = css(".ranked > li:first-child")
    for width in [320, 390, 740] {
      for tab in [own, others] { tab.resize(width, 740) }
      expect own.has_text(chess, "Worked for you 100 times")
      expect 0.0 < own.bounding_box(chess).height - others.bounding_box(chess).height < 30.0
      expect not own.overflows_horizontally(css("html"))
    }
  })
}
