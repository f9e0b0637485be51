// Scenes of how Find shows what has worked for the teacher who is looking.
import test_tabs { BrowserTab, css }
import server/scenarios { TestClient }
import ./activities { add_activity }
import ./main { play }
import ./people { invited }
import ./reviews { bad, good, review }

data Teachers { ann: TestClient, bo: TestClient, lee: TestClient }

// Lee is the lead teacher.
fn teachers() -> Teachers {
  Teachers { ann: invited("ann").0, bo: invited("bo").0, lee: invited("lee", :lead).0 }
}

// Those that went well, went badly and are untried, as in "Haiku (once), Atlas / Chess / Dice".
fn ranking(tab: BrowserTab) -> Text {
  ["#went-well ol", "#went-badly ol", "#untried ul"]
    .map(list => {
      rows = List.filled_by(tab.count(css("{list} h3")), i => "{list} > li:nth-child({i + 1})")
      rows.map(row => title_and_count(tab, row)).join(", ")
    })
    .join(" / ")
}

fn title_and_count(tab: BrowserTab, row: Str) -> Text {
  title = tab.texts(css("{row} h3")).join("")
  [words] = tab.texts(css("{row} .own")) else return title
  "{title} ({words.strip_prefix("Worked for you ") else panic("it says {words}")})"
}

fn figures(tab: BrowserTab) -> List<Text> { tab.texts(css(".score small")) }

// Case 3.
test "each teacher sees their own counts, which don't outweigh a better record"
    with scenarios, test_tabs {
  play(() => {
    Teachers { ann, bo, lee } = teachers()
    review(bo, add_activity(lee, "Atlas"), [good(5), good(5)])
    review(ann, add_activity(lee, "Chess"), [good(5)])
    review(ann, add_activity(lee, "Haiku"), [good(5), good(5), good(5), bad(5)])
    tabs = [ann, bo, lee].map(it => it.open_tab("/"))
    expect tabs.map(tab => ranking(tab)) == [
      "Atlas, Chess (once), Haiku (3 times) /  / ",
      "Atlas (2 times), Chess, Haiku /  / ",
      "Atlas, Chess, Haiku /  / ",
    ]

    for tab in tabs {
      expect figures(tab) == ["2 of 2 worthwhile", "1 of 1 worthwhile", "3 of 4 worthwhile"]
    }
  })
}

test "a count leaves out sessions that took longer than the teacher has" with scenarios, test_tabs {
  play(() => {
    Teachers { ann, lee, .. } = teachers()
    review(ann, add_activity(lee, "Haiku"), [good(10), good(11, :interrupted)])
    tab = ann.open_tab("/")
    expect ranking(tab) == "Haiku (once) /  / "
    tab.click("15 minutes")
    expect ranking(tab) == "Haiku (2 times) /  / "
    tab.click("5 minutes")
    expect ranking(tab) == " /  / Haiku"
  })
}
