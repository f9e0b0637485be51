// Scenes of a teacher's round: timing sessions, answering them, and sending the answers.
import test_tabs { BrowserTab, css }
import server/scenarios { TestClient, wait }
import ../share/activity { Details }
import ./activities { add_activity, details_for }
import ./main { play }
import ./people { invited }
import ./reviews { good, review }

pub data Ward { ann: TestClient, lee: TestClient, haiku_id: Text, chess_id: Text }

// Ann is a teacher, and Lee is a lead teacher. Haiku has one review, by Lee, and Chess has none.
pub fn ward() -> Ward {
  (ann, lee) = (invited("ann").0, invited("lee", :lead).0)
  haiku = Details { ..details_for("Haiku"), steps: "Count the syllables.", materials: "A pencil" }
  haiku_id = lee.send(Server.activities.add(haiku))
  review(lee, haiku_id, [good(6)])
  chess_id = add_activity(lee, "Chess")
  Ward { ann, lee, haiku_id, chess_id }
}

pub fn read_steps(tab: BrowserTab) -> Text {
  tab.click("Steps")
  tab.texts(css(".timer .steps p")).join(" / ")
}

test "a timer shows its own activity's steps and materials, with no network"
    with scenarios, test_tabs {
  play(() => {
    tab = ward().ann.open_tab("/")
    tab.set_network(:offline)
    (title, steps) = each(
      ("Haiku", "Count the syllables. / A pencil"),
      ("Chess", "No steps have been written yet."),
    )
    tab.click("Start {title}")
    expect read_steps(tab) == steps and tab.is_enabled("Cut short")
  })
}
