// The people whom scenes start with. A scene that needs only one or two has them `invited`.
import server/scenarios { TestClient }
import ../../share/activity { Details }
import ../activities
import ./accounts { invited }
import ./lessons { add_activity, details_for, good, review }

// Ann and Bo are teachers, Lee and Kim are lead teachers, and Ada is an admin.
pub data Team { ann: TestClient, bo: TestClient, lee: TestClient, kim: TestClient, ada: TestClient }

pub fn team() -> Team {
  Team {
    ann: invited("ann").0,
    bo: invited("bo").0,
    lee: invited("lee", :lead).0,
    kim: invited("kim", :lead).0,
    ada: invited("ada", :admin).0,
  }
}

// Haiku has steps, materials and one review, by Lee. Chess has none of those.
pub fn team_with_activities() -> Team {
  staff = team()
  haiku = Details { ..details_for("Haiku"), steps: "Count the syllables.", materials: "A pencil" }
  review(staff.lee, staff.lee.send(Server.activities.add(haiku)), [good(6)])
  _ = add_activity(staff.lee, "Chess")
  staff
}
