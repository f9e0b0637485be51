// The staff and the steps that the tests of invitations and of disabling share.
import server/scenarios { TestClient }
import ./helpers/accounts { invited }
import ./helpers/lessons { add_activity, good, review }

pub data Team {
  ada: TestClient,
  bea: TestClient,
  lee: TestClient,
  kim: TestClient,
  ann: TestClient,
  origami_id: Text,
}

// Ada and Bea are admins, Lee and Kim are lead teachers, and Ann is a teacher with one review.
pub fn team() -> Team {
  (ada, bea) = (invited("ada", :admin).0, invited("bea", :admin).0)
  (lee, kim, ann) = (invited("lee", :lead).0, invited("kim", :lead).0, invited("ann").0)
  origami_id = add_activity(lee, "Origami")
  review(ann, origami_id, [good(5)])
  Team { ada, bea, lee, kim, ann, origami_id }
}
