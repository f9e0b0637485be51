// The staff and the steps that the tests of invitations and of disabling share.
import test_tabs { BrowserTab, css, in_row }
import server/scenarios { TestClient, anonymous, checkpoint }
import ./account { mailed_code, signed_in }
import ./activities { add_activity }
import ./people { id_of, invited }
import ./reset
import ./reviews { good, review }
import ./roles { Role }

pub data Team {
  ada: TestClient,
  bea: TestClient,
  lee: TestClient,
  kim: TestClient,
  ann: TestClient,
  origami_id: Text,
}

// Ada and Bea are admins, Lee and Kim are lead teachers, and Ann is a teacher with one review.
pub fn team() -> Team {
  (ada, bea) = (invited("ada", :admin).0, invited("bea", :admin).0)
  (lee, kim, ann) = (invited("lee", :lead).0, invited("kim", :lead).0, invited("ann").0)
  origami_id = add_activity(lee, "Origami")
  review(ann, origami_id, [good(5)])
  Team { ada, bea, lee, kim, ann, origami_id }
}

// Returns the code in the link that's mailed to them.
pub fn invite(sender: TestClient, name: Str, role: Role = :teacher) -> Text {
  since = checkpoint()
  sender.send(Server.people.invite(name, "{name}@example.com", role))
  mailed_code(name, since)
}

// Returns whether the link was accepted, and its holder could then sign in.
pub fn joins(name: Str, code: Str) -> Bool {
  anonymous().send(Server.reset.set_password(code, "a-password")) catch e {
    expect e.code == "bad-link"
    return false
  }

  can_sign_in(name)
}

pub fn can_sign_in(name: Str) -> Bool {
  anonymous().send(Server.account.sign_in("{name}@example.com", "a-password")) catch e {
    expect e.kind is :forbidden | :invalid
    return false
  }

  true
}

pub fn disable(staff: TestClient, name: Str) {
  staff.send(Server.people.set_disabled(id_of(staff, name), true))
}

pub fn enable(staff: TestClient, name: Str) {
  staff.send(Server.people.set_disabled(id_of(staff, name), false))
}

pub fn give_role(staff: TestClient, name: Str, role: Role) {
  staff.send(Server.people.set_role(id_of(staff, name), role))
}

// Those who are listed as invited, in the order that they first were.
pub fn invitees(staff: TestClient) -> List<Text> {
  staff.send(Server.people.list()).filter(it => it.is_invited).map(it => it.name)
}

// Picks an item from their menu on the People screen.
pub fn choose(tab: BrowserTab, name: Str, item: Str) {
  tab.click("Change {name}@example.com")
  tab.click(item)
}

// What the People screen shows beside their name.
pub fn labels(tab: BrowserTab, name: Str) -> List<Text> {
  tab.texts(in_row("{name}@example.com", css(".badge")))
}
