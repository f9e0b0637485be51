// Signing in, mail, and what staff do to accounts, all without the page. Someone called "ann" has
// the address ann@example.com, and the password "a-password".
import server/scenarios {
  Checkpoint, TestClient, anonymous, as_user, becomes_true, checkpoint, consistently, last_as_reply,
  wait,
}
import ../account
import ../people
import ../reset
import ../roles { Role }

// ## Signing in

// The settings in `play` add an admin, who is `signed_in("admin")`.
pub fn signed_in(name: Str) -> TestClient {
  signing_in = Server.account.sign_in("{name}@example.com", "a-password")
  as_user(name).with_login(anonymous().post_call(signing_in))
}

pub fn can_sign_in(name: Str) -> Bool {
  anonymous().send(Server.account.sign_in("{name}@example.com", "a-password")) catch e {
    expect e.kind is :forbidden | :invalid
    return false
  }

  true
}

// ## Mail

// Returns the code at the end of the link in the newest mail to them.
pub fn mailed_code(name: Str, since: Checkpoint) -> Text {
  to_them: Text = "MAIL {name.lower_ascii()}@example.com"
  expect becomes_true(20s, () => not since.outgoing_calls(to_them).is_empty())
  line = copy last_as_reply(since.outgoing_calls(to_them)).body.lines()[0]
  Text(line.cut('#').1 else panic("the mail starts with a link"))
}

pub fn gets_no_mail(name: Str, since: Checkpoint) -> Bool {
  consistently(20s, () => since.outgoing_calls("MAIL {name}@example.com").is_empty())
}

// ## Invitations

// Returns someone who has accepted the admin's invitation, and their account's id.
pub fn invited(name: Str, role: Role = :teacher) -> (TestClient, Text) {
  admin = signed_in("admin")
  anonymous().send(Server.reset.set_password(invite(admin, name, role), "a-password"))
  (signed_in(name), id_of(admin, name))
}

// Returns the code in the link that's mailed to them.
pub fn invite(sender: TestClient, name: Str, role: Role = :teacher) -> Text {
  since = checkpoint()
  sender.send(Server.people.invite(name, "{name}@example.com", role))
  mailed_code(name, since)
}

// Returns whether the link was accepted, and its holder could then sign in.
pub fn joins(name: Str, code: Str) -> Bool {
  anonymous().send(Server.reset.set_password(code, "a-password")) catch e {
    expect e.code == "bad-link"
    return false
  }

  can_sign_in(name)
}

// Those who are listed as invited, in the order that they first were.
pub fn invitees(staff: TestClient) -> List<Text> {
  staff.send(Server.people.list()).filter(it => it.is_invited).map(it => it.name)
}

// Invites guest1, guest2 and so on.
pub fn invite_guests(sender: TestClient, count: Int) {
  for number in 1..=count {
    sender.send(Server.people.invite("guest{number}", "guest{number}@example.com", :teacher))
  }

  wait(1m)  // for their mail
}

pub const at_limit =
  "You have 200 invitations waiting. Withdraw one, or wait until one is accepted."

// ## Changes to an account

pub fn id_of(staff: TestClient, name: Str) -> Text {
  everyone = staff.send(Server.people.list())
  copy (everyone.first_where(it => it.email == "{name}@example.com") else panic("not listed")).id
}

pub fn disable(staff: TestClient, name: Str) {
  staff.send(Server.people.set_disabled(id_of(staff, name), true))
}

pub fn enable(staff: TestClient, name: Str) {
  staff.send(Server.people.set_disabled(id_of(staff, name), false))
}

pub fn give_role(staff: TestClient, name: Str, role: Role) {
  staff.send(Server.people.set_role(id_of(staff, name), role))
}
