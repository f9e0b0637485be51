// Activities and their reviews, without the page.
import calls { Edit, Seen }
import extra/data_table { Query }
import server/scenarios { TestClient }
import ../../share/activity { Ages, Details, Subject }
import ../../share/session { Ending, Minutes, Session }
import ../activities
import ../reviews

// ## Activities

pub fn details_for(title: Str, subject: Subject = :art, ages: Ages = :any_age) -> Details {
  Details { title, subject, ages, materials: "", steps: "" }
}

// Returns the new activity's id.
pub fn add_activity(lead: TestClient, title: Str) -> Text {
  lead.send(Server.activities.add(details_for(title)))
}

pub fn activity_id(viewer: TestClient, title: Str) -> Text {
  listed = viewer.send(Server.activities.list())
  copy (listed.first_where(it => it.title == title) else panic("not listed")).id
}

pub fn rename_activity(lead: TestClient, id: Str, title: Str) {
  details = lead.send(Server.activities.one(id)).details
  _ = lead.send(Server.activities.update(id, Edit.of(details, Details { ..details, title })))
}

pub fn delete_activity(lead: TestClient, id: Str) {
  lead.send(Server.activities.delete(Seen.of(lead.send(Server.activities.one(id)))))
}

// ## Reviews

pub fn good(minutes: Minutes, ending: Ending = :finished) -> Session {
  Session { minutes, ending, verdict: :worthwhile }
}

pub fn bad(minutes: Minutes, ending: Ending = :finished) -> Session {
  Session { minutes, ending, verdict: :not_worthwhile }
}

pub fn review(teacher: TestClient, activity_id: Str, sessions: [Session]) {
  for session in sessions { _ = teacher.send(Server.reviews.add(activity_id, session)) }
}

// Gives the newest first.
pub fn own_sessions(teacher: TestClient) -> List<Session> {
  teacher.send(Server.reviews.mine(Query {})).rows.map(it => it.review.session)
}
