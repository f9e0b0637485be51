import server/scenarios { TestClient, anonymous }
import ../share/session { Ending, Minutes }
import ./activities { add_activity }
import ./main { play }
import ./people { invited }

pub fn good(minutes: Minutes, ending: Ending = :finished) -> Session {
  Session { minutes, ending, verdict: :worthwhile }
}

pub fn bad(minutes: Minutes, ending: Ending = :finished) -> Session {
  Session { minutes, ending, verdict: :not_worthwhile }
}

pub fn review(teacher: TestClient, activity_id: Str, sessions: [Session]) {
  for session in sessions { _ = teacher.send(Server.reviews.add(activity_id, session)) }
}

test "only its author can edit or delete a review, whatever the other's role" with scenarios {
  play(() => {
    ((ann, _), (lead, _)) = (invited("ann"), invited("lee", :lead))
    id = ann.send(Server.reviews.add(add_activity(lead, "Origami"), good(5)))
    editing = Server.reviews.update(id, Edit.of(good(5), bad(9)))
    for other in [invited("bo").0, lead, invited("ada", :admin).0] {
      expect other.send(editing) fails e and e.message == "You can only change your own reviews."
      expect other.send(Server.reviews.delete(Seen.of(Review { id, session: good(5) }))) fails e
        and e.kind is :forbidden
    }

    expect anonymous().send(editing) fails e and e.kind is :signed_out
    expect ann.send(editing) == bad(9)
    ann.send(Server.reviews.delete(Seen.of(Review { id, session: bad(9) })))
    expect ann.send(editing) fails e and e.message == "That review has been deleted."
  })
}

test "a screen that's behind can't overwrite or delete a newer edit" with scenarios {
  play(() => {
    (lead, _) = invited("lee", :lead)
    id = lead.send(Server.reviews.add(add_activity(lead, "Origami"), good(5)))
    _ = lead.send(Server.reviews.update(id, Edit.of(good(5), good(15))))
    expect lead.send(Server.reviews.update(id, Edit.of(good(5), bad(5)))) fails e
      and e.code == "changed_elsewhere"
    expect lead.send(Server.reviews.delete(Seen.of(Review { id, session: good(5) }))) fails e
      and e.code == "changed_elsewhere"
  })
}

test "a note about a child can't be saved in place of an activity's id" with scenarios {
  play(() => {
    expect invited("ann").0.send(Server.reviews.add("Sam in bed 4", good(5))) fails e
      and e.kind is :not_found
  })
}

test "the server refuses minutes that aren't whole, or from 1 to 240" with scenarios {
  play(() => {
    (lead, _) = invited("lee", :lead)
    id = add_activity(lead, "Origami")
    for minutes in ["0", "-5", "241", "2.5", `"Sam"`, "1", "240"] {
      session = `{"ending":"finished","verdict":"worthwhile","minutes":` + minutes + "}"
      reply =
        lead.post("/_calls/reviews/add", `{"activity_id":"` + id + `","session":` + session + "}")
      expect reply.status() == if minutes is "1" | "240" { 200 } else { 400 }
    }
  })
}
