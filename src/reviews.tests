import tasks
import test_tabs { css, role }
import server/scenarios { anonymous, kill, start, wait }
import ./activities
import ./evidence
import ./finder
import ./helpers/accounts { invited }
import ./helpers/lessons { add_activity, bad, good, own_sessions, review }
import ./helpers/screens { fill_in }
import ./main { play }
import ./people

// ## Without the page

test "only its author can edit or delete a review, whatever the other's role" with scenarios {
  play(() => {
    ((ann, _), (lead, _)) = (invited("ann"), invited("lee", :lead))
    id = ann.send(Server.reviews.add(add_activity(lead, "Origami"), good(5)))
    editing = Server.reviews.update(id, Edit.of(good(5), bad(9)))
    for other in [invited("bo").0, lead, invited("ada", :admin).0] {
      expect other.send(editing) fails e and e.message == "You can only change your own reviews."
      expect other.send(Server.reviews.delete(Seen.of(Review { id, session: good(5) }))) fails e
        and e.kind is :forbidden
    }

    expect anonymous().send(editing) fails e and e.kind is :signed_out
    expect ann.send(editing) == bad(9)
    ann.send(Server.reviews.delete(Seen.of(Review { id, session: bad(9) })))
    expect ann.send(editing) fails e and e.message == "That review has been deleted."
  })
}

test "an edit changes a review's answers, and not its activity or its time" with scenarios {
  play(() => {
    (lead, _) = invited("lee", :lead)
    id = lead.send(Server.reviews.add(add_activity(lead, "Origami"), good(5)))
    written = copy lead.send(Server.reviews.mine(Query {})).rows[0]
    wait(1h)
    _ = lead.send(Server.reviews.update(id, Edit.of(good(5), bad(9))))
    expect lead.send(Server.reviews.mine(Query {})).rows
      == [OwnReview { ..written, review: Review { id, session: bad(9) } }]
  })
}

test "a screen that's behind can't overwrite or delete a newer edit" with scenarios {
  play(() => {
    (lead, _) = invited("lee", :lead)
    id = lead.send(Server.reviews.add(add_activity(lead, "Origami"), good(5)))
    _ = lead.send(Server.reviews.update(id, Edit.of(good(5), good(15))))
    expect lead.send(Server.reviews.update(id, Edit.of(good(5), bad(5)))) fails e
      and e.code == "changed_elsewhere"
    expect lead.send(Server.reviews.delete(Seen.of(Review { id, session: good(5) }))) fails e
      and e.code == "changed_elsewhere"
  })
}

test "a note about a child can't be saved in place of an activity's id" with scenarios {
  play(() => {
    expect invited("ann").0.send(Server.reviews.add("Sam in bed 4", good(5))) fails e
      and e.kind is :not_found
  })
}

test "the server refuses minutes that aren't whole, or from 1 to 240" with scenarios {
  play(() => {
    (lead, _) = invited("lee", :lead)
    id = add_activity(lead, "Origami")
    for minutes in ["0", "-5", "241", "2.5", `"Sam"`, "1", "240"] {
      session = `{"ending":"finished","verdict":"worthwhile","minutes":` + minutes + "}"
      reply =
        lead.post("/_calls/reviews/add", `{"activity_id":"` + id + `","session":` + session + "}")
      expect reply.status() == if minutes is "1" | "240" { 200 } else { 400 }
    }
  })
}

test "a note that's slipped into a review isn't kept" with scenarios {
  play(() => {
    (lead, _) = invited("lee", :lead)
    id = add_activity(lead, "Origami")
    session = `{"minutes":5,"ending":"finished","verdict":"worthwhile","note":"Sam in bed 4"}`
    reply =
      lead.post("/_calls/reviews/add", `{"activity_id":"` + id + `","session":` + session + "}")
    expect reply.status() == 400 and own_sessions(lead).is_empty()
  })
}

test "a teacher who has left can't review, and their reviews still count" with scenarios {
  play(() => {
    ((ann, ann_id), (lead, _)) = (invited("ann"), invited("lee", :lead))
    id = add_activity(lead, "Origami")
    review(ann, id, [good(5)])
    lead.send(Server.people.set_disabled(ann_id, true))
    expect review(ann, id, [bad(5)]) fails e and e.kind is :signed_out
    expect lead.send(Server.evidence.reviews(id, Query {})).rows.map(it => it.author) == ["ann"]
    expect lead.send(Server.finder.suggest(5)).went_well.size == 1
  })
}

test "reviews that are sent at the same time all count, each for its own author" with scenarios {
  play(() => {
    id = add_activity(invited("lee", :lead).0, "Origami")
    teachers = ["ann", "bo", "cy"].map(name => invited(name).0)
    _ = tasks.map_index(3, i => teachers[i].post_call(Server.reviews.add(id, good(i + 1))))
    for i, teacher in teachers { expect own_sessions(teacher) == [good(i + 1)] }
    expect teachers[0].send(Server.finder.suggest(5)).went_well[0].record.overall.total == 3
    expect teachers.all(it => it.send(Server.finder.suggest(5)).went_well[0].own_worthwhile == 1)
  })
}

test "of several reviews of one timer at once, each teacher's first is saved" with scenarios {
  play(() => {
    ((ann, _), (lead, _)) = (invited("ann"), invited("lee", :lead))
    (id, senders) = (add_activity(lead, "Origami"), [copy ann, copy ann, copy lead])
    replies = tasks.map_index(3, i => senders[i].post_call(Server.reviews.add(id, good(5), 7)))
    expect replies.count(reply => reply.contains("already reviewed")) == 1
    expect own_sessions(ann) == [good(5)] and own_sessions(lead) == [good(5)]

    _ = ann.send(Server.reviews.add(id, good(6), 8))
    expect ann.send(Server.reviews.is_reviewed(8)) and not lead.send(Server.reviews.is_reviewed(8))
  })
}

test "deleting a timed review doesn't let its session be saved again" with scenarios {
  play(() => {
    ((ann, _), (lead, _)) = (invited("ann"), invited("lee", :lead))
    adding = Server.reviews.add(add_activity(lead, "Origami"), good(5), 7)
    ann.send(Server.reviews.delete(Seen.of(Review { id: ann.send(adding), session: good(5) })))
    kill()
    start([])
    expect ann.send(adding) fails e and e.kind is :invalid
    _ = lead.send(adding)
    expect own_sessions(ann).is_empty() and own_sessions(lead) == [good(5)]
  })
}

test "a review is saved once, even if the server crashes or its disk fails" with scenarios {
  play(() => {
    (lead, _) = invited("lee", :lead)
    adding = Server.reviews.add(add_activity(lead, "Origami"), good(5))
    same_call = lead.with_header("idempotency-key", "first-review")
    _ = simulate(() => same_call.post_call(adding))
    _ = same_call.send(adding)
    kill()
    start([])
    expect own_sessions(lead) == [good(5)]
  })
}

// ## Answers that a device sends by itself

test "a repeated answer is accepted, and undoes no edit or deletion" with scenarios {
  play(() => {
    (lead, lead_id) = invited("lee", :lead)
    id = add_activity(lead, "Origami")
    repeat = Server.reviews.add_timed(lead_id, id, bad(4), 7)
    expect lead.send(Server.reviews.add_timed(lead_id, id, good(5), 7)) == :saved
    expect lead.send(repeat) == :saved and own_sessions(lead) == [good(5)]

    review_id = copy lead.send(Server.reviews.mine(Query {})).rows[0].review.id
    _ = lead.send(Server.reviews.update(review_id, Edit.of(good(5), bad(9))))
    expect lead.send(repeat) == :saved and own_sessions(lead) == [bad(9)]

    lead.send(Server.reviews.delete(Seen.of(Review { id: review_id, session: bad(9) })))
    expect lead.send(repeat) == :saved and own_sessions(lead).is_empty()

    lead.send(Server.activities.delete(Seen.of(lead.send(Server.activities.one(id)))))
    expect lead.send(repeat) == :saved
    expect lead.send(Server.reviews.add_timed(lead_id, id, good(5), 8)) == :activity_deleted
  })
}

test "a session that either call has saved is a repeat to the other" with scenarios {
  play(() => {
    (lead, lead_id) = invited("lee", :lead)
    id = add_activity(lead, "Origami")
    _ = lead.send(Server.reviews.add(id, good(5), 7))
    expect lead.send(Server.reviews.add_timed(lead_id, id, bad(9), 7)) == :saved
    expect lead.send(Server.reviews.add_timed(lead_id, id, good(6), 8)) == :saved
    expect lead.send(Server.reviews.add(id, bad(9), 8)) fails e
      and e.message == "You've already reviewed this session. It's under My reviews."
    expect own_sessions(lead) == [good(6), good(5)]
  })
}

test "of different answers to one session at once, one is saved and none is refused"
    with scenarios {
  play(() => {
    (lead, lead_id) = invited("lee", :lead)
    (id, answers) = (add_activity(lead, "Origami"), [good(5), bad(5), good(6)])
    replies =
      tasks.map_index(3, i => lead.post_call(Server.reviews.add_timed(lead_id, id, answers[i], 7)))
    expect replies.all(it => it.status() == 200 and it.body == `"saved"`)
    expect own_sessions(lead) is [saved] and answers.has(saved)
  })
}

test "an answer is saved once, even if the server crashes or its disk fails" with scenarios {
  play(() => {
    (lead, lead_id) = invited("lee", :lead)
    sending = Server.reviews.add_timed(lead_id, add_activity(lead, "Origami"), good(5), 7)
    _ = simulate(() => lead.post_call(sending))
    expect lead.send(sending) == :saved
    kill()
    start([])
    expect own_sessions(lead) == [good(5)]
  })
}

test "an answer that's sent with a colleague's cookie is saved for neither" with scenarios {
  play(() => {
    ((ann, ann_id), (lead, _)) = (invited("ann"), invited("lee", :lead))
    sending = Server.reviews.add_timed(ann_id, add_activity(lead, "Origami"), good(5), 7)
    expect lead.send(sending) fails e and e.kind is :forbidden
    expect own_sessions(ann).is_empty() and own_sessions(lead).is_empty()
  })
}

// ## Through the page

test "a teacher reviews a session, corrects the review, and deletes it" with scenarios, test_tabs {
  play(() => {
    ((ann, _), (lead, _)) = (invited("ann"), invited("lee", :lead))
    review(lead, add_activity(lead, "Origami"), [good(30)])
    _ = add_activity(lead, "Haiku")
    tab = ann.open_tab("/reviews")
    expect tab.is_visible("You haven't reviewed a session yet.")
    tab.click("Review a session")
    tab.type("Activity", "ori")
    tab.click(role(:option, "Origami"))
    fill_in(tab, "7", "Interrupted", "Worthwhile")
    tab.click("Save review")
    expect tab.texts(css("tbody td"))[..5]
      == ["Origami", "7", "Interrupted", "Worthwhile", "Mar 1, 2027, 9:00 AM"]

    tab.click("Edit your 7-minute review of Origami")
    fill_in(tab, "12", "Finished", "Not worthwhile")
    tab.click("Save")
    expect tab.texts(css("tbody td"))[..4] == ["Origami", "12", "Finished", "Not worthwhile"]

    tab.click("Delete your 12-minute review of Origami")
    tab.click("Cancel")
    expect own_sessions(ann) == [bad(12)]
    tab.click("Delete your 12-minute review of Origami")
    tab.click("Delete")
    expect own_sessions(ann).is_empty() and own_sessions(lead) == [good(30)]
  })
}

test "no question is answered for a teacher, and a mistake is explained" with scenarios, test_tabs {
  play(() => {
    (lead, _) = invited("lee", :lead)
    tab = lead.open_tab("/activities/{add_activity(lead, "Origami")}")
    tab.click("Review a session")
    tab.type("Minutes you got", "7")
    tab.click(role(:radio, each("Finished", "Worthwhile")))
    tab.click("Save review")
    expect tab.count(css(".field-error")) == 1

    fill_in(tab, "0", "Finished", "Worthwhile")
    tab.click("Save review")
    expect tab.is_visible("Enter whole minutes, from 1 to 240.") and own_sessions(lead).is_empty()
  })
}

test "a review is saved once, whatever the ward's network does" with scenarios, test_tabs {
  play(() => {
    (lead, _) = invited("lee", :lead)
    tab = lead.open_tab("/reviews/new?activity={add_activity(lead, "Origami")}")
    fill_in(tab, "7", "Finished", "Worthwhile")
    tab.set_network(each(:lost_request(1), :lost_reply(1), :repeat(5s)))
    tab.click("Save review")
    wait(45s)
    expect own_sessions(lead) == [good(7)] and tab.address() == "/reviews"
  })
}

test "a teacher's reviews come newest first, a page at a time" with scenarios, test_tabs {
  play(() => {
    (lead, _) = invited("lee", :lead)
    review(lead, add_activity(lead, "Origami"), List.filled_by(27, i => good(i + 1)))
    tab = lead.open_tab("/reviews")
    minutes = css("tbody td:nth-child(2)")
    expect tab.texts(minutes) == List.filled_by(25, i => "{27 - i}")
    tab.click("Next page")
    expect tab.texts(minutes) == ["2", "1"]
  })
}
