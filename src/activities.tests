import tasks
import test_tabs { css }
import server/scenarios { anonymous, becomes_true, wait }
import ./helpers/accounts { invited, signed_in }
import ./helpers/lessons { add_activity, details_for, good, own_sessions, review }
import ./helpers/screens { groups }
import ./main { play }
import ./people
import ./reviews

test "the list starts empty, and a visitor can't read it" with scenarios, test_tabs {
  play(() => {
    tab = invited("ann").0.open_tab("/activities")
    expect tab.is_visible("There are no activities yet.")
    expect anonymous().send(Server.activities.list()) fails e and e.kind is :signed_out
  })
}

test "a lead teacher adds an activity and edits it" with scenarios, test_tabs {
  play(() => {
    tab = invited("lee", :lead).0.open_tab("/activities")
    tab.click("Add an activity")
    tab.type("Title", "Origami")
    tab.type("Subject", "math")
    tab.type("What to bring", "Square paper")
    tab.type("How to run it", "Fold a crane.")
    tab.click("Add to the list")
    expect tab.texts(css(".instructions p")) == ["Fold a crane.", "Square paper"]

    tab.click("Manage")
    tab.click("Edit")
    tab.type("Title", "Origami fractions")
    tab.type("Made for", "middle")
    tab.click("Save")
    tab.click("Activities")
    expect tab.texts(css("tbody td"))
      == ["Origami fractions", "Math", "Ages 7 to 11", "0", "–", "–"]
  })
}

test "a title that's blank or taken is explained, and what was typed stays"
    with scenarios, test_tabs {
  play(() => {
    (lead, _) = invited("lee", :lead)
    _ = add_activity(lead, "Origami")
    tab = lead.open_tab("/activities/new")
    tab.type("Subject", "art")
    tab.type("Title", " ")
    tab.click("Add to the list")
    expect tab.is_visible("Enter a title of up to 80 characters.")
    tab.type("Title", "ORIGAMI ")
    tab.click("Add to the list")
    expect tab.is_visible("There's already an activity with that title.")
    expect tab.value("Title") == "ORIGAMI "

    chess = add_activity(lead, "Chess")
    renaming = Edit.of(details_for("Chess"), details_for("origami"))
    expect lead.send(Server.activities.update(chess, renaming)) fails e and e.kind is :invalid
  })
}

test "a title that only looks different is taken, even by a retired activity" with scenarios {
  play(() => {
    (lead, _) = invited("lee", :lead)
    (boats, origami) = (add_activity(lead, "Paper boats"), add_activity(lead, "Origami"))
    lead.send(
      Server.activities.set_retired(Seen.of(lead.send(Server.activities.one(origami))), true)
    )
    chess = add_activity(lead, "Chess")
    taken = "There's already an activity with that title."
    hidden = "That has hidden characters in it. Please type it again."
    for (title, refusal) in [
      ("Paper  boats", taken),
      ("Ori\u{200B}gami", taken),
      ("\u{202E}imagirO", hidden),
      ("\u{3164}", hidden),
    ] {
      expect add_activity(lead, title) fails e and e.message == refusal
      renaming = Edit.of(details_for("Chess"), details_for(title))
      expect lead.send(Server.activities.update(chess, renaming)) fails e and e.message == refusal
    }

    respelling = Edit.of(details_for("Paper boats"), details_for("Paper Boats"))
    _ = lead.send(Server.activities.update(boats, respelling))
    expect lead.send(Server.activities.list()).map(it => it.title)
      == ["Chess", "Origami", "Paper Boats"]
  })
}

test "a teacher isn't offered a way to change the list, and the server refuses them too"
    with scenarios, test_tabs {
  play(() => {
    id = add_activity(invited("lee", :lead).0, "Origami")
    (ann, _) = invited("ann")
    tab = ann.open_tab("/activities")
    expect not tab.is_visible("Add an activity")
    tab.click("Origami")
    expect not tab.is_visible("Manage")
    tab.visit("/activities/{id}/edit")
    expect tab.is_visible("Only a lead teacher can change the list of activities.")

    renaming = Edit.of(details_for("Origami"), details_for("Chess"))
    expect ann.send(Server.activities.update(id, renaming)) fails e and e.kind is :forbidden
    seen = Seen.of(ann.send(Server.activities.one(id)))
    expect ann.send(Server.activities.set_retired(seen, true)) fails e and e.kind is :forbidden
    expect ann.send(Server.activities.delete(seen)) fails e and e.kind is :forbidden
    expect add_activity(ann, "Chess") fails e and e.kind is :forbidden
  })
}

test "of two lead teachers who add the same title at once, one succeeds" with scenarios {
  play(() => {
    leads = ["lee", "max"].map(name => invited(name, :lead).0)
    adding = Server.activities.add(details_for("Origami"))
    replies = tasks.map_index(2, i => leads[i].post_call(adding))
    expect replies.count(reply => reply.status() == 200) == 1
    expect leads[0].send(Server.activities.list()).size == 1
  })
}

test "an edit from a screen that's behind doesn't undo a colleague's" with scenarios {
  play(() => {
    ((lee, _), (kim, _)) = (invited("lee", :lead), invited("kim", :lead))
    (id, seen) = (add_activity(lee, "Origami"), details_for("Origami"))
    _ = lee.send(Server.activities.update(id, Edit.of(seen, details_for("Cranes"))))
    late_edit = Server.activities.update(id, Edit.of(seen, details_for("Boats")))
    expect kim.send(late_edit) fails e and e.code == "changed_elsewhere"
    expect kim.send(Server.activities.one(id)).details.title == "Cranes"
  })
}

test "a retired activity leaves the ranking, and comes back with its reviews"
    with scenarios, test_tabs {
  play(() => {
    ((ann, _), (lead, _)) = (invited("ann"), invited("lee", :lead))
    (id, _) = (add_activity(lead, "Origami"), add_activity(lead, "Haiku"))
    review(ann, id, [good(5)])
    office = lead.open_tab("/activities/{id}")
    office.click("Manage")
    expect not office.is_visible("Delete…")
    office.click("Retire")
    expect office.is_visible("This activity is retired, so it's left out of the ranking.")

    ward = ann.open_tab("/")
    expect groups(ward) == " /  / Haiku"
    picker = ann.open_tab("/reviews/new")
    picker.type("Activity", "i")
    expect picker.texts(css("[role=option]")) == ["Haiku"]
    review(ann, id, [good(6)])  // Her session had already begun.
    office.click("Manage")
    office.click("Bring back")
    expect becomes_true(15s, () => groups(ward) == "Origami /  / Haiku")
    expect ward.is_visible("2 of 2 worthwhile")
  })
}

test "an activity is deleted, unless a review has come in meanwhile" with scenarios, test_tabs {
  play(() => {
    ((ann, _), (lead, _)) = (invited("ann"), invited("lee", :lead))
    id = add_activity(lead, "Origami")
    tab = lead.open_tab("/activities/{id}")
    tab.click("Manage")
    tab.click("Delete…")
    is_reviewed = each(true, false)
    if is_reviewed { review(ann, id, [good(5)]) }
    tab.click("Delete")
    if is_reviewed {
      expect tab.has_text(css("body"), "has reviews, so it can't be deleted. Retire it instead.")
      expect ann.send(Server.activities.list()).size == 1
    } else {
      expect tab.is_visible("There are no activities yet.")
      expect review(ann, id, [good(5)]) fails e
        and e.message == "That activity isn't on the list any more."
    }
  })
}

test "of a review and a deletion that race, exactly one is saved" with scenarios {
  play(() => {
    ((ann, _), (lead, _)) = (invited("ann"), invited("lee", :lead))
    id = add_activity(lead, "Origami")
    deleting = Server.activities.delete(Seen.of(lead.send(Server.activities.one(id))))
    simulate(only: [], () => {
      replies = tasks.map_index(2, i => {
        if i == 0 {
          ann.post_call(Server.reviews.add(id, good(5)))
        } else {
          lead.post_call(deleting)
        }
      })

      expect replies.count(reply => reply.status() < 300) == 1
      expect ann.send(Server.activities.list()).size == own_sessions(ann).size
    })
  })
}

test "a lead teacher who is demoted can't save the form that they had open"
    with scenarios, test_tabs {
  play(() => {
    (lead, lead_id) = invited("lee", :lead)
    tab = lead.open_tab("/activities/new")
    tab.type("Title", "Origami")
    tab.type("Subject", "art")
    tab.set_network(:late_request(2s))
    tab.click("Add to the list")
    signed_in("admin").send(Server.people.set_role(lead_id, :teacher))
    wait(1m)
    expect lead.send(Server.activities.list()).is_empty()
    expect tab.is_visible("Only a lead teacher can change the list of activities.")
  })
}
