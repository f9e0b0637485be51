// These tests break each rule in `State.rules` on purpose. The mutations never do, so nothing else
// would notice if a rule were weakened or removed.

fn an_activity(title: Str) -> Activity {
  Activity { details: Details { title, subject: :art, ages: :any_age, materials: "", steps: "" } }
}

const today = Moment.epoch() + 24h

fn a_review(
  author_id: Str,
  activity_id: Str = "origami",
  minutes: Int = 5,
  at: Moment = today,
) -> Review {
  session = Session { minutes, ending: :finished, verdict: :worthwhile }
  Review { author_id, activity_id, session, written_at: Private(author_id, at) }
}

// Returns whether the rules let `user_id` make this edit, starting from a State with two
// activities, in which Ann has reviewed origami today, and timed it twice.
fn is_allowed(user_id: Str, role: Int = 0, now: Moment = today, make_edit: fn(edit State)) -> Bool {
  var before = State {}
  before.names.insert("ann", "Ann Lee")
  before.activities.insert("origami", an_activity("Origami"))
  before.activities.insert("haiku", an_activity("Haiku"))
  before.reviews.insert("1", a_review("ann"))
  before.reviews.insert("timed", Review { ..a_review("ann"), timer_id: 1 })
  before.deleted_timers.insert(("ann", 2), ())
  var after = copy before, tx = saved_state.fake_tx(user_id, now, role)
  make_edit(edit after)
  saved_state.run_rules(before, after, edit tx)
  tx.broken_rule is none
}

test "only a lead teacher can set someone else's name" {
  expect is_allowed("ann", current => current.names.put("ann", "Ann"))
  expect not is_allowed("bo", current => current.names.put(each("ann", "cy"), "Ann"))
  expect is_allowed("bo", Role.lead.rank(), current => current.names.put("cy", "Ann"))
}

test "only its author can change the name on a review" {
  (user_id, rank) = (each("ann", "bo"), each(Role.lead, Role.admin).rank())
  expect is_allowed(user_id, rank, db => db.names.put("ann", "Cy")) == (user_id == "ann")
  expect not is_allowed(user_id, rank, db => db.names.remove("ann"))
}

test "nobody is given a colleague's name" {
  (name, admin) = (each("Ann Lee", "ann  lee", "A\u{200B}nn Lee"), Role.admin.rank())
  expect not is_allowed("bo", admin, db => db.names.put("bo", name))
  expect not is_allowed("bo", admin, db => {
    for id in ["bo", "cy"] { db.names.put(id, "Cy") }
  })

  expect is_allowed("ann", db => db.names.put("ann", name))
}

test "nobody can send an invitation as a colleague" {
  (sender_id, rank) = (each("ann", "bo", ""), each(Role.lead, Role.admin).rank())
  expect is_allowed("bo", rank, db => db.invitations.put("cy", Invitation { sender_id }))
    == (sender_id == "bo")
}

test "no invitation takes its sender past the limit" {
  (waiting, invitee) = (each(199, 200, 201), each("new", "kim's", "0"))
  var before = State {}
  before.invitations.insert("kim's", Invitation { sender_id: "kim" })
  for i in 0..waiting {
    before.invitations.insert("{i}", Invitation { sender_id: "lee" })
  }

  var after = copy before, tx = saved_state.fake_tx("lee", today, Role.admin.rank())
  after.invitations.put(invitee, Invitation { sender_id: "lee" })
  saved_state.run_rules(before, after, edit tx)
  expect (tx.broken_rule is none) == (waiting == 199 or invitee == "0")
}

test "only a lead teacher can change the list of activities" {
  role = each(Role.teacher, Role.lead, Role.admin)
  (rank, is_lead) = (role.rank(), role != :teacher)
  id = each("origami", "new")
  expect is_allowed("bo", rank, db => db.activities.put(id, an_activity("Chess"))) == is_lead
  expect is_allowed("bo", rank, db => db.activities.remove("haiku")) == is_lead
}

test "no activity is given another's title" {
  (id, lead) = (each("haiku", "new"), Role.lead.rank())
  title = each("Origami", "ORIGAMI", "Ori\u{200B}gami")
  expect not is_allowed("bo", lead, db => db.activities.put(id, an_activity(title)))
  expect is_allowed("bo", lead, db => db.activities.put("origami", an_activity(title)))
}

test "only its author can edit or delete a review" {
  (user_id, rank) = (each("ann", "bo", ""), each(Role.teacher, Role.lead, Role.admin).rank())
  is_author = user_id == "ann"
  expect is_allowed(user_id, rank, db => db.reviews.remove("1")) == is_author
  expect is_allowed(user_id, rank, db => db.reviews.put("1", a_review("ann", minutes: 9)))
    == is_author
  expect is_allowed(user_id, rank, db => db.reviews.put("1", a_review(user_id))) == is_author
}

test "nobody can write a review from a colleague's account" {
  expect is_allowed("bo", db => db.reviews.put("2", a_review("bo")))
  expect not is_allowed("bo", Role.admin.rank(), db => db.reviews.put("2", a_review("ann")))
  expect not is_allowed("ann", db => db.reviews.put("1", a_review("bo")))
}

test "a review stays with its activity" {
  expect not is_allowed("ann", db => db.reviews.put("1", a_review("ann", "haiku")))
  expect is_allowed("ann", db => {
    db.reviews.remove("1")
    db.reviews.put("2", a_review("ann", "haiku"))
  })
}

test "a review has the time that it was first saved" {
  (now, at) = (today + 1h, each(today - 1h, today, today + 1h, today + 2h))
  saved = a_review("ann", minutes: 9, at: at)
  expect is_allowed("ann", now: now, db => db.reviews.put("1", saved)) == (at == today)
  expect is_allowed("ann", now: now, db => db.reviews.put("2", saved)) == (at == now)
}

test "a timed session has only one review" {
  (first, second) = (each(none, some(7)), each(none, some(7), some(8)))
  is_repeat = first is not none and first == second
  expect is_repeat != is_allowed("bo", db => {
    db.reviews.put("2", Review { ..a_review("bo"), timer_id: first })
    db.reviews.put("3", Review { ..a_review("bo", "haiku"), timer_id: second })
  })
}

test "a timed session whose review was deleted isn't saved again" {
  (deleter, deleted_id) = (each("ann", "bo"), each(7, 8))
  is_repeat = deleter == "bo" and deleted_id == 7
  expect is_repeat != is_allowed("bo", db => {
    db.deleted_timers.put((deleter, deleted_id), ())
    db.reviews.put("2", Review { ..a_review("bo"), timer_id: 7 })
  })
}

test "a timed session that was saved is never forgotten" {
  expect not is_allowed("ann", db => db.reviews.remove("timed"))
  expect not is_allowed("ann", db => {
    db.reviews.put("timed", Review { ..a_review("ann"), timer_id: each(none, some(9)) })
  })

  expect not is_allowed("ann", db => db.deleted_timers.remove(("ann", 2)))
  expect is_allowed("ann", db => {
    db.reviews.remove("timed")
    db.deleted_timers.put(("ann", 1), ())
  })
}

test "every review is of an activity on the list" {
  expect not is_allowed("ann", db => db.reviews.put(each("1", "2"), a_review("ann", "chess")))
}

test "an activity that has reviews isn't deleted" {
  expect not is_allowed("ann", Role.admin.rank(), db => db.activities.remove("origami"))
}

test "look-alikes that an earlier release saved don't stop other changes" {
  var before = State {}
  for (id, text) in [("1", "Paper boats"), ("2", "Paper  boats")] {
    before.activities.insert(id, an_activity(text))
    before.names.insert(id, text)
  }

  var after = copy before, tx = saved_state.fake_tx("1", today, Role.lead.rank())
  after.activities.put("2", Activity { ..an_activity("Paper  boats"), is_retired: true })
  after.reviews.put("1", a_review("1", "1"))
  if each(false, true) { after.names.put("1", "Ann") }
  saved_state.run_rules(before, after, edit tx)
  expect tx.broken_rule is none
}

// These patterns don't compile if a field is added. Before you list it here, make sure that it
// can't say anything about a child.
test "a review holds only what NOTES.md lists" {
  Review { author_id, activity_id, session, written_at, timer_id } = a_review("ann")
  Session { minutes, ending, verdict } = session
  expect (author_id, activity_id, written_at) == ("ann", "origami", Private("ann", today))
  expect minutes == 5 and ending is :finished and verdict is :worthwhile and timer_id is none
}
