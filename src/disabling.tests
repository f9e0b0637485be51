import tasks
import test_tabs { css }
import server/scenarios { TestClient, checkpoint, kill, start, wait }
import ./finder
import ./helpers/accounts {
  at_limit, can_sign_in, disable, enable, gets_no_mail, give_role, id_of, invite, invite_guests,
  invited, invitees, joins, mailed_code, signed_in,
}
import ./helpers/lessons { add_activity, good, review }
import ./helpers/screens { choose, labels }
import ./helpers/team { Team, team }
import ./main { play }
import ./people
import ./reset

const needs_admin = "An admin disabled this person, so it takes an admin to change that."

test "a lead teacher can't enable someone whom an admin disabled" with scenarios {
  play(() => {
    Team { ada, kim, .. } = team()
    disable(ada, "ann")
    expect enable(kim, "ann") fails e and e.kind is :forbidden
    expect not can_sign_in("ann")
  })
}

// The one review is listed under Ann's name, and counts in the ranking.
fn check_review_stands(viewer: TestClient, origami_id: Str) {
  tab = viewer.open_tab("/activities/{origami_id}")
  expect tab.texts(css("tbody td:first-child")) == ["ann"]
  tab.close()
  expect viewer.send(Server.finder.suggest(5)).went_well.map(it => it.record.overall.total) == [1]
}

test "an admin's disabling stands until any admin undoes it" with scenarios, test_tabs {
  play(() => {
    (Team { ann, kim, ada, .. }, (bea, _)) = (team(), invited("bea", :admin))
    origami_id = add_activity(kim, "Origami")
    review(ann, origami_id, [good(5)])
    disable(ada, "ann")
    tab = kim.open_tab("/people")
    expect labels(tab, "ann") == ["Disabled by an admin"]
    expect not tab.is_visible("Change ann@example.com")
    expect disable(kim, "ann") fails e and e.message == needs_admin
    expect enable(kim, "ann") fails e and e.message == needs_admin
    expect give_role(kim, "ann", :lead) fails e and e.message == needs_admin
    check_review_stands(kim, origami_id)

    if each(true, false) { give_role(bea, "ada", :teacher) } else { disable(bea, "ada") }
    kill()
    start([])
    expect enable(kim, "ann") fails e and e.message == needs_admin
    expect not can_sign_in("ann")

    choose(bea.open_tab("/people"), "ann", "Enable")
    expect can_sign_in("ann")
    check_review_stands(kim, origami_id)
  })
}

test "a lead teacher's disabling can be undone, unless an admin repeats it"
    with scenarios, test_tabs {
  play(() => {
    Team { ada, lee, kim, .. } = team()
    disable(ada, "ann")
    enable(ada, "ann")
    disable(lee, "ann")
    tab = kim.open_tab("/people")
    expect labels(tab, "ann") == ["Disabled"]
    choose(tab, "ann", "Enable")
    expect can_sign_in("ann")

    stale = ada.open_tab("/people")
    stale.set_network(:offline)
    disable(lee, "ann")
    choose(stale, "ann", "Disable")
    stale.set_network(:ok)
    wait(10s)
    expect labels(tab, "ann") == ["Disabled by an admin"]
    expect enable(kim, "ann") fails e and e.message == needs_admin
    expect not can_sign_in("ann")
  })
}

test "a lead teacher can't replace an invitation that an admin disabled" with scenarios, test_tabs {
  play(() => {
    Team { ada, kim, .. } = team()
    link = invite(kim, "sam")
    disable(ada, "sam")
    before = kim.send(Server.people.list())
    expect kim.send(Server.people.withdraw(id_of(kim, "sam"))) fails e and e.message == needs_admin
    expect enable(kim, "sam") fails e and e.message == needs_admin
    for email in ["sam@example.com", "SAM@Example.com", " sam@example.com "] {
      inviting = Server.people.invite("Samuel", email, :teacher)
      expect kim.send(inviting) fails e and e.message == needs_admin
    }

    expect kim.send(Server.people.list()) == before and not joins("sam", link)
    tab = ada.open_tab("/people")
    expect labels(tab, "sam") == ["Disabled by an admin", "Invited by kim"]
    choose(tab, "sam", "Withdraw invitation")
    expect invitees(ada).is_empty() and joins("sam", invite(kim, "sam"))
  })
}

test "an admin's disabling wins over a lead teacher's changes at the same time" with scenarios {
  play(() => {
    ((_, ann_id), (kim, _), admin) = (invited("ann"), invited("kim", :lead), signed_in("admin"))
    simulate(only: [], () => {
      _ = tasks.map_index(3, i => match i {
        0 => admin.post_call(Server.people.set_disabled(ann_id, true))
        else => kim.post_call(Server.people.set_disabled(ann_id, i == 1))
      })

      expect enable(kim, "ann") fails e and e.message == needs_admin
    })
  })
}

// ## Enabling someone who hasn't accepted

const on_its_way = "A new invitation is on its way."

test "enabling an invitee mails them a new link, from whoever did it" with scenarios, test_tabs {
  play(() => {
    Team { lee, kim, .. } = team()
    first = invite(lee, "cy")
    for name in ["cy", "ann"] { disable(lee, name) }
    (tab, since) = (kim.open_tab("/people"), checkpoint())
    choose(tab, "ann", "Enable")
    expect not tab.is_visible(on_its_way) and can_sign_in("ann") and gets_no_mail("ann", since)

    choose(tab, "cy", "Enable")
    expect tab.is_visible(on_its_way) and labels(tab, "cy") == ["Invited by kim"]
    expect not joins("cy", first) and joins("cy", mailed_code("cy", since))
  })
}

test "an enabled invitee is withdrawn with whoever enabled them, and not with their first sender"
    with scenarios, test_tabs {
  play(() => {
    Team { lee, kim, ada, .. } = team()
    _ = invite(lee, "cy")
    disable(lee, "cy")
    since = checkpoint()
    enable(kim, "cy")
    link = mailed_code("cy", since)
    disable(ada, "lee")
    expect labels(ada.open_tab("/people"), "cy") == ["Invited by kim"]
    disable(ada, "kim")
    expect ada.send(Server.people.list()).all(it => it.name != "cy") and not joins("cy", link)
  })
}

test "at the limit, only one's own invitee can be enabled" with scenarios, test_tabs {
  set_time_limit(3m)
  play(() => {
    Team { lee, kim, .. } = team()
    _ = invite(lee, "cy")
    invite_guests(kim, 200)
    for name in ["cy", "ann", "guest1"] { disable(kim, name) }
    (tab, since) = (kim.open_tab("/people"), checkpoint())
    choose(tab, "cy", "Enable")
    expect tab.screen().contains(at_limit) and not tab.is_visible(on_its_way)
    expect labels(tab, "cy") == ["Disabled", "Invited by lee"] and gets_no_mail("cy", since)

    for name in ["ann", "guest1"] { enable(kim, name) }
    expect can_sign_in("ann") and gets_no_mail("ann", since)
    expect joins("guest1", mailed_code("guest1", since))
  })
}

test "two who enable an invitee at once send one link" with scenarios {
  play(() => {
    staff = [invited("lee", :lead).0, invited("kim", :lead).0]
    _ = invite(staff[0], "cy")
    disable(staff[0], "cy")
    (id, since) = (id_of(staff[0], "cy"), checkpoint())
    _ = tasks.map_index(2, i => staff[i].post_call(Server.people.set_disabled(id, false)))
    wait(1m)
    enable(staff[0], "cy")
    wait(1m)
    expect since.outgoing_calls("MAIL cy@example.com").size == 1
    expect joins("cy", mailed_code("cy", since))
  })
}

test "with no way to mail them an invitee stays disabled, and others can still be enabled"
    with scenarios {
  play(() => {
    Team { lee, .. } = team()
    _ = invite(lee, "cy")
    kill()
    start(["MAIL_FROM="])
    for name in ["cy", "ann"] { disable(lee, name) }
    enable(lee, "ann")
    no_mail = "This site can't send email yet."
    expect enable(lee, "cy") fails e and e.message == no_mail
    expect invite(lee, "dee") fails e and e.message == no_mail
    expect lee.send(Server.reset.send_link("ann@example.com")) fails e and e.message == no_mail
    expect lee.send(Server.people.list()).filter(it => it.is_disabled).map(it => it.name) == ["cy"]
  })
}
