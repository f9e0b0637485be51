import tasks
import test_tabs { css, wait }
import server/scenarios { TestClient, kill, start }
import ./account { signed_in }
import ./main { play }
import ./people { id_of, invited }
import ./team {
  Team, can_sign_in, choose, disable, enable, give_role, invite, invitees, joins, labels, team,
}
import ./finder

const needs_admin = "An admin disabled this person, so it takes an admin to change that."

test "a lead teacher can't enable someone whom an admin disabled" with scenarios {
  play(() => {
    Team { ada, kim, .. } = team()
    disable(ada, "ann")
    expect enable(kim, "ann") fails e and e.kind is :forbidden
    expect not can_sign_in("ann")
  })
}

// The one review is listed under Ann's name, and counts in the ranking.
fn check_review_stands(viewer: TestClient, origami_id: Str) {
  tab = viewer.open_tab("/activities/{origami_id}")
  expect tab.texts(css("tbody td:first-child")) == ["ann"]
  tab.close()
  expect viewer.send(Server.finder.suggest(5)).went_well.map(it => it.record.overall.total) == [1]
}

test "an admin's disabling stands until any admin undoes it" with scenarios, test_tabs {
  play(() => {
    Team { ada, bea, kim, origami_id, .. } = team()
    disable(ada, "ann")
    tab = kim.open_tab("/people")
    expect labels(tab, "ann") == ["Disabled by an admin"]
    expect not tab.is_visible("Change ann@example.com")
    expect disable(kim, "ann") fails e and e.message == needs_admin
    expect enable(kim, "ann") fails e and e.message == needs_admin
    expect give_role(kim, "ann", :lead) fails e and e.message == needs_admin
    check_review_stands(kim, origami_id)

    if each(true, false) { give_role(bea, "ada", :teacher) } else { disable(bea, "ada") }
    kill()
    start([])
    expect enable(kim, "ann") fails e and e.message == needs_admin
    expect not can_sign_in("ann")

    choose(bea.open_tab("/people"), "ann", "Enable")
    expect can_sign_in("ann")
    check_review_stands(kim, origami_id)
  })
}

test "a lead teacher's disabling can be undone, unless an admin repeats it"
    with scenarios, test_tabs {
  play(() => {
    Team { ada, lee, kim, .. } = team()
    disable(ada, "ann")
    enable(ada, "ann")
    disable(lee, "ann")
    tab = kim.open_tab("/people")
    expect labels(tab, "ann") == ["Disabled"]
    choose(tab, "ann", "Enable")
    expect can_sign_in("ann")

    stale = ada.open_tab("/people")
    stale.set_network(:offline)
    disable(lee, "ann")
    choose(stale, "ann", "Disable")
    stale.set_network(:ok)
    wait(10s)
    expect labels(tab, "ann") == ["Disabled by an admin"]
    expect enable(kim, "ann") fails e and e.message == needs_admin
    expect not can_sign_in("ann")
  })
}

test "a lead teacher can't replace an invitation that an admin disabled" with scenarios, test_tabs {
  play(() => {
    Team { ada, kim, .. } = team()
    link = invite(kim, "sam")
    disable(ada, "sam")
    before = kim.send(Server.people.list())
    expect kim.send(Server.people.withdraw(id_of(kim, "sam"))) fails e and e.message == needs_admin
    expect enable(kim, "sam") fails e and e.message == needs_admin
    for email in ["sam@example.com", "SAM@Example.com", " sam@example.com "] {
      inviting = Server.people.invite("Samuel", email, :teacher)
      expect kim.send(inviting) fails e and e.message == needs_admin
    }

    expect kim.send(Server.people.list()) == before and not joins("sam", link)
    tab = ada.open_tab("/people")
    expect labels(tab, "sam") == ["Disabled by an admin", "Invited by kim"]
    choose(tab, "sam", "Withdraw invitation")
    expect invitees(ada).is_empty() and joins("sam", invite(kim, "sam"))
  })
}

test "an admin's disabling wins over a lead teacher's changes at the same time" with scenarios {
  play(() => {
    ((_, ann_id), (kim, _), admin) = (invited("ann"), invited("kim", :lead), signed_in("admin"))
    simulate(only: [], () => {
      _ = tasks.map_index(3, i => match i {
        0 => admin.post_call(Server.people.set_disabled(ann_id, true))
        else => kim.post_call(Server.people.set_disabled(ann_id, i == 1))
      })

      expect enable(kim, "ann") fails e and e.message == needs_admin
    })
  })
}
