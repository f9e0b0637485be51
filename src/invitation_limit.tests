// Scenes of a sender who has as many invitations waiting as they may.
import tasks
import test_tabs
import server/scenarios { checkpoint, move_clock, wait }
import ./helpers/accounts {
  at_limit, disable, gets_no_mail, id_of, invite, invite_guests, invited, invitees, joins,
}
import ./helpers/screens { labels }
import ./helpers/team { Team, team }
import ./main { play }
import ./people
import ./roles { Role }

test "a sender may have 200 invitations waiting, and no more" with scenarios, test_tabs {
  set_time_limit(3m)
  play(() => {
    Team { ada, lee, kim, .. } = team()
    dees_link = invite(kim, "dee")
    invite_guests(lee, 200)
    (tab, before, since) = (lee.open_tab("/people"), lee.send(Server.people.list()), checkpoint())
    for name in ["eve", "dee"] {
      tab.type("Their name", name)
      tab.type("Their email", "{name}@example.com")
      tab.click("Invite")
      expect tab.is_visible(at_limit) and gets_no_mail(name, since)
    }

    expect lee.send(Server.people.list()) == before and labels(tab, "dee") == ["Invited by kim"]
    link = invite(lee, "guest7")
    if each(true, false) {
      expect joins("guest7", link)
    } else {
      lee.send(Server.people.withdraw(id_of(lee, "guest7")))
    }

    _ = invite(lee, "eve")
    expect invite(lee, "fay") fails e and e.message == at_limit
    disable(ada, "lee")
    expect invitees(ada) == ["dee"] and joins("dee", dees_link)
  })
}

test "an invitation whose link has expired still counts, and can be sent again"
    with scenarios, test_tabs {
  set_time_limit(3m)
  play(() => {
    (lee, _) = invited("lee", :lead)
    link = invite(lee, "cy")
    invite_guests(lee, 199)
    move_clock(8 * 24h)
    expect not joins("cy", link) and labels(lee.open_tab("/people"), "cy") == ["Invited by lee"]
    expect invite(lee, "eve") fails e and e.message == at_limit
    expect joins("cy", invite(lee, "cy"))
    expect joins("eve", invite(lee, "eve"))
  })
}

test "an admin has the same limit, and an invitee who is disabled still counts" with scenarios {
  set_time_limit(3m)
  play(() => {
    (ada, _) = invited("ada", :admin)
    invite_guests(ada, 200)
    disable(ada, "guest1")
    expect invite(ada, "eve", each(Role.teacher, Role.admin)) fails e and e.message == at_limit
  })
}

test "of eight invitations at once, with room for one, one is saved and mailed" with scenarios {
  set_time_limit(3m)
  play(() => {
    (lee, _) = invited("lee", :lead)
    invite_guests(lee, 199)
    since = checkpoint()
    replies = tasks.map_index(8, i => {
      lee.post_call(Server.people.invite("late{i}", "late{i}@example.com", :teacher))
    })

    wait(1m)
    expect replies.count(it => it.contains(at_limit)) == 7
    listed = invitees(lee)
    for i, reply in replies {
      is_saved = reply.status() == 200
      expect listed.has("late{i}") == is_saved
      expect since.outgoing_calls("MAIL late{i}@example.com").size == Int(is_saved)
    }

    expect listed.size == 200
  })
}
