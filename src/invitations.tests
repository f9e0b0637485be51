import tasks
import test_tabs { role, wait }
import server/scenarios { anonymous, checkpoint, kill, move_clock, start }
import ./helpers/accounts {
  can_sign_in, disable, gets_no_mail, give_role, invite, invited, invitees, joins, mailed_code,
  signed_in,
}
import ./helpers/screens { choose, labels }
import ./helpers/team { Team, team }
import ./main { play }
import ./people
import ./reset
import ./roles { Role }

test "someone who is disabled can't get back in by their own invitation" with scenarios {
  play(() => {
    (Team { ada, lee, .. }, (bea, _)) = (team(), invited("bea", :admin))
    (name, sender, given) = each(("ada", copy ada, Role.admin), ("lee", copy lee, Role.teacher))
    link = invite(sender, "max", given)
    disable(bea, name)
    expect not joins("max", link)
  })
}

test "a disabling that would withdraw an invitation asks first" with scenarios, test_tabs {
  play(() => {
    (Team { ada, .. }, (bea, _)) = (team(), invited("bea", :admin))
    (link, tab) = (invite(ada, "max", :admin), bea.open_tab("/people"))
    before = bea.send(Server.people.list())
    choose(tab, "ada", "Disable")
    expect tab.is_visible("Disable ada?")
    expect tab.is_visible("This invitation will be withdrawn: max.")
    tab.click("Cancel")
    expect bea.send(Server.people.list()) == before and can_sign_in("ada")

    choose(tab, "ada", "Disable")
    tab.click("Disable")
    expect not tab.screen().contains("max") and not can_sign_in("ada") and not joins("max", link)
    move_clock(11m)
    since = checkpoint()
    for name in ["max", "ann"] {
      anonymous().send(Server.reset.send_link("{name}@example.com"))
    }

    _ = mailed_code("ann", since)
    expect gets_no_mail("max", since)

    choose(tab, "ada", "Enable")
    expect can_sign_in("ada") and not joins("max", link)
  })
}

test "an invitation belongs to whoever sent it last" with scenarios, test_tabs {
  play(() => {
    Team { ada, lee, kim, .. } = team()
    _ = invite(lee, "sam")
    (link, tab) = (invite(kim, "sam"), ada.open_tab("/people"))
    choose(tab, "kim", "Make admin")
    choose(tab, "lee", "Disable")
    expect tab.count(role(:dialog)) == 0 and not can_sign_in("lee")
    expect labels(tab, "sam") == ["Invited by kim"] and joins("sam", link)
  })
}

test "a screen that's out of date still asks, but at most twice" with scenarios, test_tabs {
  play(() => {
    ((lee, _), admin) = (invited("lee", :lead), signed_in("admin"))
    tab = admin.open_tab("/people")
    tab.set_network(:offline)
    _ = invite(lee, "sam")
    expect not tab.screen().contains("sam")
    choose(tab, "lee", "Disable")
    tab.set_network(:ok)
    wait(10s)
    expect tab.is_visible("This invitation will be withdrawn: sam.")

    _ = invite(lee, "tom")
    tab.click("Disable")
    expect tab.is_visible("These invitations will be withdrawn: sam, tom.")

    _ = invite(lee, "uma")
    tab.click("Disable")
    expect not can_sign_in("lee") and invitees(admin).is_empty()
  })
}

test "a demotion withdraws just that sender's waiting invitations" with scenarios, test_tabs {
  play(() => {
    Team { ada, lee, kim, .. } = team()
    (sams, toms, umas) = (invite(lee, "sam"), invite(lee, "tom"), invite(kim, "uma"))
    expect joins("tom", toms)
    tab = ada.open_tab("/people")
    expect labels(tab, "tom").is_empty()
    expect labels(tab, "sam") == ["Invited by lee"]
    choose(tab, "lee", "Make teacher")
    expect tab.is_visible("Change lee's role to teacher?")
    expect tab.is_visible("This invitation will be withdrawn: sam.")
    tab.click("Change role")
    expect invitees(ada) == ["uma"]
    expect not joins("sam", sams) and can_sign_in("tom") and joins("uma", umas)

    newer = invite(kim, "sam")
    expect not joins("sam", sams) and joins("sam", newer)
  })
}

test "a promotion keeps an invitation, and going back down withdraws it" with scenarios {
  play(() => {
    Team { ada, lee, .. } = team()
    link = invite(lee, "sam")
    give_role(ada, "lee", :lead)
    give_role(ada, "lee", :admin)
    expect invitees(ada) == ["sam"]
    kill()
    start([])
    give_role(ada, "lee", :lead)
    expect not joins("sam", link)
    give_role(ada, "lee", :admin)
    expect not joins("sam", link) and invitees(ada).is_empty()
  })
}

test "a link that the invitee asked for goes with the invitation" with scenarios {
  play(() => {
    Team { ada, lee, .. } = team()
    _ = invite(lee, "sam")
    move_clock(11m)
    since = checkpoint()
    anonymous().send(Server.reset.send_link("sam@example.com"))
    link = mailed_code("sam", since)
    disable(ada, "lee")
    expect not joins("sam", link)
  })
}

test "invitations that race with their sender's disabling leave no way in" with scenarios {
  play(() => {
    ((lee, lee_id), admin) = (invited("lee", :lead), signed_in("admin"))
    link = invite(lee, "sam")
    simulate(only: [], () => {
      replies = tasks.map_index(3, i => match i {
        0 => admin.post_call(Server.people.set_disabled(lee_id, true))
        1 => anonymous().post_call(Server.reset.set_password(link, "a-password"))
        else => lee.post_call(Server.people.invite("tom", "tom@example.com", :teacher))
      })

      expect replies[0].status() == 200 and invitees(admin).is_empty()
      expect can_sign_in("sam") == (replies[1].status() == 200)
    })
  })
}

test "a disabling and its withdrawals are saved together or not at all" with scenarios {
  play(() => {
    ((lee, lee_id), admin) = (invited("lee", :lead), signed_in("admin"))
    _ = (invite(lee, "sam"), invite(lee, "tom"))
    reply = simulate(() => admin.post_call(Server.people.set_disabled(lee_id, true)))
    is_disabled = not can_sign_in("lee")
    expect invitees(admin).size == if is_disabled { 0 } else { 2 }
    if reply.end is :status(200) { expect is_disabled }
  })
}
