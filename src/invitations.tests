import tasks
import server/scenarios { anonymous, checkpoint, kill, move_clock, start }
import ./account { mailed_code, signed_in }
import ./people { invited }
import ./reset
import ./main { play }
import ./roles { Role }
import ./team { Team, can_sign_in, disable, give_role, invite, invitees, joins, team }

test "someone who is disabled can't get back in by their own invitation" with scenarios {
  play(() => {
    Team { ada, bea, lee, .. } = team()
    (name, sender, role) = each(("ada", copy ada, Role.admin), ("lee", copy lee, Role.teacher))
    link = invite(sender, "max", role)
    disable(bea, name)
    expect not joins("max", link)
  })
}

test "a demotion withdraws just that sender's waiting invitations" with scenarios {
  play(() => {
    Team { ada, lee, kim, .. } = team()
    (sams, toms, umas) = (invite(lee, "sam"), invite(lee, "tom"), invite(kim, "uma"))
    expect joins("tom", toms)
    give_role(ada, "lee", :teacher)
    expect invitees(ada) == ["uma"]
    expect not joins("sam", sams) and can_sign_in("tom") and joins("uma", umas)

    newer = invite(kim, "sam")
    expect not joins("sam", sams) and joins("sam", newer)
  })
}

test "a promotion keeps an invitation, and going back down withdraws it" with scenarios {
  play(() => {
    Team { ada, lee, .. } = team()
    link = invite(lee, "sam")
    give_role(ada, "lee", :lead)
    give_role(ada, "lee", :admin)
    expect invitees(ada) == ["sam"]
    kill()
    start([])
    give_role(ada, "lee", :lead)
    expect not joins("sam", link)
    give_role(ada, "lee", :admin)
    expect not joins("sam", link) and invitees(ada).is_empty()
  })
}

test "a link that the invitee asked for goes with the invitation" with scenarios {
  play(() => {
    Team { ada, lee, .. } = team()
    _ = invite(lee, "sam")
    move_clock(11m)
    since = checkpoint()
    anonymous().send(Server.reset.send_link("sam@example.com"))
    link = mailed_code("sam", since)
    disable(ada, "lee")
    expect not joins("sam", link)
  })
}

test "invitations that race with their sender's disabling leave no way in" with scenarios {
  play(() => {
    ((lee, lee_id), admin) = (invited("lee", :lead), signed_in("admin"))
    link = invite(lee, "sam")
    simulate(only: [], () => {
      replies = tasks.map_index(3, i => match i {
        0 => admin.post_call(Server.people.set_disabled(lee_id, true))
        1 => anonymous().post_call(Server.reset.set_password(link, "a-password"))
        else => lee.post_call(Server.people.invite("tom", "tom@example.com", :teacher))
      })

      expect replies[0].status() == 200 and invitees(admin).is_empty()
      expect can_sign_in("sam") == (replies[1].status() == 200)
    })
  })
}

test "a disabling and its withdrawals are saved together or not at all" with scenarios {
  play(() => {
    ((lee, lee_id), admin) = (invited("lee", :lead), signed_in("admin"))
    _ = (invite(lee, "sam"), invite(lee, "tom"))
    reply = simulate(() => admin.post_call(Server.people.set_disabled(lee_id, true)))
    is_disabled = not can_sign_in("lee")
    expect invitees(admin).size == if is_disabled { 0 } else { 2 }
    if reply.end is :status(200) { expect is_disabled }
  })
}
