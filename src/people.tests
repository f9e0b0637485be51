import test_tabs
import server/scenarios { anonymous, checkpoint, kill, start }
import ./helpers/accounts { id_of, invited, mailed_code, signed_in }
import ./main { play }
import ./people
import ./reset

test "an admin invites a lead teacher, demotes them, and disables them" with scenarios, test_tabs {
  play(() => {
    (office, since) = (signed_in("admin").open_tab("/account"), checkpoint())
    office.click("People")
    office.type("Their name", "ann")
    office.type("Their email", "ann@example.com")
    office.type("Their role", "lead")
    office.click("Invite")
    anonymous().send(Server.reset.set_password(mailed_code("ann", since), "a-password"))

    ann = signed_in("ann")
    expect ann.send(Server.people.list()).size == 2
    office.click("Change ann@example.com")
    office.click("Make teacher")
    expect ann.send(Server.people.list()) fails e and e.kind is :forbidden
    office.click("Change ann@example.com")
    office.click("Disable")
    expect ann.send(Server.people.list()) fails e and e.kind is :signed_out
  })
}

test "a lead teacher can't give a role, or change their equals or an admin" with scenarios {
  play(() => {
    ((ann, _), _) = (invited("ann", :lead), invited("bo", :lead))
    inviting = Server.people.invite("cy", "cy@example.com", :lead)
    expect ann.send(inviting) fails e and e.kind is :forbidden
    for person in ann.send(Server.people.list()) {
      expect ann.send(Server.people.set_disabled(person.id, true)) fails e and e.kind is :forbidden
    }
  })
}

test "an admin can disable another, even the first, but not themselves" with scenarios {
  play(() => {
    ((ann, ann_id), first) = (invited("ann", :admin), signed_in("admin"))
    ann.send(Server.people.set_disabled(id_of(ann, "admin"), true))
    expect first.send(Server.people.list()) fails e and e.kind is :signed_out
    expect ann.send(Server.people.set_disabled(ann_id, true)) fails e and e.kind is :forbidden
  })
}

test "an invitation holds its name until it's withdrawn" with scenarios, test_tabs {
  play(() => {
    admin = signed_in("admin")
    for _ in 0..2 {
      admin.send(Server.people.invite("Ann", "ann@example.com", :teacher))
    }

    office = admin.open_tab("/people")
    office.type("Their name", "ann")
    office.type("Their email", "other@example.com")
    office.click("Invite")
    expect office.is_visible("A colleague has that name. Add a surname or an initial.")
    expect admin.send(Server.people.list()).size == 2

    office.click("Change ann@example.com")
    office.click("Withdraw invitation")
    office.click("Invite")
    expect admin.send(Server.people.list()).map(it => it.name).sorted() == ["Admin", "ann"]
  })
}

test "a new ADMIN_EMAIL adds an admin, though their usual name is taken" with scenarios {
  play(() => {
    signed_in("admin").send(Server.people.invite("admin 2", "ann@example.com", :teacher))
    kill()
    start(["ADMIN_EMAIL=second@example.com"])
    expect signed_in("second").send(Server.account.my_name()) == "Admin 3"
  })
}
