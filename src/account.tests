import tasks
import test_tabs { css, open_tab }
import server/scenarios { anonymous, checkpoint }
import ./helpers/accounts { gets_no_mail, invited, signed_in }
import ./helpers/lessons { add_activity, bad, good, review }
import ./helpers/screens { sign_in_by_form }
import ./main { play }
import ./people

test "signing in takes the right password, which its owner can change" with scenarios, test_tabs {
  play(() => {
    (_, tab) = (invited("ann"), open_tab("/"))
    sign_in_by_form(tab, "ann", "a-wrong-one")
    expect tab.is_visible("Those details don't match an account.")
    sign_in_by_form(tab, "ann", "a-password")
    tab.click("Your account")
    tab.type("Current password", "a-password")
    tab.type("New password", "another-password")
    tab.click("Change password")
    expect tab.is_visible("Your password has been changed.")
  })
}

test "a visitor who asks to join is refused, and is mailed nothing" with scenarios {
  play(() => {
    (since, code) = (checkpoint(), each(none, some(Text("")), some(Text("123456"))))
    joining = Server.account.join("ann", "ann@example.com", "a-password", code)
    expect anonymous().post_call(joining).status() == 403
    expect anonymous().send(joining) fails e and e.message == "You need an invitation to join."
    expect gets_no_mail("ann", since)
    expect anonymous().send(Server.account.sign_in("ann@example.com", "a-password")) fails _
  })
}

test "the first admin replaces the name that they were given" with scenarios, test_tabs {
  play(() => {
    admin = signed_in("admin")
    tab = admin.open_tab("/account")
    tab.type("The name on your reviews", "Maya Okafor")
    tab.click("Change name")
    expect admin.send(Server.account.my_name()) == "Maya Okafor"
  })
}

const name_is_taken = "A colleague has that name. Add a surname or an initial."

test "a teacher can't put a colleague's name on their reviews" with scenarios, test_tabs {
  play(() => {
    ((ann, _), (bo, _)) = (invited("ann"), invited("bo"))
    id = add_activity(signed_in("admin"), "Origami")
    review(ann, id, [good(5)])
    tab = bo.open_tab("/account")
    tab.type("The name on your reviews", "ann")
    tab.click("Change name")
    expect tab.is_visible(name_is_taken)
    for name in ["Ann ", "a\u{200B}nn", "\u{430}nn", "\u{202E}nna", "\u{3164}"] {
      expect bo.send(Server.account.rename(Edit.of("bo", name))) fails e and e.kind is :invalid
    }

    review(bo, id, [bad(6)])
    _ = bo.send(Server.account.rename(Edit.of("bo", "Bo")))
    expect ann.open_tab("/activities/{id}").texts(css("tbody td:first-child")) == ["ann", "Bo"]
  })
}

test "a teacher can't take a name that's drawn just like a colleague's" with scenarios {
  play(() => {
    (admin, (bo, _)) = (signed_in("admin"), invited("bo"))
    admin.send(Server.people.invite("Eva 12", "eva@example.com", :teacher))
    look_alikes = [
      "E\u{FFFC}va 12",            // what's left of a picture in pasted text
      "E\u{3BD}a 12",              // a Greek nu
      "Eva \u{200F}2 1",           // a right-to-left mark, after which the digits swap places
      "\u{415}\u{475}\u{430} 12",  // all in Cyrillic
    ]
    for name in look_alikes {
      expect bo.send(Server.account.rename(Edit.of("bo", name))) fails e and e.kind is :invalid
    }
  })
}

test "someone who has left keeps their name" with scenarios {
  play(() => {
    ((_, ann_id), (bo, _)) = (invited("ann"), invited("bo"))
    signed_in("admin").send(Server.people.set_disabled(ann_id, true))
    expect bo.send(Server.account.rename(Edit.of("bo", "ann"))) fails e
      and e.message == name_is_taken
  })
}

test "of several people who ask for one name at once, one gets it" with scenarios {
  play(() => {
    clients = [invited("ann").0, invited("bo").0, signed_in("admin")]
    simulate(only: [], () => {
      replies = tasks.map_index(3, i => match i {
        0 => clients[i].post_call(Server.account.rename(Edit.of("ann", "Sam")))
        1 => clients[i].post_call(Server.account.rename(Edit.of("bo", "SAM")))
        else => clients[i].post_call(Server.people.invite("sam", "sam@example.com", :teacher))
      })

      expect replies.count(reply => reply.contains(name_is_taken)) == 2
      expect clients[2].send(Server.people.list()).count(it => it.name.lower_ascii() == "sam") == 1
    })
  })
}
