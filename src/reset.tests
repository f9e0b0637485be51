import test_tabs { open_tab }
import server/scenarios { anonymous }
import ./account
import ./helpers/accounts { invited }
import ./helpers/screens { choose_new_password, sign_in_by_form }
import ./main { play }

test "a mailed link replaces a forgotten password, and works once" with scenarios, test_tabs {
  play(() => {
    (old_session, tab) = (invited("ann").0, open_tab("/"))
    code = choose_new_password(tab, "ann", "another-password")
    sign_in_by_form(tab, "ann", "another-password")
    expect tab.is_visible("Your account")
    expect old_session.send(Server.account.my_name()) fails e and e.kind is :signed_out
    expect anonymous().send(Server.reset.set_password(code, "a-third-password")) fails _
  })
}
