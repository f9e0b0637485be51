import test_tabs { open_tab }
import server/scenarios { anonymous }
import ./account { join_by_form }
import ./main { play }

test "the list starts empty, and a visitor can't read it" with scenarios, test_tabs {
  play(() => {
    tab = open_tab("/")
    join_by_form(tab, "ann")
    expect tab.is_visible("There are no activities yet.")
    expect anonymous().send(Server.activities.list()) fails e and e.kind is :signed_out
  })
}
