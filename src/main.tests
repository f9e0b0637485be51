// Scenes run the real main on a simulated network, disk and clock.
import test_tabs
import server/rules
import server/scenarios { kill, start }
import ./helpers/accounts { can_sign_in, disable, enable, invite, joins }
import ./helpers/screens { choose, labels }
import ./helpers/team { Team, team }

// Starts the server and runs a scene.
pub fn play(scene: fn()) { play_with(main, scene) }

fn play_with(program: concurrent fn() -> u8, scene: fn()) {
  settings: [Str] = [
    "ADMIN_EMAIL=admin@example.com",
    "ADMIN_PASSWORD=a-password",
    "SMTP={scenarios.mail_relay_address("smtp")}",
    "MAIL_FROM=app@example.com",
    "SITE_URL=https://app.example",
  ]

  scenarios.run(program, settings: settings, scene)
}

fn main_that_can_age_data() -> u8 {
  if Env.get("DATA_AGE") == "old" {
    age_data() catch e { panic("{e}") }
  }

  main()
}

// Empties the tables that earlier releases didn't have, which leaves what they would have saved.
fn age_data() {
  with saved_state.Store = database.open(state.store_options) {
    database.change(rules.no_caller(), (edit db, edit _tx) => {
      db.invitations.clear()
      db.disabled_by_lead.clear()
    })
  }
}

test "old data has no senders, and its disablings are an admin's" with scenarios, test_tabs {
  play_with(main_that_can_age_data, () => {
    Team { ada, lee, kim, .. } = team()
    link = invite(lee, "sam")
    disable(lee, "ann")
    kill()
    start(["DATA_AGE=old"])

    tab = kim.open_tab("/people")
    expect labels(tab, "ann") == ["Disabled by an admin"] and labels(tab, "sam") == ["Invited"]
    expect enable(kim, "ann") fails e and e.kind is :forbidden
    enable(ada, "ann")
    expect can_sign_in("ann")

    choose(ada.open_tab("/people"), "lee", "Disable")
    expect not can_sign_in("lee") and joins("sam", link)
  })
}
