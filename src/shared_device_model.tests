// Drawn runs of all the ways into and out of an account on one device, compared with a plain model
// of who has which timed sessions there.
import random
import test_tabs { BrowserTab, css, open_tab }
import server/scenarios { anonymous, becomes_true, checkpoint, move_clock }
import ./helpers/accounts { disable, enable, mailed_code, signed_in }
import ./helpers/rounds { to_review }
import ./helpers/screens { choose_new_password, follow_link, sign_in_by_form }
import ./helpers/team { team_with_activities }
import ./main { play }
import ./reset

type Who = ann | bo
type Step = timer | sign_in | sign_out | expiry | disabling | new_password | new_tab
type Seed = u32 where it < 16  // A run takes about ten seconds.

// The sessions are those of whoever signed in last.
data Device { teacher: Who, is_signed_in: Bool = true, listed: Int = 0, is_running: Bool = false }

// Answers the question, which is asked just when there's something to lose.
fn Device.sign_out(edit self, tab: BrowserTab, is_confirmed: Bool) {
  count = @listed + Int(@is_running)
  if count > 0 {
    lost = count.with_noun("timed session", "timed sessions")
    expect tab.is_visible("{lost} would be lost. Sign out anyway?")
    tab.click(if is_confirmed { "Sign out and erase" } else { "Cancel" })
    if not is_confirmed { return tab.visit("/") }
  }

  self = Device { teacher: @teacher, is_signed_in: false }
}

fn Device.new_password(edit self, tab: BrowserTab, who: Who, is_confirmed: Bool) {
  move_clock(11m)  // A link is mailed at most every ten minutes.
  if not @is_signed_in {
    choose_new_password(tab, who.name, "a-password")
    return
  }

  since = checkpoint()
  anonymous().send(Server.reset.send_link("{who.name}@example.com"))
  follow_link(tab, mailed_code(who.name, since), "a-password")
  if who == @teacher { @is_signed_in = false } else { @sign_out(tab, is_confirmed) }
}

test "only a confirmed sign-out or a colleague's sign-in erases timed sessions" (seed: Seed)
    with scenarios, test_tabs {
  set_time_limit(5m)
  play(() => {
    _ = team_with_activities()
    var tab = open_tab("/"), device = Device { teacher: :ann }, rng = random.new(seed)
    sign_in_by_form(tab, "ann", "a-password")
    for _ in 0..30 {
      steps: List<Step> = if device.is_signed_in {
        [:timer, :timer, :timer, :sign_out, :expiry, :disabling, :new_password, :new_tab]
      } else {
        [:sign_in, :sign_in, :new_password, :new_tab]
      }

      (who, is_confirmed) = (Who.all[rng.below(2)], rng.below(2) == 0)
      match steps[rng.below(steps.size)] {
        :timer => {
          tab.click(if device.is_running { "Finish" } else { "Start Chess" })
          device.listed += Int(device.is_running)
          device.is_running = not device.is_running
        }
        :sign_in => {
          sign_in_by_form(tab, who.name, "a-password")
          if who == device.teacher {
            device.is_signed_in = true
          } else {
            device = Device { teacher: who }
          }
        }
        :sign_out => {
          tab.click("Your account")
          tab.click("Sign out")
          device.sign_out(tab, is_confirmed)
        }
        :expiry => {
          move_clock(31 * 24h)
          device.is_signed_in = false
        }
        :disabling => {
          admin = signed_in("admin")
          disable(admin, device.teacher.name)
          enable(admin, device.teacher.name)
          device.is_signed_in = false
        }
        :new_password => device.new_password(tab, who, is_confirmed)
        :new_tab => {
          tab.close()
          tab = open_tab("/")
        }
      }

      expect becomes_true(1m, () => tab.is_visible("Sign in") != device.is_signed_in)
      if device.is_signed_in {
        expect tab.has_text(css(".account-link"), device.teacher.name)
        expect (to_review(tab).size, tab.is_visible("Finish")) == (device.listed, device.is_running)
      } else {
        expect not tab.is_visible(css(".timer, .to-review"))
      }
    }
  })
}
