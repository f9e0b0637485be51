// Steps on the page's screens, and what those show. The timer's are in rounds.tests.
import test_tabs { BrowserTab, css, in_row, role }
import server/scenarios { checkpoint }
import ./accounts { mailed_code }

// ## Signing in

pub fn sign_in_by_form(tab: BrowserTab, name: Str, password: Str) {
  tab.type("Email", "{name}@example.com")
  tab.type("Password", password)
  tab.click("Sign in")
}

// From the sign-in form, as far as pressing "Sign in with it". Returns the code in the link.
pub fn choose_new_password(tab: BrowserTab, name: Str, password: Str) -> ignorable Text {
  since = checkpoint()
  tab.click("Forgot your password?")
  tab.type("Email", "{name}@example.com")
  tab.click("Send a link")
  code = mailed_code(name, since)
  follow_link(tab, code, password)
  code
}

pub fn follow_link(tab: BrowserTab, code: Str, password: Str) {
  tab.visit("/reset#{code}")
  tab.type("Password", password)
  tab.click("Set password")
  tab.click("Sign in with it")
}

// ## People

// Picks an item from their menu on the People screen.
pub fn choose(tab: BrowserTab, name: Str, item: Str) {
  tab.click("Change {name}@example.com")
  tab.click(item)
}

// What the People screen shows beside their name.
pub fn labels(tab: BrowserTab, name: Str) -> List<Text> {
  tab.texts(in_row("{name}@example.com", css(".badge")))
}

// ## Find

// The titles that went well, that went badly and that are untried.
pub fn groups(tab: BrowserTab) -> Text {
  titles = ["#went-well h3", "#went-badly h3", "#untried h3"].map(it => tab.texts(css(it)))
  titles.map(group => group.join(", ")).join(" / ")
}

// Those that went well, went badly and are untried, as in "Haiku (once), Atlas / Chess / Dice".
pub fn ranking(tab: BrowserTab) -> Text {
  ["#went-well ol", "#went-badly ol", "#untried ul"]
    .map(list => {
      rows = List.filled_by(tab.count(css("{list} h3")), i => "{list} > li:nth-child({i + 1})")
      rows.map(row => title_and_count(tab, row)).join(", ")
    })
    .join(" / ")
}

fn title_and_count(tab: BrowserTab, row: Str) -> Text {
  title = tab.texts(css("{row} h3")).join("")
  [words] = tab.texts(css("{row} .own")) else return title
  "{title} ({words.strip_prefix("Worked for you ") else panic("it says {words}")})"
}

pub fn scores(tab: BrowserTab) -> List<Text> { tab.texts(css(".score small")) }

pub fn out_of_date(tab: BrowserTab) -> List<Text> { tab.texts(css(".behind")) }

// ## The review form

pub fn fill_in(tab: BrowserTab, minutes: Str, ending: Str, verdict: Str) {
  tab.type("Minutes you got", minutes)
  tab.click(role(:radio, ending))
  tab.click(role(:radio, verdict))
}
