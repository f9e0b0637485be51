// The steps of a teacher's round, on the timer and on To review.
import test_tabs { BrowserTab, css }
import server/scenarios { becomes_true, wait }

pub fn read_steps(tab: BrowserTab) -> Text {
  tab.click("Steps")
  tab.texts(css(".timer .steps p")).join(" / ")
}

pub fn time(tab: BrowserTab, title: Str, length: Duration, button: Str = "Finish") {
  tab.click("Start {title}")
  wait(length)
  tab.click(button)
}

// Does these steps with the list open.
pub fn on_list(tab: BrowserTab, steps: fn()) {
  tab.click(css(".to-review"))
  steps()
  if tab.count(css(".sessions")) > 0 { tab.click("Close") }
}

// A part of the session at this place on the list, counting from 1.
pub fn in_session(place: Int, selector: Str, text: Str? = none) -> Text {
  css(".sessions > li:nth-child({place}) {selector}", text: text)
}

pub fn answer(tab: BrowserTab, place: Int, verdict: Str) {
  on_list(tab, () => tab.click(in_session(place, "button", verdict)))
}

// A line for each session, after checking the count on the list's button.
pub fn to_review(tab: BrowserTab) -> List<Text> {
  var lines = List<Text>()
  if tab.count(css(".to-review")) == 0 { return lines }
  count = tab.texts(css(".to-review .count"))
  on_list(tab, () => {
    for place in 1..=tab.count(css(".sessions > li")) {
      var parts = tab.texts(in_session(place, ":is(h3, [aria-pressed=true], .summary > *, .state)"))
      minutes = in_session(place, "input")
      if tab.count(minutes) > 0 { parts.insert(1, "{tab.value(minutes)} min") }
      lines.push(parts.join(", "))
    }
  })

  expect count == ["{lines.size}"]
  lines
}

pub fn is_cleared_within_a_minute(tab: BrowserTab) -> Bool {
  becomes_true(1m, () => tab.count(css(".to-review")) == 0)
}

// Whatever the page says of its own accord, such as an error or a warning about unsaved work.
pub fn complaints(tab: BrowserTab) -> List<Text> {
  tab.texts(css("#notices, [role=alert]")).filter(it => not it.is_empty()) + tab.browser_messages()
}

// Times Haiku for 4 minutes and cuts it short, and then finishes Chess in 7 and Haiku in 11.
pub fn time_a_round(tab: BrowserTab) {
  tab.click("Start Haiku")
  expect read_steps(tab) == "Count the syllables. / A pencil"
  wait(3m + 20s)
  tab.click("Cut short")
  expect tab.address() == "/" and tab.count(css(".timer")) == 0
  time(tab, "Chess", 6m + 30s)
  time(tab, "Haiku", 10m + 10s)
}
