// The first screen: a teacher enters the minutes that they have, and gets the ranking.
import notices
import tab
import ../../share/activity { Ages, Subject }
import ../../share/session { Minutes, max_minutes, read_minutes }
import ../../src/account
import ../../src/finder { Suggestion, Suggestions }
import ./layout { Shell }
import ./suggestions { RankedList, UntriedList }

const usual_minutes: List<Minutes> = [5, 10, 15, 20, 30, 45]

// These stay out of the address and off the server, since the age is that of a particular child.
var subject: Subject? = none
var age: Ages? = none

// This outlasts a visit to another screen, for a teacher who comes back with no network.
var last_found: Suggestions? = none

live has_notice = notices.all.any(it => it.kind is :out_of_date)

// Whether the server is out of reach, even if the browser thinks that it has a network.
var is_cut_off = false

// The notice also goes when it's dismissed, so it takes an answer to show that the server is back.
task watch_connection {
  restart on @has_notice

  if @has_notice { @is_cut_off = true }
  while @is_cut_off and not @has_notice {
    _ = await Server.account.my_id() catch _ {
      await sleep(5s)
      continue
    }

    @is_cut_off = false
  }
}

// It awaits no query, since it couldn't then be opened with no network.
view FindScreen(edit minutes: Minutes = 10) at "/" in Shell {
  live latest = Server.finder.suggest(@minutes)
  var is_late = false
  live is_behind = @is_late or @is_cut_off or not tab.online

  task remember {
    restart on @latest

    if @latest is some(found) {
      (@last_found, @is_late) = (found, false)
    } else {
      await sleep(2s)
      @is_late = true
    }
  }

  <title>"Find an activity"</title>
  <div class="asking" data-never-store="">
    <TimePicker minutes={edit @minutes}/>
    <Filters/>
  </div>
  if (@latest else @last_found) is some(found) {
    if @is_behind {
      <p class="alert warning behind" role="status">
        "This ranking is for {found.available.with_noun("minute", "minutes")}, and may be out of date."
      </p>
    }
    if found.went_well.is_empty() and found.went_badly.is_empty() and found.untried.is_empty() {
      <NoActivities/>
    } else {
      <Results found={found}/>
    }
  } else {
    <p class="empty" role="status">{@latest.failure?.message else "Loading the ranking…"}</p>
  }
}

view NoActivities() {
  live is_lead = Server.account.is_lead()

  <div class="empty">
    <p>
      "There are no activities to choose from yet."
      if @is_lead == false { " Your lead teacher can add some." }
    </p>
    if @is_lead == true {
      <a class="button primary" href="/activities/new">"Add an activity"</a>
    }
  </div>
}

view TimePicker(edit minutes: Minutes) {
  var typed = "{@minutes}"
  live typed_minutes = read_minutes(@typed)

  // The address can change the minutes too.
  task show_minutes {
    restart on @minutes

    @typed = "{@minutes}"
  }

  <div class="stack">
    <h1>"How long do you have?"</h1>
    <div class="row">
      <div class="minutes">
        <input
          type="number"
          inputmode="numeric"
          min="1"
          max={max_minutes}
          aria-label="Minutes available"
          value={edit @typed}
          on.input={@minutes = read_minutes(value) else @minutes}
        />
        <span>"minutes"</span>
      </div>
      <div class="segmented" role="group" aria-label="Usual lengths">
        for choice in usual_minutes {
          <button
            aria-label="{choice} minutes"
            aria-pressed={choice == @minutes}
            on.click={(@minutes, @typed) = (choice, "{choice}")}
          >
            "{choice}"
          </button>
        }
      </div>
    </div>
    if @typed_minutes is none and not @typed.is_empty() {
      <small class="field-error" role="alert">
        "Enter whole minutes, from 1 to {max_minutes}."
      </small>
    }
  </div>
}

view Filters() {
  <div class="pair">
    <select aria-label="Subject" value={edit @subject}>
      <option value="">"All subjects"</option>
      for choice in Subject.all { <option value={choice.name}>{choice.label}</option> }
    </select>
    <select aria-label="Age" value={edit @age}>
      <option value="">"All ages"</option>
      for choice in Ages.all if choice != :any_age {
        <option value={choice.name}>{choice.label}</option>
      }
    </select>
  </div>
}

fn passes_filters(it: Suggestion) -> Bool {
  (@subject is none or @subject == it.subject)
    and (@age is none or @age == it.ages or it.ages is :any_age)
}

// The words go by `found.available`, so that they match the lists while a new time is being typed.
view Results(found: Suggestions) {
  live went_well = found.went_well.filter(it => passes_filters(it))
  live went_badly = found.went_badly.filter(it => passes_filters(it))
  live untried = found.untried.filter(it => passes_filters(it))
  live limit = "{found.available.with_noun("minute", "minutes")} or less"

  <div class="with-aside">
    <div class="stack groups">
      <section class="stack" id="went-well">
        <hgroup>
          <h2>"Went well in {@limit}"</h2>
          <p>"Ranked by how often they were worthwhile. Longer sessions don't count."</p>
        </hgroup>
        if @went_well.is_empty() {
          <p class="empty">"Nothing here has gone well in {@limit} yet."</p>
        } else {
          <RankedList suggestions={@went_well} first_place={1} available={found.available}/>
        }
      </section>
      if not @went_badly.is_empty() {
        <section class="stack" id="went-badly">
          <hgroup>
            <h2>"Went badly in {@limit}"</h2>
            <p>"Fewer than half of these sessions were worthwhile."</p>
          </hgroup>
          <RankedList
            suggestions={@went_badly}
            first_place={@went_well.size + 1}
            available={found.available}
          />
        </section>
      }
    </div>
    if not @untried.is_empty() {
      <section class="stack" id="untried">
        <hgroup>
          <h2>"Untried in {@limit}"</h2>
          <p>"Nobody has reviewed a session this short."</p>
        </hgroup>
        <UntriedList suggestions={@untried} available={found.available}/>
      </section>
    }
  </div>
}
