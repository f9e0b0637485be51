// The first screen: a teacher enters the minutes that they have, and gets the ranking.
import ../../share/activity { Ages, Subject }
import ../../share/session { Minutes, max_minutes }
import ../../src/account
import ../../src/finder { Suggestion, Suggestions }
import ./layout { Shell }
import ./suggestions { RankedList, UntriedList }

const usual_minutes: List<Minutes> = [5, 10, 15, 20, 30, 45]

// These stay out of the address and off the server, since the age is that of a particular child.
var subject: Subject? = none
var age: Ages? = none

view FindScreen(edit minutes: Minutes = 10) at "/" in Shell {
  live found = await Server.finder.suggest(@minutes)
  live is_lead = await Server.account.is_lead()

  <title>"Find an activity"</title>
  <div class="asking" data-never-store="">
    <TimePicker minutes={edit @minutes}/>
    <Filters/>
  </div>
  if @found.went_well.is_empty() and @found.went_badly.is_empty() and @found.untried.is_empty() {
    <div class="empty">
      if @is_lead {
        <p>"There are no activities to choose from yet."</p>
        <a class="button primary" href="/activities/new">"Add an activity"</a>
      } else {
        <p>"There are no activities to choose from yet. Your lead teacher can add some."</p>
      }
    </div>
  } else {
    <Results found={@found}/>
  }
}

view TimePicker(edit minutes: Minutes) {
  var typed = "{@minutes}"
  live typed_minutes = read_minutes(@typed)

  // The address can change the minutes too.
  task show_minutes {
    restart on @minutes

    @typed = "{@minutes}"
  }

  <div class="stack">
    <h1>"How long do you have?"</h1>
    <div class="row">
      <div class="minutes">
        <input
          type="number"
          inputmode="numeric"
          min="1"
          max={max_minutes}
          aria-label="Minutes available"
          value={edit @typed}
          on.input={@minutes = read_minutes(value) else @minutes}
        />
        <span>"minutes"</span>
      </div>
      <div class="segmented" role="group" aria-label="Usual lengths">
        for choice in usual_minutes {
          <button
            aria-label="{choice} minutes"
            aria-pressed={choice == @minutes}
            on.click={(@minutes, @typed) = (choice, "{choice}")}
          >
            "{choice}"
          </button>
        }
      </div>
    </div>
    if @typed_minutes is none and not @typed.is_empty() {
      <small class="field-error" role="alert">
        "Enter whole minutes, from 1 to {max_minutes}."
      </small>
    }
  </div>
}

fn read_minutes(text: Str) -> Minutes? { Minutes.of(try text.to_int()) }

view Filters() {
  <div class="pair">
    <select aria-label="Subject" value={edit @subject}>
      <option value="">"All subjects"</option>
      for choice in Subject.all { <option value={choice.name}>{choice.label}</option> }
    </select>
    <select aria-label="Age" value={edit @age}>
      <option value="">"All ages"</option>
      for choice in Ages.all if choice != :any_age {
        <option value={choice.name}>{choice.label}</option>
      }
    </select>
  </div>
}

fn passes_filters(it: Suggestion) -> Bool {
  (@subject is none or @subject == it.subject)
    and (@age is none or @age == it.ages or it.ages is :any_age)
}

// The words go by `found.available`, so that they match the lists while a new time is being typed.
view Results(found: Suggestions) {
  live went_well = found.went_well.filter(it => passes_filters(it))
  live went_badly = found.went_badly.filter(it => passes_filters(it))
  live untried = found.untried.filter(it => passes_filters(it))
  live limit = "{found.available.with_noun("minute", "minutes")} or less"

  <div class="with-aside">
    <div class="stack groups">
      <section class="stack" id="went-well">
        <hgroup>
          <h2>"Went well in {@limit}"</h2>
          <p>"Ranked by how often they were worthwhile. Longer sessions don't count."</p>
        </hgroup>
        if @went_well.is_empty() {
          <p class="empty">"Nothing here has gone well in {@limit} yet."</p>
        } else {
          <RankedList suggestions={@went_well} first_place={1} available={found.available}/>
        }
      </section>
      if not @went_badly.is_empty() {
        <section class="stack" id="went-badly">
          <hgroup>
            <h2>"Went badly in {@limit}"</h2>
            <p>"Fewer than half of these sessions were worthwhile."</p>
          </hgroup>
          <RankedList
            suggestions={@went_badly}
            first_place={@went_well.size + 1}
            available={found.available}
          />
        </section>
      }
    </div>
    if not @untried.is_empty() {
      <section class="stack" id="untried">
        <hgroup>
          <h2>"Untried in {@limit}"</h2>
          <p>"Nobody has reviewed a session this short."</p>
        </hgroup>
        <UntriedList suggestions={@untried} available={found.available}/>
      </section>
    }
  </div>
}
