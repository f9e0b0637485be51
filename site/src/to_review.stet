// The list of timed sessions, which opens over any screen, so that it needs no network.
import icons { Icon }
import locale
import notices { Notices }
import widgets/dialog
import ../../share/session { Ending, Minutes, Verdict, max_minutes, read_minutes }
import ../../src/activities { Activity }
import ./orphans
import ./tags { VerdictBadge }
import ./timed_session { Timed }
import ./waiting

var is_open = false

pub view ToReviewButton() {
  count = waiting.sessions.size

  if count == 0 { return }

  <button class="plain to-review" aria-label="To review: {count}" on.click={@is_open = true}>
    <Icon name={icons.clipboard_list}/>"To review"<span class="count number">"{count}"</span>
  </button>
}

pub view ToReviewSheet(author_id: Str, activities: [Activity]) {
  live titles = Map.of(activities, it => (it.id, it.details.title))

  // A dialog isn't hidden with the rest of the screen when a sign-in ends.
  task close {
    run while waiting.sessions.is_empty() or Server.session_ended

    @is_open = false
  }

  if not @is_open { return }

  <dialog.Sheet side={:bottom} class="sheet" aria-label="To review" on.close={@is_open = false}>
    <h2>"To review"</h2>

    // At the foot of the window, these would cover the answers.
    <Notices class="notices"/>
    <Notices status class="notices"/>
    <ul class="sessions" data-never-store="">
      for timed in waiting.sessions {
        <Row
          timed={timed}
          title={@titles.get(timed.activity_id) else timed.title}
          on.answer={waiting.answer(timed.id, author_id, value)}
        />
      }
    </ul>
    <button class="close" autofocus on.click={@is_open = false}>"Close"</button>
  </dialog.Sheet>
}

view Row(timed: Timed, title: Str, on.answer: Verdict) {
  live is_orphan = orphans.has(timed.id)

  action discard() {
    skip if running

    if await dialog.confirm(
      "Discard this session of {title} without a review?",
      accept: "Discard",
      is_destructive: true,
    ) {
      waiting.discard(timed.id)
    }
  }

  <li>
    <div class="heading">
      <hgroup>
        <h3>{title}</h3>
        <small class="muted">
          if timed.stopped_at is some(time) {
            "Stopped {locale.date_time(time)}"
          } else {
            "Started {locale.date_time(timed.started_at)}"
          }
        </small>
      </hgroup>
      if timed.answer is none or @is_orphan {
        <button class="ghost icon" aria-label="Discard {title}" on.click={discard()}>
          <Icon name={icons.trash}/>
        </button>
      }
    </div>
    if @is_orphan {
      <Summary minutes={timed.minutes} ending={timed.ending}/>
      <p class="alert warning state" role="status">
        "This activity has been deleted, so the session can only be discarded."
      </p>
    } else if timed.answer is some(given) {
      <Summary
        minutes={given.session.minutes}
        ending={given.session.ending}
        verdict={given.session.verdict}
      />
      <p class="muted state" role="status"><Icon name={icons.clock}/>" Waiting to send"</p>
    } else {
      <Questions key={timed.id} timed={timed} on.answer={on.answer(value)}/>
    }
  </li>
}

view Summary(minutes: Minutes?, ending: Ending, verdict: Verdict? = none) {
  <p class="row summary">
    <span>
      if minutes is some(known) { "{known} min, " }
      {ending.label}
    </span>
    if verdict is some(given) { <VerdictBadge verdict={given}/> }
  </p>
}

view Questions(timed: Timed, on.answer: Verdict) {
  var typed = as_typed(timed.minutes)

  // Another tab can change the minutes too.
  task show_minutes {
    restart on timed.minutes

    if read_minutes(@typed) != timed.minutes { @typed = as_typed(timed.minutes) }
  }

  <div class="corrections">
    <input
      inputmode="numeric"
      autocomplete="off"
      aria-label="Minutes"
      aria-invalid={timed.minutes is none}
      value={edit @typed}
      on.input={waiting.set_minutes(timed.id, read_minutes(value))}
    />
    <span>"min"</span>
    <div class="segmented" role="group" aria-label="Ending">
      for ending in [Ending.interrupted, Ending.finished] {
        <button
          aria-pressed={ending == timed.ending}
          on.click={waiting.set_ending(timed.id, ending)}
        >
          {ending.label}
        </button>
      }
    </div>
  </div>
  if timed.minutes is none {
    <small class="field-error" role="status">
      "Enter whole minutes, from 1 to {max_minutes}, before you answer."
    </small>
  }
  <div class="pair answers">
    for verdict in Verdict.all {
      <button disabled={timed.minutes is none} on.click={on.answer(verdict)}>
        <Icon name={if verdict is :worthwhile { icons.thumbs_up } else { icons.thumbs_down }}/>
        {verdict.label}
      </button>
    }
  </div>
}

fn as_typed(minutes: Minutes?) -> Text { minutes.map(it => "{it}") else "" }
