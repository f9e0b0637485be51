// The list of timed sessions, which opens over any screen, so that it needs no network.
import icons { Icon }
import locale
import widgets/dialog
import ../../share/session { Verdict }
import ../../src/activities { Activity }
import ./tags { VerdictBadge }
import ./waiting { Timed }

var is_open = false

pub view ToReviewButton() {
  count = waiting.sessions.size

  if count == 0 { return }

  <button class="plain to-review" aria-label="To review: {count}" on.click={@is_open = true}>
    <Icon name={icons.clipboard_list}/>"To review"<span class="count number">"{count}"</span>
  </button>
}

pub view ToReviewSheet(author_id: Str, activities: [Activity]) {
  live titles = Map.of(activities, it => (it.id, it.details.title))

  task close_when_empty {
    run while waiting.sessions.is_empty()

    @is_open = false
  }

  if not @is_open { return }

  <dialog.Sheet side={:bottom} class="sheet" aria-label="To review" on.close={@is_open = false}>
    <h2>"To review"</h2>
    <ul class="sessions" data-never-store="">
      for timed in waiting.sessions {
        <Row
          timed={timed}
          title={@titles.get(timed.activity_id) else timed.title}
          on.answer={waiting.answer(timed.id, author_id, value)}
        />
      }
    </ul>
    <button class="close" autofocus on.click={@is_open = false}>"Close"</button>
  </dialog.Sheet>
}

view Row(timed: Timed, title: Str, on.answer: Verdict) {
  <li>
    <hgroup>
      <h3>{title}</h3>
      <small class="muted">
        if timed.stopped_at is some(time) {
          "Stopped {locale.date_time(time)}"
        } else {
          "Started {locale.date_time(timed.started_at)}"
        }
      </small>
    </hgroup>
    <p class="row summary">
      <span>
        if timed.minutes is some(minutes) { "{minutes} min, " }
        {timed.ending.label}
      </span>
      if timed.answer is some(given) { <VerdictBadge verdict={given.session.verdict}/> }
    </p>
    if timed.answer is none {
      <div class="pair answers">
        for verdict in Verdict.all {
          <button disabled={timed.minutes is none} on.click={on.answer(verdict)}>
            <Icon name={if verdict is :worthwhile { icons.thumbs_up } else { icons.thumbs_down }}/>
            {verdict.label}
          </button>
        }
      </div>
    } else {
      <p class="muted state" role="status"><Icon name={icons.clock}/>" Waiting to send"</p>
    }
  </li>
}
