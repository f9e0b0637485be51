// Times a session, so that a teacher who is hurried out of a room needn't guess the minutes. The
// timer is kept on the device until its review is saved, so it needs no network and outlasts a
// reload. The server only hears of its id.
import icons { Icon }
import json { Json }
import router
import storage
import widgets/dialog
import ../../share/activity { Details }
import ../../share/session { Ending, Minutes, TimerId, minutes_for, timer_id_count }
import ../../src/activities { Activity }
import ../../src/reviews
import ./instructions { Instructions }

// `minutes` is none if the timer was left running for longer than a session can be, and `id` is
// none if an earlier release stopped it.
pub data Stopped { minutes: Minutes?, ending: Ending, id: TimerId? = none }

data Timer { activity_id: Text, title: Text, started_at: Moment, stopped: Stopped? = none }

Timer is Json

live timer = storage.slot<Timer?>("timer", none)

// Returns how the timed session ended, if it was of this activity and is waiting for its review.
pub fn stopped_for(activity_id: Str) -> Stopped? {
  current = try @timer.value
  if current.activity_id == activity_id { current.stopped } else { none }
}

// By the time that a review has been saved, the next session's timer may be running.
pub fn clear_reviewed(stopped: Stopped) {
  if @timer.value?.stopped == stopped { @timer.set(none) }
}

// There's one timer, so this is disabled until the last session has been reviewed or discarded.
pub view StartButton(activity_id: Str, title: Str, ...button) {
  <button
    aria-label="Start {title}"
    disabled={@timer.value is not none}
    on.click={@timer.set(Timer { activity_id, title, started_at: Clock.now() })}
    ...
  >
    <Icon name={icons.timer}/>
    "Start"
  </button>
}

pub view TimerBar(activities: [Activity]) {
  current = @timer.value else return
  details = activities.first_where(it => it.id == current.activity_id)?.details

  <aside class="timer" aria-label="Timer">
    <a class="title" href="/activities/{current.activity_id}">{details?.title else current.title}</a>
    <Steps key={current.started_at} details={details}/>
    <button class="ghost icon discard" aria-label="Discard the timer" on.click={discard()}>
      <Icon name={icons.x}/>
    </button>
    if current.stopped is some(stopped) {
      <Waiting activity_id={current.activity_id} stopped={stopped}/>
      if stopped.id is some(id) {
        <ClearOnceReviewed key={id} id={id} stopped={stopped}/>
      }
    } else {
      <Running started_at={current.started_at}/>
    }
  </aside>
}

// These open inside the bar, so that Cut short stays in reach while they're being read.
view Steps(details: Details?) {
  var is_open = false

  <button class="ghost toggle" aria-expanded={@is_open} on.click={@is_open = not @is_open}>
    <Icon name={icons.list_ordered}/>"Steps"
  </button>
  if @is_open {
    <div class="steps" role="region" aria-label="Steps and materials" tabindex="0">
      if details is some(found) {
        <Instructions details={found}/>
      } else {
        <p>"The steps can't be found. This activity may have been deleted."</p>
      }
    </div>
  }
}

view Running(started_at: Moment) {
  var now = Clock.now()
  live seconds = max(0, (@now - started_at).ms() / 1_000)

  task tick {
    loop {
      await sleep(1s)
      @now = Clock.now()
    }
  }

  <span class="clock number" role="timer">"{@seconds / 60}:{(@seconds % 60).zero_pad(2)}"</span>
  <div class="row">
    <button on.click={stop(:interrupted)}><Icon name={icons.scissors}/>"Cut short"</button>
    <button on.click={stop(:finished)}><Icon name={icons.flag}/>"Finish"</button>
  </div>
}

view Waiting(activity_id: Str, stopped: Stopped) {
  <span class="clock">
    {stopped.ending.label}
    if stopped.minutes is some(minutes) { " after {minutes} min" }
  </span>
  if router.segments() != ["reviews", "new"] {
    <div class="row">
      <a class="button" href="/reviews/new?activity={activity_id}">"Review it"</a>
    </div>
  }
}

// The tab that saved the review may have been closed before its reply came.
view ClearOnceReviewed(id: TimerId, stopped: Stopped) {
  live is_reviewed = Server.reviews.is_reviewed(id)

  task clear {
    run while @is_reviewed == true

    clear_reviewed(stopped)
  }
}

action stop(ending: Ending) {
  current = copy (@timer.value else return)
  minutes = minutes_for((Clock.now() - current.started_at).ms())
  stopped = Stopped { minutes, ending, id: Random.below(timer_id_count) }
  @timer.set(Timer { ..current, stopped })
  router.push("/reviews/new?activity={current.activity_id}")
}

action discard() {
  skip if running

  if await dialog.confirm("Discard this timer without a review?", accept: "Discard") {
    @timer.set(none)
  }
}
