// Times a session, so that a teacher who is hurried out of a room needn't guess the minutes. The
// timer is kept on the device, so it needs no network and outlasts a reload.
import icons { Icon }
import json { Json }
import storage
import widgets/dialog
import ../../share/activity { Details }
import ../../share/session { Ending, Minutes, TimerId, minutes_for, timer_id_count }
import ../../src/activities { Activity }
import ./instructions { Instructions }
import ./timed_session { Timed }
import ./waiting

// `minutes` is none if the timer was left running for longer than a session can be. `id` and `at`
// may be none if an earlier release stopped it.
data Stopped { minutes: Minutes?, ending: Ending, id: TimerId? = none, at: Moment? = none }

// The id is drawn at the start, so that it's one session even if two tabs stop it. An earlier
// release drew none until the stop.
data Timer {
  activity_id: Text,
  title: Text,
  started_at: Moment,
  stopped: Stopped? = none,
  id: TimerId? = none,
}

Timer is Json

live timer = storage.slot<Timer?>("timer", none)
live running = if @timer.value?.stopped is none { copy @timer.value } else { none }
pub live is_running = @running is not none

pub view StartButton(activity_id: Str, title: Str, ...button) {
  <button
    aria-label="Start {title}"
    disabled={@is_running}
    on.click={start(activity_id, title)}
    ...
  >
    <Icon name={icons.timer}/>
    "Start"
  </button>
}

pub view TimerBar(activities: [Activity]) {
  current = @running else return
  details = activities.first_where(it => it.id == current.activity_id)?.details

  <aside class="timer" aria-label="Timer">
    <a class="title" href="/activities/{current.activity_id}">
      {details?.title else current.title}
    </a>
    <Steps key={current.started_at} details={details}/>
    <button class="ghost icon discard" aria-label="Discard the timer" on.click={discard()}>
      <Icon name={icons.x}/>
    </button>
    <Running started_at={current.started_at}/>
  </aside>
}

// These open inside the bar, so that Cut short stays in reach while they're being read.
view Steps(details: Details?) {
  var is_open = false

  <button class="ghost toggle" aria-expanded={@is_open} on.click={@is_open = not @is_open}>
    <Icon name={icons.list_ordered}/>"Steps"
  </button>
  if @is_open {
    <div class="steps" role="region" aria-label="Steps and materials" tabindex="0">
      if details is some(found) {
        <Instructions details={found}/>
      } else {
        <p>"The steps can't be found. This activity may have been deleted."</p>
      }
    </div>
  }
}

view Running(started_at: Moment) {
  var now = Clock.now()
  live seconds = max(0, (@now - started_at).ms() / 1_000)

  task tick {
    loop {
      await sleep(1s)
      @now = Clock.now()
    }
  }

  <span class="clock number" role="timer">"{@seconds / 60}:{(@seconds % 60).zero_pad(2)}"</span>
  <div class="row">
    <button on.click={stop(:interrupted)}><Icon name={icons.scissors}/>"Cut short"</button>
    <button on.click={stop(:finished)}><Icon name={icons.flag}/>"Finish"</button>
  </div>
}

// This tab may not have heard yet that another has started a timer, or stopped one.
fn start(activity_id: Str, title: Str) {
  @timer.read_again()
  if @is_running { return }
  list_if_stopped()
  @timer.set(Timer {
    activity_id,
    title,
    started_at: Clock.now(),
    id: Random.below(timer_id_count),
  })
}

fn stop(ending: Ending) {
  current = still_running(@running else return) else return
  now = Clock.now()
  minutes = minutes_for((now - current.started_at).ms())
  @timer.set(Timer { ..current, stopped: Stopped { minutes, ending, id: current.id, at: now } })
}

action discard() {
  skip if running

  shown = copy (@running else return)
  if await dialog.confirm("Discard this timer without a review?", accept: "Discard") {
    if still_running(shown) is not none { @timer.set(none) }
  }
}

// Returns none if another tab has stopped it, and so may have started the next.
fn still_running(take shown: Timer) -> Timer? {
  @timer.read_again()
  if @running == shown { shown } else { none }
}

task move_to_list {
  run while @timer.value?.stopped is not none and not waiting.is_loading
  restart on @timer.value

  @timer.read_again()
  list_if_stopped()
}

// A stopped timer stays until the list has it on disk, so closing the tab at once loses nothing.
task clear_once_listed {
  run while @timer.value?.stopped?.id is some(id) and waiting.is_on_disk(id)

  @timer.change(it => if it?.stopped?.id == id { it = none })
}

fn list_if_stopped() {
  current = copy (@timer.value else return)
  stopped = current.stopped else return
  id = stopped.id else Random.below(timer_id_count)
  if stopped.id is none {
    @timer.set(Timer { ..current, stopped: Stopped { ..stopped, id } })
  }

  waiting.add(Timed {
    id,
    activity_id: current.activity_id,
    title: current.title,
    started_at: current.started_at,
    stopped_at: stopped.at else stopped.minutes.map(it => current.started_at + 1m * it),
    minutes: stopped.minutes,
    ending: stopped.ending,
    is_carried_over: stopped.at is none,
  })
}
