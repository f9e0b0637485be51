// Times a session, so that a teacher who is hurried out of a room needn't guess the minutes. The
// timer is kept on the device, so it needs no network and outlasts a reload.
import icons { Icon }
import storage
import widgets/dialog
import ../../share/activity { Details }
import ../../share/session { Ending, timer_id_count }
import ../../src/activities { Activity }
import ./earlier_timer
import ./instructions { Instructions }
import ./just_stopped
import ./timed_session { Running }

live timer = storage.slot<Running?>("timer", none)
pub live is_running = @timer.value is not none

pub view StartButton(activity_id: Str, title: Str, ...button) {
  <button
    aria-label="Start {title}"
    disabled={@is_running}
    on.click={start(activity_id, title)}
    ...
  >
    <Icon name={icons.timer}/>
    "Start"
  </button>
}

pub view TimerBar(activities: [Activity]) {
  current = @timer.value else return
  details = activities.first_where(it => it.id == current.activity_id)?.details

  <aside class="timer" aria-label="Timer">
    <a class="title" href="/activities/{current.activity_id}">
      {details?.title else current.title}
    </a>
    <Steps key={current.started_at} details={details}/>
    <button class="ghost icon discard" aria-label="Discard the timer" on.click={discard()}>
      <Icon name={icons.x}/>
    </button>
    <Stopwatch started_at={current.started_at}/>
  </aside>
}

// These open inside the bar, so that Cut short stays in reach while they're being read.
view Steps(details: Details?) {
  var is_open = false

  <button class="ghost toggle" aria-expanded={@is_open} on.click={@is_open = not @is_open}>
    <Icon name={icons.list_ordered}/>"Steps"
  </button>
  if @is_open {
    <div class="steps" role="region" aria-label="Steps and materials" tabindex="0">
      if details is some(found) {
        <Instructions details={found}/>
      } else {
        <p>"The steps can't be found. This activity may have been deleted."</p>
      }
    </div>
  }
}

view Stopwatch(started_at: Moment) {
  var now = Clock.now()
  live seconds = max(0, (@now - started_at).ms() / 1_000)

  task tick {
    loop {
      await sleep(1s)
      @now = Clock.now()
    }
  }

  <span class="clock number" role="timer">"{@seconds / 60}:{(@seconds % 60).zero_pad(2)}"</span>
  <div class="row">
    <button on.click={stop(:interrupted)}><Icon name={icons.scissors}/>"Cut short"</button>
    <button on.click={stop(:finished)}><Icon name={icons.flag}/>"Finish"</button>
  </div>
}

fn start(activity_id: Str, title: Str) {
  if read_again() is not none { return }
  id = Random.below(timer_id_count)
  @timer.set(Running { activity_id, title, started_at: Clock.now(), id })
}

fn stop(ending: Ending) {
  shown = copy (@timer.value else return)
  if read_again() != shown { return }
  just_stopped.add(shown.stop(ending, Clock.now()))
  @timer.set(none)
}

action discard() {
  skip if running

  shown = copy (@timer.value else return)
  if await dialog.confirm("Discard this timer without a review?", accept: "Discard") {
    if read_again() == shown { @timer.set(none) }
  }
}

// This tab may not have heard yet that another has started a timer, or stopped one.
fn read_again() -> Running? {
  earlier_timer.take_over()
  @timer.read_again()
  copy @timer.value
}
