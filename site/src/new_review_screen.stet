// Where a teacher reviews a session.
import editing { Draft }
import icons { Icon }
import router
import text_search
import widgets/combobox { Option, SearchableSelect }
import widgets/toasts
import ../../share/session { Session }
import ../../src/activities { Listed }
import ./layout { Shell }
import ./session_fields { SessionFields }
import ./timer
import ../../src/reviews

view NewReviewScreen(activity: Text = "") at "/reviews/new" in Shell {
  live listed = await Server.activities.list()
  live timed = timer.stopped_for(activity)
  var last_timed: (Text, timer.Stopped)? = none
  var draft = Draft<Session>.blank().preset((edit new) => {
    stopped = @timed else return
    new.ending.set(stopped.ending)
    if stopped.minutes is some(minutes) { new.minutes.set(minutes) }
  })

  // The form is still for that session if another tab reviews it, which clears the timer.
  task remember_timer {
    restart on @timed

    if @timed is some(stopped) { @last_timed = (activity, stopped) }
  }

  // The teacher may have picked another activity than the one in the address.
  action save(activity_id: Text, session: Session) {
    skip if running

    var stopped = timer.stopped_for(activity_id)
    if stopped is none and @last_timed is some((id, last)) and id == activity_id { stopped = last }
    _ = await Server.reviews.add(activity_id, session, stopped?.id)
    if stopped is some(reviewed) { timer.clear_reviewed(reviewed) }
    toasts.show("Your review has been saved.", kind: :success)
    router.replace("/reviews")
  }

  <title>"Review a session"</title>
  <form class="single" edits={edit @draft} key={activity} on.submit={save(form)}>
    <h1>"How did it go?"</h1>
    <ActivityPicker name="activity_id" listed={@listed} initial_id={activity}/>
    <SessionFields session={edit @draft}/>
    <p class="muted">
      <Icon name={icons.shield_check}/>
      " Nothing about the child is recorded. Colleagues see these answers and your name."
    </p>
    <footer>
      <button class="primary">"Save review"</button>
      <button type="button" on.click={router.return_to("/")}>"Cancel"</button>
    </footer>
  </form>
}

view ActivityPicker(name: HtmlName, listed: [Listed], initial_id: Str) {
  var search = ""
  live offered = listed.filter(it => not it.is_retired or it.id == initial_id)
  live options = @offered.map(it => Option { value: it.id, label: it.title })

  <div>
    <label for="activity">"Activity"</label>
    <SearchableSelect
      id="activity"
      name={name}
      required
      options={@options.filter(it => text_search.contains(it.label, @search))}
      initial={@options.first_where(it => it.value == initial_id)}
      not_an_option="Choose an activity from the list."
      on.search={@search = value}
    />
  </div>
}
