// Where a teacher reviews a session that wasn't timed.
import editing { Draft }
import icons { Icon }
import router
import text_search
import unicode
import widgets/combobox { Option, SearchableSelect }
import widgets/toasts
import ../../share/session { Session }
import ../../src/activities { Listed }
import ./layout { Shell }
import ./session_fields { SessionFields }
import ./waiting
import ../../src/reviews

view NewReviewScreen(activity: Text = "") at "/reviews/new" in Shell {
  live listed = await Server.activities.list()
  var draft = Draft<Session>.blank()

  action save(activity_id: Text, session: Session) {
    skip if running

    _ = await Server.reviews.add(activity_id, session)
    toasts.show("Your review has been saved.", kind: :success)
    router.replace("/reviews")
  }

  <title>"Review a session"</title>
  <form class="single" edits={edit @draft} key={activity} on.submit={save(form)}>
    <h1>"How did it go?"</h1>
    <ActivityPicker name="activity_id" listed={@listed} initial_id={activity}/>
    <SessionFields session={edit @draft}/>
    <p class="muted">
      <Icon name={icons.shield_check}/>
      " Nothing about the child is recorded. Colleagues see these answers and your name."
    </p>
    <footer>
      <button class="primary">"Save review"</button>
      <button type="button" on.click={router.return_to("/")}>"Cancel"</button>
    </footer>
  </form>
}

view ActivityPicker(name: HtmlName, listed: [Listed], initial_id: Str) {
  var search = ""
  live offered = listed.filter(it => not it.is_retired or it.id == initial_id)
  live options = @offered.map(it => Option { value: it.id, label: it.title })

  // The field holds a title, in capitals or not. This is none until the teacher changes it.
  var entered: Text? = none
  live chosen_id = if @entered is some(title) {
    @offered.first_where(it => unicode.lower(it.title) == unicode.lower(title))?.id
  } else {
    some(Text(initial_id))
  }

  <div>
    <label for="activity">"Activity"</label>
    <SearchableSelect
      id="activity"
      name={name}
      required
      options={@options.filter(it => text_search.contains(it.label, @search))}
      initial={@options.first_where(it => it.value == initial_id)}
      not_an_option="Choose an activity from the list."
      on.search={@search = value}
      on.change={@entered = value}
    />
  </div>
  if waiting.sessions.any(it => it.activity_id == @chosen_id) {
    <p class="alert" role="status">
      "A timed session of this activity is waiting under To review. This form saves a separate review."
    </p>
  }
}
