// One activity, and how to run it.
import icons { Icon }
import ../../share/activity { Details }
import ../../src/account
import ../../src/activities
import ./layout { Shell }
import ./tags { SubjectTag }

view ActivityScreen(id: Text) at "/activities/{id}" in Shell {
  live activity = await Server.activities.one(id)
  live is_lead = await Server.account.is_lead()
  live details = @activity.details

  <title>{@details.title}</title>
  <header>
    <hgroup>
      <h1>{@details.title}</h1>
      <p class="row"><SubjectTag subject={@details.subject}/><span>{@details.ages.label}</span></p>
    </hgroup>
    <div class="row">
      if @is_lead {
        <a class="button ghost" href="/activities/{id}/edit"><Icon name={icons.pencil}/>"Edit"</a>
      }
      <a class="button" href="/reviews/new?activity={id}">"Review a session"</a>
    </div>
  </header>
  <Instructions details={@details}/>
}

view Instructions(details: Details) {
  <aside class="card stack instructions">
    <h2>"How to run it"</h2>
    if details.steps.is_blank() {
      <p class="muted">"No steps have been written yet."</p>
    } else {
      <p>{details.steps}</p>
    }
    if not details.materials.is_blank() {
      <h3>"What to bring"</h3>
      <p>{details.materials}</p>
    }
  </aside>
}
