// The screens where a lead teacher adds an activity or edits one.
import editing { Draft }
import router
import ../../share/activity { Ages, Details, Subject }
import ../../src/account
import ../../src/activities
import ./layout { Field, Shell }

view NewActivityScreen() at "/activities/new" in Shell {
  live is_lead = await Server.account.is_lead()
  var draft = Draft<Details>.blank().preset((edit new) => new.ages.set(:any_age))

  <title>"Add an activity"</title>
  if not @is_lead {
    <OnlyForLeads/>
  } else {
    <form
      class="single"
      edits={edit @draft}
      key={1}
      on.submit={
        id = await Server.activities.add(form)
        router.replace("/activities/{id}")
      }
    >
      <h1>"Add an activity"</h1>
      <ActivityFields details={edit @draft}/>
      <footer>
        <button class="primary">"Add to the list"</button>
        <button type="button" on.click={router.return_to("/activities")}>"Cancel"</button>
      </footer>
    </form>
  }
}

view EditActivityScreen(id: Text) at "/activities/{id}/edit" in Shell {
  live activity = await Server.activities.one(id)
  live is_lead = await Server.account.is_lead()
  var draft = Draft.of(@activity.details)

  <title>"Edit an activity"</title>
  if not @is_lead {
    <OnlyForLeads/>
  } else {
    <form
      class="single"
      edits={edit @draft}
      key={id}
      on.submit={
        await Server.activities.update(id, form)
        router.return_to("/activities/{id}")
      }
    >
      <hgroup>
        <h1>"Edit an activity"</h1>
        <p>"Its reviews stay with it, so add a new one if it's becoming a different lesson."</p>
      </hgroup>
      <ActivityFields details={edit @draft}/>
      <footer>
        <button class="primary">"Save"</button>
        <button type="button" on.click={router.return_to("/activities/{id}")}>"Cancel"</button>
      </footer>
    </form>
  }
}

view OnlyForLeads() {
  <p class="empty">"Only a lead teacher can change the list of activities."</p>
}

view ActivityFields(edit details: Draft<Details>) {
  <Field label="Title" value={edit @details.title} required autocomplete="off"/>
  <div class="pair">
    <div>
      <label>
        "Subject"
        <select value={edit @details.subject} required>
          <option value="">"Choose one"</option>
          for subject in Subject.all { <option value={subject.name}>{subject.label}</option> }
        </select>
      </label>
    </div>
    <label>
      "Made for"
      <select value={edit @details.ages}>
        for ages in Ages.all { <option value={ages.name}>{ages.label}</option> }
      </select>
    </label>
  </div>
  <Field label="What to bring" value={edit @details.materials} autocomplete="off"/>
  <div>
    <label>"How to run it" <textarea rows="6" value={edit @details.steps}></textarea></label>
    <small class="muted">
      "Every teacher can read this. Describe the activity, and never a child."
    </small>
  </div>
}
