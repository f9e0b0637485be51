// One activity: how to run it, and how it has gone.
import extra/data_table { Query }
import ../../share/session { Minutes }
import ../../src/account
import ../../src/activities
import ../../src/evidence
import ./evidence_views { BandChart, Figures, ForYourTime, ReviewTable }
import ./instructions { Instructions }
import ./layout { Shell }
import ./lead_menu { LeadMenu }
import ./tags { SubjectTag }
import ./timer { StartButton }

view ActivityScreen(
  id: Text,
  minutes: Minutes? = none,
  edit page: Int = 1,
  edit page_size: Int = 10,
) at "/activities/{id}" in Shell {
  live activity = await Server.activities.one(id)
  live summary = await Server.evidence.summary(id, minutes)
  live reviews = await Server.evidence.reviews(id, Query { page: @page, page_size: @page_size })
  live is_lead = await Server.account.is_lead()
  live details = @activity.details

  <title>{@details.title}</title>
  <header>
    <hgroup>
      <h1>{@details.title}</h1>
      <p class="row" style.gap="1rem">
        <SubjectTag subject={@details.subject}/><span>{@details.ages.label}</span>
      </p>
    </hgroup>
    <div class="row">
      if @is_lead {
        <LeadMenu activity={@activity} has_reviews={@reviews.total > 0}/>
      }
      <a class="button" href="/reviews/new?activity={id}" aria-label="Review a session">
        <span>"Review" <span class="wide-only">" a session"</span></span>
      </a>
      if not @activity.is_retired {
        <StartButton class="primary" activity_id={id} title={@details.title}/>
      }
    </div>
  </header>
  if @activity.is_retired {
    <p class="alert">"This activity is retired, so it's left out of the ranking."</p>
  } else if minutes is some(available) and @summary.within is some(tally) {
    <ForYourTime available={available} tally={tally}/>
  }
  <div class="with-aside aside-first">
    <Instructions details={@details}/>
    if @reviews.total == 0 {
      <p class="empty">"Nobody has reviewed this activity yet."</p>
    } else {
      <div class="stack" style.gap="1.5rem">
        <Figures record={@summary.record}/>
        <BandChart bands={@summary.bands}/>
        <ReviewTable
          found={@reviews}
          query={Query { page: @page, page_size: @page_size }}
          on.query={(@page, @page_size) = (value.page, value.page_size)}
        />
      </div>
    }
  </div>
}
