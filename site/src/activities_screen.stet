// The whole list of activities.
import icons { Icon }
import extra/data_table { DataTable, FilterOption }
import ../../share/activity { Ages, Subject }
import ../../src/account
import ../../src/activities { Listed }
import ./evidence_views { fraction }
import ./layout { Shell }
import ./tags { SubjectTag }

view ActivitiesScreen() at "/activities" in Shell {
  live listed = await Server.activities.list()
  live is_lead = await Server.account.is_lead()
  live subjects = Subject.all.map(it => FilterOption { value: it.name, label: it.label })
  live ages = Ages.all.map(it => FilterOption { value: it.name, label: it.label })
  live columns = [
    data_table.column("title", "Activity", cell_class: "wrap"),
    data_table.column("subject", "Subject", options: @subjects),
    data_table.column("ages", "Ages", options: @ages),
    data_table.column("record.overall.total", "Reviews", searchable: false),
    data_table.column("record.quickest_worthwhile", "Quickest worthwhile", searchable: false),
    data_table.column("interrupted", "Worthwhile if interrupted", numeric: true, has_data: false),
  ]
  live rows = data_table.table(@listed, it => it.id, @columns, default_sort: "title")

  <title>"Activities"</title>
  <header>
    <hgroup><h1>"Activities"</h1><p>"The whole list, which lead teachers keep."</p></hgroup>
    if @is_lead {
      <a class="button primary" href="/activities/new">
        <Icon name={icons.plus}/>"Add an activity"
      </a>
    }
  </header>
  <DataTable table={@rows} label="Activities" empty="There are no activities yet." cell={Cell}/>
}

view Cell(activity: Listed, field: Text) {
  match field {
    "title" => {
      <a class="row-link" href="/activities/{activity.id}">{activity.title}</a>
      if activity.is_retired { " " <span class="badge">"Retired"</span> }
    }
    "subject" => <SubjectTag subject={activity.subject}/>
    "ages" => "{activity.ages.label}"
    "record.overall.total" => "{activity.record.overall.total}"
    "interrupted" => "{fraction(activity.record.interrupted)}"
    else => if activity.record.quickest_worthwhile is some(minutes) { "{minutes} min" } else { "–" }
  }
}
