// The figures, the chart and the table that show how an activity has gone.
import extra/data_table { Query, ServerPage }
import ../../share/session { Minutes, max_minutes }
import ../../share/tally { Record, Tally }
import ../../src/evidence { Band, SharedReview }
import ./tags { VerdictBadge }

// Says what the ranking went by, since the rest of the screen counts longer sessions too.
pub view ForYourTime(available: Minutes, tally: Tally) {
  live limit = "{available.with_noun("minute", "minutes")} or less"
  live count = "{tally.worthwhile} of {tally.total} worthwhile"

  match tally.standing() {
    :went_well => <p class="alert success">"Went well in {@limit}: {@count}."</p>
    :went_badly => <p class="alert warning">"Went badly in {@limit}: {@count}."</p>
    :untried => <p class="alert">"Untried in {@limit}."</p>
  }
}

pub view Figures(record: Record) {
  <dl class="stats">
    <div>
      <dt>"Quickest worthwhile"</dt>
      <dd>
        if record.quickest_worthwhile is some(minutes) { "{minutes} min" } else { "None yet" }
      </dd>
    </div>
    <div><dt>"Worthwhile at any length"</dt><dd>{fraction(record.overall)}</dd></div>
    <div><dt>"Worthwhile if interrupted"</dt><dd>{fraction(record.interrupted)}</dd></div>
  </dl>
}

pub fn fraction(tally: Tally) -> Text {
  if tally.total == 0 { "–" } else { "{tally.worthwhile} of {tally.total}" }
}

// A column's height is its number of sessions, with the worthwhile ones at the bottom.
pub view BandChart(bands: [Band]) {
  live tallest = max(1, bands.map(it => it.tally.total).max() else 0)

  <section class="card stack">
    <h2>"How long it takes to become worthwhile"</h2>
    <ol class="chart">
      for band in bands {
        all = 100 * band.tally.total / @tallest
        worthwhile = 100 * band.tally.worthwhile / @tallest
        <li>
          <svg aria-hidden="true">
            <rect
              class="not-worthwhile"
              width="100%"
              y="{100 - all}%"
              height="{all - worthwhile}%"
            />
            <rect class="worthwhile" width="100%" y="{100 - worthwhile}%" height="{worthwhile}%"/>
          </svg>
          <strong>
            if band.longest == max_minutes {
              "{band.shortest}+"
            } else {
              "{band.shortest}–{band.longest}"
            }
            <span class="unit">" min"</span>
          </strong>
          <small>{fraction(band.tally)}</small>
        </li>
      }
    </ol>
    <p class="row legend">
      <span class="worthwhile">"Worthwhile"</span>
      <span class="not-worthwhile">"Not worthwhile"</span>
    </p>
  </section>
}

pub view ReviewTable(found: ServerPage<SharedReview>, query: Query, on.query: Query) {
  live columns = [
    data_table.column("author", "Teacher", sortable: false),
    data_table.column("minutes", "Minutes", sortable: false, numeric: true),
    data_table.column("ending", "Ending", sortable: false),
    data_table.column("verdict", "Verdict", sortable: false),
  ]
  live rows = data_table.table(
    found.rows,
    it => "{it.position}",
    @columns,
    query,
    server_total: found.total,
    is_loading: found.query != query,
    on.query: on.query(value),
  )

  <section class="stack">
    <h2>"Every review, shortest first"</h2>
    <data_table.Table table={@rows} label="Reviews">
      view cell(review, field) {
        match field {
          "author" => "{review.author}"
          "minutes" => "{review.session.minutes}"
          "ending" => "{review.session.ending.label}"
          else => <VerdictBadge verdict={review.session.verdict}/>
        }
      }
    </data_table.Table>
    <data_table.Footer table={@rows}/>
  </section>
}
