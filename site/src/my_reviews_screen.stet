// A teacher's own reviews, which they can edit and delete.
import calls
import editing { Draft }
import icons { Icon }
import locale
import extra/data_table { Query }
import widgets/dialog
import ../../src/reviews { OwnReview }
import ./layout { Shell }
import ./session_fields { SessionFields }
import ./tags { VerdictBadge }

view MyReviewsScreen(edit page: Int = 1, edit page_size: Int = 25) at "/reviews" in Shell {
  live found = await Server.reviews.mine(Query { page: @page, page_size: @page_size })
  live query = Query { page: @page, page_size: @page_size }
  live columns = [
    data_table.column("title", "Activity", sortable: false, cell_class: "wrap"),
    data_table.column("minutes", "Minutes", sortable: false, numeric: true),
    data_table.column("ending", "Ending", sortable: false),
    data_table.column("verdict", "Verdict", sortable: false),
    data_table.column("written_at", "Written", sortable: false),
    data_table.actions_column("Change", width: 96),
  ]
  live rows = data_table.table(
    @found.rows,
    it => it.review.id,
    @columns,
    @query,
    server_total: @found.total,
    is_loading: @found.query != @query,
    on.query: (@page, @page_size) = (value.page, value.page_size),
  )
  var editing_id: Text? = none

  <title>"My reviews"</title>
  <header>
    <hgroup>
      <h1>"My reviews"</h1>
      <p>"Only you can change these, and only you are shown when you wrote them."</p>
    </hgroup>
    <a class="button primary" href="/reviews/new"><Icon name={icons.plus}/>"Review a session"</a>
  </header>
  <data_table.Table
    table={@rows}
    class="own-reviews"
    label="My reviews"
    empty="You haven't reviewed a session yet."
  >
    view cell(own, field) {
      match field {
        "title" => <a href="/activities/{own.activity_id}">{own.title}</a>
        "minutes" => "{own.review.session.minutes}"
        "ending" => "{own.review.session.ending.label}"
        "verdict" => <VerdictBadge verdict={own.review.session.verdict}/>
        "written_at" => "{locale.date_time(own.written_at)}"
        else => <Buttons own={own} on.edit={@editing_id = own.review.id}/>
      }
    }
  </data_table.Table>
  if @found.total > 0 { <data_table.Footer table={@rows}/> }
  if @found.rows.first_where(it => it.review.id == @editing_id) is some(own) {
    <ReviewEditor own={own} on.close={@editing_id = none}/>
  }
}

view Buttons(own: OwnReview, on.edit) {
  live decision = calls.deciding_on(own.review)
  live name = "your {own.review.session.minutes}-minute review of {own.title}"

  <div class="row buttons">
    <button class="ghost icon" aria-label="Edit {@name}" on.click={on.edit()}>
      <Icon name={icons.pencil}/>
    </button>
    <button
      class="ghost icon"
      aria-label="Delete {@name}"
      on.click={
        if await dialog.confirm("Delete {@name}?", accept: "Delete", is_destructive: true) {
          await Server.reviews.delete(@decision.seen)
        }
      }
    >
      <Icon name={icons.trash}/>
    </button>
  </div>
}

view ReviewEditor(own: OwnReview, on.close) {
  var draft = Draft.of(own.review.session)

  <dialog.Dialog aria-label="Edit your review" on.close={on.close()}>
    <form
      edits={edit @draft}
      key={own.review.id}
      on.submit={
        await Server.reviews.update(own.review.id, form)
        on.close()
      }
    >
      <hgroup><h2>"Edit your review"</h2><p>{own.title}</p></hgroup>
      <SessionFields session={edit @draft}/>
      <footer>
        <button class="primary">"Save"</button>
        <button type="button" on.click={on.close()}>"Cancel"</button>
      </footer>
    </form>
  </dialog.Dialog>
}
