// What the screens share.
import avatar { Avatar }
import icons { Icon }
import router
import widgets/dialog
import widgets/toasts
import ../../src/account
import ../../src/activities
import ./earlier_timer { CheckCarriedOver }
import ./orphans { FindOrphans }
import ./sign_in { SignInAgain }
import ./spare
import ./timer { TimerBar }
import ./to_review { ToReviewButton, ToReviewSheet }
import ./turn
import ./waiting

// Goes around every screen.
pub view Layout(children: view()) {
  <title>"Lessons That Survive Interruption"</title>
  if Server.session_ended { <SignInAgain/> }

  // An invisible screen keeps its typing and its scroll position.
  <div class.signed-out={Server.session_ended}>
    children()
    <dialog.ConfirmDialog/>
  </div>

  // The last title wins, and the screen's may be private.
  if Server.session_ended { <title>"Sign in again"</title> }
}

// Goes around the screens that need no account.
pub view Lobby(children: view()) in Layout { <main class="flow narrow">children()</main> }

// Goes around the screens of someone who is signed in.
pub view Shell(children: view()) in Layout {
  live my_id = await Server.account.my_id()
  live name = await Server.account.my_name()
  live is_lead = await Server.account.is_lead()
  live known = await Server.activities.all()

  // Shows what colleagues have done meanwhile.
  task live { await Server.follow_changes() }

  // The list loads first, since it's erased if it finds that the last turn is over.
  task begin_turn {
    teacher_id = copy @my_id
    await until not waiting.is_loading
    await turn.begin(teacher_id)
    spare.recover()
  }

  <div class="shell">
    <header>
      <a class="brand" href="/">
        <Icon name={icons.hourglass}/>
        <span>"Lessons That Survive Interruption"</span>
      </a>
      <nav>
        <a href="/" aria-current={current_if("")}><Icon name={icons.search}/>"Find"</a>
        <a href="/activities" aria-current={current_if("activities")}>
          <Icon name={icons.library}/>"Activities"
        </a>
        <a href="/reviews" aria-current={current_if("reviews")}>
          <Icon name={icons.notebook_pen}/>"My reviews"
        </a>
        if @is_lead {
          <a href="/people" aria-current={current_if("people")}>
            <Icon name={icons.users}/>"People"
          </a>
        }
        <ToReviewButton/>
      </nav>
      <a class="row account-link" href="/account" aria-label="Your account">
        <span class="wide-only">{@name}</span>
        <Avatar name={@name}/>
      </a>
    </header>
    <main class="flow">
      <TimerBar activities={@known}/>
      children()
    </main>
  </div>
  <FindOrphans sessions={waiting.sessions} activities={@known}/>
  <CheckCarriedOver/>
  <ToReviewSheet author_id={@my_id} activities={@known}/>
  <toasts.ToastList/>
}

fn current_if(section: Str) -> Literal? {
  if (router.segments().first() else "") == section { "page" } else { none }
}

// An input and its label. If what's typed is refused, Stet puts the reason after the label, inside
// the div.
pub view Field(label: Str, ...input) {<div><label>{label} <input .../></label></div>}
