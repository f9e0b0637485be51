// The page. Each screen is a view with an address, in one of the files that are imported here.
import calls { CallError }
import site
import widgets/dialog
import ./layout { Lobby }
import ./account_screen
import ./activities_screen
import ./activity_forms
import ./activity_screen
import ./earlier_timer
import ./find_screen
import ./my_reviews_screen
import ./new_review_screen
import ./people_screen
import ./reset_screens
import ./sending
import ./sign_in { SignInForm }
import ./sign_out
import ./waiting

// A sign-out erases a teacher's timed sessions, so it asks first unless there are none.
claim before Server.sign_out(_) {
  sign_out.count_sessions returned 0 or dialog.confirm returned true
}

// A session is discarded only after a yes.
claim before waiting.discard(_) { dialog.confirm returned true }

// Otherwise its answer is forgotten only when the server says that this very session is saved.
claim before waiting.forget(id) {
  sending.Reviews.add_timed(timer_id: id) returned :saved or dialog.confirm returned true
}

// This would get round both claims above, so it's only for a review that an earlier release saved.
claim never uses waiting.remove_unanswered except [
  waiting.discard,
  waiting.answer,
  waiting.forget,
  earlier_timer.RemoveIfReviewed,
]

// The network may go at any moment, so no screen's code can be left for a later download.
const config = site.Config { split_by_screen: false }

// This takes a screen's place if there's no such address, or if a query that the screen awaits is
// refused.
view ErrorPage(error: CallError) at else in Lobby {
  // If a session has just ended, the layout is already offering a sign-in.
  if error.kind is :signed_out and not Server.session_ended {
    <SignInForm/>
  } else {
    <h1>{error.message}</h1>
    <a href="/">"Go to the start"</a>
  }
}
