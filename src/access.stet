// Who may see and do what. Queries and mutations get their rows from these functions, and don't
// test the user themselves.

import calls
import unicode
import server/backend { Staff, User }
import server/members { Member }
import server/private_rows
import ../share/session { Session, TimerId }
import ./roles { Role }
import ./state { Activity, Review, State }

// ## Activities

// Every teacher may read every activity. They come with their ids, in order of title.
pub fn activities(db: State, _user: User) -> List<(Text, Activity)> {
  claim is_permutation(result, db.activities.entries())

  db.activities.all().to_list().sorted_by(((_, saved)) => unicode.name_key(saved.details.title))
}

pub fn activity(db: State, _user: User, id: Str) -> Activity { find_activity(db, id) }

pub fn has_activity(db: State, _user: User, id: Str) -> Bool { db.activities.has(id) }

// The server makes a `Staff` only for a lead teacher or an admin.
pub fn activity_to_change(db: State, _lead: Staff, id: Str) -> Activity { find_activity(db, id) }

fn find_activity(db: State, id: Str) -> Activity {
  db.activities.get(id) else fail calls.not_found("That activity isn't on the list any more.")
}

// ## Reviews

// One activity's reviews. Every teacher may read how each session went and whose it was, and the
// methods give out nothing else.
pub type Reviews { rows: List<(Text, Review)> }

pub fn reviews_of(db: State, user: User, activity_id: Str) -> Reviews {
  claim result.rows == saved_reviews(db, activity_id)
  claim result.sessions() == saved_sessions(db, activity_id)
  claim result.own_sessions(user) == saved_sessions_by(db, user.id, activity_id)

  rows = db.reviews.all_with_key(it => it.activity, activity_id).to_list()
  proof same_members_sorted(rows, saved_reviews(db, activity_id), (a, b) => a.0 < b.0)
  Reviews { rows }
}

pub fn Reviews.sessions(self) -> List<Session> { @rows.map(it => it.1.session) }

pub fn Reviews.own_sessions(self, user: User) -> List<Session> {
  @rows.filter(it => it.1.author_id == user.id).map(it => it.1.session)
}

pub data Authored { author_id: Text, session: Session }

pub fn Reviews.authored(self) -> List<Authored> {
  @rows.map(it => Authored { author_id: it.1.author_id, session: it.1.session })
}

// They come with their ids, oldest first. An id shows when it was made, so it goes to nobody else.
pub fn own_reviews(db: State, user: User) -> List<(Text, Review)> {
  db.reviews.all_with_key(it => it.author, user.id).map(row => (row.key(), row.value()))
}

// This stays true once that review has been deleted. A colleague's timers make no difference, even
// if one has the same id.
pub fn has_reviewed(db: State, user: User, timer_id: TimerId) -> Bool {
  db.reviews.count_by(it => it.timer, (user.id, timer_id)) > 0
    or db.deleted_timers.has((user.id, timer_id))
}

// A tab that's left open sends its answers with the cookie of whoever signs in next.
pub fn check_is_author(user: User, author_id: Str) {
  if author_id != user.id { fail calls.forbidden("That session is a colleague's.") }
}

// Returns none if the review is someone else's.
pub fn written_at(user: User, review: Review) -> Moment? {
  claim (result is not none) == (review.author_id == user.id)

  review.written_at.read(private_rows.read_as(user.id))
}

// A role makes no difference here.
pub fn review_to_change(db: State, user: User, id: Str) -> Review {
  // Everyone can change their own reviews, and no others.
  claim succeeds == (db.reviews.row(id) is some(review) and review.author_id == user.id)

  saved = db.reviews.get(id) else fail calls.not_found("That review has been deleted.")
  if saved.author_id != user.id {
    fail calls.forbidden("You can only change your own reviews.")
  }

  saved
}

// ## People
// server/members compares the ranks itself, in each change to an account.

pub fn is_admin(staff: Staff) -> Bool { staff.role >= Role.admin.rank() }

pub fn is_disabled_by_admin(db: State, member: Member) -> Bool {
  member.disabled and not db.disabled_by_lead.has(member.id)
}

// Whether to offer them any change to this account.
pub fn may_change_account(db: State, staff: Staff, member: Member) -> Bool {
  if is_admin(staff) { return member.id != staff.id }
  member.role < staff.role and not is_disabled_by_admin(db, member)
}

// Every change to an account begins with this, since even a second disabling or a withdrawal would
// get round the admin. `member` is none if there's no such account.
pub fn check_not_overruling(db: State, staff: Staff, member: Member?) {
  claim fails == overrules_admin(staff, db, member)

  if member is some(found) and is_disabled_by_admin(db, found) and not is_admin(staff) {
    fail calls.forbidden("An admin disabled this person, so it takes an admin to change that.")
  }
}

// ## What the claims mean

// This looks at every saved review, and uses no index.
pub spec fn saved_reviews(db: State, activity_id: Str) -> List<(Text, Review)> {
  db.reviews.entries().filter(it => it.1.activity_id == activity_id)
}

pub spec fn saved_sessions(db: State, activity_id: Str) -> List<Session> {
  saved_reviews(db, activity_id).map(it => it.1.session)
}

pub spec fn saved_sessions_by(db: State, author_id: Str, activity_id: Str) -> List<Session> {
  saved_reviews(db, activity_id).filter(it => it.1.author_id == author_id).map(it => it.1.session)
}

pub spec fn overrules_admin(staff: Staff, db: State, member: Member?) -> Bool {
  target = member else return false
  staff.role < Role.admin.rank() and target.disabled and db.disabled_by_lead.row(target.id) is none
}
