// What the server saves, and the rules that it follows. Rows are held in memory, and each change is
// synced to a log on disk before the reply is sent.
import system
import server/members
import server/private_rows { Private }
import server/saved_state
import server/store
import ../share/activity { Details }
import ../share/session { Session, TimerId }
import ./roles { Role }
import ./spelling

// A form shows the message that follows each `where`.
pub type UserName = Text
  where not it.is_blank() and it.char_count() <= 100, "Enter a name of up to 100 characters."

// `rules` keeps names apart, and titles too. With a unique index, a server wouldn't start on
// look-alikes that an earlier release had let in.
pub data NameIndexes { name: store.Index<Text> }

pub NameIndexes is store.Indexes<Text, UserName> {
  fn add_keys(edit self, _id: Text, name: UserName) { @name.add(spelling.key(name)) }
}

// An invitation that's waiting to be accepted. It belongs to whoever sent it last.
pub data Invitation { sender_id: Text }

// Disabling a sender withdraws all of theirs in one change, so they mustn't be able to make that
// big.
pub const max_invitations = 200

pub data InvitationIndexes { sender: store.Index<Text> }

pub InvitationIndexes is store.Indexes<Text, Invitation> {
  fn add_keys(edit self, _id: Text, invitation: Invitation) { @sender.add(invitation.sender_id) }
}

// A retired activity is left out of the ranking, and keeps its reviews.
pub data Activity { details: Details, is_retired: Bool = false }

pub data ActivityIndexes { title: store.Index<Text> }

pub ActivityIndexes is store.Indexes<Text, Activity> {
  fn add_keys(edit self, _id: Text, activity: Activity) {
    @title.add(spelling.key(activity.details.title))
  }
}

// A teacher and a time together could point to a child, so the time is private to the author.
pub data Review {
  author_id: Text,
  activity_id: Text,
  session: Session,
  written_at: Private<Moment>,
  timer_id: TimerId? = none,
} where written_at.owner == author_id

pub data ReviewIndexes {
  author: store.Index<Text>,
  activity: store.Index<Text>,
  timer: store.Index<(Text, Int)>,
}

pub ReviewIndexes is store.Indexes<Text, Review> {
  fn add_keys(edit self, _id: Text, review: Review) {
    @author.add(review.author_id)
    @activity.add(review.activity_id)
    if review.timer_id is some(id) { @timer.add((review.author_id, id)) }
  }
}

pub type State {
  // By user id. Teachers see each other's names, and not their email addresses.
  pub names: store.Table<Text, UserName, store.InMemory, NameIndexes> = store.Table(),

  // By id.
  pub activities: store.Table<Text, Activity, store.InMemory, ActivityIndexes> = store.Table(),
  pub reviews: store.Table<Text, Review, store.InMemory, ReviewIndexes> = store.Table(),

  // The author and timer id of each timed review that has been deleted, since a device that never
  // heard that it was saved may send it again.
  pub deleted_timers: store.Table<(Text, Int), ()> = store.Table(),

  // By the invitee's user id. One from a release that didn't keep senders has no row.
  pub invitations: store.Table<Text, Invitation, store.InMemory, InvitationIndexes> = store.Table(),

  // The user ids of those whom only a lead teacher has disabled. Anyone else who is disabled counts
  // as disabled by an admin, which covers those from a release that didn't keep this.
  pub disabled_by_lead: store.Table<Text, ()> = store.Table(),
}

pub State is store.Tables

pub const database = saved_state.Database<State>.new()

// Users sign in with an email address that they've shown is theirs. Their session is in a cookie.
pub const store_options: saved_state.Options = saved_state.Options {
  members: members.Options {
    token_transport: :cookie,
    names: :confirmed_emails,
    // So that an admin who leaves can be removed by another. Any admin can then demote or disable
    // the rest.
    top_role: Role.admin.rank(),
  },

  // A disabling withdraws however many invitations an earlier release let its sender have.
  max_change_bytes: system.no_limit,
}

pub State is saved_state.Stored {
  keeps_members = true
  keeps_jobs = true
  staff_role = Role.lead.rank()  // The lowest rank for an export that takes `Staff`.

  // This runs after every change, whichever mutation or job made it. If a rule is broken, nothing
  // is saved. state.tests breaks each one on purpose.
  fn rules(before: State, after: State, edit tx: saved_state.Tx) {
    // A new table won't compile until it's listed here. `disabled_by_lead` has no rule.
    State {
      names: _,
      invitations: _,
      activities: _,
      reviews: _,
      deleted_timers: _,
      disabled_by_lead: _,
    } = after

    name_rules(before, after, edit tx)
    invitation_rules(before, after, edit tx)
    activity_rules(before, after, edit tx)
    review_rules(before, after, edit tx)
    timed_session_rules(before, after, edit tx)

    // A function passes its helpers' `proved require` lines on to its callers only if it has one of
    // its own. So this is what has each mutation and job prove the rules above.
    proved require true
  }

  // These run after every change too, and a new release tests them on the rows that it starts with.
  fn invariants(before: State, after: State, edit checks: saved_state.Checks) {
    State { activities, reviews, .. } = after

    is_listed =
      reviews.all_new_values(before.reviews, it => it.activity_id, id => activities.has(id))
    kept_listed = checks.keeps_rule("every review is of an activity on the list", is_listed)
    proved require kept_listed

    leaves_no_reviews = activities.all_changes(before.activities, (id, _, _) => {
      activities.has(id) or reviews.count_by(it => it.activity, id) == 0
    })

    kept_reviewed =
      checks.keeps_rule("an activity that has reviews isn't deleted", leaves_no_reviews)
    proved require kept_reviewed
  }
}

// ## The rules for each table

fn name_rules(before: State, after: State, edit tx: saved_state.Tx) {
  State { names, reviews, .. } = after

  only_own_name = names.all_changes(before.names, (member_id, _, _) => member_id == tx.user_id)
  kept_own_name = tx.keeps_rule(
    "only a lead teacher can set someone else's name",
    only_own_name or tx.role >= Role.lead.rank(),
  )
  proved require kept_own_name

  // The rule above would let a lead teacher swap two colleagues' names, and so their reviews. No
  // proof knows that someone who is only invited has no reviews, so this is only checked.
  keeps_authors_name = names.all_changes(before.names, (member_id, _, later) => {
    reviews.count_by(it => it.author, member_id) == 0
      or (member_id == tx.user_id and later is not none)
  })

  tx.guard_rule("only its author can change the name on a review", keeps_authors_name)

  // Colleagues know who wrote a review only by its author's name.
  are_names_apart = names.all_new_values(
    before.names,
    name => spelling.key(name),
    key => names.count_by(it => it.name, key) == 1,
  )

  kept_names = tx.keeps_rule("nobody is given a colleague's name", are_names_apart)
  proved require kept_names
}

fn invitation_rules(before: State, after: State, edit tx: saved_state.Tx) {
  State { invitations, .. } = after

  is_sender =
    invitations.all_new_values(before.invitations, it => it.sender_id, id => id == tx.user_id)
  kept_senders = tx.keeps_rule("nobody can send an invitation as a colleague", is_sender)
  proved require kept_senders

  // An earlier release may have let a sender have more, so this isn't among the invariants.
  is_within_limit = invitations.all_new_values(
    before.invitations,
    it => it.sender_id,
    id => invitations.count_by(it => it.sender, id) <= max_invitations,
  )

  kept_limit = tx.keeps_rule("no invitation takes its sender past the limit", is_within_limit)
  proved require kept_limit
}

fn activity_rules(before: State, after: State, edit tx: saved_state.Tx) {
  State { activities, .. } = after

  is_list_untouched = activities.all_changes(before.activities, (_, _, _) => false)
  kept_list = tx.keeps_rule(
    "only a lead teacher can change the list of activities",
    is_list_untouched or tx.role >= Role.lead.rank(),
  )
  proved require kept_list

  are_titles_apart = activities.all_new_values(
    before.activities,
    it => spelling.key(it.details.title),
    key => activities.count_by(it => it.title, key) == 1,
  )

  kept_titles = tx.keeps_rule("no activity is given another's title", are_titles_apart)
  proved require kept_titles
}

fn review_rules(before: State, after: State, edit tx: saved_state.Tx) {
  State { reviews, .. } = after

  only_own_reviews = reviews.all_old_rows(before.reviews, it => it.author_id == tx.user_id)
  kept_reviews = tx.keeps_rule("only its author can edit or delete a review", only_own_reviews)
  proved require kept_reviews

  is_author = reviews.all_new_values(before.reviews, it => it.author_id, id => id == tx.user_id)
  kept_authors = tx.keeps_rule("nobody can write a review from a colleague's account", is_author)
  proved require kept_authors

  stays_with_activity = reviews.all_changes(before.reviews, (_, earlier, later) => {
    earlier is none or later is none or earlier?.activity_id == later?.activity_id
  })

  kept_activity = tx.keeps_rule("a review stays with its activity", stays_with_activity)
  proved require kept_activity

  keeps_time = reviews.all_changes(before.reviews, (_, earlier, later) => {
    first_saved = earlier?.written_at else Private<Moment>(tx.user_id, tx.now)
    later is none or later?.written_at == first_saved
  })

  kept_time = tx.keeps_rule("a review has the time that it was first saved", keeps_time)
  proved require kept_time
}

fn timed_session_rules(before: State, after: State, edit tx: saved_state.Tx) {
  State { reviews, deleted_timers, .. } = after

  is_reviewed_once = reviews.all_new_values(
    before.reviews,
    it => (it.author_id, it.timer_id),
    ((author_id, timer_id)) => {
      id = timer_id else return true
      reviews.count_by(it => it.timer, (author_id, id)) == 1
        and not deleted_timers.has((author_id, id))
    },
  )

  kept_once = tx.keeps_rule("a timed session has only one review", is_reviewed_once)
  proved require kept_once

  // Otherwise the rule above would let it be saved a second time.
  remembers_timer = reviews.all_changes(before.reviews, (_, earlier, later) => {
    saved = earlier else return true
    id = saved.timer_id else return true
    later?.timer_id == id or deleted_timers.has((saved.author_id, id))
  })

  kept_timers = tx.keeps_rule(
    "a timed session that was saved is never forgotten",
    remembers_timer and deleted_timers.all_old_rows(before.deleted_timers, _ => false),
  )
  proved require kept_timers
}
