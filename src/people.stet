// What lead teachers and admins do to other people's accounts. Each can change those of a lower
// rank, and admins can also demote or disable each other. Nobody can change their own, so an admin
// is always left. Only an admin can change someone whom an admin has disabled.
//
// Nothing here sets a password or an address, since whoever can do that can sign in as anyone, and
// read what's private to them. People choose their own passwords, by a link that's mailed to them.
import calls { CallError }
import fields
import server/backend { After, Staff, Tx }
import server/members
import server/password_reset
import ../share/refusal_codes { would_withdraw }
import ./access
import ./account
import ./account { UserName }
import ./account_mail
import ./roles
import ./roles { Role }
import ./state { database, max_invitations, Invitation, State }

// If the role went to whoever joined first, a stranger could take over a new server. If no admin
// can sign in, a new ADMIN_EMAIL adds another, who can then disable the old ones.
pub fn add_first_admin() {
  members.add_admin_from_env_with(
    "ADMIN_EMAIL",
    "ADMIN_PASSWORD",
    database,
    Role.admin.rank(),
    (draft, admin) => { name_new_admin(edit draft.state, admin.id) },
  )
}

// This is the way back in when no admin can sign in, so a name that's taken mustn't stop it.
fn name_new_admin(edit db: State, id: Str) {
  var name: UserName = "Admin", number = 1
  while not account.is_name_free(db, name, id) {
    number += 1
    name = "Admin {number}"
  }

  db.names.put(id, name)
}

pub data Person {
  key id: Text,
  name: Text,
  email: Text,
  role: Role,
  is_invited: Bool,
  invited_by: Text?,  // The sender's name, if that's known and the invitation is waiting.
  is_disabled: Bool,
  is_disabled_by_admin: Bool,
  may_change: Bool,
}

pub Person is fields.Fields

export query list(staff: Staff) -> List<Person> {
  (everyone, db) = (database.members().list().items, database.state())
  everyone.map(member => Person {
    id: member.id,
    name: db.names.get(member.id) else "",  // They may just have been withdrawn.
    email: member.name,
    role: roles.with_rank(member.role),
    is_invited: member.invited,
    invited_by: db.invitations.get(member.id).map(it => account.name_of(db, it.sender_id)),
    is_disabled: member.disabled,
    is_disabled_by_admin: access.is_disabled_by_admin(db, member),
    may_change: access.may_change_account(db, staff, member),
  })
}

// Adds a member, and mails them a link. Until they've used it, inviting them again sends a new one.
// Checking the mail settings needs a port, which a transaction can't use. So this returns `After`,
// and Invitee's `save` is the transaction.
export mutation invite(_: Staff, name: UserName, email: Text, role: Role) -> After<Invitee, ()> {
  if account_mail.why_cannot_send() is some(refusal) { fail refusal }
  After(Invitee { name, email, role })
}

data Invitee { name: UserName, email: Text, role: Role }

Invitee is backend.Change {
  fn save(self, staff: Staff, edit db: State, edit tx: Tx) {
    access.check_not_overruling(db, staff, tx.members.by_name(@email))
    if @role is not :teacher { roles.check_at_least(staff.role, :admin) }
    id = send_invitation(staff, edit db, edit tx, @email)
    members.set_role(edit tx, id, @role.rank(), members.as_staff(staff), database)
    account.set_name(edit db, id, @name)
  }
}

// Returns the invitee's id. One who is already listed keeps their name and their role.
fn send_invitation(staff: Staff, edit db: State, edit tx: Tx, email: Str) -> Text {
  id = password_reset.invite(edit tx, email, members.as_staff(staff), database).id
  is_own = db.invitations.get(id)?.sender_id == tx.user_id
  if not is_own and db.invitations.count_by(it => it.sender, tx.user_id) >= max_invitations {
    fail calls.invalid(
      "You have {max_invitations} invitations waiting. Withdraw one, or wait until one is accepted."
    )
  }

  db.invitations.put(id, Invitation { sender_id: tx.user_id })
  id
}

// Removes someone who hasn't accepted, which ends their link and frees their address.
export mutation withdraw(staff: Staff, edit db: State, edit tx: Tx, id: Text) {
  claim if succeeds {
    not access.overrules_admin(staff, old db, (old tx).members.get(id))
  }

  access.check_not_overruling(db, staff, tx.members.get(id))
  members.withdraw_invitation(edit tx, id, members.as_staff(staff), database)
  db.names.remove(id)
  db.invitations.remove(id)
  db.disabled_by_lead.remove(id)
}

// Otherwise someone could keep the rights that they've lost, by inviting another address of theirs.
// With `ask_first`, the change is refused if there are any, in words that name them.
fn withdraw_all_from(staff: Staff, edit db: State, edit tx: Tx, sender_id: Str, ask_first: Bool) {
  claim if succeeds { lost_invitations(old db, db, sender_id) }

  // Nobody is struck off the list while their account, and so their link, is left.
  claim if succeeds {
    every id: Text {
      if (old db).invitations.row(id)?.sender_id == sender_id {
        members.withdraw_invitation(id: id) returned _
      }
    }
  }

  ids = db.invitations.all_with_key(it => it.sender, sender_id).keys()
  if ask_first and not ids.is_empty() {
    names = ids.map(id => account.name_of(db, id)).join(", ")
    subject = if ids.size == 1 { "This invitation" } else { "These invitations" }
    fail calls.invalid("{subject} will be withdrawn: {names}.").with_code(would_withdraw)
  }

  for done, id in ids {
    invariant identical(db.reviews, old db.reviews)
    invariant every other: Text {
      if ids[..done].has(other) {
        db.invitations.row(other) is none and db.names.row(other) is none
      } else {
        db.invitations.row(other) == (old db).invitations.row(other)
          and db.names.row(other) == (old db).names.row(other)
      }
    }

    withdraw(staff, edit db, edit tx, id)
  }
}

export mutation set_role(
  staff: Staff,
  edit db: State,
  edit tx: Tx,
  id: Text,
  role: Role,
  ask_first: Bool = false,
) {
  claim if succeeds and (old tx).members.get(id) is some(member) {
    if role.rank() < member.role { lost_invitations(old db, db, id) } else { identical(db, old db) }
  }

  access.check_not_overruling(db, staff, tx.members.get(id))
  roles.check_at_least(staff.role, :admin)
  is_lower = tx.members.get(id) is some(member) and role.rank() < member.role
  members.set_role(edit tx, id, role.rank(), members.as_staff(staff), database)
  if is_lower { withdraw_all_from(staff, edit db, edit tx, id, ask_first) }
}

// This returns `After` as `invite` does, since enabling may send an invitation.
export mutation set_disabled(
  _: Staff,
  id: Text,
  is_disabled: Bool,
  ask_first: Bool = false,
) -> After<StatusChange, ()> {
  claim succeeds and (result.value is :disable(_, _)) == is_disabled

  After(
    if is_disabled { :disable(id, ask_first) } else { :enable(id, account_mail.why_cannot_send()) }
  )
}

type StatusChange = disable(id: Text, ask_first: Bool) | enable(id: Text, mail_refusal: CallError?)

StatusChange is backend.Change {
  fn save(self, staff: Staff, edit db: State, edit tx: Tx) {
    claim if succeeds {
      match self {
        :disable(target, _) => disable(id: target) returned _ and enable never called
        :enable(target, _) => enable(id: target) returned _ and disable never called
      }
    }

    match self {
      :disable(id, ask_first) => disable(staff, edit db, edit tx, id, ask_first)
      :enable(id, mail_refusal) => enable(staff, edit db, edit tx, id, mail_refusal)
    }
  }
}

// For someone who has left. They're signed out and can't sign in, and their rows stay.
fn disable(staff: Staff, edit db: State, edit tx: Tx, id: Str, ask_first: Bool) {
  claim if succeeds { lost_invitations(old db, db, id) }

  // A lead teacher can't repeat an admin's disabling, and an admin's never passes for theirs.
  claim if succeeds {
    not access.overrules_admin(staff, old db, (old tx).members.get(id))
  }

  claim if succeeds {
    (db.disabled_by_lead.row(id) is not none) == (staff.role < Role.admin.rank())
  }

  access.check_not_overruling(db, staff, tx.members.get(id))
  members.disable(edit tx, id, members.as_staff(staff), database)
  withdraw_all_from(staff, edit db, edit tx, id, ask_first)
  if access.is_admin(staff) {
    db.disabled_by_lead.remove(id)
  } else {
    db.disabled_by_lead.put(id, ())
  }
}

// Disabling ended an invitee's link, so they're sent another, or else they stay disabled.
fn enable(staff: Staff, edit db: State, edit tx: Tx, id: Str, mail_refusal: CallError?) {
  claim identical(db.names, old db.names) and identical(db.reviews, old db.reviews)

  // Nobody else is invited.
  claim if succeeds and (old tx).members.get(id) is some(member) {
    if member.invited and member.disabled {
      password_reset.invite(name: member.name) returned _
    } else {
      password_reset.invite never called
    }
  }

  // A lead teacher can't undo an admin's disabling.
  claim if succeeds {
    not access.overrules_admin(staff, old db, (old tx).members.get(id))
  }

  claim if succeeds { db.disabled_by_lead.row(id) is none }

  before = tx.members.get(id)
  access.check_not_overruling(db, staff, before)
  members.enable(edit tx, id, members.as_staff(staff), database)
  if before is some(member) and member.invited and member.disabled {
    if mail_refusal is some(refusal) { fail refusal }
    _ = send_invitation(staff, edit db, edit tx, member.name)
  }

  db.disabled_by_lead.remove(id)
}

// ## What the claims mean

// All of this sender's invitations have gone, with their names. Other invitations, other names and
// all reviews are as they were.
spec fn lost_invitations(before: State, after: State, sender_id: Str) -> Bool {
  identical(after.reviews, before.reviews) and every id: Text {
    if before.invitations.row(id)?.sender_id == sender_id {
      after.invitations.row(id) is none and after.names.row(id) is none
    } else {
      after.invitations.row(id) == before.invitations.row(id)
        and after.names.row(id) == before.names.row(id)
    }
  }
}
