// Signing in, and a user's own account.
import calls { Edit }
import server/backend { Password, Session, User }
import ./roles { Role }
import ./spelling
import ./state { database, State }

pub type UserName = state.UserName

pub fn name_of(db: State, user_id: Str) -> UserName {
  claim db.names.row(user_id) == result

  db.names.get(user_id) else panic("every account is saved with a name")
}

// A colleague who has left keeps their name, since it's still on their reviews.
pub fn is_name_free(db: State, name: Str, user_id: Str) -> Bool {
  key = spelling.key(name)
  is_own = db.names.get(user_id) is some(own) and spelling.key(own) == key
  db.names.count_by(it => it.name, key) <= Int(is_own)
}

pub fn set_name(edit db: State, user_id: Str, name: UserName) {
  spelling.check_is_readable(name, "name")
  if not is_name_free(db, name, user_id) {
    fail calls.invalid("A colleague has that name. Add a surname or an initial.", field: "name")
  }

  db.names.put(user_id, name)
}

export query my_id(user: User) -> Text { user.id }
export query my_name(user: User, db: State) -> UserName { name_of(db, user.id) }

export mutation rename(user: User, edit db: State, name: Edit<UserName>) -> UserName {
  new_name = name.over(my_name(user, db))
  set_name(edit db, user.id, new_name)
  new_name
}

export query is_lead(user: User) -> Bool { user.role >= Role.lead.rank() }
export query is_admin(user: User) -> Bool { user.role >= Role.admin.rank() }

// A stranger's reviews would sway the ranking, so the only way in is an invitation. No screen calls
// this, and it's here to tell anyone who does.
export mutation join(
  edit _session: Session,
  name: UserName,
  email: Text,
  password: Password,
  code: Text?,
) by anyone {
  safe to repeat

  _ = (name, email, password, code)  // A call with fields that aren't listed wouldn't get this far.
  fail calls.forbidden("You need an invitation to join.")
}

export mutation sign_in(edit session: Session, email: Text, password: Password) by anyone {
  safe to repeat

  backend.sign_in(edit session, email, password, database)
}

export mutation change_password(
  edit session: Session,
  user: User,
  old_password: Password,
  new_password: Password,
) {
  backend.change_password(edit session, user, old_password, new_password, database, (_, _) => {})
}
