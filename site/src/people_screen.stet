// The team's accounts. For anyone below a lead teacher the query is refused, and they get the error
// page.
import icons { Icon }
import extra/data_table
import widgets/dialog
import widgets/menus
import widgets/toasts
import ../../share/refusal_codes { would_withdraw }
import ../../src/account
import ../../src/people { Person }
import ../../src/roles { Role }
import ./layout { Field, Shell }

table role_label(role: Role) -> Str {
  :teacher => "Teacher"
  :lead    => "Lead teacher"
  :admin   => "Admin"
}

view PeopleScreen() at "/people" in Shell {
  live everyone = await Server.people.list()
  live is_admin = await Server.account.is_admin()
  live columns = [
    data_table.column("name", "Name"),
    data_table.column("email", "Email"),
    data_table.column("role", "Role"),
    data_table.actions_column("Change"),
  ]
  live team = data_table.table(@everyone, person => person.id, @columns, default_sort: "name")

  <title>"People"</title>
  <hgroup>
    <h1>"People"</h1>
    <p>"Only those who are invited can sign in. If you disable someone, their reviews stay."</p>
  </hgroup>
  <div class="with-aside">
    <div class="stack">
      <data_table.Table table={@team} label="People">
        view cell(person, field) {
          match field {
            "name" => <PersonName person={person}/>
            "email" => "{person.email}"
            "role" => "{role_label(person.role)}"
            else => if person.may_change { <PersonMenu person={person} is_admin={@is_admin}/> }
          }
        }
      </data_table.Table>
      if @team.page_count > 1 { <data_table.Footer table={@team}/> }
    </div>
    <InviteForm is_admin={@is_admin}/>
  </div>
}

view PersonName(person: Person) {
  <span class="row person">
    {person.name}
    if person.is_disabled {
      <span class="badge">
        if person.is_disabled_by_admin { "Disabled by an admin" } else { "Disabled" }
      </span>
    }
    if person.is_invited {
      <span class="badge warning">
        if person.invited_by is some(sender) { "Invited by {sender}" } else { "Invited" }
      </span>
    }
  </span>
}

view PersonMenu(person: Person, is_admin: Bool) {
  <menus.Menu class="ghost icon small" aria-label="Change {person.email}">
    view label() { <Icon name={icons.ellipsis}/> }
    for role in Role.all.filter(it => is_admin and it != person.role) key role {
      <menus.MenuItem on.click={make_change(person, :give_role(role))}>
        "Make {role_label(role).lower_ascii()}"
      </menus.MenuItem>
    }
    if person.is_disabled {
      <menus.MenuItem on.click={enable(person)}>"Enable"</menus.MenuItem>
    } else {
      <menus.MenuItem on.click={make_change(person, :disable)}>"Disable"</menus.MenuItem>
    }
    if person.is_invited {
      <menus.MenuItem on.click={Server.people.withdraw(person.id)}>
        "Withdraw invitation"
      </menus.MenuItem>
    }
  </menus.Menu>
}

action enable(person: Person) {
  overlap if running

  await Server.people.set_disabled(person.id, false)
  if person.is_invited {
    toasts.show("A new invitation is on its way.", kind: :success)
  }
}

// The changes that may withdraw a person's invitations.
type Change = disable | give_role(Role)

// The server says which would go, since this screen may be out of date. If that changes while the
// question is open, it's asked again. That happens only once, or someone could put off being
// disabled by sending one invitation after another.
action make_change(person: Person, change: Change) {
  overlap if running

  (question, accept) = match change {
    :disable => ("Disable {person.name}?", "Disable")
    :give_role(role) =>
      ("Change {person.name}'s role to {role_label(role).lower_ascii()}?", "Change role")
  }

  var confirmed = ""
  for _ in 0..2 {
    warning = await send_or_warn(person.id, change) else return
    if warning == confirmed { break }
    if not await dialog.confirm(question, warning, accept: accept, is_destructive: true) { return }
    confirmed = warning
  }

  await send(person.id, change, ask_first: false)
}

// Makes the change and returns none, unless it would withdraw an invitation.
fn send_or_warn(id: Str, change: Change) -> Text? {
  await send(id, change, ask_first: true) catch e {
    if e.code == would_withdraw { return e.message }
    fail e
  }

  none
}

fn send(id: Str, change: Change, ask_first: Bool) {
  match change {
    :disable => await Server.people.set_disabled(id, true, ask_first)
    :give_role(role) => await Server.people.set_role(id, role, ask_first)
  }
}

view InviteForm(is_admin: Bool) {
  <form
    class="card"
    on.submit={
      await Server.people.invite(form)
      form.reset()
      toasts.show("The invitation is on its way.", kind: :success)
    }
  >
    <h2>"Invite a colleague"</h2>
    <Field label="Their name" name="name" required autocomplete="off"/>
    <Field label="Their email" name="email" type="email" required autocomplete="off"/>
    <label>
      "Their role"
      <select name="role">
        for role in Role.all.filter(it => is_admin or it is :teacher) key role {
          <option value={role}>{role_label(role)}</option>
        }
      </select>
    </label>
    if is_admin {
      <small class="muted">"An admin can demote or disable any other admin, including you."</small>
    }
    <button class="primary">"Invite"</button>
  </form>
}
