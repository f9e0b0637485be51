// Draws long runs of what staff can do to accounts, and compares the server with a plain model of
// NOTES.md after each step. The model shares no code with the server.
import random
import server/scenarios { TestClient, checkpoint, kill, start }
import ./helpers/accounts {
  gets_no_mail, give_role, invite, invited, joins, mailed_code, signed_in,
}
import ./main { play }
import ./people
import ./roles { Role }

type Who = admin | bea | lee | kim | sam | tom | uma | max
type Change = invite(Role) | give_role(Role) | disable | enable | withdraw

data Account {
  role: Role,
  is_invited: Bool = false,
  sender: Who? = none,
  link: Text? = none,            // The one that should work.
  disabled_as: List<Role> = [],  // The role of each who has disabled them since they were enabled.
}

fn Account.is_disabled(self) -> Bool { not @disabled_as.is_empty() }

type Model { accounts: Map<Who, Account> }

fn Model.staff(self) -> List<Who> {
  Who.all.filter(who => {
    @accounts.get(who) is some(it)
      and it.role != :teacher
      and not (it.is_invited or it.is_disabled())
  })
}

fn Model.may_change(self, by: Who, whom: Who) -> Bool {
  target = @accounts.get(whom) else return false
  if @accounts[by].role is :admin { return by != whom }
  target.role is :teacher and not target.disabled_as.has(:admin)
}

fn Model.allows(self, by: Who, whom: Who, change: Change) -> Bool {
  is_admin = @accounts[by].role is :admin
  target = @accounts.get(whom)
  match change {
    :invite(role) => {
      is_free = target is none
        or (target?.is_invited == true and target?.is_disabled() == false and @may_change(by, whom))
      is_free and (is_admin or role is :teacher)
    }
    :give_role(_) => is_admin and @may_change(by, whom)
    :disable | :enable => @may_change(by, whom)
    :withdraw => target?.is_invited == true and @may_change(by, whom)
  }
}

fn Model.apply(edit self, by: Who, whom: Who, change: Change, link: Text?) {
  match change {
    :invite(role) => @accounts[whom] = Account { role, is_invited: true, sender: by, link }
    :give_role(role) => {
      is_lower = Int(role) < Int(@accounts[whom].role)
      @accounts[whom].role = role
      if is_lower { @withdraw_all(whom) }
    }
    :disable => {
      role = copy @accounts[by].role
      @accounts[whom].disabled_as.push(role)
      @accounts[whom].link = none
      @withdraw_all(whom)
    }
    :enable => {
      Account { role, is_invited, .. } = copy @accounts[whom]
      is_sent = is_invited and @accounts[whom].is_disabled()
      expect (link is not none) == is_sent
      if is_sent {
        @accounts[whom] = Account { role, is_invited, sender: by, link }
      }

      @accounts[whom].disabled_as.clear()
    }
    :withdraw => _ = @accounts.swap_remove(whom)
  }
}

fn Model.withdraw_all(edit self, sender: Who) {
  @accounts.retain((_, it) => not (it.is_invited and it.sender == sender))
}

// Returns the link that was mailed, if any.
fn send(staff: TestClient, whom: Who, change: Change) -> Text? {
  id = staff.send(Server.people.list()).first_where(it => it.name.lower_ascii() == whom.name)?.id
    else "nobody"

  match change {
    :invite(role) => return invite(staff, whom.name, role)
    :give_role(role) => staff.send(Server.people.set_role(id, role))
    :disable => staff.send(Server.people.set_disabled(id, true))
    :enable => {
      since = checkpoint()
      staff.send(Server.people.set_disabled(id, false))
      if not gets_no_mail(whom.name, since) { return mailed_code(whom.name, since) }
    }
    :withdraw => staff.send(Server.people.withdraw(id))
  }

  none
}

fn try_change(edit model: Model, by: Who, whom: Who, change: Change) -> Text? {
  link = send(signed_in(by.name), whom, change) catch e {
    expect e.kind is :forbidden | :invalid | :not_found
    expect not model.allows(by, whom, change)
    return none
  }

  expect model.allows(by, whom, change)
  model.apply(by, whom, change, link)
  link
}

fn check_list(model: Model, viewer: Who) {
  everyone = signed_in(viewer.name).send(Server.people.list())
  expect everyone.size == model.accounts.size
  for who, account in model.accounts {
    shown = everyone.first_where(it => it.name.lower_ascii() == who.name) else panic("not listed")
    expect shown.role == account.role and shown.is_invited == account.is_invited
    expect shown.invited_by.map(it => it.lower_ascii()) == account.sender.map(it => Text(it.name))
    expect shown.is_disabled == account.is_disabled()
    expect shown.is_disabled_by_admin == account.disabled_as.has(:admin)
    expect shown.may_change == model.may_change(viewer, who)
  }
}

// Of all the links that they've ever been sent, only the model's may work.
fn try_links(edit model: Model, who: Who, links: [(Who, Text)]) {
  for (holder, link) in links {
    if holder != who { continue }
    should_work = model.accounts.get(who)?.link == link
    expect joins(who.name, link) == should_work
    if should_work {
      model.accounts[who] = Account { role: model.accounts[who].role }
    }
  }
}

test "accounts and their links agree with a plain model" (seed: u32) with scenarios {
  set_time_limit(5m)
  play(() => {
    var model = Model { accounts: Map() }, links = List<(Who, Text)>()
    model.accounts[:admin] = Account { role: :admin }
    for (who, role) in [(Who.bea, Role.admin), (:lee, :lead), (:kim, :lead)] {
      _ = invited(who.name, role)
      model.accounts[who] = Account { role }
    }

    var rng = random.new(seed)
    for _ in 0..200 {
      staff = model.staff()
      (by, whom) = (staff[rng.below(staff.size)], Who.all[rng.below(Who.all.size)])
      role = Role.all[rng.below(Role.all.size)]
      changes = [
        Change.invite(role),
        :invite(:teacher),
        :give_role(role),
        :disable,
        :enable,
        :withdraw,
      ]
      if try_change(edit model, by, whom, changes[rng.below(changes.size)]) is some(link) {
        links.push((whom, link))
      }

      check_list(model, by)

      // Links are seldom tried, so that most invitations wait for a while.
      if rng.below(12) == 0 { try_links(edit model, whom, links) }
      if rng.below(40) == 0 {
        kill()
        start([])
      }
    }

    for who in Who.all { try_links(edit model, who, links) }

    // Whatever the model says, nobody was left waiting with no way in.
    everyone = signed_in(model.staff()[0].name).send(Server.people.list())
    expect everyone.all(it => it.is_disabled or not it.is_invited)
  })
}
