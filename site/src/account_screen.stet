// A user's own account.
import editing { Draft }
import widgets/toasts
import ../../src/account
import ./layout { Field, Shell }
import ./sign_out { sign_out }

// It awaits no query, so that a teacher can get to Sign out with no network.
view AccountScreen() at "/account" in Shell {
  live name = Server.account.my_name()

  <title>"Your account"</title>
  <header>
    <h1>"Your account"</h1>
    <button on.click={await sign_out()}>"Sign out"</button>
  </header>
  <div class="columns">
    if @name is some(name) { <NameForm name={name}/> }
    <PasswordForm/>
  </div>
}

view NameForm(name: account.UserName) {
  var draft = Draft.of(name)

  <form
    class="card"
    edits={edit @draft}
    key={1}
    on.submit={
      await Server.account.rename(form)
      toasts.show("Your name has been changed.", kind: :success)
    }
  >
    <h2>"Name"</h2>
    <Field label="The name on your reviews" value={edit @draft} required autocomplete="name"/>
    <footer><button>"Change name"</button></footer>
  </form>
}

view PasswordForm() {
  <form
    class="card"
    on.submit={
      await Server.account.change_password(form)
      form.reset()
      toasts.show("Your password has been changed.", kind: :success)
    }
  >
    <h2>"Password"</h2>
    <Field
      label="Current password"
      name="old_password"
      type="password"
      required
      autocomplete="current-password"
    />
    <Field
      label="New password"
      name="new_password"
      type="password"
      required
      autocomplete="new-password"
    />
    <footer><button>"Change password"</button></footer>
  </form>
}
