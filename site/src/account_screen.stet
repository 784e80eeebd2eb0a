// A user's own account.
import editing { Draft }
import widgets/toasts
import ../../src/account { UserName }
import ../../src/profile
import ./layout { Field, Shell }

view AccountScreen() at "/account" in Shell {
  live me = await Server.account.me()

  <title>"Your account"</title>
  <main class="flow narrow">
    <header>
      <hgroup>
        <h1>"Your account"</h1>
        <p>"Your days begin and end in {@me.time_zone else "UTC"} time."</p>
      </hgroup>
      <a class="button ghost" href="/">"Back to this week"</a>
    </header>
    <section><h2>"Your name"</h2><NameForm name={@me.name}/></section>
    <section><h2>"Your password"</h2><PasswordForm/></section>
  </main>
}

view NameForm(name: UserName) {
  var draft = Draft.of(name)

  <form
    edits={edit @draft}
    key="name"
    on.submit={
      await Server.profile.rename(form)
      toasts.show("Your name has been changed.", kind: :success)
    }
  >
    <Field label="Name" value={edit @draft} required autocomplete="name"/>
    <button>"Change name"</button>
  </form>
}

view PasswordForm() {
  <form
    on.submit={
      await Server.account.change_password(form)
      form.reset()
      toasts.show("Your password has been changed.", kind: :success)
    }
  >
    <Field
      label="Current password"
      name="old_password"
      type="password"
      required
      autocomplete="current-password"
    />
    <Field
      label="New password"
      name="new_password"
      type="password"
      required
      autocomplete="new-password"
    />
    <button>"Change password"</button>
  </form>
}
