// The coaches' list of accounts. For anyone else the query is refused, and they get the error page.
import avatar { Avatar }
import icons { Icon }
import locale
import unicode
import widgets/dialog
import widgets/menus
import widgets/toasts
import ../../src/account { UserName }
import ../../src/people { Person }
import ../../src/roles { Role }
import ./layout { Field, Shell }

table role_name(role: Role) -> Str {
  :runner     => "Runner"
  :coach      => "Coach"
  :head_coach => "Head coach"
}

view PeopleScreen() at "/people" in Shell {
  live everyone = await Server.people.list()
  live me = await Server.account.me()
  live gives_roles = @me.role is :head_coach

  <title>"People"</title>
  <main class="flow">
    <hgroup>
      <h1>"People"</h1>
      <p>"Runners can join by themselves. If you invite one, you can plan their week at once."</p>
    </hgroup>
    <div class="with-aside">
      <section>
        <h2>"Everyone"</h2>
        <ul class="list">
          for person in @everyone { <PersonRow person={person} gives_roles={@gives_roles}/> }
        </ul>
      </section>
      <section>
        <h2>"Invite someone"</h2>
        <InviteForm everyone={@everyone} gives_roles={@gives_roles}/>
      </section>
    </div>
  </main>
}

view InviteForm(everyone: [Person], gives_roles: Bool) {
  // Inviting someone again gives them the role that's chosen. Returns false if that's cancelled.
  fn invite(take name: UserName, take email: Text, role: Role) -> Bool {
    invitee = copy everyone.first_where(it => {
      it.is_invited and not it.is_disabled and unicode.lower(it.email) == unicode.lower(email)
    })

    answer = await ask_if_raising(invitee, role)
    if answer is :cancelled { return false }
    await Server.people.invite(name, email, role, may_raise: answer is :agreed)
    true
  }

  <form
    on.submit={
      if await invite(form) {
        form.reset()
        toasts.show("The invitation is on its way.", kind: :success)
      }
    }
  >
    <Field label="Their name" name="name" required autocomplete="off"/>
    <Field label="Their email" name="email" type="email" required autocomplete="off"/>
    <label>
      "Their role"
      <select name="role">
        for role in Role.all.filter(it => gives_roles or it is :runner) key role {
          <option value={role}>{role_name(role)}</option>
        }
      </select>
    </label>
    if gives_roles {
      <small class="muted">
        "A coach sees every runner. A head coach can also demote or disable you."
      </small>
    }
    <button class="primary">"Invite"</button>
  </form>
}

view PersonRow(person: Person, gives_roles: Bool) {
  <li tabindex="-1">
    <Avatar name={person.name}/>
    <div>
      <strong>{person.name}</strong>
      <small>"{role_name(person.role)} · {person.email}"</small>
    </div>
    if person.is_invited { <span class="badge">"Invited"</span> }
    if person.is_disabled { <span class="badge danger">"Disabled"</span> }
    if person.may_change { <PersonMenu person={person} gives_roles={gives_roles}/> }
  </li>
}

view PersonMenu(person: Person, gives_roles: Bool) {
  <menus.Menu aria-label="Change {person.email}" class="ghost icon">
    view label() { <Icon name={icons.ellipsis}/> }
    for role in Role.all.filter(it => gives_roles and it != person.role) key role {
      <menus.MenuItem on.click={await change_role(person, role)}>
        "Make a {role_name(role).lower_ascii()}"
      </menus.MenuItem>
    }
    <menus.MenuItem
      on.click={show_withdrawn(await Server.people.set_disabled(person.id, not person.is_disabled))}
    >
      if person.is_disabled { "Enable" } else { "Disable" }
    </menus.MenuItem>
    if person.is_invited {
      <menus.MenuItem on.click={await Server.people.withdraw(person.id)}>
        "Withdraw the invitation"
      </menus.MenuItem>
    }
  </menus.Menu>
}

fn change_role(take person: Person, role: Role) {
  answer = await ask_if_raising(person, role)
  if answer is :cancelled { return }
  show_withdrawn(await Server.people.set_role(person.id, role, may_raise: answer is :agreed))
}

type Answer = not_asked | agreed | cancelled

// Asks only if this role is above the one that People lists for them. `listed` is none for an
// invitation that doesn't repeat a waiting one.
fn ask_if_raising(take listed: Person?, role: Role) -> Answer {
  person = listed else return :not_asked
  if Int(role) <= Int(person.role) { return :not_asked }

  is_agreed = await dialog.confirm(
    "Make {person.name} a {role_name(role).lower_ascii()}?",
    detail: "{person.name} ({person.email}) will see every runner's weeks. A head coach can demote or disable you.",
    accept: "Raise role",
    is_destructive: true,
  )
  if is_agreed { :agreed } else { :cancelled }
}

// This stays until it's dismissed, since some of them may need inviting again.
fn show_withdrawn(emails: [Text]) {
  if emails.is_empty() { return }
  count = emails.size.with_noun("invitation", "invitations")
  toasts.show("Withdrew {count} to coach: {locale.list(emails)}.", duration: 0s)
}
