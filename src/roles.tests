// Giving out roles, and the question that People asks before it raises one.
import test_tabs { BrowserTab, css }
import server/scenarios { TestClient, anonymous, checkpoint, wait }
import ./main { play }
import ./people
import ./reset
import ./scenes { coached, invited, mailed_code, signed_in }

with scenarios, test_tabs

fn role_of(staff: TestClient, name: Str) -> Role? {
  staff.send(Server.people.list()).first_where(it => it.email == "{name}@example.com")?.role
}

fn choose(tab: BrowserTab, name: Str, choice: Str) {
  tab.click("Change {name}@example.com")
  tab.click(choice)
}

fn invite_by_form(tab: BrowserTab, email: Str, role: Role) {
  tab.type("Their name", "Bo")
  tab.type("Their email", email)
  tab.type("Their role", role.name)
  tab.click("Invite")
}

fn expect_question(tab: BrowserTab, name: Str, email: Str, new_role: Str) {
  expect tab.is_visible("Make {name} a {new_role}?") and tab.has_text(css("dialog"), email)
  expect tab.has_text(css("dialog"), "will see every runner's weeks")
  expect tab.has_text(css("dialog"), "A head coach can demote or disable you.")
}

test "a head coach invites someone as a coach, demotes them, and disables them" {
  play(() => {
    (office, since) = (signed_in("admin").open_tab("/account"), checkpoint())
    office.click("People")
    office.type("Their name", "ann")
    office.type("Their email", "ann@example.com")
    office.type("Their role", "coach")
    office.click("Invite")
    anonymous().send(Server.reset.set_password(mailed_code("ann", since), "a-password"))

    ann = signed_in("ann")
    expect ann.send(Server.people.list()).size == 2
    office.click("Change ann@example.com")
    office.click("Make a runner")
    expect ann.send(Server.people.list()) fails e and e.kind is :forbidden
    office.click("Change ann@example.com")
    office.click("Disable")
    expect ann.send(Server.people.list()) fails e and e.kind is :signed_out
  })
}

test "a coach can't give a role, or change their equals or a head coach" {
  play(() => {
    ((ann, _), _) = (invited("ann", :coach), invited("bo", :coach))
    inviting = Server.people.invite("cy", "cy@example.com", :coach)
    expect ann.send(inviting) fails e and e.kind is :forbidden
    for person in ann.send(Server.people.list()) {
      expect ann.send(Server.people.set_disabled(person.id, true)) fails e and e.kind is :forbidden
    }
  })
}

// ## Asking before a raise

test "each step up asks first, and a step down takes one press" {
  play(() => {
    ann = coached("ann", [:tempo])
    tab = ann.coach.open_tab("/people")
    choose(tab, "ann", "Make a head coach")
    expect_question(tab, "ann", "ann@example.com", "head coach")
    tab.click("Cancel")
    expect role_of(ann.coach, "ann") == :runner

    choose(tab, "ann", "Make a coach")
    expect_question(tab, "ann", "ann@example.com", "coach")
    tab.click("Raise role")
    expect role_of(ann.coach, "ann") == :coach

    choose(tab, "ann", "Make a head coach")
    tab.click("Cancel")
    expect role_of(ann.coach, "ann") == :coach

    choose(tab, "ann", "Make a runner")
    expect role_of(ann.coach, "ann") == :runner and ann.kinds() == [:tempo]
  })
}

test "it asks for someone who is only invited, whether by the menu or by inviting them again" {
  play(() => {
    admin = signed_in("admin")
    admin.send(Server.people.invite("Bo", "bo@example.com", :runner))
    (tab, is_by_menu) = (admin.open_tab("/people"), each(true, false))
    wait(1m)
    since = checkpoint()
    for answer in ["Cancel", "Raise role"] {
      expect role_of(admin, "bo") == :runner
      expect since.outgoing_calls("MAIL bo@example.com").is_empty()
      expect not tab.is_visible("The invitation is on its way.")
      if is_by_menu {
        choose(tab, "bo", "Make a coach")
      } else {
        invite_by_form(tab, "BO@example.com", :coach)
      }

      expect_question(tab, "Bo", "bo@example.com", "coach")
      tab.click(answer)
      wait(2s)
    }

    expect role_of(admin, "bo") == :coach
  })
}

test "a page that's behind can't raise a role by what it takes for a step down" {
  play(() => {
    ((_, id), admin) = (invited("hal", :head_coach), signed_in("admin"))
    tab = admin.open_tab("/people")
    tab.set_network(:offline)
    _ = admin.send(Server.people.set_role(id, :runner))
    choose(tab, "hal", "Make a coach")
    tab.set_network(:ok)
    wait(20s)
    expect role_of(admin, "hal") == :runner
    expect tab.has_text(css("#notices"), "That would raise their role")

    choose(tab, "hal", "Make a coach")
    expect_question(tab, "hal", "hal@example.com", "coach")
  })
}

// ## Every way to give a role

type Way = menu | invitation

table choice_for(role: Role) -> Str {
  :runner     => "Make a runner"
  :coach      => "Make a coach"
  :head_coach => "Make a head coach"
}

// The page lists Bo as `listed`, he's really `was`, and the head coach chooses `chosen` for him.
test "however far behind People is, it raises a role only after a yes, and asks for nothing else" {
  set_time_limit(5m)
  play(() => {
    (has_joined, is_disabled, way) =
      (each(true, false), each(false, true), each(Way.menu, :invitation))
    (listed, agrees, admin) = (Role.all[each(0..3)], each(true, false), signed_in("admin"))
    if has_joined {
      _ = invited("bo")
    } else {
      admin.send(Server.people.invite("Bo", "bo@example.com", :runner))
    }

    id = copy admin.send(Server.people.list())[1].id
    _ = admin.send(Server.people.set_disabled(id, is_disabled))
    tab = admin.open_tab("/people")
    for was in Role.all {
      for chosen in Role.all.filter(it => way is :invitation or it != listed) {
        _ = admin.send(Server.people.set_role(id, listed, may_raise: true))
        tab.reload()
        tab.set_network(:offline)
        _ = admin.send(Server.people.set_role(id, was, may_raise: true))
        match way {
          :menu => choose(tab, "bo", choice_for(chosen))
          :invitation => invite_by_form(tab, "Bo@Example.com", chosen)
        }

        is_asked = tab.count(css("dialog")) > 0
        if is_asked {
          tab.click(if agrees { "Raise role" } else { "Cancel" })
        }

        tab.set_network(:ok)
        wait(10s)

        can_work = way is :menu or not (has_joined or is_disabled)
        is_allowed = if is_asked { agrees } else { Int(chosen) <= Int(was) }
        expect role_of(admin, "bo") == if can_work and is_allowed { chosen } else { was }
        expect is_asked == (can_work and Int(chosen) > Int(listed))
      }
    }
  })
}
