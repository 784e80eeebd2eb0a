import tasks
import test_tabs { BrowserTab, css }
import server/scenarios { TestClient, anonymous, checkpoint, move_clock, wait }
import ./main { play }
import ./people
import ./reset
import ./roles { Role }
import ./scenes { id_of, invited, mailed_code, post_join, signed_in }
import ./squad

// Opens someone's menu on People, checks what it offers, and presses the last of those.
fn press_last_of(tab: BrowserTab, name: Str, choices: [Str]) {
  tab.click("Change {name}@example.com")
  expect tab.texts(css("[role=menuitem]")) == choices.map(choice => Text(choice))
  tab.click(choices[choices.size - 1])
}

test "a coach can only invite, disable, enable and withdraw runners, each with one press"
    with scenarios, test_tabs {
  play(() => {
    (_, (cy, _)) = (invited("ann"), invited("cy", :coach))
    tab = cy.open_tab("/people")
    expect tab.texts(css("main select option")) == ["Runner"]
    for name in ["cy", "admin"] { expect not tab.is_visible("Change {name}@example.com") }

    press_last_of(tab, "ann", ["Disable"])
    expect tab.has_text(css("li", showing: "ann@example.com"), "Disabled")
    press_last_of(tab, "ann", ["Enable"])
    expect not tab.is_visible("Disabled")

    tab.type("Their name", "Di")
    tab.type("Their email", "di@example.com")
    tab.click("Invite")
    expect tab.has_text(css("li", showing: "di@example.com"), "Invited")
    expect cy.send(Server.squad.runners()).size == 2

    press_last_of(tab, "di", ["Disable", "Withdraw the invitation"])
    expect not tab.has_text(css(".list"), "di@example.com")
    expect cy.send(Server.squad.runners()).size == 1
  })
}

test "a head coach can disable another, even the first, but not themselves" with scenarios {
  play(() => {
    ((ann, ann_id), first) = (invited("ann", :head_coach), signed_in("admin"))
    _ = ann.send(Server.people.set_disabled(id_of(ann, "admin"), true))
    expect first.send(Server.people.list()) fails e and e.kind is :signed_out
    expect ann.send(Server.people.set_disabled(ann_id, true)) fails e and e.kind is :forbidden
  })
}

// ## Sending a head coach away

// Returns the code in the invitation's link.
fn send_invitation(staff: TestClient, name: Str, role: Role) -> Text {
  since = checkpoint()
  staff.send(Server.people.invite(name, "{name}@example.com", role))
  mailed_code(name, since)
}

fn lets_in(code: Str) -> Bool {
  status = anonymous().post_call(Server.reset.set_password(code, "a-password")).status()
  expect status == 200 or status == 400
  status == 200
}

test "someone whose invitation has lapsed has to be invited again" with scenarios {
  play(() => {
    code = send_invitation(signed_in("admin"), "bo", :runner)
    move_clock(7 * 24h + 1m)
    since = checkpoint()
    anonymous().send(Server.reset.send_link("bo@example.com"))
    wait(1m)
    expect since.outgoing_calls("MAIL bo@example.com").is_empty() and not lets_in(code)
    _ = post_join("bo", none)
    expect post_join("bo", mailed_code("bo", since)).contains("ask to be invited again")
    expect lets_in(send_invitation(signed_in("admin"), "bo", :runner))
  })
}

// Returns the codes of a head coach, of a runner who is then made a coach, and of a runner.
fn invite_three(hal: TestClient) -> List<Text> {
  spare = send_invitation(hal, "spare", :head_coach)
  cy = send_invitation(hal, "cy", :runner)
  _ = hal.send(Server.people.set_role(id_of(hal, "cy"), :coach, may_raise: true))
  [spare, cy, send_invitation(hal, "di", :runner)]
}

test "disabling or demoting a head coach withdraws the invitations to coach, and names them"
    with scenarios, test_tabs {
  play(() => {
    (codes, admin) = (invite_three(invited("hal", :head_coach).0), signed_in("admin"))
    office = admin.open_tab("/people")
    office.click("Change hal@example.com")
    office.set_network(each(:ok, :lost_reply(1)), only: "people/set_")
    office.click(each("Disable", "Make a runner", "Make a coach"))
    wait(1m)
    expect codes.map(code => lets_in(code)) == [false, false, true]
    expect office.is_visible(
      "Withdrew 2 invitations to coach: spare@example.com and cy@example.com."
    )

    new_code = send_invitation(admin, "cy", :coach)
    expect not lets_in(codes[1]) and lets_in(new_code)
  })
}

test "disabling an ordinary coach withdraws nothing, and nor does a change that's refused"
    with scenarios {
  play(() => {
    ((hal, hal_id), (_, bo_id)) = (invited("hal", :head_coach), invited("bo", :coach))
    codes = invite_three(hal)
    _ = signed_in("admin").send(Server.people.set_disabled(bo_id, true))
    expect hal.send(Server.people.set_disabled(hal_id, true)) fails e and e.kind is :forbidden
    expect codes.all(code => lets_in(code))
  })
}

data Account { role: Role, has_joined: Bool, is_disabled: Bool }

// Those who have joined come first, since disabling their head coach would withdraw the others.
const every_account: List<Account> = List.filled_by(12, i => Account {
  role: Role.all[i % 3],
  has_joined: i < 6,
  is_disabled: i % 2 == 1,
})

// Returns the code that it was invited with.
fn add_account(admin: TestClient, name: Str, account: Account) -> Text {
  code = send_invitation(admin, name, account.role)
  if account.has_joined { expect lets_in(code) }
  if account.is_disabled {
    _ = admin.send(Server.people.set_disabled(id_of(admin, name), true))
  }

  code
}

// Every change is tried on every kind of account, with one of every kind looking on.
test "only sending a head coach away touches other accounts, and just invitations to coach"
    with scenarios {
  set_time_limit(5m)
  play(() => {
    (admin, hal) = (signed_in("admin"), every_account[each(0..12)])
    var codes = Map<Text, Text>()
    for i, account in every_account {
      codes["p{i}@example.com"] = add_account(admin, "p{i}", account)
      if account == hal { _ = add_account(admin, "hal", hal) }
    }

    id = id_of(admin, "hal")
    others = admin.send(Server.people.list()).filter(it => it.id != id)
    expect others.size == 13
    (change, takes_power) = each(
      (Server.people.set_disabled(id, true), not hal.is_disabled),
      (Server.people.set_disabled(id, false), false),
      (Server.people.set_role(id, :runner), true),
      (Server.people.set_role(id, :coach, may_raise: true), true),
      (Server.people.set_role(id, :head_coach, may_raise: true), false),
    )
    named = admin.send(change)

    is_sent_away = hal.role is :head_coach and hal.has_joined and takes_power
    gone = others.filter(it => is_sent_away and it.is_invited and it.role is not :runner)
    expect admin.send(Server.people.list()).filter(it => it.id != id)
      == others.filter(it => not gone.has(it))
    expect named == gone.map(it => it.email)
    expect not gone.any(it => lets_in(codes[it.email]))
  })
}

test "an invitation that's sent or accepted just as a head coach is sent away isn't left waiting"
    with scenarios {
  set_time_limit(2m)
  play(() => {
    ((hal, hal_id), admin) = (invited("hal", :head_coach), signed_in("admin"))
    code = send_invitation(hal, "cy", :coach)
    racers = [
      admin.new_call(
        each(Server.people.set_disabled(hal_id, true), Server.people.set_role(hal_id, :coach))
      ),
      hal.new_call(Server.people.invite("spare", "spare@example.com", :head_coach)),
      anonymous().new_call(Server.reset.set_password(code, "a-password")),
    ]
    simulate(only: [], () => {
      succeeded = tasks.map_index(3, i => racers[i].send().status() == 200)
      everyone = admin.send(Server.people.list())
      expect succeeded[0] and not everyone.any(it => it.is_invited)
      expect everyone.any(it => it.name == "cy") == succeeded[2]
    })
  })
}

test "the notice fits a phone, even with many long addresses" with scenarios, test_tabs {
  set_time_limit(2m)
  play(() => {
    (hal, _) = invited("hal", :head_coach)
    for i in 0..40 {
      hal.send(Server.people.invite("w", "{"w".repeat(60)}{i}@example.com", :coach))
    }

    phone = signed_in("admin").open_tab("/people")
    phone.resize(360, 700)
    phone.click("Change hal@example.com")
    phone.click("Disable")
    notice = phone.bounding_box(css(".toast"))
    expect notice.y >= 0.0 and not phone.overflows_horizontally(css(".toast"))
    expect phone.bounding_boxes(css(".toast > *")).all(part => part.y >= notice.y)
  })
}
