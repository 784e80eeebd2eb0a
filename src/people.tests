import test_tabs { open_tab }
import server/scenarios { TestClient, anonymous, checkpoint, wait }
import ./account { mailed_code, signed_in }
import ./main { play }
import ./people
import ./reset
import ./roles { Role }

// Returns someone whom the head coach has invited, and their account's id.
pub fn invited(name: Str, role: Role = :runner) -> (TestClient, Text) {
  (admin, since) = (signed_in("admin"), checkpoint())
  admin.send(Server.people.invite(name, "{name}@example.com", role))
  anonymous().send(Server.reset.set_password(mailed_code(name, since), "a-password"))
  (signed_in(name), id_of(admin, name))
}

fn id_of(staff: TestClient, name: Str) -> Text {
  everyone = staff.send(Server.people.list())
  copy (everyone.first_where(it => it.email == "{name}@example.com") else panic("not listed")).id
}

test "a head coach invites someone as a coach, demotes them, and disables them"
    with scenarios, test_tabs {
  play(() => {
    (office, since) = (signed_in("admin").open_tab("/account"), checkpoint())
    office.click("People")
    office.type("Their name", "ann")
    office.type("Their email", "ann@example.com")
    office.type("Their role", "coach")
    office.click("Invite")
    anonymous().send(Server.reset.set_password(mailed_code("ann", since), "a-password"))

    ann = signed_in("ann")
    expect ann.send(Server.people.list()).size == 2
    office.click("Change ann@example.com")
    office.click("Make a runner")
    expect ann.send(Server.people.list()) fails e and e.kind is :forbidden
    office.click("Change ann@example.com")
    office.click("Disable")
    expect ann.send(Server.people.list()) fails e and e.kind is :signed_out
  })
}

test "a coach can't give a role, or change their equals or a head coach" with scenarios {
  play(() => {
    ((ann, _), _) = (invited("ann", :coach), invited("bo", :coach))
    inviting = Server.people.invite("cy", "cy@example.com", :coach)
    expect ann.send(inviting) fails e and e.kind is :forbidden
    for person in ann.send(Server.people.list()) {
      expect ann.send(Server.people.set_disabled(person.id, true)) fails e and e.kind is :forbidden
    }
  })
}

test "a head coach can disable another, even the first, but not themselves" with scenarios {
  play(() => {
    ((ann, ann_id), first) = (invited("ann", :head_coach), signed_in("admin"))
    ann.send(Server.people.set_disabled(id_of(ann, "admin"), true))
    expect first.send(Server.people.list()) fails e and e.kind is :signed_out
    expect ann.send(Server.people.set_disabled(ann_id, true)) fails e and e.kind is :forbidden
  })
}

// ## Sending a head coach away

// Returns the code in the invitation's link.
fn send_invitation(staff: TestClient, name: Str, role: Role) -> Text {
  since = checkpoint()
  staff.send(Server.people.invite(name, "{name}@example.com", role))
  mailed_code(name, since)
}

fn lets_in(code: Str) -> Bool {
  status = anonymous().post_call(Server.reset.set_password(code, "a-password")).status()
  expect status == 200 or status == 400
  status == 200
}

// Returns the codes of a head coach, of a runner who is then made a coach, and of a runner.
fn invite_three(hal: TestClient) -> List<Text> {
  spare = send_invitation(hal, "spare", :head_coach)
  cy = send_invitation(hal, "cy", :runner)
  _ = hal.send(Server.people.set_role(id_of(hal, "cy"), :coach))
  [spare, cy, send_invitation(hal, "di", :runner)]
}

test "disabling or demoting a head coach withdraws the invitations to coach, and names them"
    with scenarios, test_tabs {
  play(() => {
    (codes, admin) = (invite_three(invited("hal", :head_coach).0), signed_in("admin"))
    office = admin.open_tab("/people")
    office.click("Change hal@example.com")
    office.set_network(each(:ok, :lost_reply(1)), only: "people/set_")
    office.click(each("Disable", "Make a runner", "Make a coach"))
    wait(1m)
    expect codes.map(code => lets_in(code)) == [false, false, true]
    expect office.is_visible(
      "Withdrew 2 invitations to coach: spare@example.com and cy@example.com."
    )

    new_code = send_invitation(admin, "cy", :coach)
    expect not lets_in(codes[1]) and lets_in(new_code)
  })
}

test "disabling an ordinary coach withdraws nothing, and nor does a change that's refused"
    with scenarios {
  play(() => {
    ((hal, hal_id), (_, bo_id)) = (invited("hal", :head_coach), invited("bo", :coach))
    codes = invite_three(hal)
    _ = signed_in("admin").send(Server.people.set_disabled(bo_id, true))
    expect hal.send(Server.people.set_disabled(hal_id, true)) fails e and e.kind is :forbidden
    expect codes.all(code => lets_in(code))
  })
}
