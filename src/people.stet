// What coaches do to other people's accounts. Each can change those of a lower rank, and head
// coaches can also demote or disable each other. Nobody can change their own, so a head coach is
// always left.
//
// Nothing here sets a password or an address, since whoever can do that can sign in as anyone, and
// read what's private to them. People choose their own passwords, by a link that's mailed to them.
import calls
import server/backend { After, Staff, Tx }
import server/members { Member }
import server/password_reset
import ./account
import ./account { UserName }
import ./account_mail
import ./roles
import ./roles { Role }
import ./state { database, State }

// If the role went to whoever joined first, a stranger could take over a new server. If no head
// coach can sign in, a new ADMIN_EMAIL adds another, who can then disable the old ones.
pub fn add_first_admin() {
  members.add_admin_from_env_with(
    "ADMIN_EMAIL",
    "ADMIN_PASSWORD",
    database,
    Role.head_coach.rank(),
    (draft, admin) => { draft.state.names.insert(admin.id, "Coach") },
  )
}

pub data Person {
  key id: Text,
  name: Text,
  email: Text,
  role: Role,
  is_invited: Bool,
  is_disabled: Bool,
  may_change: Bool,
}

export query list(staff: Staff) -> List<Person> {
  database.members().list().items.map(member => Person {
    id: member.id,
    name: account.name_of(database.state(), member.id),
    email: member.name,
    role: roles.with_rank(member.role),
    is_invited: member.invited,
    is_disabled: member.disabled,
    may_change: member.role < staff.role
      or (member.role == staff.role
        and staff.role >= Role.head_coach.rank()
        and member.id != staff.id),
  })
}

// Adds a member, and mails them a link. Until they've used it, inviting them again sends a new one.
// Checking the mail settings needs a port, which a transaction can't use. So this returns `After`,
// and Invitation's `save` is the transaction.
export mutation invite(
  _: Staff,
  name: UserName,
  email: Text,
  role: Role,
  may_raise: Bool = false,
) -> After<Invitation, ()> {
  account_mail.check_can_send()
  After(Invitation { name, email, role, may_raise })
}

data Invitation { name: UserName, email: Text, role: Role, may_raise: Bool }

Invitation is backend.Change {
  fn save(self, staff: Staff, edit db: State, edit tx: Tx) {
    if @role is not :runner { roles.check_may_give_roles(staff.role) }
    is_new = tx.members.by_name(@email) is none
    member = password_reset.invite(edit tx, @email, members.as_staff(staff), database)

    // A new account starts as a runner's, so its first role can look like a raise. Nobody is asked
    // about that, since the person had no role before.
    give_role(staff, edit tx, member.id, @role, may_raise: @may_raise or is_new)
    db.names.put(member.id, @name)
    update_squad(edit db, tx, member.id)
  }
}

// Removes someone who hasn't accepted, which ends their link and frees their address.
export mutation withdraw(staff: Staff, edit db: State, edit tx: Tx, id: Text) {
  remove_invitee(staff, edit db, edit tx, id)
}

fn remove_invitee(staff: Staff, edit db: State, edit tx: Tx, id: Str) {
  members.withdraw_invitation(edit tx, id, members.as_staff(staff), database)
  db.names.remove(id)
  update_squad(edit db, tx, id)
}

// Returns the addresses whose invitations this withdrew, and so does `set_disabled`.
export mutation set_role(
  staff: Staff,
  edit db: State,
  edit tx: Tx,
  id: Text,
  role: Role,
  may_raise: Bool = false,
) -> List<Text> {
  roles.check_may_give_roles(staff.role)
  before = tx.members.get(id)
  give_role(staff, edit tx, id, role, may_raise)
  update_squad(edit db, tx, id)
  withdraw_if_sent_away(staff, edit db, edit tx, before)
}

// Refuses a step up, which a page that's behind can take for a step down, unless `may_raise` says
// that it's meant. It is if the page has asked, or if this is a new account's first role.
pub fn give_role(staff: Staff, edit tx: Tx, id: Str, role: Role, may_raise: Bool) {
  claim if succeeds and (old tx).members.get(id) is some(was) {
    may_raise or role.rank() <= was.role
  }

  claim before members.set_role(_, given_to, rank, _, _) { given_to == id and rank == role.rank() }

  if not may_raise and tx.members.get(id) is some(member) and member.role < role.rank() {
    fail calls.invalid("That would raise their role, so nothing was changed. Try again.")
  }

  members.set_role(edit tx, id, role.rank(), members.as_staff(staff), database)
}

// For someone who has left. They're signed out and can't sign in, and their rows stay.
export mutation set_disabled(
  staff: Staff,
  edit db: State,
  edit tx: Tx,
  id: Text,
  is_disabled: Bool,
) -> List<Text> {
  before = tx.members.get(id)
  if is_disabled {
    members.disable(edit tx, id, members.as_staff(staff), database)
  } else {
    members.enable(edit tx, id, members.as_staff(staff), database)
  }

  update_squad(edit db, tx, id)
  withdraw_if_sent_away(staff, edit db, edit tx, before)
}

// A head coach who is sent away could come back by any invitation to coach, whoever sent it, since
// they may have raised its role. Returns the addresses of those that are withdrawn.
fn withdraw_if_sent_away(staff: Staff, edit db: State, edit tx: Tx, before: Member?) -> List<Text> {
  if not was_sent_away(tx, before) { return [] }
  invitees = tx.members.list().items.filter(it => it.invited and roles.is_coach(it.role))
  for invitee in invitees { remove_invitee(staff, edit db, edit tx, invitee.id) }
  invitees.map(invitee => invitee.name)
}

fn was_sent_away(tx: Tx, before: Member?) -> Bool {
  before is some(was)
    and was.role >= Role.head_coach.rank()
    and not was.invited
    and tx.members.get(was.id) is some(member)
    and (member.role < was.role or (member.disabled and not was.disabled))
}

// Call this after any change to someone's account.
fn update_squad(edit db: State, tx: Tx, id: Str) {
  if tx.members.get(id) is some(member)
      and not member.disabled
      and not roles.is_coach(member.role) {
    db.squad.put(id, ())
  } else {
    db.squad.remove(id)
  }
}
