// What the server saves, and the rules that it follows. Rows are held in memory, and each change is
// synced to a log on disk before the reply is sent.
import time { Date }
import tzdata
import server/members
import server/private_rows { Private }
import server/saved_state
import server/store
import ./roles { Role }
import ./week { Week }

// A form shows the message that follows each `where`.
pub type UserName = Text
  where not it.is_blank() and it.char_count() <= 100, "Enter a name of up to 100 characters."

pub type State {
  // By user id. Show these to others, and not email addresses.
  pub names: store.Table<Text, UserName> = store.Table(),
  pub time_zones: store.Table<Text, Text> = store.Table(),  // by user id

  // By runner id and Monday. Each row's owner is its runner.
  pub weeks: store.Table<(Text, Date), Private<Week>> = store.Table(),
}

pub State is store.Tables

// The date where this person is. It's UTC's until their first visit.
pub fn State.today_for(self, user_id: Str, now: Moment) -> Date {
  name = @time_zones.get(user_id) else return time.date(now)
  tzdata.load(name)?.to_local(now).date else time.date(now)
}

pub const database = saved_state.Database<State>.new()

// Users sign in with an email address that they've shown is theirs. Their session is in a cookie.
pub const store_options: saved_state.Options = saved_state.Options {
  members: members.Options {
    token_transport: :cookie,
    names: :confirmed_emails,
    // So that a head coach who leaves can be removed by another.
    top_role: Role.head_coach.rank(),
  },
}

pub State is saved_state.Stored {
  keeps_members = true
  keeps_jobs = true
  staff_role = Role.coach.rank()  // The lowest rank for an export that takes `Staff`.

  // This runs after every change, whichever mutation, job or sign-up made it. If a rule is broken,
  // nothing is saved. To add a rule, copy one of these, and test it in state.tests.
  fn rules(before: State, after: State, edit tx: saved_state.Tx) {
    // A new table won't compile until it's listed here. Give it a rule, or write `name: _`.
    State { names, time_zones, weeks: _ } = after

    only_own_name = names.all_changes(before.names, (member_id, _, _) => member_id == tx.user_id)
    tx.guard_rule(
      "only a coach can set someone else's name",
      only_own_name or roles.is_coach(tx.role),
    )

    only_own_zone = time_zones.all_changes(before.time_zones, (id, _, _) => id == tx.user_id)
    kept_only_own_zone = tx.keeps_rule("nobody sets someone else's time zone", only_own_zone)
    proved require kept_only_own_zone
  }
}
