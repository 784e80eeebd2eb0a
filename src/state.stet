// What the server saves, and the rules that it follows. Rows are held in memory, and each change is
// synced to a log on disk before the reply is sent.
import time { Date }
import tzdata
import server/members
import server/private_rows { Private }
import server/saved_state
import server/store
import ../share/calendar { FreeDays }
import ./roles { Role }
import ./week { Week }
import ./week_rules { WeekChange }

// A form shows the message that follows each `where`.
pub type UserName = Text
  where not it.is_blank() and it.char_count() <= 100, "Enter a name of up to 100 characters."

pub type State {
  // By user id. Show these to others, and not email addresses.
  pub names: store.Table<Text, UserName> = store.Table(),
  pub time_zones: store.Table<Text, Text> = store.Table(),  // by user id

  // The ids of the runners who aren't disabled. Their accounts say that too, but a query that reads
  // those can't follow changes without polling.
  pub squad: store.Table<Text, ()> = store.Table(),

  // By runner id and Monday. Each row's owner is its runner.
  pub weeks: store.Table<(Text, Date), Private<Week>> = store.Table(),
  pub usual_days: store.Table<Text, Private<FreeDays>> = store.Table(),  // by runner id
}

pub State is store.Tables

// The date where this person is. It's UTC's until their first visit.
pub fn State.today_for(self, user_id: Str, now: Moment) -> Date {
  name = @time_zones.get(user_id) else return time.date(now)
  tzdata.load(name)?.to_local(now).date else time.date(now)
}

pub fn State.save_week(edit self, runner_id: Str, monday: Date, take changed: Week) {
  @weeks.put((runner_id, monday), Private(runner_id, changed))
}

pub const database = saved_state.Database<State>.new()

// Users sign in with an email address that they've shown is theirs. Their session is in a cookie.
pub const store_options: saved_state.Options = saved_state.Options {
  members: members.Options {
    token_transport: :cookie,
    names: :confirmed_emails,
    // So that a head coach who leaves can be removed by another.
    top_role: Role.head_coach.rank(),
  },
}

pub State is saved_state.Stored {
  keeps_members = true
  keeps_jobs = true
  staff_role = Role.coach.rank()  // The lowest rank for an export that takes `Staff`.

  // This runs after every change, whichever mutation, job or sign-up made it. If a rule is broken,
  // nothing is saved. To add a rule, copy one of these, and test it in state.tests.
  fn rules(before: State, after: State, edit tx: saved_state.Tx) {
    // A new table won't compile until it's listed here. Give it a rule, or write `name: _`.
    State { names, time_zones, squad, weeks, usual_days } = after

    only_own_name = names.all_changes(before.names, (member_id, _, _) => member_id == tx.user_id)
    tx.guard_rule(
      "only a coach can set someone else's name",
      only_own_name or roles.is_coach(tx.role),
    )

    only_joins = squad.all_changes(before.squad, (member_id, _, _) => member_id == tx.user_id)
    tx.guard_rule(
      "only a coach moves others in or out of the squad",
      only_joins or roles.is_coach(tx.role),
    )

    only_own_zone = time_zones.all_changes(before.time_zones, (id, _, _) => id == tx.user_id)
    kept_only_own_zone = tx.keeps_rule("nobody sets someone else's time zone", only_own_zone)
    proved require kept_only_own_zone

    only_own_days = usual_days.all_changes(
      before.usual_days,
      (id, _, row) => id == tx.user_id and (row?.owner else id) == id,
    )
    kept_only_own_days = tx.keeps_rule("nobody sets someone else's usual days", only_own_days)
    proved require kept_only_own_days

    owners = weeks.all_changes(before.weeks, (key, _, row) => (row?.owner else key.0) == key.0)
    kept_owners = tx.keeps_rule("a week is private to its runner", owners)
    proved require kept_owners

    order = all_week_changes(before, after, tx.now, change => {
      change.keeps_workouts() or (roles.is_coach(tx.role) and change.runner_id != tx.user_id)
    })

    kept_order =
      tx.keeps_rule("only a coach sets workouts and their order, and never their own", order)
    proved require kept_order

    runners_part = all_week_changes(before, after, tx.now, change => {
      change.keeps_runners_part() or change.runner_id == tx.user_id
    })

    kept_runners_part = tx.keeps_rule("only the runner ticks days and logs workouts", runners_part)
    proved require kept_runners_part

    finished = all_week_changes(before, after, tx.now, change => {
      change.keeps_finished_days(tx.now) and change.keeps_finished_workouts()
    })

    kept_finished = tx.keeps_rule("a finished workout never moves or changes", finished)
    proved require kept_finished

    no_early_logs = all_week_changes(before, after, tx.now, change => change.logs_nothing_ahead())
    kept_no_early_logs = tx.keeps_rule("nobody logs a day that hasn't come", no_early_logs)
    proved require kept_no_early_logs

    past_weeks = all_week_changes(before, after, tx.now, change => {
      change.keeps_workouts() or change.days_gone < 7
    })

    kept_past_weeks = tx.keeps_rule("a week that's over keeps its workouts", past_weeks)
    proved require kept_past_weeks
  }
}

// This opens every runner's weeks, so the claim in main.stet lets only the rules call it.
fn all_week_changes(
  before: State,
  after: State,
  now: Moment,
  rule: fn(WeekChange) -> Bool,
) -> Bool {
  after.weeks.all_changes(before.weeks, (key, old_row, new_row) => {
    (runner_id, monday) = key
    rule(WeekChange {
      runner_id,
      before: opened(old_row) else Week.blank(opened(before.usual_days.get(runner_id))),
      after: opened(new_row) else Week {},
      days_gone: time.days_between(monday, before.today_for(runner_id, now)),
    })
  })
}

fn opened<T: Copy + Owned>(row: Private<T>?) -> T? {
  stored = try row
  stored.read(private_rows.read_as(stored.owner))
}
