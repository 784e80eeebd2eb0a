// What the server saves, and the rules that it follows. Rows are held in memory, and each change is
// synced to a log on disk before the reply is sent.
import time { Date }
import tzdata
import server/members
import server/private_rows { Private }
import server/saved_state { Tx }
import server/store
import ../share/calendar { Monday }
import ./roles { Role }
import ./routine { FormerDays, Routine }
import ./saved_days { SavedDays }
import ./week { Week }
import ./week_rules { WeekChange }

// A form shows the message that follows each `where`.
pub type UserName = Text
  where not it.is_blank() and it.char_count() <= 100, "Enter a name of up to 100 characters."

// When someone last changed their time zone, and the date that they had reached by then.
pub data ZoneChange { at: Moment, date: Date }

pub type State {
  // By user id. Two people may have the same one.
  pub names: store.Table<Text, UserName> = store.Table(),
  pub time_zones: store.Table<Text, Text> = store.Table(),          // by user id
  pub zone_changes: store.Table<Text, ZoneChange> = store.Table(),  // by user id

  // The ids of the runners who aren't disabled. Their accounts say that too, but a query that reads
  // those can't follow changes without polling.
  pub squad: store.Table<Text, ()> = store.Table(),

  // By runner id and Monday. Each row's owner is its runner.
  pub readonly weeks: store.Table<(Text, Date), Private<Week>> = store.Table(),

  // The two parts of each runner's Routine, by their id.
  pub readonly usual_days: store.Table<Text, Private<SavedDays>> = store.Table(),
  pub readonly former_days: store.Table<Text, Private<List<FormerDays>>> = store.Table(),
}

pub State is store.Tables

// The date where this person is. It's UTC's until their first visit. After a move west, it waits
// for the new zone to catch up, so that a day that has ended never comes back.
pub fn State.today_for(self, user_id: Str, now: Moment) -> Date {
  name = @time_zones.get(user_id) else return time.date(now)
  local_date = tzdata.load(name)?.to_local(now).date else time.date(now)
  change = @zone_changes.get(user_id) else return local_date

  // A change from the future was made by a fast clock, which has since been put right.
  if change.at <= now and local_date < change.date { change.date } else { local_date }
}

// This is the only way to change a week. Each caller has to prove that it keeps the rules, so the
// tests in `rules` are a second line of defense.
pub fn State.save_week(edit self, tx: Tx, runner_id: Str, monday: Monday, changed: Week) {
  spec change = (old self).change_to(tx, runner_id, monday, changed)
  proved require change.leaves_workouts_to_coach()
  proved require change.leaves_days_to_runner()
  proved require change.keeps_finished_days()
  proved require change.keeps_first_log_times()
  proved require change.stamps_new_logs()
  proved require change.keeps_finished_workouts()
  proved require change.keeps_ids_distinct()
  proved require change.leaves_no_stray_log()
  proved require change.logs_nothing_ahead()
  proved require change.keeps_past_workouts()
  proved require change.keeps_past_ticks()
  proved require change.records_misses()
  proved require change.keeps_next_weeks_misses()
  claim identical(@saved_week(runner_id, monday), changed)

  @weeks.put((runner_id, monday), Private(runner_id, changed))
}

// This is the only way to change someone's usual days, and they're always the caller's.
pub fn State.save_routine(edit self, tx: Tx, changed: Routine) {
  // A week that has begun keeps its ticks, even if it has never been saved.
  proved require every monday: Monday {
    monday > @today_for(tx.user_id, tx.now)
      or changed.days_in(monday) == @saved_routine(tx.user_id).days_in(monday)
  }

  claim @saved_routine(tx.user_id) == changed

  usual = changed.usual else panic("usual days are changed, but never removed")
  @usual_days.put(tx.user_id, Private(tx.user_id, usual))
  @former_days.put(tx.user_id, Private(tx.user_id, changed.former))
}

pub const database = saved_state.Database<State>.new()

// Users sign in with an email address that they've shown is theirs. Their session is in a cookie.
pub const store_options: saved_state.Options = saved_state.Options {
  members: members.Options {
    token_transport: :cookie,
    names: :confirmed_emails,
    // So that a head coach who leaves can be removed by another.
    top_role: Role.head_coach.rank(),
  },
}

pub State is saved_state.Stored {
  keeps_members = true
  keeps_jobs = true
  staff_role = Role.coach.rank()  // The lowest rank for an export that takes `Staff`.

  // This runs after every change, whichever mutation, job or sign-up made it. If a rule is broken,
  // nothing is saved.
  fn rules(before: State, after: State, edit tx: Tx) {
    // A new table won't compile until it's listed here. Give it a rule, or write `name: _`.
    State { names, time_zones, zone_changes, squad, weeks, usual_days, former_days } = after

    only_own_name = names.all_changes(before.names, (member_id, _, _) => member_id == tx.user_id)
    tx.guard_rule(
      "only a coach can set someone else's name",
      only_own_name or roles.is_coach(tx.role),
    )

    only_joins = squad.all_changes(before.squad, (member_id, _, _) => member_id == tx.user_id)
    tx.guard_rule(
      "only a coach moves others in or out of the squad",
      only_joins or roles.is_coach(tx.role),
    )

    only_own_zone = time_zones.all_changes(before.time_zones, (id, _, _) => id == tx.user_id)
      and zone_changes.all_changes(before.zone_changes, (id, _, _) => id == tx.user_id)
    kept_only_own_zone = tx.keeps_rule("nobody sets someone else's time zone", only_own_zone)
    proved require kept_only_own_zone

    // Every rule about what has passed leans on this one.
    dates_go_on = keeps_dates(before, after, tx.now)
    kept_dates_go_on = tx.keeps_rule("nobody's date goes back", dates_go_on)
    proved require kept_dates_go_on

    only_own_days = usual_days.all_changes(before.usual_days, (id, _, row) => is_own(tx, id, row))
      and former_days.all_changes(before.former_days, (id, _, row) => is_own(tx, id, row))
    kept_only_own_days = tx.keeps_rule("nobody sets someone else's usual days", only_own_days)
    proved require kept_only_own_days

    var changes = List<WeekChange>()
    owners_match = weeks.all_changes(before.weeks, (key, _, row) => {
      (runner_id, date) = key
      monday = Monday.of(date) else panic("a week is saved under its Monday")
      changes.push(WeekChange {
        ..before.change_to(tx, runner_id, monday, opened(row) else Week {}),
        // The same transaction may have recorded it.
        is_day_after_recorded: after.is_day_after_recorded(runner_id, monday),
      })

      (row?.owner else runner_id) == runner_id
    })

    tx.guard_rule("a week is private to its runner", owners_match)
    tx.guard_rule("only a coach sets workouts", changes.all(it => it.leaves_workouts_to_coach()))
    tx.guard_rule("only the runner ticks and logs", changes.all(it => it.leaves_days_to_runner()))
    tx.guard_rule("a finished workout never moves", changes.all(it => it.keeps_finished_days()))
    tx.guard_rule("a first log's time is kept", changes.all(it => it.keeps_first_log_times()))
    tx.guard_rule("a log has the time that it was made", changes.all(it => it.stamps_new_logs()))
    tx.guard_rule("a finished workout is kept", changes.all(it => it.keeps_finished_workouts()))
    tx.guard_rule("nobody logs a day that hasn't come", changes.all(it => it.logs_nothing_ahead()))
    tx.guard_rule("a past week keeps its workouts", changes.all(it => it.keeps_past_workouts()))
    tx.guard_rule("a past day keeps its tick", changes.all(it => it.keeps_past_ticks()))
    tx.guard_rule("a miss is recorded as it happened", changes.all(it => it.records_misses()))
    tx.guard_rule("the next week keeps its misses", changes.all(it => it.keeps_next_weeks_misses()))
  }

  // This runs after every change too, and on all the rows when a new release starts.
  fn invariants(before: State, after: State, edit checks: saved_state.Checks) {
    ids_differ = after.changed_weeks_pass(before, it => week_rules.have_distinct_ids(it.workouts))
    checks.guard_rule("no two of a week's workouts share an id", ids_differ)

    logs_belong = after.changed_weeks_pass(before, week_rules.has_no_stray_log)
    checks.guard_rule("a log belongs to one of its week's workouts", logs_belong)
  }
}

fn keeps_dates(before: State, after: State, now: Moment) -> Bool {
  after.time_zones.all_changes(before.time_zones, (id, _, _) => keeps_date(before, after, id, now))
    and after.zone_changes.all_changes(
      before.zone_changes,
      (id, _, _) => keeps_date(before, after, id, now),
    )
}

// Someone's first time zone may give them any date, since UTC was only a guess.
fn keeps_date(before: State, after: State, id: Str, now: Moment) -> Bool {
  not before.time_zones.has(id) or after.today_for(id, now) >= before.today_for(id, now)
}

fn is_own<T>(tx: Tx, id: Str, row: Private<T>?) -> Bool {
  id == tx.user_id and (row?.owner else id) == id
}

// ## For the rules and their proofs
// These open anyone's rows, so the claim in main.stet keeps all other code from running them.

fn State.change_to(self, tx: Tx, runner_id: Str, monday: Monday, changed: Week) -> WeekChange {
  WeekChange {
    runner_id,
    before: @saved_week(runner_id, monday),
    after: changed,
    caller_id: tx.user_id,
    caller_role: tx.role,
    now: tx.now,
    days_gone: time.days_between(monday, @today_for(runner_id, tx.now)),
    ran_hard_day_before: @ran_hard_day_before(runner_id, monday),
    is_day_after_recorded: @is_day_after_recorded(runner_id, monday),
  }
}

fn State.is_day_after_recorded(self, runner_id: Str, monday: Monday) -> Bool {
  next = calendar.weeks_after(monday, 1) else return true
  not @saved_week(runner_id, next).missed.is_empty()
}

fn State.ran_hard_day_before(self, runner_id: Str, monday: Monday) -> Bool {
  calendar.weeks_after(monday, -1) is some(previous)
    and @saved_week(runner_id, previous).ran_hard_on(6)
}

fn State.changed_weeks_pass(self, before: State, passes: fn(Week) -> Bool) -> Bool {
  @weeks.all_changes(before.weeks, (_, _, row) => passes(opened(row) else Week {}))
}

fn State.saved_week(self, runner_id: Str, monday: Monday) -> Week {
  opened(@weeks.get((runner_id, monday))) else Week.blank(@saved_routine(runner_id), monday)
}

fn State.saved_routine(self, runner_id: Str) -> Routine {
  Routine {
    usual: opened(@usual_days.get(runner_id)),
    former: opened(@former_days.get(runner_id)) else [],
  }
}

pub spec fn State.week_of(self, runner_id: Str, monday: Monday) -> Week {
  @saved_week(runner_id, monday)
}

pub spec fn State.usual_days_of(self, runner_id: Str) -> SavedDays? {
  @saved_routine(runner_id).usual
}

// Whether this is the runner's week as it's saved, with what they've missed brought up to date.
pub spec fn State.has_week_at(
  self,
  now: Moment,
  runner_id: Str,
  monday: Monday,
  given: Week,
) -> Bool {
  identical(given, Week { ..@saved_week(runner_id, monday), missed: given.missed })
    and week_rules.are_misses_of(
      @saved_week(runner_id, monday),
      time.days_between(monday, @today_for(runner_id, now)),
      @ran_hard_day_before(runner_id, monday),
      given.missed,
    )
}

// Whether the Monday after this week is either still to end, or has had its miss saved.
pub spec fn State.is_settled_after(self, now: Moment, runner_id: Str, monday: Monday) -> Bool {
  time.days_between(monday, @today_for(runner_id, now)) < 8
    or @is_day_after_recorded(runner_id, monday)
}

fn opened<T: Copy + Owned>(row: Private<T>?) -> T? {
  stored = try row
  stored.read(private_rows.read_as(stored.owner))
}
