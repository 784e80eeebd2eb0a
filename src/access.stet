// Who may see and do what. Queries and mutations get their weeks through a Diary from this file,
// and don't test the user themselves.
import calls
import time { Date }
import server/backend { Tx, User }
import server/private_rows { Private, Reader }
import ../share/calendar { Monday }
import ./planner
import ./roles { Role }
import ./routine { Routine }
import ./saved_days { SavedDays }
import ./schedule { Schedule }
import ./state { State }
import ./week { Week }

// The right to read one runner's weeks.
pub check Diary { reader: Reader }

pub fn diary(user: User, runner_id: Str) -> Diary {
  claim succeeds == (user.id == runner_id or user.role > Role.runner.rank())
  claim if succeeds { result.reader.owner == runner_id }

  // The refusal is the same whether or not there's such a runner.
  if user.id != runner_id { check_is_coach(user) }
  Diary { reader: private_rows.read_as(runner_id) }
}

pub fn check_is_coach(user: User) {
  if not roles.is_coach(user.role) {
    fail calls.forbidden("That's only for coaches. You can only see your own weeks.")
  }
}

pub fn own_diary(user: User) -> Diary { diary(user, user.id) }

pub fn squad_diaries(db: State, user: User) -> List<Diary> {
  check_is_coach(user)
  db.squad.all().keys().map(runner_id => diary(user, runner_id))
}

pub fn Diary.runner_id(self) -> Str { @reader.owner }

fn Diary.open<T: Copy + Owned>(self, stored: Private<T>) -> T {
  stored.read(@reader) else panic("a row's owner is the runner in its key")
}

pub fn Diary.usual_days(self, db: State) -> SavedDays? {
  @open(try db.usual_days.get(@runner_id()))
}

pub fn Diary.routine(self, db: State) -> Routine {
  former = db.former_days.get(@runner_id()).map(stored => @open(stored))
  Routine { usual: @usual_days(db), former: former else [] }
}

fn Diary.saved_week(self, db: State, monday: Monday) -> Week {
  claim identical(result, db.week_of(@runner_id(), monday))

  stored = db.weeks.get((@runner_id(), monday)) else return Week.blank(@routine(db), monday)
  @open(stored)
}

pub fn Diary.schedule(self, db: State, monday: Monday, now: Moment) -> Schedule {
  claim db.has_week_at(now, @runner_id(), monday, result.week)
  claim result.setting.days_gone == time.days_between(monday, db.today_for(@runner_id(), now))
  claim result.slots == planner.plan(db.week_of(@runner_id(), monday), result.setting)

  schedule.make(monday, db.today_for(@runner_id(), now), other => @saved_week(db, other))
}

// What has been missed so far is saved along with the change, which then can't alter it.
fn Diary.week_to_change(self, db: State, monday: Monday, now: Moment) -> Week {
  @schedule(db, monday, now).week
}

pub fn check_is_runner(tx: Tx) {
  if roles.is_coach(tx.role) {
    fail calls.forbidden("Only runners tick days and log workouts.")
  }
}

// A mutation's `user` is always its transaction's, but a proof doesn't know that.
pub spec fn is_runner(user: User, tx: Tx) -> Bool {
  user.id == tx.user_id and tx.role == Role.runner.rank()
}

pub spec fn is_coach(user: User, tx: Tx) -> Bool {
  user.id == tx.user_id and user.role == tx.role and tx.role > Role.runner.rank()
}

// Returns the caller's own week, for them to tick or log.
pub fn own_week(db: State, user: User, tx: Tx, monday: Monday) -> Week {
  claim if succeeds { db.has_week_at(tx.now, tx.user_id, monday, result) }

  check_is_runner(tx)
  diary(user, tx.user_id).week_to_change(db, monday, tx.now)
}

// Returns a runner's week, if the caller may change its workouts.
pub fn week_to_plan(db: State, user: User, tx: Tx, runner_id: Str, monday: Monday) -> Week {
  claim if succeeds { db.has_week_at(tx.now, runner_id, monday, result) }

  if not roles.is_coach(tx.role) {
    fail calls.forbidden("Only a coach can change the workouts or their order.")
  }

  if runner_id == tx.user_id { fail calls.forbidden("You can't set your own workouts.") }
  if not db.squad.has(runner_id) {
    fail calls.not_found("That person isn't one of your runners.")
  }

  today = db.today_for(runner_id, tx.now)
  if calendar.is_over(monday, today) {
    fail calls.invalid("That week is over, so its workouts can't be changed.")
  }

  check_is_in_reach(monday, today)
  diary(user, runner_id).week_to_change(db, monday, tx.now)
}

pub fn check_is_in_reach(monday: Monday, today: Date) {
  if calendar.is_too_far_ahead(monday, today) {
    fail calls.invalid("You can plan up to {calendar.max_weeks_ahead} weeks ahead.")
  }
}
