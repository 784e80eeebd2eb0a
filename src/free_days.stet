// A runner says when they can run, and for how long.
//
// free_day_claims.stet says what the claims mean.
import calls { Seen }
import time { Date }
import server/backend { Tx, User }
import ../share/availability { Availability, FreeDays, no_days, usual_days_from }
import ../share/calendar { Monday }
import ../share/training { Minutes }
import ./access
import ./free_day_claims { Call, misses_stay }
import ./saved_days { SavedDays }
import ./state { State }
import ./weeks

// ## One day

export mutation set(user: User, edit db: State, edit tx: Tx, date: Date, is_free: Bool) {
  spec call = Call { user, tx: old tx, was: old db }
  claim if call.is_by_runner() { succeeds == call.can_change_day(date) }
  claim if call.is_by_runner() and succeeds { call.sets_tick(db, date, is_free) }
  claim if calendar.monday_of(date) is some(monday) { call.changes_only_days(db, monday) }

  change_day(user, edit db, tx, date, day => day.with_tick(is_free))
}

// Says how long the runner has on a ticked day, or with none, that there's no limit.
export mutation set_time(user: User, edit db: State, edit tx: Tx, date: Date, minutes: Minutes?) {
  spec call = Call { user, tx: old tx, was: old db }
  claim if call.is_by_runner() {
    succeeds == (call.can_change_day(date) and call.was_ticked(date))
  }

  claim if call.is_by_runner() and succeeds { call.sets_day(db, date, :free(minutes)) }
  claim if calendar.monday_of(date) is some(monday) { call.changes_only_days(db, monday) }

  change_day(user, edit db, tx, date, day => {
    if not day.is_free() {
      fail calls.invalid("That day isn't ticked, so it can't have a time.")
    }

    :free(minutes)
  })
}

fn change_day<E>(
  user: User,
  edit db: State,
  tx: Tx,
  date: Date,
  changed: fn(Availability) -> Availability fails E,
) {
  (monday, day) = (weeks.monday_of(date), calendar.day_of(date))
  var week = access.own_week(db, user, tx, monday)
  today = db.today_for(tx.user_id, tx.now)
  if date < today { fail calls.invalid("That day has already passed.") }
  access.check_is_in_reach(monday, today)

  week.free_days.on[day] = changed(week.free_days.on[day])
  week.has_own_days = true
  db.save_week(tx, tx.user_id, monday, week)
  proof misses_stay(user, old db, db, monday, tx.now)
}

// ## What's left of a week

export mutation take_week_off(user: User, edit db: State, edit tx: Tx, monday: Monday) {
  spec call = Call { user, tx: old tx, was: old db }
  claim if call.is_by_coach() { fails }
  claim if call.is_by_runner() { succeeds == call.can_change_week(monday) }
  claim if call.is_by_runner() and succeeds { call.takes_off(db, monday) }
  claim call.changes_only_days(db, monday)

  replace_days(user, edit db, tx, monday, no_days, has_own_days: true)
}

// These are the usual days as they're saved now, and not those that the week began with.
export mutation use_usual(user: User, edit db: State, edit tx: Tx, monday: Monday) {
  spec call = Call { user, tx: old tx, was: old db }
  claim if call.is_by_coach() { fails }
  claim if call.is_by_runner() {
    succeeds == (call.can_change_week(monday) and call.had_usual())
  }

  claim if call.is_by_runner() and succeeds { call.puts_back(db, monday) }
  claim call.changes_only_days(db, monday)

  access.check_is_runner(tx)
  usual = usual_days_from(access.diary(user, tx.user_id).usual_days(db)?.on)
    else fail calls.invalid("You have no usual days yet.")
  replace_days(user, edit db, tx, monday, usual, has_own_days: false)
}

// A day that has passed keeps its tick and its time.
fn replace_days(
  user: User,
  edit db: State,
  tx: Tx,
  monday: Monday,
  days: FreeDays,
  has_own_days: Bool,
) {
  var week = access.own_week(db, user, tx, monday)
  today = db.today_for(tx.user_id, tx.now)
  if calendar.is_over(monday, today) {
    fail calls.invalid("That week is over, so its days can't be changed.")
  }

  access.check_is_in_reach(monday, today)

  for day in max(0, time.days_between(monday, today))..7 { week.free_days.on[day] = days[day] }
  week.has_own_days = has_own_days
  db.save_week(tx, tx.user_id, monday, week)
  proof misses_stay(user, old db, db, monday, tx.now)
}

// ## Usual days

// Sets the days and times of each week that hasn't begun, unless that one has its own.
// `replaced` is the usual days that the page knew of, and so could ask about.
export mutation set_usual(
  user: User,
  edit db: State,
  edit tx: Tx,
  days: FreeDays,
  replaced: Seen<FreeDays?>,
) {
  claim if succeeds { (old db).usual_days_of(old tx.user_id)?.on == replaced.value }

  access.check_is_runner(tx)
  replaced.check_unchanged(
    access.diary(user, tx.user_id).usual_days(db)?.on,
    message: "Your usual days have just changed, so these weren't saved. Try again.",
  )

  (usual, today) = (SavedDays { on: days }, db.today_for(tx.user_id, tx.now))
  for key in db.weeks.all().under(tx.user_id).after((tx.user_id, today)).keys() {
    fill_coming_week(user, edit db, tx, weeks.monday_of(key.1), usual)
  }

  db.save_routine(tx, access.diary(user, tx.user_id).routine(db).changed_to(usual, today))
}

fn fill_coming_week(user: User, edit db: State, tx: Tx, monday: Monday, days: SavedDays) {
  var week = access.own_week(db, user, tx, monday)
  if monday <= db.today_for(tx.user_id, tx.now) or week.has_own_days { return }
  week.free_days = days
  db.save_week(tx, tx.user_id, monday, week)
}
