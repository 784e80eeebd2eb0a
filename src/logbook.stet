// A runner logs what they've finished. A log is a record of what happened, so it may break the
// plan's advice: it can be on a busy day, on the same day as another, or next to a hard one.
import calls { Edit, Seen }
import time { Date }
import server/backend { Tx, User }
import ../share/calendar { Monday, sunday }
import ../share/training { Report, Workout }
import ./access
import ./state { State }
import ./week { Finish, undo_window }
import ./weeks

export mutation finish(
  user: User,
  edit db: State,
  edit tx: Tx,
  seen: Seen<Workout>,
  date: Date,
  report: Report,
) {
  // The log is for the workout, the day and the report that the runner gave.
  claim if succeeds {
    calendar.monday_of(date) is some(its_monday)
      and db.week_of(tx.user_id, its_monday).finished.get(seen.value.id) is some(log)
      and log.day == time.days_between(its_monday, date)
      and log.report == report
  }

  // A runner can log any unfinished workout of theirs, on any day of its week that has come.
  claim if fails
      and access.is_runner(user, old tx)
      and calendar.monday_of(date) is some(its_monday) {
    was = (old db).week_of(user.id, its_monday)
    was.workouts.first_where(it => it.id == seen.value.id) != seen.value
      or was.finished.has(seen.value.id)
      or date > (old db).today_for(user.id, old tx.now)
  }

  (monday, day, id) = (weeks.monday_of(date), calendar.day_of(date), seen.value.id)
  if day == sunday { record_misses_after(user, edit db, tx, monday) }
  var week = access.own_week(db, user, tx, monday)
  workout = week.workouts.first_where(it => it.id == id)
    else fail calls.not_found("That workout isn't in that week. Your coach may have removed it.")
  if week.finished.has(id) { fail calls.invalid("You've already logged that workout.") }
  seen.check_unchanged(
    workout,
    "Your coach has just changed that workout. Check it, and try again.",
  )

  if day > time.days_between(monday, db.today_for(tx.user_id, tx.now)) {
    fail calls.invalid("That day hasn't come yet.", field: "date")
  }

  week.finished[id] = Finish { day, report, logged_at: tx.now }
  db.save_week(tx, tx.user_id, monday, week)
}

// Changes what the runner said about a workout. Its day stays as it is.
export mutation revise(
  user: User,
  edit db: State,
  edit tx: Tx,
  monday: Monday,
  id: Text,
  change: Edit<Report>,
) -> Report {
  var week = access.own_week(db, user, tx, monday)
  saved = copy (week.finished.get(id) else fail calls.not_found("That log has been undone."))
  report = change.over(saved.report)
  week.finished[id] = Finish { ..saved, report }
  db.save_week(tx, tx.user_id, monday, week)
  report
}

// Its time tells a log from a later one of the same workout.
pub data WorkoutLog { workout_id: Text, date: Date, report: Report, logged_at: Moment }

export mutation undo(user: User, edit db: State, edit tx: Tx, seen: Seen<WorkoutLog>) {
  // It takes back that workout's log, and no other.
  claim if succeeds and calendar.monday_of(seen.value.date) is some(its_monday) {
    (was, saved) = ((old db).week_of(tx.user_id, its_monday), db.week_of(tx.user_id, its_monday))
    every other: Text {
      saved.finished.has(other) == (other != seen.value.workout_id and was.finished.has(other))
    }
  }

  // The runner loses nothing that they hadn't seen, however late this arrives.
  claim if succeeds {
    calendar.monday_of(seen.value.date) is some(its_monday)
      and (old db).week_of(tx.user_id, its_monday).finished.get(seen.value.workout_id) is some(lost)
      and lost.day == time.days_between(its_monday, seen.value.date)
      and lost.report == seen.value.report
      and lost.logged_at == seen.value.logged_at
  }

  // Within its workout's ten minutes, a runner can undo any log that's as they saw it.
  claim if fails
      and access.is_runner(user, old tx)
      and calendar.monday_of(seen.value.date) is some(its_monday) {
    was = (old db).week_of(user.id, its_monday)
    as_seen = Finish {
      day: calendar.day_of(seen.value.date),
      report: seen.value.report,
      logged_at: seen.value.logged_at,
    }

    was.finished.get(seen.value.workout_id) != as_seen
      or (was.first_logged_at(seen.value.workout_id) is some(first) and old tx.now > first + 10m)
  }

  (id, date) = (seen.value.workout_id, seen.value.date)
  (monday, day) = (weeks.monday_of(date), calendar.day_of(date))
  if day == sunday { record_misses_after(user, edit db, tx, monday) }
  var week = access.own_week(db, user, tx, monday)
  saved = week.finished.get(id) else fail calls.not_found("That log has been undone.")
  if saved.day != day { fail calls.not_found("That log has been undone.") }
  seen.check_unchanged(
    WorkoutLog { workout_id: id, date, report: saved.report, logged_at: saved.logged_at },
    "That log has changed since you saw it, so it wasn't undone.",
  )
  first_logged_at = week.first_logged_at(id) else panic("it has a log")
  if tx.now > first_logged_at + undo_window {
    fail calls.invalid(
      "It's over ten minutes since that workout was first logged, so this log is final."
    )
  }

  week.undone[id] = first_logged_at
  _ = week.finished.swap_remove(id)
  db.save_week(tx, tx.user_id, monday, week)
}

// A Sunday's log bears on the next week's plan, so that week first saves what it has missed.
fn record_misses_after(user: User, edit db: State, tx: Tx, monday: Monday) {
  claim if access.is_runner(user, tx) { never fails }
  claim identical(db.week_of(tx.user_id, monday), (old db).week_of(tx.user_id, monday))
  claim identical(db.time_zones, old db.time_zones)
  claim if succeeds { db.is_settled_after(tx.now, tx.user_id, monday) }

  next = calendar.weeks_after(monday, 1) else return
  week = access.own_week(db, user, tx, next)
  prove time.days_between(monday, next) == 7
  spec today = db.today_for(tx.user_id, tx.now)
  prove time.days_between(monday, today) < 8 or week.missed.size > 0
  db.save_week(tx, tx.user_id, next, week)
  prove db.today_for(tx.user_id, tx.now) == today
}
