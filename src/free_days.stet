// A runner says when they can run, and for how long.
import calls { Seen }
import time { Date }
import server/backend { Tx, User }
import ../share/availability { Availability, FreeDays, no_days, usual_days_from }
import ../share/calendar { Monday }
import ../share/training { Minutes }
import ./access
import ./roles { Role }
import ./saved_days { SavedDays }
import ./state { State }
import ./week { Week }
import ./weeks { miss_to_show }

export mutation set(user: User, edit db: State, edit tx: Tx, date: Date, is_free: Bool) {
  // A runner can tick any day from today to 26 weeks on, and just that day changes. It keeps its
  // time for as long as it stays ticked.
  spec days_ahead = time.days_between((old db).today_for(user.id, old tx.now), date)
  claim if access.is_runner(user, old tx) and calendar.monday_of(date) is some(its_monday) {
    (was, its_day) = ((old db).week_of(user.id, its_monday).free_days.on, calendar.day_of(date))
    asked: Availability = match (is_free, was[its_day]) {
      (false, _) => :busy
      (true, :busy) => :free(none)
      (true, :free(kept)) => :free(kept)
    }

    if succeeds {
      db.week_of(user.id, its_monday).free_days.on == was.with_item_at(its_day, asked)
    } else {
      days_ahead < 0 or days_ahead > 7 * 26
    }
  }

  claim if succeeds and user.id == tx.user_id and calendar.monday_of(date) is some(its_monday) {
    shows_same_misses(user, old db, db, its_monday, tx.now)
  }

  monday = weeks.monday_of(date)
  var week = access.own_week(db, user, tx, monday)
  check_can_change(date, monday, db.today_for(tx.user_id, tx.now))

  day = calendar.day_of(date)
  week.free_days.on[day] = week.free_days.on[day].with_tick(is_free)
  week.has_own_days = true
  db.save_week(tx, tx.user_id, monday, week)
  proof misses_stay(user, old db, db, monday, tx.now)
}

// Says how long the runner has on a ticked day, or with none, that there's no limit.
export mutation set_time(user: User, edit db: State, edit tx: Tx, date: Date, minutes: Minutes?) {
  // It works on just the ticked days from today to 26 weeks on. Only that day changes, and its week
  // then counts as ticked by hand.
  spec days_ahead = time.days_between((old db).today_for(user.id, old tx.now), date)
  claim if access.is_runner(user, old tx) and calendar.monday_of(date) is some(its_monday) {
    (was, its_day) = ((old db).week_of(user.id, its_monday).free_days.on, calendar.day_of(date))
    saved = db.week_of(user.id, its_monday)
    if succeeds {
      days_ahead >= 0
        and was[its_day] != :busy
        and saved.free_days.on == was.with_item_at(its_day, :free(minutes))
        and saved.has_own_days
    } else {
      days_ahead < 0 or days_ahead > 7 * 26 or was[its_day] == :busy
    }
  }

  claim if succeeds and user.id == tx.user_id and calendar.monday_of(date) is some(its_monday) {
    shows_same_misses(user, old db, db, its_monday, tx.now)
  }

  monday = weeks.monday_of(date)
  var week = access.own_week(db, user, tx, monday)
  check_can_change(date, monday, db.today_for(tx.user_id, tx.now))

  day = calendar.day_of(date)
  if not week.free_days.on[day].is_free() {
    fail calls.invalid("That day isn't ticked, so it can't have a time.")
  }

  week.free_days.on[day] = :free(minutes)
  week.has_own_days = true
  db.save_week(tx, tx.user_id, monday, week)
  proof misses_stay(user, old db, db, monday, tx.now)
}

fn check_can_change(date: Date, monday: Monday, today: Date) {
  if date < today { fail calls.invalid("That day has already passed.") }
  access.check_is_in_reach(monday, today)
}

// Sets the days and times of each week that hasn't begun, unless that one counts as ticked by
// hand. `replaced` is the usual days that the page knew of, and so could ask about.
export mutation set_usual(
  user: User,
  edit db: State,
  edit tx: Tx,
  days: FreeDays,
  replaced: Seen<FreeDays?>,
) {
  claim if succeeds { (old db).usual_days_of(old tx.user_id)?.on == replaced.value }

  access.check_is_runner(tx)
  replaced.check_unchanged(
    access.diary(user, tx.user_id).usual_days(db)?.on,
    message: "Your usual days have just changed, so these weren't saved. Try again.",
  )

  (usual, today) = (SavedDays { on: days }, db.today_for(tx.user_id, tx.now))
  for key in db.weeks.all().under(tx.user_id).after((tx.user_id, today)).keys() {
    fill_coming_week(user, edit db, tx, weeks.monday_of(key.1), usual)
  }

  db.save_routine(tx, access.diary(user, tx.user_id).routine(db).changed_to(usual, today))
}

fn fill_coming_week(user: User, edit db: State, tx: Tx, monday: Monday, days: SavedDays) {
  var week = access.own_week(db, user, tx, monday)
  if monday <= db.today_for(tx.user_id, tx.now) or week.has_own_days { return }
  week.free_days = days
  db.save_week(tx, tx.user_id, monday, week)
}

// ## A whole week at once

export mutation take_week_off(user: User, edit db: State, edit tx: Tx, monday: Monday) {
  // It works for just a runner, on this week and the next 26. No day that's left stays ticked.
  spec days_gone = time.days_between(monday, (old db).today_for(user.id, old tx.now))
  claim if succeeds { old tx.role < Role.coach.rank() }
  claim if access.is_runner(user, old tx) {
    saved = db.week_of(user.id, monday)
    succeeds == (-7 * 26 <= days_gone < 7)
      and if succeeds {
        saved.has_own_days
          and every day in 0..7 { day < days_gone or saved.free_days.on[day] == :busy }
      }
  }

  claim differs_only_in_days(old db, db, tx.user_id, monday)
  claim if succeeds and user.id == tx.user_id {
    shows_same_misses(user, old db, db, monday, tx.now)
  }

  replace_days(user, edit db, tx, monday, no_days, has_own_days: true)
}

// These are the usual days as they're saved now, and not those that the week began with.
export mutation use_usual(user: User, edit db: State, edit tx: Tx, monday: Monday) {
  // It works for just a runner who has usual days, on this week and the next 26. Each day that's
  // left becomes as it usually is.
  spec days_gone = time.days_between(monday, (old db).today_for(user.id, old tx.now))
  claim if succeeds { old tx.role < Role.coach.rank() }
  claim if access.is_runner(user, old tx) {
    saved = db.week_of(user.id, monday)
    if (old db).usual_days_of(user.id) is some(theirs) and theirs.on.any(day => day != :busy) {
      succeeds == (-7 * 26 <= days_gone < 7)
        and if succeeds {
          not saved.has_own_days
            and every day in 0..7 { day < days_gone or saved.free_days.on[day] == theirs.on[day] }
        }
    } else {
      fails
    }
  }

  claim differs_only_in_days(old db, db, tx.user_id, monday)
  claim if succeeds and user.id == tx.user_id {
    shows_same_misses(user, old db, db, monday, tx.now)
  }

  access.check_is_runner(tx)
  usual = usual_days_from(access.diary(user, tx.user_id).usual_days(db)?.on)
    else fail calls.invalid("You have no usual days yet.")
  replace_days(user, edit db, tx, monday, usual, has_own_days: false)
}

// A day that has passed keeps its tick and its time.
fn replace_days(
  user: User,
  edit db: State,
  tx: Tx,
  monday: Monday,
  days: FreeDays,
  has_own_days: Bool,
) {
  spec days_gone = time.days_between(monday, (old db).today_for(user.id, tx.now))
  claim if succeeds { tx.role < Role.coach.rank() }
  claim if access.is_runner(user, tx) { succeeds == (-7 * 26 <= days_gone < 7) }
  claim if succeeds and user.id == tx.user_id {
    saved = db.week_of(user.id, monday)
    saved.has_own_days == has_own_days
      and every day in 0..7 { day < days_gone or saved.free_days.on[day] == days[day] }
  }

  claim differs_only_in_days(old db, db, tx.user_id, monday)
  claim if succeeds and user.id == tx.user_id {
    shows_same_misses(user, old db, db, monday, tx.now)
  }

  var week = access.own_week(db, user, tx, monday)
  today = db.today_for(tx.user_id, tx.now)
  if calendar.is_over(monday, today) {
    fail calls.invalid("That week is over, so its days can't be changed.")
  }

  access.check_is_in_reach(monday, today)

  for day in max(0, time.days_between(monday, today))..7 { week.free_days.on[day] = days[day] }
  week.has_own_days = has_own_days
  db.save_week(tx, tx.user_id, monday, week)
  proof misses_stay(user, old db, db, monday, tx.now)
}

// ## What the claims mean

// The week has the same workouts, order and logs. Everyone's usual days are the same, and so is
// every other week, whoever's it is.
spec fn differs_only_in_days(was: State, db: State, runner_id: Str, monday: Monday) -> Bool {
  (before, after) = (was.week_of(runner_id, monday), db.week_of(runner_id, monday))
  identical(after.workouts, before.workouts)
    and identical(after.finished, before.finished)
    and identical(after.undone, before.undone)
    and identical(db.usual_days, was.usual_days)
    and identical(db.former_days, was.former_days)
    and every id: Text {
      every other: Monday {
        (id == runner_id and other == monday)
          or identical(db.week_of(id, other), was.week_of(id, other))
      }
    }
}

// Each day of the runner's week shows the same miss in both.
spec fn shows_same_misses(user: User, was: State, db: State, monday: Monday, now: Moment) -> Bool {
  if access.own_diary(user) returns diary
      and diary.schedule(was, monday, now) returns before
      and diary.schedule(db, monday, now) returns after {
    every day in 0..7 {
      miss_to_show(after.week, day) == miss_to_show(before.week, day)
    }
  }
}

// Once its misses are saved, a week's days and times make no difference to them.
proof fn misses_stay(user: User, was: State, db: State, monday: Monday, now: Moment) {
  spec saved = db.week_of(user.id, monday)
  claim if db.today_for(user.id, now) == was.today_for(user.id, now)
      and identical(saved.workouts, was.week_of(user.id, monday).workouts)
      and identical(saved.finished, was.week_of(user.id, monday).finished)
      and was.has_week_at(now, user.id, monday, Week {
        ..was.week_of(user.id, monday),
        missed: saved.missed,
      }) {
    shows_same_misses(user, was, db, monday, now)
  }
}
