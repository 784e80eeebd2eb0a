// The spec's promises, proved of what the queries send. Nothing calls this code. They're worded in
// dates, as a runner sees them, and not in the planner's terms.
import time { Date }
import server/backend { Now, User }
import ../share/calendar { Monday }
import ../share/shown_week { Entry, ShownWeek }
import ./access { Diary }
import ./planner
import ./roles { Role }
import ./schedule { Schedule, edges_of_a_plan }
import ./squad
import ./state { State }
import ./week { Week }
import ./weeks { are_entries_of, is_on }

// Whatever week a runner asks for, and whatever has been saved.
pub proof fn a_runners_week_is_sound(runner: User, db: State, now: Now, date: Date?) {
  claim if weeks.mine(runner, db, now, date) returns shown {
    shown.today == db.today_for(runner.id, now)
      and 0 <= time.days_between(shown.monday, date else shown.today) <= 6
      and is_sound(shown.entries, db.week_of(runner.id, shown.monday), shown.monday, shown.today)
  }

  if weeks.mine(runner, db, now, date) returns shown {
    entries_are_sound(
      access.own_diary(runner).schedule(db, shown.monday, now),
      db.week_of(runner.id, shown.monday),
      shown.monday,
      shown.today,
      shown.entries,
    )
  }
}

// Dropping every workout would be sound too. So this says that they get just the planner's days.
pub proof fn a_runner_is_sent_the_plan(runner: User, db: State, now: Now, date: Date?) {
  claim if weeks.mine(runner, db, now, date) returns shown {
    planned = access.own_diary(runner).schedule(db, shown.monday, now)
    planned.slots == planner.plan(db.week_of(runner.id, shown.monday), planned.setting)
      and planned.setting.days_gone == time.days_between(shown.monday, shown.today)
      and are_entries_of(planned, shown.monday, shown.entries)
      and weeks.are_days_of(planned, shown.entries, shown.monday, shown.days)
  }
}

// Each week is planned by itself, so this shows that two in a row agree about where they meet.
pub proof fn neighbors_agree(diary: Diary, db: State, monday: Monday, next: Monday, now: Moment) {
  require time.days_between(monday, next) == 7
  claim if diary.schedule(db, monday, now) returns first
      and diary.schedule(db, next, now) returns second {
    first.agrees_with(second) and first.keeps_clear_of(second)
  } by {
    prove calendar.weeks_after(monday, 1) == next and calendar.weeks_after(next, -1) == monday
    edges_of_a_plan(db.week_of(diary.runner_id(), monday), diary.schedule(db, monday, now).setting)
    edges_of_a_plan(db.week_of(diary.runner_id(), next), diary.schedule(db, next, now).setting)
  }
}

pub proof fn sunday_and_monday_are_kept_apart(
  runner: User,
  db: State,
  now: Now,
  date: Date?,
  later_date: Date?,
) {
  claim if weeks.mine(runner, db, now, date) returns first
      and weeks.mine(runner, db, now, later_date) returns second
      and time.days_between(first.monday, second.monday) == 7 {
    keeps_hard_days_apart(first.entries, second.entries)
      and keeps_hard_days_apart(second.entries, first.entries)
  }

  if weeks.mine(runner, db, now, date) returns first
      and weeks.mine(runner, db, now, later_date) returns second
      and time.days_between(first.monday, second.monday) == 7 {
    diary = access.own_diary(runner)
    neighbors_agree(diary, db, first.monday, second.monday, now)
    entries_keep_clear(
      diary.schedule(db, first.monday, now),
      first,
      diary.schedule(db, second.monday, now),
      second,
    )
  }
}

// Any coach who asks for a runner's week is sent just what that runner is.
pub proof fn a_coach_sees_the_same_week(
  runner: User,
  coach: User,
  db: State,
  now: Now,
  date: Date?,
) {
  require coach.role > Role.runner.rank()
  claim if weeks.mine(runner, db, now, date) returns shown {
    weeks.of_runner(coach, db, now, runner.id, date) == shown
  }
}

// The coach's table has each runner in the squad, with just the week that the runner is sent.
pub proof fn the_squad_has_the_same_weeks(
  runner: User,
  coach: User,
  db: State,
  now: Now,
  date: Date?,
) {
  claim if squad.week(coach, db, now, date) returns table {
    table.runners.any(shown => shown.runner_id == runner.id) == db.squad.has(runner.id)
      and every shown in table.runners {
        if shown.runner_id == runner.id { shown == weeks.mine(runner, db, now, table.monday) }
      }
  }

  // The table has a row for each id in the squad, in order.
  if squad.week(coach, db, now, date) returns table {
    ids = db.squad.all().keys()
    prove ids.has(runner.id) == db.squad.has(runner.id)
    prove table.runners.size == ids.size
    prove every i, id in ids { table.runners[i].runner_id == id }
  }
}

// ## What the claims mean

spec fn is_sound(entries: [Entry], saved: Week, monday: Monday, today: Date) -> Bool {
  lists_each_workout(entries, saved)
    and leaves_logs_in_place(entries, saved, monday)
    and suggests_only_free_days(entries, saved, monday, today)
    and suggests_only_what_fits(entries, saved, monday)
    and suggests_one_a_day(entries)
    and keeps_hard_days_apart(entries, entries)
}

spec fn lists_each_workout(entries: [Entry], saved: Week) -> Bool {
  entries.size == saved.workouts.size
    and every i, entry in entries { entry.workout == saved.workouts[i] and entry.rank == i + 1 }
}

spec fn leaves_logs_in_place(entries: [Entry], saved: Week, monday: Monday) -> Bool {
  every entry in entries {
    match saved.finished.get(entry.workout.id) {
      some(finish) =>
        entry.status is :done(log) and time.days_between(monday, log.date) == finish.day
      none => entry.status is not :done(_)
    }
  }
}

spec fn suggests_only_free_days(
  entries: [Entry],
  saved: Week,
  monday: Monday,
  today: Date,
) -> Bool {
  every entry in entries {
    if entry.status is :planned(date) {
      day = time.days_between(monday, date)
      0 <= day <= 6 and saved.free_days.on[day] != :busy and time.days_between(today, date) >= 0
    }
  }
}

// Nobody is asked to run on a day that the coach ruled out, or for longer than they said they have.
spec fn suggests_only_what_fits(entries: [Entry], saved: Week, monday: Monday) -> Bool {
  every entry in entries {
    if entry.status is :planned(date) {
      day = time.days_between(monday, date)
      0 <= day <= 6 and entry.workout.details.days.has(day) and match saved.free_days.on[day] {
        :free(some(minutes)) => entry.workout.details.minutes <= minutes
        :free(none) => true
        :busy => false
      }
    }
  }
}

spec fn suggests_one_a_day(entries: [Entry]) -> Bool {
  every i, entry in entries {
    every j, other in entries {
      i == j or not (entry.status is :planned(date) and is_on(other, date))
    }
  }
}

// No hard workout is suggested for the day before or after one of the hard `others`.
spec fn keeps_hard_days_apart(entries: [Entry], others: [Entry]) -> Bool {
  every entry in entries {
    every other in others { not is_suggested_too_near(entry, other) }
  }
}

spec fn is_suggested_too_near(entry: Entry, other: Entry) -> Bool {
  :planned(date) = entry.status else return false
  gap = match other.status {
    :done(log) => time.days_between(date, log.date)
    :planned(other_date) => time.days_between(date, other_date)
    :dropped(_) | :waiting => return false
  }

  entry.workout.details.effort == :hard
    and other.workout.details.effort == :hard
    and (gap == 1 or gap == -1)
}

// ## Lemmas

proof fn entries_are_sound(
  planned: Schedule,
  saved: Week,
  monday: Monday,
  today: Date,
  entries: [Entry],
) {
  require planner.plan(saved, planned.setting) returns _
  require planned.slots == planner.plan(saved, planned.setting)
  require planned.setting.days_gone == time.days_between(monday, today)
  require are_entries_of(planned, monday, entries)
  claim lists_each_workout(entries, saved)
  claim leaves_logs_in_place(entries, saved, monday)
  claim suggests_only_free_days(entries, saved, monday, today)
  claim suggests_only_what_fits(entries, saved, monday)
  claim suggests_one_a_day(entries)
  claim keeps_hard_days_apart(entries, entries)
}

proof fn entries_keep_clear(
  planned: Schedule,
  shown: ShownWeek,
  next: Schedule,
  next_shown: ShownWeek,
) {
  require time.days_between(shown.monday, next_shown.monday) == 7 and planned.keeps_clear_of(next)
  require are_entries_of(planned, shown.monday, shown.entries)
  require are_entries_of(next, next_shown.monday, next_shown.entries)
  claim keeps_hard_days_apart(shown.entries, next_shown.entries)
  claim keeps_hard_days_apart(next_shown.entries, shown.entries)
}
