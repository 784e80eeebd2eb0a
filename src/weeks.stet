// Reading one runner's week.
import calls
import time { Date }
import server/backend { Now, User }
import ../share/calendar { Day, Monday, date_of }
import ../share/shown_week { Entry, Logged, ShownDay, ShownWeek, Status, UndoTime }
import ../share/training { Miss }
import ./access { Diary }
import ./planner { Place }
import ./schedule { Schedule }
import ./state { State }
import ./week { Week, undo_window }

export query mine(user: User, db: State, now: Now, date: Date?) -> ShownWeek {
  show(db, access.own_diary(user), monday_of(date else db.today_for(user.id, now)), now)
}

export query of_runner(user: User, db: State, now: Now, runner_id: Text, date: Date?) -> ShownWeek {
  access.check_is_coach(user)
  diary = access.diary(user, runner_id)
  show(db, diary, monday_of(date else db.today_for(runner_id, now)), now)
}

pub fn monday_of(date: Date) -> Monday {
  calendar.monday_of(date) else fail calls.not_found("There's no such week.")
}

pub fn show(db: State, diary: Diary, monday: Monday, now: Moment) -> ShownWeek {
  spec the_plan = diary.schedule(db, monday, now)
  claim if succeeds {
    result.runner_id == diary.runner_id()
      and result.monday == monday
      and result.today == db.today_for(diary.runner_id(), now)
      and are_entries_of(the_plan, monday, result.entries)
      and are_days_of(the_plan, result.entries, monday, result.days)
  }

  claim if succeeds { have_true_reasons(the_plan, result.entries) }
  claim if succeeds {
    every i, day in result.days { day.missed == miss_to_show(the_plan.week, i) }
  }

  runner_id = diary.runner_id()
  planned = diary.schedule(db, monday, now)
  entries = entries_of(planned, monday, now)
  ShownWeek {
    runner_id,
    runner_name: db.names.get(runner_id) else fail calls.not_found("There's no such runner."),
    monday,
    today: db.today_for(runner_id, now),
    days: days_of(planned, entries, monday),
    entries,
    has_own_days: planned.week.has_own_days,
    usual_days: diary.usual_days(db)?.on,
  }
}

fn entries_of(planned: Schedule, monday: Monday, now: Moment) -> List<Entry> {
  claim are_entries_of(planned, monday, result)
  claim have_true_reasons(planned, result)

  List.filled_by(planned.slots.size, i => Entry {
    workout: planned.slots[i].workout,
    rank: i + 1,
    status: status_of(planned, i, monday),
    undo_time: undo_time_at(now, planned.week.first_logged_at(planned.slots[i].workout.id)),
  })
}

fn days_of(planned: Schedule, entries: [Entry], monday: Monday) -> List<ShownDay> {
  proved require are_entries_of(planned, monday, entries)
  claim are_days_of(planned, entries, monday, result)
  claim every i, day in result { day.missed == miss_to_show(planned.week, i) }

  List.filled_by(7, day => show_day(planned, entries, monday, day))
}

fn status_of(planned: Schedule, index: Size, monday: Monday) -> Status {
  Schedule { week, setting, slots } = planned
  slot = slots[index]
  if week.finished.get(slot.workout.id) is some(finish) {
    return :done(Logged {
      date: date_of(monday, finish.day),
      report: finish.report,
      logged_at: finish.logged_at,
    })
  }

  if slot.place is :planned(day) { return :planned(date_of(monday, day)) }
  if setting.days_gone >= 7 { return :dropped(:week_over) }
  if week.is_unticked() { return :waiting }
  :dropped(planner.drop_reason(week, setting, slots, index))
}

fn undo_time_at(now: Moment, first_logged_at: Moment?) -> UndoTime {
  until = (first_logged_at else return :not_begun) + undo_window
  if now <= until { :running(until, Duration.from_ms((until - now).ms())) } else { :over }
}

fn show_day(planned: Schedule, entries: [Entry], monday: Monday, day: Day) -> ShownDay {
  proved require are_entries_of(planned, monday, entries)
  claim result.missed == miss_to_show(planned.week, day)

  date = date_of(monday, day)
  on_day = entries.filter(entry => entry.date() == date)
  ShownDay {
    date,
    availability: planned.week.free_days.on[day],
    missed: if on_day.is_empty() { missed_on(planned, entries, day, date) } else { none },
    entries: on_day,
  }
}

// A late log can show that a workout had been run by then after all.
fn missed_on(planned: Schedule, entries: [Entry], day: Day, date: Date) -> Miss? {
  some(some(miss)) = planned.week.missed.get(day) else return none
  entry = try entries.first_where(it => it.workout.id == miss.workout_id)
  if entry.status is :done(log) and log.date <= date { none } else { miss }
}

// ## What the claims mean

// Each workout of the plan is listed, in order, with the date of the day that it was given.
pub spec fn are_entries_of(planned: Schedule, monday: Monday, entries: [Entry]) -> Bool {
  entries.size == planned.slots.size and every i, entry in entries {
    entry.workout == planned.slots[i].workout
      and entry.rank == i + 1
      and is_status_of(planned, monday, planned.slots[i].place, entry.status)
  }
}

spec fn is_status_of(planned: Schedule, monday: Monday, place: Place, status: Status) -> Bool {
  may_wait = planned.setting.days_gone < 7
    and not planned.week.has_own_days
    and planned.week.free_days.on.all(day => day == :busy)
  match status {
    :done(log) => place is :done(day) and day == time.days_between(monday, log.date)
    :planned(date) => place is :planned(day) and day == time.days_between(monday, date)
    :waiting => place is :dropped and may_wait
    :dropped(_) => place is :dropped and not may_wait
  }
}

spec fn have_true_reasons(planned: Schedule, entries: [Entry]) -> Bool {
  entries.size == planned.slots.size and every i, entry in entries {
    if entry.status is :dropped(reason) {
      if planned.setting.days_gone >= 7 {
        reason == :week_over
      } else {
        planner.is_reason_for(planned.week, planned.setting, planned.slots, i, reason)
      }
    }
  }
}

// Each of the seven days has its date, its tick and time, and just the entries that fall on it.
pub spec fn are_days_of(
  planned: Schedule,
  entries: [Entry],
  monday: Monday,
  days: [ShownDay],
) -> Bool {
  days.size == 7 and every i, day in days {
    time.days_between(monday, day.date) == i
      and day.availability == planned.week.free_days.on[i]
      and day.entries == entries.filter(entry => is_on(entry, day.date))
  }
}

pub spec fn is_on(entry: Entry, date: Date) -> Bool {
  entry.status == :planned(date) or (entry.status is :done(log) and log.date == date)
}

// A day shows the miss that was recorded for it, unless a removal or a late log hides that. No
// workout's details come into it.
pub spec fn miss_to_show(week: Week, day: Int) -> Miss? {
  some(some(miss)) = week.missed.get(day) else return none
  is_removed = every workout in week.workouts { workout.id != miss.workout_id }
  was_run_by_then = week.finished.get(miss.workout_id) is some(log) and log.day <= day
  has_log = any workout in week.workouts {
    week.finished.get(workout.id) is some(log) and log.day == day
  }

  if is_removed or was_run_by_then or has_log { none } else { miss }
}
