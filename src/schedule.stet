// Plans a week in its place on the calendar, where days pass and it has weeks on either side.
import time { Date }
import ../share/calendar { Monday }
import ./planner { Setting, Slot }
import ./week { Week }

pub data Schedule { week: Week, setting: Setting, slots: List<Slot> }

// `week_at` gives any of the runner's weeks, which is blank if nothing has been saved for it.
pub fn make(monday: Monday, today: Date, week_at: fn(Monday) -> Week) -> Schedule {
  setting = Setting {
    days_gone: time.days_between(monday, today),
    is_day_before_hard: calendar.weeks_after(monday, -1) is some(last)
      and ends_hard(last, today, week_at),
    is_day_after_hard: calendar.weeks_after(monday, 1) is some(next)
      and week_at(next).ran_hard_on(0),
  }

  week = with_misses_recorded(week_at(monday), setting)
  Schedule { slots: planner.plan(week, setting), week, setting }
}

// A Sunday is planned before the Monday after it, so a suggestion there counts as a hard day too.
fn ends_hard(monday: Monday, today: Date, week_at: fn(Monday) -> Week) -> Bool {
  week = week_at(monday)
  if week.workouts.is_empty() or time.days_between(monday, today) >= 7 {
    return week.ran_hard_on(6)
  }

  schedule = make(monday, today, week_at)
  planner.is_hard_day(schedule.setting, schedule.slots, 6)
}

// Works out what was suggested on each day that has ended since the week was last saved. Every
// change to a week starts from this, so a later change can't alter what was missed.
fn with_misses_recorded(week: Week, setting: Setting) -> Week {
  days_gone = setting.days_gone.clamp(0, 7)
  var missed = copy week.missed
  missed.truncate(days_gone)  // A flight west can bring a day back.
  for day in missed.size..days_gone {
    slots = planner.plan(week, Setting { ..setting, days_gone: day, is_day_after_hard: false })
    missed.push(slots.first_where(slot => slot.place == :planned(day))?.workout.id)
  }

  Week { ..week, missed }
}
