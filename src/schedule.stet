// Plans a week in its place on the calendar, where days pass and it has weeks on either side.
import time { Date }
import ../share/calendar { Monday }
import ./planner { Setting, Slot }
import ./week { Week }

pub data Schedule { week: Week, setting: Setting, slots: List<Slot> }

// `week_at` gives any of the runner's weeks, which is blank if nothing has been saved for it.
pub fn make(monday: Monday, today: Date, week_at: fn(Monday) -> Week) -> Schedule {
  setting = setting_for(monday, today, follows_hard_day(monday, today, week_at), week_at)
  week = with_misses_recorded(week_at(monday), setting)
  Schedule { slots: planner.plan(week, setting), week, setting }
}

fn setting_for(
  monday: Monday,
  today: Date,
  is_day_before_hard: Bool,
  week_at: fn(Monday) -> Week,
) -> Setting {
  is_day_after_hard = calendar.weeks_after(monday, 1) is some(next) and week_at(next).ran_hard_on(0)
  Setting { days_gone: time.days_between(monday, today), is_day_before_hard, is_day_after_hard }
}

// A Sunday is planned before the Monday after it, so a suggestion there counts as a hard day too.
fn follows_hard_day(monday: Monday, today: Date, week_at: fn(Monday) -> Week) -> Bool {
  var is_sunday_hard = false
  for earlier in weeks_leading_to(monday, today, week_at) {
    setting = setting_for(earlier, today, is_sunday_hard, week_at)
    is_sunday_hard = planner.is_hard_day(setting, planner.plan(week_at(earlier), setting), 6)
  }

  is_sunday_hard
}

// The weeks that this one's plan depends on, oldest first. Nothing reaches it through a week that's
// empty or over, since such a week has no suggestions.
fn weeks_leading_to(monday: Monday, today: Date, week_at: fn(Monday) -> Week) -> List<Monday> {
  var mondays = List<Monday>()
  while calendar.weeks_after(monday, -1 - mondays.size) is some(earlier) {
    mondays.insert(0, earlier)
    if week_at(earlier).workouts.is_empty() or calendar.is_over(earlier, today) { break }
  }

  mondays
}

// Works out what was suggested on each day that has ended since the week was last saved.
fn with_misses_recorded(week: Week, setting: Setting) -> Week {
  days_gone = setting.days_gone.clamp(0, 7)
  var missed = copy week.missed
  missed.truncate(days_gone)  // A flight west can bring a day back.
  for day in missed.size..days_gone {
    slots = planner.plan(week, Setting { ..setting, days_gone: day, is_day_after_hard: false })
    missed.push(slots.first_where(slot => slot.place == :planned(day))?.workout.id)
  }

  Week { ..week, missed }
}
