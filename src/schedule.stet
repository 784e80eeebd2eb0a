// Plans a week in its place on the calendar, where days pass and it has weeks on either side.
import time { Date }
import ../share/calendar { Day, Monday }
import ./planner { Setting, Slot }
import ./week { Week }
import ./week_rules { are_misses_of }

pub type Schedule {
  pub readonly week: Week,
  pub readonly setting: Setting,
  pub readonly slots: List<Slot>,
}
  claim @slots.size == @week.workouts.size
  claim every i, slot in @slots { slot.workout == @week.workouts[i] }
  claim every slot in @slots { planner.is_as_logged(@week, slot) }
  // Nothing is suggested for a day that has ended.
  claim every slot in @slots {
    if slot.place is :planned(day) { day >= @week.missed.size }
  }

// `week_at` gives any of the runner's weeks, which is blank if nothing has been saved for it.
pub fn make(monday: Monday, today: Date, week_at: fn(Monday) -> Week) -> Schedule {
  (week, setting) = (week_at(monday), setting_for(monday, today, week_at))
  Schedule {
    slots: planner.plan(week, setting),
    week: with_misses_recorded(week, setting),
    setting,
  }
}

// A Sunday is planned before the Monday after it. So a suggestion counts as a hard day on the
// Sunday before this week, but only a log does on the Monday after it.
fn setting_for(monday: Monday, today: Date, week_at: fn(Monday) -> Week) -> Setting {
  Setting {
    days_gone: time.days_between(monday, today),
    // allow(may-not-terminate): Each call goes back a week, and only 27 in a row can have plans.
    is_day_before_hard: calendar.weeks_after(monday, -1) is some(previous)
      and has_hard_sunday(previous, today, week_at),
    is_day_after_hard: calendar.weeks_after(monday, 1) is some(next)
      and week_at(next).ran_hard_on(0),
  }
}

// A week that's empty or over has no suggestions, so this looks back no further than one of those.
fn has_hard_sunday(monday: Monday, today: Date, week_at: fn(Monday) -> Week) -> Bool {
  claim if week_at(monday).workouts.is_empty() or time.days_between(monday, today) >= 7 {
    result == week_at(monday).ran_hard_on(6)
  } else {
    result == is_hard_on(planner.plan(week_at(monday), setting_for(monday, today, week_at)), 6)
  }

  week = week_at(monday)
  if week.workouts.is_empty() or calendar.is_over(monday, today) { return week.ran_hard_on(6) }
  setting = setting_for(monday, today, week_at)
  planner.is_hard_day(setting, planner.plan(week, setting), 6)
}

// Works out what was suggested on each day that has ended since the week was last saved.
fn with_misses_recorded(week: Week, setting: Setting) -> Week {
  claim identical(result, Week { ..week, missed: result.missed })
  claim are_misses_of(week, setting.days_gone, setting.is_day_before_hard, result.missed)

  days_gone = setting.days_gone.clamp(0, 7)
  var missed = copy week.missed
  missed.truncate(days_gone)  // A first time zone or a corrected clock can bring a day back.
  for day in missed.size..days_gone {
    missed.push(planner.suggestion_on(week, day, setting.is_day_before_hard)?.as_miss())
  }

  Week { ..week, missed }
}

// ## Across two weeks

// Each plan was told the truth about the other, so no workout is kept off a day for nothing.
pub spec fn Schedule.agrees_with(self, next: Schedule) -> Bool {
  next.setting.is_day_before_hard == is_hard_on(@slots, 6)
    and @setting.is_day_after_hard == has_done_hard_on(next.slots, 0)
}

// Neither the Sunday nor the Monday has a hard suggestion if the other is hard.
pub spec fn Schedule.keeps_clear_of(self, next: Schedule) -> Bool {
  not (is_hard_on(@slots, 6) and suggests_hard_on(next.slots, 0))
    and not (suggests_hard_on(@slots, 6) and is_hard_on(next.slots, 0))
}

pub spec fn is_hard_on(slots: [Slot], day: Day) -> Bool {
  suggests_hard_on(slots, day) or has_done_hard_on(slots, day)
}

pub spec fn suggests_hard_on(slots: [Slot], day: Day) -> Bool {
  any slot in slots {
    slot.workout.details.effort == :hard and slot.place == :planned(day)
  }
}

pub spec fn has_done_hard_on(slots: [Slot], day: Day) -> Bool {
  any slot in slots {
    slot.workout.details.effort == :hard and slot.place == :done(day)
  }
}

pub proof fn edges_of_a_plan(week: Week, setting: Setting) {
  claim if planner.plan(week, setting) returns slots {
    has_done_hard_on(slots, 0) == week.ran_hard_on(0)
      and has_done_hard_on(slots, 6) == week.ran_hard_on(6)
      and not (suggests_hard_on(slots, 0) and setting.is_day_before_hard)
      and not (suggests_hard_on(slots, 6)
        and (setting.is_day_after_hard or setting.days_gone >= 7 or week.workouts.is_empty()))
  }
}
