// Plain values for any test. A scene's helpers are in scenes.tests.
import time { Date }
import ../share/availability { Availability, FreeDays }
import ../share/calendar { Day, all_days }
import ../share/training { Details, Effort, Kind, Minutes, Miss, Report, Weekdays, Workout }
import ./saved_days { SavedDays }
import ./week { Finish, Week }

pub fn date(text: Str) -> Date { Date.parse(text) else panic("that isn't a date") }

// A scene starts on Monday, March 1.
pub fn march(day: time.Day) -> Date { Date { year: 2027, month: 3, day } }

// `free` has a character for each day, which is a dot if the runner is busy. None has a limit.
pub fn free_on(free: Str = "MTWTFSS") -> FreeDays {
  var days = [Availability.busy; 7]
  for day in 0..7 {
    if free[day] != '.' { days[day] = :free(none) }
  }

  days
}

// A workout's title is its kind's label.
pub fn details_of(kind: Kind, minutes: Minutes = 40, days: Weekdays = all_days) -> Details {
  Details { kind, effort: kind.usual_effort, title: kind.label, minutes, days }
}

pub const usual_report = Report { minutes: 45, feeling: :fine }

// ## Weeks as they're saved

// A workout whose id is its title.
pub fn workout(title: Str, effort: Effort = :easy) -> Workout {
  Workout { id: title, details: Details { kind: :tempo, effort, title, minutes: 30 } }
}

pub fn finish_on(day: Day) -> Finish {
  Finish { day, report: Report { minutes: 30, feeling: :fine }, logged_at: Moment.epoch() }
}

// Each letter of `workouts` is one workout, and a capital is a hard one.
pub fn week_of(workouts: Str, free: Str = "MTWTFSS") -> Week {
  var week = Week { free_days: SavedDays { on: free_on(free) } }
  for letter in workouts.chars {
    week.workouts.push(workout("{letter}", if letter is 'A'..='Z' { :hard } else { :easy }))
  }

  week
}

// A miss of one of those workouts.
pub fn miss(letter: Str) -> Miss? {
  effort: Effort = if letter[0] is 'A'..='Z' { :hard } else { :easy }
  Miss { workout_id: letter, title: letter, kind: :tempo, effort }
}
