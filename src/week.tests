import ../share/training { Details, Effort }

// A workout whose id is its title.
pub fn workout(title: Str, effort: Effort = :easy) -> Workout {
  Workout { id: title, details: Details { kind: :tempo, effort, title, minutes: 30 } }
}

pub fn finish_on(day: Day) -> Finish {
  Finish { day, report: Report { minutes: 30, feeling: :fine }, logged_at: Moment.epoch() }
}

// Each letter of `workouts` is one workout, and a capital is a hard one. `free` has a character for
// each day, which is a dot if the runner is busy.
pub fn week_of(workouts: Str, free: Str = "MTWTFSS") -> Week {
  var week = Week {}
  for letter in workouts.chars {
    week.workouts.push(workout("{letter}", if letter is 'A'..='Z' { :hard } else { :easy }))
  }

  for day in 0..7 { week.free_days[day] = free[day] != '.' }
  week
}
