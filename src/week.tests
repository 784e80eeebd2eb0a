import ../share/availability { Availability, FreeDays }
import ../share/training { Details, Effort }

// A workout whose id is its title.
pub fn workout(title: Str, effort: Effort = :easy) -> Workout {
  Workout { id: title, details: Details { kind: :tempo, effort, title, minutes: 30 } }
}

pub fn finish_on(day: Day) -> Finish {
  Finish { day, report: Report { minutes: 30, feeling: :fine }, logged_at: Moment.epoch() }
}

// `free` has a character for each day, which is a dot if the runner is busy. None has a limit.
pub fn free_on(free: Str = "MTWTFSS") -> FreeDays {
  var days = [Availability.busy; 7]
  for day in 0..7 {
    if free[day] != '.' { days[day] = :free(none) }
  }

  days
}

// Each letter of `workouts` is one workout, and a capital is a hard one.
pub fn week_of(workouts: Str, free: Str = "MTWTFSS") -> Week {
  var week = Week { free_days: SavedDays { on: free_on(free) } }
  for letter in workouts.chars {
    week.workouts.push(workout("{letter}", if letter is 'A'..='Z' { :hard } else { :easy }))
  }

  week
}

// A miss of one of those workouts.
pub fn miss(letter: Str) -> Miss? {
  effort: Effort = if letter[0] is 'A'..='Z' { :hard } else { :easy }
  Miss { workout_id: letter, title: letter, kind: :tempo, effort }
}

test "an earlier release's misses take their workouts as they stand, and its logs count as first" {
  var earlier = WeekV1 {
    workouts: [workout("A", :hard), workout("b")],
    free_days: SavedDays { on: free_on() },
    has_own_days: true,
    missed: [some("b"), none, some("removed"), some("A")],
  }

  earlier.finished["A"] = finish_on(4)
  week = Week.upgrade(earlier)
  expect week.missed == [miss("b"), none, none, miss("A")]
  expect week.first_logged_at("A") == Moment.epoch() and week.first_logged_at("b") is none
  expect (week.workouts, week.free_days, week.has_own_days, week.finished)
    == (earlier.workouts, earlier.free_days, true, earlier.finished)
}

test "an earlier release's ticks have no limits" {
  expect SavedDays.upgrade([true, false, false, true, false, false, true]).on == free_on("M..T..S")
}
