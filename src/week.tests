import ./samples { finish_on, free_on, miss, workout }

test "an earlier release's misses take their workouts as they stand, and its logs count as first" {
  var earlier = WeekV1 {
    workouts: [workout("A", :hard), workout("b")],
    free_days: SavedDays { on: free_on() },
    has_own_days: true,
    missed: [some("b"), none, some("removed"), some("A")],
  }

  earlier.finished["A"] = finish_on(4)
  week = Week.upgrade(earlier)
  expect week.missed == [miss("b"), none, none, miss("A")]
  expect week.first_logged_at("A") == Moment.epoch() and week.first_logged_at("b") is none
  expect (week.workouts, week.free_days, week.has_own_days, week.finished)
    == (earlier.workouts, earlier.free_days, true, earlier.finished)
}

test "an earlier release's ticks have no limits" {
  expect SavedDays.upgrade([true, false, false, true, false, false, true]).on == free_on("M..T..S")
}
