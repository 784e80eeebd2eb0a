// One runner's week, as it's saved. Which day an unfinished workout falls on isn't saved, but is
// worked out from this whenever someone looks.
import time { Date }
import server/store
import ../share/availability { has_ticks }
import ../share/calendar { Day }
import ../share/training { Miss, Report, Workout }
import ./routine { Routine }
import ./saved_days { SavedDays }

// How long a runner has to take back a slip, from the time of the workout's first log.
pub const undo_window = 10m

pub data Finish { day: Day, report: Report, logged_at: Moment }

pub data Week {
  workouts: List<Workout> = [],  // The most important comes first.
  free_days: SavedDays = SavedDays {},
  has_own_days: Bool = false,           // whether it counts as ticked by hand
  finished: Map<Text, Finish> = Map(),  // by workout id

  // When each workout that has had a log undone was first logged, by its id.
  undone: Map<Text, Moment> = Map(),

  // For each day that has ended, the workout that was still suggested for it, if any.
  missed: List<Miss?> = [],
}

pub fn Week.ran_hard_on(self, day: Day) -> Bool {
  @workouts.any(workout => workout.is_hard() and @finished.get(workout.id)?.day == day)
}

pub fn Week.first_logged_at(self, id: Str) -> Moment? {
  @undone.get(id) else @finished.get(id)?.logged_at
}

pub fn Week.is_unticked(self) -> Bool { not @has_own_days and not has_ticks(@free_days.on) }

pub fn Week.blank(routine: Routine, monday: Date) -> Week {
  Week { free_days: routine.days_in(monday) }
}

// ## Weeks that an earlier release saved

// Its misses were only workout ids.
data WeekV1 {
  workouts: List<Workout> = [],
  free_days: SavedDays = SavedDays {},
  has_own_days: Bool = false,
  finished: Map<Text, Finish> = Map(),
  missed: List<Text?> = [],
}

pub WeekV1 is store.Row

pub Week is store.Row {
  version = 2

  // Each miss takes its workout as it stands. If that's been removed, the miss was hidden for good.
  fn upgrade(take old: WeekV1) -> Week {
    Week {
      missed: old.missed.map(id => old.workouts.first_where(it => it.id == id)?.as_miss()),
      workouts: old.workouts,
      free_days: old.free_days,
      has_own_days: old.has_own_days,
      finished: old.finished,
    }
  }
}
