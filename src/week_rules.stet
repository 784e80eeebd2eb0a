// How a saved week may change, whoever changes it. The limits are written out here, and not taken
// from the code that these rules judge.
import ../share/training { Miss, Workout }
import ./planner
import ./roles
import ./week { Week }

pub data WeekChange {
  runner_id: Text,
  before: Week,
  after: Week,
  caller_id: Text,
  caller_role: Int,
  now: Moment,
  days_gone: Int,  // since the week began, where its runner is
  ran_hard_day_before: Bool,
  is_day_after_recorded: Bool,  // whether it's been saved what the next Monday missed, if anything
}

pub fn WeekChange.leaves_workouts_to_coach(self) -> Bool {
  @after.workouts == @before.workouts or (roles.is_coach(@caller_role) and @caller_id != @runner_id)
}

pub fn WeekChange.leaves_days_to_runner(self) -> Bool {
  @caller_id == @runner_id
    or (@after.free_days == @before.free_days
      and @after.has_own_days == @before.has_own_days
      and @after.finished == @before.finished
      and @after.undone == @before.undone)
}

pub fn WeekChange.keeps_finished_days(self) -> Bool {
  every id, was in @before.finished {
    match @after.finished.get(id) {
      some(finish) => finish.day == was.day and finish.logged_at == was.logged_at
      none => @before.first_logged_at(id) is some(first) and @now <= first + 10m
    }
  }
}

// Nothing forgets, alters or makes up the time of a first log, so its ten minutes never restart.
pub fn WeekChange.keeps_first_log_times(self) -> Bool {
  @before.finished.all((id, _) => @keeps_first_log_time(id))
    and @before.undone.all((id, _) => @keeps_first_log_time(id))
    and @after.undone.all((id, _) => @keeps_first_log_time(id))
}

fn WeekChange.keeps_first_log_time(self, id: Str) -> Bool {
  @after.first_logged_at(id) == @before.first_logged_at(id)
}

// Otherwise a log could be given a later time, and so be taken back after its ten minutes.
pub fn WeekChange.stamps_new_logs(self) -> Bool {
  every id, finish in @after.finished { @before.finished.has(id) or finish.logged_at == @now }
}

pub fn WeekChange.keeps_finished_workouts(self) -> Bool {
  @before.workouts.all(
    workout => not @before.finished.has(workout.id) or @after.workouts.has(workout)
  )
}

// A log names its workout by id, so "a finished workout never moves" leans on the next two rules.
// `State.invariants` tests that the weeks which a release starts with follow them too.
pub fn WeekChange.keeps_ids_distinct(self) -> Bool {
  have_distinct_ids(@after.workouts) or not have_distinct_ids(@before.workouts)
}

pub fn WeekChange.leaves_no_stray_log(self) -> Bool {
  has_no_stray_log(@after) or not has_no_stray_log(@before)
}

pub fn have_distinct_ids(workouts: [Workout]) -> Bool {
  every i, workout in workouts {
    every j in 0..i { workouts[j].id != workout.id }
  }
}

pub fn has_no_stray_log(week: Week) -> Bool {
  every id, _ in week.finished { week.workouts.any(workout => workout.id == id) }
}

pub fn WeekChange.logs_nothing_ahead(self) -> Bool {
  every id, finish in @after.finished { @before.finished.has(id) or finish.day <= @days_gone }
}

pub fn WeekChange.keeps_past_workouts(self) -> Bool {
  @days_gone < 7 or @after.workouts == @before.workouts
}

// A day's time is part of its tick.
pub fn WeekChange.keeps_past_ticks(self) -> Bool {
  every day in 0..7 {
    day >= @days_gone or @after.free_days.on[day] == @before.free_days.on[day]
  }
}

// A change saves what had been missed before it was made, so it can't add, erase or alter a miss.
pub fn WeekChange.records_misses(self) -> Bool {
  are_misses_of(@before, @days_gone, @ran_hard_day_before, @after.missed)
}

// Until it's saved, what the next Monday missed is worked out from whether this Sunday was hard.
pub fn WeekChange.keeps_next_weeks_misses(self) -> Bool {
  @days_gone < 8 or @is_day_after_recorded or @after.ran_hard_on(6) == @before.ran_hard_on(6)
}

// There's an item for each day that has ended. It's the one that was saved, or else the workout
// that the plan had on that day.
pub fn are_misses_of(
  week: Week,
  days_gone: Int,
  ran_hard_day_before: Bool,
  missed: [Miss?],
) -> Bool {
  missed.size == days_gone.clamp(0, 7) and every day, miss in missed {
    if day < week.missed.size {
      miss == week.missed[day]
    } else {
      miss == planner.suggestion_on(week, day, ran_hard_day_before)?.as_miss()
    }
  }
}
