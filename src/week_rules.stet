// How a saved week may change. `State.rules` asks these of every change, whoever makes it.
import ./week { Week, undo_time }

// A week that's added starts out blank, and one that's removed ends up blank.
pub data WeekChange {
  runner_id: Text,
  before: Week,
  after: Week,
  days_gone: Int,  // since the week began, where its runner is
}

pub fn WeekChange.keeps_workouts(self) -> Bool { @after.workouts == @before.workouts }

pub fn WeekChange.keeps_runners_part(self) -> Bool {
  @after.free_days == @before.free_days
    and @after.has_own_days == @before.has_own_days
    and @after.finished == @before.finished
}

pub fn WeekChange.keeps_finished_days(self, now: Moment) -> Bool {
  @before.finished.all((id, was) => match @after.finished.get(id) {
    some(finish) => finish.day == was.day and finish.logged_at == was.logged_at
    none => now <= was.logged_at + undo_time
  })
}

pub fn WeekChange.keeps_finished_workouts(self) -> Bool {
  @before.workouts.all(
    workout => not @before.finished.has(workout.id) or @after.workouts.has(workout)
  )
}

pub fn WeekChange.logs_nothing_ahead(self) -> Bool {
  @after.finished.all((id, finish) => @before.finished.has(id) or finish.day <= @days_gone)
}
