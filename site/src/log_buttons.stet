// What a runner can do to one workout in their list.
import calls
import icons { Icon }
import ../../share/shown_week { Entry, Logged, ShownWeek }
import ../../share/training { Workout }
import ../../src/logbook { WorkoutLog }
import ./log_dialogs { LogPurpose }
import ./undo_clock { undo_clock }

pub view LogButtons(week: ShownWeek, entry: Entry, on.open: LogPurpose) {
  live title = entry.workout.details.title
  live clock = undo_clock(entry.undo_time)

  if entry.status is :done(log) {
    if @clock.time is not :over { <UndoButton workout={entry.workout} log={log}/> }
    <button
      class="ghost icon small"
      aria-label="Edit your log of {@title}"
      data-tip="Edit your log"
      on.click={on.open(:revision)}
    >
      <Icon name={icons.pencil}/>
    </button>
  } else if week.monday <= week.today {
    <button class="small" aria-label="Log {@title}" on.click={on.open(:new_log)}>"Log"</button>
  }
}

view UndoButton(workout: Workout, log: Logged) {
  live decision = calls.deciding_on(WorkoutLog {
    workout_id: workout.id,
    date: log.date,
    report: log.report,
    logged_at: log.logged_at,
  })

  <button
    class="ghost small"
    aria-label="Undo {workout.details.title}"
    on.click={await Server.logbook.undo(@decision.seen)}
  >
    "Undo"
  </button>
}
