// A week's workouts, as the coach puts them in order and edits them.
import calls
import icons { Icon }
import extra/sortable { Sortable }
import widgets/dialog
import ../../share/shown_week { Entry, ShownWeek }
import ../../share/training { Workout }
import ../../src/coaching
import ./workout_list { WorkoutRow }

// `on.change_workout` is given the id of the workout to edit.
pub view WorkoutOrder(week: ShownWeek, on.change_workout: Text) {
  live moves = Server.coaching.move.pending.map(call => (call.args.id, call.args.above))
  live entries = with_moves(week.entries, @moves)

  <Sortable
    class="workout-order"
    label="Workouts, most important first"
    items={@entries}
    id={entry => entry.workout.id}
    name={entry => entry.workout.details.title}
    on.move={Server.coaching.move(week.runner_id, week.monday, value.id, value.before)}
  >
    view row(entry) {
      <WorkoutRow entry={entry}>
        if not entry.is_done() {
          <WorkoutButtons
            week={week}
            workout={entry.workout}
            on.change_workout={on.change_workout(entry.workout.id)}
          />
        }
      </WorkoutRow>
    }
  </Sortable>
}

// A row stays where it was dropped while that's being saved.
fn with_moves(take entries: List<Entry>, moves: [(Text, Text?)]) -> List<Entry> {
  for (id, above) in moves {
    moved = entries.remove(entries.find_where(entry => entry.workout.id == id) else continue)
    entries.insert(entries.find_where(entry => entry.workout.id == above) else entries.size, moved)
  }

  entries
}

view WorkoutButtons(week: ShownWeek, workout: Workout, on.change_workout) {
  live title = workout.details.title
  live decision = calls.deciding_on(workout)

  <button
    class="ghost icon small"
    aria-label="Edit {@title}"
    data-tip="Edit"
    on.click={on.change_workout()}
  >
    <Icon name={icons.pencil}/>
  </button>
  <button
    class="ghost icon small"
    aria-label="Remove {@title}"
    data-tip="Remove"
    on.click={
      if await dialog.confirm("Remove {@title}?", accept: "Remove", is_destructive: true) {
        await Server.coaching.remove(week.runner_id, week.monday, @decision.seen)
      }
    }
  >
    <Icon name={icons.trash_2}/>
  </button>
}
