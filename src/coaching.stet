// What a coach does to a runner's week.
import calls
import server/backend { Tx, User }
import ../share/calendar { Monday }
import ../share/training { Details, Workout }
import ./access
import ./state { State }

// This leaves room for spares, though at most seven can be suggested.
const max_workouts = 14

// The new workout is the least important.
export mutation add(
  user: User,
  edit db: State,
  edit tx: Tx,
  runner_id: Text,
  monday: Monday,
  details: Details,
) {
  var week = access.week_to_plan(db, user, tx, runner_id, monday)
  if week.workouts.size >= max_workouts {
    fail calls.invalid("A week can have at most {max_workouts} workouts.")
  }

  week.workouts.push(Workout { id: tx.new_id(), details })
  db.save_week(runner_id, monday, week)
}
