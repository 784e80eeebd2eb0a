// What a coach does to a runner's week.
import calls { Edit, Seen }
import time
import server/backend { Tx, User }
import ../share/calendar { Monday }
import ../share/training { Details, Workout }
import ./access
import ./account
import ./state { State }
import ./week { Week }
import ./week_rules { have_distinct_ids }
import ./weeks { miss_to_show }

// This leaves room for spares, though at most seven can be suggested.
const max_workouts = 14

// The new workout is the least important.
export mutation add(
  user: User,
  edit db: State,
  edit tx: Tx,
  runner_id: Text,
  monday: Monday,
  details: Details,
) {
  claim if succeeds {
    (was, saved) =
      ((old db).week_of(runner_id, monday).workouts, db.week_of(runner_id, monday).workouts)
    saved.size == was.size + 1 <= 14
      and was.is_prefix_of(saved)
      and saved[was.size].details == details
  }

  // A coach can add to any runner's week, unless it's over, full or too far ahead.
  claim if fails
      and access.is_coach(user, old tx)
      and (old db).squad.has(runner_id)
      and runner_id != user.id {
    days_gone = time.days_between(monday, (old db).today_for(runner_id, old tx.now))
    days_gone >= 7 or days_gone < -7 * 26 or (old db).week_of(runner_id, monday).workouts.size >= 14
  }

  var week = access.week_to_plan(db, user, tx, runner_id, monday)
  if week.workouts.size >= max_workouts {
    fail calls.invalid("A week can have at most {max_workouts} workouts.")
  }

  week.workouts.push(Workout { id: unused_id(edit tx, week.workouts), details })
  db.save_week(tx, runner_id, monday, week)
}

export mutation update(
  user: User,
  edit db: State,
  edit tx: Tx,
  runner_id: Text,
  monday: Monday,
  id: Text,
  change: Edit<Details>,
) -> Details {
  // No edit changes what a day shows as missed.
  claim if succeeds
      and access.diary(user, runner_id) returns diary
      and diary.schedule(old db, monday, tx.now) returns before
      and diary.schedule(db, monday, tx.now) returns after {
    every day in 0..7 {
      miss_to_show(after.week, day) == miss_to_show(before.week, day)
    }
  }

  var week = access.week_to_plan(db, user, tx, runner_id, monday)
  index = find_unfinished(week, id)
  details = change.over(week.workouts[index].details)
  week.workouts[index].details = details
  db.save_week(tx, runner_id, monday, week)
  details
}

export mutation remove(
  user: User,
  edit db: State,
  edit tx: Tx,
  runner_id: Text,
  monday: Monday,
  seen: Seen<Workout>,
) {
  var week = access.week_to_plan(db, user, tx, runner_id, monday)
  index = find_unfinished(week, seen.value.id)
  seen.check_unchanged(week.workouts[index])
  _ = week.workouts.remove(index)
  db.save_week(tx, runner_id, monday, week)
}

// Makes a workout just more important than `above`, or else the least important.
export mutation move(
  user: User,
  edit db: State,
  edit tx: Tx,
  runner_id: Text,
  monday: Monday,
  id: Text,
  above: Text?,
) {
  var week = access.week_to_plan(db, user, tx, runner_id, monday)
  if above == id { return }
  reorder(edit week.workouts, id, above)
  db.save_week(tx, runner_id, monday, week)
}

fn reorder(edit workouts: List<Workout>, id: Str, above: Text?) {
  // No workout is lost, changed or repeated.
  claim if succeeds { is_permutation(workouts, old workouts) }
  claim if succeeds {
    every workout in old workouts { workouts.has(workout) }
  }

  claim if succeeds and have_distinct_ids(old workouts) { have_distinct_ids(workouts) }

  workout = workouts.remove(find(workouts, id))
  index = if above is some(other) { find(workouts, other) } else { workouts.size }
  workouts.insert(index, workout)
}

// Gives each runner the same workouts in the same order. If one of them already has any, it's all
// refused, so nothing is overwritten or doubled.
export mutation copy_week(
  user: User,
  edit db: State,
  edit tx: Tx,
  runner_id: Text,
  monday: Monday,
  to_runners: List<Text>,
  to_monday: Monday,
) {
  access.check_is_coach(user)
  originals = copy access.diary(user, runner_id).schedule(db, monday, tx.now).week.workouts
  if originals.is_empty() { fail calls.invalid("That week has no workouts to copy.") }
  if to_runners.is_empty() { fail calls.invalid("Choose at least one runner.") }

  for id in to_runners {
    fill_empty_week(user, edit db, edit tx, id, to_monday, originals)
  }
}

fn fill_empty_week(
  user: User,
  edit db: State,
  edit tx: Tx,
  runner_id: Str,
  monday: Monday,
  originals: [Workout],
) {
  var week = access.week_to_plan(db, user, tx, runner_id, monday)
  if not week.workouts.is_empty() {
    fail calls.invalid(
      "{account.name_of(db, runner_id)} already has workouts that week, so nothing was copied."
    )
  }

  week.workouts = with_new_ids(edit tx, originals)
  db.save_week(tx, runner_id, monday, week)
}

fn with_new_ids(edit tx: Tx, originals: [Workout]) -> List<Workout> {
  claim have_distinct_ids(result)

  var copies = List<Workout>()
  for original in originals {
    invariant have_distinct_ids(copies)

    copies.push(Workout { id: unused_id(edit tx, copies), details: original.details })
  }

  copies
}

// A proof can't tell that `tx.new_id()` never repeats, so that's checked on every call.
fn unused_id(edit tx: Tx, workouts: [Workout]) -> Text {
  id = tx.new_id()
  if workouts.any(workout => workout.id == id) { panic("the store never gives out an id twice") }
  id
}

fn find(workouts: [Workout], id: Str) -> Size {
  workouts.find_where(workout => workout.id == id)
    else fail calls.not_found("That workout has been removed.")
}

fn find_unfinished(week: Week, id: Str) -> Size {
  if week.finished.has(id) {
    fail calls.invalid("The runner has finished that workout, so it can't be changed or removed.")
  }

  find(week.workouts, id)
}
