// The forms in which a runner logs a workout, and changes what they said about it.
import calls
import editing { Draft }
import locale
import time { Date }
import widgets/dialog
import widgets/toasts
import ../../share/calendar { Monday }
import ../../share/shown_week { Logged, ShownWeek, UndoTime }
import ../../share/training { Feeling, Workout }
import ../../src/logbook
import ../../src/weeks
import ./layout { Field }
import ./undo_clock { undo_clock }
import ./words

pub type LogPurpose = new_log | revision

pub data OpenLogForm { week: ShownWeek, workout_id: Text, purpose: LogPurpose }

// This follows the week that it was opened for, since the screen's may turn at Sunday midnight.
pub view LogForm(opened: OpenLogForm, on.close) {
  live latest = Server.weeks.mine(opened.week.monday)
  live week = @latest else opened.week

  entry = @week.entries.first_where(it => it.workout.id == opened.workout_id) else return

  if opened.purpose is :new_log {
    <LogDialog
      week={@week}
      workout={entry.workout}
      undo_time={entry.undo_time}
      key={entry.workout.id}
      on.close={on.close()}
    />
  } else if entry.status is :done(log) {
    <ReportDialog monday={@week.monday} workout={entry.workout} log={log} on.close={on.close()}/>
  }
}

view LogDialog(week: ShownWeek, workout: Workout, undo_time: UndoTime, on.close) {
  live clock = undo_clock(undo_time)
  live decision = calls.deciding_on(workout)
  live dates = week.days.map(day => day.date).filter(date => date <= week.today).reversed()

  // This isn't live, or the day would change at midnight under someone who is still typing.
  var first_date = likeliest_date(week, workout)

  <dialog.AlertDialog aria-label="Log a workout" on.close={on.close()}>
    <form
      key={workout.id}
      on.submit={
        await Server.logbook.finish(@decision.seen, form)
        toasts.show("{workout.details.title} is logged.", kind: :success)
        on.close()
      }
    >
      <h2>"Log {workout.details.title}"</h2>
      <div class="field-pair">
        <div>
          <label>
            "Day"
            <select name="date" value="{@first_date}">
              for date in @dates key date {
                <option value="{date}">
                  if date == week.today { "Today" } else { {words.weekday(date)} }
                  ", {locale.date(date, :month_and_day)}"
                </option>
              }
            </select>
          </label>
        </div>
        <Field
          label="Minutes"
          name="minutes"
          inputmode="numeric"
          value="{workout.details.minutes}"
          required
        />
      </div>
      <fieldset class="choices">
        <legend>"How did it feel?"</legend>
        for feeling in Feeling.all {
          <label>
            <input type="radio" name="feeling" value={feeling.name} checked={feeling is :fine}/>
            {feeling.label}
          </label>
        }
      </fieldset>
      <label>"Comment for your coach" <textarea name="comment"></textarea></label>
      <small class="muted" aria-live="polite">{undo_terms(@clock.time)}</small>
      <footer>
        <button type="button" on.click={on.close()}>"Cancel"</button>
        <button class="primary">"Log workout"</button>
      </footer>
    </form>
  </dialog.AlertDialog>
}

fn undo_terms(undo_time: UndoTime) -> Text {
  match undo_time {
    :not_begun => "You can undo this for ten minutes. After that, its day is fixed."
    :running(until, _) =>
      "You can undo this until {locale.moment_time(until)}. After that, its day is fixed."
    :over => "This log can't be undone, so check its day."
  }
}

// That's today, or in a week that's over, the day that the workout was first suggested for.
fn likeliest_date(week: ShownWeek, workout: Workout) -> Date {
  if not calendar.is_over(week.monday, week.today) { return week.today }
  week.days.first_where(day => day.missed?.workout_id == workout.id)?.date
    else calendar.date_of(week.monday, 6)
}

view ReportDialog(monday: Monday, workout: Workout, log: Logged, on.close) {
  var draft = Draft.of(log.report)

  <dialog.AlertDialog aria-label="Edit a log" on.close={on.close()}>
    <form
      edits={edit @draft}
      key={workout.id}
      on.submit={
        await Server.logbook.revise(monday, workout.id, form)
        on.close()
      }
    >
      <h2>"{workout.details.title} on {words.weekday(log.date)}"</h2>
      <Field label="Minutes" inputmode="numeric" value={edit @draft.minutes} required/>
      <fieldset class="choices">
        <legend>"How did it feel?"</legend>
        for feeling in Feeling.all {
          <label>
            <input type="radio" name="feeling" value={feeling.name} checked={edit @draft.feeling}/>
            {feeling.label}
          </label>
        }
      </fieldset>
      <label>"Comment for your coach" <textarea value={edit @draft.comment}></textarea></label>
      <footer>
        <button type="button" on.click={on.close()}>"Cancel"</button>
        <button class="primary">"Save"</button>
      </footer>
    </form>
  </dialog.AlertDialog>
}
