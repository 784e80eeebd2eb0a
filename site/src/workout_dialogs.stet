// The forms in which a coach adds a workout or edits one.
import editing { Draft }
import unicode
import widgets/dialog
import ../../share/calendar
import ../../share/shown_week { ShownWeek }
import ../../share/training { Details, Effort, Kind, Workout }
import ../../src/coaching
import ./layout { Field }
import ./words

const first_kind = Kind.easy_run

pub view NewWorkoutDialog(week: ShownWeek, on.close) {
  var draft = Draft<Details>.blank().preset((edit new) => {
    new.kind.set(first_kind)
    new.effort.set(first_kind.usual_effort)
    new.title.set(first_kind.label)
  })

  <dialog.AlertDialog aria-label="New workout" on.close={on.close()}>
    <form
      edits={edit @draft}
      key={week.monday}
      on.submit={
        await Server.coaching.add(week.runner_id, week.monday, form)
        on.close()
      }
    >
      <h2>"A workout for {week.runner_name}"</h2>
      <WorkoutFields draft={edit @draft}/>
      <footer>
        <button type="button" on.click={on.close()}>"Cancel"</button>
        <button class="primary">"Add to the week"</button>
      </footer>
    </form>
  </dialog.AlertDialog>
}

pub view EditWorkoutDialog(week: ShownWeek, workout: Workout, on.close) {
  var draft = Draft.of(workout.details)

  <dialog.AlertDialog aria-label="Edit a workout" on.close={on.close()}>
    <form
      edits={edit @draft}
      key={workout.id}
      on.submit={
        await Server.coaching.update(week.runner_id, week.monday, workout.id, form)
        on.close()
      }
    >
      <h2>"Edit workout"</h2>
      <WorkoutFields draft={edit @draft} saved={workout.details}/>
      <footer>
        <button type="button" on.click={on.close()}>"Cancel"</button>
        <button class="primary">"Save"</button>
      </footer>
    </form>
  </dialog.AlertDialog>
}

view WorkoutFields(edit draft: Draft<Details>, saved: read Details? = none) {
  // A saved effort was chosen if it isn't the usual one for its kind.
  var is_effort_chosen = @draft.effort.value() != @draft.kind.value()?.usual_effort
  var is_title_typed = false

  // The title that a kind gave, until the coach types over it.
  var filled_title: Text? = if saved is none { first_kind.label } else { none }

  // Someone else may save a new title while the form is open, and the draft then takes that.
  fn is_title_own() -> Bool {
    title = Text(@draft.title.text())
    if unicode.trim(title).is_empty() or title == @filled_title { return false }
    @is_title_typed or not (title == saved?.title and title == saved?.kind.label)
  }

  // Fills in what's usual for the chosen kind, but keeps the coach's own effort and title.
  fn follow_kind() {
    kind = @draft.kind.value() else return
    if not @is_effort_chosen { @draft.effort.set(kind.usual_effort) }
    if is_title_own() { return }
    @draft.title.set(kind.label)
    @filled_title = kind.label
  }

  <div class="field-pair">
    <div>
      <label>
        "Kind"
        <select value={edit @draft.kind} on.change={follow_kind()}>
          for kind in Kind.all { <option value={kind.name}>{kind.label}</option> }
        </select>
      </label>
    </div>
    <Field label="Minutes" inputmode="numeric" value={edit @draft.minutes} required/>
  </div>
  <Field
    label="Title"
    value={edit @draft.title}
    required
    on.input={
      @is_title_typed = true
      @filled_title = none
    }
  />
  <fieldset class="choices">
    <legend>"Effort"</legend>
    for effort in Effort.all {
      <label class="effort-{effort.name}">
        <input
          type="radio"
          name="effort"
          value={effort.name}
          checked={edit @draft.effort}
          on.click={@is_effort_chosen = true}
        />
        {effort.label}
      </label>
    }
  </fieldset>
  <fieldset class="choices weekdays" name="days">
    <legend>"Days that it may fall on"</legend>
    for day in calendar.all_days {
      <label>
        <input type="checkbox" name="days" value="{day}" checked={edit @draft.days}/>
        {words.short_name(day)}
      </label>
    }
  </fieldset>
  <label>
    "Notes"
    <textarea value={edit @draft.notes} placeholder="Distance, paces, recoveries…"></textarea>
  </label>
}
