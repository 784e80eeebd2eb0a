// The forms in which a coach adds a workout or edits one.
import editing { Draft }
import widgets/dialog
import ../../share/calendar
import ../../share/shown_week { ShownWeek }
import ../../share/training { Details, Effort, Kind, Workout }
import ../../src/coaching
import ./autofill { Autofill }
import ./layout { Field }
import ./words

pub view NewWorkoutDialog(week: ShownWeek, on.close) {
  var draft = Draft<Details>.blank().preset((edit new) => {
    var autofill = Autofill.at_opening(none)
    new.kind.set(:easy_run)
    autofill.follow_kind(edit new, none)
  })

  <dialog.AlertDialog aria-label="New workout" on.close={on.close()}>
    <form
      edits={edit @draft}
      key={week.monday}
      on.submit={
        await Server.coaching.add(week.runner_id, week.monday, form)
        on.close()
      }
    >
      <h2>"A workout for {week.runner_name}"</h2>
      <WorkoutFields draft={edit @draft}/>
      <footer>
        <button type="button" on.click={on.close()}>"Cancel"</button>
        <button class="primary">"Add to the week"</button>
      </footer>
    </form>
  </dialog.AlertDialog>
}

pub view EditWorkoutDialog(week: ShownWeek, workout: Workout, on.close) {
  var draft = Draft.of(workout.details)

  <dialog.AlertDialog aria-label="Edit a workout" on.close={on.close()}>
    <form
      edits={edit @draft}
      key={workout.id}
      on.submit={
        await Server.coaching.update(week.runner_id, week.monday, workout.id, form)
        on.close()
      }
    >
      <h2>"Edit workout"</h2>
      <WorkoutFields draft={edit @draft} saved={workout.details}/>
      <footer>
        <button type="button" on.click={on.close()}>"Cancel"</button>
        <button class="primary">"Save"</button>
      </footer>
    </form>
  </dialog.AlertDialog>
}

view WorkoutFields(edit draft: Draft<Details>, saved: read Details? = none) {
  var autofill = Autofill.at_opening(saved)

  <div class="field-pair">
    <div>
      <label>
        "Kind"
        <select value={edit @draft.kind} on.change={@autofill.follow_kind(edit @draft, saved)}>
          for kind in Kind.all { <option value={kind.name}>{kind.label}</option> }
        </select>
      </label>
    </div>
    <Field label="Minutes" inputmode="numeric" value={edit @draft.minutes} required/>
  </div>
  <Field label="Title" value={edit @draft.title} required on.input={@autofill.note_typed_title()}/>
  <fieldset class="choices">
    <legend>"Effort"</legend>
    for effort in Effort.all {
      <label class="effort-{effort.name}">
        <input
          type="radio"
          name="effort"
          value={effort.name}
          checked={edit @draft.effort}
          on.click={@autofill.note_chosen_effort()}
        />
        {effort.label}
      </label>
    }
  </fieldset>
  <fieldset class="choices weekdays" name="days">
    <legend>"Days that it may fall on"</legend>
    for day in calendar.all_days {
      <label>
        <input type="checkbox" name="days" value="{day}" checked={edit @draft.days}/>
        {words.short_name(day)}
      </label>
    }
  </fieldset>
  <label>
    "Notes"
    <textarea value={edit @draft.notes} placeholder="Distance, paces, recoveries…"></textarea>
  </label>
}
