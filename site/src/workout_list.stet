// The parts of a week's list of workouts, which the runner and the coach both see.
import ../../share/shown_week { Entry, ShownWeek }
import ./words

// `children` are the row's buttons.
pub view WorkoutRow(entry: Entry, children: view()) {
  live details = entry.workout.details

  <div class="workout effort-{@details.effort.name}">
    <span class="rank">"{entry.rank}"</span>
    <div class="about">
      <strong>{@details.title}</strong>
      <small>
        {words.summary(@details)}
        if words.only_days(@details.days) is some(only) { " · {only}" }
      </small>
      if not @details.notes.is_blank() { <p class="notes">{@details.notes}</p> }
      if entry.status is :done(log) {
        <p class="report">
          "Took {words.duration(log.report.minutes)} and felt {log.report.feeling.name}."
          if not log.report.comment.is_blank() { " “{log.report.comment}”" }
        </p>
      }
    </div>
    <div class="row outcome">
      <span class="badge" class.success={entry.is_done()} class.danger={entry.is_dropped()}>
        {words.status(entry)}
      </span>
      children()
    </div>
  </div>
}

pub view Progress(week: ShownWeek) {
  live done = week.entries.filter(entry => entry.is_done())
  live planned = week.entries.filter(entry => entry.status is :planned(_))

  <dl class="stats totals">
    <Total label="Done" entries={@done}/>
    <Total label="To come" entries={@planned}/>
    <Total label="Dropped" entries={week.dropped()}/>
  </dl>
}

view Total(label: Str, entries: [Entry]) {
  <div>
    <dt>{label}</dt>
    <dd>"{entries.size}"</dd>
    <dd>{words.duration(entries.sum(entry => entry.minutes()))}</dd>
  </div>
}

pub view DroppedList(week: ShownWeek) {
  if week.dropped().is_empty() {
    <p class="muted">"Nothing has been dropped."</p>
  } else {
    <ul class="dropped" aria-label="Dropped workouts">
      for entry in week.entries key entry.workout.id {
        :dropped(reason) = entry.status else continue
        <li><strong>{entry.workout.details.title}</strong><small>{reason.text()}</small></li>
      }
    </ul>
  }
}
