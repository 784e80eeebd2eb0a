// A week's seven days, each with what's on it.
import icons { Icon }
import locale
import time { Date }
import ../../share/shown_week { Entry, ShownDay, ShownWeek }
import ./words

// `availability` draws whether the runner is free on a day.
pub view WeekBoard(week: ShownWeek, availability: view(ShownDay)) {
  <ol class="board" aria-label="Days">
    for day in week.days {
      <li
        class="day"
        class.past={day.date < week.today}
        class.busy={not day.availability.is_free()}
        aria-current={if day.date == week.today { "date" }}
      >
        <h3>{words.short_weekday(day.date)} " " <span>"{day.date.day}"</span></h3>
        <div class="contents"><DayContents day={day}/></div>
        <div class="availability">availability(day)</div>
      </li>
    }
  </ol>
}

view DayContents(day: ShownDay) {
  for entry in day.entries key entry.workout.id { <Tile entry={entry}/> }
  if day.missed is some(miss) {
    <div class="tile missed">
      <small>"Missed"</small>
      <s>{miss.title}</s>
    </div>
  } else if day.entries.is_empty() and day.availability.is_free() {
    <p class="rest">"Rest"</p>
  }
}

view Tile(entry: Entry) {
  live details = entry.workout.details

  <div class="tile effort-{@details.effort.name}" class.done={entry.is_done()}>
    <small>
      {@details.effort.label}
      if entry.is_done() { " · done" <Icon name={icons.check}/> }
    </small>
    <strong>{@details.title}</strong>
    <span>{words.duration(entry.minutes())}</span>
  </div>
}

// Says what was missed, and what has become of it.
pub view Misses(week: ShownWeek) {
  for entry in week.entries key entry.workout.id {
    if entry.is_done() { continue }
    for title, weekdays in missed_weekdays(week, entry.workout.id) {
      <p class="miss">
        <Icon name={icons.shuffle}/>
        <span>
          <b>{title}</b> " was missed on {locale.list(weekdays)}, "
          if title != entry.workout.details.title {
            "is now " <b>{entry.workout.details.title}</b> ", "
          }
          "{outcome(entry, week.today)}."
        </span>
      </p>
    }
  }
}

// The days on which a workout was missed, by the title that it had then.
fn missed_weekdays(week: ShownWeek, workout_id: Str) -> Map<Text, List<Text>> {
  var by_title = Map<Text, List<Text>>()
  for day in week.days {
    if day.missed is some(miss) and miss.workout_id == workout_id {
      by_title.get_or_insert(miss.title, []).push(words.weekday(day.date))
    }
  }

  by_title
}

fn outcome(entry: Entry, today: Date) -> Text {
  date = entry.date() else return "and has been dropped"
  if date == today { "and has moved to today" } else { "and has moved to {words.weekday(date)}" }
}
