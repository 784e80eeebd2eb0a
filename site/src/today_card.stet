// What a runner should do today, at the top of their week.
import icons { Icon }
import ../../share/shown_week { ShownWeek }
import ../../share/training { Workout }
import ../../src/free_days
import ./words

// `on.log` is given the id of the workout to log.
pub view TodayCard(week: ShownWeek, on.log: Text) {
  live suggested = week.entries.first_where(entry => entry.status == :planned(week.today))

  <div class="banner">
    <p class="eyebrow">"Today · {words.weekday(week.today)}"</p>
    if @suggested is some(entry) {
      <Suggestion workout={entry.workout}/>
      <div class="row">
        <button class="primary" on.click={on.log(entry.workout.id)}>
          <Icon name={icons.check}/>"I've done it"
        </button>
        <button on.click={await Server.free_days.set(week.today, false)}>
          "I can't run today"
        </button>
      </div>
    } else {
      <h2>{headline(week)}</h2>
      <p>{what_is_next(week)}</p>
    }
  </div>
}

view Suggestion(workout: Workout) {
  live details = workout.details

  <h2>{@details.title}</h2>
  <p>{words.summary(@details)}</p>
  if not @details.notes.is_blank() { <p class="notes">{@details.notes}</p> }
}

fn headline(week: ShownWeek) -> Text {
  if week.entries.all(entry => entry.is_done()) { return "Week complete" }
  if week.entries.any(entry => entry.date() == week.today) { return "Done for today" }
  if week.is_waiting() { "When can you run?" } else { "Rest day" }
}

fn what_is_next(week: ShownWeek) -> Text {
  if week.is_waiting() {
    return "Your workouts are ready. Tick your free days below to place them."
  }

  for day in week.days {
    if day.date > week.today and day.entries.first() is some(entry) {
      return "Next up: {entry.workout.details.title} on {words.weekday(day.date)}."
    }
  }

  "There's nothing more planned this week."
}
