// One runner's week, as their coach sees and plans it.
import icons { Icon }
import time { Date }
import ../../share/calendar
import ../../share/shown_week { ShownWeek }
import ../../src/squad
import ../../src/weeks
import ./copy_week { CopyDialog, CopyFromWeekBefore }
import ./layout { Shell }
import ./trend_parts { RunnerTrend }
import ./week_board { Misses, WeekBoard }
import ./week_nav { WeekNav }
import ./words
import ./workout_dialogs { EditWorkoutDialog, NewWorkoutDialog }
import ./workout_list { DroppedList, Progress, WorkoutRow }
import ./workout_order { WorkoutOrder }

view RunnerScreen(id: Text, week: Date? = none) at "/runners/{id}" in Shell {
  live shown = await Server.weeks.of_runner(id, week)
  live email = await Server.squad.email_of(id)

  <title>{@shown.runner_name}</title>
  <main class="flow">
    <header>
      <hgroup>
        <h1>{@shown.runner_name}</h1>
        <p class="email">{@email}</p>
        <p>"{words.week_name(@shown.monday, @shown.today)} · {words.week_dates(@shown.monday)}"</p>
      </hgroup>
      <WeekNav path="/runners/{id}" monday={@shown.monday} today={@shown.today}/>
    </header>
    <div class="stack">
      if @shown.is_waiting() {
        <p class="alert">
          "{@shown.runner_name} hasn't ticked any free days yet, so nothing has been placed."
        </p>
      }
      <WeekBoard week={@shown}>
        view availability(day) {
          if day.is_free { "Free" } else { "Not free" }
        }
      </WeekBoard>
      <Misses week={@shown}/>
    </div>
    <div class="with-aside">
      <Workouts week={@shown} email={@email} key={@shown.monday}/>
      <section>
        <h2>"How the week stands"</h2>
        <Progress week={@shown}/>
        <DroppedList week={@shown}/>
        <RunnerTrend runner_id={id}/>
      </section>
    </div>
  </main>
}

view Workouts(week: ShownWeek, email: Str) {
  var is_adding = false
  var is_copying = false
  var editing_id: Text? = none

  <section>
    <header>
      <h2>"In order of importance"</h2>
      if not week.entries.is_empty() {
        <button class="ghost" on.click={@is_copying = true}>
          <Icon name={icons.copy_icon}/>"Copy to…"
        </button>
      }
      if week.can_be_planned() {
        <button class="primary" on.click={@is_adding = true}>
          <Icon name={icons.plus}/>"Add a workout"
        </button>
      }
    </header>
    if week.entries.is_empty() {
      <div class="empty">
        <p>"This week has no workouts."</p>
        if week.can_be_planned() and calendar.weeks_after(week.monday, -1) is some(previous) {
          <CopyFromWeekBefore week={week} previous={previous}/>
        }
      </div>
    } else if week.can_be_planned() {
      <WorkoutOrder week={week} on.change_workout={@editing_id = value}/>
      <small class="muted">
        "Drag to reorder. Those at the top get the first pick of the free days."
      </small>
    } else {
      <ol class="workouts">
        for entry in week.entries key entry.workout.id { <li><WorkoutRow entry={entry}/></li> }
      </ol>
    }
  </section>
  if @is_copying {
    <CopyDialog week={week} email={email} on.close={@is_copying = false}/>
  }
  if @is_adding {
    <NewWorkoutDialog week={week} on.close={@is_adding = false}/>
  }
  if week.entries.first_where(entry => entry.workout.id == @editing_id) is some(entry) {
    <EditWorkoutDialog week={week} workout={entry.workout} on.close={@editing_id = none}/>
  }
}
