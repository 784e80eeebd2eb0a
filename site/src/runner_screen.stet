// One runner's week, as their coach sees and plans it.
import icons { Icon }
import time { Date }
import ../../share/calendar
import ../../share/shown_week { ShownWeek }
import ../../src/squad
import ../../src/weeks
import ./copy_week { CopyDialog, CopyFromWeekBefore }
import ./layout { Shell }
import ./trend_parts { RunnerTrend }
import ./week_board { Misses, WeekBoard }
import ./week_nav { WeekNav }
import ./words
import ./workout_dialogs { EditWorkoutDialog, NewWorkoutDialog }
import ./workout_list { DroppedList, Progress, WorkoutRow }
import ./workout_order { WorkoutOrder }

view RunnerScreen(id: Text, week: Date? = none) at "/runners/{id}" in Shell {
  live shown = await Server.weeks.of_runner(id, week)
  live email = await Server.squad.email_of(id)

  <title>{@shown.runner_name}</title>
  <main class="flow">
    <header>
      <hgroup>
        <h1>{@shown.runner_name}</h1>
        <p class="email">{@email}</p>
        <p>"{words.week_name(@shown.monday, @shown.today)} · {words.week_dates(@shown.monday)}"</p>
      </hgroup>
      <WeekNav path="/runners/{id}" monday={@shown.monday} today={@shown.today}/>
    </header>
    <div class="stack">
      if @shown.is_waiting() {
        <p class="alert">
          "{@shown.runner_name} hasn't ticked any free days yet, so nothing has been placed."
        </p>
      }
      <WeekBoard week={@shown}>
        view availability(day) {
          if day.availability is :free(minutes) {
            <div>"Free " <div class="time">{words.time_limit(minutes)}</div></div>
          } else {
            "Not free"
          }
        }
      </WeekBoard>
      <Misses week={@shown}/>
    </div>
    <div class="with-aside">
      <Workouts week={@shown} email={@email} key={week}/>
      <section>
        <h2>"How the week stands"</h2>
        <Progress week={@shown}/>
        <DroppedList week={@shown}/>
        <RunnerTrend runner_id={id}/>
      </section>
    </div>
  </main>
}

type PlanPurpose = adding | copying | editing(workout_id: Text)

data OpenPlanForm { week: ShownWeek, purpose: PlanPurpose }

view Workouts(week: ShownWeek, email: Str) {
  var opened: OpenPlanForm? = none

  fn open_form(purpose: PlanPurpose) { @opened = OpenPlanForm { week, purpose } }

  <section>
    <header>
      <h2>"In order of importance"</h2>
      if not week.entries.is_empty() {
        <button class="ghost" on.click={open_form(:copying)}>
          <Icon name={icons.copy_icon}/>"Copy to…"
        </button>
      }
      if week.can_be_planned() {
        <button class="primary" on.click={open_form(:adding)}>
          <Icon name={icons.plus}/>"Add a workout"
        </button>
      }
    </header>
    if week.entries.is_empty() {
      <div class="empty">
        <p>"This week has no workouts."</p>
        if week.can_be_planned() and calendar.weeks_after(week.monday, -1) is some(previous) {
          <CopyFromWeekBefore week={week} previous={previous}/>
        }
      </div>
    } else if week.can_be_planned() {
      <WorkoutOrder week={week} key={week.monday} on.change_workout={open_form(:editing(value))}/>
      <small class="muted">
        "Drag to reorder. Those at the top get the first pick of the free days."
      </small>
    } else {
      <ol class="workouts">
        for entry in week.entries key entry.workout.id { <li><WorkoutRow entry={entry}/></li> }
      </ol>
    }
  </section>
  if @opened is some(opened) {
    <PlanForm opened={opened} email={email} on.close={@opened = none}/>
  }
}

// This follows the week that it was opened for, since the screen's may turn at Sunday midnight.
view PlanForm(opened: OpenPlanForm, email: Str, on.close) {
  live latest = Server.weeks.of_runner(opened.week.runner_id, opened.week.monday)
  live week = @latest else opened.week

  match opened.purpose {
    :adding => <NewWorkoutDialog week={@week} on.close={on.close()}/>
    :copying => <CopyDialog week={@week} email={email} on.close={on.close()}/>
    :editing(id) => {
      if @week.entries.first_where(entry => entry.workout.id == id) is some(entry) {
        <EditWorkoutDialog week={@week} workout={entry.workout} on.close={on.close()}/>
      }
    }
  }
}
