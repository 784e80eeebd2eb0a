// A runner's own week.
import router
import time { Date }
import ../../share/shown_week { ShownWeek }
import ../../src/account
import ../../src/weeks
import ./day_controls { DayControls }
import ./days_on_screen { days_on_screen }
import ./layout { Shell }
import ./log_buttons { LogButtons }
import ./log_dialogs { LogForm, LogPurpose, OpenLogForm }
import ./today_card { TodayCard }
import ./week_board { Misses, WeekBoard }
import ./week_buttons { WeekButtons }
import ./week_nav { WeekNav }
import ./words
import ./workout_list { DroppedList, Progress, WorkoutRow }

view MyWeekScreen(week: Date? = none) at "/" in Shell {
  live shown = await Server.weeks.mine(week)
  live me = await Server.account.me()

  // A coach has no week of their own.
  task go_to_runners {
    run while @me.role is not :runner

    router.replace("/runners")
  }

  // The key is the week in the address, so going to another closes a form, and midnight doesn't.
  if @me.role is :runner { <MyWeek week={@shown} key={week}/> }
}

view MyWeek(week: ShownWeek) {
  var opened: OpenLogForm? = none
  live on_screen = days_on_screen(week)

  fn open_form(workout_id: Str, purpose: LogPurpose) {
    @opened = OpenLogForm { week, workout_id, purpose }
  }

  <main class="flow">
    <header>
      <hgroup>
        <h1>{words.week_name(week.monday, week.today)}</h1>
        <p>{words.week_dates(week.monday)}</p>
      </hgroup>
      <WeekNav path="/" monday={week.monday} today={week.today}/>
    </header>
    if week.monday == week.today.monday() and not week.entries.is_empty() {
      <TodayCard week={week} on.log={open_form(value, :new_log)}/>
    }
    <div class="stack">
      if week.can_be_planned() {
        <div class="row prompt">
          <p>
            "Tick the days you're free, and say if time is short. Your workouts find their places."
          </p>
        </div>
      }
      <WeekBoard week={week}>
        view availability(day) {
          <DayControls week={week} date={day.date} on_screen={@on_screen}/>
        }
      </WeekBoard>
      // The key closes an open question when the week turns at midnight.
      if week.can_be_planned() {
        <WeekButtons week={week} shown={@on_screen.days} key={week.monday}/>
      }
      <Misses week={week}/>
    </div>
    if week.entries.is_empty() {
      <p class="empty">"Your coach hasn't set any workouts for this week."</p>
    } else {
      <div class="with-aside">
        <section>
          <h2>"In your coach's order of importance"</h2>
          <ol class="workouts">
            for entry in week.entries key entry.workout.id {
              <li>
                <WorkoutRow entry={entry}>
                  <LogButtons
                    week={week}
                    entry={entry}
                    on.open={open_form(entry.workout.id, value)}
                  />
                </WorkoutRow>
              </li>
            }
          </ol>
        </section>
        <section>
          <h2>"How the week stands"</h2>
          <Progress week={week}/>
          <DroppedList week={week}/>
        </section>
      </div>
    }
  </main>
  if @opened is some(opened) {
    <LogForm opened={opened} on.close={@opened = none}/>
  }
}
