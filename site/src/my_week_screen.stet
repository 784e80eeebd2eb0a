// A runner's own week.
import time { Date }
import ../../src/weeks
import ./layout { Shell }

view MyWeekScreen(week: Date? = none) at "/" in Shell {
  live shown = await Server.weeks.mine(week)

  <main class="flow">
    <h1>"Your week"</h1>
    if @shown.entries.is_empty() { <p class="empty">"No workouts this week"</p> }
    <ol>
      for entry in @shown.entries key entry.workout.id { <li>{entry.workout.details.title}</li> }
    </ol>
  </main>
}
