// A runner's own week.
import time { Date }
import ../../src/weeks
import ./layout { Shell }

view MyWeekScreen(week: Date? = none) at "/" in Shell {
  live workouts = await Server.weeks.mine(week)

  <main class="flow">
    <h1>"Your week"</h1>
    if @workouts.is_empty() { <p class="empty">"No workouts this week"</p> }
    <ol>
      for workout in @workouts { <li>{workout.details.title}</li> }
    </ol>
  </main>
}
