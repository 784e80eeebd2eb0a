// Reading one runner's week.
import calls
import time { Date }
import server/backend { Now, User }
import ../share/calendar
import ../share/training { Workout }
import ./access
import ./state { State }

// Gives the week that `date` is in, or else this week.
export query mine(user: User, db: State, now: Now, date: Date?) -> List<Workout> {
  monday = calendar.monday_of(date else db.today_for(user.id, now))
    else fail calls.not_found("There's no such week.")
  access.own_diary(user).saved_week(db, monday)?.workouts else []
}
