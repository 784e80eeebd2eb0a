// What a coach sees of all the runners at once.
import time { Date }
import server/backend { Now, User }
import ../share/calendar { Monday }
import ../share/shown_week { ShownWeek }
import ./access
import ./state { State }
import ./weeks

// `today` is the coach's. Each runner's week is planned by their own.
pub data SquadWeek { monday: Monday, today: Date, runners: List<ShownWeek> }

export query week(user: User, db: State, now: Now, date: Date?) -> SquadWeek {
  diaries = access.squad_diaries(db, user)
  today = db.today_for(user.id, now)
  monday = weeks.monday_of(date else today)
  SquadWeek { monday, today, runners: diaries.map(diary => weeks.show(db, diary, monday, now)) }
}
