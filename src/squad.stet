// What a coach sees of all the runners at once.
import calls
import time { Date }
import unicode
import server/backend { Now, User }
import ../share/calendar { Monday }
import ../share/shown_week { ShownWeek }
import ./access
import ./account
import ./roles { Role }
import ./state { database, State }
import ./weeks

// `today` is the coach's. Each runner's week is planned by their own.
pub data SquadWeek { monday: Monday, today: Date, runners: List<ShownWeek> }

export query week(user: User, db: State, now: Now, date: Date?) -> SquadWeek {
  diaries = access.squad_diaries(db, user)
  today = db.today_for(user.id, now)
  monday = weeks.monday_of(date else today)
  SquadWeek { monday, today, runners: diaries.map(diary => weeks.show(db, diary, monday, now)) }
}

pub data Runner { key id: Text, name: Text }

export query runners(user: User, db: State) -> List<Runner> {
  ids = access.squad_diaries(db, user).map(diary => Text(diary.runner_id()))
  ids
    .map(id => Runner { id, name: account.name_of(db, id) })
    .sorted_by(it => unicode.name_key(it.name))
}

// ## Email addresses
// These are in the accounts, which a query that takes `db` can't read. So no week ever has one.

// By user id.
export query emails(user: User) -> Map<Text, Text> {
  claim if succeeds { user.role > Role.runner.rank() }

  access.check_is_coach(user)
  Map.of(database.members().list().items, member => (member.id, member.name))
}

export query email_of(user: User, runner_id: Text) -> Text {
  claim if succeeds { user.role > Role.runner.rank() }

  access.check_is_coach(user)
  database.members().get(runner_id)?.name else fail calls.not_found("There's no such runner.")
}
