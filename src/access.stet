// Who may see and do what. Queries and mutations get their weeks through a Diary from this file,
// and don't test the user themselves.
import calls
import server/backend { User }
import server/private_rows { Reader }
import ../share/calendar { Monday }
import ./roles { Role }
import ./state { State }
import ./week { Week }

// The right to read one runner's weeks.
pub check Diary { reader: Reader }

pub fn diary(user: User, runner_id: Str) -> Diary {
  claim succeeds == (user.id == runner_id or user.role > Role.runner.rank())
  claim if succeeds { result.reader.owner == runner_id }

  // The refusal is the same whether or not there's such a runner.
  if user.id != runner_id and not roles.is_coach(user.role) {
    fail calls.forbidden("You can only see your own weeks.")
  }

  Diary { reader: private_rows.read_as(runner_id) }
}

pub fn own_diary(user: User) -> Diary { diary(user, user.id) }

pub fn Diary.runner_id(self) -> Str { @reader.owner }

pub fn Diary.saved_week(self, db: State, monday: Monday) -> Week? {
  stored = try db.weeks.get((@runner_id(), monday))
  stored.read(@reader)
}
