// Proves that no query about training tells a runner anything about anyone else. Nothing calls this
// code. Add each new query that takes `db` to it.
import time { Date }
import server/backend { Now, User }
import ../share/calendar { Monday }
import ./access { Diary }
import ./account
import ./promises
import ./roles { Role }
import ./squad
import ./state { State }
import ./trends { WeekCount }
import ./weeks

// `db` and `other` may differ in any way, apart from this runner's own rows.
pub proof fn own_week_tells_nothing(runner: User, db: State, other: State, now: Now, date: Date?) {
  require agree_about(runner.id, db, other)
  require can_plan(access.own_diary(runner), db, now)
    and can_plan(access.own_diary(runner), other, now)
  claim account.me(runner, db, now) == account.me(runner, other, now)
  claim if weeks.mine(runner, db, now, date) fails refusal {
    weeks.mine(runner, other, now, date) fails other_refusal and identical(refusal, other_refusal)
  }

  claim if weeks.mine(runner, db, now, date) returns shown
      and weeks.mine(runner, other, now, date) returns other_shown {
    shown == other_shown
  }

  if weeks.mine(runner, db, now, date) returns shown {
    schedules_agree(access.own_diary(runner), db, other, shown.monday, now)
  }
}

// A runner is refused in the same way, whatever has been saved.
pub proof fn coaches_queries_tell_nothing(
  runner: User,
  db: State,
  other: State,
  now: Now,
  id: Text,
  whose: Text?,
  date: Date?,
  week_count: WeekCount,
) {
  require runner.role == Role.runner.rank()
  claim weeks.of_runner(runner, db, now, id, date) fails refusal
    and weeks.of_runner(runner, other, now, id, date) fails other_refusal
    and identical(refusal, other_refusal)
  claim squad.week(runner, db, now, date) fails refusal
    and squad.week(runner, other, now, date) fails other_refusal
    and identical(refusal, other_refusal)
  claim squad.runners(runner, db) fails refusal
    and squad.runners(runner, other) fails other_refusal
    and identical(refusal, other_refusal)
  claim trends.by_kind(runner, db, now, week_count, whose) fails refusal
    and trends.by_kind(runner, other, now, week_count, whose) fails other_refusal
    and identical(refusal, other_refusal)
}

spec fn agree_about(id: Str, db: State, other: State) -> Bool {
  identical(db.names.row(id), other.names.row(id))
    and identical(db.time_zones.row(id), other.time_zones.row(id))
    and identical(db.zone_changes.row(id), other.zone_changes.row(id))
    and identical(db.usual_days.row(id), other.usual_days.row(id))
    and identical(db.former_days.row(id), other.former_days.row(id))
    and every monday: Date {
      identical(db.weeks.row((id, monday)), other.weeks.row((id, monday)))
    }
}

// Planning the runner's own weeks doesn't panic, as it would if a row had the wrong owner.
spec fn can_plan(diary: Diary, db: State, now: Moment) -> Bool {
  every monday: Monday { diary.schedule(db, monday, now) returns _ }
}

// By induction, since a week's plan depends on the one before it.
proof fn schedules_agree(diary: Diary, db: State, other: State, monday: Monday, now: Moment) {
  require agree_about(diary.runner_id(), db, other)
  require can_plan(diary, db, now) and can_plan(diary, other, now)
  decreases monday.day_number() + 1_000_000
  claim identical(diary.schedule(db, monday, now), diary.schedule(other, monday, now))

  prove every any_monday: Monday {
    identical(
      db.week_of(diary.runner_id(), any_monday),
      other.week_of(diary.runner_id(), any_monday),
    )
  }

  prove db.today_for(diary.runner_id(), now) == other.today_for(diary.runner_id(), now)

  if calendar.weeks_after(monday, -1) is some(previous) {
    schedules_agree(diary, db, other, previous, now)
    promises.neighbors_agree(diary, db, previous, monday, now)
    promises.neighbors_agree(diary, other, previous, monday, now)
  }

  prove diary.schedule(db, monday, now).setting == diary.schedule(other, monday, now).setting
}
