// Which kinds of workout keep falling out.
import server/backend { Now, User }
import ../share/calendar { Monday }
import ../share/training { Kind }
import ./access { Diary }
import ./state { State }
import ./weeks

pub type WeekCount = Int where 1 <= it <= 12, "Choose from 1 to 12 weeks."

pub data Tally { dropped: Int, given: Int }
pub data WeekTally { key monday: Monday, tally: Tally }
pub data RunnerTally { key id: Text, name: Text, dropped: Int }

pub data KindTrend {
  key kind: Kind,
  tally: Tally,
  weeks: List<WeekTally>,      // oldest first
  runners: List<RunnerTally>,  // those who dropped any, with the most first
}

// A workout that a runner was given, and whether it fell out.
data Outcome { runner_id: Text, runner_name: Text, monday: Monday, kind: Kind, is_dropped: Bool }

// Covers this week and those before it, for one runner or else the whole squad. The kind that has
// been dropped most often comes first, and a tie goes to the one that was given less.
export query by_kind(
  user: User,
  db: State,
  now: Now,
  week_count: WeekCount,
  runner_id: Text?,
) -> List<KindTrend> {
  diaries = access.squad_diaries(db, user)
  mondays = recent_mondays(weeks.monday_of(db.today_for(runner_id else user.id, now)), week_count)
  var outcomes = List<Outcome>()
  for diary in diaries {
    if runner_id is some(id) and id != diary.runner_id() { continue }
    for monday in mondays { outcomes.append(outcomes_in(db, diary, monday, now)) }
  }

  Kind.all
    .map(kind => trend_of(kind, outcomes.filter(it => it.kind == kind), mondays))
    .filter(trend => trend.tally.given > 0)
    .sorted_by(trend => (-trend.tally.dropped, trend.tally.given))
}

fn recent_mondays(latest: Monday, count: WeekCount) -> List<Monday> {
  var mondays = List<Monday>()
  for weeks_ago in reverse 0..count {
    mondays.push(calendar.weeks_after(latest, -weeks_ago) else continue)
  }

  mondays
}

fn outcomes_in(db: State, diary: Diary, monday: Monday, now: Moment) -> List<Outcome> {
  week = weeks.show(db, diary, monday, now)
  week.entries.filter(entry => entry.status is not :waiting).map(entry => Outcome {
    runner_id: week.runner_id,
    runner_name: week.runner_name,
    monday,
    kind: entry.workout.details.kind,
    is_dropped: entry.is_dropped(),
  })
}

fn trend_of(kind: Kind, outcomes: [Outcome], mondays: [Monday]) -> KindTrend {
  KindTrend {
    kind,
    tally: tally_of(outcomes),
    weeks: mondays.map(monday => WeekTally {
      monday,
      tally: tally_of(outcomes.filter(it => it.monday == monday)),
    }),
    runners: runners_who_dropped(outcomes),
  }
}

fn tally_of(outcomes: [Outcome]) -> Tally {
  Tally { dropped: outcomes.count(it => it.is_dropped), given: outcomes.size }
}

fn runners_who_dropped(outcomes: [Outcome]) -> List<RunnerTally> {
  var runners = Map<Text, RunnerTally>()
  for outcome in outcomes {
    if not outcome.is_dropped { continue }
    first = RunnerTally { id: outcome.runner_id, name: outcome.runner_name, dropped: 0 }
    runners.get_or_insert(outcome.runner_id, first).dropped += 1
  }

  runners.values().sorted_by(runner => (-runner.dropped, runner.name[..]))
}
