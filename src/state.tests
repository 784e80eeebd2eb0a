// These tests break each rule in `State.rules` on purpose. The mutations never do, so nothing else
// would notice if a rule were weakened or removed.
import ../share/availability { Availability }
import ../share/calendar { Day }
import ../share/training { Miss }
import ./samples { finish_on, march, miss, week_of, workout }
import ./schedule
import ./week { Finish }

data Caller { id: Text, role: Role = :runner }

const ann = Caller { id: "ann" }
const bo = Caller { id: "bo" }
const coach = Caller { id: "cy", role: :coach }

const logged_at = march(3).start_of_day()

// Ann has three workouts in the week of March 1. She missed A on Monday, ran it on Tuesday, and
// logged it as Wednesday began. The edit is made `later` than that.
fn is_allowed(caller: Caller, later: Duration = 1h, make_edit: fn(edit State)) -> Bool {
  var before = State {}, anns_week = week_of("AbC")
  anns_week.finished["A"] = new_log(1, 0s)
  anns_week.missed = [miss("A"), none]
  before.weeks.put(("ann", march(1)), Private("ann", anns_week))

  var after = copy before
  var tx = saved_state.fake_tx(caller.id, logged_at + later, caller.role.rank())
  make_edit(edit after)
  saved_state.run_rules(before, after, edit tx)
  tx.broken_rule is none
}

fn may_edit(caller: Caller, later: Duration = 1h, make_edit: fn(edit Week)) -> Bool {
  is_allowed(caller, later, db => edit_week(edit db, march(1), later, make_edit))
}

// As a mutation does, this brings the misses up to date first.
fn edit_week(edit db: State, monday: Monday, later: Duration, make_edit: fn(edit Week)) {
  today = time.date(logged_at + later)
  var anns_week = schedule.make(monday, today, other => db.saved_week("ann", other)).week
  make_edit(edit anns_week)
  db.weeks.put(("ann", monday), Private("ann", anns_week))
}

fn new_log(day: Day, later: Duration = 1h) -> Finish {
  Finish { ..finish_on(day), logged_at: logged_at + later }
}

test "only a coach can set someone else's name" {
  expect is_allowed(each(ann, coach), db => db.names.put("ann", "Ann"))
  expect not is_allowed(bo, db => db.names.put("ann", "Ann"))
}

test "only a coach moves others in or out of the squad" {
  expect is_allowed(each(ann, coach), db => db.squad.put("ann", ()))
  expect not is_allowed(bo, db => db.squad.put("ann", ()))
}

test "nobody sets someone else's time zone" {
  expect is_allowed(ann, db => db.time_zones.put("ann", "UTC"))
  expect not is_allowed(each(bo, coach), db => db.time_zones.put("ann", "UTC"))
  (caller, change) = (each(ann, bo, coach), ZoneChange { at: logged_at, date: march(3) })
  expect is_allowed(caller, db => db.zone_changes.put("ann", change)) == (caller == ann)
}

test "only someone's first time zone can take their date back" {
  (had_zone, zone) = (each(true, false), each("Pacific/Honolulu", "Asia/Tokyo"))
  var before = State {}
  if had_zone { before.time_zones.put("ann", "UTC") }

  var after = copy before, tx = saved_state.fake_tx("ann", logged_at, Role.runner.rank())
  after.time_zones.put("ann", zone)
  saved_state.run_rules(before, after, edit tx)
  expect (tx.broken_rule is none) == (not had_zone or zone == "Asia/Tokyo")
}

test "nobody sets someone else's usual days" {
  caller = each(ann, bo, coach)
  expect is_allowed(caller, db => db.usual_days.put("ann", Private("ann", SavedDays {})))
    == (caller == ann)
  expect is_allowed(caller, db => db.former_days.put("ann", Private("ann", List<FormerDays>())))
    == (caller == ann)
  expect not is_allowed(ann, db => db.usual_days.put("ann", Private("bo", SavedDays {})))
}

test "a week is private to its runner" {
  (owner, bos_week) = (each("bo", "ann"), week_of("A", "......."))
  expect is_allowed(coach, db => db.weeks.put(("bo", march(8)), Private(owner, bos_week)))
    == (owner == "bo")
}

test "only a coach sets workouts and their order, and never their own" {
  caller = each(ann, bo, coach, Caller { id: "ann", role: :head_coach })
  expect may_edit(caller, it => it.workouts.swap(1, 2)) == (caller == coach)
  expect may_edit(caller, it => it.workouts.push(workout("d"))) == (caller == coach)
  expect may_edit(caller, it => it.workouts.truncate(2)) == (caller == coach)
  expect may_edit(caller, it => { it.workouts[1].details.effort = :hard }) == (caller == coach)
  expect may_edit(caller, it => { it.workouts[1].details.days = [4] }) == (caller == coach)
}

test "only the runner ticks days, sets their times and logs workouts" {
  caller = each(ann, bo, coach)
  expect may_edit(caller, it => { it.free_days.on[5] = :busy }) == (caller == ann)
  expect may_edit(caller, it => { it.free_days.on[5] = :free(45) }) == (caller == ann)
  expect may_edit(caller, it => { it.finished["b"] = new_log(2) }) == (caller == ann)
}

test "a finished workout never moves or changes" {
  expect not may_edit(ann, each(1m, 1h), it => {
    if edit it.finished.get("A") is some(finish) { finish.day = 0 }
  })

  expect not may_edit(coach, it => { it.workouts[0].details.effort = :easy })
  expect not may_edit(coach, it => { it.workouts[0].details.days = [1] })
  expect not may_edit(coach, it => it.workouts.remove_range(0, 1))
  expect not is_allowed(each(ann, coach), db => db.weeks.remove(("ann", march(1))))
}

fn take_back_a(edit anns_week: Week) {
  anns_week.finished.clear()
  anns_week.undone["A"] = logged_at
}

test "a log can be taken back for ten minutes, which can't be stretched" {
  expect may_edit(ann, 10m, it => take_back_a(edit it))
  expect not may_edit(ann, 10m + 1ms, it => take_back_a(edit it))
  expect not may_edit(ann, 1m, it => {
    if edit it.finished.get("A") is some(finish) { finish.logged_at += 1h }
  })
}

test "the time of a workout's first log can't be forgotten, altered or made up" {
  expect not may_edit(ann, 1m, it => it.finished.clear())
  expect not may_edit(ann, 1m, it => { it.undone["A"] = logged_at + 1m })
  expect not may_edit(ann, 1m, it => { it.undone["b"] = logged_at + 1m })
}

test "a second log has only what's left of the first one's ten minutes" {
  var before = State {}
  edit_week(edit before, march(1), 9m, it => {
    it.workouts.push(workout("A"))
    take_back_a(edit it)
    it.finished["A"] = new_log(1, 9m)
  })

  (later, forgets) = (each(10m, 10m + 1ms), each(false, true))
  var after = copy before, tx = saved_state.fake_tx("ann", logged_at + later, Role.runner.rank())
  edit_week(edit after, march(1), later, it => {
    if forgets { it.undone.clear() } else { take_back_a(edit it) }
  })

  saved_state.run_rules(before, after, edit tx)
  expect (tx.broken_rule is none) == (later == 10m and not forgets)
}

test "a log has the time that it was made" {
  stamped = each(1h - 1ms, 1h, 1h + 1ms)
  expect may_edit(ann, 1h, it => { it.finished["b"] = new_log(2, stamped) }) == (stamped == 1h)
}

test "no two of a week's workouts share an id" {
  id = each("A", "b", "d")
  expect may_edit(coach, it => it.workouts.push(workout(id))) == (id == "d")
  expect may_edit(coach, it => { it.workouts[2].id = id }) == (id == "d")
}

test "a log belongs to one of its week's workouts" {
  id = each("b", "d")
  expect may_edit(ann, it => { it.finished[id] = new_log(2) }) == (id == "b")
}

test "nobody logs a day that hasn't come" {
  expect not may_edit(ann, 23h, it => { it.finished["b"] = new_log(3, 23h) })
  expect may_edit(ann, 24h, it => { it.finished["b"] = new_log(3, 24h) })
}

test "a week that's over keeps its workouts" {
  expect may_edit(coach, 119h, it => it.workouts.swap(1, 2))
  expect not may_edit(coach, 120h, it => it.workouts.swap(1, 2))
}

test "a day that has passed keeps its tick and its time" {
  day: Day = each(0, 1, 2, 6)
  changed = each(Availability.busy, Availability.free(45))
  expect may_edit(ann, 23h, it => { it.free_days.on[day] = changed }) == (day >= 2)
  expect may_edit(ann, 24h, it => { it.free_days.on[day] = changed }) == (day >= 3)
}

test "nobody can make up, erase or alter a miss" {
  caller = each(ann, coach)
  expect may_edit(caller, 24h, it => { it.missed = [miss("A"), none, miss("b")] })
  forged: List<Miss?> = each(
    [none, none, miss("b")],
    [miss("b"), none, miss("b")],
    [miss("A"), miss("C"), miss("b")],
    [miss("A"), none, miss("C")],
    [miss("A"), none, none],
    [miss("A")],
    [miss("A"), none, miss("b"), miss("b")],
  )
  expect not may_edit(caller, 24h, it => { it.missed = forged })
}

test "a miss doesn't follow an edit to its workout, even if it's only now being recorded" {
  var edited = workout("b")
  match each(0..3) {
    0 => edited.details.title = "Jog"
    1 => edited.details.kind = :hills
    else => edited.details.effort = :hard
  }

  follows = each(false, true)
  allowed = may_edit(coach, 24h, it => {
    it.workouts[1] = edited
    if follows { it.missed[2] = edited.as_miss() }
  })

  expect allowed != follows
}

test "a change can't leave a day that has ended out of the record" {
  expect not may_edit(coach, 24h, it => {
    it.workouts.swap(1, 2)
    it.missed.truncate(2)
  })
}

test "once the next Monday is over, a Sunday only becomes hard if that day's miss is saved" {
  (later, saves_next_week) = (each(143h, 144h), each(true, false))
  allowed = is_allowed(ann, later, db => {
    if saves_next_week {
      edit_week(edit db, march(8), later, _ => {})
    }

    edit_week(edit db, march(1), later, it => { it.finished["C"] = new_log(6, later) })
  })

  expect allowed == (later == 143h or saves_next_week)
}

// The rules and the code both ask `today_for`, so no proof would notice a mistake in it.
test "the day changes at the runner's midnight, before and after the clocks go forward" {
  var db = State {}
  db.time_zones.put("ann", "Europe/Oslo")
  (day, hours_ahead) = each((28, 1h), (29, 2h))
  midnight = march(day).start_of_day() - hours_ahead
  expect db.today_for("ann", midnight - 1ms) == march(day - 1)
  expect db.today_for("ann", midnight) == march(day)
  expect db.today_for("bo", midnight) == march(day - 1)
}

// Ann moved to Honolulu as March 3 began in UTC, ten hours before it began there.
fn after_a_move_west() -> State {
  var db = State {}
  db.time_zones.put("ann", "Pacific/Honolulu")
  db.zone_changes.put("ann", ZoneChange { at: logged_at, date: march(3) })
  db
}

test "after a move west the date waits for the new zone, unless the server's clock was fast" {
  (db, midnight) = (after_a_move_west(), logged_at + 34h)
  expect db.today_for("ann", each(logged_at, logged_at + 9h, midnight - 1ms)) == march(3)
  expect db.today_for("ann", midnight) == march(4)
  expect db.today_for("ann", logged_at - 24h) == march(1)
}

test "nobody gets a day back by forgetting their move west" {
  var after = after_a_move_west(), tx = saved_state.fake_tx("ann", logged_at, Role.runner.rank())
  after.zone_changes.remove("ann")
  saved_state.run_rules(after_a_move_west(), after, edit tx)
  expect tx.broken_rule is not none
}
