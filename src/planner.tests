import ../share/training { Minutes }
import ./samples { finish_on, week_of }

// Writes a plan as what's on each day, with a dot for nothing, and then what's dropped.
fn sketch(week: Week, setting: Setting = Setting { days_gone: 0 }) -> Text {
  slots = plan(week, setting)
  var text = ""
  for day in 0..7 {
    ids = slots.filter(slot => slot.is_on(day)).map(slot => slot.workout.id)
    text.add(if ids.is_empty() { "." } else { ids.join("+") })
  }

  for slot in slots {
    if slot.place is :dropped { text.add(" -{slot.workout.id}") }
  }

  text
}

test "hard workouts are spaced out, and easy ones fill the gaps" {
  expect sketch(week_of("ABCde")) == "AdBeC.."
  expect sketch(week_of("ABCDE")) == "A.B.C.D -E"
  expect sketch(week_of("ABc", free: ".TW..S.")) == ".Ac..B."
}

test "as days are missed, the week slides and the least important workouts fall out" {
  week = week_of("ABcde")
  expect sketch(week, Setting { days_gone: 2 }) == "..AcBde"
  expect sketch(week, Setting { days_gone: 3 }) == "...AcBd -e"
  expect sketch(week, Setting { days_gone: 4 }) == "....AcB -d -e"
  expect sketch(week, Setting { days_gone: 7 }) == "....... -A -B -c -d -e"
}

test "an easy workout takes a day that a more important hard one can't use" {
  expect sketch(week_of("ABc", free: ".....SS")) == ".....Ac -B"
}

test "a finished workout keeps its day, and counts before a more important one" {
  var week = week_of("AbC", free: "M.WTFSS")
  week.finished["C"] = finish_on(1)
  expect sketch(week, Setting { days_gone: 1 }) == ".CbA..."
}

test "two workouts that were really run on one day both stay there" {
  var week = week_of("ABc")
  for id in ["A", "B"] { week.finished[id] = finish_on(0) }
  expect sketch(week) == "A+Bc....."
}

test "a hard day just outside the week keeps hard workouts off its edge" {
  expect sketch(week_of("Ab"), Setting { days_gone: 0, is_day_before_hard: true }) == "bA....."
  expect sketch(week_of("Ab"), Setting { days_gone: 6, is_day_after_hard: true }) == "......b -A"
}

test "a week may have no workouts, or no free days" {
  expect sketch(week_of("")) == "......."
  expect sketch(week_of("Ab", free: ".......")) == "....... -A -b"
}

// ## A workout's days

fn reason_for(week: Week, index: Size) -> DropReason {
  setting = Setting { days_gone: 0 }
  drop_reason(week, setting, plan(week, setting), index)
}

test "a workout waits for the earliest of its days, in whatever order they were given" {
  var week = week_of("Ab")
  week.workouts[0].details.days = [6, 5]
  expect sketch(week) == "b....A."
  expect sketch(week, Setting { days_gone: 6 }) == "......A -b"
}

test "the plan doesn't look ahead to a less important workout's only day" {
  var week = week_of("AB")
  week.workouts[1].details.days = [1]
  expect sketch(week) == "A...... -B" and reason_for(week, 1) == :beside_hard_day
  week.workouts.swap(0, 1)
  expect sketch(week) == ".B.A..."
}

test "having no free day comes before having none of its own, and that before a hard neighbor" {
  (free, reason) = each(
    ("M......", DropReason.no_free_day),
    ("M..T...", DropReason.none_of_its_days),
    ("MT.T...", DropReason.beside_hard_day),
  )
  var week = week_of("AB", free: free)
  week.workouts[1].details.days = [0, 1]
  expect sketch(week) == "A...... -B" and reason_for(week, 1) == reason
}

// ## The runner's time

test "a workout needs a day with all of its minutes, and a day has one however long it is" {
  var week = week_of("abc", free: "MTW....")
  week.free_days.on[0] = :free(29)
  week.free_days.on[1] = :free(30)
  week.free_days.on[2] = :free(1_440)
  expect sketch(week) == ".ab.... -c" and reason_for(week, 2) == :too_short(30, 29)
}

test "the most that it could have had leaves out each day that something else rules out" {
  var week = week_of("AB", free: "MTWTFS.")
  week.workouts[1].details.minutes = 90
  week.workouts[1].details.days = [0, 1, 2, 3, 5, 6]
  times: List<Minutes> = [80, 70, 20, 45, 60, 10]
  for day in 0..6 { week.free_days.on[day] = :free(times[day]) }
  expect sketch(week) == "A...... -B" and reason_for(week, 1) == :too_short(90, 45)
}

test "a less important workout is no reason for a drop, unless it's finished" {
  var week = week_of("AB", free: "MT.....")
  week.workouts[0].details.minutes = 60
  week.free_days.on[0] = :free(45)
  week.free_days.on[1] = :free(40)
  expect sketch(week) == "B...... -A" and reason_for(week, 0) == :too_short(60, 45)
  week.finished["B"] = finish_on(0)
  expect reason_for(week, 0) == :beside_hard_day
}
