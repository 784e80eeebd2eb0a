import ../share/calendar { Day }
import ./samples { date, finish_on, march, miss, week_of, workout }
import ./saved_days { SavedDays }

// The weeks are those of March 1, March 8 and so on.
fn schedule_of(weeks: [Week], index: Int, today: Date) -> Schedule {
  make(march(1 + 7 * index), today, monday => {
    weeks.get(time.days_between(march(1), monday) / 7) else Week {}
  })
}

test "a hard Sunday keeps a hard workout off the next Monday, for as long as it's hard" {
  var weeks = [week_of("A", free: "......S"), week_of("B")]
  expect schedule_of(weeks, 1, march(7)).slots[0].place == :planned(1)
  expect schedule_of(weeks, 1, march(8)).slots[0].place == :planned(0)
  weeks[0].finished["A"] = finish_on(6)
  expect schedule_of(weeks, 1, march(8)).slots[0].place == :planned(1)
}

test "a hard Sunday can push a workout from Monday to Sunday in every week after it" {
  (first, last_day) = each(("A", 6), ("a", 0))
  planned = make(date("2027-08-30"), march(1), monday => {
    if monday == march(1) { week_of(first, free: "......S") } else { week_of("B", free: "M.....S") }
  })

  expect planned.slots[0].is_on(last_day)
}

test "an easy Sunday leaves the next Monday open" {
  var weeks = [week_of("a", free: "......S"), week_of("B")]
  if each(true, false) { weeks[0].finished["a"] = finish_on(6) }
  expect schedule_of(weeks, 1, march(each(7, 8))).slots[0].place == :planned(0)
}

test "a day that ends with its suggestion undone is recorded, whatever changes later" {
  var week = schedule_of([week_of("Ab", free: "M.WT...")], 0, march(3)).week
  expect week.missed == [miss("A"), none]
  week.workouts.swap(0, 1)
  expect schedule_of([week], 0, march(4)).week.missed == [miss("A"), none, miss("b")]
  expect schedule_of([week], 0, march(1)).week.missed.is_empty()
}

// ## Three weeks in a row, against a plain model

data DrawnWorkout { is_hard: Bool, finished_on: Day? }
data DrawnWeek { workouts: List<DrawnWorkout>, is_free: [Bool; 7] }
type DayCount = Int where 0 <= it <= 21

// Returns each workout's day, from 0 to 20. This has one long calendar, with no edges between
// weeks.
fn model_days(weeks: [DrawnWeek; 3], today: Int) -> List<Int?> {
  var taken = Set<Int>(), hard = Set<Int>(), days = List<Int?>()
  for index, week in weeks {
    for drawn in week.workouts {
      day = 7 * index + (drawn.finished_on else continue)
      taken.add(day)
      if drawn.is_hard { hard.add(day) }
    }
  }

  for index, week in weeks {
    for drawn in week.workouts {
      var chosen: Int? = drawn.finished_on.map(day => 7 * index + day)
      for day in max(today, 7 * index)..7 * index + 7 {
        if chosen is not none or taken.has(day) or not week.is_free[day % 7] { continue }
        if drawn.is_hard and (hard.has(day - 1) or hard.has(day + 1)) { continue }
        chosen = day
        taken.add(day)
        if drawn.is_hard { hard.add(day) }
      }

      days.push(chosen)
    }
  }

  days
}

fn saved(drawn: DrawnWeek) -> Week {
  var week = Week { free_days: SavedDays.upgrade(drawn.is_free) }
  for i, it in drawn.workouts {
    week.workouts.push(workout("{i}", if it.is_hard { :hard } else { :easy }))
    if it.finished_on is some(day) { week.finished["{i}"] = finish_on(day) }
  }

  week
}

test "weeks that are planned one by one agree with one long calendar" (
  drawn: [DrawnWeek; 3],
  days_gone: DayCount,
) {
  weeks = drawn.map(saved)
  var days = List<Int?>()
  for index in 0..3 {
    for slot in schedule_of(weeks, index, march(1 + days_gone)).slots {
      days.push(slot.day().map(day => 7 * index + day))
    }
  }

  expect days == model_days(drawn, days_gone)
}
