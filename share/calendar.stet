// Weeks, which run from Monday to Sunday, and the days in them.
import time { Date }

// A day's place in its week, from 0 for Monday to 6 for Sunday.
pub type Day = Int where 0 <= it <= 6

pub const sunday: Day = 6
pub const all_days: List<Day> = [0, 1, 2, 3, 4, 5, 6]

// A week is known by its Monday. The limits keep its neighbors within the range of a Date.
pub type Monday = Date
  where it.weekday() == 1 and 2000 <= it.year <= 2999, "A week has to start on a Monday."

pub fn monday_of(date: Date) -> Monday? {
  claim if result is some(monday) { time.days_between(monday, date) == day_of(date) }

  Monday.of(date.monday())
}

pub fn weeks_after(monday: Monday, count: Int) -> Monday? {
  claim every other: Monday {
    (result == other) == (time.days_between(monday, other) == 7 * count)
  }

  Monday.of(try monday.plus_days(7 * count))
}

pub fn day_of(date: Date) -> Day { date.weekday() - 1 }

pub fn date_of(monday: Monday, day: Day) -> Date {
  claim time.days_between(monday, result) == day

  monday.plus_days(day) else panic("a Monday is far from the last Date")
}

pub const max_weeks_ahead = 26

pub fn is_over(monday: Monday, today: Date) -> Bool { time.days_between(monday, today) >= 7 }

pub fn is_too_far_ahead(monday: Monday, today: Date) -> Bool {
  time.days_between(today, monday) > 7 * max_weeks_ahead
}

pub fn plannable_weeks(today: Date) -> List<Monday> {
  first = monday_of(today) else return []
  List
    .filled_by(max_weeks_ahead + 1, count => weeks_after(first, count))
    .filter_map(monday => monday)
}
