// How the screens word dates, times and what has become of a workout.
import locale
import time { Date }
import unicode
import ../../share/availability { FreeDays }
import ../../share/calendar { Day, Monday, date_of }
import ../../share/shown_week { Entry, ShownWeek }
import ../../share/training { Details, Minutes, Weekdays }

pub fn weekday(date: Date) -> Text { locale.weekday_name(date.weekday()) }

pub fn short_weekday(date: Date) -> Text { locale.weekday_name(date.weekday(), short: true) }

pub fn short_name(day: Day) -> Text { locale.weekday_name(day + 1, short: true) }

pub fn week_name(monday: Monday, today: Date) -> Text {
  match time.days_between(today.monday(), monday) {
    -7 => "Last week"
    0 => "This week"
    7 => "Next week"
    else => "Week of {locale.date(monday, :month_and_day)}"
  }
}

pub fn week_dates(monday: Monday) -> Text {
  "{locale.date(monday, :month_and_day)} – {locale.date(date_of(monday, 6))}"
}

pub fn duration(minutes: Int) -> Text {
  match (minutes / 60, minutes % 60) {
    (0, rest) => "{rest} min"
    (hours, 0) => "{hours} h"
    (hours, rest) => "{hours} h {rest} min"
  }
}

expect [0, 59, 60, 95].map(duration) == ["0 min", "59 min", "1 h", "1 h 35 min"]

// In minutes, as the runner typed it.
pub fn time_limit(minutes: Minutes?) -> Text {
  if minutes is some(limit) { "{limit.with_commas()} min" } else { "No limit" }
}

// As in "Mon, Sat".
pub fn ticked_days(days: FreeDays) -> Text { ticked_in(days).map(short_name).join(", ") }

// As in "Mon (45 min), Sat (no limit)".
pub fn days_and_times(days: FreeDays) -> Text {
  ticked_in(days)
    .map(day => "{short_name(day)} ({time_limit(days[day].time()).lower_ascii()})")
    .join(", ")
}

fn ticked_in(days: FreeDays) -> List<Day> { calendar.all_days.filter(day => days[day].is_free()) }

// Names the days that a change to the whole week reaches.
pub fn days_from_today(week: ShownWeek) -> Text {
  if week.monday < week.today { "the week's days from today on" } else { "the week's days" }
}

// This follows the title, so it leaves out a kind that only repeats that.
pub fn summary(details: Details) -> Text {
  is_repeat = unicode.trim(details.title).equals_no_case_ascii(details.kind.label)
  kind = if is_repeat { "" } else { " · {details.kind.label}" }
  "{details.effort.label}{kind} · {duration(details.minutes)}"
}

// As in "Sat or Sun only" or "Any day but Thu", or none if any day will do.
pub fn only_days(days: Weekdays) -> Text? {
  names = calendar.all_days.filter(day => days.has(day)).map(short_name)
  left_out = calendar.all_days.filter(day => not days.has(day))
  match names.size {
    7 => none
    6 => "Any day but {short_name(left_out[0])}"
    1 => "{names[0]} only"
    else => "{names[..names.size - 1].join(", ")} or {names[names.size - 1]} only"
  }
}

pub fn status(entry: Entry) -> Text {
  match entry.status {
    :done(log) => "Done {weekday(log.date)}"
    :planned(date) => weekday(date)
    :dropped(_) => "Dropped"
    :waiting => "No day yet"
  }
}
