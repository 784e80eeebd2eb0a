// A planned week, as the server sends it to the page.
import time { Date }
import ./availability { Availability, FreeDays, has_ticks, no_days, usual_days_from }
import ./calendar { Monday }
import ./training { Minutes, Miss, Report, Workout }

pub type DropReason =
  | no_free_day
  | none_of_its_days
  | beside_hard_day
  | too_short(needs: Minutes, longest: Minutes)
  | week_over

pub fn DropReason.text(self) -> Text {
  match self {
    :no_free_day => "No free day is left for it."
    :none_of_its_days => "None of its days is still free."
    :beside_hard_day => "Each day that it could have had is next to a hard day."
    :too_short(needs, longest) => "It needs {needs.with_commas()} minutes, and the most it could have had is {longest.with_commas()}."
    :week_over => "The week ended without it."
  }
}

pub data Logged { date: Date, report: Report, logged_at: Moment }

// The ten minutes in which a workout's logs can be undone. They begin with its first log.
pub type UndoTime = not_begun | running(until: Moment, left: time.Milliseconds) | over

// A workout is `waiting`, and not dropped, while the runner hasn't said when they're free.
pub type Status = done(Logged) | planned(Date) | dropped(DropReason) | waiting

pub data Entry {
  workout: Workout,
  rank: Int,  // The most important is 1.
  status: Status,
  undo_time: UndoTime,
}

pub data ShownDay {
  key date: Date,
  availability: Availability,
  entries: List<Entry>,
  missed: Miss?,
}

pub data ShownWeek {
  runner_id: Text,
  runner_name: Text,
  monday: Monday,
  today: Date,           // where the runner is
  entries: List<Entry>,  // in order of importance
  days: List<ShownDay>,
  has_own_days: Bool,     // whether it counts as ticked by hand
  usual_days: FreeDays?,  // as they're saved, which may be seven busy days
}

pub fn Entry.date(self) -> Date? {
  match @status {
    :done(log) => log.date
    :planned(date) => date
    :dropped(_) | :waiting => none
  }
}

pub fn Entry.is_done(self) -> Bool { @status is :done(_) }

pub fn Entry.is_dropped(self) -> Bool { @status is :dropped(_) }

// How long it took, or else how long it should take.
pub fn Entry.minutes(self) -> Int {
  if @status is :done(log) { log.report.minutes } else { @workout.details.minutes }
}

pub fn ShownWeek.dropped(self) -> List<Entry> { @entries.filter(entry => entry.is_dropped()) }

pub fn ShownWeek.can_be_planned(self) -> Bool {
  not calendar.is_over(@monday, @today) and not calendar.is_too_far_ahead(@monday, @today)
}

pub fn ShownWeek.is_waiting(self) -> Bool { @entries.any(entry => entry.status is :waiting) }

pub fn ShownWeek.free_days(self) -> FreeDays {
  var days = no_days
  for i, day in @days { days[i] = day.availability }
  days
}

pub fn ShownWeek.offers_week_off(self) -> Bool { @would_change(no_days, has_own_days: true) }

pub fn ShownWeek.offers_usual_days(self) -> Bool {
  usual_days_from(@usual_days) is some(usual) and @would_change(usual, has_own_days: false)
}

// Whether the runner could give the week these days from today on, and would notice a difference.
fn ShownWeek.would_change(self, days: FreeDays, has_own_days: Bool) -> Bool {
  changes_a_day =
    @days.any(day => day.date >= @today and day.availability != days[calendar.day_of(day.date)])

  // Having its own days only keeps new usual days out of a coming week, and keeps the workouts of a
  // week with no ticks from waiting.
  own_days_matter = @monday > @today or not has_ticks(@free_days())
  @can_be_planned() and (changes_a_day or (own_days_matter and @has_own_days != has_own_days))
}
