// A planned week, as the server sends it to the page.
import time { Date }
import ./calendar { FreeDays, Monday }
import ./training { Report, Workout }

pub table DropReason | text: Str {
  no_free_day        | "No free day is left for it."
  beside_hard_day    | "Each day that it could have had is next to a hard day."
  week_over          | "The week ended without it."
}

pub data Logged { date: Date, report: Report, undo_until: Moment? }

// A workout is `waiting`, and not dropped, while the runner hasn't said when they're free.
pub type Status = done(Logged) | planned(Date) | dropped(DropReason) | waiting

pub data Entry {
  workout: Workout,
  rank: Int,  // The most important is 1.
  status: Status,
}

pub data ShownDay { key date: Date, is_free: Bool, entries: List<Entry>, missed: Entry? }

pub data ShownWeek {
  runner_id: Text,
  runner_name: Text,
  monday: Monday,
  today: Date,           // where the runner is
  entries: List<Entry>,  // in order of importance
  days: List<ShownDay>,
  usual_days: FreeDays?,
}

pub fn Entry.date(self) -> Date? {
  match @status {
    :done(log) => log.date
    :planned(date) => date
    :dropped(_) | :waiting => none
  }
}
