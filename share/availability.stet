// When a runner can run, and for how long.
import ./training { Minutes }

// A ticked day is `free`, and its time is none if there's no limit. A busy day can't have a time.
pub type Availability = busy | free(time: Minutes?)

pub fn Availability.is_free(self) -> Bool { self is :free(_) }

pub fn Availability.time(self) -> Minutes? {
  if self is :free(time) { time } else { none }
}

pub fn Availability.has_time_for(self, minutes: Minutes) -> Bool {
  self is :free(time) and not (time is some(limit) and limit < minutes)
}

// A day that's already ticked keeps its time.
pub fn Availability.with_tick(self, is_free: Bool) -> Availability {
  if is_free { :free(@time()) } else { :busy }
}

// The days of one week, or of a usual one, from Monday on.
pub type FreeDays = [Availability; 7]

pub const no_days: FreeDays = [Availability.busy; 7]

pub fn has_ticks(days: FreeDays) -> Bool { days.any(day => day.is_free()) }

// A runner who has saved seven busy days has no usual days, just like one who has never saved any.
pub fn usual_days_from(saved: FreeDays?) -> FreeDays? {
  if has_ticks(try saved) { saved } else { none }
}
