// A week's ticks and times as its runner sees them, which may be ahead of what's saved.
import time { Date }
import ../../share/availability { Availability, FreeDays, no_days }
import ../../share/shown_week { ShownDay, ShownWeek }
import ../../share/training { Minutes }
import ../../src/free_days

// What's in a time field, until that's saved or turned down.
data Typing { date: Date, text: Text }

pub helper days_on_screen(week: ShownWeek) {
  var typing: Typing? = none

  pub live days: FreeDays = with_changes(week, @typing)

  pub fn typed_for(date: Date) -> Text? {
    if @typing is some(it) and it.date == date { it.text } else { none }
  }

  pub fn type_time(date: Date, text: Str) { @typing = Typing { date, text } }

  pub fn stop_typing(date: Date) {
    if @typing?.date == date { @typing = none }
  }
}

fn with_changes(week: ShownWeek, typing: Typing?) -> FreeDays {
  var days = no_days
  for i, day in week.days { days[i] = with_changes_to(day, typing) }
  days
}

// The newest change wins. One that's being saved shows until the server replies, and goes back if
// that's a refusal.
fn with_changes_to(day: ShownDay, typing: Typing?) -> Availability {
  is_free = Server.free_days.set.pending_for(day.date)?.is_free else day.availability.is_free()
  if not is_free { return :busy }
  if typing is some(it) and it.date == day.date and parse_time(it.text) is some(typed) {
    return typed
  }

  if Server.free_days.set_time.pending_for(day.date) is some(call) { return :free(call.minutes) }
  :free(day.availability.time())
}

// Returns a ticked day with the time in this text, or none if it's neither a time nor a blank.
pub fn parse_time(text: Str) -> Availability? {
  if text.is_blank() { return :free(none) }
  :free(try Minutes.of(try text.trim().to_int()))
}
