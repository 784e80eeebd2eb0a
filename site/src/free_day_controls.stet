// The controls with which a runner says when they're free, and for how long.
import calls { Seen }
import time { Date }
import widgets/dialog
import ../../share/availability { Availability, FreeDays, has_ticks, no_days, usual_days_from }
import ../../share/calendar { Day }
import ../../share/shown_week { ShownDay, ShownWeek }
import ../../share/training { Minutes }
import ../../src/free_days
import ./words

pub view FreeDayControls(week: ShownWeek, day: ShownDay) {
  live shown = as_being_saved(day)
  live is_locked = day.date < week.today or not week.can_be_planned()

  <label>
    <input
      type="checkbox"
      aria-label="Free on {words.weekday(day.date)}"
      checked={@shown.is_free()}
      disabled={@is_locked}
      on.change={Server.free_days.set(day.date, checked)}
    />
    "Free"
  </label>
  if @shown is :free(minutes) {
    if @is_locked {
      <span class="time">{words.time_limit(minutes)}</span>
    } else {
      <TimeField date={day.date} minutes={minutes}/>
    }
  }
}

// What's in the time field that's being typed in, until that's saved or turned down.
var typing: (Date, Text)? = none

fn typed_for(date: Date) -> Text? {
  if @typing is some((its_date, text)) and its_date == date { text } else { none }
}

// This saves as it's left, or at Enter.
view TimeField(date: Date, minutes: Minutes?) {
  // A field that's removed while it has the focus gets no event.
  task forget_typing_on_removal {
    on_exit(() => if typed_for(date) is not none { @typing = none })
    await until false
  }

  // The text is read here, since a field that's tied to a number would only say "This isn't valid".
  fn save(text: Str) {
    typed = free_for(text) else fail calls.invalid(
      "For {words.weekday(date)}, enter whole minutes from 1 to 1440, or leave it blank."
    )

    Server.free_days.set_time(date, typed.time())
  }

  <label class="input time">
    <input
      aria-label="Minutes on {words.weekday(date)}"
      inputmode="numeric"
      enterkeyhint="done"
      autocomplete="off"
      placeholder="No limit"
      value={typed_for(date) else minutes.map(it => "{it}") else ""}
      on.input={@typing = (date, value)}
      on.change={
        @typing = none
        save(value)
      }
      on.blur={@typing = none}
    />
    <span>"min"</span>
  </label>
}

// Reads a time field, and returns none if its text isn't a time or a blank.
fn free_for(text: Str) -> Availability? {
  if text.is_blank() { return :free(none) }
  :free(try Minutes.of(try text.trim().to_int()))
}

// A day shows what's being saved until the server replies, and goes back if it refuses.
fn as_being_saved(day: ShownDay) -> Availability {
  is_free = Server.free_days.set.pending_for(day.date)?.is_free else day.availability.is_free()
  if is_free and Server.free_days.set_time.pending_for(day.date) is some(call) {
    return :free(call.minutes)
  }

  day.availability.with_tick(is_free)
}

// These come and go as days are ticked, so they belong under the days, which then stay put.
pub view WeekButtons(week: ShownWeek) {
  <div class="row prompt week-buttons">
    <div class="row">
      if week.offers_week_off() {
        <button class="small" on.click={await ask_to_take_off(week)}>"Take the week off"</button>
      }
      if week.offers_usual_days() {
        <button class="small" on.click={await ask_to_use_usual(week)}>"Use my usual days"</button>
      }
    </div>
    <UsualDays week={week}/>
  </div>
}

fn ask_to_take_off(take week: ShownWeek) {
  is_agreed = await dialog.confirm(
    "Take {words.week_dates(week.monday)} off?",
    detail: "This unticks {days_left(week)} and forgets their times. Unfinished workouts are dropped.",
    accept: "Take week off",
    is_destructive: true,
  )
  if is_agreed { await Server.free_days.take_week_off(week.monday) }
}

fn ask_to_use_usual(take week: ShownWeek) {
  var detail = "Your usual days and times replace {days_left(week)}."
  if week.monday > week.today {
    detail += " It will follow them if they change before it begins."
  }

  is_agreed = await dialog.confirm(
    "Use your usual days for {words.week_dates(week.monday)}?",
    detail: detail,
    accept: "Use usual days",
  )
  if is_agreed { await Server.free_days.use_usual(week.monday) }
}

fn days_left(week: ShownWeek) -> Text {
  if week.monday < week.today { "the week's days from today on" } else { "the week's days" }
}

view UsualDays(week: ShownWeek) {
  live shown = days_shown(week)

  if has_ticks(@shown) {
    if week.usual_days == @shown {
      <small class="muted">"These are your usual days."</small>
    } else {
      <button class="small usual" on.click={await make_usual(@shown, week.usual_days)}>
        "Make {names_of(@shown)} my usual days"
        if @shown.any(day => day.time() is not none) { " and times" }
      </button>
    }
  }
}

// All seven days as they are on the screen, even a time that's still being typed.
fn days_shown(week: ShownWeek) -> FreeDays {
  var days = no_days
  for i, day in week.days {
    days[i] = as_being_saved(day)
    if typed_for(day.date) is some(text) and free_for(text) is some(typed) { days[i] = typed }
  }

  days
}

fn make_usual(take days: FreeDays, take usual: FreeDays?) {
  if usual_days_from(usual) is some(old_days) {
    is_agreed = await dialog.confirm(
      "Replace your usual days?",
      detail: "Old: {with_times(old_days)}.\n\nNew: {with_times(days)}.",
      accept: "Replace",
      is_destructive: true,
    )
    if not is_agreed { return }
  }

  // allow(unchecked-edit): These are the days that the question named, or there were none.
  await Server.free_days.set_usual(days, Seen.of(usual))
}

fn names_of(days: FreeDays) -> Text { ticked_in(days).map(words.short_name).join(", ") }

// As in "Mon (45 min), Sat (no limit)".
fn with_times(days: FreeDays) -> Text {
  ticked_in(days)
    .map(day => "{words.short_name(day)} ({words.time_limit(days[day].time()).lower_ascii()})")
    .join(", ")
}

fn ticked_in(days: FreeDays) -> List<Day> { calendar.all_days.filter(day => days[day].is_free()) }
