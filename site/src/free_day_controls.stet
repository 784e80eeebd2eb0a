// The controls with which a runner says when they're free, and for how long.
import calls
import time { Date }
import widgets/dialog
import ../../share/availability { Availability, FreeDays }
import ../../share/shown_week { ShownDay, ShownWeek }
import ../../share/training { Minutes }
import ../../src/free_days
import ./words

pub view FreeDayControls(week: ShownWeek, day: ShownDay) {
  live shown = as_being_saved(day)
  live is_locked = day.date < week.today or not week.can_be_planned()

  <label>
    <input
      type="checkbox"
      aria-label="Free on {words.weekday(day.date)}"
      checked={@shown.is_free()}
      disabled={@is_locked}
      on.change={Server.free_days.set(day.date, checked)}
    />
    "Free"
  </label>
  if @shown is :free(minutes) {
    if @is_locked {
      <span class="time">{words.time_limit(minutes)}</span>
    } else {
      <TimeField date={day.date} minutes={minutes}/>
    }
  }
}

// This saves as it's left, or at Enter.
view TimeField(date: Date, minutes: Minutes?) {
  // The text is read here, since a field that's tied to a number would only say "This isn't valid".
  fn save(text: Str) {
    typed = minutes_in(text)
    if typed is none and not text.is_blank() {
      fail calls.invalid(
        "For {words.weekday(date)}, enter whole minutes from 1 to 1440, or leave it blank."
      )
    }

    Server.free_days.set_time(date, typed)
  }

  <label class="input time">
    <input
      aria-label="Minutes on {words.weekday(date)}"
      inputmode="numeric"
      enterkeyhint="done"
      autocomplete="off"
      placeholder="No limit"
      value={minutes.map(it => "{it}") else ""}
      on.change={save(value)}
    />
    <span>"min"</span>
  </label>
}

fn minutes_in(text: Str) -> Minutes? { Minutes.of(try text.trim().to_int()) }

// A day shows what's being saved until the server replies, and goes back if it refuses.
fn as_being_saved(day: ShownDay) -> Availability {
  is_free = Server.free_days.set.pending_for(day.date)?.is_free else day.availability.is_free()
  if is_free and Server.free_days.set_time.pending_for(day.date) is some(call) {
    return :free(call.minutes)
  }

  day.availability.with_tick(is_free)
}

// These come and go as days are ticked, so they belong under the days, which then stay put.
pub view WeekButtons(week: ShownWeek) {
  <div class="row prompt week-buttons">
    <div class="row">
      if week.offers_week_off() {
        <button class="small" on.click={await ask_to_take_off(week)}>"Take the week off"</button>
      }
      if week.offers_usual_days() {
        <button class="small" on.click={await ask_to_use_usual(week)}>"Use my usual days"</button>
      }
    </div>
    <UsualDays week={week}/>
  </div>
}

fn ask_to_take_off(take week: ShownWeek) {
  is_agreed = await dialog.confirm(
    "Take {words.week_dates(week.monday)} off?",
    detail: "This unticks {days_left(week)} and forgets their times. Unfinished workouts are dropped.",
    accept: "Take week off",
    is_destructive: true,
  )
  if is_agreed { await Server.free_days.take_week_off(week.monday) }
}

fn ask_to_use_usual(take week: ShownWeek) {
  var detail = "Your usual days and times replace {days_left(week)}."
  if week.monday > week.today {
    detail += " It will follow them if they change before it begins."
  }

  is_agreed = await dialog.confirm(
    "Use your usual days for {words.week_dates(week.monday)}?",
    detail: detail,
    accept: "Use usual days",
  )
  if is_agreed { await Server.free_days.use_usual(week.monday) }
}

fn days_left(week: ShownWeek) -> Text {
  if week.monday < week.today { "the week's days from today on" } else { "the week's days" }
}

view UsualDays(week: ShownWeek) {
  live ticked = ticked_days(week)

  if week.usual_days == @ticked {
    <small class="muted">"These are your usual days."</small>
  } else if @ticked.any(day => day.is_free()) {
    <button class="small usual" on.click={await Server.free_days.set_usual(@ticked)}>
      "Make {names_of(@ticked)} my usual days"
      if @ticked.any(day => day.time() is not none) { " and times" }
    </button>
  }
}

// A day that has passed can't be changed, so it stays as it usually is. A time that was typed just
// before the button was pressed is still being saved.
fn ticked_days(week: ShownWeek) -> FreeDays {
  var days = week.usual_days else [Availability.busy; 7]
  for i, day in week.days {
    if day.date >= week.today or week.usual_days is none { days[i] = as_being_saved(day) }
  }

  days
}

fn names_of(days: FreeDays) -> Text {
  var names = List<Text>()
  for day in 0..7 {
    if days[day].is_free() { names.push(words.short_name(day)) }
  }

  names.join(", ")
}
