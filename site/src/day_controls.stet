// One day's tick and time, on the runner's own screen.
import calls
import time { Date }
import ../../share/calendar
import ../../share/shown_week { ShownWeek }
import ../../share/training { Minutes }
import ../../src/free_days
import ./days_on_screen { days_on_screen, parse_time }
import ./words

pub view DayControls(week: ShownWeek, date: Date, on_screen: days_on_screen) {
  live shown = on_screen.days[calendar.day_of(date)]
  live is_locked = date < week.today or not week.can_be_planned()

  <label>
    <input
      type="checkbox"
      aria-label="Free on {words.weekday(date)}"
      checked={@shown.is_free()}
      disabled={@is_locked}
      on.change={Server.free_days.set(date, checked)}
    />
    "Free"
  </label>
  if @shown is :free(minutes) {
    if @is_locked {
      <span class="time">{words.time_limit(minutes)}</span>
    } else {
      <TimeField date={date} minutes={minutes} on_screen={on_screen}/>
    }
  }
}

// This saves as it's left, or at Enter.
view TimeField(date: Date, minutes: Minutes?, on_screen: days_on_screen) {
  // A field that's removed while it has the focus gets no event.
  task stop_typing_on_removal {
    on_exit(() => on_screen.stop_typing(date))
    await until false
  }

  // The text is read here, since a field that's tied to a number would only say "This isn't valid".
  fn save(text: Str) {
    on_screen.stop_typing(date)
    typed = parse_time(text) else fail calls.invalid(
      "For {words.weekday(date)}, enter whole minutes from 1 to 1440, or leave it blank."
    )

    Server.free_days.set_time(date, typed.time())
  }

  <label class="input time">
    <input
      aria-label="Minutes on {words.weekday(date)}"
      inputmode="numeric"
      enterkeyhint="done"
      autocomplete="off"
      placeholder="No limit"
      value={on_screen.typed_for(date) else minutes.map(it => "{it}") else ""}
      on.input={on_screen.type_time(date, value)}
      on.change={save(value)}
      on.blur={on_screen.stop_typing(date)}
    />
    <span>"min"</span>
  </label>
}
