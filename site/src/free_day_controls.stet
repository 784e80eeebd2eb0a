// The controls with which a runner says when they're free.
import ../../share/availability { Availability, FreeDays }
import ../../share/shown_week { ShownDay, ShownWeek }
import ../../src/free_days
import ./words

pub view FreeDayBox(week: ShownWeek, day: ShownDay) {
  // The box shows what's being saved until the server replies, and goes back if it refuses.
  live is_free = Server.free_days.set.pending_for(day.date)?.is_free else day.availability.is_free()

  <label>
    <input
      type="checkbox"
      aria-label="Free on {words.weekday(day.date)}"
      checked={@is_free}
      disabled={day.date < week.today or not week.can_be_planned()}
      on.change={Server.free_days.set(day.date, checked)}
    />
    "Free"
  </label>
}

pub view UsualDays(week: ShownWeek) {
  live ticked = ticked_days(week)

  if week.usual_days == @ticked {
    <small class="muted">"These are your usual days."</small>
  } else if @ticked.any(day => day.is_free()) {
    <button class="small" on.click={await Server.free_days.set_usual(@ticked)}>
      "Make {names_of(@ticked)} my usual days"
    </button>
  }
}

// A day that has passed can't be ticked, so it stays as it usually is.
fn ticked_days(week: ShownWeek) -> FreeDays {
  var days = week.usual_days else [Availability.busy; 7]
  for i, day in week.days {
    if day.date >= week.today or week.usual_days is none { days[i] = day.availability }
  }

  days
}

fn names_of(days: FreeDays) -> Text {
  var names = List<Text>()
  for day in 0..7 {
    if days[day].is_free() { names.push(words.short_name(day)) }
  }

  names.join(", ")
}
