// Saving the days that a week shows as the runner's usual ones.
import calls { Seen }
import widgets/dialog
import ../../share/availability { FreeDays, has_ticks, usual_days_from }
import ../../src/free_days
import ./words

pub view UsualDays(shown: FreeDays, saved: FreeDays?) {
  if not has_ticks(shown) { return }

  if saved == shown {
    <small class="muted">"These are your usual days."</small>
  } else {
    <button class="small usual" on.click={await make_usual(shown, saved)}>
      "Make {words.ticked_days(shown)} my usual days"
      if shown.any(day => day.time() is not none) { " and times" }
    </button>
  }
}

fn make_usual(take days: FreeDays, take saved: FreeDays?) {
  if usual_days_from(saved) is some(usual) {
    is_agreed = await dialog.confirm(
      "Replace your usual days?",
      detail: "Old: {words.days_and_times(usual)}.\n\nNew: {words.days_and_times(days)}.",
      accept: "Replace",
      is_destructive: true,
    )
    if not is_agreed { return }
  }

  // allow(unchecked-edit): These are the days that the question named, or there were none.
  await Server.free_days.set_usual(days, Seen.of(saved))
}
