// The buttons that take a week off, or put it back on the usual days.
import widgets/dialog
import ../../share/availability { FreeDays }
import ../../share/shown_week { ShownWeek }
import ../../src/free_days
import ./usual_days { UsualDays }
import ./words

// These come and go as days are ticked, so they belong under the days, which then stay put.
pub view WeekButtons(week: ShownWeek, shown: FreeDays) {
  <div class="row prompt week-buttons">
    <div class="row">
      if week.offers_week_off() {
        <button class="small" on.click={await ask_to_take_off(week)}>"Take the week off"</button>
      }
      if week.offers_usual_days() {
        <button class="small" on.click={await ask_to_use_usual(week)}>"Use my usual days"</button>
      }
    </div>
    <UsualDays shown={shown} saved={week.usual_days}/>
  </div>
}

fn ask_to_take_off(take week: ShownWeek) {
  is_agreed = await dialog.confirm(
    "Take {words.week_dates(week.monday)} off?",
    detail: "This unticks {words.days_from_today(week)} and forgets their times. Unfinished workouts are dropped.",
    accept: "Take week off",
    is_destructive: true,
  )
  if is_agreed { await Server.free_days.take_week_off(week.monday) }
}

fn ask_to_use_usual(take week: ShownWeek) {
  var detail = "Your usual days and times replace {words.days_from_today(week)}."
  if week.monday > week.today {
    detail += " It will follow them if they change before it begins."
  }

  is_agreed = await dialog.confirm(
    "Use your usual days for {words.week_dates(week.monday)}?",
    detail: detail,
    accept: "Use usual days",
  )
  if is_agreed { await Server.free_days.use_usual(week.monday) }
}
