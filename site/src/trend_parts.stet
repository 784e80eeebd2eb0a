// Small drawings of how often a kind of workout is dropped.
import locale
import ../../src/trends { Tally, WeekTally }

pub fn percent(tally: Tally) -> Int {
  if tally.given == 0 { 0 } else { (100 * tally.dropped + tally.given / 2) / tally.given }
}

expect percent(Tally { dropped: 2, given: 3 }) == 67

pub view ShareBar(tally: Tally) {
  <div class="share">
    <span class="track"><span style.width="{percent(tally)}%"></span></span>
    <span>"{tally.dropped} of {tally.given}"</span>
  </div>
}

// A column for each week, which is filled as far as that week's workouts were dropped.
pub view WeekBars(weeks: [WeekTally]) {
  <div class="week-bars">
    for week in weeks {
      label = "Week of {locale.date(week.monday, :month_and_day)}: {week.tally.dropped} of {week.tally.given} dropped"
      <span
        class="track"
        class.unused={week.tally.given == 0}
        role="img"
        aria-label={label}
        data-tip={label}
      >
        <span style.height="{percent(week.tally)}%"></span>
      </span>
    }
  </div>
}

pub view RunnerTrend(runner_id: Text) {
  live kinds = Server.trends.by_kind(8, runner_id)

  if @kinds is some(all) and all.any(trend => trend.tally.dropped > 0) {
    <h3>"Dropped in the last 8 weeks"</h3>
    <dl class="runner-trend">
      for trend in all if trend.tally.dropped > 0 {
        <dt>{trend.kind.label}</dt>
        <dd><ShareBar tally={trend.tally}/></dd>
      }
    </dl>
  }
}
