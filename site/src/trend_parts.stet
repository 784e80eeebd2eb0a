// Small drawings of how often a kind of workout is dropped.
import locale
import widgets/tooltips
import ../../src/trends { Tally, WeekTally }

pub fn percent(tally: Tally) -> Int {
  if tally.given == 0 { 0 } else { (100 * tally.dropped + tally.given / 2) / tally.given }
}

expect percent(Tally { dropped: 2, given: 3 }) == 67

pub view ShareBar(tally: Tally) {
  <div class="share">
    <span class="track"><span style.width="{percent(tally)}%"></span></span>
    <span>"{tally.dropped} of {tally.given}"</span>
  </div>
}

// A column for each week, which is filled as far as that week's workouts were dropped.
pub view WeekBars(weeks: [WeekTally]) {
  <tooltips.HoverCard popup_label="Week by week" delay={300ms}>
    view label() {
      <span class="week-bars" role="group" aria-label="Week by week" tabindex="0">
        for week in weeks {
          <span
            class="track"
            class.unused={week.tally.given == 0}
            role="img"
            aria-label={figures_of(week)}
          >
            <span style.height="{percent(week.tally)}%"></span>
          </span>
        }
      </span>
    }
    for week in weeks { <div>{figures_of(week)}</div> }
  </tooltips.HoverCard>
}

fn figures_of(week: WeekTally) -> Text {
  monday = locale.date(week.monday, :month_and_day)
  "Week of {monday}: {week.tally.dropped} of {week.tally.given} dropped"
}

pub view RunnerTrend(runner_id: Text) {
  live kinds = Server.trends.by_kind(8, runner_id)

  if @kinds is some(all) and all.any(trend => trend.tally.dropped > 0) {
    <h3>"Dropped in the last 8 weeks"</h3>
    <dl class="runner-trend">
      for trend in all if trend.tally.dropped > 0 {
        <dt>{trend.kind.label}</dt>
        <dd><ShareBar tally={trend.tally}/></dd>
      }
    </dl>
  }
}
