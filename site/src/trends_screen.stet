// Which kinds of workout keep falling out, across all the runners.
import fields
import extra/data_table
import widgets/tabs
import ../../src/trends { KindTrend, RunnerTally, WeekCount }
import ./layout { Shell }
import ./trend_parts { ShareBar, WeekBars, percent }

const spans: List<WeekCount> = [1, 4, 8, 12]

view TrendsScreen(edit weeks: WeekCount = 8) at "/falling-out" in Shell {
  live kinds = await Server.trends.by_kind(@weeks, none)

  <title>"What keeps falling out"</title>
  <main class="flow">
    <hgroup>
      <h1>"What keeps falling out"</h1>
      <p>
        "A workout has fallen out if its week ended without it, or if it no longer fits this week."
      </p>
    </hgroup>
    <tabs.Tabs
      id="span"
      aria-label="Period"
      items={spans}
      selected={@weeks}
      on.select={@weeks = value}
    >
      view label(count) {
        if count == 1 { "This week" } else { "{count} weeks" }
      }
    </tabs.Tabs>
    <tabs.Panel id="span" class="stack">
      if @kinds.first() is some(worst) {
        <Headline worst={worst}/>
        <TrendTable kinds={@kinds}/>
      } else {
        <p class="empty">
          "There's nothing to count until your runners have workouts and free days."
        </p>
      }
    </tabs.Panel>
  </main>
}

view Headline(worst: KindTrend) {
  <div class="banner">
    if worst.tally.dropped == 0 {
      <h2>"Nothing has fallen out"</h2>
    } else {
      <p class="eyebrow">"Dropped most often"</p>
      <h2>{worst.kind.label}</h2>
      <p>
        "{worst.tally.dropped} of {worst.tally.given} fell out, for {worst.runners.size.with_noun("runner", "runners")}."
      </p>
    }
  </div>
}

// What the table sorts by.
data Row { kind: Text, dropped: Int, percent: Int }

Row is fields.Fields

view TrendTable(kinds: [KindTrend]) {
  live rows = kinds.map(it => Row {
    kind: it.kind.label,
    dropped: it.tally.dropped,
    percent: percent(it.tally),
  })

  live columns = [
    data_table.column("kind", "Kind"),
    data_table.column("dropped", "Dropped"),
    data_table.column("percent", "Share"),
    data_table.column("weeks", "Week by week", has_data: false),
    data_table.column("runners", "Whose", cell_class: "wrap", has_data: false),
  ]
  live table = data_table.table(@rows, row => row.kind, @columns)

  <data_table.Table table={@table} label="Kinds of workout" class="trends">
    view cell(row, field) {
      trend = kinds.first_where(it => it.kind.label == row.kind) else return
      match field {
        "kind" => <strong>{row.kind}</strong>
        "dropped" => <ShareBar tally={trend.tally}/>
        "percent" => <span class="percent">"{row.percent}%"</span>
        "weeks" => <WeekBars weeks={trend.weeks}/>
        else => if row.dropped > 0 { <RunnerLinks runners={trend.runners}/> }
      }
    }
  </data_table.Table>
}

const max_runners_named = 3

view RunnerLinks(runners: [RunnerTally]) {
  var shows_all = false

  <div class="row whose">
    for i, runner in runners if @shows_all or i < max_runners_named {
      <a class="badge" href="/runners/{runner.id}">"{runner.name} × {runner.dropped}"</a>
    }
    if runners.size > max_runners_named and not @shows_all {
      <button class="link" on.click={@shows_all = true}>
        "{runners.size - max_runners_named} more"
      </button>
    }
  </div>
}
