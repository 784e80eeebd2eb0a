// Every runner's week, side by side.
import avatar { Avatar }
import fields
import icons { Icon }
import time { Date }
import extra/data_table
import ../../share/calendar { date_of }
import ../../share/shown_week { ShownDay, ShownWeek }
import ../../src/squad { SquadWeek }
import ./layout { Shell }
import ./week_nav { WeekNav }
import ./words

view SquadScreen(week: Date? = none) at "/runners" in Shell {
  live everyone = await Server.squad.week(week)
  live emails = await Server.squad.emails()

  <title>"Runners"</title>
  <main class="flow">
    <header>
      <hgroup>
        <h1>{words.week_name(@everyone.monday, @everyone.today)}</h1>
        <p>
          "{words.week_dates(@everyone.monday)} · {@everyone.runners.size.with_noun("runner", "runners")}"
        </p>
      </hgroup>
      <WeekNav path="/runners" monday={@everyone.monday} today={@everyone.today}/>
    </header>
    if @everyone.runners.is_empty() {
      <div class="empty">
        <p>"You have no runners yet. Send them this site's address, or invite them by email."</p>
        <a class="button primary" href="/people">"Invite a runner"</a>
      </div>
    } else {
      <Totals runners={@everyone.runners}/>
      <SquadTable everyone={@everyone} emails={@emails} key={@everyone.monday}/>
    }
  </main>
}

view Totals(runners: [ShownWeek]) {
  live entries = runners.flat_map(week => week.entries)

  <dl class="stats">
    <div><dt>"Workouts done"</dt><dd>"{@entries.count(entry => entry.is_done())}"</dd></div>
    <div>
      <dt>"Still to come"</dt><dd>"{@entries.count(entry => entry.status is :planned(_))}"</dd>
    </div>
    <div><dt>"Dropped"</dt><dd>"{@entries.count(entry => entry.is_dropped())}"</dd></div>
    <div>
      <dt>"Runners with no plan"</dt><dd>"{runners.count(week => week.entries.is_empty())}"</dd>
    </div>
    <div>
      <dt>"Runners with no days ticked"</dt><dd>"{runners.count(week => week.is_waiting())}"</dd>
    </div>
  </dl>
}

const usual_page_size = data_table.Query {}.page_size

// What the table sorts and searches by.
data Row { id: Text, name: Text, email: Text, dropped: Int }

Row is fields.Fields

view SquadTable(everyone: SquadWeek, emails: Map<Text, Text>) {
  live weeks = Map.of(everyone.runners, week => (week.runner_id, week))

  // A new runner's week can come a moment before their address, and their row waits for that.
  live rows = everyone.runners.filter_map(week => emails.get(week.runner_id).map(email => Row {
    id: week.runner_id,
    name: week.runner_name,
    email,
    dropped: week.dropped().size,
  }))

  live table = data_table.table(@rows, row => row.id, columns(everyone), default_sort: "name")

  <div class="stack">
    <div class="row prompt"><data_table.Search table={@table} label="Find a runner"/><Legend/></div>
    <data_table.Table table={@table} label="Runners" class="squad">
      view cell(row, field) {
        if @weeks.get(row.id) is some(week) { <Cell week={week} email={row.email} field={field}/> }
      }
    </data_table.Table>
    // A squad that fits the usual page may still need several of the size that the coach chose.
    if @rows.size > min(usual_page_size, @table.shown_query.page_size) {
      <data_table.Footer table={@table}/>
    }
  </div>
}

// A day's field is its date.
fn columns(everyone: SquadWeek) -> List<data_table.Column> {
  var all: List<data_table.Column> = [
    data_table.column("name", "Runner", cell_class: "wrap", also_shows: ["email"]),
  ]
  for day in 0..7 {
    date = date_of(everyone.monday, day)
    label = if date == everyone.today { "Today" } else { "{words.short_weekday(date)} {date.day}" }
    cell_class: HtmlName = if date == everyone.today { "day-cell today-cell" } else { "day-cell" }

    all.push(data_table.column("{date}", label, cell_class: cell_class, has_data: false))
  }

  all.push(data_table.column("dropped", "Dropped", cell_class: "dropped-cell", searchable: false))
  all
}

view Cell(week: ShownWeek, email: Str, field: Str) {
  match field {
    "name" => <RunnerLink week={week} email={email}/>
    "dropped" => {
      for entry in week.dropped() key entry.workout.id {
        <span class="lost">{entry.workout.details.title}</span>
      }
    }
    else => {
      if week.days.first_where(day => day.date == Date.parse(field)) is some(day) {
        <DayCell day={day}/>
      }
    }
  }
}

view RunnerLink(week: ShownWeek, email: Str) {
  <div class="runner">
    <Avatar name={week.runner_name}/>
    <div>
      <a class="row-link" href="/runners/{week.runner_id}?week={week.monday}">{week.runner_name}</a>
      <span class="email">{email}</span>
      if week.entries.is_empty() {
        <small class="warning">"No workouts"</small>
      } else if week.is_waiting() {
        <small class="warning">"No days ticked"</small>
      } else {
        <small class="muted">
          "{week.entries.count(entry => entry.is_done())} of {week.entries.size} done"
        </small>
      }
    </div>
  </div>
}

view DayCell(day: ShownDay) {
  for entry in day.entries key entry.workout.id {
    details = entry.workout.details
    <span class="pill effort-{details.effort.name}" class.done={entry.is_done()}>
      if entry.workout.is_hard() { <Icon name={icons.zap}/> }
      <span class="title">{details.title}</span>
      <span class="sr-only">
        " ({details.effort.name}{if entry.is_done() { ", done" } else { "" }})"
      </span>
    </span>
  }
  if day.missed is some(miss) {
    <span class="pill missed">"Missed " <s>{miss.title}</s></span>
  } else if day.entries.is_empty() and day.availability.is_free() {
    <span class="pill muted">"Rest"</span>
  }
}

view Legend() {
  <div class="row legend" aria-hidden="true">
    <span class="pill effort-hard"><Icon name={icons.zap}/>"Hard"</span>
    <span class="pill effort-easy">"Easy"</span>
    <span class="pill effort-hard done"><Icon name={icons.zap}/>"Hard, done"</span>
    <span class="pill effort-easy done">"Easy, done"</span>
  </div>
}
