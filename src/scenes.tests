// What scenes share. `play`, in main.tests, starts one, at 09:00 UTC on Monday, March 1. These
// helpers take a week as the date of its Monday, and a single day as its number in March.
//
// `Server.FILE.NAME(…)` makes the call that the page would. A client's `send` sends it and returns
// the result, or fails as it would on the page. `post_call` returns the whole reply.
import calls { Edit, ExportCall, Seen }
import test_tabs { BrowserTab, css }
import time
import server/scenarios {
  Checkpoint, Reply, TestClient, anonymous, as_user, becomes_true, checkpoint, last_as_reply,
  move_clock, wait,
}
import ../share/availability { Availability, FreeDays }
import ../share/calendar { Monday }
import ../share/joining { anyone_may_join }
import ../share/shown_week { Entry, ShownWeek }
import ../share/training { Details, Kind, Minutes, Workout }
import ./account
import ./coaching
import ./free_days
import ./logbook { WorkoutLog }
import ./people
import ./reset
import ./roles { Role }
import ./samples { details_of, march, usual_report }
import ./weeks

// ## Accounts

// The settings in `play` add an admin, who is `signed_in("admin")`.
pub fn signed_in(name: Str) -> TestClient {
  signing_in = Server.account.sign_in("{name}@example.com", "a-password")
  as_user(name).with_login(anonymous().post_call(signing_in))
}

pub fn joined(name: Str) -> TestClient {
  if not anyone_may_join { return invited(name).0 }
  since = checkpoint()
  _ = post_join(name, none)
  as_user(name).with_login(post_join(name, mailed_code(name, since)))
}

pub fn post_join(name: Str, code: Text?) -> Reply {
  anonymous().post_call(Server.account.join(name, "{name}@example.com", "a-password", code))
}

// Returns someone whom the head coach has invited, and their account's id.
pub fn invited(name: Str, role: Role = :runner) -> (TestClient, Text) {
  (admin, since) = (signed_in("admin"), checkpoint())
  admin.send(Server.people.invite(name, "{name}@example.com", role))
  anonymous().send(Server.reset.set_password(mailed_code(name, since), "a-password"))
  (signed_in(name), id_of(admin, name))
}

pub fn id_of(staff: TestClient, name: Str) -> Text {
  everyone = staff.send(Server.people.list())
  copy (everyone.first_where(it => it.email == "{name}@example.com") else panic("not listed")).id
}

// Returns the code in the newest mail to them, which starts with that or with a link that ends in
// it.
pub fn mailed_code(name: Str, since: Checkpoint) -> Text {
  to_them: Text = "MAIL {name.lower_ascii()}@example.com"
  expect becomes_true(20s, () => not since.outgoing_calls(to_them).is_empty())
  line = copy last_as_reply(since.outgoing_calls(to_them)).body.lines()[0]
  Text(line.cut('#').1 else line)
}

pub fn join_by_form(tab: BrowserTab, name: Str) {
  if not anyone_may_join {
    _ = invited(name)
    return sign_in_by_form(tab, name, "a-password")
  }

  tab.click("Create an account")
  tab.type("Email", "{name}@example.com")
  tab.type("Name", name)
  tab.type("Password", "a-password")
  since = checkpoint()
  tab.click("Join")
  tab.type("Code", mailed_code(name, since))
  tab.click("Join")
}

pub fn sign_in_by_form(tab: BrowserTab, name: Str, password: Str) {
  tab.type("Email", "{name}@example.com")
  tab.type("Password", password)
  tab.click("Sign in")
}

// ## A runner and their coach

// A runner, and the head coach who plans for them.
pub data Pair { coach: TestClient, runner: TestClient, id: Text }

// Invites a runner, and gives them a workout of each of these kinds in the week of March 1.
pub fn coached(name: Str, kinds: [Kind] = []) -> Pair {
  (runner, id) = invited(name)
  pair = Pair { coach: signed_in("admin"), runner, id }
  pair.give(march(1), kinds)
  pair
}

pub const anns_usual: FreeDays = [:free(45), :free(60), :busy, :free(45), :busy, :free(none), :busy]

// Ann has ticked this week and saved it as usual, and the weeks of March 1 and 8 have the same
// three workouts.
pub fn ann_with_two_weeks() -> Pair {
  ann = coached("ann")
  for (day, minutes) in [(1, 45), (2, 60), (4, 45)] { ann.tick_for(day, minutes) }
  ann.tick([6])
  save_usual(ann.runner, anns_usual)
  for monday in [march(1), march(8)] {
    ann.give_one(monday, details_of(:long_run, minutes: 120, days: [5, 6]))
    ann.give_one(monday, details_of(:intervals, minutes: 60))
    ann.give_one(monday, details_of(:easy_run, minutes: 40))
  }

  ann
}

// Ann has five workouts this week, two of them kept to certain days, and four of her days have
// times.
pub fn ann_with_a_tight_week() -> Pair {
  ann = coached("ann")
  for details in [
    details_of(:long_run, minutes: 120, days: [5, 6]),
    details_of(:intervals, minutes: 60, days: [1, 3]),
    details_of(:tempo, minutes: 45),
    details_of(:easy_run, minutes: 40),
    details_of(:recovery, minutes: 30),
  ] {
    ann.give_one(march(1), details)
  }

  for (day, minutes) in [(1, 45), (2, 60), (4, 45), (6, 90)] { ann.tick_for(day, minutes) }
  ann.tick([7])
  ann
}

// ## What the coach does

pub fn Pair.give(self, monday: Monday, kinds: [Kind]) {
  for kind in kinds { @give_one(monday, details_of(kind)) }
}

pub fn Pair.give_one(self, monday: Monday, details: Details) {
  @coach.send(Server.coaching.add(@id, monday, details))
}

// Edits their workout of this kind in the week of March 1.
pub fn Pair.rewrite(self, kind: Kind, details: Details) {
  workout = @workout(kind)
  _ = @coach.send(
    Server.coaching.update(@id, march(1), workout.id, Edit.of(workout.details, details))
  )
}

// ## What the runner does

pub fn Pair.tick(self, days: [time.Day]) {
  for day in days { @runner.send(Server.free_days.set(march(day), true)) }
}

// Ticks a day, and says how long they have on it.
pub fn Pair.tick_for(self, day: time.Day, minutes: Minutes?) {
  @tick([day])
  @runner.send(Server.free_days.set_time(march(day), minutes))
}

pub fn save_usual(runner: TestClient, days: FreeDays) { runner.send(saving_usual(runner, days)) }

// The call that saves usual days, from a screen that's up to date.
pub fn saving_usual(runner: TestClient, days: FreeDays) -> ExportCall<()> {
  Server.free_days.set_usual(days, Seen.of(runner.send(Server.weeks.mine(none)).usual_days))
}

// Logs their workout of this kind.
pub fn Pair.log(self, kind: Kind, day: time.Day) {
  @runner.send(finishing(@workout(kind, march(day).monday()), day))
}

pub fn finishing(workout: Workout, day: time.Day) -> ExportCall<()> {
  Server.logbook.finish(Seen.of(workout), march(day), usual_report)
}

// If the workout isn't finished, this names a log that was never made.
pub fn undoing(entry: Entry, monday: Monday = march(1)) -> ExportCall<()> {
  (date, report, logged_at) = match entry.status {
    :done(shown) => (shown.date, copy shown.report, shown.logged_at)
    else => (monday, copy usual_report, Moment.epoch())
  }

  Server.logbook.undo(Seen.of(WorkoutLog { workout_id: entry.workout.id, date, report, logged_at }))
}

// ## What the server sends the runner

pub fn Pair.week(self, monday: Monday = march(1)) -> ShownWeek {
  @runner.send(Server.weeks.mine(monday))
}

pub fn Pair.kinds(self, monday: Monday = march(1)) -> List<Kind> {
  @week(monday).entries.map(entry => entry.workout.details.kind)
}

pub fn Pair.workout(self, kind: Kind, monday: Monday = march(1)) -> Workout {
  entry = @week(monday).entries.first_where(it => it.workout.details.kind == kind)
  copy (entry else panic("they have none of that kind")).workout
}

pub fn Pair.days(self, monday: Monday = march(1)) -> FreeDays {
  var days = [Availability.busy; 7]
  for i, day in @week(monday).days { days[i] = day.availability }
  days
}

pub fn Pair.day(self, day: time.Day) -> Availability {
  @days(march(day).monday())[calendar.day_of(march(day))]
}

// ## On the page

// What's on each of the seven days, as "Tempo", "missed Tempo", "Rest" or "" for a busy day.
pub fn board(tab: BrowserTab) -> List<Text> {
  List.filled_by(7, day => {
    titles = tab.texts(css(".day:nth-child({day + 1}) :is(strong, .rest)"))
    missed = tab.texts(css(".day:nth-child({day + 1}) s")).map(title => "missed {title}")
    (titles + missed).join(", ")
  })
}

// Checks the runner's screen and the coach's. `dropped` has each title, and then its reason.
pub fn Pair.expect_both_see(
  self,
  days: List<Text>,
  dropped: List<Text> = [],
  monday: Monday = march(1),
) {
  query = "?week={monday}"
  for tab in [@runner.open_tab("/{query}"), @coach.open_tab("/runners/{@id}{query}")] {
    expect board(tab) == days
    expect tab.texts(css(".dropped li > *")) == dropped
    tab.close()
  }
}

pub fn enter_time(tab: BrowserTab, weekday: Str, text: Str) {
  tab.type("Minutes on {weekday}", text)
  tab.press("enter")
}

// ## The turn of the week

// Goes from the start of a scene to 23:58 on its first Sunday.
pub fn move_to_just_before_sunday_midnight() { move_clock(6 * 24h + 14h + 58m) }

// Goes on from there, and gives an open page its minute to notice.
pub fn pass_midnight() {
  move_clock(4m)
  wait(1m)
}
