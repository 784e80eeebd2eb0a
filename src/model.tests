// A plain model of one runner's first three weeks, written from NOTES.md. It has one long calendar,
// whose day 0 is March 1. Unlike the server, it writes down each miss as its day ends, and fills in
// the usual days as they're saved.
import ../share/shown_week { DropReason }
import ../share/training { Minutes, Weekdays }

pub type WeekIndex = Int where 0 <= it <= 2
pub type Outcome = done(Int) | planned(Int) | dropped(DropReason) | waiting

// `id` is the title that it was added with.
pub data Run {
  id: Text,
  title: Text,
  is_hard: Bool,
  minutes: Minutes,
  weekdays: Weekdays,
  done_on: Int? = none,
  first_logged_at: Int? = none,
}

pub data ModelWeek {
  runs: List<Run> = [],
  is_free: [Bool; 7] = [false; 7],
  times: Map<Int, Minutes> = Map(),  // by weekday, for each day that has a limit
  has_own_days: Bool = false,
}

pub data Model {
  minute: Int,       // since March 1 began in UTC
  hours_ahead: Int,  // of UTC, where the runner is
  today: Int,
  weeks: List<ModelWeek> = List.filled(3, ModelWeek {}),
  missed: Map<Int, Run> = Map(),    // as it was when the day ended, by day
  usual: ModelWeek = ModelWeek {},  // It has only ticks and times.
}

pub fn Model.is_over(self, week: WeekIndex) -> Bool { @today >= 7 * week + 7 }

// What becomes of each workout, by its week and its id.
pub fn Model.outcomes(self) -> Map<(Int, Text), Outcome> {
  var taken = Set<Int>(), hard = Set<Int>(), outcomes = Map<(Int, Text), Outcome>()
  for index, week in @weeks {
    for run in week.runs {
      day = run.done_on else continue
      outcomes[(index, run.id)] = :done(day)
      taken.add(day)
      if run.is_hard { hard.add(day) }
    }
  }

  for index, week in @weeks {
    for run in week.runs.filter(it => it.done_on is none) {
      days = List.filled_by(7, day => 7 * index + day)
      open = days.filter(day => day >= @today and week.is_free[day % 7] and not taken.has(day))
      own = open.filter(day => run.weekdays.has(day % 7))
      apart = own.filter(day => not (run.is_hard and (hard.has(day - 1) or hard.has(day + 1))))
      suitable = apart.filter(day => (week.times.get(day % 7) else 1_440) >= run.minutes)
      if suitable.first() is some(day) {
        outcomes[(index, run.id)] = :planned(day)
        taken.add(day)
        if run.is_hard { hard.add(day) }
      } else {
        reason: DropReason = if open.is_empty() {
          :no_free_day
        } else if own.is_empty() {
          :none_of_its_days
        } else if apart.is_empty() {
          :beside_hard_day
        } else {
          :too_short(run.minutes, apart.map(day => week.times[day % 7]).sorted()[apart.size - 1])
        }

        outcomes[(index, run.id)] = @left_out(index, reason)
      }
    }
  }

  outcomes
}

fn Model.left_out(self, week: WeekIndex, reason: DropReason) -> Outcome {
  if @is_over(week) { return :dropped(:week_over) }
  if not @weeks[week].has_own_days and not @weeks[week].is_free.has(true) { return :waiting }
  :dropped(reason)
}

pub fn Model.pass(edit self, minutes: Int) {
  @minute += minutes
  while @minute + 60 * @hours_ahead >= (@today + 1) * 24 * 60 {
    outcomes = @outcomes()
    for index, week in @weeks {
      for run in week.runs {
        if outcomes[(index, run.id)] == :planned(@today) { @missed[@today] = run }
      }
    }

    @today += 1
  }
}

pub fn Model.fly(edit self, hours_ahead: Int) {
  @hours_ahead = hours_ahead
  @pass(0)  // It may be tomorrow there.
}

pub fn Model.shown_miss(self, day: Int) -> Run? {
  (miss, runs) = (try @missed.get(day), @weeks[day / 7].runs)
  run = try runs.first_where(it => it.id == miss.id)
  was_run_by_then = run.done_on is some(done) and done <= day
  if was_run_by_then or runs.any(it => it.done_on == day) { none } else { miss }
}

// Whether the runner could tell the two apart: by a tick or a time, by whether a new workout would
// wait, or by what new usual days would do.
pub fn Model.differs_from(self, other: Model) -> Bool { @probe() != other.probe() }

fn Model.probe(self) -> List<(Bool, Minutes?, Outcome)> {
  var with_new_usual = copy self, seen = List<(Bool, Minutes?, Outcome)>()
  _ = with_new_usual.set_usual([true; 7], Map.of([0, 1, 2, 3, 4, 5, 6], day => (day, Minutes(1))))
  for model in [copy self, with_new_usual] {
    for day in 0..21 {
      week = model.weeks[day / 7]
      left_out = model.left_out(day / 7, :no_free_day)
      seen.push((week.is_free[day % 7], week.times.get(day % 7), left_out))
    }
  }

  seen
}

// ## Changes
// Each returns whether it was allowed.

pub fn Model.add(edit self, week: WeekIndex, take run: Run) -> Bool {
  if @is_over(week) or @weeks[week].runs.size == 14 { return false }
  @weeks[week].runs.push(run)
  true
}

pub fn Model.flip_effort(edit self, week: WeekIndex, at: Size) -> Bool {
  if @is_over(week) or @weeks[week].runs[at].done_on is not none { return false }
  @weeks[week].runs[at].is_hard = not @weeks[week].runs[at].is_hard
  true
}

pub fn Model.rename(edit self, week: WeekIndex, at: Size, title: Str) -> Bool {
  if @is_over(week) or @weeks[week].runs[at].done_on is not none { return false }
  @weeks[week].runs[at].title = title
  true
}

pub fn Model.keep_to(edit self, week: WeekIndex, at: Size, weekdays: Weekdays) -> Bool {
  if @is_over(week) or @weeks[week].runs[at].done_on is not none { return false }
  @weeks[week].runs[at].weekdays = weekdays
  true
}

pub fn Model.resize(edit self, week: WeekIndex, at: Size, minutes: Minutes) -> Bool {
  if @is_over(week) or @weeks[week].runs[at].done_on is not none { return false }
  @weeks[week].runs[at].minutes = minutes
  true
}

pub fn Model.remove(edit self, week: WeekIndex, at: Size) -> Bool {
  if @is_over(week) or @weeks[week].runs[at].done_on is not none { return false }
  removed = @weeks[week].runs.remove(at)

  // Its misses go with it, and don't pass to a later copy that has the same id.
  @missed.retain((day, miss) => day / 7 != week or miss.id != removed.id)
  true
}

pub fn Model.put_first(edit self, week: WeekIndex, at: Size) -> Bool {
  if @is_over(week) { return false }
  run = @weeks[week].runs.remove(at)
  @weeks[week].runs.insert(0, run)
  true
}

pub fn Model.copy_week(edit self, from: WeekIndex, to: WeekIndex) -> Bool {
  if @is_over(to) or @weeks[from].runs.is_empty() or not @weeks[to].runs.is_empty() { return false }
  @weeks[to].runs =
    @weeks[from].runs.map(run => Run { ..run, done_on: none, first_logged_at: none })
  true
}

pub fn Model.tick(edit self, day: Int, is_free: Bool) -> Bool {
  if day < @today { return false }
  @weeks[day / 7].is_free[day % 7] = is_free
  if not is_free { _ = @weeks[day / 7].times.swap_remove(day % 7) }
  @weeks[day / 7].has_own_days = true
  true
}

pub fn Model.set_time(edit self, day: Int, minutes: Minutes?) -> Bool {
  edit week = @weeks[day / 7]
  if day < @today or not week.is_free[day % 7] { return false }
  _ = week.times.swap_remove(day % 7)
  if minutes is some(time) { week.times[day % 7] = time }
  week.has_own_days = true
  true
}

pub fn Model.set_usual(edit self, days: [Bool; 7], times: Map<Int, Minutes>) -> Bool {
  @usual = ModelWeek { is_free: days, times }
  for week in 0..3 {
    if 7 * week > @today and not @weeks[week].has_own_days {
      @weeks[week].is_free = days
      @weeks[week].times = times
    }
  }

  true
}

pub fn Model.take_off(edit self, week: WeekIndex) -> Bool {
  if @is_over(week) { return false }
  for day in 7 * week..7 * week + 7 { _ = @tick(day, false) }
  true
}

pub fn Model.use_usual(edit self, week: WeekIndex) -> Bool {
  if @is_over(week) or not @usual.is_free.has(true) { return false }
  for weekday in 0..7 {
    _ = @tick(7 * week + weekday, @usual.is_free[weekday])
    _ = @set_time(7 * week + weekday, @usual.times.get(weekday))
  }

  @weeks[week].has_own_days = false
  true
}

pub fn Model.log(edit self, at: Size, day: Int) -> Bool {
  edit run = @weeks[day / 7].runs[at]
  if day > @today or run.done_on is not none { return false }
  run.done_on = day
  if run.first_logged_at is none { run.first_logged_at = @minute }
  true
}

pub fn Model.undo(edit self, week: WeekIndex, at: Size) -> Bool {
  edit run = @weeks[week].runs[at]
  first = run.first_logged_at else return false
  if run.done_on is none or @minute > first + 10 { return false }
  run.done_on = none
  true
}
