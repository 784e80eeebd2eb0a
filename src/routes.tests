// Plays generated histories on the real server and on the model, which have to agree on what's
// allowed and on what's shown.
import calls { Edit, ExportCall, Seen }
import server/scenarios { TestClient, move_clock }
import ../share/availability { Availability }
import ../share/calendar { Day, Monday }
import ../share/shown_week { Status }
import ../share/training { Details, Kind, Minutes, Weekdays, Workout }
import ./coaching
import ./free_days
import ./main { play }
import ./model { Model, Outcome, Run, WeekIndex }
import ./samples { details_of, march }
import ./scenes { Pair, coached, finishing, saving_usual, signed_in, undoing }

type Pick = Int where 0 <= it <= 5
type Days = any_day | one(Day) | two(Day, Day)

type WorkoutStep =
  | flip_effort
  | rename
  | keep_to(Days)
  | resize(Length)
  | remove
  | put_first
  | undo
  | log(Day)

// There are few, so that a workout is often just as long as a day.
table Length | minutes: Minutes {
  short      | 30
  middling   | 45
  long       | 60
  longest    | 120
}

table Pause   | minutes: Int {
  a_moment    | 3
  a_while     | 6
  to_midnight | 900
  a_day       | 1_440
  three_days  | 4_320
}

table Place | zone: Str            | hours_ahead: Int {
  reykjavik | "Atlantic/Reykjavik" | 0
  honolulu  | "Pacific/Honolulu"   | -10
  tokyo     | "Asia/Tokyo"         | 9
}

type Step =
  | add(week: WeekIndex, is_hard: Bool, length: Length, days: Days)
  | copy_week(from: WeekIndex, to: WeekIndex)
  | tick(week: WeekIndex, day: Day, is_free: Bool)
  | set_time(week: WeekIndex, day: Day, length: Length?, ticks_first: Bool)
  | set_usual([(Bool, Length?); 7])
  | take_off(WeekIndex)
  | use_usual(WeekIndex)
  | on_workout(week: WeekIndex, pick: Pick, first: WorkoutStep, second: WorkoutStep)
  | pause(Pause)
  | fly(Place)

test "the server agrees with a plain model of three weeks" (rounds: [[Step; 10]; 8], home: Place)
    with scenarios {
  set_time_limit(5m)
  play(() => {
    var ann = coached("ann")
    ann.runner.send(Server.profile.set_time_zone(home.zone))
    today = (9 + home.hours_ahead).floor_div(24)
    var model = Model { minute: 9 * 60, hours_ahead: home.hours_ahead, today }
    for round, steps in rounds {
      for i, step in steps { take_step(edit ann, edit model, step, "{round}.{i}") }
      compare_weeks(ann, model)
      take_step(edit ann, edit model, :pause(:a_day), "")
    }

    compare_trends(ann, model)
  })
}

// The histories above seldom come back to one workout within minutes.
test "the server agrees with the model about each workout's ten minutes" (
  rounds: [(Bool, Pick, WorkoutStep); 12],
) with scenarios {
  set_time_limit(5m)
  play(() => {
    var ann = coached("ann"), model = Model { minute: 9 * 60, hours_ahead: 0, today: 0 }
    for title in ["A", "B"] {
      take_step(edit ann, edit model, :add(0, true, :short, :any_day), title)
    }

    for (begins_with_log, pick, second) in rounds {
      first: WorkoutStep = if begins_with_log { :log(0) } else { :undo }
      take_step(edit ann, edit model, :on_workout(0, pick, first, second), "")
      take_step(edit ann, edit model, :pause(:a_moment), "")
      compare_weeks(ann, model)
    }
  })
}

fn take_step(edit pair: Pair, edit model: Model, step: Step, new_title: Str) {
  Pair { coach, runner, id } = copy pair
  match step {
    :add(week, is_hard, length, days) => {
      run = Run {
        id: new_title,
        title: new_title,
        is_hard,
        minutes: length.minutes,
        weekdays: weekdays_of(days),
      }

      call = Server.coaching.add(id, march(1 + 7 * week), details_for(run))
      expect is_accepted(coach, call) == model.add(week, run)
    }
    :copy_week(from, to) => {
      call = Server.coaching.copy_week(id, march(1 + 7 * from), [id], march(1 + 7 * to))
      expect is_accepted(coach, call) == model.copy_week(from, to)
    }
    :tick(week, day, is_free) => {
      call = Server.free_days.set(march(1 + 7 * week + day), is_free)
      expect is_accepted(runner, call) == model.tick(7 * week + day, is_free)
    }
    :set_time(week, day, length, ticks_first) => {
      if ticks_first { take_step(edit pair, edit model, :tick(week, day, true), "") }
      call = Server.free_days.set_time(march(1 + 7 * week + day), length?.minutes)
      expect is_accepted(runner, call) == model.set_time(7 * week + day, length?.minutes)
    }
    :set_usual(drawn) => {
      var days = [Availability.busy; 7], ticks = [false; 7], times = Map<Int, Minutes>()
      for day, (is_free, length) in drawn {
        if not is_free { continue }
        days[day] = :free(length?.minutes)
        ticks[day] = true
        if length is some(it) { times[day] = it.minutes }
      }

      expect is_accepted(runner, saving_usual(runner, days)) == model.set_usual(ticks, times)
    }
    :take_off(week) => {
      call = Server.free_days.take_week_off(march(1 + 7 * week))
      expect is_accepted(runner, call) == model.take_off(week)
    }
    :use_usual(week) => {
      call = Server.free_days.use_usual(march(1 + 7 * week))
      expect is_accepted(runner, call) == model.use_usual(week)
    }
    :on_workout(week, pick, first, second) => {
      for it in [first, second] { take_workout_step(pair, edit model, week, pick, it) }
    }
    :fly(place) => {
      runner.send(Server.profile.set_time_zone(place.zone))
      model.fly(place.hours_ahead)
    }
    :pause(pause) => {
      move_clock(pause.minutes * 1m)
      model.pass(pause.minutes)
      pair = Pair { coach: signed_in("admin"), runner: signed_in("ann"), id }  // Sessions expire.
    }
  }
}

fn take_workout_step(
  pair: Pair,
  edit model: Model,
  week: WeekIndex,
  pick: Pick,
  step: WorkoutStep,
) {
  Pair { coach, runner, id } = pair
  monday = march(1 + 7 * week)
  entries = pair.week(monday).entries
  if entries.is_empty() { return }
  at = pick % entries.size
  (workout, run) = (entries[at].workout, copy model.weeks[week].runs[at])
  match step {
    :flip_effort => {
      changed = Run { ..run, is_hard: not run.is_hard }
      expect is_edited(pair, monday, workout, changed) == model.flip_effort(week, at)
    }
    :rename => {
      title = "Renamed at {model.minute}"
      expect is_edited(pair, monday, workout, Run { ..run, title }) == model.rename(week, at, title)
    }
    :keep_to(days) => {
      changed = Run { ..run, weekdays: weekdays_of(days) }
      expect is_edited(pair, monday, workout, changed) == model.keep_to(week, at, changed.weekdays)
    }
    :resize(length) => {
      changed = Run { ..run, minutes: length.minutes }
      expect is_edited(pair, monday, workout, changed) == model.resize(week, at, length.minutes)
    }
    :remove => {
      call = Server.coaching.remove(id, monday, Seen.of(workout))
      expect is_accepted(coach, call) == model.remove(week, at)
    }
    :put_first => {
      call = Server.coaching.move(id, monday, workout.id, entries[0].workout.id)
      expect is_accepted(coach, call) == model.put_first(week, at)
    }
    :undo => {
      call = undoing(entries[at], monday)
      expect is_accepted(runner, call) == model.undo(week, at)
    }
    :log(day) => {
      call = finishing(workout, 1 + 7 * week + day)
      expect is_accepted(runner, call) == model.log(at, 7 * week + day)
    }
  }
}

fn is_accepted<T: Owned>(client: TestClient, call: ExportCall<T>) -> Bool {
  status = client.post_call(call).status()
  expect status < 500  // That's what a change gets if it breaks one of the store's rules.
  status == 200
}

fn is_edited(pair: Pair, monday: Monday, workout: Workout, changed: Run) -> Bool {
  change = Edit.of(workout.details, details_for(changed))
  is_accepted(pair.coach, Server.coaching.update(pair.id, monday, workout.id, change))
}

fn weekdays_of(days: Days) -> Weekdays {
  match days {
    :any_day => [0, 1, 2, 3, 4, 5, 6]
    :one(day) => [day]
    :two(day, other) => [day, other]
  }
}

fn kind_for(is_hard: Bool) -> Kind {
  if is_hard { :tempo } else { :recovery }
}

fn details_for(run: Run) -> Details {
  Details {
    ..details_of(kind_for(run.is_hard)),
    title: run.title,
    minutes: run.minutes,
    days: run.weekdays,
  }
}

fn compare_weeks(pair: Pair, model: Model) {
  outcomes = model.outcomes()
  for index, week in model.weeks {
    shown = pair.week(march(1 + 7 * index))
    expect shown.entries.map(entry => (entry.workout.details, outcome_of(entry.status)))
      == week.runs.map(run => (details_for(run), outcomes[(index, run.id)]))
    for i, run in week.runs {
      age = run.first_logged_at.map(first => model.minute - first)
      expect match shown.entries[i].undo_time {
        :not_begun => age is none
        :running(_, left) => age == 10 - left.ms().ceil_div(60_000)
        :over => age is some(minutes) and minutes > 10
      }
    }

    var off = copy model, put_back = copy model
    expect shown.offers_week_off() == (off.take_off(index) and off.differs_from(model))
    expect shown.offers_usual_days() == (put_back.use_usual(index) and put_back.differs_from(model))

    for i, day in shown.days {
      expect day.availability == if week.is_free[i] { :free(week.times.get(i)) } else { :busy }
      expect day.missed.map(it => (it.title, it.kind, it.effort is :hard))
        == model.shown_miss(7 * index + i).map(it => (it.title, kind_for(it.is_hard), it.is_hard))
    }
  }
}

fn outcome_of(status: Status) -> Outcome {
  match status {
    :done(log) => :done(log.date.day - 1)
    :planned(date) => :planned(date.day - 1)
    :dropped(reason) => :dropped(reason)
    :waiting => :waiting
  }
}

fn compare_trends(pair: Pair, model: Model) {
  (shown, outcomes) = (pair.coach.send(Server.trends.by_kind(12, pair.id)), model.outcomes())
  for is_hard in [true, false] {
    var counted = List<Outcome>()
    for index, week in model.weeks {
      if not 0 <= model.today / 7 - index <= 11 { continue }
      for run in week.runs {
        if run.is_hard == is_hard { counted.push(outcomes[(index, run.id)]) }
      }
    }

    tally = shown.first_where(trend => trend.kind == kind_for(is_hard))?.tally
    expect (tally?.given else 0) == counted.count(it => it is not :waiting)
    expect (tally?.dropped else 0) == counted.count(it => it is :dropped(_))
  }
}
