// Taking a week off, and putting it back on the usual days.
import tasks
import server/scenarios { move_clock }
import ../share/availability { Availability, FreeDays }
import ../share/calendar { Monday, date, march }
import ../share/shown_week { Status }
import ./coaching { Pair, coached }
import ./fitting { add, sized }
import ./free_days { tick, tick_for }
import ./logbook { log }
import ./main { play }
import ./week { free_on }

with scenarios

const anns_usual: FreeDays = [:free(45), :free(60), :busy, :free(45), :busy, :free(none), :busy]
const no_days: FreeDays = [Availability.busy; 7]

// The owner's example. Ann has ticked this week and saved it as usual, and the weeks of March 1 and
// 8 have the same three workouts.
fn ann_with_two_weeks() -> Pair {
  ann = coached("ann")
  for (day, minutes) in [(1, 45), (2, 60), (4, 45)] { tick_for(ann, day, minutes) }
  tick(ann, [6])
  ann.runner.send(Server.free_days.set_usual(anns_usual))
  for monday in [1, 8] {
    add(ann, monday, sized(:long_run, 120, days: [5, 6]))
    add(ann, monday, sized(:intervals, 60))
    add(ann, monday, sized(:easy_run, 40))
  }

  ann
}

fn days_in(pair: Pair, monday: Monday) -> List<Availability> {
  pair.week(monday).days.map(day => day.availability)
}

fn statuses_in(pair: Pair, monday: Monday) -> List<Status> {
  pair.week(monday).entries.map(entry => entry.status)
}

test "a week off in midweek leaves the days that have passed, and what was missed on them" {
  play(() => {
    ann = ann_with_two_weeks()
    log(ann, :easy_run, 1)
    move_clock(72h)
    as_it_was = ann.week()
    ann.runner.send(Server.free_days.take_week_off(march(1)))
    expect days_in(ann, march(1)) == [:free(45), :free(60), :busy, :busy, :busy, :busy, :busy]
    expect ann.week().days[..3] == as_it_was.days[..3]
    expect ann.week().days[1].missed?.title == "Intervals"
    expect statuses_in(ann, march(1))[..2] == [:dropped(:no_free_day), :dropped(:no_free_day)]
  })
}

test "a runner can still log a workout in a week off" {
  play(() => {
    ann = ann_with_two_weeks()
    ann.runner.send(Server.free_days.take_week_off(march(1)))
    log(ann, :intervals, 1)
    expect ann.week().entries.map(entry => entry.is_done()) == [false, true, false]
    expect days_in(ann, march(1)) == no_days
  })
}

test "usual days in midweek are those saved now, and leave the days that have passed" {
  play(() => {
    ann = ann_with_two_weeks()
    move_clock(9 * 24h)
    ann.runner.send(Server.free_days.set_usual(free_on("..W...S")))
    as_it_was = ann.week(march(8))
    ann.runner.send(Server.free_days.use_usual(march(8)))
    expect ann.week(march(8)).days[..2] == as_it_was.days[..2]
    expect ann.week(march(8)).days[1].missed?.title == "Intervals"

    // It has begun, so it doesn't follow a later change.
    ann.runner.send(Server.free_days.set_usual(free_on()))
    expect days_in(ann, march(8))
      == [:free(45), :free(60), :free(none), :busy, :busy, :busy, :free(none)]
  })
}

test "workouts wait again if the usual days leave their week with no tick" {
  play(() => {
    ann = ann_with_two_weeks()
    ann.runner.send(Server.free_days.take_week_off(march(1)))
    move_clock(6 * 24h)
    ann.runner.send(Server.free_days.use_usual(march(1)))
    expect statuses_in(ann, march(1)) == [:waiting, :waiting, :waiting]
  })
}

test "only a runner takes a week off or puts it back, from this one to 26 weeks on" {
  play(() => {
    ann = ann_with_two_weeks()
    for (caller, monday, refusal) in [
      (copy ann.runner, date("2027-09-06"), "You can plan up to 26 weeks ahead."),
      (copy ann.runner, date("2027-02-22"), "That week is over, so its days can't be changed."),
      (copy ann.coach, date("2027-03-08"), "Only runners tick days and log workouts."),
    ] {
      as_it_was = ann.week(monday)
      expect caller.send(Server.free_days.take_week_off(monday)) fails e and e.message == refusal
      expect caller.send(Server.free_days.use_usual(monday)) fails e and e.message == refusal
      expect ann.week(monday) == as_it_was
    }

    ann.runner.send(Server.free_days.take_week_off(date("2027-08-30")))
    expect days_in(ann, date("2027-08-30")) == no_days
    ann.runner.send(Server.free_days.use_usual(date("2027-08-30")))
    expect days_in(ann, date("2027-08-30")) == anns_usual
  })
}

test "a runner with no usual days can't use them" {
  play(() => {
    bo = coached("bo", [:tempo])
    tick(bo, [2])
    if each(false, true) { bo.runner.send(Server.free_days.set_usual(no_days)) }
    as_it_was = bo.week()
    expect bo.runner.send(Server.free_days.use_usual(march(1))) fails e
      and e.message == "You have no usual days yet."
    expect bo.week() == as_it_was
  })
}

test "new usual days that race both buttons fill the week that's put back, and not the week off" {
  play(() => {
    ann = ann_with_two_weeks()
    tick(ann, [17])
    simulate(only: [], () => {
      _ = tasks.map_index(4, i => match i {
        0 => ann.runner.send(Server.free_days.take_week_off(march(8)))
        1 => ann.runner.send(Server.free_days.use_usual(march(15)))
        2 => ann.runner.send(Server.free_days.set_usual(free_on("..W...S")))
        else => ann.give(march(8), [:tempo])
      })
    })

    expect days_in(ann, march(8)) == no_days and days_in(ann, march(15)) == free_on("..W...S")
    expect ann.kinds(march(8)) == [:long_run, :intervals, :easy_run, :tempo]
  })
}
