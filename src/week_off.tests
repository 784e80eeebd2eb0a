// Taking a week off, and putting it back on the usual days.
import server/scenarios { move_clock }
import ../share/availability { Availability, FreeDays }
import ../share/calendar { Monday, date, march }
import ../share/shown_week { Status }
import ./coaching { Pair, coached }
import ./fitting { add, sized }
import ./free_days { tick, tick_for }
import ./logbook { log }
import ./main { play }

with scenarios

const anns_usual: FreeDays = [:free(45), :free(60), :busy, :free(45), :busy, :free(none), :busy]
const no_days: FreeDays = [Availability.busy; 7]

// The owner's example. Ann has ticked this week and saved it as usual, and the weeks of March 1 and
// 8 have the same three workouts.
fn ann_with_two_weeks() -> Pair {
  ann = coached("ann")
  for (day, minutes) in [(1, 45), (2, 60), (4, 45)] { tick_for(ann, day, minutes) }
  tick(ann, [6])
  ann.runner.send(Server.free_days.set_usual(anns_usual))
  for monday in [1, 8] {
    add(ann, monday, sized(:long_run, 120, days: [5, 6]))
    add(ann, monday, sized(:intervals, 60))
    add(ann, monday, sized(:easy_run, 40))
  }

  ann
}

fn days_in(pair: Pair, monday: Monday) -> List<Availability> {
  pair.week(monday).days.map(day => day.availability)
}

fn statuses_in(pair: Pair, monday: Monday) -> List<Status> {
  pair.week(monday).entries.map(entry => entry.status)
}

test "a week off in midweek leaves the days that have passed, and what was missed on them" {
  play(() => {
    ann = ann_with_two_weeks()
    log(ann, :easy_run, 1)
    move_clock(72h)
    as_it_was = ann.week()
    ann.runner.send(Server.free_days.take_week_off(march(1)))
    expect days_in(ann, march(1)) == [:free(45), :free(60), :busy, :busy, :busy, :busy, :busy]
    expect ann.week().days[..3] == as_it_was.days[..3]
    expect ann.week().days[1].missed?.title == "Intervals"
    expect statuses_in(ann, march(1))[..2] == [:dropped(:no_free_day), :dropped(:no_free_day)]
  })
}

test "a runner can still log a workout in a week off" {
  play(() => {
    ann = ann_with_two_weeks()
    ann.runner.send(Server.free_days.take_week_off(march(1)))
    log(ann, :intervals, 1)
    expect ann.week().entries.map(entry => entry.is_done()) == [false, true, false]
    expect days_in(ann, march(1)) == no_days
  })
}

test "only a runner takes a week off, from this one to 26 weeks on" {
  play(() => {
    ann = ann_with_two_weeks()
    for (caller, monday, refusal) in [
      (copy ann.runner, date("2027-09-06"), "You can plan up to 26 weeks ahead."),
      (copy ann.runner, date("2027-02-22"), "That week is over, so its days can't be changed."),
      (copy ann.coach, date("2027-03-08"), "Only runners tick days and log workouts."),
    ] {
      as_it_was = ann.week(monday)
      expect caller.send(Server.free_days.take_week_off(monday)) fails e and e.message == refusal
      expect ann.week(monday) == as_it_was
    }

    ann.runner.send(Server.free_days.take_week_off(date("2027-08-30")))
    expect days_in(ann, date("2027-08-30")) == no_days
  })
}
