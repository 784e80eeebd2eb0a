import tasks
import server/scenarios { move_clock, wait }
import ../share/calendar { date, march }
import ./coaching { Pair, coached }
import ./main { play }
import ./profile
import ./week { free_on }

with scenarios

// Ticks these days of March.
pub fn tick(pair: Pair, days: [time.Day]) {
  for day in days { pair.runner.send(Server.free_days.set(march(day), true)) }
}

fn free_in(pair: Pair, monday: time.Day) -> List<Int> {
  pair.week(march(monday)).days
    .filter(day => day.availability.is_free())
    .map(day => Int(day.date.day))
}

test "ticks from several devices at once are all kept, beside the coach's changes" {
  play(() => {
    ann = coached("ann")
    simulate(only: [], () => {
      _ = tasks.map_index(6, i => if i < 4 {
        tick(ann, [1 + 2 * i])
      } else {
        ann.give(march(1), [:tempo])
      })
    })

    expect free_in(ann, 1) == [1, 3, 5, 7]
    expect ann.week().entries.map(entry => entry.date()) == [some(march(1)), some(march(3))]
  })
}

test "a day can be ticked until it ends where the runner is" {
  play(() => {
    ann = coached("ann")
    ann.runner.send(Server.profile.set_time_zone("Asia/Tokyo"))
    wait(5h)
    tick(ann, [1])
    wait(1h)
    expect ann.runner.send(Server.free_days.set(march(1), false)) fails e
      and e.message == "That day has already passed."
  })
}

test "nobody ticks a day that's years away, and a coach has no days to tick" {
  play(() => {
    ann = coached("ann")
    expect ann.runner.send(Server.free_days.set(date("2030-01-01"), true)) fails e
      and e.message.contains("26 weeks ahead")
    expect ann.coach.send(Server.free_days.set(march(2), true)) fails e and e.kind is :forbidden
    expect ann.coach.send(Server.free_days.set_usual(free_on())) fails e and e.kind is :forbidden
  })
}

test "usual days fill the runner's coming weeks, but not this one or one that they've ticked" {
  play(() => {
    (ann, bo) = (coached("ann", [:tempo]), coached("bo"))
    for pair in [copy ann, copy bo] { pair.give(march(8), [:tempo]) }
    tick(ann, [15])
    ann.runner.send(Server.free_days.set_usual(free_on(".T...S.")))
    ann.give(march(22), [:tempo])
    expect [1, 8, 15, 22].map(monday => free_in(ann, monday)) == [[], [9, 13], [15], [23, 27]]
    expect free_in(bo, 8).is_empty()
  })
}

test "new usual days leave alone the weeks that have begun, even those with nothing saved" {
  play(() => {
    ann = coached("ann")
    ann.runner.send(Server.free_days.set_usual(free_on("M...F..")))
    move_clock(16 * 24h)
    for free in ["..W....", ".T...S."] {
      ann.runner.send(Server.free_days.set_usual(free_on(free)))
    }

    ann.give(march(15), [:tempo])
    expect [1, 8, 15, 22].map(monday => free_in(ann, monday)) == [[], [8, 12], [15, 19], [23, 27]]
  })
}

test "a runner who has unticked every day has their workouts dropped" {
  play(() => {
    ann = coached("ann", [:tempo])
    tick(ann, [2])
    ann.runner.send(Server.free_days.set(march(2), false))
    expect ann.week().entries[0].status == :dropped(:no_free_day)
  })
}
