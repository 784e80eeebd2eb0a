// How the runner and the coach see workouts fitted to the coach's days and the runner's time.
import calls { Seen }
import test_tabs
import server/scenarios { move_clock }
import ../share/training { Report }
import ./coaching
import ./logbook
import ./main { play }
import ./samples { details_of, march }
import ./scenes { Pair, ann_with_a_tight_week, coached, enter_time }
import ./trends

with scenarios

const beside_hard = "Each day that it could have had is next to a hard day."

// She ran on Monday, and missed Tuesday's intervals.
fn anns_wednesday() -> Pair {
  ann = ann_with_a_tight_week()
  ann.log(:easy_run, 1)
  move_clock(48h)
  ann
}

test "each workout goes on the earliest of its days that's long enough" with test_tabs {
  play(() => {
    ann = ann_with_a_tight_week()
    for minutes in [90, 119] {
      ann.tick_for(6, minutes)
      ann.expect_both_see(["Easy run", "Intervals", "", "Tempo", "", "Recovery", "Long run"])
    }

    ann.tick_for(6, 120)
    ann.expect_both_see(["Easy run", "Intervals", "", "Tempo", "", "Long run", "Recovery"])
  })
}

test "a missed workout that's too long for its other day comes back if either gives way"
    with test_tabs {
  play(() => {
    ann = anns_wednesday()
    ann.expect_both_see(
      ["Easy run", "missed Intervals", "", "Tempo", "", "Recovery", "Long run"],
      dropped: ["Intervals", "It needs 60 minutes, and the most it could have had is 45."],
    )
    expect ann.coach.send(Server.trends.by_kind(1, none))[0].tally.dropped == 1

    if each(true, false) {
      enter_time(ann.runner.open_tab("/"), "Thursday", "60")
    } else {
      ann.rewrite(:intervals, details_of(:intervals, minutes: 45, days: [1, 3]))
    }

    ann.expect_both_see(
      ["Easy run", "missed Intervals", "", "Intervals", "", "Recovery", "Long run"],
      dropped: ["Tempo", beside_hard],
    )
  })
}

test "new days leave a miss as it was, and a log may be on any day and of any length"
    with test_tabs {
  play(() => {
    ann = anns_wednesday()
    ann.rewrite(:intervals, details_of(:intervals, minutes: 60, days: [4]))
    ann.expect_both_see(
      ["Easy run", "missed Intervals", "", "Tempo", "", "Recovery", "Long run"],
      dropped: ["Intervals", "None of its days is still free."],
    )
    expect ann.coach.send(Server.trends.by_kind(1, none))[0].tally.dropped == 1

    if each(false, true) { ann.tick_for(3, 20) }
    report = Report { minutes: 75, feeling: :fine }
    ann.runner.send(Server.logbook.finish(Seen.of(ann.workout(:intervals)), march(3), report))
    ann.expect_both_see(
      ["Easy run", "missed Intervals", "Intervals", "Recovery", "", "Rest", "Long run"],
      dropped: ["Tempo", beside_hard],
    )
  })
}

test "a workout's only day is safe once the coach ranks it first" with test_tabs {
  play(() => {
    ann = coached("ann", [:tempo])
    ann.give_one(march(1), details_of(:intervals, minutes: 40, days: [1]))
    ann.tick([1, 2, 3, 4, 5, 6, 7])
    ann.expect_both_see(["Tempo", "Rest", "Rest", "Rest", "Rest", "Rest", "Rest"], dropped: [
      "Intervals",
      beside_hard,
    ])

    (intervals, tempo) = (ann.workout(:intervals), ann.workout(:tempo))
    ann.coach.send(Server.coaching.move(ann.id, march(1), intervals.id, tempo.id))
    ann.expect_both_see(["Rest", "Intervals", "Rest", "Tempo", "Rest", "Rest", "Rest"])
  })
}

test "a Sunday that's too short for its hard workout frees the Monday after it" with test_tabs {
  play(() => {
    ann = coached("ann")
    for day in 1..=14 { ann.tick([day]) }
    ann.give_one(march(1), details_of(:long_run, minutes: 120, days: [6]))
    ann.give_one(march(8), details_of(:tempo, minutes: 40, days: [0]))
    rests = List.filled(7, Text("Rest"))
    ann.expect_both_see(rests, dropped: ["Tempo", beside_hard], monday: march(8))

    ann.tick_for(7, 60)
    too_short = "It needs 120 minutes, and the most it could have had is 60."
    ann.expect_both_see(rests, dropped: ["Long run", too_short])
    ann.expect_both_see([Text("Tempo")] + rests[1..], monday: march(8))
  })
}
