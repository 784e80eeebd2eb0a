// The owner's examples of fitting workouts to the coach's days and the runner's time.
import calls { Edit, Seen }
import test_tabs { css }
import time
import server/scenarios { move_clock }
import ../share/training { Details, Report }
import ./coaching
import ./logbook
import ./main { play }
import ./samples { details_of, march }
import ./scenes { Pair, coached, enter_time }
import ./trends

with scenarios

const beside_hard = "Each day that it could have had is next to a hard day."

fn anns_week() -> Pair {
  ann = coached("ann")
  for details in [
    details_of(:long_run, minutes: 120, days: [5, 6]),
    details_of(:intervals, minutes: 60, days: [1, 3]),
    details_of(:tempo, minutes: 45),
    details_of(:easy_run, minutes: 40),
    details_of(:recovery, minutes: 30),
  ] {
    ann.give_one(march(1), details)
  }

  for (day, minutes) in [(1, 45), (2, 60), (4, 45), (6, 90)] { ann.tick_for(day, minutes) }
  ann.tick([7])
  ann
}

// She ran on Monday, and missed Tuesday's intervals.
fn anns_wednesday() -> Pair {
  ann = anns_week()
  ann.log(:easy_run, 1)
  move_clock(48h)
  ann
}

test "each workout goes on the earliest of its days that's long enough" with test_tabs {
  play(() => {
    ann = anns_week()
    for minutes in [90, 119] {
      ann.tick_for(6, minutes)
      ann.expect_both_see(["Easy run", "Intervals", "", "Tempo", "", "Recovery", "Long run"])
    }

    ann.tick_for(6, 120)
    ann.expect_both_see(["Easy run", "Intervals", "", "Tempo", "", "Long run", "Recovery"])
  })
}

test "a missed workout that's too long for its other day comes back if either gives way"
    with test_tabs {
  play(() => {
    ann = anns_wednesday()
    ann.expect_both_see(
      ["Easy run", "missed Intervals", "", "Tempo", "", "Recovery", "Long run"],
      dropped: ["Intervals", "It needs 60 minutes, and the most it could have had is 45."],
    )
    expect ann.coach.send(Server.trends.by_kind(1, none))[0].tally.dropped == 1

    if each(true, false) {
      enter_time(ann.runner.open_tab("/"), "Thursday", "60")
    } else {
      ann.rewrite(:intervals, details_of(:intervals, minutes: 45, days: [1, 3]))
    }

    ann.expect_both_see(
      ["Easy run", "missed Intervals", "", "Intervals", "", "Recovery", "Long run"],
      dropped: ["Tempo", beside_hard],
    )
  })
}

test "new days leave a miss as it was, and a log may be on any day and of any length"
    with test_tabs {
  play(() => {
    ann = anns_wednesday()
    ann.rewrite(:intervals, details_of(:intervals, minutes: 60, days: [4]))
    ann.expect_both_see(
      ["Easy run", "missed Intervals", "", "Tempo", "", "Recovery", "Long run"],
      dropped: ["Intervals", "None of its days is still free."],
    )
    expect ann.coach.send(Server.trends.by_kind(1, none))[0].tally.dropped == 1

    if each(false, true) { ann.tick_for(3, 20) }
    report = Report { minutes: 75, feeling: :fine }
    ann.runner.send(Server.logbook.finish(Seen.of(ann.workout(:intervals)), march(3), report))
    ann.expect_both_see(
      ["Easy run", "missed Intervals", "Intervals", "Recovery", "", "Rest", "Long run"],
      dropped: ["Tempo", beside_hard],
    )
  })
}

test "a workout's only day is safe once the coach ranks it first" with test_tabs {
  play(() => {
    ann = coached("ann", [:tempo])
    ann.give_one(march(1), details_of(:intervals, minutes: 40, days: [1]))
    ann.tick([1, 2, 3, 4, 5, 6, 7])
    ann.expect_both_see(["Tempo", "Rest", "Rest", "Rest", "Rest", "Rest", "Rest"], dropped: [
      "Intervals",
      beside_hard,
    ])

    (intervals, tempo) = (ann.workout(:intervals), ann.workout(:tempo))
    ann.coach.send(Server.coaching.move(ann.id, march(1), intervals.id, tempo.id))
    ann.expect_both_see(["Rest", "Intervals", "Rest", "Tempo", "Rest", "Rest", "Rest"])
  })
}

test "a Sunday that's too short for its hard workout frees the Monday after it" with test_tabs {
  play(() => {
    ann = coached("ann")
    for day in 1..=14 { ann.tick([day]) }
    ann.give_one(march(1), details_of(:long_run, minutes: 120, days: [6]))
    ann.give_one(march(8), details_of(:tempo, minutes: 40, days: [0]))
    rests = List.filled(7, Text("Rest"))
    ann.expect_both_see(rests, dropped: ["Tempo", beside_hard], monday: march(8))

    ann.tick_for(7, 60)
    too_short = "It needs 120 minutes, and the most it could have had is 60."
    ann.expect_both_see(rests, dropped: ["Long run", too_short])
    ann.expect_both_see([Text("Tempo")] + rests[1..], monday: march(8))
  })
}

test "a runner can't change a workout's days, and a coach can't empty them or change a finished one's" {
  play(() => {
    ann = anns_wednesday()
    (as_it_was, easy_run, tempo) = (ann.week(), ann.workout(:easy_run), ann.workout(:tempo))
    on_friday = Edit.of(tempo.details, Details { ..tempo.details, days: [4] })
    moving = Server.coaching.update(ann.id, march(1), tempo.id, on_friday)
    expect ann.runner.send(moving) fails e and e.kind is :forbidden

    adding = Server.coaching.add(ann.id, march(1), details_of(:hills, minutes: 40, days: [4]))
    for call in [ann.coach.new_call(moving), ann.coach.new_call(adding)] {
      var emptied = copy call
      emptied.body = call.body.replace("[4]", "[]")
      reply = emptied.send()
      expect reply.status() == 400 and reply.contains("Choose at least one day.")
    }

    expect ann.rewrite(:easy_run, Details { ..easy_run.details, days: [4] }) fails e
      and e.message.contains("The runner has finished that workout")
    expect ann.week() == as_it_was
  })
}

test "a copy keeps each workout's days, and brings none of the runner's times" with test_tabs {
  play(() => {
    (ann, bo) = (anns_week(), coached("bo"))
    for day in 8..=14 { bo.tick([day]) }
    ann.rewrite(:intervals, Details { ..ann.workout(:intervals).details, title: "Track 6 x 800" })
    ann.coach.send(Server.coaching.copy_week(ann.id, march(1), [bo.id], march(8)))
    expect bo.week(march(8)).days.all(day => day.availability == :free(none))
    expect ann.coach.open_tab("/runners?week=2027-03-08").texts(css("td.day-cell"))[7..] == [
      "Easy run (easy)", "Track 6 x 800 (hard)", "Recovery (easy)", "Tempo (hard)", "Rest",
      "Long run (hard)", "Rest",
    ]
  })
}
