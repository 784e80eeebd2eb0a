import tasks
import test_tabs { css }
import server/scenarios { kill, move_clock, start, wait }
import ../share/training { Kind }
import ./coaching
import ./free_days
import ./main { play }
import ./profile
import ./samples { details_of, march, usual_report }
import ./scenes {
  Pair, board, coached, finishing, move_to_just_before_sunday_midnight, pass_midnight, signed_in,
  undoing,
}

with scenarios

fn days_of(pair: Pair) -> List<Int?> {
  pair.week().entries.map(entry => entry.date().map(date => Int(date.day)))
}

test "a finished workout stays put through new ticks, a new order, a missed day and a restart" {
  play(() => {
    ann = coached("ann", [:tempo, :long_run])
    ann.tick([1, 2, 3, 4])
    ann.log(:tempo, 1)
    ann.runner.send(Server.free_days.set(march(1), false))
    ann.coach.send(Server.coaching.move(ann.id, march(1), ann.workout(:tempo).id, none))
    expect days_of(ann) == [3, 1]
    kill()
    wait(72h)
    start([])
    expect days_of(ann) == [4, 1]
  })
}

test "a coach can't change or remove a finished workout" {
  play(() => {
    ann = coached("ann", [:tempo])
    tempo = ann.workout(:tempo)
    ann.log(:tempo, 1)
    change = Edit.of(tempo.details, details_of(:recovery))
    expect ann.coach.send(Server.coaching.update(ann.id, march(1), tempo.id, change)) fails e
      and e.message.contains("has finished that workout")
    expect ann.coach.send(Server.coaching.remove(ann.id, march(1), Seen.of(tempo))) fails e
      and e.message.contains("has finished that workout")
  })
}

test "a workout can't be logged early, twice, in another week or by anyone else" {
  play(() => {
    (ann, bo) = (coached("ann", [:tempo]), coached("bo"))
    tempo = ann.workout(:tempo)
    expect ann.runner.send(finishing(tempo, 2)) fails e and e.message == "That day hasn't come yet."
    expect ann.runner.send(finishing(tempo, 8)) fails e and e.kind is :not_found
    expect bo.runner.send(finishing(tempo, 1)) fails e and e.kind is :not_found
    expect ann.coach.send(finishing(tempo, 1)) fails e and e.kind is :forbidden
    ann.log(:tempo, 1)
    wait(24h)
    expect ann.log(:tempo, 2) fails e and e.message == "You've already logged that workout."
  })
}

test "a workout isn't logged if the coach has changed it since the runner saw it" {
  play(() => {
    ann = coached("ann", [:recovery])
    seen = ann.workout(:recovery)
    change = Edit.of(seen.details, details_of(:hills))
    _ = ann.coach.send(Server.coaching.update(ann.id, march(1), seen.id, change))
    expect ann.runner.send(finishing(seen, 1)) fails e and e.message.contains("has just changed")
  })
}

test "a slip can be undone for ten minutes, and a late undo spares the corrected log" {
  play(() => {
    ann = coached("ann", [:tempo])
    wait(24h)
    ann.log(:tempo, 2)
    first_undo = undoing(ann.week().entries[0])
    wait(9m)
    ann.runner.send(first_undo)
    ann.log(:tempo, 1)
    expect ann.runner.send(first_undo) fails e and e.kind is :not_found
    wait(11m)
    expect ann.runner.send(undoing(ann.week().entries[0])) fails e
      and e.message.contains("ten minutes")
    expect days_of(ann) == [1]
  })
}

test "only its runner can undo a log, or change what it says" {
  play(() => {
    (ann, bo) = (coached("ann", [:tempo]), coached("bo"))
    ann.log(:tempo, 1)
    (id, change) =
      (ann.workout(:tempo).id, Edit.of(usual_report, Report { minutes: 1, feeling: :tough }))
    (caller, status) = each((copy bo.runner, 404), (copy ann.coach, 403))
    expect caller.post_call(undoing(ann.week().entries[0])).status() == status
    expect caller.post_call(Server.logbook.revise(march(1), id, change)).status() == status
    expect ann.week().entries[0].status is :done(kept) and kept.report == usual_report
  })
}

test "a first time zone brings Sunday back, but not for a hard workout if Monday's has been run" {
  play(() => {
    ann = coached("ann", [:long_run, :recovery])
    ann.give(march(8), [:tempo])
    ann.tick([7])
    move_clock(6 * 24h + 15h)
    ann.log(:tempo, 8)
    ann.runner.send(Server.profile.set_time_zone("Pacific/Honolulu"))
    expect days_of(ann) == [none, 7]
    ann.log(:recovery, 7)
    expect ann.week(march(8)).entries[0].date() == march(8)
  })
}

test "if a runner logs a workout just as the coach removes it, exactly one of them succeeds" {
  play(() => {
    simulate(only: [], () => {
      ann = coached("ann", [:tempo])
      tempo = ann.workout(:tempo)
      racers = [
        ann.runner.new_call(finishing(tempo, 1)),
        ann.coach.new_call(Server.coaching.remove(ann.id, march(1), Seen.of(tempo))),
      ]
      succeeded = tasks.map_index(2, i => racers[i].send().status() == 200)
      expect succeeded[0] != succeeded[1]
      expect days_of(ann) == if succeeded[0] { [1] } else { [] }
    })
  })
}

test "a log is saved once, even if the server crashes or its disk fails" {
  play(() => {
    ann = coached("ann", [:tempo])
    (same_call, logging) =
      (ann.runner.with_header("idempotency-key", "k1"), finishing(ann.workout(:tempo), 1))
    _ = simulate(() => same_call.post_call(logging))
    same_call.send(logging)
    expect days_of(ann) == [1]
  })
}

// ## Through the page

test "a runner logs today's workout after a mistake, and then adds a comment" with test_tabs {
  play(() => {
    ann = coached("ann", [:tempo, :long_run])
    ann.tick([1, 2, 3])
    tab = ann.runner.open_tab("/")
    expect tab.texts(css(".banner > :is(p, h2)")) == ["Today · Monday", "Tempo", "Hard · 40 min"]
    tab.click("I've done it")
    tab.type("Minutes", "0")
    tab.click("Log workout")
    expect tab.is_visible("Enter from 1 to 1,440 minutes.")
    tab.type("Minutes", "65")
    tab.click("Tough")
    tab.set_network(each(:ok, :lost_reply(1)))
    tab.click("Log workout")
    wait(45s)

    expect tab.is_visible("Done for today") and tab.is_visible("Next up: Long run on Wednesday.")
    expect tab.texts(css(".tile.done > *")) == ["Hard · done", "Tempo", "1 h 5 min"]
    expect tab.texts(css(".totals dd")) == ["1", "1 h 5 min", "1", "40 min", "0", "0 min"]
    tab.click("Edit your log of Tempo")
    tab.type("Comment for your coach", "Windy")
    tab.click("Save")
    expect tab.texts(css(".report")) == ["Took 1 h 5 min and felt tough. “Windy”"]
  })
}

test "a runner who can't run today sees the rest of the week move" with test_tabs {
  play(() => {
    ann = coached("ann", [:tempo, :long_run])
    ann.tick([1, 2, 3])
    tab = ann.runner.open_tab("/")
    tab.click("I can't run today")
    expect board(tab) == ["", "Tempo", "Rest", "", "", "", ""]
    expect tab.is_visible("Rest day") and tab.texts(css(".dropped strong")) == ["Long run"]
  })
}

test "Undo puts a workout back in the plan, and is only offered for ten minutes" with test_tabs {
  play(() => {
    ann = coached("ann", [:tempo, :recovery])
    ann.tick([1, 2])
    for kind in [Kind.tempo, Kind.recovery] { ann.log(kind, 1) }
    tab = ann.runner.open_tab("/")
    expect board(tab)[0] == "Tempo, Recovery" and tab.is_visible("Week complete")
    tab.click("Undo Tempo")
    expect board(tab)[..2] == ["Recovery", "Tempo"] and tab.is_visible("Undo Recovery")
    wait(10m)
    expect not tab.is_visible("Undo Recovery")
  })
}

test "the weekend's run is logged on Monday, and a hard Sunday clears the new week's first day"
    with test_tabs {
  play(() => {
    ann = coached("ann", [:long_run])
    ann.give(march(8), [:tempo])
    ann.tick([7, 8, 9])
    wait(168h)
    tab = ann.runner.open_tab("/")
    tab.click("Previous week")
    expect tab.texts(css(".miss")) == ["Long run was missed on Sunday, and has been dropped."]
    expect tab.is_visible("The week ended without it.")
    tab.click("Log Long run")
    (day, first_days) = each((6, "Tempo Rest"), (7, "Rest Tempo"))
    tab.type("Day", "{march(day)}")
    tab.click("Log workout")
    tab.click("Back to this week")
    expect board(tab)[..2].join(" ") == first_days
  })
}

test "a workout that's made up is logged for today, and one in a later week can't be logged"
    with test_tabs {
  play(() => {
    ann = coached("ann", [:tempo])
    ann.give(march(8), [:tempo])
    ann.tick([1, 2, 3])
    wait(48h)
    tab = ann.runner.open_tab("/")
    expect tab.texts(css(".miss"))
      == ["Tempo was missed on Monday and Tuesday, and has moved to today."]
    tab.click("Log Tempo")
    tab.click("Log workout")
    expect tab.texts(css(".workout .badge")) == ["Done Wednesday"] and tab.count(css(".miss")) == 0
    tab.click("Following week")
    expect tab.is_visible("No day yet") and not tab.is_visible("Log Tempo")
  })
}

test "a log for last week starts on the day that the workout was first suggested for"
    with test_tabs {
  play(() => {
    ann = coached("ann", [:tempo])
    ann.tick([5, 6])
    wait(168h)
    tab = ann.runner.open_tab("/?week=2027-03-01")
    tab.click("Log Tempo")
    expect tab.value("Day") == "2027-03-05"
  })
}

test "a log that's begun before midnight and sent after it is for the day that it began with"
    with test_tabs {
  play(() => {
    ann = coached("ann", [:tempo])
    move_clock(14h + 58m)
    tab = ann.runner.open_tab("/")
    tab.click("Log Tempo")
    wait(4m)
    tab.click("Log workout")
    expect days_of(ann) == [1]
  })
}

test "a log is for the day that its form had, however long that stays open" with test_tabs {
  set_time_limit(2m)
  play(() => {
    ann = coached("ann", [:tempo])
    ann.tick([2])
    move_clock(each(2, 6, 7) * 24h)  // in the week, on its last day, or after it
    tab = ann.runner.open_tab("/?week=2027-03-01")
    tab.click("Log Tempo")
    if each(false, true) { tab.type("Day", "2027-03-01") }
    shown = Date.parse(tab.value("Day")) else panic("the form has no day")
    move_clock(each(1, 6) * 24h)
    wait(2m)
    tab.click("Log workout")
    expect ann.week().entries[0].status is :done(saved) and saved.date == shown
  })
}

test "an Undo that arrives late spares a corrected log of the same day" with test_tabs {
  play(() => {
    ann = coached("ann", [:tempo])
    ann.log(:tempo, 1)
    (phone, laptop) = (ann.runner.open_tab("/"), signed_in("ann").open_tab("/"))
    phone.set_network(:late_request(20s))
    phone.click("Undo Tempo")
    laptop.click("Undo Tempo")
    laptop.click("Log Tempo")
    laptop.type("Minutes", "65")
    laptop.click("Log workout")
    expect days_of(ann) == [1]
    wait(1m)
    expect ann.week().entries[0].status is :done(kept) and kept.report.minutes == 65
  })
}

test "a log that's begun on the home page on Sunday can be sent after midnight" with test_tabs {
  play(() => {
    ann = coached("ann", [:long_run])
    ann.tick([7])
    move_to_just_before_sunday_midnight()
    tab = ann.runner.open_tab("/")
    tab.click(each("Log Long run", "I've done it"))
    tab.type("Minutes", "95")
    tab.type("Comment for your coach", "Sore calf")
    pass_midnight()
    tab.click("Log workout")
    expect ann.week().entries[0].status is :done(saved)
      and saved.date == march(7)
      and saved.report == Report { minutes: 95, feeling: :fine, comment: "Sore calf" }
    expect ann.week().days[6].missed is none
    expect tab.texts(css("hgroup > *")) == ["This week", "Mar 8 – Mar 14, 2027"]
    expect not tab.is_visible("Log workout")
  })
}

// ## A workout's ten minutes

test "logging again doesn't restart the ten minutes, and nor does restarting the server"
    with test_tabs {
  play(() => {
    ann = coached("ann", [:tempo])
    move_clock(49h)
    ann.log(:tempo, 1)
    move_clock(4m)
    ann.runner.send(undoing(ann.week().entries[0]))
    move_clock(1m)
    ann.log(:tempo, 2)
    (pause, is_in_time) = each((4m, true), (6m, false))
    move_clock(pause)
    kill()
    start([])

    tab = ann.runner.open_tab("/")
    expect tab.is_visible("Undo Tempo") == is_in_time
    tab.click("Edit your log of Tempo")
    tab.type("Comment for your coach", "Windy")
    tab.click("Save")
    expect tab.has_text(css(".report"), "Windy")
    reply = ann.runner.post_call(undoing(ann.week().entries[0]))
    expect reply.status() == if is_in_time { 200 } else { 400 }
    expect days_of(ann) == [if is_in_time { none } else { some(2) }]
  })
}

test "a log that's made after its workout's ten minutes is final, as its form says" with test_tabs {
  play(() => {
    ann = coached("ann", [:tempo, :easy_run])
    move_clock(49h)
    ann.log(:tempo, 3)
    move_clock(1m)
    ann.runner.send(undoing(ann.week().entries[0]))
    move_clock(24h)

    tab = ann.runner.open_tab("/")
    tab.click("Log Tempo")
    expect tab.is_visible("This log can't be undone, so check its day.")
    tab.click("Log workout")
    wait(1s)
    expect ann.runner.send(undoing(ann.week().entries[0])) fails e
      and e.message.contains("ten minutes")
    expect not tab.is_visible("Undo Tempo")

    tab.click("Log Easy run")
    expect tab.is_visible("You can undo this for ten minutes. After that, its day is fixed.")
    tab.click("Log workout")
    wait(1s)
    tab.click("Undo Easy run")
    expect days_of(ann) == [4, none]
  })
}

test "the form's words and the Undo button keep to those minutes, even with no network"
    with test_tabs {
  play(() => {
    ann = coached("ann", [:tempo, :hills])
    for i, kind in [Kind.tempo, Kind.hills] {
      ann.log(kind, 1)
      ann.runner.send(undoing(ann.week().entries[i]))
    }

    move_clock(9m)
    ann.log(:hills, 1)
    (list, form) = (ann.runner.open_tab("/"), ann.runner.open_tab("/"))
    form.click("Log Tempo")
    form.set_network(each(:ok, :offline), optional: true)
    wait(50s)
    expect form.has_text(css("dialog"), "You can undo this until 9:10")
    expect list.is_visible("Undo Hills")
    wait(11s)
    expect form.is_visible("This log can't be undone, so check its day.")
    expect not list.is_visible("Undo Hills")
  })
}

test "a copy has its own ten minutes, and a coach's edit gives no more" {
  play(() => {
    (ann, bo) = (coached("ann", [:tempo]), coached("bo"))
    ann.log(:tempo, 1)
    ann.runner.send(undoing(ann.week().entries[0]))
    move_clock(11m)
    ann.rewrite(:tempo, details_of(:hills))
    ann.coach.send(Server.coaching.copy_week(ann.id, march(1), [bo.id], march(1)))
    ann.log(:hills, 1)
    bo.log(:hills, 1)
    expect ann.runner.post_call(undoing(ann.week().entries[0])).status() == 400
    expect bo.runner.post_call(undoing(bo.week().entries[0])).status() == 200
  })
}
