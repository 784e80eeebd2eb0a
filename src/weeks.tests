import test_tabs { css, open_tab }
import server/scenarios { anonymous, move_clock, wait }
import ../share/training { Details, Report }
import ./coaching
import ./main { play }
import ./samples { date, details_of, march }
import ./scenes {
  Pair, board, coached, join_by_form, joined, move_to_just_before_sunday_midnight, pass_midnight,
}
import ./trends

with scenarios

test "a new runner has an empty week, and a sign-out clears every tab" with test_tabs {
  play(() => {
    tab = open_tab("/")
    join_by_form(tab, "ann")
    expect tab.is_visible("Your coach hasn't set any workouts for this week.")
    other_tab = open_tab("/")
    other_tab.click("Account menu")
    other_tab.click("Sign out")
    expect tab.is_visible("Sign in")
      and not tab.is_visible("Your coach hasn't set any workouts for this week.")
  })
}

test "a visitor gets no week, and nor does a date at the end of the calendar" {
  play(() => {
    expect anonymous().send(Server.weeks.mine(none)) fails e and e.kind is :signed_out
    expect joined("ann").send(Server.weeks.mine(date("9999-12-31"))) fails e
      and e.message == "There's no such week."
  })
}

test "a coach sees a runner's week, and another runner doesn't" {
  play(() => {
    (ann, bo) = (coached("ann", [:tempo]), joined("bo"))
    expect ann.coach.send(Server.weeks.of_runner(ann.id, none)) == ann.week()
    expect bo.send(Server.weeks.mine(none)).entries.is_empty()
    for id in [copy ann.id, "nobody"] {
      expect bo.send(Server.weeks.of_runner(id, none)) fails e
        and e.message == "That's only for coaches. You can only see your own weeks."
    }
  })
}

// ## What the runner's screen shows

test "ticking days places the workouts, and lists those that don't fit" with test_tabs {
  play(() => {
    tab = coached("ann", [:long_run, :tempo, :hills, :easy_run, :recovery]).runner.open_tab("/")
    expect tab.texts(css(".workout .badge")) == List.filled(5, "No day yet")
    for day in ["Tuesday", "Wednesday", "Saturday"] { tab.click("Free on {day}") }

    expect board(tab) == ["", "Long run", "Easy run", "", "", "Tempo", ""]
    expect tab.texts(css(".tile small")) == ["Hard", "Easy", "Hard"]
    expect tab.texts(css(".workout .rank")) == ["1", "2", "3", "4", "5"]
    expect tab.texts(css(".workout .badge"))
      == ["Tuesday", "Saturday", "Dropped", "Wednesday", "Dropped"]
    expect tab.texts(css(".dropped li > *")) == [
      "Hills",
      "Each day that it could have had is next to a hard day.",
      "Recovery",
      "No free day is left for it.",
    ]
    expect tab.texts(css(".totals dd")) == ["0", "0 min", "3", "2 h", "2", "1 h 20 min"]

    tab.click("Free on Thursday")
    expect board(tab) == ["", "Long run", "Easy run", "Tempo", "", "Hills", ""]
  })
}

test "a screen that's left open reshapes the week when a workout is missed" with test_tabs {
  play(() => {
    ann = coached("ann", [:tempo, :easy_run, :recovery])
    ann.tick([1, 3, 4])
    tab = ann.runner.open_tab("/")
    expect board(tab) == ["Tempo", "", "Easy run", "Recovery", "", "", ""]
    move_clock(15h)
    wait(2m)

    expect board(tab) == ["missed Tempo", "", "Tempo", "Easy run", "", "", ""]
    expect tab.texts(css(".miss")) == ["Tempo was missed on Monday, and has moved to Wednesday."]
    expect tab.texts(css(".dropped strong")) == ["Recovery"]
    expect tab.texts(css(".day[aria-current] h3")) == ["Tue 2"]
    expect tab.is_disabled("Free on Monday") and not tab.is_disabled("Free on Tuesday")
  })
}

test "a day only counts as missed for the workout that it had at the time" with test_tabs {
  play(() => {
    ann = coached("ann")
    ann.tick([1, 2, 3, 4, 5])
    wait(24h)
    ann.give(march(1), [:tempo, :easy_run])
    wait(24h)
    ann.coach.send(Server.coaching.move(ann.id, march(1), ann.workout(:tempo).id, none))
    expect board(ann.runner.open_tab("/"))
      == ["Rest", "missed Tempo", "Easy run", "Tempo", "Rest", "", ""]
  })
}

test "a tick shows at once, and goes back if it can't be saved" with test_tabs {
  play(() => {
    tab = coached("ann", [:tempo]).runner.open_tab("/")
    tab.set_network(:offline)
    tab.click("Free on Friday")
    expect tab.is_checked("Free on Friday")
    wait(1m)
    expect not tab.is_checked("Free on Friday")
    expect tab.has_text(css("body"), "The server can't be reached")
  })
}

test "each screen fits a phone, even with a title that's one long word" with test_tabs {
  set_time_limit(2m)
  play(() => {
    ann = coached("ann", [:tempo])
    ann.give_one(march(1), Details { ..details_of(:hills), title: "W".repeat(60) })
    ann.tick([1, 3])
    ann.log(:tempo, 1)
    (phone, coach_phone) = (ann.runner.open_tab("/"), ann.coach.open_tab("/"))
    phone.resize(360, 800)
    expect not phone.overflows_horizontally(css("html"))
    coach_phone.resize(360, 800)
    for path in ["/runners/{ann.id}", "/runners", "/falling-out", "/people"] {
      coach_phone.visit(path)
      expect not coach_phone.overflows_horizontally(css("html"))
    }
  })
}

test "a click that misses a form doesn't throw away what's typed in it" with test_tabs {
  set_time_limit(2m)
  play(() => {
    ann = coached("ann", [:tempo, :hills])
    ann.log(:tempo, 1)
    (client, path, button, field) = each(
      (copy ann.runner, Text("/"), "Log Hills", "Comment for your coach"),
      (copy ann.runner, Text("/"), "Edit your log of Tempo", "Comment for your coach"),
      (copy ann.coach, "/runners/{ann.id}", "Add a workout", "Notes"),
      (copy ann.coach, "/runners/{ann.id}", "Edit Hills", "Notes"),
      (copy ann.coach, "/runners/{ann.id}", "Copy to…", "For which week"),
    )
    tab = client.open_tab(path)
    tab.click(button)
    tab.type(field, "2027-03-15")
    tab.point_at(css("dialog"), -50.0, 10.0)
    tab.pointer_down()
    tab.pointer_up()
    expect tab.is_visible(field) and tab.value(field) == "2027-03-15"
    tab.press("escape")
    expect not tab.is_visible(field)
  })
}

test "every form outlasts the turn of the week, and stays with the week that it was opened for"
    with test_tabs {
  set_time_limit(3m)
  play(() => {
    ann = coached("ann", [:tempo, :hills])
    ann.give(march(8), [:recovery])
    ann.log(:tempo, 1)
    move_to_just_before_sunday_midnight()
    (button, field, send) = each(
      ("Log Hills", "Comment for your coach", "Log workout"),
      ("Edit your log of Tempo", "Comment for your coach", "Save"),
      ("Add a workout", "Notes", "Add to the week"),
      ("Edit Hills", "Notes", "Save"),
      ("Copy to…", "For which week", "Copy"),
    )
    is_a_log = field == "Comment for your coach"
    tab = if is_a_log { ann.runner.open_tab("/") } else { ann.coach.open_tab("/runners/{ann.id}") }
    tab.click(button)
    tab.type(field, "2027-03-15")
    if send != "Copy" { tab.type("Minutes", "95") }
    pass_midnight()
    expect tab.is_visible(field) and tab.value(field) == "2027-03-15"

    tab.click(send)
    if is_a_log {
      typed = Report { minutes: 95, feeling: :fine, comment: "2027-03-15" }
      expect ann.week().entries.any(it => it.status is :done(saved) and saved.report == typed)
    } else if send == "Copy" {
      expect ann.kinds(march(15)) == [:tempo, :hills]
    } else {
      expect tab.has_text(css("dialog"), "That week is over")
      tab.click("Cancel")
    }

    expect not tab.is_visible(field) and tab.has_text(css("hgroup"), "Mar 8 – Mar 14")
    expect ann.kinds(march(8)) == [:recovery]
  })
}

test "a form that outlasts its week still follows changes to that week" with test_tabs {
  play(() => {
    ann = coached("ann", [:tempo])
    move_to_just_before_sunday_midnight()
    tab = ann.runner.open_tab("/")
    tab.set_network(:offline)
    tab.click("Log Tempo")
    tab.type("Minutes", "95")
    ann.rewrite(:tempo, details_of(:hills))
    move_clock(4m)
    tab.set_network(:ok)
    wait(1m)
    expect tab.texts(css("dialog h2")) == ["Log Hills"]
    tab.click("Log workout")
    expect ann.week().entries[0].minutes() == 95
  })
}

test "going back to another week still closes a form" with test_tabs {
  play(() => {
    tab = coached("ann", [:tempo]).runner.open_tab("/?week=2027-03-08")
    tab.click("Back to this week")
    tab.click("Log Tempo")
    tab.back()
    expect tab.texts(css("h1")) == ["Next week"] and not tab.is_visible("Log workout")
  })
}

// ## A miss stays as it was

// It's Thursday. Ann missed Tempo on Monday, and the Recovery that it was eased into on Wednesday.
fn with_an_eased_tempo() -> Pair {
  ann = coached("ann", [:tempo])
  ann.tick([1, 3, 5])
  move_clock(24h)
  ann.rewrite(:tempo, details_of(:recovery))
  move_clock(48h)
  ann
}

test "a coach's edit changes the plan, and not what was missed" with test_tabs {
  play(() => {
    ann = with_an_eased_tempo()
    is_renamed = each(false, true)
    if is_renamed {
      ann.rewrite(:recovery, Details { ..details_of(:recovery), title: "Jog" })
    }

    title = if is_renamed { "Jog" } else { "Recovery" }
    for tab in [ann.runner.open_tab("/"), ann.coach.open_tab("/runners/{ann.id}")] {
      expect board(tab) == ["missed Tempo", "", "missed Recovery", "", title, "", ""]
      expect tab.texts(css(".miss")) == [
        "Tempo was missed on Monday, is now {title}, and has moved to Friday.",
        if is_renamed {
          "Recovery was missed on Wednesday, is now Jog, and has moved to Friday."
        } else {
          "Recovery was missed on Wednesday, and has moved to Friday."
        },
      ]
    }

    expect ann.coach.open_tab("/runners").texts(css("td.day-cell"))
      == ["Missed Tempo", "", "Missed Recovery", "", "{title} (easy)", "", ""]
    expect ann.coach.send(Server.trends.by_kind(1, none)).map(it => it.kind) == [:recovery]
  })
}

test "a late log of an edited workout hides only that day's miss" with test_tabs {
  play(() => {
    ann = with_an_eased_tempo()
    ann.log(:recovery, 3)
    tab = ann.runner.open_tab("/")
    expect board(tab) == ["missed Tempo", "", "Recovery", "", "Rest", "", ""]
    expect tab.texts(css(".tile.done strong")) == ["Recovery"]
  })
}

test "a miss with a long title fits a desk and a phone" with test_tabs {
  set_time_limit(2m)
  play(() => {
    ann = coached("ann", [:tempo])
    ann.rewrite(:tempo, Details { ..details_of(:tempo), title: "W".repeat(60) })
    ann.tick([1, 2, 3])
    move_clock(48h)
    tab = ann.coach.open_tab("/runners")
    for width in [1280, 360] {
      tab.resize(width, 800)
      expect not tab.overflows_horizontally(css(".squad"))
      expect tab.bounding_boxes(css("td")).all(cell => cell.x + cell.width <= F64(width))
    }

    tab.click("ann")
    expect tab.count(css(".miss")) == 1 and not tab.overflows_horizontally(css("html"))
  })
}
