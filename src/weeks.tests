import test_tabs { css, open_tab }
import server/scenarios { anonymous, becomes_true }
import ../share/training { Details }
import ./main { play }
import ./samples { date, details_of, march }
import ./scenes { board, coached, join_by_form, joined }

with scenarios

test "a new runner has an empty week, and a sign-out clears every tab" with test_tabs {
  play(() => {
    tab = open_tab("/")
    join_by_form(tab, "ann")
    expect tab.is_visible("Your coach hasn't set any workouts for this week.")
    other_tab = open_tab("/")
    other_tab.click("Account menu")
    other_tab.click("Sign out")
    expect tab.is_visible("Sign in")
      and not tab.is_visible("Your coach hasn't set any workouts for this week.")
  })
}

test "a visitor gets no week, and nor does a date at the end of the calendar" {
  play(() => {
    expect anonymous().send(Server.weeks.mine(none)) fails e and e.kind is :signed_out
    expect joined("ann").send(Server.weeks.mine(date("9999-12-31"))) fails e
      and e.message == "There's no such week."
  })
}

test "a coach sees a runner's week, and another runner doesn't" {
  play(() => {
    (ann, bo) = (coached("ann", [:tempo]), joined("bo"))
    expect ann.coach.send(Server.weeks.of_runner(ann.id, none)) == ann.week()
    expect bo.send(Server.weeks.mine(none)).entries.is_empty()
    for id in [copy ann.id, "nobody"] {
      expect bo.send(Server.weeks.of_runner(id, none)) fails e
        and e.message == "That's only for coaches. You can only see your own weeks."
    }
  })
}

// ## What the runner's screen shows

test "ticking days places the workouts, and lists those that don't fit" with test_tabs {
  play(() => {
    tab = coached("ann", [:long_run, :tempo, :hills, :easy_run, :recovery]).runner.open_tab("/")
    expect tab.texts(css(".workout .badge")) == List.filled(5, "No day yet")
    for day in ["Tuesday", "Wednesday", "Saturday"] { tab.click("Free on {day}") }

    expect board(tab) == ["", "Long run", "Easy run", "", "", "Tempo", ""]
    expect tab.texts(css(".tile small")) == ["Hard", "Easy", "Hard"]
    expect tab.texts(css(".workout .rank")) == ["1", "2", "3", "4", "5"]
    expect tab.texts(css(".workout .badge"))
      == ["Tuesday", "Saturday", "Dropped", "Wednesday", "Dropped"]
    expect tab.texts(css(".dropped li > *")) == [
      "Hills",
      "Each day that it could have had is next to a hard day.",
      "Recovery",
      "No free day is left for it.",
    ]
    expect tab.texts(css(".totals dd")) == ["0", "0 min", "3", "2 h", "2", "1 h 20 min"]

    tab.click("Free on Thursday")
    expect board(tab) == ["", "Long run", "Easy run", "Tempo", "", "Hills", ""]
  })
}

test "today's card and the coach's page only wait for days until the runner has ticked one"
    with test_tabs {
  play(() => {
    bo = coached("bo", [:tempo])
    (phone, desk) = (bo.runner.open_tab("/"), bo.coach.open_tab("/runners/{bo.id}"))
    notice = "bo hasn't ticked any free days yet, so nothing has been placed."
    expect phone.texts(css(".banner h2")) == ["When can you run?"] and desk.is_visible(notice)

    phone.click("Free on Wednesday")
    expect phone.texts(css(".banner > *"))[1..] == ["Rest day", "Next up: Tempo on Wednesday."]

    phone.click("Free on Wednesday")
    expect phone.texts(css(".banner > *"))[1..]
      == ["Rest day", "There's nothing more planned this week."]
    expect phone.texts(css(".dropped li > *")) == ["Tempo", "No free day is left for it."]
    expect becomes_true(5s, () => desk.is_visible("No free day is left for it."))
    expect not desk.is_visible(notice)
  })
}

test "each screen fits a phone, even with a title that's one long word" with test_tabs {
  set_time_limit(2m)
  play(() => {
    ann = coached("ann", [:tempo])
    ann.give_one(march(1), Details { ..details_of(:hills), title: "W".repeat(60) })
    ann.tick([1, 3])
    ann.log(:tempo, 1)
    (phone, coach_phone) = (ann.runner.open_tab("/"), ann.coach.open_tab("/"))
    phone.resize(360, 800)
    expect not phone.overflows_horizontally(css("html"))
    coach_phone.resize(360, 800)
    for path in ["/runners/{ann.id}", "/runners", "/falling-out", "/people"] {
      coach_phone.visit(path)
      expect not coach_phone.overflows_horizontally(css("html"))
    }
  })
}
