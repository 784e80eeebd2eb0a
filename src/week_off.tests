// Taking a week off, and putting it back on the usual days.
import tasks
import test_tabs { BrowserTab, css, open_blank_tab }
import server/scenarios { move_clock, wait }
import ../share/availability { Availability, FreeDays }
import ../share/calendar { Monday }
import ../share/shown_week { Status }
import ./free_days
import ./main { play }
import ./samples { date, free_on, march }
import ./scenes {
  Pair, ann_with_two_weeks, anns_usual, board, coached, enter_time,
  move_to_just_before_sunday_midnight, pass_midnight, save_usual,
}
import ./trends

with scenarios

const no_days: FreeDays = [Availability.busy; 7]

fn statuses_in(pair: Pair, monday: Monday) -> List<Status> {
  pair.week(monday).entries.map(entry => entry.status)
}

test "a week off in midweek leaves the days that have passed, and what was missed on them" {
  play(() => {
    ann = ann_with_two_weeks()
    ann.log(:easy_run, 1)
    move_clock(72h)
    as_it_was = ann.week()
    ann.runner.send(Server.free_days.take_week_off(march(1)))
    expect ann.days(march(1)) == [:free(45), :free(60), :busy, :busy, :busy, :busy, :busy]
    expect ann.week().days[..3] == as_it_was.days[..3]
    expect ann.week().days[1].missed?.title == "Intervals"
    expect statuses_in(ann, march(1))[..2] == [:dropped(:no_free_day), :dropped(:no_free_day)]
  })
}

test "a runner can still log a workout in a week off" {
  play(() => {
    ann = ann_with_two_weeks()
    ann.runner.send(Server.free_days.take_week_off(march(1)))
    ann.log(:intervals, 1)
    expect ann.week().entries.map(entry => entry.is_done()) == [false, true, false]
    expect ann.days(march(1)) == no_days
  })
}

test "usual days in midweek are those saved now, and leave the days that have passed" {
  play(() => {
    ann = ann_with_two_weeks()
    move_clock(9 * 24h)
    save_usual(ann.runner, free_on("..W...S"))
    as_it_was = ann.week(march(8))
    ann.runner.send(Server.free_days.use_usual(march(8)))
    expect ann.week(march(8)).days[..2] == as_it_was.days[..2]
    expect ann.week(march(8)).days[1].missed?.title == "Intervals"

    // It has begun, so it doesn't follow a later change.
    save_usual(ann.runner, free_on())
    expect ann.days(march(8))
      == [:free(45), :free(60), :free(none), :busy, :busy, :busy, :free(none)]
  })
}

test "workouts wait again if the usual days leave their week with no tick" {
  play(() => {
    ann = ann_with_two_weeks()
    ann.runner.send(Server.free_days.take_week_off(march(1)))
    move_clock(6 * 24h)
    ann.runner.send(Server.free_days.use_usual(march(1)))
    expect statuses_in(ann, march(1)) == [:waiting, :waiting, :waiting]
  })
}

test "only a runner takes a week off or puts it back, from this one to 26 weeks on" {
  play(() => {
    ann = ann_with_two_weeks()
    for (caller, monday, refusal) in [
      (copy ann.runner, date("2027-09-06"), "You can plan up to 26 weeks ahead."),
      (copy ann.runner, date("2027-02-22"), "That week is over, so its days can't be changed."),
      (copy ann.coach, date("2027-03-08"), "Only runners tick days and log workouts."),
    ] {
      as_it_was = ann.week(monday)
      expect caller.send(Server.free_days.take_week_off(monday)) fails e and e.message == refusal
      expect caller.send(Server.free_days.use_usual(monday)) fails e and e.message == refusal
      expect ann.week(monday) == as_it_was
    }

    ann.runner.send(Server.free_days.take_week_off(date("2027-08-30")))
    expect ann.days(date("2027-08-30")) == no_days
    ann.runner.send(Server.free_days.use_usual(date("2027-08-30")))
    expect ann.days(date("2027-08-30")) == anns_usual
  })
}

test "a runner with no usual days can't use them" {
  play(() => {
    bo = coached("bo", [:tempo])
    bo.tick([2])
    if each(false, true) { save_usual(bo.runner, no_days) }
    as_it_was = bo.week()
    expect bo.runner.send(Server.free_days.use_usual(march(1))) fails e
      and e.message == "You have no usual days yet."
    expect bo.week() == as_it_was
  })
}

test "new usual days that race both buttons fill the week that's put back, and not the week off" {
  play(() => {
    ann = ann_with_two_weeks()
    ann.tick([17])
    simulate(only: [], () => {
      _ = tasks.map_index(4, i => match i {
        0 => ann.runner.send(Server.free_days.take_week_off(march(8)))
        1 => ann.runner.send(Server.free_days.use_usual(march(15)))
        2 => save_usual(ann.runner, free_on("..W...S"))
        else => ann.give(march(8), [:tempo])
      })
    })

    expect ann.days(march(8)) == no_days and ann.days(march(15)) == free_on("..W...S")
    expect ann.kinds(march(8)) == [:long_run, :intervals, :easy_run, :tempo]
  })
}

// ## On the page

const off = "Take the week off"
const usual = "Use my usual days"
const no_day = "No free day is left for it."

fn offered(tab: BrowserTab) -> List<Text> {
  buttons: List<Text> = [off, usual]
  buttons.filter(button => tab.is_visible(button))
}

fn agree_to(tab: BrowserTab, button: Str) {
  tab.click(button)
  tab.click(if button == off { "Take week off" } else { "Use usual days" })
}

fn with_march_8_off() -> (Pair, BrowserTab) {
  ann = ann_with_two_weeks()
  tab = ann.runner.open_tab("/?week=2027-03-08")
  agree_to(tab, off)
  (ann, tab)
}

test "a week off asks first, and then drops that week's workouts and no other's" with test_tabs {
  play(() => {
    ann = ann_with_two_weeks()
    as_they_were = [1, 8, 15].map(monday => ann.week(march(monday)))
    tab = ann.runner.open_tab("/?week=2027-03-08")
    expect offered(tab) == [off]
    tab.click(off)
    expect tab.is_visible("Take Mar 8 – Mar 14, 2027 off?")
    tab.click("Cancel")
    expect [1, 8, 15].map(monday => ann.week(march(monday))) == as_they_were

    agree_to(tab, off)
    expect tab.count(css(".day :checked")) == 0 and offered(tab) == [usual]
    dropped: List<Text> = ["Long run", no_day, "Intervals", no_day, "Easy run", no_day]
    ann.expect_both_see(["", "", "", "", "", "", ""], dropped: dropped, monday: march(8))
    table = ann.coach.open_tab("/runners?week=2027-03-08")
    expect table.texts(css(".runner small")) == ["0 of 3 done"]
    expect ann.week(march(1)) == as_they_were[0] and ann.week(march(15)) == as_they_were[2]
  })
}

test "a week off stays off until it's put back, and then follows the usual days" with test_tabs {
  play(() => {
    (ann, tab) = with_march_8_off()
    var days = free_on("......S")
    days[2] = :free(60)
    save_usual(ann.runner, days)
    tab.click(usual)
    expect tab.is_visible("Use your usual days for Mar 8 – Mar 14, 2027?")
    tab.click("Cancel")
    expect ann.days(march(8)) == no_days

    agree_to(tab, usual)
    expect board(tab) == ["", "", "Intervals", "", "", "", "Long run"] and offered(tab) == [off]
    expect tab.texts(css(".dropped strong")) == ["Easy run"]
    tab.click("Following week")
    tab.click("Free on Friday")
    tab.click("Make Wed, Fri, Sun my usual days and times")
    tab.click("Replace")

    // Its days are the usual ones, but it wouldn't follow them.
    expect offered(tab) == [off, usual]
    ann.expect_both_see(["", "", "Intervals", "", "Easy run", "", "Long run"], monday: march(8))
  })
}

test "a day that's ticked in a week off has no limit, and brings both buttons" with test_tabs {
  play(() => {
    (ann, tab) = with_march_8_off()
    tab.click("Free on Tuesday")
    expect tab.value("Minutes on Tuesday") == "" and offered(tab) == [off, usual]
    dropped: List<Text> = ["Long run", "None of its days is still free.", "Easy run", no_day]
    ann.expect_both_see(["", "Intervals", "", "", "", "", ""], dropped: dropped, monday: march(8))
  })
}

fn falling_out(pair: Pair) -> Int {
  pair.coach.send(Server.trends.by_kind(1, none)).sum(trend => trend.tally.dropped)
}

test "a log outlasts both buttons, and the drops only count while the week is off" with test_tabs {
  play(() => {
    ann = ann_with_two_weeks()
    ann.log(:easy_run, 1)
    (as_it_was, tab) = (ann.week().entries[2].status, ann.runner.open_tab("/"))
    expect offered(tab) == [off]
    agree_to(tab, off)
    dropped: List<Text> = ["Long run", no_day, "Intervals", no_day]
    ann.expect_both_see(["Easy run", "", "", "", "", "", ""], dropped: dropped)
    expect falling_out(ann) == 2

    agree_to(tab, usual)
    expect tab.value("Minutes on Monday") == "45" and falling_out(ann) == 0
    ann.expect_both_see(["Easy run", "Intervals", "", "Rest", "", "Long run", ""])
    expect ann.week().entries[2].status == as_it_was
  })
}

test "a runner who has ticked nothing can take the week off, and its workouts stop waiting"
    with test_tabs {
  play(() => {
    bo = coached("bo")
    bo.give(march(8), [:tempo])
    (tab, table) =
      (bo.runner.open_tab("/?week=2027-03-08"), bo.coach.open_tab("/runners?week=2027-03-08"))
    expect tab.texts(css(".workout .badge")) == ["No day yet"] and offered(tab) == [off]
    expect table.texts(css(".stats > :last-child > *")) == ["Runners with no days ticked", "1"]
    agree_to(tab, off)
    expect tab.texts(css(".workout .badge")) == ["Dropped"] and offered(tab).is_empty()
    table.reload()
    expect table.texts(css(".stats > :last-child > *")) == ["Runners with no days ticked", "0"]
  })
}

test "the buttons are only on the runner's own screen, and on weeks that they can tick"
    with test_tabs {
  play(() => {
    ann = ann_with_two_weeks()
    tab = ann.runner.open_tab("/?week=2027-08-30")
    for button in [off, usual] { agree_to(tab, button) }
    expect ann.days(date("2027-08-30")) == anns_usual
    for monday in ["2027-09-06", "2027-02-22"] {
      tab.visit("/?week={monday}")
      expect offered(tab).is_empty()
    }

    expect offered(ann.coach.open_tab("/runners/{ann.id}")).is_empty()
  })
}

test "a question closes at Sunday midnight and says so, and the new week is left alone"
    with test_tabs {
  play(() => {
    ann = ann_with_two_weeks()
    ann.tick([7])
    if each(false, true) { ann.tick([10]) }  // The new week may or may not have the same button.
    move_to_just_before_sunday_midnight()
    (as_it_was, tab) = (ann.days(march(8)), ann.runner.open_tab("/"))
    tab.click(each(off, usual))
    expect tab.has_text(css("dialog"), "the week's days from today on")
    pass_midnight()
    expect tab.count(css("dialog")) == 0
    expect tab.has_text(css("#notices"), "This page changed before you could answer")
    expect ann.days(march(8)) == as_it_was
  })
}

test "going back to another week closes the question, and changes neither" with test_tabs {
  play(() => {
    ann = ann_with_two_weeks()
    (as_they_were, tab) = ([1, 8].map(monday => ann.week(march(monday))), ann.runner.open_tab("/"))
    tab.click("Following week")
    tab.click(off)
    tab.back()
    expect not tab.is_visible("Take week off")
    expect [1, 8].map(monday => ann.week(march(monday))) == as_they_were
  })
}

test "a time that's still being saved doesn't outlast either button" with test_tabs {
  play(() => {
    (ann, button) = (ann_with_two_weeks(), each(off, usual))
    ann.tick([10])
    tab = ann.runner.open_tab("/?week=2027-03-08")
    tab.set_network(:late_request(5s))
    enter_time(tab, "Monday", "30")
    tab.set_network(:ok)
    agree_to(tab, button)
    wait(20s)
    expect ann.days(march(8)) == if button == off { no_days } else { anns_usual }
    expect ann.week(march(8)).has_own_days == (button == off)
  })
}

test "on a phone, the three buttons fit under the days, which stay put as those come and go"
    with test_tabs {
  set_time_limit(2m)
  play(() => {
    ann = ann_with_two_weeks()
    ann.runner.open_tab("/", browser: "phone").close()
    tab = open_blank_tab(browser: "phone")
    tab.add_touch_screen()
    tab.resize(360, 800)
    tab.visit("/?week=2027-03-15")
    top_of_days = tab.bounding_box(css(".board")).y
    expect tab.bounding_box("Free on Sunday").y < 760.0
    for day in ["Wednesday", "Friday", "Sunday"] { tab.tap("Free on {day}") }

    (days, buttons) =
      (tab.bounding_box(css(".board")), tab.bounding_boxes(css(".week-buttons button")))
    expect days.y == top_of_days and not tab.overflows_horizontally(css("html"))
    expect buttons.size == 3
      and buttons.all(box => box.y >= days.y + days.height and box.height >= 44.0)
  })
}
