import tasks
import test_tabs { css, open_blank_tab }
import server/scenarios { becomes_true, move_clock, wait }
import ./main { play }
import ./profile
import ./samples { date, free_on, march }
import ./scenes { board, coached, enter_time, save_usual }

with scenarios

test "ticks from several devices at once are all kept, beside the coach's changes" {
  play(() => {
    ann = coached("ann")
    simulate(only: [], () => {
      _ = tasks.map_index(6, i => if i < 4 {
        ann.tick([1 + 2 * i])
      } else {
        ann.give(march(1), [:tempo])
      })
    })

    expect ann.days() == free_on("M.W.F.S")
    expect ann.week().entries.map(entry => entry.date()) == [some(march(1)), some(march(3))]
  })
}

test "a day can be ticked until it ends where the runner is" {
  play(() => {
    ann = coached("ann")
    ann.runner.send(Server.profile.set_time_zone("Asia/Tokyo"))
    wait(5h)
    ann.tick([1])
    wait(1h)
    expect ann.runner.send(Server.free_days.set(march(1), false)) fails e
      and e.message == "That day has already passed."
  })
}

test "nobody ticks a day that's years away, and a coach has no days to tick" {
  play(() => {
    ann = coached("ann")
    expect ann.runner.send(Server.free_days.set(date("2030-01-01"), true)) fails e
      and e.message.contains("26 weeks ahead")
    expect ann.coach.send(Server.free_days.set(march(2), true)) fails e and e.kind is :forbidden
    expect save_usual(ann.coach, free_on()) fails e and e.kind is :forbidden
  })
}

test "a runner who has unticked every day has their workouts dropped" {
  play(() => {
    ann = coached("ann", [:tempo])
    ann.tick([2])
    ann.runner.send(Server.free_days.set(march(2), false))
    expect ann.week().entries[0].status == :dropped(:no_free_day)
  })
}

test "a tick shows at once, and goes back if it can't be saved" with test_tabs {
  play(() => {
    tab = coached("ann", [:tempo]).runner.open_tab("/")
    tab.set_network(:offline)
    tab.click("Free on Friday")
    expect tab.is_checked("Free on Friday")
    wait(1m)
    expect not tab.is_checked("Free on Friday")
    expect tab.has_text(css("body"), "The server can't be reached")
  })
}

// ## A day's time

test "ticking a ticked day keeps its time, and unticking forgets it" {
  play(() => {
    ann = coached("ann")
    ann.tick_for(2, 45)
    ann.tick([2])
    expect ann.day(2) == :free(45)
    ann.runner.send(Server.free_days.set(march(2), false))
    ann.tick([2])
    expect ann.day(2) == :free(none)
  })
}

test "a time is from 1 to 1,440 whole minutes, or blank" {
  play(() => {
    ann = coached("ann")
    move_clock(24h)
    times: List<Minutes?> = [1, 1_440, none, 45]
    for minutes in times {
      ann.tick_for(2, minutes)
      expect ann.day(2) == :free(minutes)
    }

    for text in ["0", "1441", "45.5", "-1", "60"] {
      var call = ann.runner.new_call(Server.free_days.set_time(march(2), 777))
      call.body = call.body.replace("777", text)
      expect (call.send().status(), ann.day(2))
        == if text == "60" { (200, Availability.free(60)) } else { (400, Availability.free(45)) }
    }
  })
}

test "only the runner sets or clears a time, and only on a ticked day that could be unticked" {
  play(() => {
    (ann, bo) = (coached("ann", [:tempo]), coached("bo"))
    for day in [1, 2] { ann.tick_for(day, 45) }
    save_usual(ann.runner, free_on())
    move_clock(24h)
    as_it_was = ann.week()
    minutes: Minutes? = each(60, none)
    for (caller, day, refusal) in [
      (copy ann.runner, march(1), "That day has already passed."),
      (copy ann.runner, march(3), "That day isn't ticked, so it can't have a time."),
      (copy ann.runner, date("2027-09-06"), "You can plan up to 26 weeks ahead."),
      (copy ann.coach, march(2), "Only runners tick days and log workouts."),
      (copy bo.runner, march(2), "That day isn't ticked, so it can't have a time."),
    ] {
      expect caller.send(Server.free_days.set_time(day, minutes)) fails e and e.message == refusal
    }

    expect ann.week() == as_it_was
  })
}

test "a time that races an untick never brings its day back, or loses another day's time" {
  play(() => {
    ann = coached("ann")
    ann.tick([2, 3])
    simulate(only: [], () => {
      _ = tasks.map_index(3, i => match i {
        0 => ann.runner.send(Server.free_days.set(march(2), false))
        1 => expect ann.runner.post_call(Server.free_days.set_time(march(2), 45)).status() < 500
        else => ann.runner.send(Server.free_days.set_time(march(3), 60))
      })
    })

    expect (ann.day(2), ann.day(3)) == (:busy, :free(60))
  })
}

// ## Setting a time on the page

test "a ticked day has a field for its time until it ends, and the coach sees that time"
    with test_tabs {
  play(() => {
    ann = coached("ann", [:tempo])
    (phone, desk) = (ann.runner.open_tab("/"), ann.coach.open_tab("/runners/{ann.id}"))
    expect not phone.is_visible("Minutes on Monday")
    for day in ["Monday", "Tuesday", "Thursday"] { phone.click("Free on {day}") }
    enter_time(phone, "Monday", "39")
    enter_time(phone, "Tuesday", " 1440 ")
    expect board(phone) == ["Rest", "Tempo", "", "Rest", "", "", ""]
    expect becomes_true(5s, () => desk.texts(css(".time")) == ["39 min", "1,440 min", "No limit"])

    move_clock(24h)
    phone.reload()
    expect phone.texts(css(".past .time")) == ["39 min"]
      and not phone.is_visible("Minutes on Monday")
    expect phone.value("Minutes on Tuesday") == "1440" and phone.value("Minutes on Thursday") == ""
    enter_time(phone, "Tuesday", "")
    expect ann.day(2) == :free(none)
  })
}

test "a time that isn't one is turned down, and isn't taken for a blank" with test_tabs {
  play(() => {
    ann = coached("ann")
    ann.tick_for(2, 45)
    tab = ann.runner.open_tab("/")
    enter_time(tab, "Tuesday", each("0", "1441", "45.5", "an hour"))
    expect tab.has_text(css("#notices"), "For Tuesday, enter whole minutes from 1 to 1440")
    expect tab.value("Minutes on Tuesday") == "45" and ann.day(2) == :free(45)
  })
}

test "a stale page can't give a time to a day that has been unticked" with test_tabs {
  play(() => {
    ann = coached("ann")
    ann.tick([2])
    tab = ann.runner.open_tab("/")
    tab.set_network(:offline)
    ann.runner.send(Server.free_days.set(march(2), false))
    expect tab.is_checked("Free on Tuesday")
    enter_time(tab, "Tuesday", "45")
    tab.set_network(:ok)
    wait(10s)
    expect tab.has_text(css("#notices"), "That day isn't ticked, so it can't have a time.")
    expect not tab.is_checked("Free on Tuesday") and ann.day(2) == :busy
  })
}

test "on a phone, a time takes one tap and its digits, and all seven fit" with test_tabs {
  set_time_limit(2m)
  play(() => {
    ann = coached("ann", [:cross_train])
    for day in 1..=7 { ann.tick_for(day, 1_440) }
    ann.runner.open_tab("/", browser: "phone").close()
    tab = open_blank_tab(browser: "phone")
    tab.add_touch_screen()
    tab.resize(360, 800)
    tab.visit("/")
    expect not tab.overflows_horizontally(css("html"))
    expect not tab.overflows_horizontally("Minutes on Monday")
    expect tab.bounding_boxes(css(".time")).all(box => box.width >= 44.0 and box.height >= 44.0)
    expect tab.attribute("Minutes on Monday", "inputmode") == "numeric"

    enter_time(tab, "Monday", "")
    tab.tap("Minutes on Monday")
    for digit in ["4", "5"] { tab.press(digit) }
    tab.tap("Minutes on Tuesday")
    expect ann.day(1) == :free(45) and tab.is_focused("Minutes on Tuesday")
  })
}
