// Saving a runner's usual days, and what the page says of them. week_off.tests puts a week back on
// them.
import tasks
import test_tabs { BrowserTab, css }
import time
import server/scenarios { move_clock, wait }
import ../share/availability { FreeDays }
import ../share/calendar { Day, all_days }
import ../share/training { Minutes }
import ./free_days
import ./main { play }
import ./samples { free_on, march }
import ./scenes {
  Pair, ann_with_two_weeks, anns_usual, board, coached, enter_time,
  move_to_just_before_sunday_midnight, pass_midnight, save_usual, saving_usual,
}

with scenarios, test_tabs

const sentence = "These are your usual days."
const anns_usual_in_words = "Mon (45 min), Tue (60 min), Thu (45 min), Sat (no limit)"

// The sentence, or the button that saves usual days.
fn under_the_days(tab: BrowserTab) -> List<Text> { tab.texts(css(".week-buttons > :not(.row)")) }

fn asks_to_replace(tab: BrowserTab, was: Str, will_be: Str) -> Bool {
  tab.has_text(css("dialog"), "Old: {was}.") and tab.has_text(css("dialog"), "New: {will_be}.")
}

// ## Which weeks they fill

test "usual days fill the runner's coming weeks, but not this one or one that they've ticked" {
  play(() => {
    (ann, bo) = (coached("ann", [:tempo]), coached("bo"))
    for pair in [copy ann, copy bo] { pair.give(march(8), [:tempo]) }
    ann.tick([15])
    save_usual(ann.runner, free_on(".T...S."))
    ann.give(march(22), [:tempo])
    expect [1, 8, 15, 22].map(day => ann.days(march(day)))
      == [".......", ".T...S.", "M......", ".T...S."].map(free => free_on(free))
    expect bo.days(march(8)) == free_on(".......")
  })
}

test "new usual days leave alone the weeks that have begun, even those with nothing saved" {
  play(() => {
    ann = coached("ann")
    save_usual(ann.runner, free_on("M...F.."))
    move_clock(16 * 24h)
    for free in ["..W....", ".T...S."] { save_usual(ann.runner, free_on(free)) }

    ann.give(march(15), [:tempo])
    expect [1, 8, 15, 22].map(day => ann.days(march(day)))
      == [".......", "M...F..", "M...F..", ".T...S."].map(free => free_on(free))
  })
}

test "next week starts from the usual days, and keeps clear of a hard Sunday" {
  play(() => {
    ann = coached("ann", [:easy_run, :recovery, :long_run])
    ann.give(march(8), [:tempo, :strength])
    ann.tick([1, 2, 7])
    tab = ann.runner.open_tab("/")
    tab.click("Make Mon, Tue, Sun my usual days")
    tab.click("Following week")
    expect tab.texts(css("hgroup > *")) == ["Next week", "Mar 8 – Mar 14, 2027"]
    expect board(tab) == ["Strength", "Tempo", "", "", "", "", "Rest"]
    expect tab.is_visible("These are your usual days.")
  })
}

test "usual times fill the coming weeks, apart from one whose time was set by hand" {
  play(() => {
    ann = coached("ann")
    (tab, save_as_usual) = (ann.runner.open_tab("/"), "Make Mon, Sat my usual days and times")
    for day in ["Monday", "Saturday"] { tab.click("Free on {day}") }
    enter_time(tab, "Monday", "45")
    tab.click(save_as_usual)
    tab.visit("/?week=2027-03-15")
    enter_time(tab, "Monday", "30")
    tab.visit("/?week=2027-03-01")
    expect tab.is_visible("These are your usual days.")
    enter_time(tab, "Monday", "60")
    tab.click(save_as_usual)
    tab.click("Replace")
    mondays: List<time.Day> = [8, 15, 22, 29]
    expect mondays.map(day => ann.day(day)) == [:free(60), :free(30), :free(60), :free(60)]

    move_clock(168h)
    tab.visit("/?week=2027-03-22")
    enter_time(tab, "Monday", "75")
    tab.click(save_as_usual)
    tab.click("Replace")
    expect mondays.map(day => ann.day(day)) == [:free(60), :free(30), :free(75), :free(75)]

    tab.visit("/?week=2027-03-15")
    for _ in 0..2 { tab.click("Free on Monday") }
    expect ann.day(15) == :free(none) and tab.value("Minutes on Monday") == ""
  })
}

test "they fill the last week that can be ticked, and are only shown in the one after it" {
  play(() => {
    tab = ann_with_two_weeks().runner.open_tab("/?week=2027-08-30")
    expect not tab.is_visible("Following week") and under_the_days(tab) == [sentence]

    tab.visit("/?week=2027-09-06")
    expect days_shown(tab) == anns_usual and weekdays.all(day => tab.is_disabled("Free on {day}"))
    expect tab.texts(css(".time")) == ["45 min", "60 min", "45 min", "No limit"]
    expect not tab.is_visible(sentence) and tab.count(css("main .stack button")) == 0
  })
}

// ## What the page offers to save, and when it asks

test "a usual day that passed with no tick isn't among those offered in midweek" {
  play(() => {
    ann = coached("ann", [:tempo])
    save_usual(ann.runner, free_on("M...F.."))
    wait(24h)
    ann.tick([6])
    expect ann.runner.open_tab("/").is_visible("Make Sat my usual days")
  })
}

test "a day that has passed is saved as usual with the time that it shows" {
  play(() => {
    ann = coached("ann")
    var usual = free_on(".......")
    usual[0] = :free(45)
    save_usual(ann.runner, usual)
    ann.tick_for(1, 20)
    move_clock(24h)
    ann.tick_for(6, 90)
    tab = ann.runner.open_tab("/")
    tab.click("Make Mon, Sat my usual days and times")
    tab.click("Replace")
    expect [1, 8, 13].map(day => ann.day(day)) == [:free(20), :free(20), :free(90)]
  })
}

test "a day that was swapped still counts once it has passed, and saving it asks first" {
  play(() => {
    (ann, button) = (ann_with_two_weeks(), "Make Mon, Wed, Thu, Sat my usual days and times")
    tab = ann.runner.open_tab("/")
    for day in ["Tuesday", "Wednesday"] { tab.click("Free on {day}") }
    for hours in [48h, 24h] {
      move_clock(hours)
      tab.reload()
      expect under_the_days(tab) == [button]
    }

    as_it_was = ann.week()
    tab.click(button)
    new_days = "Mon (45 min), Wed (no limit), Thu (45 min), Sat (no limit)"
    expect asks_to_replace(tab, anns_usual_in_words, new_days)
    tab.click("Cancel")
    expect ann.week() == as_it_was
    expect ann.week(march(8)).entries[1].status == :planned(march(9))

    tab.click(button)
    tab.click("Replace")
    expect under_the_days(tab) == [sentence]
    expect (ann.week().days, ann.week().entries) == (as_it_was.days, as_it_was.entries)
    tab.click("Following week")
    expect board(tab) == ["Easy run", "", "Intervals", "Rest", "", "Long run", ""]
  })
}

test "a week with no ticks isn't called usual, and can't be saved as usual" {
  play(() => {
    ann = ann_with_two_weeks()
    ann.runner.send(Server.free_days.take_week_off(march(1)))
    move_clock(each(1, 6) * 24h)
    tab = ann.runner.open_tab("/")
    expect under_the_days(tab).is_empty() and tab.is_visible("Use my usual days")
  })
}

test "a week that's taken off on Wednesday offers just the days before that, and asks first" {
  play(() => {
    ann = ann_with_two_weeks()
    move_clock(48h)
    ann.runner.send(Server.free_days.take_week_off(march(1)))
    tab = ann.runner.open_tab("/")
    tab.click("Make Mon, Tue my usual days and times")
    expect asks_to_replace(tab, anns_usual_in_words, "Mon (45 min), Tue (60 min)")
    tab.click("Cancel")
    expect ann.week(march(8)).entries[0].status == :planned(march(13))
  })
}

test "a runner's first usual days are saved with no question" {
  play(() => {
    bo = coached("bo")
    if each(false, true) { save_usual(bo.runner, free_on(".......")) }
    tab = bo.runner.open_tab("/")
    expect under_the_days(tab).is_empty()
    tab.click("Free on Tuesday")
    tab.click("Make Tue my usual days")
    expect tab.count(css("dialog")) == 0 and bo.days(march(8)) == free_on(".T.....")
  })
}

test "a page that's behind doesn't replace usual days that it never asked about" {
  play(() => {
    bo = coached("bo")
    bo.tick([2])
    had_some = each(false, true)
    if had_some { save_usual(bo.runner, free_on("M......")) }
    tab = bo.runner.open_tab("/")
    tab.set_network(:offline)
    save_usual(bo.runner, anns_usual)
    tab.click("Make Tue my usual days")
    if had_some { tab.click("Replace") }
    tab.set_network(:ok)
    wait(20s)
    expect bo.week().usual_days == anns_usual
    expect tab.has_text(css("#notices"), "Your usual days have just changed")

    tab.click("Make Tue my usual days")
    expect asks_to_replace(tab, anns_usual_in_words, "Tue (no limit)")
    tab.click("Replace")
    expect bo.week().usual_days == free_on(".T.....")
  })
}

test "the question closes at Sunday midnight and says so, and the usual days stay" {
  play(() => {
    ann = ann_with_two_weeks()
    ann.tick([7])
    if each(false, true) { ann.tick([14]) }  // The new week may or may not have the same button.
    move_to_just_before_sunday_midnight()
    tab = ann.runner.open_tab("/")
    tab.click("Make Mon, Tue, Thu, Sat, Sun my usual days and times")
    expect tab.is_visible("Replace your usual days?")
    pass_midnight()
    expect tab.count(css("dialog")) == 0
    expect tab.has_text(css("#notices"), "This page changed before you could answer")
    expect ann.week().usual_days == anns_usual
  })
}

test "of three devices that replace the same usual days at once, just one does" {
  play(() => {
    ann = ann_with_two_weeks()
    choices = ["M......", ".T.....", "..W...."].map(free => free_on(free))
    racers = choices.map(days => ann.runner.new_call(saving_usual(ann.runner, days)))
    simulate(only: [], () => {
      saved = tasks.map_index(3, i => racers[i].send().status() == 200)
      expect saved.count(it => it) == 1
      expect ann.week().usual_days == saved.find(true).map(winner => choices[winner])
    })
  })
}

// ## A time that's still being typed

test "usual days take a time that's typed just before they're saved, even on a slow network" {
  play(() => {
    ann = coached("ann")
    ann.tick_for(2, 45)
    tab = ann.runner.open_tab("/")
    tab.set_network(:late_request(1s))
    tab.type("Minutes on Tuesday", "60")
    tab.click("Make Tue my usual days and times")
    wait(10s)
    expect [2, 9].map(day => ann.day(day)) == [:free(60), :free(60)]
  })
}

test "a time that has only just been typed brings the button, and is in the question" {
  play(() => {
    ann = ann_with_two_weeks()
    tab = ann.runner.open_tab("/?week=2027-03-08")
    tab.set_network(:late_request(5s))
    tab.type("Minutes on Tuesday", "30")
    if each(false, true) { tab.press("enter") }
    tab.click("Make Mon, Tue, Thu, Sat my usual days and times")
    new_days = "Mon (45 min), Tue (30 min), Thu (45 min), Sat (no limit)"
    expect asks_to_replace(tab, anns_usual_in_words, new_days)
    tab.click("Replace")
    wait(20s)
    expect [2, 9, 16].map(day => ann.day(day)) == [:free(60), :free(30), :free(30)]
  })
}

test "a time that's typed and never saved stops counting once its field has gone" {
  play(() => {
    tab = ann_with_two_weeks().runner.open_tab("/")
    tab.click("Following week")
    tab.type("Minutes on Tuesday", "30")
    tab.back()
    tab.forward()
    expect under_the_days(tab) == right_words(days_shown(tab), anns_usual)
  })
}

test "a typed time counts while it's a time, and one that's turned down changes nothing" {
  play(() => {
    ann = ann_with_two_weeks()
    tab = ann.runner.open_tab("/?week=2027-03-08")
    tab.type("Minutes on Tuesday", "30")
    expect under_the_days(tab) == ["Make Mon, Tue, Thu, Sat my usual days and times"]
    for text in ["60", "abc"] {
      tab.type("Minutes on Tuesday", text)
      expect under_the_days(tab) == [sentence] and tab.value("Minutes on Tuesday") == text
    }

    tab.press("tab")
    expect tab.has_text(css("#notices"), "For Tuesday, enter whole minutes")
    expect tab.value("Minutes on Tuesday") == "60" and not ann.week(march(8)).has_own_days
  })
}

test "a time that's typed just before its day is unticked is forgotten, with no error" {
  play(() => {
    ann = ann_with_two_weeks()
    tab = ann.runner.open_tab("/?week=2027-03-08")
    tab.type("Minutes on Tuesday", "30")
    tab.click("Free on Tuesday")
    expect tab.texts(css("#notices > *")).is_empty()
    expect under_the_days(tab) == ["Make Mon, Thu, Sat my usual days and times"]
    expect tab.texts(css(".dropped li > *"))
      == ["Intervals", "It needs 60 minutes, and the most it could have had is 45."]

    tab.click("Free on Tuesday")
    expect tab.value("Minutes on Tuesday") == ""
    expect ann.week(march(8)).entries[1].status == :planned(march(9))
  })
}

test "a typed time is forgotten if another device unticks its day" {
  play(() => {
    ann = ann_with_two_weeks()
    tab = ann.runner.open_tab("/?week=2027-03-08")
    tab.type("Minutes on Tuesday", "30")
    ann.runner.send(Server.free_days.set(march(9), false))
    wait(5s)
    expect under_the_days(tab) == ["Make Mon, Thu, Sat my usual days and times"]

    ann.tick_for(9, 60)
    wait(5s)
    expect tab.value("Minutes on Tuesday") == "60" and under_the_days(tab) == [sentence]
  })
}

// ## Whatever the runner has done

const weekdays: List<Text> = [
  "Monday", "Tuesday", "Wednesday", "Thursday", "Friday", "Saturday", "Sunday",
]

table Limit | typed: Str {
  no_limit  | ""
  short     | "45"
  long      | "60"
}

type Step =
  | tick(Day)
  | type_time(Day, Limit, presses_enter: Bool)
  | take_week_off
  | two_days_later
  | other_week
  | save(agrees: Bool)

test "the page only calls the days that it shows usual if they are, and replaces none unasked" (
  starts_with_usual: Bool,
  steps: [Step; 16],
) {
  set_time_limit(5m)
  play(() => {
    pair = if starts_with_usual { ann_with_two_weeks() } else { coached("bo") }
    tab = pair.runner.open_tab("/")
    var usual = if starts_with_usual { anns_usual } else { free_on(".......") }
    for step in steps {
      take_step(pair, tab, step, edit usual)
      expect (pair.week().usual_days else free_on(".......")) == usual
      expect under_the_days(tab) == right_words(days_shown(tab), usual)
    }
  })
}

fn take_step(pair: Pair, tab: BrowserTab, step: Step, edit usual: FreeDays) {
  match step {
    :tick(day) => if tab.is_enabled("Free on {weekdays[day]}") {
      tab.click("Free on {weekdays[day]}")
    }
    :type_time(day, limit, presses_enter) => if tab.is_visible("Minutes on {weekdays[day]}") {
      tab.type("Minutes on {weekdays[day]}", limit.typed)
      if presses_enter { tab.press("enter") }
    }
    :take_week_off => if tab.is_visible("Take the week off") {
      tab.click("Take the week off")
      tab.click("Take week off")
    }
    :two_days_later => {
      move_clock(44h)  // Sixteen of these fit in a session's 30 days.
      wait(2m)
    }
    :other_week => tab.click(
      if tab.is_visible("Back to this week") { "Back to this week" } else { "Following week" }
    )
    :save(agrees) => if tab.count(css("button.usual")) > 0 {
      (shown, has_usual) = (days_shown(tab), usual.any(day => day != :busy))
      tab.click(css("button.usual"))
      if has_usual {
        expect asks_to_replace(tab, in_words(usual), in_words(shown))
        expect pair.week().usual_days == usual
        tab.click(if agrees { "Replace" } else { "Cancel" })
      }

      if agrees or not has_usual { usual = shown }
    }
  }
}

// Reads the seven boxes and their times, as the runner would.
fn days_shown(tab: BrowserTab) -> FreeDays {
  var days = free_on(".......")
  for day, name in weekdays {
    if not tab.is_checked("Free on {name}") { continue }
    time = if tab.is_visible("Minutes on {name}") {
      tab.value("Minutes on {name}")
    } else {
      tab.texts(css(".day:nth-child({day + 1}) .time"))[0].replace(" min", "")
    }

    days[day] = :free(time.to_int().map(minutes => Minutes(minutes)))
  }

  days
}

fn right_words(shown: FreeDays, usual: FreeDays) -> List<Text> {
  names = all_days.filter(day => shown[day] != :busy).map(day => Text(weekdays[day][..3]))
  if names.is_empty() { return [] }
  if shown == usual { return [sentence] }
  and_times = if shown.any(day => day is :free(some(_))) { " and times" } else { "" }
  ["Make {names.join(", ")} my usual days{and_times}"]
}

fn in_words(days: FreeDays) -> Text {
  var parts = List<Text>()
  for day, name in weekdays {
    match days[day] {
      :busy => {}
      :free(none) => parts.push("{name[..3]} (no limit)")
      :free(some(minutes)) => parts.push("{name[..3]} ({minutes} min)")
    }
  }

  parts.join(", ")
}
