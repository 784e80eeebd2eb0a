import calls { Edit }
import test_tabs { BrowserTab, css }
import server/scenarios { TestClient, becomes_true, consistently, move_clock, wait }
import ../share/training { Details, Kind }
import ./free_days
import ./main { play }
import ./people
import ./profile
import ./samples { details_of, march }
import ./scenes { coached, invited, joined, signed_in }

with scenarios

test "a coach lands on every runner's reshaped week, which follows their changes" with test_tabs {
  play(() => {
    (bo, ann) = (
      coached("bo", [:hills]),
      coached("ann", [:tempo, :easy_run, :long_run, :recovery, :strength]),
    )
    _ = (joined("cy"), invited("di", :coach))
    ann.tick([1, 2, 4])
    ann.log(:tempo, 1)
    wait(48h)

    tab = ann.coach.open_tab("/")
    expect tab.texts(css("tbody :is(a, small)"))
      == ["ann", "1 of 5 done", "bo", "No days ticked", "cy", "No workouts"]
    expect tab.texts(css("th"))[1..5] == ["Mon 1", "Tue 2", "Today", "Thu 4"]
    expect tab.texts(css("td.day-cell"))[..7]
      == ["Tempo (hard, done)", "Missed Easy run", "", "Easy run (easy)", "", "", ""]
    expect tab.texts(css(".lost")) == ["Long run", "Recovery", "Strength"]
    expect tab.texts(css(".stats dd")) == ["1", "1", "3", "1", "1"]

    ann.tick([6])
    bo.tick([3])
    expect becomes_true(5s, () => tab.texts(css(".stats dd")) == ["1", "3", "2", "1", "0"])
    tab.click("Following week")
    expect tab.texts(css(".stats dd")) == ["0", "0", "0", "3", "0"]
    tab.click("bo")
    expect tab.texts(css("hgroup > *"))
      == ["bo", "bo@example.com", "Next week · Mar 8 – Mar 14, 2027"]
  })
}

test "the totals count the rows that have no workouts, and those that have no days ticked"
    with test_tabs {
  play(() => {
    (ann, di) = (coached("ann", [:tempo, :hills]), coached("di", [:tempo]))
    _ = (coached("bo", [:tempo]), coached("cy"))
    di.runner.send(Server.free_days.set(march(2), false))
    tab = ann.coach.open_tab("/runners")
    expect tab.texts(css("tbody small"))
      == ["No days ticked", "No days ticked", "No workouts", "0 of 1 done"]
    expect tab.texts(css(".stats :is(dt, dd)"))[6..]
      == ["Runners with no plan", "1", "Runners with no days ticked", "2"]
  })
}

test "a coach with no runners is told how to get some, and a runner is turned away" with test_tabs {
  play(() => {
    expect signed_in("admin").open_tab("/runners").is_visible("Invite a runner")
    expect joined("ann").open_tab("/runners").has_text(css("h1"), "That's only for coaches.")
  })
}

test "a runner leaves the squad while they're disabled or a coach, and comes back with their week" {
  play(() => {
    ann = coached("ann", [:tempo])
    (leaving, returning) = each(
      (Server.people.set_disabled(ann.id, true), Server.people.set_disabled(ann.id, false)),
      (
        Server.people.set_role(ann.id, :coach, may_raise: true),
        Server.people.set_role(ann.id, :runner),
      ),
    )
    _ = ann.coach.send(leaving)
    expect ann.coach.send(Server.squad.week(none)).runners.is_empty()
    _ = ann.coach.send(returning)
    expect ann.coach.send(Server.squad.week(none)).runners.map(it => it.entries.size) == [1]
  })
}

test "an invited runner is in the squad until the invitation is withdrawn" {
  play(() => {
    coach = signed_in("admin")
    coach.send(Server.people.invite("ann", "ann@example.com", :runner))
    coach.send(Server.people.withdraw(coach.send(Server.squad.week(march(1))).runners[0].runner_id))
    expect coach.send(Server.squad.week(none)).runners.is_empty()
  })
}

test "a coach's open screen follows midnight where the runner is" with test_tabs {
  play(() => {
    ann = coached("ann", [:tempo])
    ann.runner.send(Server.profile.set_time_zone("Asia/Tokyo"))
    ann.tick([1])
    tab = ann.coach.open_tab("/runners")
    expect tab.texts(css(".lost")).is_empty()
    move_clock(6h)
    wait(2m)
    expect tab.texts(css(".lost")) == ["Tempo"]
  })
}

test "the squad matches the accounts if an invitation is sent again, even after it has lapsed" {
  play(() => {
    signed_in("admin").send(Server.people.invite("ann", "ann@example.com", :runner))
    wait(each(1h, 1000h))
    _ = invited("ann")
    coach = signed_in("admin")
    accounts = coach.send(Server.people.list()).filter(person => person.role is :runner)
    expect coach.send(Server.squad.runners()).map(it => it.id) == accounts.map(it => it.id)
  })
}

test "the table sorts by how many workouts were dropped, and finds a runner by name"
    with test_tabs {
  play(() => {
    (ann, bo) = (coached("ann", [:tempo, :hills]), coached("bo", [:tempo, :easy_run, :recovery]))
    ann.tick([1])
    bo.tick([1, 2, 3])
    tab = ann.coach.open_tab("/runners")
    tab.click(css("th:last-child button"))
    expect tab.texts(css("tbody a")) == ["bo", "ann"]
    tab.type("Find a runner", "an")
    expect becomes_true(2s, () => tab.texts(css("tbody a")) == ["ann"])
  })
}

test "the table gives each workout's whole title, which takes no room from the days"
    with test_tabs {
  set_time_limit(2m)
  play(() => {
    (ann, width) = (coached("ann", [:tempo, :easy_run, :hills]), each(1280, 800, 360))
    ann.tick([1, 2])
    tab = ann.coach.open_tab("/runners")
    tab.resize(width, 800)
    widths = tab.bounding_boxes(css("td.day-cell")).map(cell => cell.width)

    titles = ["W".repeat(60), "Jog ".repeat(14) + "home", "M".repeat(60)]
    for i, kind in [Kind.tempo, Kind.easy_run, Kind.hills] {
      ann.rewrite(kind, Details { ..details_of(kind), title: titles[i] })
    }

    expect becomes_true(5s, () => tab.texts(css("tbody :is(.title, .lost)")) == titles)
    expect not tab.overflows_horizontally(css("html"))
      and not tab.overflows_horizontally(css(".squad"))
    for i, cell in tab.bounding_boxes(css("td.day-cell")) {
      expect cell.width >= widths[i] and cell.x + cell.width <= F64(width)
    }
  })
}

// ## Telling runners apart

test "two runners of one name are told apart by their addresses, but only by a coach"
    with test_tabs {
  play(() => {
    (ann, eve) = (coached("ann", [:tempo]), coached("eve"))
    _ = eve.runner.send(Server.profile.rename(Edit.of("eve", "ann")))
    tab = ann.coach.open_tab("/runners")
    expect tab.texts(css("tbody :is(a, .email)"))
      == ["ann", "ann@example.com", "ann", "eve@example.com"]
    tab.type("Find a runner", "eve@")
    expect becomes_true(2s, () => tab.texts(css("tbody .email")) == ["eve@example.com"])
    tab.click("ann")
    expect tab.texts(css("hgroup :is(h1, .email)")) == ["ann", "eve@example.com"]

    tab.visit("/runners/{ann.id}")
    expect tab.texts(css("hgroup :is(h1, .email)")) == ["ann", "ann@example.com"]
    tab.click("Copy to…")
    expect tab.texts(css("dialog .email")) == ["ann@example.com"]
    tab.press_in("To whom", "backspace")
    tab.type("To whom", "ann")
    expect tab.texts(css("[role=option] .email")) == ["ann@example.com", "eve@example.com"]
    tab.type("To whom", "eve@")
    tab.click(css("[role=option]"))
    tab.focus("For which week")
    expect tab.texts(css("dialog .email")) == ["eve@example.com"]
    tab.click("Copy")
    expect eve.kinds(march(8)) == [:tempo] and ann.kinds(march(8)).is_empty()

    for path in [Text("/"), "/account", "/runners", "/runners/{ann.id}", "/people"] {
      expect not eve.runner.open_tab(path).received_text().contains("ann@example.com")
    }
  })
}

test "however someone becomes a runner, a coach's open screens show and find their address"
    with test_tabs {
  set_time_limit(2m)
  play(() => {
    (ann, (hal, _)) = (coached("ann", [:tempo]), invited("hal", :head_coach))
    (table, form) = (hal.open_tab("/runners"), hal.open_tab("/runners/{ann.id}"))
    form.click("Copy to…")
    form.press_in("To whom", "backspace")

    _ = joined("bo")
    hal.send(Server.people.invite("ann@example.com", "cy@example.com", :runner))
    _ = hal.send(Server.people.set_role(hal.send(Server.people.list())[0].id, :runner))
    expect consistently(3s, () => table.count(css("tbody a")) == table.count(css("tbody .email")))

    runners = hal.send(Server.people.list()).filter(person => person.role is :runner)
    expect runners.size == 4 and table.count(css("tbody a")) == 4
    for runner in runners {
      table.type("Find a runner", runner.email.upper_ascii())
      form.type("To whom", runner.email.upper_ascii())
      wait(1s)
      expect table.texts(css("tr:has(a[href*='{runner.id}']) .email")) == [runner.email]
      expect form.texts(css("[role=option] .email")).has(runner.email)
      expect hal.open_tab("/runners/{runner.id}").texts(css("hgroup .email")) == [runner.email]
    }
  })
}

test "the longest address is shown whole, and takes no room from the days" with test_tabs {
  set_time_limit(2m)
  play(() => {
    (ann, width) = (coached("ann", [:tempo, :easy_run]), each(1280, 360))
    ann.tick([1, 2, 3])
    tab = ann.coach.open_tab("/runners")
    tab.resize(width, 800)
    widths = tab.bounding_boxes(css("td.day-cell")).map(cell => cell.width)

    email = "{"w".repeat(64)}@{"w".repeat(60)}.{"w".repeat(61)}.{"w".repeat(62)}.com"
    ann.coach.send(Server.people.invite("bo", email, :runner))
    expect becomes_true(5s, () => tab.is_visible(email))
    for i, cell in tab.bounding_boxes(css("td.day-cell"))[..widths.size] {
      expect cell.width >= widths[i] and cell.x + cell.width <= F64(width)
    }

    expect_addresses_fit(tab, css("main"))
    tab.click("bo")
    expect_addresses_fit(tab, css("main"))
    tab.visit("/runners/{ann.id}")
    tab.click("Copy to…")
    tab.type("To whom", "www")
    expect_addresses_fit(tab, css("[role=listbox]"))
    tab.click(css("[role=option]"))
    expect_addresses_fit(tab, css("dialog"))
    expect not tab.overflows_horizontally(css("dialog .email", text: email))
  })
}

fn expect_addresses_fit(tab: BrowserTab, container: Str) {
  expect not tab.overflows_horizontally(css("html")) and not tab.overflows_horizontally(container)
  page = tab.bounding_box(css("html"))
  expect tab.bounding_boxes(css(".email")).all(it => it.x >= 0.0 and it.x + it.width <= page.width)
}

// ## The table's pages

// Invites r10, r11 and so on, which is also the table's order, and returns their names and ids.
fn invite_squad(coach: TestClient, size: Int) -> List<(Text, Text)> {
  for number in 10..10 + size {
    coach.send(Server.people.invite("r{number}", "r{number}@example.com", :runner))
  }

  coach.send(Server.squad.runners()).map(runner => (Text(runner.name), Text(runner.id)))
}

// Returns false if there's no such button, or it can't be pressed.
fn turn(tab: BrowserTab, button: Str) -> Bool {
  can_turn = tab.is_visible(button) and tab.is_enabled(button)
  if can_turn { tab.click(button) }
  can_turn
}

// Reads every page that the buttons lead to, and goes back to the one that was showing.
fn reachable(tab: BrowserTab) -> List<Text> {
  showing = tab.texts(css("tbody a"))
  while turn(tab, "Previous page") {}
  var names = tab.texts(css("tbody a"))
  while turn(tab, "Next page") { names.append(tab.texts(css("tbody a"))) }
  while tab.texts(css("tbody a")) != showing and turn(tab, "Previous page") {}
  names
}

fn expect_heading(tab: BrowserTab, count: Int) {
  expect becomes_true(5s, () => tab.has_text(css("hgroup"), "· {count} runner"))
}

test "with ten rows to a page, every runner stays in reach as 26 become 10" with test_tabs {
  set_time_limit(2m)
  play(() => {
    coach = signed_in("admin")
    (squad, tab) = (invite_squad(coach, 26), coach.open_tab("/runners"))
    tab.type("Rows per page", "10")
    for _ in 0..each(0, 2) { tab.click("Next page") }
    for left in reverse 10..=25 {
      _ = coach.send(Server.people.set_disabled(squad[left].1, true))
      expect_heading(tab, left)
      expect reachable(tab) == squad[..left].map(runner => runner.0)
    }
  })
}

// The squad shrinks and grows across the edges of the pages, and the coach is on the last one.
test "whatever the page size and the search, each runner who matches is shown or can be reached"
    with test_tabs {
  set_time_limit(3m)
  play(() => {
    coach = signed_in("admin")
    (squad, tab) = (invite_squad(coach, 52), coach.open_tab("/runners"))
    sizes = tab.texts(css("main select option"))
    expect sizes.size == 4
    (page_size, search) = (copy sizes[each(0..4)], each("", "r1", "1@"))
    tab.type("Rows per page", page_size)
    tab.type("Find a runner", search)
    var count = 52
    for next in [51, 50, 26, 25, 21, 20, 11, 10, 1, 11, 26, 3, 52] {
      while turn(tab, "Next page") {}
      for (_, id) in squad[min(count, next)..max(count, next)] {
        _ = coach.send(Server.people.set_disabled(id, next < count))
      }

      count = next
      expect_heading(tab, count)
      wait(2s)
      names = squad[..count].map(runner => runner.0)
      expect reachable(tab) == names.filter(name => "{name}@example.com".contains(search))
    }
  })
}
