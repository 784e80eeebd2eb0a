// The coach can reach every runner in the table, however the squad changes.
import test_tabs { BrowserTab, css }
import server/scenarios { TestClient, becomes_true, wait }
import ./main { play }
import ./people
import ./scenes { signed_in }
import ./squad

with scenarios, test_tabs

// Invites r10, r11 and so on, which is also the table's order, and returns their names and ids.
fn invite_squad(coach: TestClient, size: Int) -> List<(Text, Text)> {
  for number in 10..10 + size {
    coach.send(Server.people.invite("r{number}", "r{number}@example.com", :runner))
  }

  coach.send(Server.squad.runners()).map(runner => (Text(runner.name), Text(runner.id)))
}

// Returns false if there's no such button, or it can't be pressed.
fn turn(tab: BrowserTab, button: Str) -> Bool {
  can_turn = tab.is_visible(button) and tab.is_enabled(button)
  if can_turn { tab.click(button) }
  can_turn
}

// Reads every page that the buttons lead to, and goes back to the one that was showing.
fn reachable(tab: BrowserTab) -> List<Text> {
  showing = tab.texts(css("tbody a"))
  while turn(tab, "Previous page") {}
  var names = tab.texts(css("tbody a"))
  while turn(tab, "Next page") { names.append(tab.texts(css("tbody a"))) }
  while tab.texts(css("tbody a")) != showing and turn(tab, "Previous page") {}
  names
}

fn expect_heading(tab: BrowserTab, count: Int) {
  expect becomes_true(5s, () => tab.has_text(css("hgroup"), "· {count} runner"))
}

test "with ten rows to a page, every runner stays in reach as 26 become 10" {
  set_time_limit(2m)
  play(() => {
    coach = signed_in("admin")
    (squad, tab) = (invite_squad(coach, 26), coach.open_tab("/runners"))
    tab.type("Rows per page", "10")
    for _ in 0..each(0, 2) { tab.click("Next page") }
    for left in reverse 10..=25 {
      _ = coach.send(Server.people.set_disabled(squad[left].1, true))
      expect_heading(tab, left)
      expect reachable(tab) == squad[..left].map(runner => runner.0)
    }
  })
}

// The squad shrinks and grows across the edges of the pages, and the coach is on the last one.
test "whatever the page size and the search, each runner who matches is shown or can be reached" {
  set_time_limit(3m)
  play(() => {
    coach = signed_in("admin")
    (squad, tab) = (invite_squad(coach, 52), coach.open_tab("/runners"))
    sizes = tab.texts(css("main select option"))
    expect sizes.size == 4
    (page_size, search) = (copy sizes[each(0..4)], each("", "r1", "1@"))
    tab.type("Rows per page", page_size)
    tab.type("Find a runner", search)
    var count = 52
    for next in [51, 50, 26, 25, 21, 20, 11, 10, 1, 11, 26, 3, 52] {
      while turn(tab, "Next page") {}
      for (_, id) in squad[min(count, next)..max(count, next)] {
        _ = coach.send(Server.people.set_disabled(id, next < count))
      }

      count = next
      expect_heading(tab, count)
      wait(2s)
      names = squad[..count].map(runner => runner.0)
      expect reachable(tab) == names.filter(name => "{name}@example.com".contains(search))
    }
  })
}
