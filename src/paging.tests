// The coach can reach every runner in the table, however the squad changes.
import test_tabs { BrowserTab, css }
import server/scenarios { TestClient, becomes_true }
import ./account { signed_in }
import ./main { play }
import ./people
import ./squad

with scenarios, test_tabs

// Invites r10, r11 and so on, which is also the table's order, and returns their names and ids.
fn invite_squad(coach: TestClient, size: Int) -> List<(Text, Text)> {
  for number in 10..10 + size {
    coach.send(Server.people.invite("r{number}", "r{number}@example.com", :runner))
  }

  coach.send(Server.squad.runners()).map(runner => (Text(runner.name), Text(runner.id)))
}

// Returns false if there's no such button, or it can't be pressed.
fn turn(tab: BrowserTab, button: Str) -> Bool {
  can_turn = tab.is_visible(button) and tab.is_enabled(button)
  if can_turn { tab.click(button) }
  can_turn
}

// Reads every page that the buttons lead to, and goes back to the one that was showing.
fn reachable(tab: BrowserTab) -> List<Text> {
  showing = tab.texts(css("tbody a"))
  while turn(tab, "Previous page") {}
  var names = tab.texts(css("tbody a"))
  while turn(tab, "Next page") { names.append(tab.texts(css("tbody a"))) }
  while tab.texts(css("tbody a")) != showing and turn(tab, "Previous page") {}
  names
}

fn expect_heading(tab: BrowserTab, count: Int) {
  expect becomes_true(5s, () => tab.has_text(css("hgroup"), "· {count} runner"))
}

test "with ten rows to a page, every runner stays in reach as 26 become 10" {
  set_time_limit(2m)
  play(() => {
    coach = signed_in("admin")
    (squad, tab) = (invite_squad(coach, 26), coach.open_tab("/runners"))
    tab.type("Rows per page", "10")
    for _ in 0..each(0, 2) { tab.click("Next page") }
    for left in reverse 10..=25 {
      _ = coach.send(Server.people.set_disabled(squad[left].1, true))
      expect_heading(tab, left)
      expect reachable(tab) == squad[..left].map(runner => runner.0)
    }
  })
}
