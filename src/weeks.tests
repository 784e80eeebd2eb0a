import test_tabs { open_tab }
import server/scenarios { anonymous }
import ../share/calendar { date }
import ./account { join_by_form, joined }
import ./coaching { coached }
import ./main { play }

with scenarios

test "a new runner has an empty week, and a sign-out clears every tab" with test_tabs {
  play(() => {
    tab = open_tab("/")
    join_by_form(tab, "ann")
    expect tab.is_visible("No workouts this week")
    other_tab = open_tab("/")
    other_tab.click("Account menu")
    other_tab.click("Sign out")
    expect tab.is_visible("Sign in") and not tab.is_visible("No workouts this week")
  })
}

test "a visitor gets no week, and nor does a date at the end of the calendar" {
  play(() => {
    expect anonymous().send(Server.weeks.mine(none)) fails e and e.kind is :signed_out
    expect joined("ann").send(Server.weeks.mine(date("9999-12-31"))) fails e
      and e.message == "There's no such week."
  })
}

test "a coach sees a runner's week, and another runner doesn't" {
  play(() => {
    (ann, bo) = (coached("ann", [:tempo]), joined("bo"))
    expect ann.coach.send(Server.weeks.of_runner(ann.id, none)) == ann.week()
    expect bo.send(Server.weeks.mine(none)).entries.is_empty()
    for id in [copy ann.id, "nobody"] {
      expect bo.send(Server.weeks.of_runner(id, none)) fails e
        and e.message == "You can only see your own weeks."
    }
  })
}
