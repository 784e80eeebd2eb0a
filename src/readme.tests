// The example in README.md, step by step.
import test_tabs { css, open_tab }
import server/scenarios { becomes_true, checkpoint, move_clock }
import ./main { play }
import ./scenes { board, mailed_code, sign_in_by_form }

test "README's example runs as shown on any day of the week" with scenarios, test_tabs {
  set_time_limit(2m)
  play(() => {
    move_clock(each(0..7) * 24h)
    (coach, since) = (open_tab("/"), checkpoint())
    sign_in_by_form(coach, "admin", "a-password")
    coach.click("People")
    coach.type("Their name", "Ann")
    coach.type("Their email", "ann@example.com")
    coach.click("Invite")
    expect coach.is_visible("Invited")

    ann = open_tab("/reset#{mailed_code("ann", since)}", browser: "private")
    ann.type("Password", "another-password")
    ann.click("Set password")
    ann.click("Sign in with it")
    sign_in_by_form(ann, "ann", "another-password")
    expect ann.is_visible("Your coach hasn't set any workouts for this week.")

    for link in ["Runners", "Ann", "Following week"] { coach.click(link) }
    for (kind, minutes) in [("long_run", "90"), ("intervals", "45"), ("easy_run", "30")] {
      coach.click("Add a workout")
      coach.type("Kind", kind)
      coach.type("Minutes", minutes)
      coach.click("Add to the week")
    }

    expect coach.has_text(css("hgroup"), "Next week")
    expect coach.texts(css(".workout :is(strong, small, .badge)")) == [
      "Long run", "Hard · 1 h 30 min", "No day yet",
      "Intervals", "Hard · 45 min", "No day yet",
      "Easy run", "Easy · 30 min", "No day yet",
    ]

    ann.click("Following week")
    for day in ["Tuesday", "Thursday", "Saturday"] { ann.click("Free on {day}") }
    expect board(ann) == ["", "Long run", "", "Intervals", "", "Easy run", ""]

    ann.click("Free on Tuesday")
    for tab in [ann, coach] {
      expect becomes_true(5s, () => board(tab) == ["", "", "", "Long run", "", "Intervals", ""])
      expect tab.texts(css(".dropped li > *")) == ["Easy run", "No free day is left for it."]
    }
  })
}
