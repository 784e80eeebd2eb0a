import test_tabs { css }
import server/scenarios { TestClient, move_clock, wait }
import ./coaching
import ./free_days
import ./main { play }
import ./people
import ./profile
import ./samples { details_of, march }
import ./scenes { Pair, coached }
import ./squad

with scenarios

// In the first week, Ann only ran her long run and Bo only his tempo. In the second, which has just
// begun, Bo has room for one of two workouts, and Ann hasn't ticked any days.
fn two_weeks() -> (Pair, Pair) {
  (ann, bo) =
    (coached("ann", [:long_run, :tempo, :hills]), coached("bo", [:tempo, :hills, :strength]))
  ann.log(:long_run, 1)
  bo.log(:tempo, 1)
  ann.give(march(8), [:hills])
  bo.give(march(8), [:tempo, :hills])
  bo.tick([9])
  move_clock(168h)
  (ann, bo)
}

test "each kind shows how often it fell out, in which weeks and for whom" with test_tabs {
  play(() => {
    tab = two_weeks().0.coach.open_tab("/falling-out")
    expect tab.texts(css(".banner > *"))
      == ["Dropped most often", "Hills", "3 of 3 fell out, for 2 runners."]
    expect tab.texts(css("tbody strong")) == ["Hills", "Strength", "Tempo", "Long run"]
    expect tab.texts(css(".share")) == ["3 of 3", "1 of 1", "1 of 3", "0 of 1"]
    expect tab.texts(css(".percent")) == ["100%", "100%", "33%", "0%"]
    expect tab.texts(css(".whose a")) == ["bo × 2", "ann × 1", "bo × 1", "ann × 1"]
    expect tab.count(css(".week-bars .track")) == 4 * 8
    expect tab.count(css(`.share [style*="33%"]`)) == 1
    expect tab.count(css(`[aria-label="Week of Mar 1: 1 of 2 dropped"] > [style*="50%"]`)) == 1

    tab.click("This week")
    expect tab.texts(css("tbody :is(strong, .share)")) == ["Hills", "1 of 1", "Tempo", "0 of 1"]
  })
}

test "a kind names the three runners who lost it most, and the rest on request" with test_tabs {
  play(() => {
    for name in ["ann", "bo", "cy", "di"] { _ = coached(name, [:hills]) }
    eve = coached("eve", [:hills, :hills])
    move_clock(168h)
    tab = eve.coach.open_tab("/falling-out")
    expect tab.texts(css(".banner > *"))[1..] == ["Hills", "6 of 6 fell out, for 5 runners."]
    expect tab.texts(css(".whose > *")) == ["eve × 2", "ann × 1", "bo × 1", "2 more"]
    tab.click("2 more")
    expect tab.texts(css(".whose > *")) == ["eve × 2", "ann × 1", "bo × 1", "cy × 1", "di × 1"]
  })
}

test "a coach can read each week's figures with only a keyboard" with test_tabs {
  play(() => {
    tab = two_weeks().0.coach.open_tab("/falling-out")
    var popups = ""
    for _ in 0..30 {
      tab.press("tab")
      wait(1s)
      popups += tab.texts(css(".floating-panel")).join(" ")
    }

    for figures in [
      "Mar 1: 2 of 2", "Mar 8: 1 of 1", "Mar 1: 1 of 1", "Mar 1: 1 of 2", "Mar 8: 0 of 1",
      "Mar 1: 0 of 1",
    ] {
      expect popups.contains("Week of {figures} dropped")
    }
  })
}

test "one runner's screen counts only what fell out of their own weeks" with test_tabs {
  play(() => {
    (ann, _) = two_weeks()
    tab = ann.coach.open_tab("/runners/{ann.id}")
    expect tab.texts(css(".runner-trend > *")) == ["Tempo", "1 of 1", "Hills", "1 of 1"]
  })
}

test "the whole squad's count goes by the coach's week, and has runners who are only invited" {
  play(() => {
    ann = coached("ann", [:tempo])
    ann.runner.send(Server.profile.set_time_zone("America/Los_Angeles"))
    ann.give(march(8), [:hills])
    ann.runner.send(Server.free_days.take_week_off(march(8)))
    ann.coach.send(Server.people.invite("bo", "bo@example.com", :runner))
    bo_id = copy ann.coach.send(Server.squad.runners())[1].id
    ann.coach.send(Server.coaching.add(bo_id, march(1), details_of(:strength)))

    move_clock(6 * 24h + 16h)  // It's Monday for the coach, and still Sunday for Ann.
    expect dropped_kinds(ann.coach, weeks: 1) == [:hills]
    expect dropped_kinds(ann.coach, weeks: 2) == [:hills, :strength]
  })
}

fn dropped_kinds(coach: TestClient, weeks: WeekCount = 1) -> List<Kind> {
  coach.send(Server.trends.by_kind(weeks, none))
    .filter(it => it.tally.dropped > 0)
    .map(it => it.kind)
}

test "the screen says when there's nothing to count or nothing dropped, and is only for coaches"
    with test_tabs {
  play(() => {
    ann = coached("ann", [:tempo])
    expect ann.coach.open_tab("/falling-out").has_text(css(".empty"), "There's nothing to count")
    ann.tick([1])
    expect ann.coach.open_tab("/falling-out").is_visible("Nothing has fallen out")
    expect ann.runner.send(Server.trends.by_kind(8, none)) fails e and e.kind is :forbidden
  })
}
