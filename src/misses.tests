// What a day shows as missed, which stays as it was.
import test_tabs { css }
import server/scenarios { move_clock, wait }
import ../share/training { Details }
import ./coaching
import ./main { play }
import ./samples { details_of, march }
import ./scenes { Pair, board, coached, undoing }
import ./trends

with scenarios, test_tabs

test "a screen that's left open reshapes the week when a workout is missed" {
  play(() => {
    ann = coached("ann", [:tempo, :easy_run, :recovery])
    ann.tick([1, 3, 4])
    tab = ann.runner.open_tab("/")
    expect board(tab) == ["Tempo", "", "Easy run", "Recovery", "", "", ""]
    move_clock(15h)
    wait(2m)

    expect board(tab) == ["missed Tempo", "", "Tempo", "Easy run", "", "", ""]
    expect tab.texts(css(".miss")) == ["Tempo was missed on Monday, and has moved to Wednesday."]
    expect tab.texts(css(".dropped strong")) == ["Recovery"]
    expect tab.texts(css(".day[aria-current] h3")) == ["Tue 2"]
    expect tab.is_disabled("Free on Monday") and not tab.is_disabled("Free on Tuesday")
  })
}

test "a day only counts as missed for the workout that it had at the time" {
  play(() => {
    ann = coached("ann")
    ann.tick([1, 2, 3, 4, 5])
    wait(24h)
    ann.give(march(1), [:tempo, :easy_run])
    wait(24h)
    ann.coach.send(Server.coaching.move(ann.id, march(1), ann.workout(:tempo).id, none))
    expect board(ann.runner.open_tab("/"))
      == ["Rest", "missed Tempo", "Easy run", "Tempo", "Rest", "", ""]
  })
}

// ## After a late log

test "a late log clears the misses that it explains" {
  play(() => {
    ann = coached("ann", [:tempo])
    ann.tick([1, 2, 3, 4])
    wait(72h)
    expect ann.week().days.count(day => day.missed is not none) == 3
    ann.log(:tempo, 2)
    expect ann.week().days.filter(day => day.missed is not none).map(day => day.date) == [march(1)]
  })
}

test "a late log of a hard Sunday doesn't change what was missed on the Monday after it" {
  play(() => {
    ann = coached("ann", [:long_run])
    ann.give(march(8), [:tempo, :recovery])
    ann.tick([8])
    move_clock(8 * 24h)
    ann.log(:long_run, 7)
    expect ann.week(march(8)).days[0].missed?.kind == :tempo
  })
}

test "nor does undoing that log just after the Monday has ended" {
  play(() => {
    ann = coached("ann", [:long_run])
    ann.give(march(8), [:tempo, :recovery])
    ann.tick([8])
    move_clock(7 * 24h + 14h + 55m)
    ann.log(:long_run, 7)
    wait(8m)
    ann.runner.send(undoing(ann.week().entries[0]))
    expect ann.week(march(8)).days[0].missed?.kind == :recovery
  })
}

// ## After a coach's edit

// It's Thursday. Ann missed Tempo on Monday, and the Recovery that it was eased into on Wednesday.
fn with_an_eased_tempo() -> Pair {
  ann = coached("ann", [:tempo])
  ann.tick([1, 3, 5])
  move_clock(24h)
  ann.rewrite(:tempo, details_of(:recovery))
  move_clock(48h)
  ann
}

test "a coach's edit changes the plan, and not what was missed" {
  play(() => {
    ann = with_an_eased_tempo()
    is_renamed = each(false, true)
    if is_renamed {
      ann.rewrite(:recovery, Details { ..details_of(:recovery), title: "Jog" })
    }

    title = if is_renamed { "Jog" } else { "Recovery" }
    for tab in [ann.runner.open_tab("/"), ann.coach.open_tab("/runners/{ann.id}")] {
      expect board(tab) == ["missed Tempo", "", "missed Recovery", "", title, "", ""]
      expect tab.texts(css(".miss")) == [
        "Tempo was missed on Monday, is now {title}, and has moved to Friday.",
        if is_renamed {
          "Recovery was missed on Wednesday, is now Jog, and has moved to Friday."
        } else {
          "Recovery was missed on Wednesday, and has moved to Friday."
        },
      ]
    }

    expect ann.coach.open_tab("/runners").texts(css("td.day-cell"))
      == ["Missed Tempo", "", "Missed Recovery", "", "{title} (easy)", "", ""]
    expect ann.coach.send(Server.trends.by_kind(1, none)).map(it => it.kind) == [:recovery]
  })
}

test "a late log of an edited workout hides only that day's miss" {
  play(() => {
    ann = with_an_eased_tempo()
    ann.log(:recovery, 3)
    tab = ann.runner.open_tab("/")
    expect board(tab) == ["missed Tempo", "", "Recovery", "", "Rest", "", ""]
    expect tab.texts(css(".tile.done strong")) == ["Recovery"]
  })
}

test "a miss with a long title fits a desk and a phone" {
  set_time_limit(2m)
  play(() => {
    ann = coached("ann", [:tempo])
    ann.rewrite(:tempo, Details { ..details_of(:tempo), title: "W".repeat(60) })
    ann.tick([1, 2, 3])
    move_clock(48h)
    tab = ann.coach.open_tab("/runners")
    for width in [1280, 360] {
      tab.resize(width, 800)
      expect not tab.overflows_horizontally(css(".squad"))
      expect tab.bounding_boxes(css("td")).all(cell => cell.x + cell.width <= F64(width))
    }

    tab.click("ann")
    expect tab.count(css(".miss")) == 1 and not tab.overflows_horizontally(css("html"))
  })
}
