import server/scenarios { move_clock, start }
import ../share/calendar { all_days }
import ../share/shown_week { ShownDay }
import ./main
import ./samples { march }
import ./scenes { signed_in }
import ./weeks

// The last release whose days had no times saved these files in a scene, on March 16. Ann had a
// week of four workouts, with misses and a log. She had changed her usual days, and had workouts
// for March 22.
const state_0: [u8] = embed "../test/before_times/state.0"
const state_1: [u8] = embed "../test/before_times/state.1"
const state_end: [u8] = embed "../test/before_times/state.end"

fn sketch(day: ShownDay) -> Text {
  if day.availability is :busy { return "" }
  expect day.availability == :free(none)
  if day.missed is some(miss) { return "missed {miss.title}" }
  day.entries.first()?.workout.details.title else "Rest"
}

test "what was saved before times opens with the same plans and misses, all seven days and no limits"
    with scenarios {
  old_files: [(Str, [u8])] = [
    ("data/state.0", state_0),
    ("data/state.1", state_1),
    ("data/state.end", state_end),
  ]
  scenarios.run(main.main, autostart: false, files: old_files, () => {
    move_clock(15 * 24h + 1h)
    start([])
    ann = signed_in("ann")
    weeks = [1, 8, 15, 22, 29].map(monday => ann.send(Server.weeks.mine(march(monday))))
    expect weeks.map(week => week.days.map(sketch)) == [
      ["missed Long run", "Long run", "missed Easy run", "", "", "missed Tempo", ""],
      ["Rest", "", "", "", "Rest", "", ""],
      ["Rest", "", "", "", "Rest", "", ""],
      ["", "Hills", "", "", "", "Strength", ""],
      ["", "Rest", "", "", "", "Rest", ""],
    ]
    expect weeks.flat_map(week => week.entries.map(entry => entry.workout.details.days))
      == List.filled(7, all_days)
  })
}
