// Copying a week's workouts to other weeks and runners.
import calls { Edit }
import test_tabs { BrowserTab, css }
import server/scenarios { move_clock }
import ../share/calendar { Monday }
import ../share/training { Details }
import ./coaching
import ./main { play }
import ./profile
import ./samples { march }
import ./scenes { Pair, ann_with_a_tight_week, ann_with_two_weeks, coached }

with scenarios, test_tabs

const pick_or_clear = "Pick the runner from the list, or clear the text."

fn open_form(pair: Pair, monday: Monday) -> BrowserTab {
  tab = pair.coach.open_tab("/runners/{pair.id}?week={monday}")
  tab.click("Copy to…")
  tab
}

// ## What a copy does

test "a copy is all or nothing, and a runner can't make one" {
  play(() => {
    (ann, bo) = (coached("ann", [:tempo]), coached("bo"))
    bo.give(march(8), [:hills])
    expect ann.coach.send(
      Server.coaching.copy_week(ann.id, march(1), [ann.id, bo.id], march(8))
    ) fails e and e.message == "bo already has workouts that week, so nothing was copied."
    expect ann.runner.send(Server.coaching.copy_week(ann.id, march(1), [ann.id], march(8))) fails e
      and e.kind is :forbidden
    expect ann.kinds(march(8)).is_empty() and bo.kinds(march(8)) == [:hills]
  })
}

test "a coach copies a week to two runners, and then on to the week after, without its logs" {
  play(() => {
    (ann, bo) = (coached("ann", [:long_run, :tempo]), coached("bo"))
    ann.log(:tempo, 1)
    tab = ann.coach.open_tab("/runners/{ann.id}")
    tab.click("Copy to…")
    tab.type("To whom", "b")
    tab.click(css("[role=option]"))
    tab.click("Copy")
    expect tab.is_visible("Copied to 2 runners.")
    expect ann.kinds(march(8)) == [:long_run, :tempo]
    expect ann.week(march(8)).entries.all(entry => entry.status is :waiting)

    tab.visit("/runners/{bo.id}?week=2027-03-15")
    tab.click("Copy 2 workouts from the week before")
    expect bo.kinds(march(15)) == [:long_run, :tempo]
  })
}

test "a copy keeps each workout's days, and brings none of the runner's times" {
  play(() => {
    (ann, bo) = (ann_with_a_tight_week(), coached("bo"))
    for day in 8..=14 { bo.tick([day]) }
    ann.rewrite(:intervals, Details { ..ann.workout(:intervals).details, title: "Track 6 x 800" })
    ann.coach.send(Server.coaching.copy_week(ann.id, march(1), [bo.id], march(8)))
    expect bo.week(march(8)).days.all(day => day.availability == :free(none))
    expect ann.coach.open_tab("/runners?week=2027-03-08").texts(css("td.day-cell"))[7..] == [
      "Easy run (easy)", "Track 6 x 800 (hard)", "Recovery (easy)", "Tempo (hard)", "Rest",
      "Long run (hard)", "Rest",
    ]
  })
}

// ## Who gets it

test "nothing is copied while a runner is typed and not picked" {
  play(() => {
    (ann, bo) = (ann_with_two_weeks(), coached("bo"))
    (tab, (text, key)) = (
      open_form(ann, march(8)),
      each((Text("bo@example.com"), ""), ("bo@example.com", "tab"), ("zed", "enter")),
    )
    tab.type("To whom", text)
    if key != "" { tab.press(key) }
    if key != "enter" { tab.click("Copy") }
    expect ann.kinds(march(15)).is_empty() and bo.kinds(march(15)).is_empty()
    expect tab.is_visible(pick_or_clear) and tab.value("To whom") == text
    expect tab.is_visible("Remove: ann ann@example.com")

    tab.type("To whom", "bo@example.com")
    tab.click(css("[role=option]"))
    tab.click("Remove: ann ann@example.com")
    tab.click("Copy")
    expect bo.kinds(march(15)) == [:long_run, :intervals, :easy_run]
    expect ann.kinds(march(15)).is_empty() and tab.is_visible("Copied to 1 runner.")
  })
}

test "Enter picks the highlighted runner, and spaces don't hold up a copy" {
  play(() => {
    (ann, bo) = (coached("ann", [:tempo]), coached("bo"))
    tab = open_form(ann, march(1))
    tab.type("To whom", "bo@")
    tab.press("enter")
    expect ann.kinds(march(8)).is_empty()
    tab.type("To whom", each("", "  ", "\u{a0}\u{3000}"))
    tab.click("Copy")
    expect ann.kinds(march(8)) == [:tempo] and bo.kinds(march(8)) == [:tempo]
  })
}

test "a past week is copied to this one at first, and a name with spaces is kept from its address" {
  play(() => {
    (ann, bo) = (ann_with_two_weeks(), coached("bo"))
    _ = bo.runner.send(Server.profile.rename(Edit.of("bo", "Bo van der Berg")))
    move_clock(14 * 24h)
    tab = open_form(ann, march(1))
    choices = tab.texts(css("dialog select option"))
    expect tab.value("For which week") == "2027-03-15" and choices[0] == "This week"
    expect choices.size == 27 and choices[26] == "Week of Sep 13"

    tab.click("Remove: ann ann@example.com")
    tab.click("Copy")
    expect tab.is_visible("Choose at least one runner.")

    tab.type("To whom", "van der")
    expect tab.texts(css("[role=option] .recipient")) == ["Bo van der Berg bo@example.com"]
    expect tab.texts(css("[role=option] .email")) == ["bo@example.com"]
    tab.click(css("[role=option]"))
    tab.click("Copy")
    expect bo.kinds(march(15)) == [:long_run, :intervals, :easy_run]
    expect ann.kinds(march(15)).is_empty()
  })
}

// ## Whatever is done in "To whom"

table Entry | text: Str {
  address   | "bo@example.com"
  part      | "an"
  nobody    | "zed"
  spaces    | "  "
  cleared   | ""
}

type Key = tab | down | backspace
type Step = type_in(Entry) | press(Key) | pick | take_out

test "a copy goes to all whom the form shows, or to nobody" (steps: [Step; 5], by_enter: Bool) {
  set_time_limit(2m)
  play(() => {
    (ann, bo) = (coached("ann", [:tempo]), coached("bo"))
    tab = open_form(ann, march(1))
    for step in steps { take_step(tab, step) }

    // Enter picks a runner if one is highlighted.
    is_sent_by_enter = by_enter and tab.count(css("[role=option]")) == 0
    (shown, typed) =
      (tab.texts(css(".recipient:not([role=option] *) .email")), tab.value("To whom"))
    if is_sent_by_enter { tab.focus("To whom") } else { tab.focus("Copy") }
    tab.press("enter")

    for (pair, email) in [(ann, "ann@example.com"), (bo, "bo@example.com")] {
      expect pair.kinds(march(8)).is_empty() != (typed.is_blank() and shown.has(email))
    }

    if not typed.is_blank() {
      expect tab.is_visible(pick_or_clear) and tab.value("To whom") == typed
      expect tab.texts(css(".recipient:not([role=option] *) .email")) == shown
    }
  })
}

fn take_step(tab: BrowserTab, step: Step) {
  match step {
    :type_in(entry) => tab.type("To whom", entry.text)
    :press(key) => tab.press_in("To whom", key.name)
    :pick => if tab.count(css("[role=option]")) > 0 { tab.click(css("[role=option]:first-child")) }
    :take_out => if tab.is_visible("Remove: ann ann@example.com") {
      tab.click("Remove: ann ann@example.com")
    }
  }
}
