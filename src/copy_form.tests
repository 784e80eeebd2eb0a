// Who gets a copy of a week, for what the form shows.
import test_tabs { BrowserTab, css }
import server/scenarios
import ../share/calendar { Monday }
import ./main { play }
import ./samples { march }
import ./scenes { Pair, ann_with_two_weeks, coached }

with scenarios, test_tabs

const pick_or_clear = "Pick the runner from the list, or clear the text."

fn open_form(pair: Pair, monday: Monday) -> BrowserTab {
  tab = pair.coach.open_tab("/runners/{pair.id}?week={monday}")
  tab.click("Copy to…")
  tab
}

test "nothing is copied while a runner is typed and not picked" {
  play(() => {
    (ann, bo) = (ann_with_two_weeks(), coached("bo"))
    (tab, (text, key)) = (
      open_form(ann, march(8)),
      each((Text("bo@example.com"), ""), ("bo@example.com", "tab"), ("zed", "enter")),
    )
    tab.type("To whom", text)
    if key != "" { tab.press(key) }
    if key != "enter" { tab.click("Copy") }
    expect ann.kinds(march(15)).is_empty() and bo.kinds(march(15)).is_empty()
    expect tab.is_visible(pick_or_clear) and tab.value("To whom") == text
    expect tab.is_visible("Remove: ann ann@example.com")

    tab.type("To whom", "bo@example.com")
    tab.click(css("[role=option]"))
    tab.click("Remove: ann ann@example.com")
    tab.click("Copy")
    expect bo.kinds(march(15)) == [:long_run, :intervals, :easy_run]
    expect ann.kinds(march(15)).is_empty() and tab.is_visible("Copied to 1 runner.")
  })
}

test "Enter picks the highlighted runner, and spaces don't hold up a copy" {
  play(() => {
    (ann, bo) = (coached("ann", [:tempo]), coached("bo"))
    tab = open_form(ann, march(1))
    tab.type("To whom", "bo@")
    tab.press("enter")
    expect ann.kinds(march(8)).is_empty()
    tab.type("To whom", each("", "  ", "\u{a0}\u{3000}"))
    tab.click("Copy")
    expect ann.kinds(march(8)) == [:tempo] and bo.kinds(march(8)) == [:tempo]
  })
}

// ## Whatever is done in "To whom"

table Entry | text: Str {
  address   | "bo@example.com"
  part      | "an"
  nobody    | "zed"
  spaces    | "  "
  cleared   | ""
}

type Key = tab | down | backspace
type Step = type_in(Entry) | press(Key) | pick | take_out

test "a copy goes to all whom the form shows, or to nobody" (steps: [Step; 5], by_enter: Bool) {
  set_time_limit(2m)
  play(() => {
    (ann, bo) = (coached("ann", [:tempo]), coached("bo"))
    tab = open_form(ann, march(1))
    for step in steps { take_step(tab, step) }

    // Enter picks a runner if one is highlighted.
    is_sent_by_enter = by_enter and tab.count(css("[role=option]")) == 0
    (shown, typed) =
      (tab.texts(css(".recipient:not([role=option] *) .email")), tab.value("To whom"))
    if is_sent_by_enter { tab.focus("To whom") } else { tab.focus("Copy") }
    tab.press("enter")

    for (pair, email) in [(ann, "ann@example.com"), (bo, "bo@example.com")] {
      expect pair.kinds(march(8)).is_empty() != (typed.is_blank() and shown.has(email))
    }

    if not typed.is_blank() {
      expect tab.is_visible(pick_or_clear) and tab.value("To whom") == typed
      expect tab.texts(css(".recipient:not([role=option] *) .email")) == shown
    }
  })
}

fn take_step(tab: BrowserTab, step: Step) {
  match step {
    :type_in(entry) => tab.type("To whom", entry.text)
    :press(key) => tab.press_in("To whom", key.name)
    :pick => if tab.count(css("[role=option]")) > 0 { tab.click(css("[role=option]:first-child")) }
    :take_out => if tab.is_visible("Remove: ann ann@example.com") {
      tab.click("Remove: ann ann@example.com")
    }
  }
}
