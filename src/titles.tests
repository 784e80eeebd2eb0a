// Which titles follow the kind in the coach's forms, and which are the coach's own.
import test_tabs { BrowserTab }
import server/scenarios { wait }
import ../share/training { Details, Kind }
import ./coaching { Pair, coached, details_of }
import ./fitting { add }
import ./main { play }

with scenarios, test_tabs

fn choose(tab: BrowserTab, kinds: [Kind]) {
  for kind in kinds { tab.type("Kind", kind.name) }
}

fn saved(pair: Pair) -> List<(Kind, Text)> {
  pair.week().entries.map(entry => (entry.workout.details.kind, Text(entry.workout.details.title)))
}

test "a typed title is kept even if it names a kind, and a blank one follows the kind" {
  play(() => {
    bo = coached("bo")
    tab = bo.coach.open_tab("/runners/{bo.id}")
    forms: List<(List<Text>, List<Kind>)> = [
      (["Hills"], [:hills, :tempo, :long_run]),
      ([], [:tempo, :hills]),
      (["Strides", ""], [:tempo, :long_run]),
    ]
    for (titles, kinds) in forms {
      tab.click("Add a workout")
      for title in titles { tab.type("Title", title) }
      choose(tab, kinds)
      tab.type("Minutes", "50")
      tab.click("Add to the week")
    }

    expect saved(bo) == [(:long_run, "Hills"), (:hills, "Hills"), (:long_run, "Long run")]
  })
}

test "a saved title is kept unless it's the name of its own kind" {
  play(() => {
    bo = coached("bo", [:intervals])
    add(bo, 1, Details { ..details_of(:cross_train), title: "Recovery" })
    tab = bo.coach.open_tab("/runners/{bo.id}")
    tab.click("Edit Recovery")
    choose(tab, [:recovery, :easy_run])
    tab.click("Save")
    tab.click("Edit Intervals")
    choose(tab, [:tempo])
    tab.click("Save")
    expect saved(bo) == [(:tempo, "Tempo"), (:easy_run, "Recovery")]
  })
}

test "a title that's saved elsewhere while the form is open counts as it's saved now" {
  play(() => {
    (was, becomes, expected) = each(("Tempo", "Hills", "Hills"), ("Hills", "Tempo", "Long run"))
    bo = coached("bo")
    add(bo, 1, Details { ..details_of(:tempo), title: was })
    tab = bo.coach.open_tab("/runners/{bo.id}")
    tab.click("Edit {was}")
    bo.rewrite(:tempo, Details { ..details_of(:tempo), title: becomes })
    wait(5s)
    expect tab.value("Title") == becomes
    choose(tab, [:long_run])
    expect tab.value("Title") == expected
  })
}
