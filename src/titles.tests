// Which titles follow the kind in the coach's forms, and which are the coach's own.
import test_tabs { BrowserTab }
import server/scenarios { wait }
import ../share/training { Details, Kind }
import ./main { play }
import ./samples { details_of, march }
import ./scenes { Pair, coached }

with scenarios, test_tabs

fn choose(tab: BrowserTab, kinds: [Kind]) {
  for kind in kinds { tab.type("Kind", kind.name) }
}

fn saved(pair: Pair) -> List<(Kind, Text)> {
  pair.week().entries.map(entry => (entry.workout.details.kind, Text(entry.workout.details.title)))
}

test "a typed title is kept even if it names a kind, and a blank one follows the kind" {
  play(() => {
    bo = coached("bo")
    tab = bo.coach.open_tab("/runners/{bo.id}")
    forms: List<(List<Text>, List<Kind>)> = [
      (["Hills"], [:hills, :tempo, :long_run]),
      ([], [:tempo, :hills]),
      (["Strides", ""], [:tempo, :long_run]),
    ]
    for (titles, kinds) in forms {
      tab.click("Add a workout")
      for title in titles { tab.type("Title", title) }
      choose(tab, kinds)
      tab.type("Minutes", "50")
      tab.click("Add to the week")
    }

    expect saved(bo) == [(:long_run, "Hills"), (:hills, "Hills"), (:long_run, "Long run")]
  })
}

test "a saved title is kept unless it's the name of its own kind" {
  play(() => {
    bo = coached("bo", [:intervals])
    bo.give_one(march(1), Details { ..details_of(:cross_train), title: "Recovery" })
    tab = bo.coach.open_tab("/runners/{bo.id}")
    tab.click("Edit Recovery")
    choose(tab, [:recovery, :easy_run])
    tab.click("Save")
    tab.click("Edit Intervals")
    choose(tab, [:tempo])
    tab.click("Save")
    expect saved(bo) == [(:tempo, "Tempo"), (:easy_run, "Recovery")]
  })
}

test "a title that's saved elsewhere while the form is open counts as it's saved now" {
  play(() => {
    (was, becomes, expected) = each(("Tempo", "Hills", "Hills"), ("Hills", "Tempo", "Long run"))
    bo = coached("bo")
    bo.give_one(march(1), Details { ..details_of(:tempo), title: was })
    tab = bo.coach.open_tab("/runners/{bo.id}")
    tab.click("Edit {was}")
    bo.rewrite(:tempo, Details { ..details_of(:tempo), title: becomes })
    wait(5s)
    expect tab.value("Title") == becomes
    choose(tab, [:long_run])
    expect tab.value("Title") == expected
  })
}

// ## Whatever is typed and chosen

// There are few, so that a title often names the kind that's chosen, or one that was.
table Choice | kind: Kind {
  easy       | :easy_run
  hills      | :hills
  tempo      | :tempo
}

type Words = name_of(Choice) | other | blank | spaces
type Step = choose(Choice) | type_title(Words)

table text_of(words: Words) -> Text {
  :name_of(choice) => choice.kind.label
  :other           => "hills"
  :blank           => ""
  :spaces          => " \u{a0}"
}

test "no choice of kind replaces the coach's own title, and any other follows it" (
  edited: (Choice, Words)?,
  steps: [Step; 12],
) {
  set_time_limit(2m)
  play(() => {
    bo = coached("bo")
    var title = "Easy run", is_own = false, button = "Add a workout"
    if edited is some((choice, words)) and words is :name_of(_) | :other {
      title = text_of(words)
      (is_own, button) = (words != :name_of(choice), "Edit {title}")
      bo.give_one(march(1), Details { ..details_of(choice.kind), title })
    }

    tab = bo.coach.open_tab("/runners/{bo.id}")
    tab.click(button)
    for step in steps {
      match step {
        :choose(choice) => if tab.value("Kind") != choice.kind.name {
          choose(tab, [choice.kind])
          if not is_own { title = choice.kind.label }
        }
        :type_title(words) => {
          (title, is_own) = (text_of(words), words is :name_of(_) | :other)
          tab.type("Title", title)
        }
      }

      expect tab.value("Title") == title
    }
  })
}
