// The forms in which a coach adds a workout or edits one.
import test_tabs { BrowserTab, css }
import server/scenarios { becomes_true, wait }
import ../share/training { Details, Effort, Kind }
import ./main { play }
import ./samples { details_of, march }
import ./scenes { Pair, board, coached }

with scenarios, test_tabs

fn choose(tab: BrowserTab, kinds: [Kind]) {
  for kind in kinds { tab.type("Kind", kind.name) }
}

fn saved(pair: Pair) -> List<(Kind, Text)> {
  pair.week().entries.map(entry => (entry.workout.details.kind, Text(entry.workout.details.title)))
}

// ## What a kind fills in

test "a workout that's marked hard stays hard when its kind is chosen afterward" {
  play(() => {
    ann = coached("ann")
    tab = ann.coach.open_tab("/runners/{ann.id}")
    tab.click("Add a workout")
    tab.click("Hard")
    tab.type("Kind", "strength")
    tab.type("Minutes", "50")
    tab.click("Add to the week")
    expect ann.workout(:strength).is_hard()
  })
}

test "an effort that's the usual one follows when a saved workout's kind changes" {
  play(() => {
    ann = coached("ann", [:recovery])
    tab = ann.coach.open_tab("/runners/{ann.id}")
    tab.click("Edit Recovery")
    tab.type("Kind", "hills")
    tab.click("Save")
    expect ann.workout(:hills).details == details_of(:hills)
  })
}

test "no choice of kind replaces what the coach has chosen, in that form or an earlier one" {
  set_time_limit(2m)
  play(() => {
    ann = coached("ann")
    (kind, effort) = each((Kind.strength, Effort.hard), (Kind.long_run, Effort.easy))
    tab = ann.coach.open_tab("/runners/{ann.id}")
    tab.click("Add a workout")
    tab.click(effort.label)
    for field in ["Title", "Minutes", "Notes"] { tab.type(field, "50") }
    try_kinds_ending_with(tab, kind)
    tab.click("Add to the week")
    chosen = Details { kind, effort, title: "50", minutes: 50, notes: "50" }
    expect ann.workout(kind).details == chosen

    tab.click("Edit 50")
    try_kinds_ending_with(tab, kind)
    tab.click("Save")
    expect ann.workout(kind).details == chosen
  })
}

fn try_kinds_ending_with(tab: BrowserTab, last: Kind) {
  choose(tab, Kind.all)
  choose(tab, [last])
}

test "a typed title is kept even if it names a kind, and a blank one follows the kind" {
  play(() => {
    bo = coached("bo")
    tab = bo.coach.open_tab("/runners/{bo.id}")
    forms: List<(List<Text>, List<Kind>)> = [
      (["Hills"], [:hills, :tempo, :long_run]),
      ([], [:tempo, :hills]),
      (["Strides", ""], [:tempo, :long_run]),
    ]
    for (titles, kinds) in forms {
      tab.click("Add a workout")
      for title in titles { tab.type("Title", title) }
      choose(tab, kinds)
      tab.type("Minutes", "50")
      tab.click("Add to the week")
    }

    expect saved(bo) == [(:long_run, "Hills"), (:hills, "Hills"), (:long_run, "Long run")]
  })
}

test "a saved title is kept unless it's the name of its own kind" {
  play(() => {
    bo = coached("bo", [:intervals])
    bo.give_one(march(1), Details { ..details_of(:cross_train), title: "Recovery" })
    tab = bo.coach.open_tab("/runners/{bo.id}")
    tab.click("Edit Recovery")
    choose(tab, [:recovery, :easy_run])
    tab.click("Save")
    tab.click("Edit Intervals")
    choose(tab, [:tempo])
    tab.click("Save")
    expect saved(bo) == [(:tempo, "Tempo"), (:easy_run, "Recovery")]
  })
}

test "a title that's typed over the same words is the coach's own, in that form and later ones" {
  play(() => {
    bo = coached("bo")
    tab = bo.coach.open_tab("/runners/{bo.id}")
    tab.click("Add a workout")
    tab.type("Title", "Easy run")
    choose(tab, [:tempo])
    tab.type("Minutes", "50")
    tab.click("Add to the week")
    added = Details { kind: :tempo, effort: :hard, title: "Easy run", minutes: 50 }
    expect bo.workout(:tempo).details == added

    tab.click("Edit Easy run")
    tab.type("Title", "")
    choose(tab, [:recovery])
    expect tab.value("Title") == "Recovery"
    tab.click("Cancel")

    tab.click("Edit Easy run")
    choose(tab, [:strength])
    tab.click("Save")
    expect bo.workout(:strength).details == Details { ..added, kind: :strength, effort: :easy }
  })
}

test "once the coach has typed in the title's field, any title that's saved elsewhere is kept" {
  play(() => {
    (bo, has_typed) = (coached("bo", [:tempo]), each(true, false))
    tab = bo.coach.open_tab("/runners/{bo.id}")
    tab.click("Edit Tempo")
    if has_typed { tab.type("Title", "") }

    // The form is then as it opened, so it takes the other coach's change.
    choose(tab, [:hills, :tempo])
    bo.rewrite(:tempo, details_of(:recovery))
    wait(5s)
    choose(tab, [:long_run])
    expect tab.value("Title") == if has_typed { "Recovery" } else { "Long run" }
  })
}

test "an effort that's saved elsewhere while the form is open counts as it was at opening" {
  play(() => {
    (was, becomes) = each((Effort.hard, Effort.easy), (Effort.easy, Effort.hard))
    bo = coached("bo")
    bo.give_one(march(1), Details { ..details_of(:tempo), effort: was })
    tab = bo.coach.open_tab("/runners/{bo.id}")
    tab.click("Edit Tempo")
    bo.rewrite(:tempo, Details { ..details_of(:tempo), effort: becomes })
    wait(5s)
    expect tab.is_checked(becomes.label)

    // A Tempo that opened hard follows the kind, and one that opened easy stays as it is now.
    choose(tab, [if was is :hard { :hills } else { :recovery }])
    expect tab.is_checked("Hard")
  })
}

test "a title that's saved elsewhere while the form is open counts as it's saved now" {
  play(() => {
    (was, becomes, expected) = each(("Tempo", "Hills", "Hills"), ("Hills", "Tempo", "Long run"))
    bo = coached("bo")
    bo.give_one(march(1), Details { ..details_of(:tempo), title: was })
    tab = bo.coach.open_tab("/runners/{bo.id}")
    tab.click("Edit {was}")
    bo.rewrite(:tempo, Details { ..details_of(:tempo), title: becomes })
    wait(5s)
    expect tab.value("Title") == becomes
    choose(tab, [:long_run])
    expect tab.value("Title") == expected
  })
}

// ## Whatever is typed and chosen

// There are few, so that a title often names the kind that's chosen, or one that was.
table Choice | kind: Kind {
  easy       | :easy_run
  hills      | :hills
  tempo      | :tempo
}

type Words = name_of(Choice) | other | blank | spaces
type Step = choose(Choice) | type_title(Words)

table text_of(words: Words) -> Text {
  :name_of(choice) => choice.kind.label
  :other           => "hills"
  :blank           => ""
  :spaces          => " \u{a0}"
}

test "no choice of kind replaces the coach's own title, and any other follows it" (
  edited: (Choice, Words)?,
  steps: [Step; 12],
) {
  set_time_limit(2m)
  play(() => {
    bo = coached("bo")
    var title = "Easy run", is_own = false, button = "Add a workout"
    if edited is some((choice, words)) and words is :name_of(_) | :other {
      title = text_of(words)
      (is_own, button) = (words != :name_of(choice), "Edit {title}")
      bo.give_one(march(1), Details { ..details_of(choice.kind), title })
    }

    tab = bo.coach.open_tab("/runners/{bo.id}")
    tab.click(button)
    for step in steps {
      match step {
        :choose(choice) => if tab.value("Kind") != choice.kind.name {
          choose(tab, [choice.kind])
          if not is_own { title = choice.kind.label }
        }
        :type_title(words) => {
          (title, is_own) = (text_of(words), words is :name_of(_) | :other)
          tab.type("Title", title)
        }
      }

      expect tab.value("Title") == title
    }
  })
}

// ## A workout's days

fn ticked_in_form(tab: BrowserTab) -> List<Text> {
  names: List<Text> = ["Mon", "Tue", "Wed", "Thu", "Fri", "Sat", "Sun"]
  names.filter(name => tab.is_checked(name))
}

test "a coach chooses a workout's days, and both lists say so while there are fewer than seven" {
  play(() => {
    ann = coached("ann")
    ann.tick([1, 3, 7])
    (desk, phone) = (ann.coach.open_tab("/runners/{ann.id}"), ann.runner.open_tab("/"))
    desk.click("Add a workout")
    expect ticked_in_form(desk).size == 7
    for name in ["Mon", "Tue", "Wed", "Thu", "Fri"] { desk.click(name) }
    desk.type("Kind", "long_run")
    desk.type("Minutes", "120")
    desk.click("Add to the week")
    expect desk.texts(css(".about small")) == ["Hard · 2 h · Sat or Sun only"]
    expect board(desk) == ["Rest", "", "Rest", "", "", "", "Long run"]

    edits: List<(List<Text>, Text)> = [
      (["Wed"], "Hard · 2 h · Wed, Sat or Sun only"),
      (["Sat", "Sun"], "Hard · 2 h · Wed only"),
      (["Sun", "Sat", "Fri", "Thu", "Tue", "Mon"], "Hard · 2 h"),
      (["Thu"], "Hard · 2 h · Any day but Thu"),
      (["Thu", "Sun"], "Hard · 2 h · Any day but Sun"),
      (["Sat"], "Hard · 2 h · Mon, Tue, Wed, Thu or Fri only"),
    ]
    for (clicks, line) in edits {
      desk.click("Edit Long run")
      for name in clicks { desk.click(name) }
      desk.click("Save")
      expect desk.texts(css(".about small")) == [line]
      expect becomes_true(5s, () => phone.texts(css(".about small")) == [line])
    }
  })
}

test "neither form saves a workout with no days, and the message leaves room to choose one" {
  set_time_limit(2m)
  play(() => {
    ann = coached("ann", [:tempo])
    (button, send) = each(("Add a workout", "Add to the week"), ("Edit Tempo", "Save"))
    (as_it_was, tab) = (ann.week(), ann.coach.open_tab("/runners/{ann.id}"))
    tab.click(button)
    tab.type("Minutes", "50")
    for name in ticked_in_form(tab) { tab.click(name) }
    tab.click(send)
    expect tab.is_visible("Choose at least one day.") and ann.week() == as_it_was
    expect tab.bounding_boxes(css(".weekdays label")).all(box => box.width > 30.0)
  })
}
