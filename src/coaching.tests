import test_tabs { BrowserTab, css }
import server/scenarios { becomes_true, kill, move_clock, start }
import ../share/training { Kind }
import ./main { play }
import ./people
import ./samples { date, details_of, march }
import ./scenes { ann_with_a_tight_week, board, coached, invited }

with scenarios

test "a workout is added once, even if it's sent again after the server is killed" {
  play(() => {
    ann = coached("ann", [:long_run])
    same_call = ann.coach.with_header("idempotency-key", "k1")
    adding = Server.coaching.add(ann.id, march(1), details_of(:tempo))
    same_call.send(adding)
    kill()
    start([])
    same_call.send(adding)
    expect ann.kinds() == [:long_run, :tempo]
    expect ann.week().entries.all(entry => entry.status is :waiting)
  })
}

test "a week can't be planned if it's over, too far ahead or full" {
  play(() => {
    ann = coached("ann", List.filled(14, Kind.easy_run))
    expect ann.give(march(1), [:tempo]) fails e
      and e.message == "A week can have at most 14 workouts."
    expect ann.give(date("2027-02-22"), [:tempo]) fails e
      and e.message.contains("That week is over")
    ann.give(date("2027-08-30"), [:tempo])
    expect ann.give(date("2027-09-06"), [:tempo]) fails e and e.message.contains("26 weeks ahead")
  })
}

test "workouts are only for runners who can sign in" {
  play(() => {
    (ann, (cy, cy_id)) = (coached("ann"), invited("cy", :coach))
    _ = ann.coach.send(Server.people.set_disabled(ann.id, true))
    for id in [copy ann.id, copy cy_id, "nobody"] {
      expect ann.coach.send(Server.coaching.add(id, march(1), details_of(:tempo))) fails e
        and e.message == "That person isn't one of your runners."
    }

    expect cy.send(Server.coaching.add(cy_id, march(1), details_of(:tempo))) fails e
      and e.kind is :forbidden
  })
}

test "a coach moves a workout up, down and to the end" {
  play(() => {
    ann = coached("ann", [:long_run, :tempo, :hills])
    (long_run, tempo, hills) =
      (ann.workout(:long_run).id, ann.workout(:tempo).id, ann.workout(:hills).id)
    ann.coach.send(Server.coaching.move(ann.id, march(1), hills, long_run))
    expect ann.kinds() == [:hills, :long_run, :tempo]
    ann.coach.send(Server.coaching.move(ann.id, march(1), hills, tempo))
    expect ann.kinds() == [:long_run, :hills, :tempo]
    ann.coach.send(Server.coaching.move(ann.id, march(1), long_run, none))
    expect ann.kinds() == [:hills, :tempo, :long_run]
  })
}

test "a runner can't add, change, remove or reorder workouts, whoever's they are" {
  play(() => {
    ann = coached("ann", [:long_run, :tempo])
    (as_it_was, long_run) = (ann.week(), ann.workout(:long_run))
    change = Edit.of(long_run.details, details_of(:recovery))
    for caller in [copy ann.runner, invited("bo").0] {
      replies = [
        caller.post_call(Server.coaching.add(ann.id, march(1), details_of(:recovery))),
        caller.post_call(Server.coaching.update(ann.id, march(1), long_run.id, change)),
        caller.post_call(Server.coaching.remove(ann.id, march(1), Seen.of(long_run))),
        caller.post_call(Server.coaching.move(ann.id, march(1), long_run.id, none)),
      ]

      for reply in replies {
        expect reply.status() == 403 and reply.contains("Only a coach can")
      }
    }

    expect ann.week() == as_it_was
  })
}

test "a runner can't change a workout's days, and a coach can't empty them or change a finished one's" {
  play(() => {
    ann = ann_with_a_tight_week()
    ann.log(:easy_run, 1)
    move_clock(48h)
    (as_it_was, easy_run, tempo) = (ann.week(), ann.workout(:easy_run), ann.workout(:tempo))
    on_friday = Edit.of(tempo.details, Details { ..tempo.details, days: [4] })
    moving = Server.coaching.update(ann.id, march(1), tempo.id, on_friday)
    expect ann.runner.send(moving) fails e and e.kind is :forbidden

    adding = Server.coaching.add(ann.id, march(1), details_of(:hills, minutes: 40, days: [4]))
    for call in [ann.coach.new_call(moving), ann.coach.new_call(adding)] {
      var emptied = copy call
      emptied.body = call.body.replace("[4]", "[]")
      reply = emptied.send()
      expect reply.status() == 400 and reply.contains("Choose at least one day.")
    }

    expect ann.rewrite(:easy_run, Details { ..easy_run.details, days: [4] }) fails e
      and e.message.contains("The runner has finished that workout")
    expect ann.week() == as_it_was
  })
}

test "a screen that's behind can't edit, remove or move past someone else's change" {
  play(() => {
    ann = coached("ann", [:long_run, :tempo])
    (coach, long_run, tempo) = (ann.coach, ann.workout(:long_run), ann.workout(:tempo))
    _ = coach.send(
      Server.coaching.update(ann.id, march(1), tempo.id, Edit.of(tempo.details, details_of(:hills)))
    )
    late_change = Edit.of(tempo.details, details_of(:recovery))
    expect coach.send(Server.coaching.update(ann.id, march(1), tempo.id, late_change)) fails e
      and e.code == "changed_elsewhere"
    expect coach.send(Server.coaching.remove(ann.id, march(1), Seen.of(tempo))) fails e
      and e.code == "changed_elsewhere"

    coach.send(Server.coaching.remove(ann.id, march(1), Seen.of(long_run)))
    expect coach.send(Server.coaching.move(ann.id, march(1), tempo.id, long_run.id)) fails e
      and e.message == "That workout has been removed."
    expect ann.kinds() == [:hills]
  })
}

// ## Through the page

fn add_by_form(tab: BrowserTab, kind: Kind) {
  tab.click("Add a workout")
  tab.type("Kind", kind.name)
  tab.type("Minutes", "50")
  tab.click("Add to the week")
}

test "the runner's screen follows as the coach adds, reorders, edits and removes" with test_tabs {
  play(() => {
    ann = coached("ann")
    ann.tick([1, 2])
    (desk, phone) = (ann.coach.open_tab("/runners/{ann.id}"), ann.runner.open_tab("/"))
    for kind in [Kind.long_run, Kind.hills] { add_by_form(desk, kind) }
    expect desk.texts(css(".about small")) == ["Hard · 50 min", "Hard · 50 min"]
    expect becomes_true(5s, () => phone.texts(css(".dropped strong")) == ["Hills"])

    desk.click("Move Hills")
    desk.press("up")
    desk.press("enter")
    expect desk.texts(css(".about strong")) == ["Hills", "Long run"]
    expect becomes_true(5s, () => phone.texts(css(".dropped strong")) == ["Long run"])

    desk.click("Edit Long run")
    desk.type("Title", "Slow 10")
    desk.click("Easy")
    desk.click("Save")
    expect board(desk) == ["Hills", "Slow 10", "", "", "", "", ""]
    expect desk.texts(css(".availability"))[1..3] == ["Free No limit", "Not free"]

    desk.click("Remove Hills")
    desk.click("Remove")
    expect becomes_true(5s, () => board(phone) == ["Slow 10", "Rest", "", "", "", "", ""])
  })
}

test "a workout's kind is left out where it only repeats the title" with test_tabs {
  play(() => {
    ann = coached("ann")
    for title in ["Long run", " long RUN ", "Long run 2", "Tempo"] {
      ann.give_one(march(1), Details { ..details_of(:long_run), title })
    }

    for tab in [ann.runner.open_tab("/"), ann.coach.open_tab("/runners/{ann.id}")] {
      expect tab.texts(css(".about small")) == [
        "Hard · 40 min",
        "Hard · 40 min",
        "Hard · Long run · 40 min",
        "Hard · Long run · 40 min",
      ]
    }
  })
}

test "a coach who is editing a workout when it's logged is told why it can't be saved"
    with test_tabs {
  play(() => {
    ann = coached("ann", [:tempo])
    tab = ann.coach.open_tab("/runners/{ann.id}")
    tab.click("Edit Tempo")
    tab.type("Title", " ")
    tab.click("Save")
    expect tab.is_visible("Enter a title of up to 60 characters.")
    tab.type("Title", "Faster")
    ann.log(:tempo, 1)
    tab.click("Save")
    expect tab.has_text(css("dialog"), "The runner has finished that workout")
  })
}

test "the coach's screen is closed to runners, and a week that's over can only be copied"
    with test_tabs {
  play(() => {
    ann = coached("ann", [:tempo])
    address = "/runners/{ann.id}?week=2027-03-01"
    expect ann.runner.open_tab(address).has_text(css("h1"), "That's only for coaches.")
    move_clock(168h)
    tab = ann.coach.open_tab(address)
    expect tab.texts(css(".workout .badge")) == ["Dropped"]
    expect tab.texts(css("main button")) == ["Copy to…"]
  })
}
