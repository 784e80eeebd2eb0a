// What closes a form, and what it outlasts.
import test_tabs { css }
import server/scenarios { move_clock, wait }
import ../share/training { Report }
import ./main { play }
import ./samples { details_of, march }
import ./scenes { coached, move_to_just_before_sunday_midnight, pass_midnight }

with scenarios, test_tabs

test "a click that misses a form doesn't throw away what's typed in it" {
  set_time_limit(2m)
  play(() => {
    ann = coached("ann", [:tempo, :hills])
    ann.log(:tempo, 1)
    (client, path, button, field) = each(
      (copy ann.runner, Text("/"), "Log Hills", "Comment for your coach"),
      (copy ann.runner, Text("/"), "Edit your log of Tempo", "Comment for your coach"),
      (copy ann.coach, "/runners/{ann.id}", "Add a workout", "Notes"),
      (copy ann.coach, "/runners/{ann.id}", "Edit Hills", "Notes"),
      (copy ann.coach, "/runners/{ann.id}", "Copy to…", "For which week"),
    )
    tab = client.open_tab(path)
    tab.click(button)
    tab.type(field, "2027-03-15")
    tab.point_at(css("dialog"), -50.0, 10.0)
    tab.pointer_down()
    tab.pointer_up()
    expect tab.is_visible(field) and tab.value(field) == "2027-03-15"
    tab.press("escape")
    expect not tab.is_visible(field)
  })
}

test "going back to another week still closes a form" {
  play(() => {
    tab = coached("ann", [:tempo]).runner.open_tab("/?week=2027-03-08")
    tab.click("Back to this week")
    tab.click("Log Tempo")
    tab.back()
    expect tab.texts(css("h1")) == ["Next week"] and not tab.is_visible("Log workout")
  })
}

test "every form outlasts the turn of the week, and stays with the week that it was opened for" {
  set_time_limit(3m)
  play(() => {
    ann = coached("ann", [:tempo, :hills])
    ann.give(march(8), [:recovery])
    ann.log(:tempo, 1)
    move_to_just_before_sunday_midnight()
    (button, field, send) = each(
      ("Log Hills", "Comment for your coach", "Log workout"),
      ("Edit your log of Tempo", "Comment for your coach", "Save"),
      ("Add a workout", "Notes", "Add to the week"),
      ("Edit Hills", "Notes", "Save"),
      ("Copy to…", "For which week", "Copy"),
    )
    is_a_log = field == "Comment for your coach"
    tab = if is_a_log { ann.runner.open_tab("/") } else { ann.coach.open_tab("/runners/{ann.id}") }
    tab.click(button)
    tab.type(field, "2027-03-15")
    if send != "Copy" { tab.type("Minutes", "95") }
    pass_midnight()
    expect tab.is_visible(field) and tab.value(field) == "2027-03-15"

    tab.click(send)
    if is_a_log {
      typed = Report { minutes: 95, feeling: :fine, comment: "2027-03-15" }
      expect ann.week().entries.any(it => it.status is :done(saved) and saved.report == typed)
    } else if send == "Copy" {
      expect ann.kinds(march(15)) == [:tempo, :hills]
    } else {
      expect tab.has_text(css("dialog"), "That week is over")
      tab.click("Cancel")
    }

    expect not tab.is_visible(field) and tab.has_text(css("hgroup"), "Mar 8 – Mar 14")
    expect ann.kinds(march(8)) == [:recovery]
  })
}

test "a form that outlasts its week still follows changes to that week" {
  play(() => {
    ann = coached("ann", [:tempo])
    move_to_just_before_sunday_midnight()
    tab = ann.runner.open_tab("/")
    tab.set_network(:offline)
    tab.click("Log Tempo")
    tab.type("Minutes", "95")
    ann.rewrite(:tempo, details_of(:hills))
    move_clock(4m)
    tab.set_network(:ok)
    wait(1m)
    expect tab.texts(css("dialog h2")) == ["Log Hills"]
    tab.click("Log workout")
    expect ann.week().entries[0].minutes() == 95
  })
}
