import test_tabs { BrowserTab, css, open_blank_tab }
import server/scenarios { move_clock }
import ./free_days
import ./main { play }
import ./samples { date, march }
import ./scenes { coached, joined, sign_in_by_form }

with scenarios

fn open_tab_in(zone: Str) -> BrowserTab {
  tab = open_blank_tab()
  tab.set_time_zone(zone)
  tab.visit("/")
  tab
}

test "the first visit sets the time zone, and a later change is only offered" with test_tabs {
  play(() => {
    ann = joined("ann")
    sign_in_by_form(open_tab_in("Pacific/Honolulu"), "ann", "a-password")
    expect ann.send(Server.account.me()).today == date("2027-02-28")

    tab = open_tab_in("Asia/Tokyo")
    expect ann.send(Server.account.me()).time_zone == "Pacific/Honolulu"
    tab.click("Use Asia/Tokyo")
    expect ann.send(Server.account.me()).today == march(1)
    expect not tab.is_visible("Use Asia/Tokyo")
  })
}

test "a runner can't erase yesterday's miss by way of a time zone where it's still yesterday" {
  play(() => {
    ann = coached("ann", [:tempo])
    ann.runner.send(Server.profile.set_time_zone("Europe/London"))
    ann.tick([1, 3])
    move_clock(23h)
    ann.runner.send(Server.profile.set_time_zone("Pacific/Honolulu"))
    _ = ann.runner.post_call(Server.free_days.set(march(1), false))
    ann.runner.send(Server.profile.set_time_zone("Europe/London"))
    expect ann.week().days[0].missed?.kind == :tempo
  })
}

test "a time zone that doesn't exist is refused" {
  play(() => {
    expect joined("ann").send(Server.profile.set_time_zone("Mars/Olympus")) fails e
      and e.message == "We don't know that time zone."
  })
}

test "someone changes their name, but not to a blank" with test_tabs {
  play(() => {
    tab = joined("ann").open_tab("/account")
    tab.type("Name", " ")
    tab.click("Change name")
    expect tab.is_visible("Enter a name of up to 100 characters.")
    tab.type("Name", "Ann Lee")
    tab.click("Change name")
    expect tab.has_text(css(".shell > header"), "Ann Lee")
  })
}
