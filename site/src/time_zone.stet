// Keeps the page and the server agreed on what day it is.
import locale
import ../../src/account { Me }
import ../../src/profile

pub view TimeZoneNotice(me: Me) {
  live device_zone = locale.zone_name()

  task adopt_first_zone {
    run while me.time_zone is none

    // A device whose zone the server doesn't know goes on with UTC.
    if @device_zone is some(zone) {
      await Server.profile.set_time_zone(zone) catch _ {}
    }
  }

  // A week is reshaped at its runner's midnight, though nobody has saved anything. On a coach's
  // screen that can be at any hour.
  task follow_the_clock {
    loop {
      await sleep(1m)
      Server.refresh()
    }
  }

  if me.time_zone is some(saved) and @device_zone is some(zone) and zone != saved {
    <p class="zone-notice row">
      "Your days begin and end in {saved} time, but this device is somewhere else."
      <button class="link" on.click={await Server.profile.set_time_zone(zone)}>"Use {zone}"</button>
    </p>
  }
}
