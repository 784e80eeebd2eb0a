// Keeps the page and the server agreed on what day it is.
import locale
import ../../src/account { Me }
import ../../src/profile

pub view TimeZoneNotice(me: Me) {
  live device_zone = locale.zone_name()

  task adopt_first_zone {
    run while me.time_zone is none

    // A device whose zone the server doesn't know goes on with UTC.
    if @device_zone is some(zone) {
      await Server.profile.set_time_zone(zone) catch _ {}
    }
  }

  // A week is reshaped at midnight, though nobody has saved anything.
  task refresh_at_midnight {
    loop {
      await sleep(1m)
      today = locale.local_date(Clock.now(), me.time_zone else "UTC") else continue
      if today != me.today { Server.refresh() }
    }
  }

  if me.time_zone is some(saved) and @device_zone is some(zone) and zone != saved {
    <p class="zone-notice row">
      "Your days begin and end in {saved} time, but this device is somewhere else."
      <button class="link" on.click={await Server.profile.set_time_zone(zone)}>"Use {zone}"</button>
    </p>
  }
}
