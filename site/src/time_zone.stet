// Takes someone's first time zone from their device, and offers to follow it after a move.
import locale
import ../../src/account { Me }
import ../../src/profile

pub view TimeZoneNotice(me: Me) {
  live device_zone = locale.zone_name()

  task adopt_first_zone {
    run while me.time_zone is none

    // A device whose zone the server doesn't know goes on with UTC.
    if @device_zone is some(zone) {
      await Server.profile.set_time_zone(zone) catch _ {}
    }
  }

  if me.time_zone is some(saved) and @device_zone is some(zone) and zone != saved {
    <p class="zone-notice row">
      "Your days begin and end in {saved} time, but this device is somewhere else."
      <button class="link" on.click={await Server.profile.set_time_zone(zone)}>"Use {zone}"</button>
    </p>
  }
}
