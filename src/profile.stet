// A person's own settings.
import calls
import tzdata
import server/backend { User }
import ./state { State }

export mutation set_time_zone(user: User, edit db: State, zone: Text) {
  if tzdata.load(zone) is none { fail calls.invalid("We don't know that time zone.") }
  db.time_zones.put(user.id, zone)
}
