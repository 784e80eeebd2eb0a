// A person's own settings.
import calls { Edit }
import tzdata
import server/backend { User }
import ./account { UserName }
import ./state { State }

export mutation rename(user: User, edit db: State, change: Edit<UserName>) -> UserName {
  name = change.over(account.name_of(db, user.id))
  db.names.put(user.id, name)
  name
}

export mutation set_time_zone(user: User, edit db: State, zone: Text) {
  if tzdata.load(zone) is none { fail calls.invalid("We don't know that time zone.") }
  db.time_zones.put(user.id, zone)
}
