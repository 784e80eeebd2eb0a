// A person's own settings.
import calls { Edit }
import tzdata
import server/backend { Tx, User }
import ./account { UserName }
import ./state { State, ZoneChange }

export mutation rename(user: User, edit db: State, change: Edit<UserName>) -> UserName {
  name = change.over(account.name_of(db, user.id))
  db.names.put(user.id, name)
  name
}

export mutation set_time_zone(user: User, edit db: State, edit tx: Tx, zone: Text) {
  if tzdata.load(zone) is none { fail calls.invalid("We don't know that time zone.") }
  if db.time_zones.has(user.id) {
    db.zone_changes.put(user.id, ZoneChange { at: tx.now, date: db.today_for(user.id, tx.now) })
  }

  db.time_zones.put(user.id, zone)
}
