// A runner's usual days, now and in the past. A week takes these, with their times, until it's
// saved.
import time { Date }
import ./saved_days { SavedDays }

pub data FormerDays { last_monday: Date, days: SavedDays }

pub data Routine {
  usual: SavedDays?,
  former: List<FormerDays>,  // oldest first, with at most one for each week
}

pub fn Routine.days_in(self, monday: Date) -> SavedDays {
  if @former.first_where(it => monday <= it.last_monday) is some(former) { return former.days }
  @usual else SavedDays {}
}

// Returns the routine in which these are the usual days from next week on.
pub fn Routine.changed_to(self, days: SavedDays, today: Date) -> Routine {
  claim result.usual == days
  claim every monday: Date {
    result.days_in(monday) == if monday <= today.monday() { @days_in(monday) } else { days }
  }

  last_monday = today.monday()
  kept = @former.find_where(it => last_monday <= it.last_monday) else @former.size
  ending = FormerDays { last_monday, days: @days_in(last_monday) }
  Routine { usual: days, former: @former[..kept] + [ending] }
}
