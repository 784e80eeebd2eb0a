// What the claims in free_days.stet mean. None of this runs. The limits are written out here, and
// not taken from the code that the claims judge.
import time { Date }
import server/backend { Tx, User }
import ../share/availability { Availability }
import ../share/calendar { Monday }
import ./access
import ./roles { Role }
import ./state { State }
import ./week { Week }
import ./weeks { miss_to_show }

// A call as it begins: who makes it, and what was saved then.
pub spec data Call { user: User, tx: Tx, was: State }

pub spec fn Call.is_by_runner(self) -> Bool { access.is_runner(@user, @tx) }

pub spec fn Call.is_by_coach(self) -> Bool { @tx.role >= Role.coach.rank() }

// Where the caller is. It's negative for a day that's still to come.
spec fn Call.days_since(self, date: Date) -> Int {
  time.days_between(date, @was.today_for(@user.id, @tx.now))
}

spec fn Call.week_in(self, db: State, monday: Monday) -> Week { db.week_of(@user.id, monday) }

// ## When a call works

// That's this week and the next 26.
pub spec fn Call.can_change_week(self, monday: Monday) -> Bool {
  -7 * 26 <= @days_since(monday) < 7
}

// That's each day of those weeks, from today on.
pub spec fn Call.can_change_day(self, date: Date) -> Bool {
  @days_since(date) <= 0 and calendar.monday_of(date) is some(monday) and @can_change_week(monday)
}

pub spec fn Call.was_ticked(self, date: Date) -> Bool { @day_as_it_was(date) is some(:free(_)) }

spec fn Call.day_as_it_was(self, date: Date) -> Availability? {
  monday = try calendar.monday_of(date)
  @week_in(@was, monday).free_days.on[calendar.day_of(date)]
}

pub spec fn Call.had_usual(self) -> Bool {
  @was.usual_days_of(@user.id) is some(usual) and usual.on.any(day => day != :busy)
}

// ## What it does
// `db` is what's saved as the call ends.

// Just that day changes, and its week then has its own days.
pub spec fn Call.sets_day(self, db: State, date: Date, asked: Availability) -> Bool {
  monday = calendar.monday_of(date) else return false
  (before, after) = (@week_in(@was, monday), @week_in(db, monday))
  after.has_own_days
    and after.free_days.on == before.free_days.on.with_item_at(calendar.day_of(date), asked)
}

// A day keeps its time for as long as it stays ticked.
pub spec fn Call.sets_tick(self, db: State, date: Date, is_free: Bool) -> Bool {
  asked: Availability = match (is_free, @day_as_it_was(date)) {
    (false, _) => :busy
    (true, some(:free(kept))) => :free(kept)
    (true, _) => :free(none)
  }

  @sets_day(db, date, asked)
}

// No day that's left stays ticked, and the week has its own days.
pub spec fn Call.takes_off(self, db: State, monday: Monday) -> Bool {
  after = @week_in(db, monday)
  after.has_own_days and every day in 0..7 {
    day < @days_since(monday) or after.free_days.on[day] == :busy
  }
}

// Each day that's left becomes as it usually is, and the week no longer has its own days.
pub spec fn Call.puts_back(self, db: State, monday: Monday) -> Bool {
  usual = @was.usual_days_of(@user.id) else return false
  after = @week_in(db, monday)
  not after.has_own_days and every day in 0..7 {
    day < @days_since(monday) or after.free_days.on[day] == usual.on[day]
  }
}

// ## What it leaves alone

pub spec fn Call.changes_only_days(self, db: State, monday: Monday) -> Bool {
  differs_only_in_days(@was, db, @tx.user_id, monday)
    and if @user.id == @tx.user_id { shows_same_misses(@user, @was, db, monday, @tx.now) }
}

// The week has the same workouts, order and logs. Everyone's usual days are the same, and so is
// every other week, whoever's it is.
spec fn differs_only_in_days(was: State, db: State, runner_id: Str, monday: Monday) -> Bool {
  (before, after) = (was.week_of(runner_id, monday), db.week_of(runner_id, monday))
  identical(after.workouts, before.workouts)
    and identical(after.finished, before.finished)
    and identical(after.undone, before.undone)
    and identical(db.usual_days, was.usual_days)
    and identical(db.former_days, was.former_days)
    and every id: Text {
      every other: Monday {
        (id == runner_id and other == monday)
          or identical(db.week_of(id, other), was.week_of(id, other))
      }
    }
}

// Each day of the runner's week shows the same miss in both.
spec fn shows_same_misses(user: User, was: State, db: State, monday: Monday, now: Moment) -> Bool {
  if access.own_diary(user) returns diary
      and diary.schedule(was, monday, now) returns before
      and diary.schedule(db, monday, now) returns after {
    every day in 0..7 {
      miss_to_show(after.week, day) == miss_to_show(before.week, day)
    }
  }
}

// Once its misses are saved, a week's days and times make no difference to them.
pub proof fn misses_stay(user: User, was: State, db: State, monday: Monday, now: Moment) {
  spec saved = db.week_of(user.id, monday)
  claim if db.today_for(user.id, now) == was.today_for(user.id, now)
      and identical(saved.workouts, was.week_of(user.id, monday).workouts)
      and identical(saved.finished, was.week_of(user.id, monday).finished)
      and was.has_week_at(now, user.id, monday, Week {
        ..was.week_of(user.id, monday),
        missed: saved.missed,
      }) {
    shows_same_misses(user, was, db, monday, now)
  }
}
