// A runner's free days as they're saved, in a week or as their usual ones.
import server/store
import ../share/availability { Availability, FreeDays }

pub data SavedDays { on: FreeDays = [Availability.busy; 7] }

pub SavedDays is store.Row {
  version = 2

  // Earlier releases saved only the ticks, so none of their days has a limit.
  fn upgrade(take old: [Bool; 7]) -> SavedDays {
    var days = SavedDays {}
    for day in 0..7 {
      if old[day] { days.on[day] = :free(none) }
    }

    days
  }
}
