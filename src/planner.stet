// Decides which day each of a week's workouts falls on.
import ../share/calendar { Day }
import ../share/shown_week { DropReason }
import ../share/training { Minutes, Workout }
import ./week { Week }

pub type Place = done(Day) | planned(Day) | dropped

pub data Slot { workout: Workout, place: Place }

// What a plan depends on, apart from the week itself.
pub data Setting {
  days_gone: Int,  // This is 0 until Monday is over, and 7 once Sunday is.
  is_day_before_hard: Bool = false,
  is_day_after_hard: Bool = false,
}

pub fn Slot.day(self) -> Day? {
  match @place {
    :done(day) | :planned(day) => day
    :dropped => none
  }
}

pub fn Slot.is_on(self, day: Int) -> Bool { @day() is some(own) and own == day }

// Returns a slot for each workout, in the coach's order.
pub fn plan(week: Week, setting: Setting) -> List<Slot> {
  // No workout is lost, added or reordered.
  claim result.size == week.workouts.size
  claim every i, slot in result { slot.workout == week.workouts[i] }

  // A finished workout stays on its day, and no other counts as done.
  claim every slot in result { is_as_logged(week, slot) }

  // A suggestion is for a free day that hasn't passed, and has that day to itself.
  claim every i, slot in result {
    if slot.place is :planned(day) {
      week.free_days.on[day] != :busy
        and day >= setting.days_gone
        and every j, other in result { i == j or not falls_on(other, day) }
    }
  }

  // A workout is only suggested on one of its days, and never for longer than the runner has.
  claim every slot in result {
    if slot.place is :planned(day) {
      slot.workout.details.days.has(day) and not is_too_short(week, slot, day)
    }
  }

  // A hard workout is never suggested next to a hard day, in this week or either side of it.
  claim every slot in result {
    if slot.place is :planned(day) and slot.workout.details.effort == :hard {
      not (day == 0 and setting.is_day_before_hard)
        and not (day == 6 and setting.is_day_after_hard)
        and every other in result {
          other.workout.details.effort == :easy
            or not (falls_on(other, day - 1) or falls_on(other, day + 1))
        }
    }
  }

  // No earlier day would have done, and for a dropped workout no day at all.
  claim every i in 0..result.size { has_no_earlier_day(week, setting, result, i) }

  var slots = week.workouts.map(workout => Slot { workout, place: logged_place(week, workout) })
  for i in 0..slots.size {
    invariant every j in 0..i { has_no_earlier_day(week, setting, slots, j) }
    invariant every j in i..slots.size { slots[j].place is not :planned(_) }

    if slots[i].place is :done(_) { continue }
    if earliest_day(week, setting, slots, slots[i].workout) is some(day) {
      slots[i].place = :planned(day)
    }
  }

  slots
}

// The workout that the plan suggests for a day, once that day has come.
pub fn suggestion_on(week: Week, day: Day, is_day_before_hard: Bool) -> Workout? {
  spec planned = plan(week, Setting { days_gone: day, is_day_before_hard })
  claim every slot in planned {
    if slot.place == :planned(day) { result == slot.workout }
  }

  claim result is none or any slot in planned { slot.place == :planned(day) }

  slots = plan(week, Setting { days_gone: day, is_day_before_hard })
  slots.first_where(slot => slot.place == :planned(day))?.workout
}

fn logged_place(week: Week, workout: Workout) -> Place {
  if week.finished.get(workout.id) is some(finish) { :done(finish.day) } else { :dropped }
}

fn earliest_day(week: Week, setting: Setting, slots: [Slot], workout: Workout) -> Day? {
  for day in 0..7 {
    if is_open(week, setting, slots, day)
        and workout.details.days.has(day)
        and not has_hard_neighbor(setting, slots, workout, day)
        and week.free_days.on[day].has_time_for(workout.details.minutes) {
      return day
    }
  }

  none
}

// Whether the runner could still run on this day, and has nothing on it.
fn is_open(week: Week, setting: Setting, slots: [Slot], day: Day) -> Bool {
  day >= setting.days_gone
    and week.free_days.on[day].is_free()
    and not slots.any(slot => slot.is_on(day))
}

// Only a hard workout minds what's on the days beside it.
fn has_hard_neighbor(setting: Setting, slots: [Slot], workout: Workout, day: Day) -> Bool {
  workout.is_hard()
    and (is_hard_day(setting, slots, day - 1) or is_hard_day(setting, slots, day + 1))
}

// Why a dropped workout got no day, going by the week as it stood when its turn came.
pub fn drop_reason(week: Week, setting: Setting, slots: [Slot], index: Size) -> DropReason {
  require index < slots.size
  claim is_reason_for(week, setting, slots, index, result)

  workout = slots[index].workout
  settled = slots[..index] + slots[index..].filter(slot => slot.place is :done(_))
  prove every day in 0..7 {
    is_open(week, setting, settled, day) == is_left_for(week, setting, slots, index, day)
  }

  prove every day in 0..7 {
    has_hard_neighbor(setting, settled, workout, day) == is_next_to_hard(setting, slots, index, day)
  }

  open = calendar.all_days.filter(day => is_open(week, setting, settled, day))
  if open.is_empty() { return :no_free_day }
  own = open.filter(day => workout.details.days.has(day))
  if own.is_empty() { return :none_of_its_days }
  clear = own.filter(day => not has_hard_neighbor(setting, settled, workout, day))
  if clear.is_empty() { return :beside_hard_day }
  prove every day in 0..7 { clear.has(day) == remains(week, setting, slots, index, day) }
  times = clear.map(
    day => week.free_days.on[day].time() else panic("a day with no limit would have done")
  )
  :too_short(workout.details.minutes, times.max() else panic("there's at least one"))
}

pub fn is_hard_day(setting: Setting, slots: [Slot], day: Int) -> Bool {
  match day {
    -1 => setting.is_day_before_hard
    7 => setting.is_day_after_hard
    else => slots.any(slot => slot.is_on(day) and slot.workout.is_hard())
  }
}

// ## What the claims mean
// These share no code with the planner, so that one slip can't change both.

spec fn falls_on(slot: Slot, day: Int) -> Bool {
  match slot.place {
    :done(own) | :planned(own) => own == day
    :dropped => false
  }
}

spec fn is_too_short(week: Week, slot: Slot, day: Day) -> Bool {
  week.free_days.on[day] is :free(some(time)) and time < slot.workout.details.minutes
}

pub spec fn is_as_logged(week: Week, slot: Slot) -> Bool {
  match week.finished.get(slot.workout.id) {
    some(finish) => slot.place == :done(finish.day)
    none => slot.place is not :done(_)
  }
}

spec fn has_no_earlier_day(week: Week, setting: Setting, slots: [Slot], i: Size) -> Bool {
  require i < slots.size

  match slots[i].place {
    :done(_) => true
    :planned(own) => every day in 0..own { is_ruled_out(week, setting, slots, i, day) }
    :dropped => every day in 0..7 { is_ruled_out(week, setting, slots, i, day) }
  }
}

spec fn is_ruled_out(week: Week, setting: Setting, slots: [Slot], i: Size, day: Day) -> Bool {
  require i < slots.size

  not is_left_for(week, setting, slots, i, day)
    or not slots[i].workout.details.days.has(day)
    or is_next_to_hard(setting, slots, i, day)
    or is_too_short(week, slots[i], day)
}

// Here and below, only a workout that's finished or more important can keep another off a day.
spec fn is_left_for(week: Week, setting: Setting, slots: [Slot], i: Size, day: Day) -> Bool {
  day >= setting.days_gone
    and week.free_days.on[day] != :busy
    and not any j, other in slots { (j < i or other.place is :done(_)) and falls_on(other, day) }
}

spec fn is_next_to_hard(setting: Setting, slots: [Slot], i: Size, day: Day) -> Bool {
  require i < slots.size

  slots[i].workout.details.effort == :hard
    and ((day == 0 and setting.is_day_before_hard)
      or (day == 6 and setting.is_day_after_hard)
      or any j, other in slots {
        (j < i or other.place is :done(_))
          and other.workout.details.effort == :hard
          and (falls_on(other, day - 1) or falls_on(other, day + 1))
      })
}

// The reason is the first that applies, and its figures are the true ones.
pub spec fn is_reason_for(
  week: Week,
  setting: Setting,
  slots: [Slot],
  i: Size,
  reason: DropReason,
) -> Bool {
  require i < slots.size

  has_day = any day in 0..7 { is_left_for(week, setting, slots, i, day) }
  has_own_day = any day in 0..7 {
    is_left_for(week, setting, slots, i, day) and slots[i].workout.details.days.has(day)
  }

  match reason {
    :no_free_day => not has_day
    :none_of_its_days => has_day and not has_own_day
    :beside_hard_day => has_own_day
      and not any day in 0..7 { remains(week, setting, slots, i, day) }
    :too_short(needs, longest) => needs == slots[i].workout.details.minutes
      and (any day in 0..7 {
        remains(week, setting, slots, i, day) and week.free_days.on[day] == :free(longest)
      })
      and every day in 0..7 {
        if remains(week, setting, slots, i, day) {
          week.free_days.on[day] is :free(some(time)) and time <= longest
        }
      }
    :week_over => false
  }
}

// Nothing but its length could keep the workout off this day.
spec fn remains(week: Week, setting: Setting, slots: [Slot], i: Size, day: Day) -> Bool {
  require i < slots.size

  is_left_for(week, setting, slots, i, day)
    and slots[i].workout.details.days.has(day)
    and not is_next_to_hard(setting, slots, i, day)
}

// Nobody is told that a workout is too long for a day that had time for it.
pub proof fn a_shortfall_is_real(
  week: Week,
  setting: Setting,
  i: Size,
  needs: Minutes,
  longest: Minutes,
) {
  claim if plan(week, setting) returns slots
      and i < slots.size
      and slots[i].place is :dropped
      and is_reason_for(week, setting, slots, i, :too_short(needs, longest)) {
    longest < needs
  }
}
