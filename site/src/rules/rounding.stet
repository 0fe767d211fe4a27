// Rounds a day of minutes to ten-minute slots, and counts what that does to each activity.
import ./day { Doing, Rank, day_minutes, day_slots, is_in_priority_order, slot_minutes }

part proofs/rounding

pub fn minutes_of(minutes: [Doing], slot: Int) -> [Doing] {
  require 0 <= slot < day_slots and minutes.size == day_minutes
  claim result.size == 10 and every at in 0..10 { result[at] == minutes[10 * slot + at] }

  minutes[slot * slot_minutes..(slot + 1) * slot_minutes]
}

// How many of these minutes have this main activity, where none counts the unknown ones.
pub fn minutes_held(minutes: [Doing], activity: Rank?) -> Int {
  claim result == minutes.filter(doing => doing.main == activity).size

  minutes.count(doing => doing.main == activity)
}

// The position of the first minute of whatever holds the most. Giving a tie to the earlier one
// rounds every half up, so 7:05 to 7:25 is still twenty minutes long.
fn majority(minutes: [Doing]) -> Int {
  require minutes.size > 0
  claim 0 <= result < minutes.size
  spec most = minutes_held(minutes, minutes[result].main)
  claim every at in 0..minutes.size { minutes_held(minutes, minutes[at].main) <= most }
  claim every at in 0..result { minutes_held(minutes, minutes[at].main) < most }

  var best = 0
  for at in 1..minutes.size {
    if minutes_held(minutes, minutes[at].main) > minutes_held(minutes, minutes[best].main) {
      best = at
    }
  }

  best
}

// Whether a minute earns this activity a place as secondary in a slot whose main activity is
// `main`. It does if it was secondary, or if it interrupted that main activity too briefly to take
// the slot.
pub spec fn is_alongside(doing: Doing, activity: Rank, main: Rank?) -> Bool {
  doing.secondary.has(activity)
    or (doing.main == activity and main is some(winner) and doing.secondary.has(winner))
}

fn alongside(minutes: [Doing], main: Rank?) -> List<Rank> {
  claim is_in_priority_order(result)
  claim every activity: Rank {
    result.has(activity)
      == (main != activity and any doing in minutes { is_alongside(doing, activity, main) })
  }

  var found = List<Rank>()
  for at, doing in minutes {
    invariant every activity: Rank {
      found.has(activity) == any done in 0..at { is_alongside(minutes[done], activity, main) }
    }

    found.extend(doing.secondary)
    if main is some(winner) and doing.secondary.has(winner) and doing.main is some(interruption) {
      found.push(interruption)
    }
  }

  each_once(found.filter(activity => main != activity))
}

fn each_once(activities: [Rank]) -> List<Rank> {
  claim is_in_priority_order(result)
  claim every activity: Rank { result.has(activity) == activities.has(activity) }

  var distinct = List<Rank>()
  for activity in activities {
    invariant distinct.all_distinct(it => it)

    if not distinct.has(activity) { distinct.push(activity) }
  }

  distinct.sorted()
}

// A slot that reaches into a long gap is unknown, since rounding mustn't fill any of that either.
pub fn round_slot(minutes: [Doing], touches_long_gap: Bool) -> Doing {
  require minutes.size == slot_minutes
  claim if touches_long_gap { result.main is none }
  claim if not touches_long_gap {
    every doing in minutes {
      minutes_held(minutes, doing.main) <= minutes_held(minutes, result.main)
    }
  }

  // A tie goes to what came first.
  claim if not touches_long_gap {
    any won in 0..slot_minutes {
      minutes[won].main == result.main and every at in 0..won {
        minutes_held(minutes, minutes[at].main) < minutes_held(minutes, result.main)
      }
    }
  }

  claim is_in_priority_order(result.secondary)
  claim result.main is none or any doing in minutes { doing.main == result.main }
  claim every activity: Rank {
    result.secondary.has(activity)
      == (result.main != activity
        and any doing in minutes { is_alongside(doing, activity, result.main) })
  }

  slot_with(if touches_long_gap { none } else { minutes[majority(minutes)].main }, minutes)
}

// A slot's secondary activities come from its own minutes, however it got its main one.
pub fn slot_with(main: Rank?, minutes: [Doing]) -> Doing {
  claim result.main == main and is_in_priority_order(result.secondary)
  claim every activity: Rank {
    result.secondary.has(activity)
      == (main != activity and any doing in minutes { is_alongside(doing, activity, main) })
  }

  Doing { main, secondary: alongside(minutes, main) }
}

// What rounding did to one activity's minutes. `gained` are those that it took from something else,
// and `lost` are those that it gave up.
pub data Tally {
  exact: Int = 0,
  gained: Int = 0,
  lost: Int = 0,
  secondary_exact: Int = 0,
  secondary_rounded: Int = 0,
}

pub fn Tally.change(self) -> Int { @gained - @lost }

pub fn Tally.rounded(self) -> Int {
  claim result == @exact + @gained - @lost

  @exact + @change()
}

pub fn Tally.plus(self, other: Tally) -> Tally {
  Tally {
    exact: @exact + other.exact,
    gained: @gained + other.gained,
    lost: @lost + other.lost,
    secondary_exact: @secondary_exact + other.secondary_exact,
    secondary_rounded: @secondary_rounded + other.secondary_rounded,
  }
}

// How many of the minutes before `until` rounding gave to this activity, or else took from it.
pub spec fn minutes_moved(
  minutes: [Doing],
  slots: [Doing],
  activity: Rank?,
  until: Int,
  is_gain: Bool,
) -> Int {
  range_list(0, until).count(minute => {
    is_main_at(slots, minute / slot_minutes, activity) == is_gain
      and is_main_at(minutes, minute, activity) != is_gain
  })
}

pub spec fn is_main_at(times: [Doing], at: Int, activity: Rank?) -> Bool {
  0 <= at < times.size and times[at].main == activity
}

pub spec fn times_secondary(times: [Doing], activity: Rank?) -> Int {
  if activity is some(rank) { times.count(doing => doing.secondary.has(rank)) } else { 0 }
}

pub fn tally(minutes: [Doing], slots: [Doing], activity: Rank?) -> Tally {
  require minutes.size == day_minutes and slots.size == day_slots
  claim result.exact == minutes.count(doing => doing.main == activity)
  claim result.exact + result.gained - result.lost
    == slot_minutes * slots.count(doing => doing.main == activity)
  claim 0 <= result.gained and 0 <= result.lost <= result.exact
  claim result.gained == minutes_moved(minutes, slots, activity, day_minutes, true)
  claim result.lost == minutes_moved(minutes, slots, activity, day_minutes, false)
  claim result.secondary_exact == times_secondary(minutes, activity)
  claim result.secondary_rounded == slot_minutes * times_secondary(slots, activity)

  var exact = 0, gained = 0, lost = 0
  for at, slot in slots {
    invariant gained == minutes_moved(minutes, slots, activity, at * slot_minutes, true)
    invariant lost == minutes_moved(minutes, slots, activity, at * slot_minutes, false)
    invariant exact == minutes[..at * slot_minutes].count(doing => doing.main == activity)

    proof moved_in_slot(minutes, slots, activity, at, slot_minutes)
    held = minutes_held(minutes_of(minutes, at), activity)
    exact += held
    if slot.main == activity { gained += slot_minutes - held } else { lost += held }
  }

  Tally {
    exact,
    gained,
    lost,
    secondary_exact: count_secondary(minutes, activity),
    secondary_rounded: slot_minutes * count_secondary(slots, activity),
  }
}

fn count_secondary(times: [Doing], activity: Rank?) -> Int {
  rank = activity else return 0
  times.count(doing => doing.secondary.has(rank))
}
