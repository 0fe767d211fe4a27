// Adds up what rounding did to each activity, over any number of diaries.
import ../rules/convert { Conversion }
import ../rules/day { Rank, day_minutes, slot_minutes }
import ../rules/rounding { Tally, minutes_moved, tally, times_secondary }

pub data Line { activity: Rank?, tally: Tally }

// Whether each of a tally's figures is the sum of that figure over these diaries.
pub spec fn is_tally_of(total: Tally, days: [Conversion], activity: Rank?) -> Bool {
  opaque

  total.exact == days.sum(day => day.minutes.count(doing => doing.main == activity))
    and total.exact + total.gained - total.lost
      == days.sum(day => slot_minutes * day.slots.count(doing => doing.main == activity))
    and total.gained
      == days.sum(day => minutes_moved(day.minutes, day.slots, activity, day_minutes, true))
    and total.lost
      == days.sum(day => minutes_moved(day.minutes, day.slots, activity, day_minutes, false))
    and total.secondary_exact == days.sum(day => times_secondary(day.minutes, activity))
    and total.secondary_rounded
      == days.sum(day => slot_minutes * times_secondary(day.slots, activity))
}

pub spec fn is_accounted_for(activity: Rank?, lines: [Line], days: [Conversion]) -> Bool {
  is_tally_of(Tally {}, days, activity) or any line in lines { line.activity == activity }
}

// A line for each activity that occurs, in order of priority, and last for the unknown minutes.
pub fn rounding_report(days: [Conversion], activity_count: Int) -> List<Line> {
  claim every line in result { is_tally_of(line.tally, days, line.activity) }

  // An activity is only left out if all of its figures are zero, and none is listed twice.
  claim every rank in 0..activity_count { is_accounted_for(rank, result, days) }
  claim is_accounted_for(none, result, days)
  claim result.all_distinct(line => line.activity)

  var activities: List<Rank?> = List.filled_by(activity_count, rank => some(rank))
  activities.push(none)
  lines = activities.map(activity => Line { activity, tally: total_for(days, activity) })
  prove every rank in 0..activity_count { lines[rank].activity == rank }
  lines.filter(line => line.tally != Tally {})
}

fn total_for(days: [Conversion], activity: Rank?) -> Tally {
  claim is_tally_of(result, days, activity)

  var total = Tally {}
  for day in days { total = total.plus(tally(day.minutes, day.slots, activity)) }
  total
}

pub fn total_of(lines: [Line]) -> Tally {
  claim result.exact == lines.sum(line => line.tally.exact)
  claim result.gained == lines.sum(line => line.tally.gained)
  claim result.lost == lines.sum(line => line.tally.lost)

  var total = Tally {}
  for line in lines { total = total.plus(line.tally) }
  total
}
