// Adds up what rounding did to each activity, over any number of diaries.
import ../rules/convert { Conversion }
import ../rules/day { Rank, slot_minutes }
import ../rules/rounding { Tally, tally }

pub data Line { activity: Rank?, tally: Tally }

// A line for each activity that occurs, in order of priority, and last for the unknown minutes.
pub fn rounding_report(days: [Conversion], activity_count: Int) -> List<Line> {
  var activities: List<Rank?> = List.filled_by(activity_count, rank => some(rank))
  activities.push(none)
  activities
    .map(activity => Line { activity, tally: total_for(days, activity) })
    .filter(line => line.tally != Tally {})
}

fn total_for(days: [Conversion], activity: Rank?) -> Tally {
  claim result.exact == days.sum(day => day.minutes.count(doing => doing.main == activity))
  claim result.exact + result.gained - result.lost
    == days.sum(day => slot_minutes * day.slots.count(doing => doing.main == activity))

  var total = Tally {}
  for day in days { total = total.plus(tally(day.minutes, day.slots, activity)) }
  total
}

pub fn total_of(lines: [Line]) -> Tally {
  var total = Tally {}
  for line in lines { total = total.plus(line.tally) }
  total
}
