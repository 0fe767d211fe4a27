// Says whether the respondent stated a slot's main activity, or it was inferred.
import ../diary { Coded }
import ../rules/day { Rank, day_slots, slot_minutes }

pub type Source = stated | inferred

// An unknown slot has none.
pub fn source_of(coded: Coded, slot: Int) -> Source? {
  require 0 <= slot < day_slots

  activity = try coded.day.slots[slot].main
  if coded.day.is_closed(slot) { return :inferred }
  var held = 0, stated = 0
  for minute in slot * slot_minutes..(slot + 1) * slot_minutes {
    if coded.day.minutes[minute].main != activity { continue }
    held += 1
    if is_stated(coded, activity, minute) { stated += 1 }
  }

  if 2 * stated >= held { :stated } else { :inferred }
}

// An entry's own timing has no end that was stretched, counted from a neighbor or usual.
fn is_stated(coded: Coded, activity: Rank, minute: Int) -> Bool {
  coded.entries.any(entry => {
    entry.timing.covers(minute)
      and not entry.has_inferred_time()
      and entry.main?.found?.activity == activity
  })
}
