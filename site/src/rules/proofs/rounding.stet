// The lemmas behind the claims on rounding.
part of rounding

// What the first `done` minutes of a slot add to an activity's gains and losses.
proof fn moved_in_slot(minutes: [Doing], slots: [Doing], activity: Rank?, slot: Int, done: Int) {
  require minutes.size == day_minutes and slots.size == day_slots
  require 0 <= slot < day_slots and 0 <= done <= slot_minutes

  spec from = slot * slot_minutes
  spec held = minutes[from..from + done].count(doing => doing.main == activity)
  spec has_won = slots[slot].main == activity
  claim minutes_moved(minutes, slots, activity, from + done, true)
    == minutes_moved(minutes, slots, activity, from, true) + if has_won { done - held } else { 0 }
  claim minutes_moved(minutes, slots, activity, from + done, false)
    == minutes_moved(minutes, slots, activity, from, false) + if has_won { 0 } else { held }

  if done > 0 {
    moved_in_slot(minutes, slots, activity, slot, done - 1)
    prove (from + done - 1) / slot_minutes == slot
    prove range_list(0, from + done) == range_list(0, from + done - 1) + [from + done - 1]
    prove minutes[from..from + done] == minutes[from..from + done - 1] + [minutes[from + done - 1]]
  }
}
