// Closes the short runs of unknown slots that break up a sequence.
import ./day { Doing, Rank, day_minutes, day_slots }
import ./rounding { minutes_of, slot_with }

const max_hole_slots = 3

// `stays_open` marks the slots that keep their whole hole unknown.
pub fn close_holes(
  slots: [Doing],
  minutes: [Doing],
  stays_open: [Bool],
  sleep: Rank?,
) -> List<Doing> {
  require slots.size == day_slots and stays_open.size == day_slots and minutes.size == day_minutes

  List.filled_by(day_slots, slot => {
    if closing_activity(slots, stays_open, sleep, slot) is some(activity) {
      slot_with(activity, minutes_of(minutes, slot))
    } else {
      slots[slot]
    }
  })
}

// What this slot is given, if it's in a hole that may be closed.
fn closing_activity(slots: [Doing], stays_open: [Bool], sleep: Rank?, slot: Int) -> Rank? {
  require 0 <= slot < slots.size and stays_open.size == slots.size

  if slots[slot].main is not none { return none }
  var from = slot, to = slot + 1
  while from > 0 and slots[from - 1].main is none { from -= 1 }
  while to < slots.size and slots[to].main is none { to += 1 }
  if from == 0 or to == slots.size or to - from > max_hole_slots { return none }
  if slots[from - 1].main == sleep or stays_open[from..to].has(true) { return none }
  slots[from - 1].main
}
