// Closes the short runs of unknown slots that break up a sequence.
import ./day { Doing, Rank, day_minutes, day_slots }
import ./rounding { minutes_of, slot_with }

const max_hole_slots = 3

// Whether these slots are a run of one, two or three unknown ones, with a coded one on each side.
spec fn is_small_hole(slots: [Doing], from: Int, to: Int) -> Bool {
  0 < from < to < slots.size
    and to - from <= 3
    and slots[from - 1].main is not none
    and slots[to].main is not none
    and every slot in from..to { slots[slot].main is none }
}

spec fn may_close(slots: [Doing], stays_open: [Bool], sleep: Rank?, from: Int, to: Int) -> Bool {
  is_small_hole(slots, from, to)
    and slots[from - 1].main != sleep
    and every slot in from..to { not stays_open[slot] }
}

// `stays_open` marks the slots that keep their whole hole unknown.
pub fn close_holes(
  slots: [Doing],
  minutes: [Doing],
  stays_open: [Bool],
  sleep: Rank?,
) -> List<Doing> {
  require slots.size == day_slots and stays_open.size == day_slots and minutes.size == day_minutes
  claim result.size == day_slots

  // Each hole that may be closed goes to the activity before it, and no other slot changes.
  claim every from in 0..day_slots {
    every to in 0..day_slots {
      every slot in from..to {
        if may_close(slots, stays_open, sleep, from, to) {
          result[slot] == slot_with(slots[from - 1].main, minutes_of(minutes, slot))
        }
      }
    }
  }

  claim every slot in 0..day_slots {
    result[slot] == slots[slot] or any from in 0..=slot {
      any to in slot + 1..day_slots { may_close(slots, stays_open, sleep, from, to) }
    }
  }

  claim every slot in 0..day_slots {
    if slots[slot].main is not none or stays_open[slot] or result[slot].main == sleep {
      result[slot] == slots[slot]
    }
  }

  claim every slot in 0..day_slots {
    result[slot] == slots[slot]
      or result[slot] == slot_with(result[slot].main, minutes_of(minutes, slot))
  }

  List.filled_by(day_slots, slot => {
    if closing_activity(slots, stays_open, sleep, slot) is some(activity) {
      slot_with(activity, minutes_of(minutes, slot))
    } else {
      slots[slot]
    }
  })
}

// What this slot is given, if it's in a hole that may be closed.
fn closing_activity(slots: [Doing], stays_open: [Bool], sleep: Rank?, slot: Int) -> Rank? {
  require 0 <= slot < slots.size and stays_open.size == slots.size
  claim every from in 0..=slot {
    every to in slot + 1..slots.size {
      if may_close(slots, stays_open, sleep, from, to) { result == slots[from - 1].main }
    }
  }

  claim result is none or any from in 0..=slot {
    any to in slot + 1..slots.size { may_close(slots, stays_open, sleep, from, to) }
  }

  if slots[slot].main is not none { return none }
  var from = slot, to = slot + 1
  while from > 0 and slots[from - 1].main is none { from -= 1 }
  while to < slots.size and slots[to].main is none { to += 1 }
  if from == 0 or to == slots.size or to - from > max_hole_slots { return none }
  if slots[from - 1].main == sleep or stays_open[from..to].has(true) { return none }
  slots[from - 1].main
}
