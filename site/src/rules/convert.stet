// Runs a diary's entries through all the stages, and states the rules that hold of the outcome.
import ./activities { Activities, empty_unless_covered, is_resolved, minutes_from }
import ./day { Doing, Minute, Rank, Span, day_minutes, day_slots, slot_minutes }
import ./ends { Placement, place }
import ./habits { Habit }
import ./holes { close_holes }
import ./interruptions { end_interruptions }
import ./rounding { minutes_of, round_slot }
import ./stretching { place_all }
import ./timing { Timing, gap_around, is_gap }
import ./usual { held_to_usual }
import ./windows { Window, limit_at, window_of, windows_of }

// What each stage made of a diary. `windows` and `placements` have an item for each entry.
pub type Conversion {
  pub readonly windows: List<Window?>,
  pub readonly placements: List<Placement>,
  pub readonly minutes: List<Doing>,
  // The slots before any small hole is closed.
  pub readonly rounded: List<Doing>,
  pub readonly slots: List<Doing>,
}
  // Every diary covers exactly 1,440 minutes, and a Doing has one main activity or an unknown.
  claim @minutes.size == 1440 and @slots.size * slot_minutes == 1440
  claim @rounded.size == @slots.size

// Whether this slot is in a small hole that was closed.
pub fn Conversion.is_closed(self, slot: Int) -> Bool { @slots[slot].main != @rounded[slot].main }

// `sleep` is the activity that's never carried into a small hole.
pub fn convert(
  timings: [Timing],
  activities: [Activities],
  gap_limit: Int,
  stretches_ends: Bool = false,
  closes_holes: Bool = false,
  sleep: Rank? = none,
) -> Conversion {
  require activities.size == timings.size

  // Each stage works on what the one before it gave.
  claim result.windows == windows_of(timings, gap_limit)
  claim result.placements.size == timings.size
  claim result.placements == place_all(timings, gap_limit, stretches_ends)
  claim every minute in 0..day_minutes {
    is_resolved(result.minutes[minute], result.placements, activities, minute)
  }

  claim every slot in 0..day_slots {
    result.rounded[slot] == round_slot(
      minutes_of(result.minutes, slot),
      touches_long_gap(timings, result.windows, slot, gap_limit),
    )
  }

  spec stays_open =
    kept_open(result.rounded, timings, result.windows, result.placements, activities, gap_limit)
  claim result.slots
    == if closes_holes {
      close_holes(result.rounded, result.minutes, stays_open, sleep)
    } else {
      result.rounded
    }

  // Closing holes recodes no slot, adds no sleep, and hides nothing that's still to be coded.
  claim every slot in 0..day_slots {
    if result.rounded[slot].main is not none or result.slots[slot].main == sleep {
      result.slots[slot] == result.rounded[slot]
    }
  }

  claim every entry, placement in result.placements {
    every minute in 0..day_minutes {
      if placement.covers(minute)
          and activities[entry].has_main_words
          and activities[entry].main is none {
        result.slots[minute / slot_minutes] == result.rounded[minute / slot_minutes]
      }
    }
  }

  // No minute of a gap that's longer than its limit is filled in, not even by rounding or by
  // closing a small hole.
  claim every from in 0..day_minutes {
    every to in 0..=day_minutes {
      every minute in from..to {
        if is_gap(timings, from, to) and to - from > limit_at(result.windows, minute, gap_limit) {
          result.minutes[minute].main is none
            and result.minutes[minute].secondary.is_empty()
            and result.slots[minute / slot_minutes].main is none
        }
      }
    }
  }

  // Stretching aside, no entry in a window outlasts its usual length, unless it stated a length.
  claim every entry, timing in timings {
    if timing.span() is none
        and timing.length is none
        and timing.habit.usual is some(usual)
        and result.placements[entry].span() is some(span) {
      stretched_by = if result.placements[entry] is :stretched(_, gap) { gap.length() } else { 0 }
      span.length() - stretched_by <= usual
    }
  }

  // An activity that's overlapped for even a minute is kept in that minute's slot.
  claim every minute in 0..day_minutes {
    slot = result.slots[minute / slot_minutes]
    every activity in result.minutes[minute].secondary {
      slot.main == activity or slot.secondary.has(activity)
    }
  }

  // Whatever was given a start and an end is there for all of that time, with any settings.
  claim every entry, timing in timings {
    every minute in 0..day_minutes {
      if timing.covers(minute) and activities[entry].main is some(activity) {
        result.minutes[minute].main == activity or result.minutes[minute].secondary.has(activity)
      }
    }
  }

  windows = windows_of(timings, gap_limit)
  placements = place_all(timings, gap_limit, stretches_ends)
  minutes = minutes_from(placements, activities)
  rounded = slots_from(minutes, timings, windows, gap_limit)
  slots = if closes_holes {
    close_holes(
      rounded,
      minutes,
      kept_open(rounded, timings, windows, placements, activities, gap_limit),
      sleep,
    )
  } else {
    copy rounded
  }

  // A long gap is one that the code finds, and each one that it finds is left empty.
  prove every from in 0..day_minutes {
    every to in 0..=day_minutes {
      every minute in from..to {
        if is_gap(timings, from, to) and to - from > limit_at(windows, minute, gap_limit) {
          long_gap_at(timings, windows, minute, gap_limit) is not none
        }
      }
    }
  }

  prove every minute in 0..day_minutes {
    if long_gap_at(timings, windows, minute, gap_limit) is not none {
      minutes[minute].main is none and minutes[minute].secondary.is_empty()
    }
  } by {
    prove every entry in 0..timings.size { not placements[entry].covers(minute) } by {
      long_gap_is_unplaced(timings, entry, minute, gap_limit, stretches_ends)
    }

    empty_unless_covered(minutes[minute], placements, activities, minute)
  }

  Conversion { windows, placements, minutes, rounded, slots }
}

// With the box ticked or not, all that comes before closing the holes is the same.
pub proof fn closing_comes_last(
  timings: [Timing],
  activities: [Activities],
  gap_limit: Int,
  stretches_ends: Bool,
  sleep: Rank?,
) {
  require activities.size == timings.size

  spec open = convert(timings, activities, gap_limit, stretches_ends, false, sleep)
  spec closed = convert(timings, activities, gap_limit, stretches_ends, true, sleep)
  claim closed.placements == open.placements and closed.minutes == open.minutes
  claim every slot in 0..day_slots {
    if open.slots[slot].main is not none { closed.slots[slot] == open.slots[slot] }
  }
}

// A window that reaches into a gap holds all of it, and has no higher limit than the gap has.
proof fn long_gap_is_unplaced(
  timings: [Timing],
  entry: Int,
  minute: Minute,
  gap_limit: Int,
  stretches_ends: Bool,
) {
  require 0 <= entry < timings.size and minute < day_minutes
  require long_gap_at(timings, windows_of(timings, gap_limit), minute, gap_limit) is not none
  claim not place_all(timings, gap_limit, stretches_ends)[entry].covers(minute)

  windows = windows_of(timings, gap_limit)
  prove every other in 0..timings.size {
    if windows[other] is some(window) and window.span.has(minute) {
      place(timings, other, gap_limit) == :too_long(window.span)
    }
  }

  prove not place(timings, entry, gap_limit).covers(minute)
}

// Where no activity has either setting, the slider's is the only limit, and nothing is held to a
// length or ended by one. The stages' claims then say what they would without those settings.
pub proof fn habits_are_optional(timings: [Timing], gap_limit: Int) {
  require every timing in timings { timing.habit == Habit {} }
  claim end_interruptions(timings, gap_limit) == timings
  claim every minute: Int {
    limit_at(windows_of(timings, gap_limit), minute, gap_limit) == gap_limit
  }

  claim every entry in 0..timings.size {
    if window_of(timings, entry, gap_limit) is some(window) {
      window.limit == gap_limit
        and held_to_usual(window.span, window.run(timings)) == window.run(timings)
    }
  }
}

fn slots_from(
  minutes: [Doing],
  timings: [Timing],
  windows: [Window?],
  gap_limit: Int,
) -> List<Doing> {
  require minutes.size == day_minutes
  claim result.size == day_slots
  claim every slot in 0..day_slots {
    result[slot]
      == round_slot(minutes_of(minutes, slot), touches_long_gap(timings, windows, slot, gap_limit))
  }

  claim every minute in 0..day_minutes {
    slot = result[minute / slot_minutes]
    (long_gap_at(timings, windows, minute, gap_limit) is none or slot.main is none)
      and every activity in minutes[minute].secondary {
        slot.main == activity or slot.secondary.has(activity)
      }
  }

  List.filled_by(day_slots, slot => {
    round_slot(minutes_of(minutes, slot), touches_long_gap(timings, windows, slot, gap_limit))
  })
}

pub fn long_gap_at(timings: [Timing], windows: [Window?], minute: Minute, gap_limit: Int) -> Span? {
  require minute < day_minutes

  // It finds no gap but a long one, since a slot is left unknown for whatever it finds.
  claim if result is some(gap) {
    gap.from <= minute < gap.to
      and is_gap(timings, gap.from, gap.to)
      and gap.to - gap.from > limit_at(windows, minute, gap_limit)
  }

  gap = try gap_around(timings, minute)
  if gap.length() > limit_at(windows, minute, gap_limit) { gap } else { none }
}

fn touches_long_gap(timings: [Timing], windows: [Window?], slot: Int, gap_limit: Int) -> Bool {
  require 0 <= slot < day_slots
  claim result == any minute in slot * slot_minutes..(slot + 1) * slot_minutes {
    long_gap_at(timings, windows, minute, gap_limit) is not none
  }

  for minute in slot * slot_minutes..(slot + 1) * slot_minutes {
    if long_gap_at(timings, windows, minute, gap_limit) is not none { return true }
  }

  false
}

// The unknown slots that keep a hole open: those that reach into a long gap, and those in which an
// entry with no code has any time.
fn kept_open(
  slots: [Doing],
  timings: [Timing],
  windows: [Window?],
  placements: [Placement],
  activities: [Activities],
  gap_limit: Int,
) -> List<Bool> {
  require slots.size == day_slots and activities.size == placements.size
  claim result.size == day_slots
  claim every slot in 0..day_slots {
    result[slot]
      == (slots[slot].main is none
        and (touches_long_gap(timings, windows, slot, gap_limit)
          or has_uncoded_time(placements, activities, slot)))
  }

  List.filled_by(day_slots, slot => {
    slots[slot].main is none
      and (touches_long_gap(timings, windows, slot, gap_limit)
        or has_uncoded_time(placements, activities, slot))
  })
}

fn has_uncoded_time(placements: [Placement], activities: [Activities], slot: Int) -> Bool {
  require activities.size == placements.size and 0 <= slot < day_slots

  any entry, placement in placements {
    activities[entry].has_no_code()
      and any minute in slot * slot_minutes..(slot + 1) * slot_minutes { placement.covers(minute) }
  }
}
