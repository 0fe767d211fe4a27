// Settles which half of the day a bedtime is in. A time that says am or pm is exact already, and so
// is one that its range's other end or the 24-hour clock has settled. For a bare one, the first of
// these that applies wins:
//
// 1. `before_next_day`, as wakings.stet ends the sleep.
// 2. `for_the_night`, which hints.stet tries first.
// 3. The words of hints.stet, such as "evening", unless it `is_late_tonight`.
// 4. `first_bedtime` in a first entry, or `earliest_bedtime` in any other. timeline.stet asks
//    these.
// 5. The story's order, as for any other time.
//
// In "woke and went back to bed at 3", 2 and 3 come before 1, since they settle the waking too.
// Times here count from the midnight at or before the diary day's start.
import ./clauses { Clause }
import ./clock { Clock, half_day, shows, slack, small_hours_end }

const noon = half_day
const midnight = 2 * half_day
const evening_start = 18 * 60

// Most people go to bed in these six hours. A first sleep at any other bare hour may well follow a
// night shift, as in "slept 8 to 2".
const usual_bedtimes_start = 21 * 60
const usual_bedtimes_end = midnight + 3 * 60

// A diary that begins with a sleep this late, and has more to tell, began on the night before.
pub const earliest_night_before = 20 * 60

// A bare hour that ends a night is from this time on, so "up at 3:30" is a.m. and "up at 1" is p.m.
pub const earliest_waking = 2 * 60 + 30

// A sleep that lasts until the next day began at night, even if breakfast was the last entry.
pub fn before_next_day(bedtime: Clock) -> Clock { bedtime.settled_from(evening_start) }

// "Bed at 10 for the night" is in the evening, even if breakfast was the last thing mentioned.
pub fn for_the_night(sleep: Clause) -> Clock? {
  if not sleep.said.says_for_the_night or sleep.is_first_entry { return none }
  bedtime = (try sleep.said.start).settled_from(noon)
  if bedtime.minutes >= evening_start { bedtime } else { none }
}

// "Bed at 12:30 tonight" isn't in the afternoon, so it's left to the later rules.
pub fn is_late_tonight(sleep: Clause) -> Bool {
  sleep.has_word(["tonight"])
    and sleep.said.start is some(clock)
    and clock.minutes % half_day <= small_hours_end
}

// A first entry such as "slept 11 to 7" is at night, though nothing before it says so.
pub fn first_bedtime(clock: Clock) -> Int? {
  bedtime = clock.first_after(usual_bedtimes_start - 1)
  if not clock.is_exact and bedtime < usual_bedtimes_end { bedtime } else { none }
}

// After "work 8-4", a bedtime of 10:30 isn't in the morning, and one of 12:30 is in the coming
// night, even with "am" and even if the diary day is over by then. `furthest` is the latest time
// that's been mentioned, and `has_gone_to_bed` says whether that night has a bedtime already.
pub fn earliest_bedtime(clock: Clock, furthest: Int, has_gone_to_bed: Bool) -> Int? {
  claim if result is some(start) { shows(clock, start, 0) }

  if furthest < noon { return none }
  in_coming_night(clock, furthest, has_gone_to_bed)
    else if clock.is_exact { none } else { clock.first_after(noon - 1) }
}

fn in_coming_night(clock: Clock, furthest: Int, has_gone_to_bed: Bool) -> Int? {
  claim if result is some(start) { shows(clock, start, 0) }

  start = clock.first_after(midnight - 1)

  // "Dinner 5-6, bed at 6" is an early night, and "lunch 12-1, slept 2-4" an afternoon's sleep.
  keeps_order = not clock.is_exact and start - half_day >= furthest - slack

  // After "bed at 5", "asleep by 6:30" is the same night's.
  latest = if has_gone_to_bed { noon - 1 } else { small_hours_end }
  if start - midnight > latest or keeps_order { none } else { start }
}
