// What a diary says about when things happened, and the gaps that it leaves.
import ./day { Minute, Span, day_minutes }

// The times that one entry gives. Any of them may be missing. An end may not be stretched if the
// diary says that the activity didn't go on, as "woke at 6, got up at 7" does of the sleep.
pub data Timing {
  start: Minute? = none,
  end: Minute? = none,
  length: Minute? = none,
  may_stretch: Bool = true,
} where (start else 0) <= (end else day_minutes)

// The entry's span, if the respondent gave both of its ends.
pub fn Timing.span(self) -> Span? { Span { from: try @start, to: try @end } }

pub fn Timing.covers(self, minute: Int) -> Bool {
  @start is some(start) and @end is some(end) and start <= minute < end
}

// A gap is a stretch of the day that no entry spans, and inside which the diary names no time.
pub spec fn is_gap(timings: [Timing], from: Int, to: Int) -> Bool {
  0 <= from < to <= day_minutes and every timing in timings {
    not (timing.start is some(start) and from < start < to)
      and not (timing.end is some(end) and from < end < to)
      and not timing.covers(from)
  }
}

pub spec fn is_stated_time(timings: [Timing], time: Int) -> Bool {
  time == 0
    or time == day_minutes
    or any timing in timings { timing.start == time or timing.end == time }
}

// The whole gap that this minute is in, or none if an entry spans it.
pub fn gap_around(timings: [Timing], minute: Minute) -> Span? {
  require minute < day_minutes
  claim (result is none) == any timing in timings { timing.covers(minute) }
  claim if result is some(gap) {
    gap.has(minute)
      and is_gap(timings, gap.from, gap.to)
      and is_stated_time(timings, gap.from)
      and is_stated_time(timings, gap.to)
  }

  var from: Minute = 0, to: Minute = day_minutes
  for timing in timings {
    if timing.covers(minute) { return none }
    if timing.start is some(start) {
      if start <= minute { from = max(from, start) } else { to = min(to, start) }
    }

    if timing.end is some(end) {
      if end <= minute { from = max(from, end) } else { to = min(to, end) }
    }
  }

  Span { from, to }
}

// The first time after this one at which any entry starts, or else the end of the day.
pub fn following_start(timings: [Timing], time: Minute) -> Minute {
  claim time <= result and (time < result or result == day_minutes)
  claim result == day_minutes or any timing in timings { timing.start == result }
  claim every timing in timings { not (timing.start is some(start) and time < start < result) }

  var first: Minute = day_minutes
  for timing in timings {
    if timing.start is some(start) and start > time { first = min(first, start) }
  }

  first
}

// The time at which an entry with no start can begin. That's when the one before it ended, unless
// something written earlier was still going on, as work is when lunch ends.
pub fn free_after(earlier: [Timing]) -> Minute? {
  claim if result is some(time) { is_stated_time(earlier, time) }

  previous = earlier.last() else return 0
  var time = try previous.end
  while earlier.first_where(timing => timing.covers(time)) is some(busy) {
    time = busy.end else panic("an entry that covers a minute has an end")
  }

  time
}

// Works out the times that follow from a stated length, as in "then read for 20 minutes". An entry
// with only a length is counted on from the one before it, or else back from the one after it.
pub fn count_lengths(given: [Timing]) -> List<Timing> {
  claim result.size == given.size
  claim every at in 0..given.size {
    (given[at].start is none or result[at].start == given[at].start)
      and (given[at].end is none or result[at].end == given[at].end)
  }

  var timings = given.list()
  for at in 0..timings.size {
    timings[at] = counted_on(timings[at], if at == 0 { none } else { free_after(timings[..at]) })
  }

  for at in reverse 0..timings.size {
    timings[at] = counted_back(timings[at], timings.get(at + 1)?.start)
  }

  timings
}

fn counted_on(timing: Timing, free: Minute?) -> Timing {
  length = timing.length else return timing
  if timing.end is not none { return timing }
  start = timing.start else free else return timing
  Timing { start, end: min(start + length, day_minutes), length }
}

fn counted_back(timing: Timing, next_start: Minute?) -> Timing {
  length = timing.length else return timing
  if timing.start is not none { return timing }
  end = timing.end else next_start else return timing
  Timing { start: max(end - length, 0), end, length }
}
