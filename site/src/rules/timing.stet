// What a diary says about when things happened, and the gaps that it leaves.
import ./day { Minute, Span, day_minutes }
import ./habits { Habit }

part proofs/timing

// The times that one entry gives. Any of them may be missing. An end may not be stretched if the
// diary says that the activity didn't go on, as "up at 7" does of the sleep.
pub data Timing {
  start: Minute? = none,
  end: Minute? = none,
  length: Minute? = none,
  may_stretch: Bool = true,
  // That of its main activity.
  habit: Habit = Habit {},
  // The diary gave no end, and this one comes from the usual length. It's placed as if stated.
  is_interruption: Bool = false,
} where (start else 0) <= (end else day_minutes)

// The entry's span, if the respondent gave both of its ends.
pub fn Timing.span(self) -> Span? {
  claim (result is none) == (@start is none or @end is none)
  claim if result is some(span) { @start == span.from and @end == span.to }

  Span { from: try @start, to: try @end }
}

// Its end, unless that came from a usual length.
pub fn Timing.given_end(self) -> Minute? {
  if @is_interruption { none } else { @end }
}

pub fn Timing.covers(self, minute: Int) -> Bool {
  claim result == (@span() is some(span) and span.has(minute))

  @start is some(start) and @end is some(end) and start <= minute < end
}

// Whether it has neither a stated nor a usual length.
pub fn Timing.is_open_ended(self) -> Bool { @length is none and @habit.usual is none }

pub fn stated_minutes(run: [Timing]) -> Int { run.sum(timing => Int(timing.length else 0)) }

// A gap is a stretch of the day that no entry spans, and inside which the diary names no time.
pub spec fn is_gap(timings: [Timing], from: Int, to: Int) -> Bool {
  0 <= from < to <= day_minutes and every timing in timings {
    not (timing.start is some(start) and from < start < to)
      and not (timing.end is some(end) and from < end < to)
      and not timing.covers(from)
  }
}

pub spec fn is_stated_time(timings: [Timing], time: Int) -> Bool {
  time == 0
    or time == day_minutes
    or any timing in timings { timing.start == time or timing.end == time }
}

// The whole gap that this minute is in, or none if an entry spans it.
pub fn gap_around(timings: [Timing], minute: Minute) -> Span? {
  require minute < day_minutes
  claim (result is none) == any timing in timings { timing.covers(minute) }
  claim if result is some(gap) {
    gap.has(minute)
      and is_gap(timings, gap.from, gap.to)
      and is_stated_time(timings, gap.from)
      and is_stated_time(timings, gap.to)
  }

  var from: Minute = 0, to: Minute = day_minutes
  for timing in timings {
    if timing.covers(minute) { return none }
    if timing.start is some(start) {
      if start <= minute { from = max(from, start) } else { to = min(to, start) }
    }

    if timing.end is some(end) {
      if end <= minute { from = max(from, end) } else { to = min(to, end) }
    }
  }

  Span { from, to }
}

// The first time after this one at which any entry starts, or else the end of the day.
pub fn following_start(timings: [Timing], time: Minute) -> Minute {
  claim time <= result and (time < result or result == day_minutes)
  claim result == day_minutes or any timing in timings { timing.start == result }
  claim every timing in timings { not (timing.start is some(start) and time < start < result) }

  var first: Minute = day_minutes
  for timing in timings {
    if timing.start is some(start) and start > time { first = min(first, start) }
  }

  first
}

// The last time before this one at which an entry with both ends finishes, or else the day's start.
pub fn last_finish_before(timings: [Timing], time: Minute) -> Minute {
  claim result == 0
    or (result < time
      and any timing in timings { timing.start is not none and timing.end == result })
  claim every timing in timings {
    not (timing.span() is some(span) and result < span.to < time)
  }

  var last: Minute = 0
  for timing in timings {
    if timing.span() is some(span) and span.to < time { last = max(last, span.to) }
  }

  last
}

// Whether every minute from one time up to another is spanned by some entry.
pub spec fn is_spanned(timings: [Timing], from: Int, to: Int) -> Bool {
  from <= to and every minute in from..to {
    any timing in timings { timing.covers(minute) }
  }
}

// The time at which an entry with no start can begin. That's when the one before it ended, unless
// something written earlier was still going on, as work is when lunch ends.
pub fn free_after(earlier: [Timing]) -> Minute? {
  claim if earlier.is_empty() { result == 0 }
  claim if earlier.last() is some(previous) {
    if previous.end is some(end) {
      result is some(time)
        and is_spanned(earlier, end, time)
        and (any timing in earlier { timing.end == time })
        and every timing in earlier { not timing.covers(time) }
    } else {
      result is none
    }
  }

  claim if result is some(time) { is_stated_time(earlier, time) }

  previous = earlier.last() else return 0
  var time = try previous.end
  while earlier.first_where(timing => timing.covers(time)) is some(busy) {
    time = busy.end else panic("an entry that covers a minute has an end")
  }

  time
}

// Whether an entry now lasts as long as it said, or else is cut short by an edge of the day.
pub spec fn lasts_its_length(given: Timing, counted: Timing) -> Bool {
  given.length is some(length)
    and counted.start is some(start)
    and counted.end is some(end)
    and (end - start == length
      or (end - start < length
        and ((given.start is none and start == 0) or (given.end is none and end == day_minutes))))
}

// Whether an entry starts where the one before it ends, or where another earlier one does that was
// still going on then.
pub spec fn follows_on(timings: [Timing], at: Int) -> Bool {
  0 < at < timings.size
    and timings[at - 1].end is some(end)
    and timings[at].start is some(start)
    and is_spanned(timings, end, start)
    and any earlier in 0..at { timings[earlier].end == start }
}

// Whether entries span all the way from this time to one that the diary gave.
pub spec fn is_anchored(given: [Timing], counted: [Timing], time: Int) -> Bool {
  any anchor in 0..=day_minutes {
    is_stated_time(given, anchor)
      and (is_spanned(counted, anchor, time) or is_spanned(counted, time, anchor))
  }
}

pub spec fn are_anchored(given: [Timing], counted: [Timing]) -> Bool {
  every timing in counted {
    (if timing.start is some(start) { is_anchored(given, counted, start) })
      and (if timing.end is some(end) { is_anchored(given, counted, end) })
  }
}

// Works out the times that follow from a stated length, as in "then read for 20 minutes". An entry
// with only a length is counted on from the one before it, or else back from the one after it.
pub fn count_lengths(given: [Timing]) -> List<Timing> {
  claim result.size == given.size
  claim every at in 0..given.size {
    (given[at].start is none or result[at].start == given[at].start)
      and (given[at].end is none or result[at].end == given[at].end)
      and result[at].length == given[at].length
      and result[at].may_stretch == given[at].may_stretch
      and result[at].habit == given[at].habit
      and result[at].is_interruption == given[at].is_interruption
  }

  // A time is only ever added to make an entry as long as it said that it was.
  claim every at in 0..given.size {
    result[at] == given[at] or lasts_its_length(given[at], result[at])
  }

  // A length with a time of its own is always counted out.
  claim every at in 0..given.size {
    own = given[at]
    if own.length is not none and (own.start is not none or own.end is not none) {
      result[at].start is not none and result[at].end is not none
    }
  }

  // A length alone is counted from a neighbor, whenever one of them has a time on that side.
  claim every at in 0..given.size {
    own = given[at]
    if own.length is not none and own.start is none and own.end is none {
      if at > 0 and given[at - 1].end is not none {
        follows_on(result, at)
      } else if result[at] != own {
        follows_on(result, at) or (at + 1 < given.size and result[at].end == result[at + 1].start)
      } else {
        (at == 0 or result[at - 1].end is none)
          and (at + 1 == given.size or result[at + 1].start is none)
      }
    }
  }

  // The harm to rule out is a time in the middle of a gap, which could split a long gap into two
  // short ones. Counting only ever wears a gap down from its ends.
  claim are_anchored(given, result)

  var timings = given.list()
  prove every time in 0..=day_minutes { is_spanned(timings, time, time) }
  for at in 0..timings.size {
    // Each step counts from a time that's anchored already, so the time that it adds is too.
    invariant are_anchored(given, timings)

    // A start with a length has its end by now. Saying so spares the prover a long search.
    invariant every done in 0..at {
      given[done].length is none or given[done].start is none or timings[done].end is not none
    }

    invariant every done in 0..at {
      if given[done].length is not none and given[done].start is none and given[done].end is none {
        if done > 0 and timings[done - 1].end is not none {
          follows_on(timings, done)
        } else {
          timings[done] == given[done]
        }
      }
    }

    spec before = timings
    timings[at] = counted_on(timings[at], if at == 0 { none } else { free_after(timings[..at]) })
    proof counting_keeps_anchors(given, before, timings, at)
  }

  spec forward = timings
  for at in reverse 0..timings.size {
    // So does each step back.
    invariant are_anchored(given, timings)

    // What's still to do is as the first pass left it, and the rest is counted back from the next.
    invariant every left in 0..at { timings[left] == forward[left] }
    invariant every done in at..timings.size {
      timings[done] == counted_back(forward[done], timings.get(done + 1)?.start)
    }

    spec before = timings
    timings[at] = counted_back(timings[at], timings.get(at + 1)?.start)
    proof counting_keeps_anchors(given, before, timings, at)
  }

  proof spans_stay(forward, timings)
  timings
}

fn counted_on(timing: Timing, free: Minute?) -> Timing {
  length = timing.length else return timing
  if timing.end is not none { return timing }
  start = timing.start else free else return timing
  Timing { ..timing, start, end: min(start + length, day_minutes) }
}

fn counted_back(timing: Timing, next_start: Minute?) -> Timing {
  length = timing.length else return timing
  if timing.start is not none { return timing }
  end = timing.end else next_start else return timing
  Timing { ..timing, start: max(end - length, 0), end }
}
