// Finds the time that entries lacking a start or an end have to fill, and the limit on it.
import ./day { Span }
import ./runs { closing_of, is_limit_of, is_run, opening_of }
import ./timing { Timing, following_start, free_after, is_stated_time, last_finish_before }

// The time that the entries from `first` to `last` would fill between them.
pub data Window { first: Int, last: Int, span: Span, limit: Int }

pub fn Window.is_over_limit(self) -> Bool { @span.length() > @limit }

pub fn Window.run(self, timings: [Timing]) -> [Timing] {
  require 0 <= @first <= @last < timings.size

  timings[@first..=@last]
}

// An entry has none if it has both ends, or if its neighbors leave it no time.
pub fn window_of(timings: [Timing], index: Int, gap_limit: Int) -> Window? {
  require 0 <= index < timings.size
  claim if result is some(window) {
    timings[index].span() is none
      and window.first <= index <= window.last
      and is_run(timings, window.first, window.last)
      and is_limit_of(window.limit, window.run(timings), gap_limit)
      and is_stated_time(timings, window.span.from)
      and is_stated_time(timings, window.span.to)
  }

  claim every first in 0..=index {
    every last in index..timings.size {
      if is_run(timings, first, last) and timings[index].span() is none {
        (from, to) = (opening_of(timings, first, last), closing_of(timings, first, last))
        limit = limit_of(timings[first..=last], gap_limit)
        result
          == if from < to {
            some(Window { first, last, span: Span { from, to }, limit })
          } else {
            none
          }
      }
    }
  }

  if timings[index].span() is not none { return none }
  (first, last) = run_around(timings, index)
  span = try gap_of_run(timings, first, last)
  Window { first, last, span, limit: limit_of(timings[first..=last], gap_limit) }
}

// Each entry's window.
pub fn windows_of(timings: [Timing], gap_limit: Int) -> List<Window?> {
  claim result.size == timings.size
  claim every at in 0..timings.size { result[at] == window_of(timings, at, gap_limit) }

  List.filled_by(timings.size, at => window_of(timings, at, gap_limit))
}

// The entries that could take any amount of a window set its limit, if there are any.
pub fn limit_of(run: [Timing], gap_limit: Int) -> Int {
  require not run.is_empty()
  claim is_limit_of(result, run, gap_limit)

  has_open_ended = run.any(timing => timing.is_open_ended())
  var lowest: Int? = none
  for at, timing in run {
    invariant every done in run[..at] {
      (has_open_ended and not done.is_open_ended())
        or (lowest is some(limit) and limit <= done.habit.limit(gap_limit))
    }

    if has_open_ended and not timing.is_open_ended() { continue }
    limit = timing.habit.limit(gap_limit)
    lowest = min(limit, lowest else limit)
  }

  lowest else panic("some entry counts")
}

// The limit for the gap that this minute is in.
pub fn limit_at(windows: [Window?], minute: Int, gap_limit: Int) -> Int {
  // It's the highest of the windows that the minute is in, or else the slider's.
  claim every found in windows {
    if found is some(window) and window.span.has(minute) { window.limit <= result }
  }

  claim if any found in windows { found is some(window) and window.span.has(minute) } {
    any found in windows {
      found is some(window) and window.span.has(minute) and window.limit == result
    }
  } else {
    result == gap_limit
  }

  var highest: Int? = none
  for at, found in windows {
    invariant every done in windows[..at] {
      if done is some(window) and window.span.has(minute) {
        highest is some(limit) and window.limit <= limit
      }
    }

    if found is some(window) and window.span.has(minute) {
      highest = max(window.limit, highest else window.limit)
    }
  }

  highest else gap_limit
}

// The positions of the first and last entries of the run that this one is in.
fn run_around(timings: [Timing], index: Int) -> (Int, Int) {
  require 0 <= index < timings.size
  claim 0 <= result.0 <= index <= result.1 < timings.size
  claim is_run(timings, result.0, result.1)

  var first = index, last = index
  while first > 0 and are_joined(timings[first - 1], timings[first]) { first -= 1 }
  while last + 1 < timings.size and are_joined(timings[last], timings[last + 1]) { last += 1 }
  (first, last)
}

fn are_joined(earlier: Timing, later: Timing) -> Bool {
  earlier.end is none and later.start is none
}

// The time that a run has to fill, or none if its neighbors leave it none.
fn gap_of_run(timings: [Timing], first: Int, last: Int) -> Span? {
  require 0 <= first <= last < timings.size
  claim if is_run(timings, first, last) {
    (from, to) = (opening_of(timings, first, last), closing_of(timings, first, last))
    result == if from < to { some(Span { from, to }) } else { none }
  }

  own_start = timings[first].start

  if timings[last].end is some(to) {
    from = own_start
      else if first == 0 {
        0
      } else {
        max(try timings[first - 1].end, last_finish_before(timings[..first], to))
      }

    return if from < to { Span { from, to } } else { none }
  }

  from = own_start else try free_after(timings[..first])
  if own_start is none and timings.get(last + 1)?.start is some(next) and next <= from {
    return none
  }

  to = following_start(timings, from)
  if from < to { Span { from, to } } else { none }
}
