// Gives an end to a short thing that's done in the middle of a longer one, as lunch is at work.
import ./day { Minute, day_minutes }
import ./timing { Timing, count_lengths }
import ./windows { window_of }

// This comes before lengths are counted out for good, since they may count from such an end.
pub fn end_interruptions(given: [Timing], gap_limit: Int) -> List<Timing> {
  // Only an entry with a start alone gets an end. That's within its usual length, and isn't
  // stretched.
  claim result.size == given.size
    and every at in 0..given.size { result[at] == given[at] or is_ended(given[at], result[at]) }

  // The harm to rule out is an end in a gap, which would fill some of it whatever its length.
  claim result == given or are_inside_others(count_lengths(result))

  var told = given.list()
  if given.all(timing => timing.habit.usual is none) { return told }

  var counted = count_lengths(told)
  for at in 0..given.size {
    invariant counted == count_lengths(told) and told.size == given.size

    end = interruption_end(counted, at, gap_limit) else continue
    var ended = copy told
    ended[at] = Timing { ..given[at], end, may_stretch: false, is_interruption: true }

    // The new end can move an entry that has only a length, which may be the interrupted one.
    recounted = count_lengths(ended)
    if are_inside_others(recounted) { (told, counted) = (ended, recounted) }
  }

  told
}

pub spec fn is_ended(given: Timing, ended: Timing) -> Bool {
  given.start is some(start)
    and given.end is none
    and given.length is none
    and given.habit.usual is some(usual)
    and ended.end is some(end)
    and start < end <= start + usual
    and ended == Timing { ..given, end, may_stretch: false, is_interruption: true }
}

// Whether an entry has only a start and a usual length, and begins inside one with both ends that
// its window outlasts, or inside any if its window is over the limit.
spec fn interrupts(counted: [Timing], at: Int, gap_limit: Int) -> Bool {
  require 0 <= at < counted.size

  counted[at].start is some(start)
    and counted[at].end is none
    and counted[at].habit.usual is not none
    and window_of(counted, at, gap_limit) is some(window)
    and any other in counted {
      other.start is some(from)
        and other.given_end() is some(to)
        and from <= start < to
        and (to < window.span.to or window.span.length() > window.limit)
    }
}

// The end that this entry takes, if it's an interruption.
fn interruption_end(counted: [Timing], at: Int, gap_limit: Int) -> Minute? {
  require 0 <= at < counted.size
  claim (result is not none) == interrupts(counted, at, gap_limit)
  claim if result is some(end) {
    counted[at].start is some(start)
      and counted[at].habit.usual is some(usual)
      and start < end
      and end == min(start + usual, next_time(counted, start))
  }

  own = counted[at]
  (start, usual) = (try own.start, try own.habit.usual)
  window = try window_of(counted, at, gap_limit)
  is_interruption = counted.any(other => {
    not other.is_interruption
      and other.span() is some(span)
      and span.has(start)
      and (window.span.to > span.to or window.is_over_limit())
  })

  if is_interruption { min(start + usual, next_time(counted, start)) } else { none }
}

// The first time after this one that the diary gives, or else the end of the day.
fn next_time(counted: [Timing], time: Minute) -> Minute {
  claim time < result or result == day_minutes
  claim result == day_minutes
    or any timing in counted { timing.start == result or timing.given_end() == result }
  claim every timing in counted {
    not (timing.start is some(start) and time < start < result)
      and not (timing.given_end() is some(end) and time < end < result)
  }

  var next: Minute = day_minutes
  for timing in counted {
    if timing.start is some(start) and start > time { next = min(next, start) }
    if timing.given_end() is some(end) and end > time { next = min(next, end) }
  }

  next
}

// Whether each interruption lies wholly inside an entry that the diary gave both ends of.
pub fn are_inside_others(counted: [Timing]) -> Bool {
  counted.all(own => not own.is_interruption or counted.any(other => is_inside(own, other)))
}

fn is_inside(own: Timing, other: Timing) -> Bool {
  not other.is_interruption
    and own.span() is some(inner)
    and other.span() is some(outer)
    and outer.from <= inner.from
    and inner.to <= outer.to
}
