// Gives an end to a short thing that's done in the middle of a longer one, as lunch is at work.
import ./day { Minute, day_minutes }
import ./timing { Timing, count_lengths }
import ./windows { window_of }

// This comes before lengths are counted out for good, since they may count from such an end.
pub fn end_interruptions(given: [Timing], gap_limit: Int) -> List<Timing> {
  var told = given.list()
  if given.all(timing => timing.habit.usual is none) { return told }

  var counted = count_lengths(told)
  for at in 0..given.size {
    end = interruption_end(counted, at, gap_limit) else continue
    var ended = copy told
    ended[at] = Timing { ..given[at], end, may_stretch: false, is_interruption: true }

    // The new end can move an entry that has only a length, which may be the interrupted one.
    recounted = count_lengths(ended)
    if are_inside_others(recounted) { (told, counted) = (ended, recounted) }
  }

  told
}

// The end that this entry takes, if it's an interruption.
fn interruption_end(counted: [Timing], at: Int, gap_limit: Int) -> Minute? {
  require 0 <= at < counted.size

  own = counted[at]
  (start, usual) = (try own.start, try own.habit.usual)
  window = try window_of(counted, at, gap_limit)
  interrupts = counted.any(other => {
    not other.is_interruption
      and other.span() is some(span)
      and span.has(start)
      and (window.span.to > span.to or window.is_over_limit())
  })

  if interrupts { min(start + usual, next_time(counted, start)) } else { none }
}

// The first time after this one that the diary gives, or else the end of the day.
fn next_time(counted: [Timing], time: Minute) -> Minute {
  var next: Minute = day_minutes
  for timing in counted {
    if timing.start is some(start) and start > time { next = min(next, start) }
    if timing.given_end() is some(end) and end > time { next = min(next, end) }
  }

  next
}

// Whether each interruption lies wholly inside an entry that the diary gave both ends of.
pub fn are_inside_others(counted: [Timing]) -> Bool {
  counted.all(own => not own.is_interruption or counted.any(other => is_inside(own, other)))
}

fn is_inside(own: Timing, other: Timing) -> Bool {
  not other.is_interruption
    and own.span() is some(inner)
    and other.span() is some(outer)
    and outer.from <= inner.from
    and inner.to <= outer.to
}
