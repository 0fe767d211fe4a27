// Infers missing ends from following starts.
import ./day { Minute, Span }
import ./timing { Timing, following_start, free_after, is_stated_time }

pub type Placement =
  | stated(Span)
  // The entry takes all of a gap, or its share of one that several entries were written in.
  | inferred(share: Span, gap: Span)
  // The entry had both of its ends, and was lengthened to cover the gap after it.
  | stretched(whole: Span, gap: Span)
  | too_long(gap: Span)
  // The entries on either side leave it no time.
  | no_room

pub fn Placement.span(self) -> Span? {
  match self {
    :stated(span) | :inferred(span, _) | :stretched(span, _) => span
    :too_long(_) | :no_room => none
  }
}

pub fn Placement.covers(self, minute: Int) -> Bool { @span() is some(span) and span.has(minute) }

pub fn place(timings: [Timing], index: Int, gap_limit: Int) -> Placement {
  require 0 <= index < timings.size
  spec own = timings[index]

  // What the respondent stated stands as it is.
  claim if own.span() is some(span) { result == :stated(span) } else { result is not :stated(_) }

  // Anything else lies between two stated times that are no further apart than the limit.
  claim if result is :inferred(share, gap) {
    gap.from <= share.from
      and share.to <= gap.to
      and gap.length() <= gap_limit
      and is_stated_time(timings, gap.from)
      and is_stated_time(timings, gap.to)
  }

  claim result is not :stretched(_, _)
  claim if result is :too_long(gap) { gap.length() > gap_limit }

  // A start with no end runs to the following start, whenever the limit allows it.
  spec is_alone = index + 1 == timings.size or timings[index + 1].start is not none
  claim if own.start is some(from) and own.end is none and own.length is none and is_alone {
    to = following_start(timings, from)
    gap = Span { from, to }
    if from < to {
      result == if to - from <= gap_limit { :inferred(gap, gap) } else { :too_long(gap) }
    }
  }

  if timings[index].span() is some(span) { return :stated(span) }
  (first, last) = run_around(timings, index)
  gap = gap_of_run(timings, first, last) else return :no_room
  if gap.length() > gap_limit { return :too_long(gap) }
  if first == last { return :inferred(gap, gap) }
  share = share_of(gap, timings[first..=last], index - first) else return :no_room
  :inferred(share, gap)
}

// A run is a series of entries with no time given between one and the next, as in "cooked at six,
// ate, washed up". This returns the positions of its first and last entries.
fn run_around(timings: [Timing], index: Int) -> (Int, Int) {
  require 0 <= index < timings.size
  claim 0 <= result.0 <= index <= result.1 < timings.size

  var first = index, last = index
  while first > 0 and are_joined(timings[first - 1], timings[first]) { first -= 1 }
  while last + 1 < timings.size and are_joined(timings[last], timings[last + 1]) { last += 1 }
  (first, last)
}

fn are_joined(earlier: Timing, later: Timing) -> Bool {
  earlier.end is none and later.start is none
}

// The time that a run has to fill, or none if its neighbors leave it none.
fn gap_of_run(timings: [Timing], first: Int, last: Int) -> Span? {
  require 0 <= first <= last < timings.size

  own_start = timings[first].start

  if timings[last].end is some(to) {
    from = own_start else (if first == 0 { 0 } else { try timings[first - 1].end })
    return if from < to { Span { from, to } } else { none }
  }

  from = own_start else try free_after(timings[..first])
  if own_start is none and timings.get(last + 1)?.start is some(next) and next <= from {
    return none
  }

  to = following_start(timings, from)
  if from < to { Span { from, to } } else { none }
}

// Entries with a stated length get that much of the gap, and the others split the rest evenly.
fn share_of(gap: Span, run: [Timing], position: Int) -> Span? {
  require 0 <= position < run.size
  claim if result is some(share) { gap.from <= share.from < share.to <= gap.to }

  from = gap.from + offset_in(gap, run, position)
  to = gap.from + offset_in(gap, run, position + 1)
  does_fit = stated_minutes(run) <= gap.length()
  if does_fit and gap.from <= from < to <= gap.to { Span { from, to } } else { none }
}

// How far into the gap the entry at this position begins.
fn offset_in(gap: Span, run: [Timing], position: Int) -> Int {
  spare = gap.length() - stated_minutes(run)
  sharers = max(run.count(timing => timing.length is none), 1)
  before = run[..position]
  stated_minutes(before) + spare * before.count(timing => timing.length is none) / sharers
}

fn stated_minutes(run: [Timing]) -> Int { run.sum(timing => Int(timing.length else 0)) }
