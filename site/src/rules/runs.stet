// Says what a run is, and what its entries are owed. The claims in ends.stet hold the code to this.
import ./day { Minute, Span }
import ./timing { Timing, following_start, free_after, last_finish_before }

// A run is a series of entries with no time given between one and the next, as in "cooked at six,
// ate, washed up". It goes on for as long as that's so, and may be a single entry.
pub spec fn is_run(timings: [Timing], first: Int, last: Int) -> Bool {
  0 <= first <= last < timings.size
    and (every at in first..last { timings[at].end is none and timings[at + 1].start is none })
    and (first == 0 or timings[first - 1].end is not none or timings[first].start is not none)
    and (last + 1 == timings.size
      or timings[last].end is not none
      or timings[last + 1].start is not none)
}

// A run's gap opens at its own start, or else where the entry before it ended. A run with no time
// at all also waits for anything earlier that's still going on, and one with only an end waits for
// what finishes before that.
pub spec fn opening_of(timings: [Timing], first: Int, last: Int) -> Minute {
  require is_run(timings, first, last)

  if timings[first].start is some(start) { return start }
  if first == 0 { return 0 }
  if timings[last].end is some(end) {
    return max(timings[first - 1].end else 0, last_finish_before(timings[..first], end))
  }

  free_after(timings[..first]) else 0
}

// It closes at its own end, or else at the following start. A run with no time at all can't reach
// past the start of the entry that was written after it.
pub spec fn closing_of(timings: [Timing], first: Int, last: Int) -> Minute {
  require is_run(timings, first, last)

  if timings[last].end is some(end) { return end }
  following = following_start(timings, opening_of(timings, first, last))
  if timings[first].start is not none or last + 1 == timings.size { return following }
  min(following, timings[last + 1].start else following)
}

// A run's limit is the lowest among its entries that have neither a stated nor a usual length, or
// among all if none is such.
pub spec fn is_limit_of(limit: Int, run: [Timing], gap_limit: Int) -> Bool {
  (every timing in run {
    not sets_limit(timing, run) or limit <= timing.habit.limit(gap_limit)
  })
    and any timing in run {
      sets_limit(timing, run) and limit == timing.habit.limit(gap_limit)
    }
}

spec fn sets_limit(timing: Timing, run: [Timing]) -> Bool {
  (timing.length is none and timing.habit.usual is none)
    or every other in run { other.length is not none or other.habit.usual is not none }
}

// What's left of the gap once the run's stated lengths are taken out.
pub spec fn spare_minutes(gap: Span, run: [Timing]) -> Int {
  gap.to - gap.from - run.sum(timing => Int(timing.length else 0))
}

pub spec fn sharer_count(run: [Timing]) -> Int { run.count(timing => timing.length is none) }

// Whether the gap holds the stated lengths, and a minute for each of the other entries.
pub spec fn has_room(gap: Span, run: [Timing]) -> Bool {
  spare_minutes(gap, run) >= sharer_count(run)
}

// What an entry with no length gets of the spare minutes, of which the odd ones are spread along
// the run.
pub spec fn even_share(gap: Span, run: [Timing], position: Int) -> Int {
  require 0 <= position < run.size

  (spare, sharers) = (spare_minutes(gap, run), max(sharer_count(run), 1))
  before = sharer_count(run[..position])
  spare * (before + 1) / sharers - spare * before / sharers
}

pub spec fn is_over_usual(gap: Span, run: [Timing], position: Int) -> Bool {
  require 0 <= position < run.size

  run[position].length is none
    and run[position].habit.usual is some(usual)
    and usual < even_share(gap, run, position)
}

// An entry gets its stated length, or else an even part of the rest, to within a minute. The first
// share opens the gap, and the last closes it unless every entry has a length.
pub spec fn is_fair_share(share: Span, gap: Span, run: [Timing], position: Int) -> Bool {
  require 0 <= position < run.size

  even = spare_minutes(gap, run) / max(sharer_count(run), 1)
  minutes = share.to - share.from
  (if run[position].length is some(length) {
    minutes == length
  } else {
    even <= minutes <= even + 1
  })
    and (position > 0 or share.from == gap.from)
    and (position + 1 < run.size or sharer_count(run) == 0 or share.to == gap.to)
}
