// Closes the short gaps that follow stated ends, if the coder asks for that.
import ./day { Span, day_minutes }
import ./ends { Placement, place }
import ./timing { Timing, gap_around, is_gap, is_stated_time }

pub fn place_all(timings: [Timing], gap_limit: Int, stretches_ends: Bool) -> List<Placement> {
  claim result.size == timings.size
  claim every entry in 0..timings.size {
    placed = place(timings, entry, gap_limit)
    result[entry] == placed
      or (stretches_ends and is_fair_stretch(placed, result[entry], timings, entry, gap_limit))
  }

  // Only a stated end is stretched, and never one that the diary says didn't go on.
  claim every entry, timing in timings {
    if timing.end is none or not timing.may_stretch {
      result[entry] == place(timings, entry, gap_limit)
    }
  }

  // Any other end is stretched over the whole gap after it, if both its own limit and the slider's
  // allow, and nothing was written there.
  claim every entry, timing in timings {
    if stretches_ends
        and timing.may_stretch
        and place(timings, entry, gap_limit).span() is some(span)
        and span.from < span.to
        and timing.end == span.to
        and not is_written_over(timings, span.to, gap_limit) {
      every to in span.to + 1..=day_minutes {
        if is_gap(timings, span.to, to)
            and is_stated_time(timings, to)
            and to - span.to <= min(gap_limit, timing.habit.limit(gap_limit)) {
          result[entry] == :stretched(Span { from: span.from, to }, Span { from: span.to, to })
        }
      }
    }
  }

  // A stretch never reaches a minute that any entry would have had without it.
  claim every placed in result {
    if placed is :stretched(_, gap) {
      every other in 0..timings.size {
        if place(timings, other, gap_limit).span() is some(span) {
          every minute in gap.from..gap.to { not span.has(minute) }
        }
      }
    }
  }

  // Nor does it enter a window that's over its limit, which may be lower than the slider's.
  claim every placed in result {
    if placed is :stretched(_, gap) {
      every minute in gap.from..gap.to { not is_written_over(timings, minute, gap_limit) }
    }
  }

  placements = List.filled_by(timings.size, entry => place(timings, entry, gap_limit))
  if not stretches_ends { return placements }
  List.filled_by(
    timings.size,
    entry => stretch(entry, placements, timings, gap_limit) else placements[entry],
  )
}

// Whether this minute is in a gap that some entry was written in, even one that's too long to fill.
pub spec fn is_written_over(timings: [Timing], minute: Int, gap_limit: Int) -> Bool {
  any entry in 0..timings.size {
    place(timings, entry, gap_limit) is :inferred(_, gap) | :too_long(gap)
      and gap.from <= minute < gap.to
  }
}

// A stretch only moves an end, to a stated time that's no further off than either limit.
pub spec fn is_fair_stretch(
  before: Placement,
  after: Placement,
  timings: [Timing],
  entry: Int,
  gap_limit: Int,
) -> Bool {
  require 0 <= entry < timings.size

  before.span() is some(span)
    and after is :stretched(whole, gap)
    and whole.from == span.from
    and gap.from == span.to
    and whole.to == gap.to
    and gap.length() <= gap_limit
    and gap.length() <= timings[entry].habit.limit(gap_limit)
    and is_stated_time(timings, gap.to)
}

fn stretch(entry: Int, all: [Placement], timings: [Timing], gap_limit: Int) -> Placement? {
  (span, gap) = (try all[entry].span(), try free_gap_after(entry, all, timings))
  if gap.length() > min(gap_limit, timings[entry].habit.limit(gap_limit)) { return none }
  :stretched(Span { from: span.from, to: gap.to }, Span { from: span.to, to: gap.to })
}

// The gap that this entry could be stretched over, if the limits allowed.
pub fn free_gap_after(entry: Int, all: [Placement], timings: [Timing]) -> Span? {
  if not timings[entry].may_stretch { return none }
  span = try all[entry].span()
  if timings[entry].end is none or span.length() == 0 or span.to == day_minutes { return none }
  gap = try gap_around(timings, span.to)

  // A gap in which the respondent wrote something belongs to that, and not to what came before.
  is_taken = all.any(other => other is :inferred(_, its) | :too_long(its) and its.has(span.to))
  if is_taken { none } else { gap }
}
