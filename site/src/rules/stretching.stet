// Closes the short gaps that follow stated ends, if the coder asks for that.
import ./day { Span, day_minutes }
import ./ends { Placement, place }
import ./timing { Timing, gap_around, is_stated_time }

pub fn place_all(timings: [Timing], gap_limit: Int, stretches_ends: Bool) -> List<Placement> {
  claim result.size == timings.size
  claim every entry in 0..timings.size {
    placed = place(timings, entry, gap_limit)
    result[entry] == placed
      or (stretches_ends and is_fair_stretch(placed, result[entry], timings, gap_limit))
  }

  placements = List.filled_by(timings.size, entry => place(timings, entry, gap_limit))
  if not stretches_ends { return placements }
  List.filled_by(
    timings.size,
    entry => stretch(entry, placements, timings, gap_limit) else placements[entry],
  )
}

// A stretch only moves an end, to a stated time that's no further off than the limit.
pub spec fn is_fair_stretch(
  before: Placement,
  after: Placement,
  timings: [Timing],
  gap_limit: Int,
) -> Bool {
  before.span() is some(span)
    and after is :stretched(whole, gap)
    and whole.from == span.from
    and gap.from == span.to
    and whole.to == gap.to
    and gap.length() <= gap_limit
    and is_stated_time(timings, gap.to)
}

fn stretch(entry: Int, all: [Placement], timings: [Timing], gap_limit: Int) -> Placement? {
  if not timings[entry].may_stretch { return none }
  span = try all[entry].span()
  if timings[entry].end is none or span.length() == 0 or span.to == day_minutes { return none }
  gap = try gap_around(timings, span.to)

  // A gap in which the respondent wrote something belongs to that, and not to what came before.
  is_taken = all.any(other => other is :inferred(_, its) | :too_long(its) and its.has(span.to))
  if is_taken or gap.length() > gap_limit { return none }
  :stretched(Span { from: span.from, to: gap.to }, Span { from: span.to, to: gap.to })
}
