// Infers missing ends from following starts.
import ./day { Minute, Span }
import ./runs {
  closing_of, even_share, has_room, is_fair_share, is_run, opening_of, sharer_count, spare_minutes,
}
import ./timing { Timing, following_start, is_stated_time, last_finish_before, stated_minutes }
import ./usual { held_to_usual, left_over }
import ./windows { limit_of, window_of }

part proofs/ends

pub type Placement =
  | stated(Span)
  // The entry takes all of a gap, or its share of one that several entries were written in.
  | inferred(share: Span, gap: Span)
  // The entry had both of its ends, and was lengthened to cover the gap after it.
  | stretched(whole: Span, gap: Span)
  | too_long(gap: Span)
  // The entries on either side leave it no time.
  | no_room

pub fn Placement.span(self) -> Span? {
  match self {
    :stated(span) | :inferred(span, _) | :stretched(span, _) => span
    :too_long(_) | :no_room => none
  }
}

pub fn Placement.covers(self, minute: Int) -> Bool { @span() is some(span) and span.has(minute) }

pub fn place(timings: [Timing], index: Int, gap_limit: Int) -> Placement {
  require 0 <= index < timings.size
  spec own = timings[index]

  // What the respondent stated stands as it is.
  claim if own.span() is some(span) { result == :stated(span) } else { result is not :stated(_) }

  // Anything else lies between two stated times that are no further apart than its window's limit.
  spec its_window = window_of(timings, index, gap_limit)
  claim if result is :inferred(share, gap) {
    gap.from <= share.from
      and share.from < share.to
      and share.to <= gap.to
      and its_window is some(window)
      and window.span == gap
      and gap.length() <= window.limit
      and is_stated_time(timings, gap.from)
      and is_stated_time(timings, gap.to)
  }

  claim result is not :stretched(_, _)
  claim if its_window is some(window) and window.span.length() > window.limit {
    result == :too_long(window.span)
  } else {
    result is not :too_long(_)
  }

  // No entry in a window outlasts its usual length, unless it stated a length.
  spec longest = if own.length is none and own.habit.usual is some(usual) { usual } else { 1440 }
  claim if result is :inferred(share, _) { share.length() <= longest }

  // A start with no end runs to the following start or for that long, whenever its limit allows it.
  spec own_limit = own.habit.limit(gap_limit)
  spec is_alone = index + 1 == timings.size or timings[index + 1].start is not none
  claim if own.start is some(from) and own.end is none and own.length is none and is_alone {
    to = following_start(timings, from)
    gap = Span { from, to }
    if from < to {
      share = Span { from, to: min(to, from + longest) }
      result == if to - from <= own_limit { :inferred(share, gap) } else { :too_long(gap) }
    }
  }

  // An end with no start runs from the end before it, or from the start of the day. It waits for
  // any earlier entry with both ends that finishes before it does.
  spec previous_end = if index == 0 { some(0) } else { timings[index - 1].end }
  claim if own.start is none and own.end is some(to) and previous_end is some(end) and end < to {
    from = max(end, last_finish_before(timings[..index], to))
    gap = Span { from, to }
    share = Span { from: max(from, to - longest), to }
    result == if to - from <= own_limit { :inferred(share, gap) } else { :too_long(gap) }
  }

  // It never takes time from an earlier entry with both ends that finishes before it does.
  claim if own.start is none and own.end is some(to) and previous_end is not none {
    every earlier in 0..index {
      if timings[earlier].span() is some(stated)
          and stated.to < to
          and result.span() is some(span) {
        stated.to <= span.from
      }
    }
  }

  // Each entry of a run gets its share of the run's gap, if the limit allows and there's room.
  claim every first in 0..=index {
    every last in index..timings.size {
      if is_run(timings, first, last) and own.span() is none {
        is_placed_in_run(result, timings, first, last, index, gap_limit)
      }
    }
  }

  if timings[index].span() is some(span) { return :stated(span) }
  window = window_of(timings, index, gap_limit) else return :no_room
  gap = window.span
  if window.is_over_limit() { return :too_long(gap) }
  (held, position) = (held_to_usual(gap, window.run(timings)), index - window.first)
  is_held = held[position].length != timings[index].length
  if held.size == 1 and not is_held { return :inferred(gap, gap) }
  share = share_of(gap, held, position) else return :no_room
  if not is_held or timings[index].end is none { return :inferred(share, gap) }

  // An entry keeps its own end, so any time that's left over comes before it.
  :inferred(Span { from: gap.to - share.length(), to: gap.to }, gap)
}

pub spec fn is_placed_in_run(
  placed: Placement,
  timings: [Timing],
  first: Int,
  last: Int,
  index: Int,
  gap_limit: Int,
) -> Bool {
  require is_run(timings, first, last) and first <= index <= last

  (from, to) = (opening_of(timings, first, last), closing_of(timings, first, last))
  if to <= from { return placed == :no_room }
  (gap, run) = (Span { from, to }, timings[first..=last])
  if to - from > limit_of(run, gap_limit) { return placed == :too_long(gap) }
  (held, own) = (held_to_usual(gap, run), timings[index])
  if first == last and held[0] == own { return placed == :inferred(gap, gap) }
  match placed {
    :inferred(share, its_gap) if own.end is not none and held[index - first] != own =>
      its_gap == gap and share.to == to and own.habit.usual == share.to - share.from
    :inferred(share, its_gap) => its_gap == gap and is_fair_share(share, gap, held, index - first)
    :no_room => not has_room(gap, run) or timings[index].length == 0
    else => false
  }
}

// The shares of a gap keep the order in which they were written, and never overlap. Each begins
// just as the one before it ends, unless it keeps its own end and time is left over.
pub proof fn shares_keep_order(timings: [Timing], earlier: Int, later: Int, gap_limit: Int) {
  require 0 <= earlier < later < timings.size
  require every at in earlier..later { timings[at].end is none and timings[at + 1].start is none }
  claim if place(timings, earlier, gap_limit).span() is some(one)
      and place(timings, later, gap_limit).span() is some(other) {
    one.to <= other.from
      and (later > earlier + 1
        or one.to == other.from
        or (timings[later].end is not none
          and window_of(timings, later, gap_limit) is some(window)
          and left_over(window, timings) == Span { from: one.to, to: other.from }))
  }

  prove window_of(timings, later, gap_limit) == window_of(timings, earlier, gap_limit)

  if window_of(timings, earlier, gap_limit) is some(window) {
    held = held_to_usual(window.span, window.run(timings))
    if spare_minutes(window.span, held) >= 0 {
      offsets_rise(window.span, held, earlier + 1 - window.first, later - window.first)
      offsets_rise(window.span, held, later - window.first, later + 1 - window.first)
      prove if timings[later].end is not none {
        later == window.last
          and exact_offset(window.span, held, held.size)
            == if sharer_count(held) > 0 { window.span.length() } else { stated_minutes(held) }
      }
    }
  }
}

// Entries with a stated length get that much of the gap, and the others split the rest evenly.
fn share_of(gap: Span, run: [Timing], position: Int) -> Span? {
  require 0 <= position < run.size
  claim if result is some(share) { gap.from <= share.from < share.to <= gap.to }
  claim if result is some(share) { is_fair_share(share, gap, run, position) }
  claim if result is some(share) and run[position].length is none {
    share.length() == even_share(gap, run, position)
  }

  claim if has_room(gap, run) and run[position].length != 0 { result is not none }
  claim if result is some(share) {
    spare_minutes(gap, run) >= 0
      and share.from == gap.from + exact_offset(gap, run, position)
      and share.to == gap.from + exact_offset(gap, run, position + 1)
  }

  proof if spare_minutes(gap, run) >= 0 {
    offsets_rise(gap, run, position, position + 1)
    offsets_are_fair(gap, run, position)
  }

  from = gap.from + offset_in(gap, run, position)
  to = gap.from + offset_in(gap, run, position + 1)
  does_fit = stated_minutes(run) <= gap.length()
  if does_fit and gap.from <= from < to <= gap.to { Span { from, to } } else { none }
}

// How far into the gap the entry at this position begins.
fn offset_in(gap: Span, run: [Timing], position: Int) -> Int {
  require 0 <= position <= run.size
  claim result == exact_offset(gap, run, position)

  spare = gap.length() - stated_minutes(run)
  sharers = max(run.count(timing => timing.length is none), 1)
  before = run[..position]
  stated_minutes(before) + spare * before.count(timing => timing.length is none) / sharers
}
