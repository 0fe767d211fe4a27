// Keeps the entries that share a window within their usual lengths.
import ./day { Span }
import ./runs { has_room, is_over_usual, sharer_count, spare_minutes }
import ./timing { Timing, stated_minutes }
import ./windows { Window }

// The run as it's to be shared. An entry whose share would be over its usual length is held to
// that, as if it had stated it, and so what it frees goes to the others.
pub fn held_to_usual(gap: Span, run: [Timing]) -> List<Timing> {
  claim result.size == run.size
    and every at in 0..run.size { result[at] == run[at] or is_held(run[at], result[at]) }

  // Nobody is left with more than their usual length, and a run in which nobody was is unchanged.
  claim every at in 0..run.size { not is_over_usual(gap, result, at) }
  claim if every at in 0..run.size { not is_over_usual(gap, run, at) } { result == run }

  // Holding never lengthens: a held entry gets no more than those that still share.
  claim every at in 0..run.size {
    if result[at] != run[at] and result[at].length is some(usual) {
      usual * sharer_count(result) <= spare_minutes(gap, result)
    }
  }

  claim if has_room(gap, run) { has_room(gap, result) }

  var held = run.list()
  while first_over_usual(gap, held) is some(at) { held[at].length = held[at].habit.usual }
  held
}

pub spec fn is_held(timing: Timing, held: Timing) -> Bool {
  timing.length is none
    and timing.habit.usual is some(usual)
    and held == Timing { ..timing, length: usual }
}

fn first_over_usual(gap: Span, run: [Timing]) -> Int? {
  claim if result is some(at) {
    0 <= at < run.size and is_over_usual(gap, run, at)
  } else {
    every at in 0..run.size { not is_over_usual(gap, run, at) }
  }

  spare = gap.length() - stated_minutes(run)
  sharers = run.count(timing => timing.length is none)
  var before = 0
  for at, timing in run {
    if timing.length is not none { continue }
    share = spare * (before + 1) / sharers - spare * before / sharers
    if timing.habit.usual is some(usual) and usual < share { return at }
    before += 1
  }

  none
}

// The part of a window that usual lengths leave to none of its entries.
pub fn left_over(window: Window, timings: [Timing]) -> Span? {
  require 0 <= window.first <= window.last < timings.size

  // It's all that the held entries don't use, and lies just before any that keeps its own end.
  spec as_held = held_to_usual(window.span, window.run(timings))
  claim (result is none)
    == (window.is_over_limit() or as_held == window.run(timings) or sharer_count(as_held) > 0)
  claim if result is some(span) {
    last = as_held[as_held.size - 1]
    span.length() == spare_minutes(window.span, as_held)
      and span.to == window.span.to - (if last.end is none { 0 } else { Int(last.length else 0) })
  }

  if window.is_over_limit() { return none }
  (gap, run) = (window.span, window.run(timings))
  held = held_to_usual(gap, run)
  if held == run or held.any(timing => timing.length is none) { return none }
  last = held[held.size - 1]
  to = if last.end is not none and last.length is some(length) { gap.to - length } else { gap.to }
  Span { from: to - (gap.length() - stated_minutes(held)), to }
}
