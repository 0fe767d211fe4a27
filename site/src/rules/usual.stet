// Keeps the entries that share a window within their usual lengths.
import ./day { Span }
import ./timing { Timing, stated_minutes }
import ./windows { Window }

// The run as it's to be shared. An entry whose share would be over its usual length is held to
// that, as if it had stated it, and so what it frees goes to the others.
pub fn held_to_usual(gap: Span, run: [Timing]) -> List<Timing> {
  var held = run.list()
  while first_over_usual(gap, held) is some(at) { held[at].length = held[at].habit.usual }
  held
}

fn first_over_usual(gap: Span, run: [Timing]) -> Int? {
  spare = gap.length() - stated_minutes(run)
  sharers = run.count(timing => timing.length is none)
  var before = 0
  for at, timing in run {
    if timing.length is not none { continue }
    share = spare * (before + 1) / sharers - spare * before / sharers
    if timing.habit.usual is some(usual) and usual < share { return at }
    before += 1
  }

  none
}

// The part of a window that usual lengths leave to none of its entries.
pub fn left_over(window: Window, timings: [Timing]) -> Span? {
  if window.is_over_limit() { return none }
  (gap, run) = (window.span, window.run(timings))
  held = held_to_usual(gap, run)
  if held == run or held.any(timing => timing.length is none) { return none }
  last = held[held.size - 1]
  to = if last.end is not none and last.length is some(length) { gap.to - length } else { gap.to }
  Span { from: to - (gap.length() - stated_minutes(held)), to }
}
