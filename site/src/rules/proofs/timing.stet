// The lemmas behind the claims on counting out lengths.
part of timing

// Counting leaves alone an entry that has both of its ends, so what was spanned stays spanned.
proof fn spans_stay(before: [Timing], after: [Timing]) {
  require before.size <= after.size
  require every at in 0..before.size {
    before[at].start is none or before[at].end is none or after[at] == before[at]
  }

  claim every from in 0..=day_minutes {
    every to in 0..=day_minutes {
      if is_spanned(before, from, to) { is_spanned(after, from, to) }
    }
  }
}

// One entry is counted out from a time that's already there.
proof fn counting_keeps_anchors(given: [Timing], before: [Timing], after: [Timing], at: Int) {
  require are_anchored(given, before) and 0 <= at < before.size and after.size == before.size
  require every other in 0..before.size { other == at or after[other] == before[other] }
  require after[at] == before[at]
    or ((before[at].start is none or before[at].end is none)
      and after[at].start is some(start)
      and after[at].end is some(end)
      and any timing in before {
        timing.start == start or timing.end == start or timing.start == end or timing.end == end
      })

  claim are_anchored(given, after)

  spans_stay(before, after)
}
