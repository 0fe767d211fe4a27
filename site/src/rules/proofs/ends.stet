// The lemmas behind the claims on sharing a gap.
part of ends

// How much of the spare time goes to the first `count` of those who share it.
spec fn part_of(spare: Int, count: Int, sharers: Int) -> Int {
  opaque

  spare * count / max(sharers, 1)
}

proof fn parts_rise(spare: Int, fewer: Int, more: Int, sharers: Int) {
  require spare >= 0 and 0 <= fewer <= more <= sharers
  claim 0 <= part_of(spare, fewer, sharers) <= part_of(spare, more, sharers) <= spare
  claim if fewer == 0 { part_of(spare, fewer, sharers) == 0 }
  claim if more == sharers and sharers > 0 { part_of(spare, more, sharers) == spare }
}

// What `offset_in` works out, in numbers that can't overflow.
spec fn exact_offset(gap: Span, run: [Timing], position: Int) -> Int {
  require 0 <= position <= run.size

  run[..position].sum(timing => Int(timing.length else 0))
    + part_of(spare_minutes(gap, run), sharer_count(run[..position]), sharer_count(run))
}

proof fn offsets_rise(gap: Span, run: [Timing], earlier: Int, later: Int) {
  require 0 <= earlier <= later <= run.size and spare_minutes(gap, run) >= 0

  spec from = exact_offset(gap, run, earlier)
  spec to = exact_offset(gap, run, later)
  claim 0 <= from <= to <= gap.to - gap.from
  claim if earlier == 0 { from == 0 }
  claim if later == run.size and sharer_count(run) > 0 { to == gap.to - gap.from }

  parts_rise(
    spare_minutes(gap, run),
    sharer_count(run[..earlier]),
    sharer_count(run[..later]),
    sharer_count(run),
  )
}

proof fn offsets_are_fair(gap: Span, run: [Timing], position: Int) {
  require 0 <= position < run.size and spare_minutes(gap, run) >= 0

  spec minutes = exact_offset(gap, run, position + 1) - exact_offset(gap, run, position)
  spec even = spare_minutes(gap, run) / max(sharer_count(run), 1)
  claim if run[position].length is some(length) {
    minutes == length
  } else {
    even <= minutes <= even + 1 and minutes == even_share(gap, run, position)
  }

  claim if has_room(gap, run) and run[position].length is none { minutes > 0 }
}
