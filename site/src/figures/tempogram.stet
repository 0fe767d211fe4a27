// A tempogram stacks up how many diaries have each main activity in each slot.
import ../rules/convert { Conversion }
import ../rules/day { Rank, day_slots }

// For each slot, the layer covers the diaries from `floors` up to `floors` plus `counts`.
pub data Layer { activity: Rank, floors: List<Int>, counts: List<Int> }

// The largest activity goes at the bottom, where its shape is easiest to read.
pub fn layers(days: [Conversion], activity_count: Int) -> List<Layer> {
  var counts = List.filled(activity_count, List.filled(day_slots, 0))
  for day in days {
    for slot, doing in day.slots {
      if doing.main is some(activity) { counts[activity][slot] += 1 }
    }
  }

  var stack = List<Layer>(), floors = List.filled(day_slots, 0)
  for activity in counts.sorted_indexes((one, other) => one.sum() > other.sum()) {
    if counts[activity].sum() == 0 { break }
    stack.push(Layer { activity, floors: copy floors, counts: copy counts[activity] })
    for slot, count in counts[activity] { floors[slot] += count }
  }

  stack
}

// An SVG path in which x counts slots, and y counts diaries down from the top.
pub fn Layer.outline(self, diary_count: Int) -> Text {
  var path = "", slot = 0
  while slot < day_slots {
    from = slot
    while slot < day_slots and (@floors[slot], @counts[slot]) == (@floors[from], @counts[from]) {
      slot += 1
    }

    if @counts[from] > 0 {
      path.add("M{from} {diary_count - @floors[from]}H{slot}v-{@counts[from]}H{from}z")
    }
  }

  path
}

// How many diaries have each activity in this slot, with the commonest first.
pub fn census(days: [Conversion], slot: Int) -> List<(Rank?, Int)> {
  var counts = Map<Rank?, Int>()
  for day in days { counts.get_or_insert(day.slots[slot].main, 0) += 1 }
  counts.map((activity, count) => (activity, count)).sorted_by(((_, count)) => -count)
}
