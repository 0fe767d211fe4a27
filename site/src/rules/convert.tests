import ./rounding { Tally, tally }

const cooking = 0
const childcare = 1
const travel = 2

fn mains(slots: [Doing]) -> Text {
  slots.map(slot => if slot.main is some(rank) { "{rank}" } else { "." }).join("")
}

test "a diary with no entries is 144 unknown slots" {
  expect convert([], [], 180).slots == List.filled(144, Doing {})
}

test "cooking while minding the baby, then a bus" {
  timings = [Timing { start: 14 }, Timing { start: 43, end: 70 }]
  activities = [Activities { main: cooking, asides: [childcare] }, Activities { main: travel }]
  slots = convert(timings, activities, 60).slots
  expect mains(slots[..8]) == ".000222."
  expect slots[1] == Doing { main: cooking, secondary: [childcare] }
  expect slots[4] == Doing { main: travel, secondary: [childcare] }
  expect slots[5] == Doing { main: travel }
}

test "rounding reaches into a short gap, but not into a long one" {
  timings = [Timing { start: 0, end: 18 }, Timing { start: 51, end: 70 }]
  activities = [Activities { main: cooking }, Activities { main: travel }]
  expect mains(convert(timings, activities, 33).slots[..7]) == "00...22"
  expect mains(convert(timings, activities, 32).slots[..7]) == "0.....2"
}

test "an entry with no code keeps its time from the entry before it" {
  timings = [Timing { start: 0 }, Timing { start: 20 }, Timing { start: 40, end: 50 }]
  activities = [Activities { main: cooking }, Activities {}, Activities { main: travel }]
  expect mains(convert(timings, activities, 60).slots[..5]) == "00..2"
}

test "the tallies add up to the whole day" (entries: List<(Timing, u8)>, gap_limit: Minute) {
  activities = entries.map(((_, pick)) => Activities { main: Int(pick % 3) })
  day = convert(entries.map(((timing, _)) => timing), activities, gap_limit)

  var total = tally(day.minutes, day.slots, none)
  for rank in 0..3 { total = total.plus(tally(day.minutes, day.slots, rank)) }
  expect total.exact == 1440 and total.gained == total.lost
}

// Each letter is a slot of its own entry: an activity's rank, or "?" if it has no code. A dot has
// no entry. The day after them is travel.
fn closed(written: Str, gap_limit: Int = 240, sleep: Rank? = none) -> Text {
  var timings = List<Timing>(), activities = List<Activities>()
  for slot, letter in (written + "2".repeat(144 - written.size)).bytes {
    if letter == '.' { continue }
    timings.push(Timing { start: slot * 10, end: slot * 10 + 10 })
    activities.push(Activities { main: letter.to_digit(10).map(digit => Int(digit)) })
  }

  mains(
    convert(timings, activities, gap_limit, closes_holes: true, sleep: sleep).slots[..written.size]
  )
}

test "a hole of up to three slots goes to the activity before it" {
  expect closed("0.1..0...1....0") == "0011100001....0"
}

test "a hole at either end of the day stays unknown" {
  day = ".{"0".repeat(142)}."
  expect closed(day) == day
}

test "a hole after sleep stays unknown, and one before it doesn't" {
  expect closed("0.1.0", sleep: 1) == "001.0"
}

test "an entry with no code keeps all of its hole unknown, and no other" {
  expect closed("0?..1.0..?1") == "0...110...1"
}

test "a hole stays unknown if it's a gap over the limit" {
  expect closed("0.1..0...1", gap_limit: 20) == "001110...1"
  expect closed("0.1..0...1", gap_limit: 19) == "001..0...1"
  expect closed("0.1..0...1", gap_limit: 0) == "0.1..0...1"
}
