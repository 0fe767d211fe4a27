fn placed(timings: [Timing], gap_limit: Int) -> List<Text> {
  List.filled_by(timings.size, index => match place(timings, index, gap_limit) {
    :stated(span) => "stated {span.from}-{span.to}"
    :inferred(span, _) | :stretched(span, _) => "{span.from}-{span.to}"
    :too_long(gap) => "too long {gap.from}-{gap.to}"
    :no_room => "no room"
  })
}

test "a gap of exactly the limit is filled, and one a minute longer is not" {
  timings = [Timing { start: 100 }, Timing { start: 160 }, Timing { start: 221, end: 300 }]
  expect placed(timings, 60) == ["100-160", "too long 160-221", "stated 221-300"]
}

test "the following start is the next in the day, wherever it was written" {
  timings = [Timing { start: 100 }, Timing { start: 200, end: 300 }, Timing { start: 150 }]
  expect placed(timings, 60) == ["100-150", "stated 200-300", "150-200"]
}

test "two things that start together both run to the following start" {
  timings = [Timing { start: 1400 }, Timing { start: 1400 }]
  expect placed(timings, 60) == ["1400-1440", "1400-1440"]
}

test "entries with no times share the gap that they were written in" {
  timings = [Timing { end: 180 }, Timing {}, Timing {}, Timing {}, Timing { start: 280, end: 300 }]
  expect placed(timings, 180) == ["0-180", "180-213", "213-246", "246-280", "stated 280-300"]
}

test "the limit applies to the whole gap, and not to each share of it" {
  timings = [Timing { start: 0 }, Timing {}, Timing { end: 90 }]
  expect placed(timings, 60) == ["too long 0-90", "too long 0-90", "too long 0-90"]
}

test "a stated length is kept within a shared gap" {
  timings = [Timing { start: 0 }, Timing { length: 10 }, Timing { end: 60 }]
  expect placed(timings, 60) == ["0-25", "25-35", "35-60"]
}

test "a length that overflows its gap leaves the whole run without room" {
  timings = [Timing { start: 0 }, Timing { length: 70 }, Timing { end: 60 }]
  expect placed(timings, 60) == ["no room", "no room", "no room"]
}

test "an entry between two that touch has no room" {
  timings = [Timing { start: 0, end: 30 }, Timing {}, Timing { start: 30, end: 60 }]
  expect placed(timings, 1440) == ["stated 0-30", "no room", "stated 30-60"]
}

test "the shares of a gap follow each other and use all of it" (extra: u8, end: Minute) {
  count = Int(extra % 8) + 2
  if end < count { return }
  var timings = List.filled(count, Timing {})
  timings[count - 1] = Timing { end }

  var reached = 0
  for index in 0..count {
    share = place(timings, index, 1440).span() else panic("there's a minute for each")
    expect share.from == reached and (share.length() - end / count) is 0 | 1
    reached = share.to
  }

  expect reached == end
}

test "an entry with only an end runs from the end before it, if that's earlier" {
  timings = [Timing { end: 60 }, Timing { end: 121 }, Timing { end: 150 }, Timing { end: 150 }]
  expect placed(timings, 60) == ["0-60", "too long 60-121", "121-150", "no room"]
}

test "with fewer minutes than entries, those that get one still keep their order" {
  timings = [Timing { start: 10 }, Timing {}, Timing {}, Timing { end: 12 }]
  expect placed(timings, 60) == ["no room", "10-11", "no room", "11-12"]
}

test "entries that lead up to an end wait for what finishes before it, and for nothing else" {
  day: List<Timing> = [Timing { start: 0, end: 300 }, Timing { start: 100, end: 120 }]
  expect placed(day + [Timing {}, Timing { end: 340 }], 40)[2..] == ["300-320", "320-340"]
  expect placed(day + [Timing { end: 300 }], 180)[2] == "120-300"
  expect placed(day + [Timing { end: 340 }, Timing { start: 310, end: 320 }], 40)[2] == "300-340"
}
