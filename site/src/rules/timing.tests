fn spans(given: [Timing]) -> List<(Minute?, Minute?)> {
  count_lengths(given).map(timing => (timing.start, timing.end))
}

test "a length gives an end to a start, and a start to an end" {
  expect spans([Timing { start: 100, length: 20 }]) == [(100, 120)]
  expect spans([Timing { end: 100, length: 20 }]) == [(80, 100)]
}

test "lengths are counted on from a known end, and back from a known start" {
  given = [
    Timing { start: 0, end: 60 },
    Timing { length: 10 },
    Timing { length: 15 },
    Timing {},
    Timing { length: 5 },
    Timing { start: 200 },
  ]
  expect spans(given) == [(0, 60), (60, 70), (70, 85), (none, none), (195, 200), (200, none)]
}

test "a length stops at the edges of the day" {
  expect spans([Timing { start: 1400, length: 480 }]) == [(1400, 1440)]
  expect spans([Timing { end: 180, length: 480 }]) == [(0, 180)]
}

test "an end that may not be stretched stays so when a length is counted out" {
  given = each(Timing { start: 0, length: 3 }, Timing { end: 3, length: 3 })
  expect count_lengths([Timing { ..given, may_stretch: false }])
    == [Timing { start: 0, end: 3, length: 3, may_stretch: false }]
}

test "lengths with no time beside them get none" {
  given = [Timing { start: 0 }, Timing { length: 10 }, Timing { length: 5 }, Timing { end: 900 }]
  expect count_lengths(given) == given
}

test "what follows lunch at work begins when work is over" {
  work = Timing { start: 300, end: 780 }
  expect free_after([work, Timing { start: 480, end: 510 }]) == 780
  expect free_after([work, Timing { start: 480 }]) is none
}

test "a gap runs from one stated time to the next" {
  timings = [Timing { start: 100, end: 200 }, Timing { start: 500 }]
  expect gap_around(timings, 99) == Span { from: 0, to: 100 }
  expect gap_around(timings, 100) is none
  expect gap_around(timings, 200) == Span { from: 200, to: 500 }
  expect gap_around(timings, 500) == Span { from: 500, to: 1440 }
}
