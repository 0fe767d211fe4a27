fn ends_of(timings: [Timing], gap_limit: Int) -> List<Int?> {
  place_all(timings, gap_limit, true).map(placement => placement.span().map(span => Int(span.to)))
}

test "a stated end is stretched over a gap up to the limit, and no further" {
  timings = [
    Timing { start: 0, end: 10 },
    Timing { start: 40, end: 50 },
    Timing { start: 81, end: 1440 },
  ]
  expect ends_of(timings, 30) == [40, 50, 1440]
}

test "an end is stretched even if its start was inferred" {
  expect ends_of([Timing { end: 10 }, Timing { start: 40, end: 1440 }], 30) == [40, 1440]
}

test "it isn't stretched over another entry" {
  expect ends_of([Timing { start: 0, end: 10 }, Timing {}, Timing { start: 40, end: 1440 }], 60)
    == [10, 40, 1440]
  expect ends_of([Timing { start: 0, end: 1440 }, Timing { start: 10, end: 20 }], 1440)
    == [1440, 20]
}

test "an end that may not be stretched is left alone, though another at the same time isn't" {
  timings = [
    Timing { start: 0, end: 10, may_stretch: false },
    Timing { start: 5, end: 10 },
    Timing { start: 40, end: 1440 },
  ]
  expect ends_of(timings, 30) == [10, 40, 1440]
}
