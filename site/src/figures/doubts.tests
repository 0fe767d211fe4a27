import ../diary_helpers { day_of, to_check }

test "a lunch with no end that takes the afternoon from work is listed" {
  expect day_of("Work 9-5, lunch at 1, bus 5-6")[2..4]
    == ["13:00 Eating + Paid work", "17:00 Travel"]
  expect to_check("Work 9-5, lunch at 1, bus 5-6").size == 1
  expect to_check("Work 9-5, lunch at 1, meeting 2-3") == []
}
