import ../diary_helpers { day_of }

test "getting up fills the time to the next start only if that's 30 minutes or less" {
  expect day_of("Up at 7, lunch 11-12")
    == ["04:00 Sleep", "07:00 Unknown", "11:00 Eating", "12:00 Unknown"]
  expect day_of("Up at 7, breakfast 7:40-8")
    == ["04:00 Sleep", "07:00 Unknown", "07:40 Eating", "08:00 Unknown"]
  expect day_of("Up at 7, breakfast 7:30-8")
    == ["04:00 Sleep", "07:00 Washing & dressing", "07:30 Eating", "08:00 Unknown"]
}
