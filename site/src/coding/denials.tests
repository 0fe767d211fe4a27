import ../diary_helpers { day_of, to_check }

test "work that wasn't gone to has no code, and is listed" {
  text = "Breakfast 7-8, didn't go to work, lunch 12-1"
  expect day_of(text)
    == ["04:00 Unknown", "07:00 Eating", "08:00 Unknown", "12:00 Eating", "13:00 Unknown"]
  expect to_check(text) == [:uncoded("didn't go to work")]
}

test "no breakfast isn't eating, but work with no break is work" {
  text = "Up at 7, no breakfast, work 9-5 with no break"
  expect day_of(text) == ["04:00 Sleep", "07:00 Unknown", "09:00 Paid work", "17:00 Unknown"]
  expect to_check(text) == [:uncoded("no breakfast")]
}

test "what was done instead is coded" {
  expect day_of("Breakfast 7-8, didn't go to work and watched TV 9-12")
    == ["04:00 Unknown", "07:00 Eating", "08:00 Unknown", "09:00 TV & screens", "12:00 Unknown"]
}
