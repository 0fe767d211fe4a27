import ../diary { Settings }
import ../diary_helpers { day_from, day_of, to_check }

test "a bedtime at midnight is outside a day that starts at midnight" {
  bedtime = each("bed at midnight for the night", "bed at 12:30, up at 7")
  text = "Slept 11 to 7, breakfast 7:30-8, work 9-5, dinner 6-7, TV 7-11, {bedtime}"
  expect day_from(0, text) == [
    "00:00 Sleep", "07:00 Unknown", "07:30 Eating", "08:00 Unknown", "09:00 Paid work",
    "17:00 Unknown", "18:00 Eating", "19:00 TV & screens", "23:00 Unknown",
  ]
  expect to_check(text, Settings { start_hour: 0 }) == [:outside_day(bedtime)]
}

test "a bedtime after a late night gets time only before the day's end" {
  told = "Up at 7, breakfast 7:30-8, work 9-5, dinner 6-7, pub 7-2"
  day: List<Text> = [
    "04:00 Sleep", "07:00 Washing & dressing", "07:30 Eating", "08:00 Unknown", "09:00 Paid work",
    "17:00 Unknown", "18:00 Eating", "19:00 Social life", "02:00 Unknown",
  ]

  late = each("bed at 4am for the night", "bed at 5 for the night")
  expect day_of("{told}, {late}") == day and to_check("{told}, {late}") == [:outside_day(late)]
  expect day_of("{told}, bed at 3 for the night") == day + ["03:00 Sleep"]
  expect to_check("{told}, bed at 3 for the night") == []
}
