// Entries with a usual length that begin inside another, from the text on.
import ./diary { Settings }
import ./diary_helpers { day_of, to_check, typical, typical_but }

const working_day: List<Text> = [
  "04:00 Unknown", "09:00 Paid work", "10:30 Eating + Paid work", "11:00 Paid work",
  "13:00 Eating + Paid work", "13:30 Paid work",
]

test "coffee and lunch interrupt work for their usual length, and aren't listed" {
  text = "Work 9-5, coffee at 10:30am, lunch at 1, dinner 6-7"
  expect day_of(text, phrases: typical)
    == working_day + ["17:00 Unknown", "18:00 Eating", "19:00 Unknown"]
  expect to_check(text, phrases: typical) == []
}

test "what follows an interruption waits for the entry that it interrupted" {
  expect day_of("Work 9-5, coffee at 10:30am, lunch at 1, bus home, dinner 6-7", phrases: typical)
    == working_day + ["17:00 Travel", "18:00 Eating", "19:00 Unknown"]
  expect day_of("Worked 9-5, tea at 4, home at 5:40", phrases: typical)[2..]
    == ["16:00 Eating + Paid work", "16:30 Paid work", "17:00 Travel", "17:40 Unknown"]
}

test "without a usual length, the window is still shared" {
  expect day_of("Worked 9-5, tea at 4, home at 5:40")[2..]
    == ["16:00 Eating + Paid work", "16:50 Travel + Paid work", "17:00 Travel", "17:40 Unknown"]
}

test "an interruption is cut at the next time that the diary gives" {
  expect day_of("Worked 9-5, tea at 4:50, home at 5:40", phrases: typical)[2..]
    == ["16:50 Eating + Paid work", "17:00 Travel", "17:40 Unknown"]
}

test "another's usual length isn't such a time" {
  expect day_of("Worked 9-5, tea at 3pm, cooked at 3pm", phrases: typical)[2..5]
    == ["15:00 Eating + Cooking + Paid work", "15:30 Cooking + Paid work", "16:00 Paid work"]
}

test "a window that ends with the entry and is within the limit is shared as any other is" {
  expect day_of("Worked 9-5, tea at 4, phoned mum, bus 5-6", phrases: typical)[2..5]
    == ["16:00 Eating + Paid work", "16:30 Paid work + Social life", "17:00 Travel"]
}

test "a window that's over the limit makes an interruption, even inside the entry" {
  expect day_of("Worked 9-5, coffee at 10am, meeting 4pm-5pm", phrases: typical)[2..4]
    == ["10:00 Eating + Paid work", "10:30 Paid work"]
}

test "an entry that starts as another ends doesn't interrupt it" {
  expect day_of("Worked 9-5, dinner at 5, bed at 11", phrases: typical)[2..]
    == ["17:00 Unknown", "23:00 Sleep"]
}

test "a length is counted on from an interruption as it is from a stated end" {
  day = each("swam for 20 minutes, dinner 6-7", "swam for 3 hours, tea at 7pm, read 11:30pm-4am")
  expect day_of("Work 9-5, coffee at 10am, {day}", phrases: typical)
    == day_of("Work 9-5, coffee 10am-10:30am, {day}", phrases: typical)
}

test "an entry that has only a length can be interrupted, unless that would move it" {
  expect day_of("Bus 8-9, worked for 8 hours, lunch at 1", phrases: typical)[3..5]
    == ["13:00 Eating + Paid work", "13:30 Paid work"]
  text = "Breakfast at 7, worked for 8 hours, read 2pm-3pm"
  expect day_of(text, phrases: typical_but("120", usual: 30, limit: 0))
    == day_of(text, phrases: typical_but("120", limit: 0))
}

test "an interruption's end is never stretched, though that of its entry is" {
  expect day_of(
    "Work 9-5, tea at 4:50, read 6pm-4am",
    Settings { stretches_ends: true },
    typical,
  )[2..] == ["16:50 Eating + Paid work", "17:00 Paid work", "18:00 Reading & hobbies"]
}

test "an interruption's time is inferred, so it's listed if it takes over an hour" {
  phrases = typical_but("120", usual: 90)
  expect to_check("Work 9-5, lunch at 1", phrases: phrases)
    == [:takes_stated_time(90, "lunch at 1")]
  expect to_check("Work 9-5, lunch at 1, tea at 1pm", phrases: phrases).size == 2
}
