// Activities' own gap limits, from the text on.
import ./diary { Settings }
import ./diary_helpers { day_of, to_check, typical, typical_but }

const only_breakfast: List<Text> = ["04:00 Unknown", "07:00 Eating", "08:00 Unknown"]

test "the night has its own limit, and a dinner before it doesn't" {
  text = "Breakfast 7-8, dinner at 6pm, bed at 11"
  expect day_of(text, phrases: typical) == only_breakfast + ["23:00 Sleep"]
  expect to_check(text, phrases: typical) is [:unplaced(..)]
}

test "a window has the lowest limit of its entries, and an aside has no say" {
  expect day_of("Breakfast 7-8, dinner at 6pm, TV, bed", phrases: typical) == only_breakfast
  expect day_of("Breakfast 7-8, TV at 6pm while working, read 11pm-11:30pm", phrases: typical)
    == only_breakfast + ["23:00 Reading & hobbies", "23:30 Unknown"]
}

test "an entry with a usual or a stated length doesn't lower a window's limit" {
  expect day_of("Up at 7, shower, breakfast, work until 5", phrases: typical) == [
    "04:00 Sleep",
    "07:00 Washing & dressing",
    "07:30 Eating",
    "08:00 Paid work",
    "17:00 Unknown",
  ]
  expect day_of("Up at 7, shower, breakfast, work until 5:10", phrases: typical)
    == ["04:00 Sleep", "07:00 Unknown"]
  expect day_of("Work at 9, swam for an hour, work until 6", phrases: typical)
    == ["04:00 Unknown", "09:00 Paid work", "13:00 Exercise", "14:00 Paid work", "18:00 Unknown"]
}

test "a nap uses the slider's limit" {
  nap = each(
    "nap at 2pm",
    "dozed at 2pm",
    "nap at 2pm, slept until 7pm",
    "bed at 2pm, napped until 7pm",
  )
  expect day_of("Breakfast 7-8, {nap}, dinner 7-8", phrases: typical)
    == only_breakfast + ["19:00 Eating", "20:00 Unknown"]
  expect day_of("Breakfast 7-8, dozed off at 2pm, dinner 7-8", phrases: typical)[3] == "14:00 Sleep"
  expect day_of(
    "Breakfast 7-8, nap at 2pm, dinner 4pm-5pm",
    phrases: typical_but("110", limit: 60),
  )[3] == "14:00 Sleep"
}

test "an entry that's carried on through its aside keeps its limit" {
  aside = "while listening to the radio from 2pm, read 7pm-8pm"
  expect day_of("Slept at 1pm {aside}", phrases: typical)[2] == "14:00 Sleep + Radio & music"
  expect day_of("Napped at 1pm {aside}", phrases: typical)[2] == "14:00 Unknown"
}

test "an own limit may be lower than the slider's, and rounding keeps out of its long gap" {
  phrases = typical_but("820", limit: 60)
  expect day_of("Breakfast 7-8, TV at 6pm, read 8pm-9pm", phrases: phrases)
    == only_breakfast + ["20:00 Reading & hobbies", "21:00 Unknown"]
  expect day_of("TV at 6pm, read 7:01pm-4am", phrases: phrases)
    == ["04:00 Unknown", "19:10 Reading & hobbies"]
  expect day_of("TV at 6pm, read 7pm-4am", phrases: phrases)[1] == "18:00 TV & screens"
}

test "where windows overlap, a gap has the highest limit, and each entry still has its own" {
  expect day_of("Work at 9am, lunch at 9am, read 4pm-4am", phrases: typical)
    == ["04:00 Unknown", "09:00 Paid work", "16:00 Reading & hobbies"]
}

test "a start and an end are joined within the joined entry's limit" {
  text = "Breakfast 7-8, went to the office at 8:40, worked until 5"
  expect day_of(text, phrases: typical) == only_breakfast + ["08:40 Paid work", "17:00 Unknown"]
  expect to_check(text, phrases: typical) == []
  expect day_of("Breakfast at 7:30, lunch until 9", phrases: typical_but("120", limit: 80))
    == ["04:00 Unknown"]
}

test "what's joined whatever its length is listed only over its own limit" {
  expect to_check("Arrived at the office at 8, worked until 6", phrases: typical) == []
  expect to_check("Arrived at the office at 8, worked until 6:10", phrases: typical)
    is [:pieced(..)]
}

test "stretching needs the gap within both the entry's limit and the slider's" {
  expect day_of("Work 9-5, TV 10pm-11pm", Settings { stretches_ends: each(false, true) }, typical)
    == ["04:00 Unknown", "09:00 Paid work", "17:00 Unknown", "22:00 TV & screens", "23:00 Unknown"]

  phrases = typical_but("820", limit: 60)
  expect day_of("TV 4am-5am, read 6am-4am", Settings { stretches_ends: true }, phrases)[1]
    == "06:00 Reading & hobbies"
  expect day_of("TV 4am-4:50am, read 6am-4am", Settings { stretches_ends: true }, phrases)[1]
    == "04:50 Unknown"
}
