import ../diary { Settings, code_diary }
import ../diary_helpers { Morning, day_of, done_between, exactly, loosely, phrasebook }
import ../figures/doubts { doubts }
import ../rules/habits { GapLimit }

test "an end that comes by the time that a stated length runs out is that entry's end" {
  (start, pm) = (each("9", "9am"), each("", "pm"))
  (end, expected) = each(("5", "17:00"), ("4:50", "16:50"), ("5:10", "17:10"))
  expect day_of("worked at {start} for 8 hours, finished work at {end}{pm}", Settings {
    gap_limit: 720,
  })[1..] == ["09:00 Paid work", "{expected} Unknown"]

  expect day_of("slept at 11pm for {each(7, 8, 9)} hours, up at 7, tea 7:20-8")[..2]
    == ["04:00 Sleep", "07:00 Washing & dressing"]
  expect day_of("slept at 9 for 13 hours, up at 10am")[..2] == ["04:00 Sleep", "10:00 Unknown"]
}

test "a length with no start is counted back from the end that follows it" {
  expect day_of("tea 7-8, worked for 2 hours, finished work at 5", Settings { gap_limit: 0 })[2..]
    == ["08:00 Unknown", "15:00 Paid work", "17:00 Unknown"]
}

test "an end that's told again, a little earlier, isn't half a day later" {
  expect day_of("worked 9-5, finished work at 4:50", Settings { gap_limit: 720 })
    == ["04:00 Unknown", "09:00 Paid work", "17:00 Unknown"]
  expect day_of("slept 11-7, woke at 6:50, breakfast 7:30-8, work 9-5")[1..]
    == ["07:00 Unknown", "07:30 Eating", "08:00 Unknown", "09:00 Paid work", "17:00 Unknown"]
}

test "finishing something else at the same time isn't dropped in silence" {
  coded = code_diary("breakfast 6:30-7, finished work at 7", phrasebook, Settings {})
  expect doubts(coded).has(:no_room("finished work at 7"))
}

type Earlier = Int where 0 <= it <= 120

test "telling an end again, up to two hours earlier, moves nothing that comes after it" (
  start: Morning,
  earlier: Earlier,
  is_exact: Bool,
  gap_limit: GapLimit,
) {
  end = start + 300
  (words, again, name) = each(
    ("worked", "finished work at", "Paid work"),
    ("worked", "worked until", "Paid work"),
    ("meeting", "left work at", "Paid work"),
    ("bus", "home at", "Travel"),
    ("napped", "woke at", "Sleep"),
  )

  times = [end, end - earlier, end + 60, end + 120].map(time => if is_exact {
    exactly(time)
  } else {
    loosely(time)
  })

  first = each("{exactly(start)} until {times[0]}", "at {exactly(start)} for 5 hours")
  text = "{words} {first}, {again} {times[1]}, swam {times[2]}-{times[3]}"
  coded = code_diary(text, phrasebook, Settings { gap_limit })
  expect done_between(coded, start, end - 120) == [name]
  expect done_between(coded, end + 60, 2880) == ["Exercise", "Unknown"]
  expect done_between(coded, end + 60, end + 120) == ["Exercise"]
}
