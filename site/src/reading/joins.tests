import ../diary { Settings, code_diary }
import ../diary_helpers { Morning, day_of, done_between, exactly, phrasebook, pick }
import ../figures/doubts { uncoded_phrases }

test "a start and an end that are told in two entries make one" {
  expect day_of(
    "Breakfast 7-8, TV 8pm-10pm, went to bed at 10{each(" and slept until 6:30", ", slept all night")}"
  ) == ["04:00 Unknown", "07:00 Eating", "08:00 Unknown", "20:00 TV & screens", "22:00 Sleep"]

  text = "Breakfast 7-8, started work at 9{each(", worked until 5", " and finished at 5")}"
  expect day_of(text, Settings { gap_limit: each(240, 0) })
    == ["04:00 Unknown", "07:00 Eating", "08:00 Unknown", "09:00 Paid work", "17:00 Unknown"]
  expect uncoded_phrases(code_diary(text, phrasebook, Settings {}).entries) == []
}

test "getting home joins nothing, and finishing only joins what was started" {
  expect day_of(
    "Breakfast 7-8, {each("bus at 8, home at 6pm", "drove to work at 8, finished at 5")}"
  ) == ["04:00 Unknown", "07:00 Eating", "08:00 Unknown"]
}

// Up to 16 hours.
type Length = Int where 1 <= it <= 960

test "an activity keeps a start and an end that were told apart, whatever the gap limit" (
  start: Morning,
  length: Length,
  link: u8,
  settings: Settings,
) {
  (begun, ended, name) = each(
    ("started work", "worked until", "Paid work"),
    ("got to the office", "I was in meetings till", "Paid work"),
    ("got to the bus", "train until", "Travel"),
    ("went to bed", "slept until", "Sleep"),
    ("began the ironing", "finished ironing at", "Housework"),
    ("began the ironing", "finished at", "Housework"),
    ("my lecture started", "I finished by", "Study"),
  )

  (from, to) = (start + 120, start + 120 + min(length, 1320 - start))
  first_half = each("{begun} at {exactly(from)}", "at {exactly(from)} {begun}")
  joint = pick([",", " and", ".", "\n", ", then"], link)
  text = "tea 6am-6:05am, {first_half}{joint} {ended} {exactly(to)}"
  coded = code_diary(text, phrasebook, Settings { ..settings, stretches_ends: false })
  expect done_between(coded, 365, from) == ["Unknown"] and done_between(coded, from, to) == [name]
  expect done_between(coded, to, 2880).all(it => it == "Unknown")
}

test "the night is an end too, whatever the gap limit" (
  bedtime: Morning,
  link: u8,
  settings: Settings,
) {
  from = bedtime + 720
  ending = pick([" and slept", ", slept", ". Asleep"], link) + each(" all night", " for the night")
  coded = code_diary("tea 6am-6:05am, went to bed at {exactly(from)}{ending}", phrasebook, settings)
  expect done_between(coded, from, 2880) == ["Sleep"]
}

test "no other two entries are joined over a long gap" (start: Morning, length: Length, link: u8) {
  (from, to) = (exactly(start), exactly(start + length))
  (first, second) = each(
    ("worked at {from}", "read until {to}"),
    ("juggled at {from}", "pottered until {to}"),
    ("worked at {from}", "read, worked until {to}"),
    ("worked at {from}", "finished at {to}"),
    ("started work at {from}", "read, finished at {to}"),
    ("started driving at {from}", "home at {to}"),
    ("worked at {from}", "worked at {to}"),
  )

  text = "{first}{pick([",", " and", "."], link)} {second}"
  expect day_of(text, Settings { gap_limit: 0 }) == ["04:00 Unknown"]
}

test "an entry that already has an end isn't given another" {
  first = each("started work 9-11", "started work at 9 for 2 hours")
  expect day_of("{first}, {each("finished at 5", "worked until 5", "finished work at 5")}")
    == ["04:00 Unknown", "09:00 Paid work", "11:00 Unknown"]
}

test "a joined entry keeps what went on in either half" {
  expect day_of("started work at 9 while minding the baby, worked and listened to music until 5")[1]
    == "09:00 Paid work + Childcare + Radio & music"
  expect day_of("started work at 9, finished at 5 with the radio on")[1]
    == "09:00 Paid work + Radio & music"
}

test "the words of the second half don't move the start to the evening" {
  expect day_of("started work at 9, worked into the evening until 7")
    == ["04:00 Unknown", "09:00 Paid work", "19:00 Unknown"]
}
