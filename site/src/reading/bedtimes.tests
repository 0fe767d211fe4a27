import ../diary { Hour, Settings, code_diary }
import ../diary_helpers { day_of, done_between, exactly, loosely, phrasebook, pick, to_check }

test "a bedtime at midnight is outside a day that starts at midnight" {
  bedtime = each("bed at midnight for the night", "bed at 12:30, up at 7")
  text = "Slept 11 to 7, breakfast 7:30-8, work 9-5, dinner 6-7, TV 7-11, {bedtime}"
  expect day_of(text, Settings { start_hour: 0 }) == [
    "00:00 Sleep", "07:00 Unknown", "07:30 Eating", "08:00 Unknown", "09:00 Paid work",
    "17:00 Unknown", "18:00 Eating", "19:00 TV & screens", "23:00 Unknown",
  ]
  expect to_check(text, Settings { start_hour: 0 }) == [:outside_day(bedtime)]
}

test "a bedtime after a late night gets time only before the day's end" {
  told = "Up at 7, breakfast 7:30-8, work 9-5, dinner 6-7, pub 7-2"
  day: List<Text> = [
    "04:00 Sleep", "07:00 Washing & dressing", "07:30 Eating", "08:00 Unknown", "09:00 Paid work",
    "17:00 Unknown", "18:00 Eating", "19:00 Social life", "02:00 Unknown",
  ]

  late = each("bed at 4am for the night", "bed at 5 for the night")
  expect day_of("{told}, {late}") == day and to_check("{told}, {late}") == [:outside_day(late)]
  expect day_of("{told}, bed at 3 for the night") == day + ["03:00 Sleep"]
  expect to_check("{told}, bed at 3 for the night") == []
}

// From midnight to 6 a.m.
type Bedtime = Int where 1440 <= it <= 1800

const daytime = "bed at 11pm, up at 7am, work 9am-5pm"

// Something that's told of the evening, and is over by midnight.
const evenings: List<Text> = [
  "tv 7-11",
  "dinner 6-7",
  "read at 8 for 2 hours",
  "gym 6pm-7pm, lunch 12-1",
  "read 5pm-5:30 while listening to music until 8pm",
]

test "a bedtime in the coming night changes nothing before it, and is listed if it gets no time" (
  drawn: Bedtime,
  start_hour: Hour,
  evening: u8,
) {
  set_time_limit(2m)
  (settings, day_end) = (Settings { start_hour }, 1440 + 60 * start_hour)
  bedtime = each(drawn, day_end)
  time = each(exactly(bedtime), loosely(bedtime))
  night = each(
    // A bare 6:00 for the night is in the evening.
    "bed at {if bedtime == 1800 { exactly(bedtime) } else { time }} for the night",
    "bed at {time}, up at 9",
    "went to bed tonight at {time}, up at 9am",
    "dozed off at {time}, slept until 9",
    "slept {time}-9",
    "asleep at {time} for 8 hours",
  )

  day = "{daytime}, {pick(evenings, evening)}"
  (before, after) =
    (code_diary(day, phrasebook, settings), code_diary("{day}, {night}", phrasebook, settings))
  expect done_between(after, 0, bedtime) == done_between(before, 0, bedtime)
  expect done_between(after, bedtime, day_end) == if bedtime < day_end { ["Sleep"] } else { [] }
  expect to_check("{day}, {night}", settings).has(:outside_day(night)) == (bedtime >= day_end)
}

test "whatever is told with a bedtime in the coming night, there's no sleep between 7 and midnight" (
  drawn: Bedtime,
  settings: Settings,
  is_exact: Bool,
) {
  time = if is_exact { exactly(drawn) } else { loosely(drawn) }
  bed = each("bed at {time}", "brushed my teeth and went to bed at {time}")
  between = each(
    "",
    "read",
    "fed the baby at 6:30",
    "rang Mum 9pm-10pm",
    "slept",
    "asleep by {each("7:30", "7:30am")}",
    "woke at 6:10, back to sleep at 7:30",
  )
  text = "{daytime}, tv 7-9, {bed}, {between}, up at {each("8", "8am")}"
  coded = code_diary(text, phrasebook, Settings { ..settings, gap_limit: 720 })
  expect done_between(coded, 420, 1440).all(doing => not doing.contains("Sleep"))
}

test "a nap, or a sleep that fits where it's told, goes by the story's order" {
  expect day_of("work 9-5, tv 7-11, {each("nap", "dozed")} 2-3", Settings { start_hour: 0 })[2]
    == "14:00 Paid work + Sleep"
  expect day_of("work 9-5, tv 7-11, slept 2-3pm", Settings { start_hour: 0 })[2]
    == "14:00 Paid work + Sleep"
  expect day_of("work 9-12, slept 2-3", Settings { start_hour: 0 })[3] == "14:00 Sleep"
  expect day_of("tv 10pm-12:30am, bed at 1, up at 7", Settings { start_hour: 0 })[..3]
    == ["00:00 TV & screens", "00:30 Unknown", "01:00 Sleep"]
}

test "a bare bedtime straight after six in the evening is still that evening" {
  expect day_of("dinner 5-6, bed at {each("6", "5:58")} for the night").last() == "18:00 Sleep"
}

test "a bedtime that follows the working day is in the evening" {
  (bedtime, from) = each(
    ("bed at 10:30 for the night", "22:30"),
    ("bed at 11, up at 7", "23:00"),
    ("slept 11-7", "23:00"),
  )

  text = "Work 8-4, {bedtime}"
  expect day_of(text) == ["04:00 Unknown", "08:00 Paid work", "16:00 Unknown", "{from} Sleep"]
  expect to_check(text) == []
}

test "a bedtime at 12 that follows the working day is at midnight" {
  expect day_of("Work 9-5, dinner, TV, bed at 12 for the night", Settings { gap_limit: 480 })
    == ["04:00 Unknown", "09:00 Paid work", "17:00 Eating", "20:30 TV & screens", "00:00 Sleep"]
}

test "a bedtime that follows the working day is outside a day that starts at midnight" {
  bedtime = each("bed at midnight for the night", "bed at 12:30, up at 7")
  text = "Slept 11 to 7, work 9-5, {bedtime}"
  expect day_of(text, Settings { start_hour: 0 })
    == ["00:00 Sleep", "07:00 Unknown", "09:00 Paid work", "17:00 Unknown"]
  expect to_check(text, Settings { start_hour: 0 }) == [:outside_day(bedtime)]
}

test "a bedtime at 4am that follows the working day is outside a day that starts then" {
  text = "Breakfast 7:30-8, work 9-5, bed at 4am for the night"
  expect day_of(text)
    == ["04:00 Unknown", "07:30 Eating", "08:00 Unknown", "09:00 Paid work", "17:00 Unknown"]
  expect to_check(text) == [:outside_day("bed at 4am for the night")]
}

test "a nap at work, a sleep after a night shift and a bedtime during the TV stay where they are" {
  (text, day): (Text, List<Text>) = each(
    (
      "Work 9-5, nap 12:30-1",
      [
        "04:00 Unknown",
        "09:00 Paid work",
        "12:30 Paid work + Sleep",
        "13:00 Paid work",
        "17:00 Unknown",
      ],
    ),
    (
      "Worked until 6am, bed at 7, up at 2pm",
      ["04:00 Paid work", "06:00 Unknown", "07:00 Sleep", "14:00 Unknown"],
    ),
    (
      "Work 9-5, TV 7-12, bed at 11 for the night",
      [
        "04:00 Unknown", "09:00 Paid work", "17:00 Unknown", "19:00 TV & screens",
        "23:00 TV & screens + Sleep", "00:00 Sleep",
      ],
    ),
  )

  expect day_of(text) == day and to_check(text) == []
}

// From noon to 5:59 p.m.
type Afternoon = Int where 720 <= it < 1080

// What a clock shows, in minutes past twelve.
type Face = Int where 0 <= it < 720

test "once the afternoon has begun, a bare bedtime is the next such time, and nothing before it moves" (
  drawn: Afternoon,
  shown: Face,
  start_hour: Hour,
  telling: u8,
) {
  set_time_limit(2m)
  (latest, face) = each((drawn, shown), (720, shown), (drawn, drawn - 750), (drawn, drawn - 751))
  afternoon = pick(
    [
      "work 8-{loosely(latest)}",
      "work 8am-{exactly(latest)}, coffee 9am-9:15am",
      "worked at 8 for {latest - 480} minutes",
      "work 8-11 while listening to music until {exactly(latest)}",
      "work 8-11, tea at {exactly(latest)} for 0 minutes",
    ],
    telling,
  )

  // A bedtime may be told up to half an hour out of order, but not so as to be in the morning.
  in_afternoon = 720 + face.floor_mod(720)
  bedtime = if in_afternoon >= latest - 30 { in_afternoon } else { in_afternoon + 720 }
  (time, woke) = (loosely(bedtime), loosely(bedtime + 90))
  night = each(
    "bed at {time} for the night",
    "bed at {time}, up at {woke}",
    "slept {time}-{woke}",
    "dozed off at {time} for 2 hours",
  )

  (settings, day_end) = (Settings { start_hour }, 1440 + 60 * start_hour)
  day = "bed at 11pm, up at 7am, {afternoon}"
  (before, after) =
    (code_diary(day, phrasebook, settings), code_diary("{day}, {night}", phrasebook, settings))
  expect done_between(after, 0, bedtime) == done_between(before, 0, bedtime)
  expect done_between(after, bedtime, bedtime + 90).all(doing => doing.contains("Sleep"))
  expect to_check("{day}, {night}", settings).has(:outside_day(night)) == (bedtime >= day_end)
}

test "a bedtime at 10 for the night is in the evening, even straight after breakfast" {
  text = "Breakfast 7:30-8, bed at 10 for the night"
  expect day_of(text) == ["04:00 Unknown", "07:30 Eating", "08:00 Unknown", "22:00 Sleep"]
  expect to_check(text) == []
}

test "a bare 6 for the night is in the evening, though 6 alone may be in the coming night" {
  expect day_of("Work 9-5, TV 7-11, bed at 6 for the night")[3] == "18:00 Sleep"
  expect to_check("Work 9-5, TV 7-11, bed at 6, up at 9") == [:outside_day("bed at 6, up at 9")]
}

// From 6 p.m. to 11:59 p.m.
type Evening = Int where 1080 <= it < 1440

test "a bare bedtime from 6 to 11:59 for the night reads as it does with pm, whatever came before" (
  drawn: Evening,
  settings: Settings,
  beginning: u8,
) {
  set_time_limit(2m)
  bedtime = each(drawn, 1080, 1439)
  day = pick(
    [
      "up at 7",
      "tea 6am-6:05am",
      "worked until 6am",
      "work 9-5",
      "tea 7-8, tv 7pm-11pm",
      "tea 7-8, pub 7pm-2am, bed at 3",
      "juggled",
    ],
    beginning,
  )
  night = each(
    "bed at # for the night",
    "for the night I slept from #",
    "bed at #, slept for the night",
    "bed at # for the night, up at 7",
    "bed at # for the night while listening to music all night",
    "brushed my teeth and went to bed at # for the night",
    "read until bed at # for the night",
  )

  (bare, exact) = (night.replace("#", loosely(bedtime)), night.replace("#", exactly(bedtime)))
  expect code_diary("{day}, {bare}", phrasebook, settings).day
    == code_diary("{day}, {exact}", phrasebook, settings).day
}

test "\"for the night\" doesn't move a first entry, a nap or a time on the 24-hour clock" {
  text = each(
    "Bed at 8 for the night",
    "Bed at 8, slept for the night",
    "At 8 woke and went back to sleep for the night",
    "Tea 7-8, nap at 8 for the night",
    "Work 09:00-17:00, bed at 10:00 for the night",
    "Tea 7-8, bed at 08:00 for the night",
    "Tea 7-8, bed at 8am for the night",
  )
  expect done_between(code_diary(text, phrasebook, Settings {}), 1020, 1080) == ["Sleep"]
}

test "a bare bedtime in the morning keeps its slots, and is listed until it says am" {
  day: List<Text> = [
    "04:00 Unknown", "07:30 Eating", "08:00 Unknown", "10:00 Sleep", "13:00 Unknown",
  ]
  (time, listed) = each(("10", 1), ("10am", 0))
  text = "Breakfast 7:30-8, bed at {time}, up at 1"
  expect day_of(text) == day and to_check(text).size == listed
}

test "a bare sleep in the afternoon keeps its slots, and is listed unless it says pm or is a nap" {
  (sleep, listed) = each(("slept 2-4", 1), ("slept 2-4pm", 0), ("napped 2-4", 0))
  text = "Lunch 12-1, {sleep}, dinner 6-7"
  expect day_of(text) == [
    "04:00 Unknown", "12:00 Eating", "13:00 Unknown", "14:00 Sleep", "16:00 Unknown",
    "18:00 Eating", "19:00 Unknown",
  ]
  expect to_check(text).size == listed
}

// From 7 a.m. to 8 p.m.
type Daytime = Int where 420 <= it <= 1200

test "a sleep is listed just when it's no nap, and only the order puts it from 09:00 to 17:59" (
  drawn: Daytime,
  start_hour: Hour,
) {
  set_time_limit(2m)
  from = each(drawn, 539, 540, 1079, 1080)
  (time, to) = (loosely(from), from + 40)
  (told, is_in_doubt) = each(
    ("slept {time}-{loosely(to)}", true),
    ("bed at {time}, up at {exactly(to)}", true),
    ("dozed off at {time} for 40 minutes", true),
    ("brushed my teeth and went to bed at {time} for 40 minutes", true),
    ("slept at {exactly(from)} for 40 minutes", false),
    ("slept {time}-{exactly(to)}", false),
    (
      "slept {if from < 720 { "at {time} in the morning" } else { "this afternoon at {time}" }}",
      false,
    ),
    ("napped {time}-{loosely(to)}", false),
    ("read {time}-{loosely(to)}", false),
  )

  text = "tea 6:30am-{exactly(from)}, {told}, tv {exactly(to)}-11pm"
  settings = Settings { start_hour }
  expect done_between(code_diary(text, phrasebook, settings), from, to) != ["Unknown"]
  expect to_check(text, settings).size == if is_in_doubt and 540 <= from < 1080 { 1 } else { 0 }
}

test "a first entry in the daytime is listed too, unless it's on the 24-hour clock" {
  expect to_check(
    each("Bed at 3, up at 9", "Lights out at 11, up at 7", "Slept 4:30pm-5pm, bed 5-6")
  ).size == 1
  expect to_check(each("10:00-12:00 sleep, 13:00-14:00 lunch", "Slept 11 to 7")) == []
}

test "a bedtime is still listed when a long gap parts it from an end" {
  told = "at 10 brushed my teeth and went to bed"
  expect to_check("tea 7-8, {told}, shower until 5").has(:doubtful_start(:daytime_bedtime, told))
  expect to_check("tea 7-8, at 10 had breakfast and slept until 5").all(it => it is :unplaced(_, _))
}
