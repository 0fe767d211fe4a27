import ../diary { Settings, code_diary }
import ../diary_helpers { day_of, done_between, exactly, loosely, phrasebook, pick }
import ../figures/doubts { doubts, uncoded_phrases }
import ../rules/habits { GapLimit }

// From 4:10 a.m. to 11:50 a.m.
type Morning = Int where 250 <= it <= 710

const wakings: List<Text> = [
  "up", "was up", "got up", "Get up", "woke", "I woke up", "wake", "wake up", "was awake", "alarm",
  "got out of bed", "Out of bed", "get out of bed",
]

const riders: List<Text> = [
  "", "again", "early", "late", "the next morning", "next day", "early the next day",
  "again next morning",
]

// The waking, with its time in one of the places where people put it.
fn told(form: u8, rider: u8, order: u8, time: Str, activity: Str = "") -> Text {
  (waking, more) = (pick(wakings, form), pick(riders, rider))
  match order % 3 {
    0 => "{waking} {more} {activity} at {time}"
    1 => "{waking} at {time} {more} {activity}"
    else => "{time} {waking} {more} {activity}"
  }
}

test "getting out of bed is a waking, and so is one that goes on with an activity" {
  expect day_of("Got out of bed at 7, breakfast 7:30-8")
    == ["04:00 Sleep", "07:00 Washing & dressing", "07:30 Eating", "08:00 Unknown"]
  expect day_of("7am woke up and cooked, breakfast 7:30-8")
    == ["04:00 Sleep", "07:00 Cooking", "07:30 Eating", "08:00 Unknown"]
}

const day_with_night: List<Text> = [
  "04:00 Unknown", "07:00 Eating", "08:00 Unknown", "20:00 TV & screens", "22:00 Sleep",
]

test "a waking on the next morning ends the night" {
  expect day_of("Breakfast 7-8, TV 8pm-10pm, went to bed at 10, got up at 7 the next morning")
    == day_with_night
}

test "waking someone else isn't a waking" {
  expect day_of("Woke the kids at 7, breakfast 7:30-8")
    == ["04:00 Unknown", "07:00 Childcare", "07:30 Eating", "08:00 Unknown"]
}

test "every form of waking ends the morning's sleep, and what it goes on with starts then" (
  form: u8,
  rider: u8,
  order: u8,
  woke: Morning,
) {
  (activity, expected) = each(
    ("", "Washing & dressing"),
    ("and cooked", "Cooking"),
    ("& I read while listening to music", "Reading & hobbies + Radio & music"),
    ("and juggled", "Unknown"),
  )

  night = each("", "bed at 10,")
  waking = told(form, rider, order, each(exactly(woke), loosely(woke)), activity)
  text = "{night} {waking}, bus {exactly(woke + 20)}-1pm"
  coded = code_diary(text, phrasebook, Settings { gap_limit: 720 })

  // Only "next" can tell that 10:30 isn't half an hour after going to bed.
  if night != "" and woke > 600 and not waking.contains("next") and not waking.contains("am") {
    return
  }

  expect done_between(coded, 0, woke) == ["Sleep"]
  expect done_between(coded, woke, woke + 20) == [expected]
}

test "every form of waking ends the last night, whatever the gap limit" (
  form: u8,
  rider: u8,
  order: u8,
  woke: Morning,
  settings: Settings,
) {
  waking = told(form, rider, order, exactly(woke + 110))
  coded = code_diary("tv 8pm-10pm, went to bed at 10, {waking}", phrasebook, Settings {
    ..settings,
    stretches_ends: false,
  })

  expect done_between(coded, 0, 2880) == ["Unknown", "TV & screens", "Sleep"]
}

test "no form of waking someone else puts the respondent to sleep" (rider: u8, order: u8) {
  form = each(
    "woke the kids",
    "woke up the kids",
    "got the kids up",
    "got the kids out of bed",
    "the baby woke",
  )
  text = "{form} {pick(riders, rider)} {pick(["", "and cooked"], order)} at 7, bus 8-9"
  expect day_of(text)[0] == "04:00 Unknown" and day_of(text)[1].starts_with("07:00 Childcare")
}

test "the next morning settles which half of the day the night's ends are in" {
  expect day_of("breakfast 7-8, went to bed at 10, got up at 11 the next morning").last()
    == "22:00 Sleep"
  expect day_of("went to bed at 10, got up at 7 the next morning")
    == ["04:00 Sleep", "07:00 Unknown"]
  expect day_of("bed at 3, got up at 1 next day") == ["04:00 Sleep", "13:00 Unknown"]
  expect day_of("bed at 9, got up at 12 the next morning") == ["04:00 Sleep", "12:00 Unknown"]
}

test "the next morning isn't this one, unless the diary opened on the night before" {
  expect day_of(
    each("up at 7, worked, got up at 8 the next morning", "up at 7, worked, bed, up at 8 next day")
  ) == ["04:00 Sleep", "07:00 Unknown"]
  expect day_of("bed at 10, woke at 6, read, got up at 7 the next morning")
    == ["04:00 Sleep", "06:00 Reading & hobbies", "07:00 Unknown"]
}

test "what a waking goes on with keeps its own end" {
  expect day_of(
    each(
      "woke up and cooked 7-8",
      "7am woke up and cooked for an hour",
      "woke and got up and cooked 7-8",
    )
  ) == ["04:00 Sleep", "07:00 Cooking", "08:00 Unknown"]
}

test "what a waking goes on with starts at the waking, whatever its words" {
  expect day_of("7am woke up and finished my essay, bus 8-9")[1] == "07:00 Study"
  expect day_of("7am woke up and woke the kids, bus 8-9")[..2] == ["04:00 Sleep", "07:00 Childcare"]
  expect day_of("slept at 9am, woke up and made dinner at 5, bus 6-7")[1..3]
    == ["09:00 Sleep", "17:00 Cooking"]
}

test "waking and getting out of bed together are one waking" {
  expect day_of("7am woke up and got out of bed, lunch 11-12")[..2]
    == ["04:00 Sleep", "07:00 Unknown"]
}

test "getting up that the respondent described is an entry like any other" {
  expect day_of(each("got up 7-8", "got out of bed 7-8", "Got out of bed at 7 for an hour"))
    == ["04:00 Unknown", "07:00 Washing & dressing", "08:00 Unknown"]
  expect day_of("woke at 6, got out of bed, bus 7-8")[1] == "06:00 Washing & dressing"
}

test "a start and an end that are told in two entries make one" {
  expect day_of(
    "Breakfast 7-8, TV 8pm-10pm, went to bed at 10{each(" and slept until 6:30", ", slept all night")}"
  ) == day_with_night

  text = "Breakfast 7-8, started work at 9{each(", worked until 5", " and finished at 5")}"
  expect day_of(text, Settings { gap_limit: each(240, 0) })
    == ["04:00 Unknown", "07:00 Eating", "08:00 Unknown", "09:00 Paid work", "17:00 Unknown"]
  expect uncoded_phrases(code_diary(text, phrasebook, Settings {}).entries) == []
}

test "getting home joins nothing, and finishing only joins what was started" {
  expect day_of(
    "Breakfast 7-8, {each("bus at 8, home at 6pm", "drove to work at 8, finished at 5")}"
  ) == ["04:00 Unknown", "07:00 Eating", "08:00 Unknown"]
}

// Up to 16 hours.
type Length = Int where 1 <= it <= 960

test "an activity keeps a start and an end that were told apart, whatever the gap limit" (
  start: Morning,
  length: Length,
  link: u8,
  settings: Settings,
) {
  (begun, ended, name) = each(
    ("started work", "worked until", "Paid work"),
    ("got to the office", "I was in meetings till", "Paid work"),
    ("got to the bus", "train until", "Travel"),
    ("went to bed", "slept until", "Sleep"),
    ("began the ironing", "finished ironing at", "Housework"),
    ("began the ironing", "finished at", "Housework"),
    ("my lecture started", "I finished by", "Study"),
  )

  (from, to) = (start + 120, start + 120 + min(length, 1320 - start))
  first_half = each("{begun} at {exactly(from)}", "at {exactly(from)} {begun}")
  joint = pick([",", " and", ".", "\n", ", then"], link)
  text = "tea 6am-6:05am, {first_half}{joint} {ended} {exactly(to)}"
  coded = code_diary(text, phrasebook, Settings { ..settings, stretches_ends: false })
  expect done_between(coded, 365, from) == ["Unknown"] and done_between(coded, from, to) == [name]
  expect done_between(coded, to, 2880).all(it => it == "Unknown")
}

test "the night is an end too, whatever the gap limit" (
  bedtime: Morning,
  link: u8,
  settings: Settings,
) {
  from = bedtime + 720
  ending = pick([" and slept", ", slept", ". Asleep"], link) + each(" all night", " for the night")
  coded = code_diary("tea 6am-6:05am, went to bed at {exactly(from)}{ending}", phrasebook, settings)
  expect done_between(coded, from, 2880) == ["Sleep"]
}

test "no other two entries are joined over a long gap" (start: Morning, length: Length, link: u8) {
  (from, to) = (exactly(start), exactly(start + length))
  (first, second) = each(
    ("worked at {from}", "read until {to}"),
    ("juggled at {from}", "pottered until {to}"),
    ("worked at {from}", "read, worked until {to}"),
    ("worked at {from}", "finished at {to}"),
    ("started work at {from}", "read, finished at {to}"),
    ("started driving at {from}", "home at {to}"),
    ("worked at {from}", "worked at {to}"),
  )

  text = "{first}{pick([",", " and", "."], link)} {second}"
  expect day_of(text, Settings { gap_limit: 0 }) == ["04:00 Unknown"]
}

test "an entry that already has an end isn't given another" {
  first = each("started work 9-11", "started work at 9 for 2 hours")
  expect day_of("{first}, {each("finished at 5", "worked until 5", "finished work at 5")}")
    == ["04:00 Unknown", "09:00 Paid work", "11:00 Unknown"]
}

test "a waking doesn't lengthen a sleep whose start and length were told" {
  expect day_of("tea 7-8, nap at 1pm for 20 minutes, got up at 7pm")[3..]
    == ["13:00 Sleep", "13:20 Unknown"]
  expect day_of("bus at 5:06pm for 191 minutes, finished bus at 8:18pm", Settings { gap_limit: 0 })
    == ["04:00 Unknown", "17:10 Travel", "20:10 Unknown"]
}

test "an end that comes by the time that a stated length runs out is that entry's end" {
  (start, pm) = (each("9", "9am"), each("", "pm"))
  (end, expected) = each(("5", "17:00"), ("4:50", "16:50"), ("5:10", "17:10"))
  expect day_of("worked at {start} for 8 hours, finished work at {end}{pm}", Settings {
    gap_limit: 720,
  })[1..] == ["09:00 Paid work", "{expected} Unknown"]

  expect day_of("slept at 11pm for {each(7, 8, 9)} hours, up at 7, tea 7:20-8")[..2]
    == ["04:00 Sleep", "07:00 Washing & dressing"]
  expect day_of("slept at 9 for 13 hours, up at 10am")[..2] == ["04:00 Sleep", "10:00 Unknown"]
}

test "a length with no start is counted back from the end that follows it" {
  expect day_of("tea 7-8, worked for 2 hours, finished work at 5", Settings { gap_limit: 0 })[2..]
    == ["08:00 Unknown", "15:00 Paid work", "17:00 Unknown"]
}

test "a joined entry keeps what went on in either half" {
  expect day_of("started work at 9 while minding the baby, worked and listened to music until 5")[1]
    == "09:00 Paid work + Childcare + Radio & music"
  expect day_of("started work at 9, finished at 5 with the radio on")[1]
    == "09:00 Paid work + Radio & music"
}

test "the words of the second half don't move the start to the evening" {
  expect day_of("started work at 9, worked into the evening until 7")
    == ["04:00 Unknown", "09:00 Paid work", "19:00 Unknown"]
}

test "getting out of bed never starts a sleep, even in words that aren't a waking" {
  expect day_of("{each("Finally got out of bed", "got out of bed as usual")} at 7, bus 7:20-8")[..2]
    == ["04:00 Unknown", "07:00 Washing & dressing"]
}

test "an end that's told again, a little earlier, isn't half a day later" {
  expect day_of("worked 9-5, finished work at 4:50", Settings { gap_limit: 720 })
    == ["04:00 Unknown", "09:00 Paid work", "17:00 Unknown"]
  expect day_of("slept 11-7, woke at 6:50, breakfast 7:30-8, work 9-5")[1..]
    == ["07:00 Unknown", "07:30 Eating", "08:00 Unknown", "09:00 Paid work", "17:00 Unknown"]
}

test "finishing something else at the same time isn't dropped in silence" {
  coded = code_diary("breakfast 6:30-7, finished work at 7", phrasebook, Settings {})
  expect doubts(coded).has(:no_room("finished work at 7"))
}

type Earlier = Int where 0 <= it <= 120

test "telling an end again, up to two hours earlier, moves nothing that comes after it" (
  start: Morning,
  earlier: Earlier,
  is_exact: Bool,
  gap_limit: GapLimit,
) {
  end = start + 300
  (words, again, name) = each(
    ("worked", "finished work at", "Paid work"),
    ("worked", "worked until", "Paid work"),
    ("meeting", "left work at", "Paid work"),
    ("bus", "home at", "Travel"),
    ("napped", "woke at", "Sleep"),
  )

  times = [end, end - earlier, end + 60, end + 120].map(time => if is_exact {
    exactly(time)
  } else {
    loosely(time)
  })

  first = each("{exactly(start)} until {times[0]}", "at {exactly(start)} for 5 hours")
  text = "{words} {first}, {again} {times[1]}, swam {times[2]}-{times[3]}"
  coded = code_diary(text, phrasebook, Settings { gap_limit })
  expect done_between(coded, start, end - 120) == [name]
  expect done_between(coded, end + 60, 2880) == ["Exercise", "Unknown"]
  expect done_between(coded, end + 60, end + 120) == ["Exercise"]
}

test "a sleep that lasts all night doesn't end the same evening" {
  expect day_of("dinner 5-6, bed at 6:30 for the night, up at 7").last() == "18:30 Sleep"
  expect day_of("work 9-5, slept all night, up at 7", Settings { gap_limit: 720 }).last()
    == "17:00 Sleep"
  expect day_of("bed at 6:30pm for the night, up at 7") == ["04:00 Sleep", "07:00 Unknown"]
}

test "the rest of the day, or a night that opens the diary, may end before midnight" {
  expect day_of("worked at 9 for the rest of the day, finished work at 5").last() == "17:00 Unknown"
  expect day_of("slept all night, up at 7") == ["04:00 Sleep", "07:00 Unknown"]
}

test "what lasts all night goes on past midnight, whatever bare hour ends it" (
  bedtime: Morning,
  woke: Morning,
  settings: Settings,
) {
  (from, to) = (bedtime + 720, woke + 1440)
  night = each(
    "bed at {exactly(from)} for the night, up at",
    "bed at {exactly(from)}, slept all night, woke at",
    "slept at {exactly(from)} overnight until",
  )

  coded = code_diary("tea 6am-6:05am, {night} {loosely(to)}", phrasebook, settings)
  expect done_between(coded, from, to) == ["Sleep"]
}

test "putting the kids to bed for the night doesn't take the night" {
  expect day_of("Dinner 6pm-7pm, put the kids to bed at 7pm for the night, TV 8-10")[1..]
    == ["18:00 Eating", "19:00 Childcare", "20:00 TV & screens", "22:00 Unknown"]
}

test "\"for the night\" leaves anything but a sleep as it is without those words" {
  doing = each("put the kids to bed", "let the cat out", "locked up", "got home", "finished work")
  told = each(
    "{doing} at 7pm #",
    "{doing} # at 7pm",
    "{doing} at 7pm, #",
    "{doing} #",
    "{doing} # 7pm-7:30",
    "{doing} at 7pm #, {doing} until 7:30",
    "{doing} at 7pm while the baby slept #",
  )

  day = "dinner 6pm-6:30pm, {told}, tv 8-10"
  expect day_of(day.replace("#", "for the night")) == day_of(day.replace("#", ""))
}

test "\"all night\" ends any activity" {
  night = each("all night", "overnight", "for the night, all night")
  expect day_of("tea 6pm-7pm, worked from 8pm {night}").last() == "20:00 Paid work"
}
