import random
import ../diary { Settings, code_diary }
import ../diary_helpers { Morning, day_of, done_between, exactly, loosely, phrasebook, pick }

// From 6 a.m., the latest that a day can start, to 10 a.m.
type EarlyMorning = Int where 360 <= it <= 600
type Pause = Int where 1 <= it <= 300

const wakings: List<Text> = [
  "up", "was up", "got up", "Get up", "woke", "I woke up", "wake", "wake up", "was awake", "alarm",
  "got out of bed", "Out of bed", "get out of bed",
]

const riders: List<Text> = [
  "", "again", "early", "late", "the next morning", "next day", "early the next day",
  "again next morning",
]

// The waking, with its time in one of the places where people put it.
fn told(form: u8, rider: u8, order: u8, time: Str, activity: Str = "") -> Text {
  (waking, more) = (pick(wakings, form), pick(riders, rider))
  match order % 3 {
    0 => "{waking} {more} {activity} at {time}"
    1 => "{waking} at {time} {more} {activity}"
    else => "{time} {waking} {more} {activity}"
  }
}

test "getting out of bed is a waking, and so is one that goes on with an activity" {
  expect day_of("Got out of bed at 7, breakfast 7:30-8")
    == ["04:00 Sleep", "07:00 Washing & dressing", "07:30 Eating", "08:00 Unknown"]
  expect day_of("7am woke up and cooked, breakfast 7:30-8")
    == ["04:00 Sleep", "07:00 Cooking", "07:30 Eating", "08:00 Unknown"]
}

test "a waking on the next morning ends the night" {
  expect day_of("Breakfast 7-8, TV 8pm-10pm, went to bed at 10, got up at 7 the next morning")
    == ["04:00 Unknown", "07:00 Eating", "08:00 Unknown", "20:00 TV & screens", "22:00 Sleep"]
}

test "waking someone else isn't a waking" {
  expect day_of("Woke the kids at 7, breakfast 7:30-8")
    == ["04:00 Unknown", "07:00 Childcare", "07:30 Eating", "08:00 Unknown"]
}

test "every form of waking ends the morning's sleep, and what it goes on with starts then" (
  form: u8,
  rider: u8,
  order: u8,
  woke: Morning,
) {
  (activity, expected) = each(
    ("", "Washing & dressing"),
    ("and cooked", "Cooking"),
    ("& I read while listening to music", "Reading & hobbies + Radio & music"),
    ("and juggled", "Unknown"),
  )

  night = each("", "bed at 10,")
  waking = told(form, rider, order, each(exactly(woke), loosely(woke)), activity)
  text = "{night} {waking}, bus {exactly(woke + 20)}-1pm"
  coded = code_diary(text, phrasebook, Settings { gap_limit: 720 })

  // Only "next" can tell that 10:30 isn't half an hour after going to bed.
  if night != "" and woke > 600 and not waking.contains("next") and not waking.contains("am") {
    return
  }

  expect done_between(coded, 0, woke) == ["Sleep"]
  expect done_between(coded, woke, woke + 20) == [expected]
}

test "every form of waking ends the last night, whatever the gap limit" (
  form: u8,
  rider: u8,
  order: u8,
  woke: Morning,
  settings: Settings,
) {
  waking = told(form, rider, order, exactly(woke + 110))
  coded = code_diary("tv 8pm-10pm, went to bed at 10, {waking}", phrasebook, Settings {
    ..settings,
    stretches_ends: false,
  })

  expect done_between(coded, 0, 2880) == ["Unknown", "TV & screens", "Sleep"]
}

test "no form of waking someone else puts the respondent to sleep" (rider: u8, order: u8) {
  form = each(
    "woke the kids",
    "woke up the kids",
    "got the kids up",
    "got the kids out of bed",
    "the baby woke",
  )
  text = "{form} {pick(riders, rider)} {pick(["", "and cooked"], order)} at 7, bus 8-9"
  expect day_of(text)[0] == "04:00 Unknown" and day_of(text)[1].starts_with("07:00 Childcare")
}

test "the next morning settles which half of the day the night's ends are in" {
  expect day_of("breakfast 7-8, went to bed at 10, got up at 11 the next morning").last()
    == "22:00 Sleep"
  expect day_of("went to bed at 10, got up at 7 the next morning")
    == ["04:00 Sleep", "07:00 Unknown"]
  expect day_of("bed at 3, got up at 1 next day") == ["04:00 Sleep", "13:00 Unknown"]
  expect day_of("bed at 9, got up at 12 the next morning") == ["04:00 Sleep", "12:00 Unknown"]
}

test "the next morning isn't this one, unless the diary opened on the night before" {
  expect day_of(
    each("up at 7, worked, got up at 8 the next morning", "up at 7, worked, bed, up at 8 next day")
  ) == ["04:00 Sleep", "07:00 Unknown"]
  expect day_of("bed at 10, woke at 6, read, got up at 7 the next morning")
    == ["04:00 Sleep", "06:00 Reading & hobbies", "07:00 Unknown"]
}

test "what a waking goes on with keeps its own end" {
  expect day_of(
    each(
      "woke up and cooked 7-8",
      "7am woke up and cooked for an hour",
      "woke and got up and cooked 7-8",
    )
  ) == ["04:00 Sleep", "07:00 Cooking", "08:00 Unknown"]
}

test "what a waking goes on with starts at the waking, whatever its words" {
  expect day_of("7am woke up and finished my essay, bus 8-9")[1] == "07:00 Study"
  expect day_of("7am woke up and woke the kids, bus 8-9")[..2] == ["04:00 Sleep", "07:00 Childcare"]
  expect day_of("slept at 9am, woke up and made dinner at 5, bus 6-7")[1..3]
    == ["09:00 Sleep", "17:00 Cooking"]
}

test "waking and getting out of bed together are one waking" {
  expect day_of("7am woke up and got out of bed, lunch 11-12")[..2]
    == ["04:00 Sleep", "07:00 Unknown"]
}

test "getting up that the respondent described is an entry like any other" {
  expect day_of(each("got up 7-8", "got out of bed 7-8", "Got out of bed at 7 for an hour"))
    == ["04:00 Unknown", "07:00 Washing & dressing", "08:00 Unknown"]
  expect day_of("woke at 6, got out of bed, bus 7-8")[1] == "06:00 Washing & dressing"
}

test "getting out of bed never starts a sleep, even in words that aren't a waking" {
  expect day_of("{each("Finally got out of bed", "got out of bed as usual")} at 7, bus 7:20-8")[..2]
    == ["04:00 Unknown", "07:00 Washing & dressing"]
}

test "a waking doesn't lengthen a sleep whose start and length were told" {
  expect day_of("tea 7-8, nap at 1pm for 20 minutes, got up at 7pm")[3..]
    == ["13:00 Sleep", "13:20 Unknown"]
  expect day_of("bus at 5:06pm for 191 minutes, finished bus at 8:18pm", Settings { gap_limit: 0 })
    == ["04:00 Unknown", "17:10 Travel", "20:10 Unknown"]
}

test "getting up fills the time to the next start only if that's 30 minutes or less" {
  expect day_of("Up at 7, lunch 11-12")
    == ["04:00 Sleep", "07:00 Unknown", "11:00 Eating", "12:00 Unknown"]
  expect day_of("Up at 7, breakfast 7:40-8")
    == ["04:00 Sleep", "07:00 Unknown", "07:40 Eating", "08:00 Unknown"]
  expect day_of("Up at 7, breakfast 7:30-8")
    == ["04:00 Sleep", "07:00 Washing & dressing", "07:30 Eating", "08:00 Unknown"]
}

test "the time after a waking is getting up if it's short, and else a gap like any other" (
  woke: EarlyMorning,
  drawn: Pause,
  settings: Settings,
) {
  pause = each(drawn, 30, 31)
  night = each("Up", "Bed at 11pm, got up", "Slept 11pm-{exactly(woke)}, woke")
  next = woke + pause
  coded = code_diary("{night} at {exactly(woke)}, bus {exactly(next)}-6pm", phrasebook, settings)

  expected = if pause <= min(30, settings.gap_limit) { "Washing & dressing" } else { "Unknown" }
  expect done_between(coded, woke, next) == [expected]
}

test "no diary gets over 30 minutes of washing and dressing at a time without telling of any" (
  seed: u32,
  settings: Settings,
) {
  things = ["up", "woke", "woke", "bed", "read", "home", "finished work"]
  var rng = random.new(seed), time = rng.below(600), told = List<Text>()
  for _ in 0..8 {
    time += rng.below(if rng.below(2) == 0 { 45 } else { 400 }) - 5
    clock = exactly(time + 1440)
    times = [
      "at {clock}",
      "at {clock}",
      "at {clock.trim_suffix("pm")}",
      "until {clock}",
      "for 20 min",
      "",
    ]
    told.push("{things[rng.below(things.size)]} {times[rng.below(times.size)]}")
  }

  coded = code_diary(told.join(", "), phrasebook, settings)
  washing = phrasebook.find("got up")?.activity
  for at, entry in coded.entries {
    if entry.activities().main != washing { continue }
    expect (coded.day.placements[at].span()?.length() else 0) <= 30
  }
}

test "the next start is the next in the day, and an end isn't one" {
  expect day_of("up at 7, work 9-5, breakfast 7:20am-8am")[1..3]
    == ["07:00 Washing & dressing", "07:20 Eating"]
  expect day_of("up at 7, finished breakfast at 8")
    == ["04:00 Sleep", "07:00 Eating", "08:00 Unknown"]
}

test "the 30 minutes count from the waking, even across the edge of the day" {
  expect day_of("up at 3:50, tea 4:20-5")[0] == "04:00 Washing & dressing"
  expect day_of("up at 3:40, tea 4:20-5")[0] == "04:00 Unknown"
  expect day_of("tv 9-11pm, bed at 11, up at 3:40, tea at 4:10").last()
    == "03:40 Washing & dressing"
  expect day_of("tv 9-11pm, bed at 11, up at 3:40, tea at 4:20").last() == "03:40 Unknown"
}

test "a bare hour after a waking is later than the waking" {
  expect day_of("bed at 11, up at 7, tea 5-6")[2] == "17:00 Eating"
}

test "a second waking soon after the first ends no sleep" {
  after: List<Text> = ["07:00 Washing & dressing", "07:30 Eating", "08:00 Unknown"]
  expect day_of("Woke at 6, got up at 7, breakfast 7:30-8")
    == ["04:00 Sleep", "06:00 Unknown"] + after
  expect day_of("Woke at 6, read in bed, got up at 7, breakfast 7:30-8")
    == ["04:00 Sleep", "06:00 Reading & hobbies"] + after
}

test "the time between two wakings goes to what was written there, and is sleep only if it's long" (
  woke: EarlyMorning,
  drawn: Pause,
  stretches_ends: Bool,
) {
  pause = each(drawn + 1, 120, 121)
  again = woke + pause
  (nothing, reading) = (if pause <= 120 { "Unknown" } else { "Sleep" }, "Reading & hobbies")
  (between, expected): (Text, List<Text>) = each(
    ("", [nothing]),
    ("went back to sleep", ["Sleep"]),
    ("read", if pause <= 120 { [reading] } else { [reading, "Sleep"] }),
    ("read for {pause} minutes", [reading]),
    ("read until {exactly(again)}", [reading]),
  )

  told = "woke at {exactly(woke)}, {between}, got up at {exactly(again)}"
  (next, then) = each((30, "Washing & dressing"), (31, "Unknown"))
  settings = Settings { gap_limit: 720, stretches_ends }
  coded = code_diary("{told}, bus {exactly(again + next)}-6pm", phrasebook, settings)
  expect done_between(coded, 0, woke) == ["Sleep"]
  expect done_between(coded, woke, again) == expected
  if not stretches_ends { expect done_between(coded, again, again + next) == [then] }
}

test "only the last of several wakings is followed by getting up" (
  woke: EarlyMorning,
  drawn: Pause,
  stretches_ends: Bool,
) {
  (second, third) = (woke + drawn % 100 + 21, woke + drawn % 100 + 21 + each(drawn % 120 + 1, 120))
  reading = each("read at {exactly(woke + 20)}", "read {exactly(woke + 20)}-{exactly(second)}")
  told = "alarm at {exactly(woke)}, {reading}, woke at {exactly(second)}, up at {exactly(third)}"
  coded = code_diary("{told}, bus {exactly(third + 10)}-6pm", phrasebook, Settings {
    gap_limit: 720,
    stretches_ends,
  })

  expect done_between(coded, woke, third + 10)
    == ["Unknown", "Reading & hobbies", "Unknown", "Washing & dressing"]
}

test "a second waking parts what came before it from what came after" {
  expect day_of("woke at 6, read, got up at 7, cooked, work 9-5")[1..4]
    == ["06:00 Reading & hobbies", "07:00 Cooking", "09:00 Paid work"]
  expect day_of("woke at 6, got up at 7, cooked, work 9-5")[1..3]
    == ["06:00 Unknown", "07:00 Cooking"]
  expect day_of(
    each(
      "woke at 6, read at 6, got up at 7, lunch 11-12",
      "woke at 6, read for an hour, got up at 7, lunch 11-12",
    )
  )[1..4] == ["06:00 Reading & hobbies", "07:00 Unknown", "11:00 Eating"]
}

test "what was written between two wakings is still held to the gap limit" {
  expect day_of("slept 4-6, woke at 6, read, got up at 7", Settings { gap_limit: 50 })
    == ["04:00 Sleep", "06:00 Unknown"]
}

test "the two hours count from waking to waking, even outside the day" {
  expect day_of("woke at 3am, got up at 5, tea 5-6")[0] == "04:00 Unknown"
  expect day_of("woke at 1am, got up at 5, tea 5-6")[0] == "04:00 Sleep"
  expect day_of("tv 9-10pm, bed at 10, woke at 3, got up at 5").last() == "03:00 Unknown"
  expect day_of("tv 9-10pm, bed at 10, woke at 3, got up at 6").last() == "22:00 Sleep"
}

test "the next morning's waking doesn't repeat this morning's" {
  expect day_of("up at 7, tv 9pm-1am, up at 8").last() == "01:00 Sleep"
}

test "an aside of a second waking goes with the getting up" {
  expect day_of("woke at 6, got up at 7 while listening to the radio, tea 7:30-8")[1..3]
    == ["06:00 Unknown", "07:00 Washing & dressing + Radio & music"]
}

test "a waking just as a stated length runs out isn't half a day later" {
  expect day_of("woke at 5, read for 3 hours, got up at 8, tea 8:30-9")[1..4]
    == ["05:00 Reading & hobbies", "08:00 Washing & dressing", "08:30 Eating"]
}

test "sleep is stretched past a stated end, but not past a waking" {
  expect day_of("Up at 7, breakfast 8-9", Settings { stretches_ends: true })
    == ["04:00 Sleep", "07:00 Unknown", "08:00 Eating", "09:00 Unknown"]
  expect day_of("Slept until 7, breakfast 8-9", Settings { stretches_ends: true })
    == ["04:00 Sleep", "08:00 Eating", "09:00 Unknown"]
}

test "stretching adds nothing to a sleep once the respondent woke, however that's told" (
  woke: EarlyMorning,
  pause: Pause,
) {
  (time, earlier) = (exactly(woke), exactly(woke - 10))
  night = each(
    "up at {time}",
    "bed at 11pm, woke at {time}",
    "slept for 2 hours, up at {time}",
    "slept until {earlier}, got up at {time}",
    "slept 11pm-{time}, woke at {earlier}",
    "slept until {time}, woke at {earlier}",
    "slept 11pm-{time}, tea 5am-5:10am, up at {time}",
    "slept 4am-{time} while listening to music until {time}, up at {time}",
    "train 4am-{time} while dozing, woke at {time}",
    "up at {time}, slept 4am-{time}",
  )

  next = woke + 30 + pause
  settings = Settings { gap_limit: 720, stretches_ends: true }
  coded = code_diary("{night}, bus {exactly(next)}-6pm", phrasebook, settings)
  expect done_between(coded, woke, next) == ["Unknown"]
}

test "a waking doesn't stop a later sleep from being stretched, or anything else" {
  expect day_of("woke at 5, slept until 7, tea 8-9, bed at 11pm, up at 7", Settings {
    stretches_ends: true,
  })[..2] == ["04:00 Sleep", "08:00 Eating"]

  expect day_of("read 6-7, up at 7, tea 8-9", Settings { stretches_ends: true })[1..3]
    == ["06:00 Reading & hobbies", "08:00 Eating"]
}
