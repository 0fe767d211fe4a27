import random
import ../diary { Settings, code_diary }
import ../diary_helpers { day_of, done_between, exactly, phrasebook }

// From 6 a.m., the latest that a day can start, to 10 a.m.
type Morning = Int where 360 <= it <= 600
type Pause = Int where 1 <= it <= 300

test "getting up fills the time to the next start only if that's 30 minutes or less" {
  expect day_of("Up at 7, lunch 11-12")
    == ["04:00 Sleep", "07:00 Unknown", "11:00 Eating", "12:00 Unknown"]
  expect day_of("Up at 7, breakfast 7:40-8")
    == ["04:00 Sleep", "07:00 Unknown", "07:40 Eating", "08:00 Unknown"]
  expect day_of("Up at 7, breakfast 7:30-8")
    == ["04:00 Sleep", "07:00 Washing & dressing", "07:30 Eating", "08:00 Unknown"]
}

test "the time after a waking is getting up if it's short, and else a gap like any other" (
  woke: Morning,
  drawn: Pause,
  settings: Settings,
) {
  pause = each(drawn, 30, 31)
  night = each("Up", "Bed at 11pm, got up", "Slept 11pm-{exactly(woke)}, woke")
  next = woke + pause
  coded = code_diary("{night} at {exactly(woke)}, bus {exactly(next)}-6pm", phrasebook, settings)

  expected = if pause <= min(30, settings.gap_limit) { "Washing & dressing" } else { "Unknown" }
  expect done_between(coded, woke, next) == [expected]
}

test "no diary gets over 30 minutes of washing and dressing at a time without telling of any" (
  seed: u32,
  settings: Settings,
) {
  things = ["up", "woke", "woke", "bed", "read", "home", "finished work"]
  var rng = random.new(seed), time = rng.below(600), told = List<Text>()
  for _ in 0..8 {
    time += rng.below(if rng.below(2) == 0 { 45 } else { 400 }) - 5
    clock = exactly(time + 1440)
    times = [
      "at {clock}",
      "at {clock}",
      "at {clock.trim_suffix("pm")}",
      "until {clock}",
      "for 20 min",
      "",
    ]
    told.push("{things[rng.below(things.size)]} {times[rng.below(times.size)]}")
  }

  coded = code_diary(told.join(", "), phrasebook, settings)
  washing = phrasebook.find("got up")?.activity
  for at, entry in coded.entries {
    if entry.activities().main != washing { continue }
    expect (coded.day.placements[at].span()?.length() else 0) <= 30
  }
}

test "the next start is the next in the day, and an end isn't one" {
  expect day_of("up at 7, work 9-5, breakfast 7:20am-8am")[1..3]
    == ["07:00 Washing & dressing", "07:20 Eating"]
  expect day_of("up at 7, finished breakfast at 8")
    == ["04:00 Sleep", "07:00 Eating", "08:00 Unknown"]
}

test "the 30 minutes count from the waking, even across the edge of the day" {
  expect day_of("up at 3:50, tea 4:20-5")[0] == "04:00 Washing & dressing"
  expect day_of("up at 3:40, tea 4:20-5")[0] == "04:00 Unknown"
  expect day_of("tv 9-11pm, bed at 11, up at 3:40, tea at 4:10").last()
    == "03:40 Washing & dressing"
  expect day_of("tv 9-11pm, bed at 11, up at 3:40, tea at 4:20").last() == "03:40 Unknown"
}

test "a bare hour after a waking is later than the waking" {
  expect day_of("bed at 11, up at 7, tea 5-6")[2] == "17:00 Eating"
}

test "a second waking soon after the first ends no sleep" {
  after: List<Text> = ["07:00 Washing & dressing", "07:30 Eating", "08:00 Unknown"]
  expect day_of("Woke at 6, got up at 7, breakfast 7:30-8")
    == ["04:00 Sleep", "06:00 Unknown"] + after
  expect day_of("Woke at 6, read in bed, got up at 7, breakfast 7:30-8")
    == ["04:00 Sleep", "06:00 Reading & hobbies"] + after
}

test "the time between two wakings goes to what was written there, and is sleep only if it's long" (
  woke: Morning,
  drawn: Pause,
  stretches_ends: Bool,
) {
  pause = each(drawn + 1, 120, 121)
  again = woke + pause
  (nothing, reading) = (if pause <= 120 { "Unknown" } else { "Sleep" }, "Reading & hobbies")
  (between, expected): (Text, List<Text>) = each(
    ("", [nothing]),
    ("went back to sleep", ["Sleep"]),
    ("read", if pause <= 120 { [reading] } else { [reading, "Sleep"] }),
    ("read for {pause} minutes", [reading]),
    ("read until {exactly(again)}", [reading]),
  )

  told = "woke at {exactly(woke)}, {between}, got up at {exactly(again)}"
  (next, then) = each((30, "Washing & dressing"), (31, "Unknown"))
  settings = Settings { gap_limit: 720, stretches_ends }
  coded = code_diary("{told}, bus {exactly(again + next)}-6pm", phrasebook, settings)
  expect done_between(coded, 0, woke) == ["Sleep"]
  expect done_between(coded, woke, again) == expected
  if not stretches_ends { expect done_between(coded, again, again + next) == [then] }
}

test "only the last of several wakings is followed by getting up" (
  woke: Morning,
  drawn: Pause,
  stretches_ends: Bool,
) {
  (second, third) = (woke + drawn % 100 + 21, woke + drawn % 100 + 21 + each(drawn % 120 + 1, 120))
  reading = each("read at {exactly(woke + 20)}", "read {exactly(woke + 20)}-{exactly(second)}")
  told = "alarm at {exactly(woke)}, {reading}, woke at {exactly(second)}, up at {exactly(third)}"
  coded = code_diary("{told}, bus {exactly(third + 10)}-6pm", phrasebook, Settings {
    gap_limit: 720,
    stretches_ends,
  })

  expect done_between(coded, woke, third + 10)
    == ["Unknown", "Reading & hobbies", "Unknown", "Washing & dressing"]
}

test "a second waking parts what came before it from what came after" {
  expect day_of("woke at 6, read, got up at 7, cooked, work 9-5")[1..4]
    == ["06:00 Reading & hobbies", "07:00 Cooking", "09:00 Paid work"]
  expect day_of("woke at 6, got up at 7, cooked, work 9-5")[1..3]
    == ["06:00 Unknown", "07:00 Cooking"]
  expect day_of(
    each(
      "woke at 6, read at 6, got up at 7, lunch 11-12",
      "woke at 6, read for an hour, got up at 7, lunch 11-12",
    )
  )[1..4] == ["06:00 Reading & hobbies", "07:00 Unknown", "11:00 Eating"]
}

test "what was written between two wakings is still held to the gap limit" {
  expect day_of("slept 4-6, woke at 6, read, got up at 7", Settings { gap_limit: 50 })
    == ["04:00 Sleep", "06:00 Unknown"]
}

test "the two hours count from waking to waking, even outside the day" {
  expect day_of("woke at 3am, got up at 5, tea 5-6")[0] == "04:00 Unknown"
  expect day_of("woke at 1am, got up at 5, tea 5-6")[0] == "04:00 Sleep"
  expect day_of("tv 9-10pm, bed at 10, woke at 3, got up at 5").last() == "03:00 Unknown"
  expect day_of("tv 9-10pm, bed at 10, woke at 3, got up at 6").last() == "22:00 Sleep"
}

test "the next morning's waking doesn't repeat this morning's" {
  expect day_of("up at 7, tv 9pm-1am, up at 8").last() == "01:00 Sleep"
}

test "an aside of a second waking goes with the getting up" {
  expect day_of("woke at 6, got up at 7 while listening to the radio, tea 7:30-8")[1..3]
    == ["06:00 Unknown", "07:00 Washing & dressing + Radio & music"]
}

test "a waking just as a stated length runs out isn't half a day later" {
  expect day_of("woke at 5, read for 3 hours, got up at 8, tea 8:30-9")[1..4]
    == ["05:00 Reading & hobbies", "08:00 Washing & dressing", "08:30 Eating"]
}

test "sleep is stretched past a stated end, but not past a waking" {
  expect day_of("Up at 7, breakfast 8-9", Settings { stretches_ends: true })
    == ["04:00 Sleep", "07:00 Unknown", "08:00 Eating", "09:00 Unknown"]
  expect day_of("Slept until 7, breakfast 8-9", Settings { stretches_ends: true })
    == ["04:00 Sleep", "08:00 Eating", "09:00 Unknown"]
}

test "stretching adds nothing to a sleep once the respondent woke, however that's told" (
  woke: Morning,
  pause: Pause,
) {
  (time, earlier) = (exactly(woke), exactly(woke - 10))
  night = each(
    "up at {time}",
    "bed at 11pm, woke at {time}",
    "slept for 2 hours, up at {time}",
    "slept until {earlier}, got up at {time}",
    "slept 11pm-{time}, woke at {earlier}",
    "slept until {time}, woke at {earlier}",
    "slept 11pm-{time}, tea 5am-5:10am, up at {time}",
    "slept 4am-{time} while listening to music until {time}, up at {time}",
    "train 4am-{time} while dozing, woke at {time}",
    "up at {time}, slept 4am-{time}",
  )

  next = woke + 30 + pause
  settings = Settings { gap_limit: 720, stretches_ends: true }
  coded = code_diary("{night}, bus {exactly(next)}-6pm", phrasebook, settings)
  expect done_between(coded, woke, next) == ["Unknown"]
}

test "a waking doesn't stop a later sleep from being stretched, or anything else" {
  expect day_of("woke at 5, slept until 7, tea 8-9, bed at 11pm, up at 7", Settings {
    stretches_ends: true,
  })[..2] == ["04:00 Sleep", "08:00 Eating"]

  expect day_of("read 6-7, up at 7, tea 8-9", Settings { stretches_ends: true })[1..3]
    == ["06:00 Reading & hobbies", "08:00 Eating"]
}
