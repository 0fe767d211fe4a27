// Closing small holes, from the text on.
import random
import ./coding/phrases { Phrasebook }
import ./diary { Settings, code_diary }
import ./diary_helpers { day_of, first_codebook, phrasebook, to_check, typical, typical_but }
import ./figures/doubts { Doubt }
import ./figures/report { rounding_report }
import ./figures/sources { source_of }
import ./survey_model { Time, drawn_day, known }

const closing = Settings { closes_holes: true }

// Each activity's minutes before rounding, gained, lost and in slots.
fn report_of(text: Str) -> List<Text> {
  rounding_report([code_diary(text, typical, closing).day], first_codebook.activities.size)
    .map(line => {
      (name, tally) = (first_codebook.name_of(line.activity), line.tally)
      "{name} {tally.exact} +{tally.gained} -{tally.lost} {tally.rounded()}"
    })
}

test "a hole is closed even if a usual length ended the activity before it" {
  text = "Up at 6:30, shower, breakfast, drove to work at 7:50, work 8:20-5"
  expect day_of(text, closing, typical) == [
    "04:00 Sleep",
    "06:30 Washing & dressing",
    "07:00 Eating",
    "07:50 Travel",
    "08:20 Paid work",
    "17:00 Unknown",
  ]
  expect report_of(text).has("Eating 30 +20 -0 50")
  expect report_of(text).has("Unknown 680 +0 -20 660")
  expect day_of(text, phrases: typical)[2..5] == ["07:00 Eating", "07:30 Unknown", "07:50 Travel"]
}

test "three unknown slots are closed, and four aren't" {
  expect day_of("Breakfast 7-7:30, bus 8-8:30, work 9:10-5", closing, typical)[1..]
    == ["07:00 Eating", "08:00 Travel", "08:30 Unknown", "09:10 Paid work", "17:00 Unknown"]
}

test "a hole is measured in slots, and not in minutes" {
  text = "Breakfast 7-7:26, bus 8:04-8:30"
  expect day_of(text, closing, typical)[1..] == ["07:00 Eating", "08:00 Travel", "08:30 Unknown"]
  expect report_of(text)[..2] == ["Eating 26 +34 -0 60", "Travel 26 +4 -0 30"]
  expect day_of("Breakfast 7-7:24, bus 8:04-8:30", closing, typical)[1..]
    == ["07:00 Eating", "07:20 Unknown", "08:00 Travel", "08:30 Unknown"]
}

test "a hole stays unknown if an entry with no code has any time in it" {
  between = each(
    "juggled 7:30-7:50",
    "juggled",
    "juggled 7:49am-7:50am",
    "juggled 7:30-7:50 while juggling",
    "7:30-7:50",
  )
  expect day_of("Breakfast 7-7:30, {between}, bus 7:50-8:30", closing, typical)[1..]
    == ["07:00 Eating", "07:30 Unknown", "07:50 Travel", "08:30 Unknown"]
}

test "the entry with no code is still listed" {
  expect to_check("Breakfast 7-7:30, juggled 7:30-7:50, bus 7:50-8:30", closing, typical)
    == [Doubt.uncoded("juggled")]
}

test "an entry has no code if its main phrase has none, or if it has only uncoded asides" {
  expect day_of(
    "Breakfast 7-7:30, juggled 7:30-7:50 with the radio on, bus 7:50-8:30",
    closing,
    typical,
  )[1..4] == ["07:00 Eating", "07:30 Unknown + Radio & music", "07:50 Travel"]
  expect day_of("Breakfast 7-7:30 while juggling until 7:50, bus 7:50-8:30", closing, typical)[1..4]
    == ["07:00 Eating", "07:30 Unknown", "07:50 Travel"]
  expect day_of("Breakfast 7-7:32 while juggling, bus 7:50-8:30", closing, typical)[1..3]
    == ["07:00 Eating", "07:50 Travel"]
}

test "an entry with no code doesn't hold a hole open from beside it" {
  expect day_of("Breakfast 7-7:28, juggled 7:28-7:30, bus 7:50-8:30", closing, typical)[1..3]
    == ["07:00 Eating", "07:50 Travel"]
}

test "a hole straight after sleep stays unknown" {
  expect day_of("Woke at 6:40, got up at 7, breakfast 7:30-8", closing, typical)
    == ["04:00 Sleep", "06:40 Unknown", "07:00 Washing & dressing", "07:30 Eating", "08:00 Unknown"]
  expect day_of("Nap 1pm-2pm, tea 2:10pm-3pm", closing, typical)[1..4]
    == ["13:00 Sleep", "14:00 Unknown", "14:10 Eating"]
}

test "sleep is whatever has the code of “slept”, which may be nothing" {
  text = "dozed 1pm-2pm, tea 2:10pm-3pm"
  expect day_of(text, closing, Phrasebook([["dozed", "slept"], ["tea"]])).has("14:00 Unknown")
  expect not day_of(text, closing, Phrasebook([["dozed"], ["tea"]])).has("14:00 Unknown")
}

test "a hole at either end of the day stays unknown" {
  expect day_of("Read 4:20am-5am, TV 11pm-3:40am", closing, typical) == [
    "04:00 Unknown",
    "04:20 Reading & hobbies",
    "05:00 Unknown",
    "23:00 TV & screens",
    "03:40 Unknown",
  ]
}

test "the secondary activities before a hole aren't copied" {
  expect day_of(
    "Cooked 6pm-7pm while listening to the radio, dinner 7:20pm-8pm",
    closing,
    typical,
  )[1..] == ["18:00 Cooking + Radio & music", "19:00 Cooking", "19:20 Eating", "20:00 Unknown"]
}

test "a closed slot keeps its own secondary activities, apart from its new main one" {
  expect day_of(
    "Cooked 6pm-7pm while minding the baby until 7:10pm, dinner 7:20pm-8pm",
    closing,
    typical,
  )[1..4] == ["18:00 Cooking + Childcare", "19:10 Cooking", "19:20 Eating"]
  expect day_of("Worked 9am-10:03am, tea 10am-10:03am, bus 10:20am-11am", closing, typical)[1..5]
    == ["09:00 Paid work", "10:00 Paid work + Eating", "10:10 Paid work", "10:20 Travel"]
}

test "what's too brief to take a slot loses its minutes to the activity before the hole" {
  text = "Breakfast 7-7:30, phoned Mum 7:32-7:35, bus 7:40-8"
  expect day_of(text, closing, typical)[1..] == ["07:00 Eating", "07:40 Travel", "08:00 Unknown"]
  expect report_of(text) == [
    "Eating 30 +10 -0 40",
    "Travel 20 +0 -0 20",
    "Social life 3 +0 -3 0",
    "Unknown 1387 +0 -7 1380",
  ]
}

test "a gap over the limit that applies to it is never closed, however small it is" {
  open: List<Text> = ["07:00 Eating", "07:30 Unknown", "07:50 Travel"]
  text = "Breakfast 7-7:30, bus 7:50-8:30"
  expect day_of(text, Settings { ..closing, gap_limit: 10 }, typical)[1..4] == open
  expect day_of(text, Settings { ..closing, gap_limit: 20 }, typical)[1..3]
    == ["07:00 Eating", "07:50 Travel"]

  showered = "Breakfast 7-7:30, shower, bus 7:50-8:30"
  expect day_of(showered, closing, typical_but("130", limit: 19))[1..4] == open
}

test "a hole stays wholly unknown if only part of it is a gap over the limit" {
  expect day_of(
    "Breakfast 7-7:30, phoned Mum 7:40-7:42, bus 8-8:30",
    Settings { ..closing, gap_limit: 10 },
    typical,
  )[1..4] == ["07:00 Eating", "07:30 Unknown", "08:00 Travel"]
}

// The other drawn surveys have long gaps and high limits, and so few holes of each kind.
test "crowded diaries under low limits agree with the slow model" (seed: u32) {
  set_time_limit(2m)
  var rng = random.new(seed)
  for _ in 0..5 {
    settings = Settings {
      gap_limit: rng.below(60),
      stretches_ends: rng.below(4) == 0,
      closes_holes: true,
    }

    day = drawn_day(edit rng, "", known.map(it => it.code), settings, longest_step: 50)
    coded = code_diary(day.account.text, phrasebook, settings)
    slots = coded.day.slots.map(slot => Time {
      main: first_codebook.code_of(slot.main),
      secondary: slot.secondary.map(it => first_codebook.code_of(it)),
    })

    sources: List<Text> = List.filled_by(144, slot => source_of(coded, slot)?.name else "")
    expect (day.account.text, slots, sources) == (day.account.text, day.slots, day.sources)
  }
}
