import random
import ./diary_helpers { day_of, done_between, exactly, loosely, phrasebook, typical_but }
import ./figures/assumptions { assumptions }
import ./figures/bands { as_written, with_ends }
import ./figures/doubts { Doubt, doubts }
import ./rules/habits { Habit }

test "the brief's example, once a later time closes it" {
  expect day_of("up at seven, cooked while minding the baby, then bus to work. Worked 9 to 5.") == [
    "04:00 Sleep",
    "07:00 Cooking + Childcare",
    "08:00 Travel",
    "09:00 Paid work",
    "17:00 Unknown",
  ]
}

test "the brief's example alone leaves a gap that's too long to fill" {
  expect day_of("up at seven, cooked while minding the baby, then bus to work")
    == ["04:00 Sleep", "07:00 Unknown"]
}

test "the night is a gap like any other, unless both of its ends are given" {
  expect day_of("up at 7", Settings { gap_limit: 170 }) == ["04:00 Unknown"]
  expect day_of("bed at 11, up at 7", Settings { gap_limit: 0 }) == ["04:00 Sleep", "07:00 Unknown"]
  expect day_of("tv 9-11pm, bed") == ["04:00 Unknown", "21:00 TV & screens", "23:00 Unknown"]
  expect day_of("tv 9-11pm, bed, up at 7").last() == "23:00 Unknown"
  expect day_of("tv 9-11pm, bed at 11, up at 7").last() == "23:00 Sleep"
}

test "the time between waking and the next thing is spent getting up" {
  expected: List<Text> = [
    "04:00 Sleep",
    "07:00 Washing & dressing",
    "07:30 Eating",
    "08:00 Unknown",
  ]
  expect day_of("07:00 wake up\n07:30-08:00 breakfast") == expected
  expect day_of("23:00-07:00 sleep\n07:00 got up\n07:30-08:00 breakfast") == expected
  expect day_of("up at 7, breakfast 7-8") == ["04:00 Sleep", "07:00 Eating", "08:00 Unknown"]
}

test "finishing and getting home are ends" {
  expect day_of("started work at 9, left work at 5, home at 5:40")
    == ["04:00 Unknown", "09:00 Paid work", "17:00 Travel", "17:40 Unknown"]
  expect day_of("bus at 8, home at 6pm") == ["04:00 Unknown"]
}

test "a second activity after and is kept" {
  expect day_of("cooked and ate 6-7pm")[1] == "18:00 Cooking + Eating"
  expect day_of("ate watching TV 6-7pm")[1] == "18:00 Eating + TV & screens"
  expect day_of("ate fish and chips 6-7pm")[1] == "18:00 Eating"
  expect day_of("worked 9-5 while minding the baby & listening to music")[1]
    == "09:00 Paid work + Childcare + Radio & music"
}

test "dinner is in the evening" {
  expect day_of("breakfast 7:30-8, dinner 8 to 9")[3] == "20:00 Eating"
  expect day_of("breakfast 7:30-8, made supper 8 to 9")[3] == "20:00 Cooking"
}

test "a lunch that's said to be at night stays there" {
  expect day_of("tea 6pm-7pm, work 8pm-3am, lunch {each("11pm-12", "11-12am")}")[4]
    == "23:00 Eating + Paid work"
}

test "a lunch that ends before the last entry did isn't run on into the night" {
  expect day_of("work 9-5, lunch until 1, tv 8-10", Settings { gap_limit: 720 })[2..]
    == ["17:00 Unknown", "20:00 TV & screens", "22:00 Unknown"]
}

test "lunch is in the daytime, even after shopping for dinner" {
  expect day_of("Work 9-6, lunch 12-1") == [
    "04:00 Unknown",
    "09:00 Paid work",
    "12:00 Eating + Paid work",
    "13:00 Paid work",
    "18:00 Unknown",
  ]
  expect day_of("Breakfast 7-8, shopped for dinner 10-11, lunch 12-1") == [
    "04:00 Unknown", "07:00 Eating", "08:00 Unknown", "10:00 Shopping & errands", "11:00 Unknown",
    "12:00 Eating", "13:00 Unknown",
  ]
}

// From 11:00 to 3:59 p.m.
type Lunchtime = Int where 660 <= it < 960

test "a lunch with bare hours is in the daytime, however late the entry before it ends" (
  time: Lunchtime,
  overtime: u8,
  start_hour: Hour,
) {
  lunch = each("lunch", "ate my lunch", "had a sandwich for Lunch")
  (told, from) = each(
    ("{lunch} {loosely(time)}-{loosely(time + 30)}", time),
    ("{lunch} at {loosely(time)} for 30 minutes", time),
    ("{lunch} {loosely(time - 30)}-{loosely(time)}", time - 30),
    ("{lunch} for 30 minutes until {loosely(time)}", time - 30),
    ("coffee at {loosely(time - 30)}, {lunch} until {loosely(time)}", time - 30),
  )

  text = "work 7am-{exactly(1020 + Int(overtime))}, {told}"
  coded = code_diary(text, phrasebook, Settings { start_hour })
  expect done_between(coded, from, from + 30) == ["Eating + Paid work"]
}

test "naming a meal moves nothing that isn't eating or cooking" (start_hour: Hour, quarters: u8) {
  from = 15 * Int(quarters)
  times = "{loosely(from)}-{loosely(from + 30)}"
  before = each("breakfast 7-8,", "work 9-6,", "woke up and")
  (doing, meal) = (each("shopped", "juggled and drove out"), each("dinner", "supper", "lunch"))
  settings = Settings { start_hour }
  expect code_diary("{before} {doing} for {meal} {times}", phrasebook, settings).timings
    == code_diary("{before} {doing} {times}", phrasebook, settings).timings
}

test "a time that can't be read is noticed" {
  entries = read_entries("tea at 7:75, bus at 25, watched 2 films at 8", phrasebook, 240, 240)
  expect entries.map(entry => entry.has_unread_time()) == [true, true, false]
}

const vocabulary: List<Text> = [
  "up", "slept", "bed", "home", "finished", "work", "dinner", "é", "at", "until", "from", "to", "-",
  "for", "7", "11", "3:30", "04:00", "24:00", "0", "9999", "am", "pm", "half", "past", "ten",
  "hours", "min", "all night", "while", "and", "with", "on", "in the background", "after", "then",
  ",", ".", "\n", ", woke at 6,", ", up at 7,", "again", "next day", "out of bed", "started", "I",
  "lunch", "nap", "during", "for the night", "10", "m", "worked 9-5 while", "for an hour",
  "before", "just", "but", "when I finished", "stopped", "no", "didn't", "at the same time",
  "until lunch at 12", "got home from", ", tv 7pm-11pm,", ". While working I",
  "back from", "straight", "shortly after", ", work 8-4,", ", bed at 10",
]

test "any jumble of a diary's words makes a whole day" (picks: List<u8>, settings: Settings) {
  text = picks.map(pick => vocabulary[Int(pick) % vocabulary.size]).join(" ")
  expect code_diary(text, phrasebook, settings).day.slots.size == 144
}

fn names(doubt: Doubt, written: Str) -> Bool {
  match doubt {
    :unplaced(_, waiting) => waiting.has(written)
    :no_room(words) | :outside_day(words) => words == written
    else => false
  }
}

test "long jumbles can be coded and drawn too" {
  set_time_limit(2m)
  var rng = random.new(1)
  for _ in 0..500 {
    text = List.filled_by(rng.below(40), _ => vocabulary[rng.below(vocabulary.size)]).join(" ")
    coded =
      code_diary(text, phrasebook, Settings { stretches_ends: true, start_hour: rng.below(7) })
    expect not as_written(coded).main.is_empty() and not with_ends(coded).main.is_empty()

    // An entry that got no time is never dropped in silence, unless it's a waking and nothing more.
    timeless = coded.day.placements.count(it => (it.span()?.length() else 0) == 0)
    is_all_placed =
      timeless == coded.entries.count(it => it.is_bare_waking and it.mentions().is_empty())
    expect is_all_placed
      or doubts(coded).any(doubt => doubt is :unplaced(_, _) | :no_room(_) | :outside_day(_))
    for at, entry in coded.entries {
      has_time = (coded.day.placements[at].span()?.length() else 0) > 0
      expect has_time or entry.is_bare_waking or doubts(coded).any(it => names(it, entry.written))
    }
  }
}

test "with timings too, a jumble is coded, and without them nothing is assumed" (
  seed: u32,
  settings: Settings,
  habit: Habit,
) {
  set_time_limit(2m)
  var rng = random.new(seed)
  phrases =
    typical_but(["110", "120", "210"][rng.below(3)], usual: habit.usual, limit: habit.own_limit)
  for _ in 0..10 {
    text = List.filled_by(rng.below(40), _ => vocabulary[rng.below(vocabulary.size)]).join(" ")
    (timed, plain) = (code_diary(text, phrases, settings), code_diary(text, phrasebook, settings))
    expect not with_ends(timed).main.is_empty()
    for at, entry in timed.entries {
      has_time = (timed.day.placements[at].span()?.length() else 0) > 0
      expect has_time or entry.is_bare_waking or doubts(timed).any(it => names(it, entry.written))
    }

    for at in 0..plain.entries.size { expect assumptions(plain, at) == [] }
  }
}

test "any text at all makes a whole day" (text: Text) {
  expect code_diary(text, phrasebook, Settings {}).day.slots.size == 144
}

test "a second range after \"and\" is more of the same activity" {
  expect day_of("worked 9-12 and 1-5, then read, dinner 7-8")[1..5]
    == ["09:00 Paid work", "12:00 Unknown", "13:00 Paid work", "17:00 Reading & hobbies"]
  expect day_of("worked 9-12 and from 1 to 5, I read")[3] == "13:00 Reading & hobbies"
}

test "a time with no words is listed to check" {
  coded = code_diary("worked 4am-12pm. 12pm-4am", phrasebook, Settings {})
  expect doubts(coded) == [:wordless("12pm-4am")]
}

test "an entry that has time but no activity is never passed in silence" (picks: List<u8>) {
  set_time_limit(2m)
  pieces = [
    "worked", "9-12", "at 1", "until 5", "for an hour", "and", "the", ",", ".", "while", "up",
  ]
  text = picks.map(pick => pieces[Int(pick) % pieces.size]).join(" ")
  coded = code_diary(text, phrasebook, Settings { gap_limit: 720 })
  for at, entry in coded.entries {
    has_time = (coded.day.placements[at].span()?.length() else 0) > 0
    if not has_time or entry.mentions().any(it => it.found is not none) { continue }
    expect doubts(coded).any(doubt => doubt is :uncoded(_) or doubt == :wordless(entry.written))
  }
}

test "the journey home waits for work to end" {
  expect day_of("Worked 9-5, lunch 1-2, home at 5:40") == [
    "04:00 Unknown", "09:00 Paid work", "13:00 Eating + Paid work", "14:00 Paid work",
    "17:00 Travel", "17:40 Unknown",
  ]
  expect day_of("Work 9-5, lunch 12-1, shopping until 3")[3..]
    == ["13:00 Paid work + Shopping & errands", "15:00 Paid work", "17:00 Unknown"]
}
