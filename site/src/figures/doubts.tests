import ../diary { Hour, Settings, code_diary }
import ../diary_helpers { day_of, done_between, exactly, loosely, phrasebook, to_check }

test "a lunch with no end that takes the afternoon from work is listed" {
  expect day_of("Work 9-5, lunch at 1, bus 5-6")[2..4]
    == ["13:00 Eating + Paid work", "17:00 Travel"]
  expect to_check("Work 9-5, lunch at 1, bus 5-6") == [:takes_stated_time(240, "lunch at 1")]
  expect to_check("Work 9-5, lunch at 1, meeting 2-3") == []
}

type Minutes = Int where 1 <= it <= 200

test "inferred time is listed just when it takes over an hour from what was stated" (
  drawn: Minutes,
  stretches_ends: Bool,
) {
  minutes = each(drawn, 60, 61)
  (time, half) = (exactly(780 + minutes), exactly(780 + minutes / 2))
  (text, takes_it) = each(
    ("work 9-5, lunch at 1pm, meeting {time}-5pm", true),
    ("work 9-5, lunch 12pm-1pm, bus until {time}", true),
    ("work 9am-{half}, study 9am-{time}, lunch at 1pm, tv 5pm-6pm", true),
    ("lunch 12pm-1pm, bus, tv 5pm-6pm, work 9am-{time}", true),
    ("lunch 12pm-1pm, home at 5pm, tv 6pm-7pm, work 9am-{time}", true),
    ("work 9-5, coffee at 1pm, lunch until {time}", true),
    ("work 9-5, emails at 1pm, cooked for {minutes} minutes, tv 5pm-6pm", true),
    ("work 1pm-5pm, lunch at 12:30pm while listening to music 1pm-{time}", true),
    ("work 9-5, lunch at 1pm, lunch until {time}", false),
    ("work 9-5, lunch at 1pm for {minutes} minutes", false),
    ("juggled 9-5, lunch at 1pm, meeting {time}-5pm", true),
    ("work 9-5, shopping at 1pm, meeting {time}-5pm", false),
    ("work 9-5, emails at 1pm, meeting {time}-5pm", false),
    ("work 9-5, tv 9am-5pm, emails at 1pm, meeting {time}-5pm", false),
    ("lunch at 1pm while minding the baby 1pm-5pm, meeting {time}-5pm", false),
  )

  listed = to_check(text, Settings { stretches_ends }).filter(doubt => doubt is not :uncoded(_))
  expect listed.size == if takes_it and minutes > 60 { 1 } else { 0 }
}

test "a bare start that's put in the small hours is listed, and so is a range that ends as it starts" {
  expect day_of("Breakfast 7-8, TV 8pm-11pm, read 12-1")[5..]
    == ["00:00 Reading & hobbies", "01:00 Unknown"]
  expect to_check("Breakfast 7-8, TV 8pm-11pm, read 12-1")
    == [:doubtful_start(:small_hours, "read 12-1")]
  expect to_check("Breakfast 7-8, TV 8pm-11pm, read 12am-1am") == []
  expect to_check("tea 07:00-08:00, work 08:00-08:00") == [:ends_as_it_starts("work 08:00-08:00")]
  expect to_check("tea 7-8, work {each("8am-8pm", "8-8pm", "10:00-22:00", "22:00-10:00")}") == []
}

// From 11 p.m. to 5:30 a.m.
type Night = Int where 1380 <= it <= 1770

test "a start in the night is listed just when it's bare, before four, and not of sleep" (
  drawn: Night,
) {
  from = each(drawn, 1439, 1440, 1679, 1680)
  (words, is_sleep) =
    each(("read", false), ("worked while listening to music", false), ("napped", true))
  is_bare = each(true, false)
  start = if is_bare { loosely(from) } else { exactly(from) }
  text = "tea 7-8, tv 8pm-11pm, {words} at {start} for 20 minutes"
  is_listed = to_check(text, Settings { start_hour: 6 }) != []
  expect is_listed == (is_bare and not is_sleep and 1440 <= from < 1680)
}

test "a range is listed just when it ends as it starts" (minutes: Minutes, start_hour: Hour) {
  from = 420 + 4 * minutes
  to = from + each(0, 1, 719)
  range = each("{exactly(from)}-{exactly(to)}", "from {loosely(from)} to {loosely(to)}")
  text = "tea 6am-{exactly(from)}, {each("worked", "slept")} {range}"
  listed = to_check(text, Settings { start_hour })
    .filter(doubt => doubt is not :doubtful_start(:daytime_bedtime, _))
  expect (listed != []) == (from == to)
}

test "an aside that outlasts its entry is listed" {
  expect to_check("Worked 9-5 while minding the kids until 6")
    == [:no_main("minding the kids until 6")]
  expect to_check("Juggled 9-5 while minding the kids{each("", " for an hour")}")
    == [:uncoded("Juggled")]
  expect to_check("Worked 9-5 while minding the kids until 6, cooked 5-6") == []
}

test "a diary has something to check just when a secondary activity is left with no main one" {
  main = each("worked 9-5", "worked 9-11", "worked at 9", "juggled 9-5", "worked 9-10.")
  times = each("", "for 3 hours", "until 12", "until 6", "8am-10am", "from 10 to 12", "at 11")
  text = "tea 7-8, {main} while minding the kids {times}. Bus 12pm-1pm"
  settings = Settings { gap_limit: 720, stretches_ends: each(false, true) }
  minutes = code_diary(text, phrasebook, settings).day.minutes
  expect (to_check(text, settings) != [])
    == minutes.any(doing => doing.main is none and not doing.secondary.is_empty())
}

test "a waking in the daytime is listed, unless it's joined to a sleep's start" {
  text = "Breakfast 7-8, nap 1-1:20, got up at 4, dinner 6-7"
  expect day_of(text)[3..5] == ["13:00 Sleep", "16:00 Unknown"] and to_check(text).size == 1
  expect to_check("Breakfast 7-8, nap at 1pm, up at 2, dinner 6-7") == []
}

// From 8 a.m. to 11 p.m.
type Waking = Int where 480 <= it <= 1380

test "a waking is listed just when it gives sleep with no start between 09:00 and 21:00" (
  drawn: Waking,
  minutes: Minutes,
  start_hour: Hour,
) {
  set_time_limit(2m)
  woke = each(drawn, 540, 541, 1259 + minutes, 1260 + minutes)
  from = max(woke - minutes, 420)
  (before, is_joined) = each(
    ("read 6am-{exactly(from)}", false),
    ("napped 6am-{exactly(from)}", false),
    ("read 6am-{exactly(from)}, dozed", false),
    ("read 6am-{exactly(from)}, nap at {exactly(from)}", true),
    ("read 6am-{exactly(from)}, slept until {exactly(woke)}", true),
  )

  text = "{before}, {each("got up", "woke and swam")} at {exactly(woke)}, tea 1am-2am"
  settings = Settings { gap_limit: 720, start_hour: max(start_hour, 3) }
  expect done_between(code_diary(text, phrasebook, settings), from, woke) == ["Sleep"]
  listed = to_check(text, settings).filter(doubt => doubt is not :unplaced(_, _))
  expect listed.size == if not is_joined and woke > 540 and from < 1260 { 1 } else { 0 }
}

test "a waking isn't listed if it's the first entry, or ends no sleep" {
  expect to_check(
    each("up at 11, tea 11-12", "slept, up at 11", "woke at 10, got up at 11", "up at 7, tea 7-8"),
    Settings { gap_limit: 720 },
  ) == []
}
