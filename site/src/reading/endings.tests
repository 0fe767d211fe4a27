import ../diary { Settings, code_diary }
import ../diary_helpers { day_of, done_between, exactly, loosely, phrasebook, pick, to_check }

test "getting home from work at 6 is when the journey ended" {
  expect day_of("Work 9-5, got home from work at 6, dinner 7-8")[1..]
    == ["09:00 Paid work", "17:00 Travel", "18:00 Unknown", "19:00 Eating", "20:00 Unknown"]
}

test "work that finished or stopped at 12 ends then" {
  ending = each("but finished work", "stopped work", "work finished")
  expect day_of("Work at 9, {ending} at 12, lunch 2-3")
    == ["04:00 Unknown", "09:00 Paid work", "12:00 Unknown", "14:00 Eating", "15:00 Unknown"]
}

test "working until lunch at 12 ends the work and starts the lunch" {
  expect day_of("Breakfast 7:30-8, worked until lunch at 12, gym 1-2")[1..]
    == ["07:30 Eating", "08:00 Paid work", "12:00 Eating", "13:00 Exercise", "14:00 Unknown"]
}

test "\"before 9am\" is an end" {
  expect day_of("Breakfast 7:30-8, laundry before 9am, work 11-5")[1..]
    == ["07:30 Eating", "08:00 Housework", "09:00 Unknown", "11:00 Paid work", "17:00 Unknown"]
}

// From 10 a.m. to 7 p.m.
type Daytime = Int where 600 <= it <= 1140

const beginnings: List<Text> = [
  "tea 7-8",
  "worked at 9",
  "started work at 9",
  "worked 9-10",
  "worked at 9 for 3 hours",
  "up at 7",
  "while listening to music I worked at 9",
]

test "each way to tell an end reads as its plainest form does" (
  end: Daytime,
  is_exact: Bool,
  beginning: u8,
  joint: u8,
  settings: Settings,
) {
  set_time_limit(2m)
  (told, plain): (Text, Text) = each(
    ("{each("got home", "home", "I got back", "but arrived home")} from work at", "got home at"),
    ("got home from the gym at", "got home at"),
    ("{each("but", "but I", "when I")} finished work at", "finished work at"),
    ("{each("stopped work", "but we stopped working", "my work finished")} at", "finished work at"),
    ("but finished at", "finished at"),
    ("{each("worked", "laundry")} before", "# until"),
    ("{each("got up", "woke", "got home", "finished work")} {each("", "just")} before", "# at"),
  )

  doing = told.trim_suffix("before").trim().trim_suffix("just")
  time = if is_exact { exactly(end) } else { loosely(end) }
  day = "{pick(beginnings, beginning)}{pick([", ", ". ", " and "], joint)}@ {time}, tv 8pm-10pm"
  (text, expected) = (day.replace("@", told), day.replace("@", plain.replace("#", doing)))
  expect code_diary(text, phrasebook, settings).day
    == code_diary(expected, phrasebook, settings).day
  expect to_check(text, settings).size == to_check(expected, settings).size
}

test "\"until Y at a time\" reads as \"until that time, Y at that time\"" (
  end: Daytime,
  is_exact: Bool,
  settings: Settings,
) {
  set_time_limit(2m)
  doing = each(
    "worked",
    "worked 9",
    "from 9 worked",
    "started work at 9, worked",
    "read for an hour",
    "at 9 had tea and worked",
    "worked 9am-7pm while minding the baby",
    "slept",
  )
  time = if is_exact { exactly(end) } else { loosely(end) }
  next = each(
    "the gym {each("at", "around", "by")} {time}",
    "I swam at {time} for an hour",
    "bus {time}-7:30",
    "I woke at {time}",
  )
  text = "tea 7-8, {doing} until {next}, tv 8pm-10pm"
  expected = "tea 7-8, {doing} until {time}, {next}, tv 8pm-10pm"
  expect code_diary(text, phrasebook, settings).day.minutes
    == code_diary(expected, phrasebook, settings).day.minutes
}

test "an end that dinner gives is in the evening, as the dinner is" {
  coded = code_diary("tea 6-7, worked from 7 until dinner at 8, tv 9-10", phrasebook, Settings {})
  expect done_between(coded, 420, 1200) == ["Paid work"]
  expect done_between(coded, 1200, 1260) == ["Eating"]
}

test "an entry that has its end keeps it, whatever it went on until" {
  expect day_of("worked 9-11 until lunch at 12, gym 1-2")[1..4]
    == ["09:00 Paid work", "11:00 Unknown", "12:00 Eating"]
}

test "where the journey home was from gives no code to what follows it" {
  expect day_of("work 9-5, at 6 got home from work and cooked, tv 7-8")
    == day_of("work 9-5, at 6 got home and cooked, tv 7-8")
}

test "stopping somewhere, or starting once something finished, is still a start" {
  entry = each(
    "stopped at the shop",
    "stopped for groceries",
    "stopped briefly by the bank",
    "shopped after work finished",
    "shopped when the rain finished",
  )
  expect day_of("tea 7-8, {entry} at 10, bus 11-12")[2..4]
    == ["08:00 Unknown", "10:00 Shopping & errands"]
}

test "a time after \"and\" isn't when the thing before it began" {
  expect not day_of("tea 7-8, worked until lunch and swam 2-3")
    .any(run => run.starts_with("14:00 Eating"))
}

test "being back from work at 6 is when the journey ended" {
  expect day_of("Work 9-5, back from work at 6, dinner 7-8") == [
    "04:00 Unknown", "09:00 Paid work", "17:00 Travel", "18:00 Unknown", "19:00 Eating",
    "20:00 Unknown",
  ]
}

test "\"back from\" reads as \"got back from\" does, wherever from" (
  end: Daytime,
  is_exact: Bool,
  beginning: u8,
  place: u8,
  settings: Settings,
) {
  set_time_limit(2m)
  time = if is_exact { exactly(end) } else { loosely(end) }
  from = pick(["work", "the gym", "school", "Leeds", "walking the dog", "a nap"], place)
  entry = each(
    "# from {from} {each("at", "before")} {time}",
    "{time} # from {from}",
    "at {time} # from {from} and cooked",
    "# from {from}",
  )

  back = each("back", "Back", "I was back", "but back", "we came back")
  day = "{pick(beginnings, beginning)}, {entry}, tv 8pm-10pm"
  (text, expected) = (day.replace("#", back), day.replace("#", "got back"))
  expect code_diary(text, phrasebook, settings).day
    == code_diary(expected, phrasebook, settings).day
}

test "going back, or being back at something, is still a start" {
  (entry, activity) = each(
    ("drove back from work", "Travel"),
    ("walked back from work", "Travel"),
    ("back to work", "Paid work"),
    ("back at work from the bank", "Paid work"),
  )
  expect day_of("tea 7-8, {entry} at 10, tea 11-12")[2..4] == ["08:00 Unknown", "10:00 {activity}"]
}
