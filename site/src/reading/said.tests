import ../diary_helpers { day_of }
import ./tokens { tokens }

fn said_in(text: Str) -> Said? {
  words = tokens(text).map(token => token.text)
  found = try read_said(words)
  if found.used == words.size { found.value } else { none }
}

fn ends_of(text: Str) -> (Int?, Int?) {
  (said_in(text)?.start?.minutes, said_in(text)?.end?.minutes)
}

test "starts, ends and ranges" {
  expect ends_of(
    each("at seven", "around 7", "by about 7", "7:00", "from 7", "0700", "0700 hrs", "7:00h")
  ) == (420, none)
  expect ends_of(each("until 8", "till about eight", "to 8am")) == (none, 480)
  expect ends_of(each("7-8", "from seven to eight", "between 7 and 8", "7 until 8")) == (420, 480)
  expect ends_of("at ten to six") == (350, none)
  expect ends_of("from ten to six") == (600, 360)
}

test "a range's start takes its half of the day from its end" {
  expect ends_of("7-8pm") == (19 * 60, 20 * 60)
  expect ends_of("11-1pm") == (11 * 60, 13 * 60)
  expect ends_of("11 to 7am") == (23 * 60, 7 * 60)
}

test "lengths" {
  expect said_in(each("for 90 mins", "1.5 hours", "1h30", "1 hr and 30 min"))?.length == 90
  expect said_in(each("for an hour and a half", "about one and a half hours"))?.length == 90
  expect said_in("for half an hour")?.length == 30
  expect said_in("took twenty-five minutes")?.length == 25
  expect said_in("for a couple of hours")?.length == 120
}

test "numbers that aren't times are left as words" {
  expect said_in(each("2", "two", "to 2", "for 2", "2-3 hours", "ten minutes later", "at")) is none
}

test "half an hour in figures isn't two hours" {
  expect day_of("swam at 9 for 1/2 hour") == ["04:00 Unknown", "09:00 Exercise", "09:30 Unknown"]
}

test "hours and a fraction, in each way of writing them" {
  (fraction, minutes) = each(("1/4", 15), ("1/2", 30), ("3/4", 45), ("¼", 15), ("½", 30), ("¾", 45))
  expect said_in("for {fraction} {each("hour", "hr", "an hour", "of an hour")}")?.length == minutes

  hours = each(1..=12)
  link = if fraction.has('/') { each(" ", " and ") } else { each("", " ", " and ") }
  expect said_in("for {hours}{link}{fraction} hours")?.length == hours * 60 + minutes
}

test "\"at 10 to 8\" isn't a range" {
  expect day_of("Breakfast 7-7:30, bus at 10 to 8, work 8:30-5")[1..]
    == ["07:00 Eating", "07:30 Unknown", "07:50 Travel", "08:30 Paid work", "17:00 Unknown"]
  expect day_of("Worked 10 to 8") == ["04:00 Unknown", "10:00 Paid work", "20:00 Unknown"]
}

test "minutes to the hour are the same in figures as in words, where no range can stand" {
  (figure, word) = each((5, "five"), (10, "ten"), (20, "twenty"), (25, "twenty-five"))
  lead = each("at", "at about", "by", "until", "from 6 till")
  hour = each("{each(1..=12)}{each("", "pm", " in the morning")}", "eight", "noon", "midnight")
  expect said_in("{lead} {word} to {hour}") is some(said)
    and said_in("{lead} {figure} to {hour}") == said
}

test "other figures around \"to\" are still a range" {
  expect ends_of("{each("", "from", "about")} 10 to 8") == (600, 480)
  expect ends_of("at 9 to 5") == (540, 300) and ends_of("at 20 to 22") == (1200, 1320)
  expect ends_of("at 10 to 11:30") == (600, 690) and ends_of("at 10am to 8") == (600, 480)
}

test "a distance in meters isn't a length of time" {
  expect day_of("Breakfast 7-8, swam 400m at 9, lunch 12-1")[1..]
    == ["07:00 Eating", "08:00 Unknown", "09:00 Exercise", "12:00 Eating", "13:00 Unknown"]
  expect day_of("Breakfast 7-8, swam at 9 for 40m, lunch 12-1")[3..5]
    == ["09:00 Exercise", "09:40 Unknown"]
}

type Meters = Int where 1 <= it <= 9999

test "a distance leaves the day as it is without one" (drawn: Meters) {
  distance = "{each(drawn, 20, 1500)}{each("m", " m")}"
  entry = each("swam # at 9", "at 9 swam #", "swam about #", "# swim", "swam # for 20 minutes")
  day = "2 coffees, tea 7-8, {entry}, 2 sandwiches 12pm-1pm"
  expect day_of(day.replace("#", distance)) == day_of(day.replace("#", ""))
}

test "a bare m is minutes after \"for\" or after hours" {
  expect said_in(each("for 90m", "for about 90 m", "1h30m", "took 1 hour and 30m"))?.length == 90
}

test "\"spent\", \"three quarters of an hour\" and \"til midday\" give times" {
  expect day_of(
    "Breakfast 7-8, spent three quarters of an hour ironing, afterwards read til midday"
  )
    == [
      "04:00 Unknown",
      "07:00 Eating",
      "08:00 Housework",
      "08:50 Reading & hobbies",
      "12:00 Unknown",
    ]
}

test "\"left school\" and \"got in\" give ends, and \"since\" and \"roughly\" give starts" {
  expect day_of(
    "School at 9, left school at 3, got in at 3:40, TV since 4, dinner roughly 6, dishes 7-7:30"
  )
    == [
      "04:00 Unknown", "09:00 Study", "15:00 Travel", "15:40 Unknown", "16:00 TV & screens",
      "18:00 Eating", "19:00 Housework", "19:30 Unknown",
    ]
}

test "\"until morning\" and \"through the night\" last to the day's end" {
  expect day_of("Dinner 6-7, bed at 10pm, slept until morning")
    == ["04:00 Unknown", "18:00 Eating", "19:00 Unknown", "22:00 Sleep"]
  expect day_of("Dinner 6-7, worked from 8pm through the night")
    == ["04:00 Unknown", "18:00 Eating", "19:00 Unknown", "20:00 Paid work"]
}
