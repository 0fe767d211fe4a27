import ./tokens { tokens }

// The time in 24 hours, with a question mark if it could be twelve hours later.
fn clock_in(text: Str, may_be_range: Bool = false) -> Text? {
  words = tokens(text).map(token => token.text)
  Read { value: clock, used } = try read_clock(words, may_be_range)
  if used < words.size { return none }
  "{clock.minutes / 60}:{(clock.minutes % 60).zero_pad(2)}{if clock.is_exact { "" } else { "?" }}"
}

test "times in digits" {
  expect clock_in("7") == "7:00?" and clock_in("7.30") == "7:30?" and clock_in("730") == "7:30?"
  expect clock_in("07:30") == "7:30" and clock_in("1930") == "19:30" and clock_in("24:00") == "0:00"
  expect clock_in("7pm") == "19:00"
    and clock_in("7:05 a.m.") == "7:05"
    and clock_in("19:00pm") == "19:00"
  expect clock_in("12am") == "0:00"
    and clock_in("12:30 pm") == "12:30"
    and clock_in("08:15:00") == "8:15"
}

test "times in words" {
  expect clock_in("seven") == "7:00?" and clock_in("seven o'clock") == "7:00?"
  expect clock_in("seven forty-five") == "7:45?" and clock_in("seven oh five") == "7:05?"
  expect clock_in("half past six") == "6:30?" and clock_in("half six") == "6:30?"
  expect clock_in("a quarter to eight") == "7:45?" and clock_in("twenty five past 9pm") == "21:25"
  expect clock_in("noon") == "12:00" and clock_in("ten to midnight") == "23:50"
  expect clock_in("11 at night") == "23:00" and clock_in("two at night") == "2:00"
  expect clock_in("quarter to twelve pm") == "11:45" and clock_in("8-ish") == "8:00?"
}

test "ten to six is a time, unless a range may stand there" {
  expect clock_in("ten to six") == "5:50?"
  expect clock_in("ten to six", may_be_range: true) is none
  expect clock_in("twenty to six", may_be_range: true) == "5:40?"
  expect clock_in("10 to 6") is none and clock_in("20 to 22") is none
}

test "what no clock shows isn't a time" {
  expect clock_in(each("25", "24:01", "7:60", "7:5", "1.5", "99999999999999999999", "thirteen", ""))
    is none
}

test "every minute of the day reads back on either kind of clock" {
  for minutes in 0..1440 {
    (hour, minute) = (minutes / 60, (minutes % 60).zero_pad(2))
    twelve_hour = "{(hour + 11) % 12 + 1}:{minute}{if hour < 12 { "am" } else { "pm" }}"
    expect clock_in(twelve_hour) == "{hour}:{minute}"
    expect clock_in("{hour.zero_pad(2)}:{minute}")?.trim_suffix("?") == "{hour}:{minute}"
  }
}
