// Reads a time of day as people write it, such as 7:30, 7pm, seven or quarter to eight.

// `minutes` counts from midnight. If `is_exact` is false, it could as well be twelve hours later.
// `is_plain` is true of a bare number, which is only a time if the words around it say so.
// `on_24_hours` is the time if the diary is on the 24-hour clock, or none if it isn't written that
// way.
pub data Clock {
  minutes: Int,
  is_exact: Bool = false,
  is_plain: Bool = false,
  on_24_hours: Int? = none,
}

// A value that was read from the front of a list of words, and how many of them it took.
pub data Read<T> { value: T, used: Int }

pub const half_day = 720

// People recall things a little out of order, so a step back this small isn't read as a leap
// of twelve hours.
pub const slack = 30

// The small hours last until 06:00, so "3 at night" is a.m. and "9 at night" is p.m.
pub const small_hours_end = 6 * 60

// Whether a clock shows this time at an offset, or may do if it doesn't say a.m. or p.m.
pub spec fn shows(clock: Clock, offset: Int, day_start: Int) -> Bool {
  apart = day_start + offset - clock.minutes
  if clock.is_exact { apart % 1440 == 0 } else { apart % 720 == 0 }
}

// The first time after this one at which the clock shows. Both count from the same midnight.
pub fn Clock.first_after(self, time: Int) -> Int {
  claim shows(self, result, 0) and time < result <= time + 2 * half_day

  period = if @is_exact { 2 * half_day } else { half_day }
  time + 1 + (@minutes - time - 1).floor_mod(period)
}

// The exact time, taking a bare hour to be in the twelve hours that begin at `earliest`.
pub fn Clock.settled_from(self, earliest: Int) -> Clock {
  if @is_exact { return self }
  minutes = earliest + (@minutes - earliest).floor_mod(half_day)
  Clock { minutes: minutes % (2 * half_day), is_exact: true }
}

pub fn is_same_time(one: Clock?, other: Clock?) -> Bool {
  (some(a), some(b)) = (one, other) else return false
  if a.is_exact and b.is_exact {
    a.minutes == b.minutes
  } else {
    (a.minutes - b.minutes) % half_day == 0
  }
}

const number_words: List<Text> = [
  "zero", "one", "two", "three", "four", "five", "six", "seven", "eight", "nine", "ten", "eleven",
  "twelve", "thirteen", "fourteen", "fifteen", "sixteen", "seventeen", "eighteen", "nineteen",
]

const tens_words: List<Text> = [
  "twenty", "thirty", "forty", "fifty", "sixty", "seventy", "eighty", "ninety",
]

// A whole number of up to four digits, or one below a hundred in words.
pub fn read_number(words: [Text]) -> Read<Int>? {
  first = try words.first()
  if first.size <= 4 and first.parse_digits(10) is some(value) {
    return Read { value: Int(value), used: 1 }
  }

  if number_words.find(first) is some(value) { return Read { value, used: 1 } }

  tens = 20 + 10 * try tens_words.find(first)
  at = if words.get(1) == "-" { 2 } else { 1 }
  if words.get(at) is some(word) and number_words.find(word) is some(units) and 1 <= units <= 9 {
    return Read { value: tens + units, used: at + 1 }
  }

  Read { value: tens, used: 1 }
}

// "Ten to six" is 5:50 after "at", but a range after "from", so the caller says which it expects.
pub fn read_clock(words: [Text], may_be_range: Bool) -> Read<Clock>? {
  offset = read_offset(words, may_be_range) else return read_hour(words)
  hour = read_hour(words[offset.used..]) else return read_hour(words)
  Read { value: hour.value.moved_by(offset.value), used: offset.used + hour.used }
}

// "10 to 8" in figures, which is a range unless the words before it ask for one time.
pub fn read_figures_to_hour(words: [Text]) -> Read<Clock>? {
  [figure, "to", hour_word, ..] = words else return none
  if figure is not "5" | "10" | "20" { return none }
  if hour_word[0].is_digit() and hour_word.to_int() is not some(1..=12) { return none }
  hour = try read_hour(words[2..])
  Read { value: hour.value.moved_by(-try figure.to_int()), used: 2 + hour.used }
}

fn Clock.moved_by(self, minutes: Int) -> Clock {
  Clock { minutes: (@minutes + minutes).floor_mod(2 * half_day), is_exact: @is_exact }
}

// The minutes before or after the hour, as in "quarter to" and "ten past".
fn read_offset(words: [Text], may_be_range: Bool) -> Read<Int>? {
  match words {
    ["half", "past", ..] => return Read { value: 30, used: 2 }
    ["half", ..] => return Read { value: 30, used: 1 }
    ["quarter", "past" | "after", ..] => return Read { value: 15, used: 2 }
    ["quarter", "to", ..] => return Read { value: -15, used: 2 }
    ["a", "quarter", "past" | "after", ..] => return Read { value: 15, used: 3 }
    ["a", "quarter", "to", ..] => return Read { value: -15, used: 3 }
    else => {}
  }

  Read { value: count, used } = try read_number(words)
  if count >= 60 { return none }
  could_be_hour = count <= 12 and (may_be_range or words[0] is not "five" | "ten")
  match words[used..] {
    ["past", ..] => Read { value: count, used: used + 1 }
    ["minutes" | "mins", "past", ..] => Read { value: count, used: used + 2 }
    ["to", ..] if not could_be_hour and (count == 25 or not words[0][0].is_digit()) => Read {
      value: -count,
      used: used + 1,
    }
    else => none
  }
}

fn read_hour(words: [Text]) -> Read<Clock>? {
  match words {
    ["noon" | "midday", ..] => return Read {
      value: Clock { minutes: half_day, is_exact: true },
      used: 1,
    }
    ["midnight", ..] => return Read { value: Clock { minutes: 0, is_exact: true }, used: 1 }
    else => {}
  }

  face = read_digits(try words.first()) else try read_spoken(words)
  var clock = face.value, at = face.used
  while read_suffix(words[at..], clock.minutes) is some(suffix) {
    clock = if suffix.value is some(minutes) and not is_afternoon_already(clock) {
      Clock { minutes, is_exact: true }
    } else {
      Clock { ..clock, is_plain: false }
    }

    at += suffix.used
  }

  Read { value: clock, used: at }
}

fn is_afternoon_already(clock: Clock) -> Bool { clock.minutes >= half_day + 60 }

// 7, 7:30, 07.30 or 0730. A leading zero or an hour past twelve shows a 24-hour clock.
fn read_digits(word: Str) -> Read<Clock>? {
  dotted = word.replace(".", ":")
  (hour_text, minute_text) = match dotted.cut(':') {
    (hours, some(rest)) => (hours, rest.cut(':').0)
    _ if 3 <= word.size <= 4 => (word.first_bytes(word.size - 2), word.last_bytes(2))
    _ => (word, "00")
  }

  if hour_text.size > 2 or minute_text.size != 2 { return none }
  (hour, minute) = (Int(try hour_text.parse_digits(10)), Int(try minute_text.parse_digits(10)))
  if minute > 59 or hour * 60 + minute > 2 * half_day { return none }

  has_zero = hour_text.starts_with("0")
  is_plain = not dotted.has(':') and word.size < 4
  minutes = (hour % 24) * 60 + minute
  on_24_hours = if hour > 12 or (hour_text.size == 2 and not is_plain) {
    some(minutes)
  } else {
    none
  }

  Read { value: Clock { minutes, is_exact: has_zero or hour > 12, is_plain, on_24_hours }, used: 1 }
}

// "Seven", "seven thirty" or "seven oh five".
fn read_spoken(words: [Text]) -> Read<Clock>? {
  hour = try number_words.find(try words.first())
  if not (1 <= hour <= 12) { return none }

  // The least number of minutes keeps "seven-thirty" apart from the range "seven-eleven".
  (at, least) = match words[1..] {
    ["oh", ..] => (2, 1)
    ["-", ..] => (2, 13)
    else => (1, 10)
  }

  if read_number(words[at..]) is some(minute) and least <= minute.value < 60 {
    return Read { value: Clock { minutes: hour * 60 + minute.value }, used: at + minute.used }
  }

  Read { value: Clock { minutes: hour * 60, is_plain: true }, used: 1 }
}

// What may follow a time. If that says which half of the day it's in, the value is the exact time.
fn read_suffix(words: [Text], minutes: Int) -> Read<Int?>? {
  morning = minutes % half_day
  afternoon = morning + half_day
  match words {
    ["am", ..] => Read { value: morning, used: 1 }
    ["pm" | "noon", ..] => Read { value: afternoon, used: 1 }
    ["midnight", ..] => Read { value: morning, used: 1 }
    ["in", "the", "morning", ..] => Read { value: morning, used: 3 }
    ["in", "the", "afternoon" | "evening", ..] => Read { value: afternoon, used: 3 }
    ["at", "night", ..] => Read {
      value: if morning < small_hours_end { morning } else { afternoon },
      used: 2,
    }
    ["o'clock" | "oclock" | "ish", ..] => Read { value: none, used: 1 }
    ["-", "ish", ..] => Read { value: none, used: 2 }
    else => none
  }
}
