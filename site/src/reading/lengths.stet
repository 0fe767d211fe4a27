// Reads a length of time as people write it, such as "20 mins" or "an hour and a half".
import ./clock { Read, read_number }

// The length is in minutes. Unless it `follows_for`, "400m" is taken for a distance.
pub fn read_length(words: [Text], follows_for: Bool) -> Read<Int>? {
  length = read_idiom(words) else try read_amount(words, follows_for)

  // "Ten minutes later" and "ten minutes past six" don't say how long anything took.
  is_offset =
    words.get(length.used) is some("later" | "late" | "early" | "earlier" | "ago" | "past")
  if is_offset { none } else { length }
}

pub table unit_minutes(word: Str) -> Int? {
  "h" or "hr" or "hrs" or "hour" or "hours" => 60
  "m" or "min" or "mins" or "minute" or "minutes" => 1
  else                                      => none
}

table fraction_of_one(word: Str) -> F64? {
  "1/4" or "¼" => 0.25
  "1/2" or "½" => 0.5
  "3/4" or "¾" => 0.75
  else         => none
}

fn read_idiom(words: [Text]) -> Read<Int>? {
  match words {
    ["half", "an", "hour", ..] | ["a", "half", "hour", ..] => Read { value: 30, used: 3 }
    ["quarter", "of", "an", "hour", ..] => Read { value: 15, used: 4 }
    ["a", "quarter", "of", "an", "hour", ..] => Read { value: 15, used: 5 }
    ["three", "quarters", "of", "an", "hour", ..] => Read { value: 45, used: 5 }
    else => none
  }
}

fn read_amount(words: [Text], follows_for: Bool) -> Read<Int>? {
  count = try read_count(words)
  unit = try unit_minutes(try words.get(count.used))
  if words[count.used] == "m" and not follows_for { return none }
  used = count.used + 1
  minutes = (count.value * F64(unit)).round().to_int_clamped(0, 10_000)
  extra = (if unit == 60 { read_extra(words[used..], words[count.used]) } else { none })
    else Read { value: 0, used: 0 }
  Read { value: minutes + extra.value, used: used + extra.used }
}

// How many hours or minutes, as in "2", "1.5", "1 1/2", "two and a half" or "an".
fn read_count(words: [Text]) -> Read<F64>? {
  match words {
    ["a", "couple", "of", ..] => return Read { value: 2.0, used: 3 }
    ["a" | "an", ..] => return Read { value: 1.0, used: 1 }
    [word, "h" | "hrs" | "hours", ..] if word.size == 4 and word.to_int() is not none => return none
    [word, ..] if word.has('.') => return Read { value: try word.to_float(), used: 1 }
    else => {}
  }

  if fraction_of_one(try words.first()) is some(value) {
    return Read {
      value,
      used: match words[1..] {
        ["of", "an", ..] => 3
        ["an", ..] => 2
        else => 1
      },
    }
  }

  whole = try read_number(words)
  after = whole.used + if words.get(whole.used) == "and" { 1 } else { 0 }
  if words.get(after) is some(word) and fraction_of_one(word) is some(fraction) {
    return Read { value: F64(whole.value) + fraction, used: after + 1 }
  }

  if words[whole.used..] is ["and", "a", "half", ..] {
    return Read { value: F64(whole.value) + 0.5, used: whole.used + 3 }
  }

  Read { value: F64(whole.value), used: whole.used }
}

// The minutes after a number of hours, as in "and a half", "and 10 minutes" or the end of "1h30".
fn read_extra(words: [Text], hour_word: Str) -> Read<Int>? {
  if words is ["and", "a", "half", ..] { return Read { value: 30, used: 3 } }
  skipped = if words is ["and", ..] { 1 } else { 0 }
  count = try read_number(words[skipped..])
  used = skipped + count.used
  if words.get(used) is some(word) and unit_minutes(word) == 1 {
    return Read { value: count.value, used: used + 1 }
  }

  if hour_word == "h" and skipped == 0 and count.value < 60 { count } else { none }
}
