// Reads the ways in which respondents say that they woke, such as "got out of bed again".
import ./tokens { tokens }
import ./words { is_subject }

pub type Day = unsaid | next_morning | next_day

// `activity` is what follows "and", as in "woke up and cooked".
pub data WakingWords { day: Day, activity: Text? = none }

pub fn read_waking(main: Str) -> WakingWords? {
  words = tokens(main)
  texts = words.map(word => word.text)
  var at = try waking_size(texts)
  while at < texts.size {
    from = at + if texts[at + 1..] is [next, _, ..] and is_subject(next) { 2 } else { 1 }

    // "Woke and got up" is just one waking.
    size = waking_size(texts[from..]) else {
      activity = main.slice(words[from].from, main.size) else panic("tokens begin at characters")
      return WakingWords { day: day_in(texts[..at]), activity }
    }

    at = from + size
  }

  WakingWords { day: day_in(texts) }
}

// How many words a waking takes up. Only "and" can come after them, so "woke the kids" isn't one.
fn waking_size(words: [Text]) -> Int? {
  var at = if words is ["was", ..] { 1 } else { 0 }
  at += match words[at..] {
    ["got" | "get", "out", "of", "bed", ..] => 4
    ["out", "of", "bed", ..] => 3
    ["got" | "get" | "woke" | "wake", "up", ..] => 2
    ["up" | "woke" | "wake" | "awake" | "alarm", ..] => 1
    else => return none
  }

  loop {
    at += match words[at..] {
      ["again" | "early" | "late", ..] => 1
      ["next", "morning" | "day", ..] => 2
      ["the", "next", "morning" | "day", ..] => 3
      [] | ["and", _, ..] => return at
      else => return none
    }
  }
}

fn day_in(words: [Text]) -> Day {
  if words.has("morning") { :next_morning } else if words.has("day") { :next_day } else { :unsaid }
}
