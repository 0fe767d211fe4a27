// Reads an activity's usual length and its own gap limit, as they're typed or written in a file.
import ../rules/habits { GapLimit, UsualLength, max_gap_limit, max_usual_length }

// `rule` ends a sentence that begins with the name of the field or the column.
pub data BadMinutes { rule: Text }

pub fn read_usual_length(text: Str) -> UsualLength? fails BadMinutes {
  minutes_in(text, 1, max_usual_length).map(minutes => UsualLength(minutes))
}

pub fn read_gap_limit(text: Str) -> GapLimit? fails BadMinutes {
  minutes_in(text, 0, max_gap_limit).map(minutes => GapLimit(minutes))
}

fn minutes_in(text: Str, least: Int, most: Int) -> Int? {
  if text.is_blank() { return none }
  if text.trim().to_int() is some(minutes) and least <= minutes <= most { return minutes }
  fail BadMinutes { rule: "must be a whole number of minutes from {least} to {most}, or empty" }
}

pub fn minutes_text(minutes: Int?) -> Text { minutes.map(it => "{it}") else "" }

expect read_usual_length(each("", " ")) is none and read_gap_limit("") is none
expect read_usual_length(" 1 ") == 1 and read_usual_length("720") == 720
expect read_gap_limit("0") == 0 and read_gap_limit("720") == 720
expect read_usual_length(each("0", "721", "1.5", "half", "3 0", "1e2")) fails BadMinutes { .. }
expect read_gap_limit(each("-1", "721", "9".repeat(30))) fails BadMinutes { .. }
