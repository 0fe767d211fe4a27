// How times and amounts are written, on the page and in its exports.
import ./rules/day { Span, day_minutes }

// `minute` counts from the diary day's start, and `day_start` from midnight.
pub fn clock_text(minute: Int, day_start: Int) -> Text {
  time = (day_start + minute) % day_minutes
  "{(time / 60).zero_pad(2)}:{(time % 60).zero_pad(2)}"
}

pub fn span_text(span: Span, day_start: Int) -> Text {
  "{clock_text(span.from, day_start)}–{clock_text(span.to, day_start)}"
}

pub fn length_text(minutes: Int) -> Text {
  match (minutes / 60, minutes % 60) {
    (0, rest) => "{rest} min"
    (hours, 0) => "{hours} h"
    (hours, rest) => "{hours} h {rest} min"
  }
}

expect clock_text(0, 240) == "04:00" and clock_text(1205, 240) == "00:05"
expect length_text(0) == "0 min" and length_text(120) == "2 h" and length_text(61) == "1 h 1 min"

pub fn signed_text(minutes: Int) -> Text {
  if minutes > 0 {
    "+{minutes.with_commas()}"
  } else if minutes < 0 {
    "−{(-minutes).with_commas()}"
  } else {
    "0"
  }
}

expect signed_text(1200) == "+1,200" and signed_text(-3) == "−3" and signed_text(0) == "0"
