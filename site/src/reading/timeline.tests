import random
import ../wording { clock_text }
import ./reader { read_clauses }

fn times(diary: Str, day_start: Int = 240) -> List<Text> {
  events = read_clauses(diary).map(it => Event { said: it.said, aside_place: it.aside_place })
  fit(events, day_start, diary.starts_with("slept")).map(fitted => {
    start = fitted.timing.start.map(minute => clock_text(minute, day_start)) else ""
    end = fitted.timing.end.map(minute => "-" + clock_text(minute, day_start)) else ""
    "{start}{end}{if fitted.is_clipped { " clipped" } else { "" }}"
  })
}

test "bare hours follow the order of the story" {
  expect times("tea at 7, bus at 8, lunch at 1, tea at 7, bed at 12:30")
    == ["07:00", "08:00", "13:00", "19:00", "00:30"]
  expect times("slept until 7, worked until 6, tv until 1") == ["-07:00", "-18:00", "-01:00"]
}

test "a time inside the last entry is told from one after it" {
  expect times("work 9 to 5, lunch at 12:30") == ["09:00-17:00", "12:30"]
  expect times("work 7 to 5, tv at 8") == ["07:00-17:00", "20:00"]
  expect times("tea at 7:30, radio at 7:15") == ["07:30", "07:15"]
}

test "an exact time can be written out of order" {
  expect times("bed at 11pm, dentist 10-11am") == ["23:00", "10:00-11:00"]
}

test "a first entry may begin on the night before" {
  expect times("slept 11 to 7, tea at 7:30") == ["04:00-07:00 clipped", "07:30"]
  expect times("slept at 11pm for 8 hours") == ["04:00-07:00 clipped"]
  expect times("work 22:00-06:00, bed at 7") == ["04:00-06:00 clipped", "07:00"]
  expect times("00:00-07:00 sleep, 23:00-24:00 sleep") == ["04:00-07:00 clipped", "23:00-00:00"]
  expect times("slept all night, tea at 7") == ["04:00", "07:00"]
  expect times("slept 8 to 2, tea at 3") == ["08:00-14:00", "15:00"]
}

test "what happened before the day began takes up none of it" {
  expect times("slept until 3:30, tea at 3:40, bus at 4:15")
    == ["04:00-04:00 clipped", "04:00 clipped", "04:15"]
  expect times("taxi at 1am, bed at 2am, tea at 9")
    == ["04:00-04:00 clipped", "04:00 clipped", "09:00"]
}

test "the last night is cut at the end of the day" {
  expect times("tv at 9pm, bed 11 to 7, tea at 7:30")
    == ["21:00", "23:00-04:00 clipped", "04:00-04:00 clipped"]
  expect times("tv at 9pm, bed at 11 for the night") == ["21:00", "23:00-04:00"]
}

test "a day can start at midnight" {
  expect times("slept 11 to 7, bed 23:00-24:00", day_start: 0)
    == ["00:00-07:00 clipped", "23:00-00:00"]
}

test "what comes next settles a time that could go either way" {
  expect times("work 9 to 5, coffee at 10:30, tea at 3, bus at 5")
    == ["09:00-17:00", "10:30", "15:00", "17:00"]
  expect times("work 9 to 5, bed at 10:30") == ["09:00-17:00", "22:30"]
  expect times("work 8 to 5, call 3 to 4, lunch at 1, run at 5")
    == ["08:00-17:00", "15:00-16:00", "13:00", "17:00"]
}

test "ten to twelve o'clock on a 24-hour clock are in the daytime" {
  expect times("08:00-17:00 work, 10:30-10:45 coffee, 23:00 bed")[1] == "10:30-10:45"
  expect times("07:00 tea, 10:00-23:00 work")[1] == "10:00-23:00"
  expect times("23:00-11:30 sleep, 12:00 lunch")[0] == "04:00-11:30 clipped"
}

test "a range that ends on the 24-hour clock can be over twelve hours long" {
  expect times("tea at 7, work 9:00-22:00")[1] == "09:00-22:00"
}

test "a diary on the 24-hour clock keeps its times, in whatever order they're told" (seed: u32) {
  var rng = random.new(seed), told: List<Text> = ["04:00-04:10", "13:00-13:10"]
  for _ in 0..6 {
    // A start in the day's first hour, told after its last, is rightly the next day's.
    from = 60 + rng.below(1379)
    to = from + 1 + rng.below(1439 - from)
    told.push("{clock_text(from, 240)}-{clock_text(to, 240)}")
  }

  rng.shuffle(edit told[1..])
  mark = each(":", ".", "")
  diary = told.map(range => "{range.replace(":", mark)} work").join("\n")
  expect times(diary) == told
}
