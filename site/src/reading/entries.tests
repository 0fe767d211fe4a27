// The proofs of the gap rule start from the entries that the reader gives them. These tests start
// from the text, and work out from README.md alone which times the respondent told.
import random
import ../diary { Settings, code_diary }
import ../diary_helpers { day_of, exactly, phrasebook, to_check }
import ../figures/doubts { Overrun }
import ../rules/day { Doing, Span }
import ../rules/habits { GapLimit, Limit }

type Form =
  | range
  | start
  | started
  | until
  | start_and_length
  | length
  | untimed
  | finished_it
  | finished
  | waking
  | home

// `from` and `to` count from midnight, and the form decides which of them are told.
data Telling { form: Form, words: Text, from: Int, to: Int }

fn Telling.text(self) -> Text {
  (from, to, minutes) = (exactly(@from), exactly(@to), @to - @from)
  match @form {
    :range => "{@words} {from}-{to}"
    :start => "{@words} at {from}"
    :started => "started {@words} at {from}"
    :until => "{@words} until {to}"
    :start_and_length => "{@words} at {from} for {minutes} minutes"
    :length => "{@words} for {minutes} minutes"
    :untimed => @words
    :finished_it => "finished {@words} at {to}"
    :finished => "finished at {to}"
    :waking => "up at {to}"
    :home => "home at {to}"
  }
}

fn Telling.has_end(self) -> Bool { @form is not :start | :started | :untimed }

// Breakfast and lunch have the same code, and so have sleep and a nap.
const doings: List<Text> = ["work", "sleep", "nap", "breakfast", "lunch", "bus"]

// A day's entries in order. Many of their lengths and pauses are on either side of the limit.
fn drawn_day(edit rng: random.Rng, settings: Settings) -> List<Telling> {
  steps = [
    max(settings.gap_limit, 1),
    settings.gap_limit + 1,
    1 + rng.below(40),
    1 + rng.below(300),
  ]
  var day = List<Telling>(), time = 360 + rng.below(120)
  for _ in 0..8 {
    var form = Form.all[rng.below(Form.all.size)], words = copy doings[rng.below(doings.size)]
    previous = day.last()
    if previous is some(it) and rng.below(2) == 0 { words = it.words }
    if form == :waking { words = "sleep" }

    // A length alone has a time only after an end, and "finished" alone only after "started".
    if form == :length and previous?.has_end() != true { form = :untimed }
    if form == :finished and previous?.form != Form.started { form = :until }

    from = if form == :length or rng.below(2) == 0 { time } else { time + steps[rng.below(4)] }
    time = from + steps[rng.below(4)]

    // A diary whose first time was at night would be about the night before.
    is_first_time = day.all(it => it.form == :untimed)
    if time >= if is_first_time { 20 * 60 } else { settings.day_start() + 1440 } { break }
    day.push(Telling { form, words, from, to: time })
  }

  day
}

fn code_of(words: Str) -> Int? { phrasebook.find(words)?.activity }

// In "slept for 8 hours, up at 7", the length is counted back from the end that follows it.
fn with_lengths_moved(take day: List<Telling>) -> List<Telling> {
  for at in 1..day.size {
    with_end = copy day[at]
    edit it = day[at - 1]
    is_same = code_of(with_end.words) == code_of(it.words)
    if it.form == :length and with_end.form is :finished_it | :waking and is_same {
      (it.from, it.to) = (with_end.to - (it.to - it.from), with_end.to)
    }
  }

  day
}

// What the respondent gave both ends of, in one entry or in two that are joined.
fn spanned(day: [Telling], gap_limit: Int) -> List<Telling> {
  var spans = day.filter(it => it.form is :range | :start_and_length | :length)
  for at in 1..day.size {
    (with_start, with_end) = (day[at - 1], day[at])
    are_different =
      with_start.form == :start and with_end.form == :until and with_start.words != with_end.words
    if are_different and with_end.to - with_start.from > gap_limit { continue }

    is_same = with_end.form is :until | :finished_it | :waking
      and code_of(with_end.words) == code_of(with_start.words)
    if with_start.form is :start | :started and (is_same or with_end.form == :finished) {
      spans.push(Telling { ..with_start, to: with_end.to })
    }
  }

  spans
}

// The edges of the day, and every time that was told, in order.
fn told_times(day: [Telling], day_start: Int) -> List<Int> {
  starts = day.filter(it => it.form is :range | :start | :started | :start_and_length | :length)
  (
    starts.map(it => it.from)
      + day.filter(it => it.has_end()).map(it => it.to)
      + [day_start, day_start + 1440]
  ).sorted()
}

// Each fault names the diary, so that a failure shows it.
fn faults_in(told: [Telling], settings: Settings) -> List<Text> {
  text = told.map(it => it.text()).join(", ")
  day = with_lengths_moved(told.list())
  coded = code_diary(text, phrasebook, settings).day
  (spans, start) = (spanned(day, settings.gap_limit), settings.day_start())
  var faults = List<Text>()
  for span in spans {
    minutes = coded.minutes[span.from - start..span.to - start]
    if minutes.any(doing => doing.main != code_of(span.words)) {
      faults.push("{span.words} at {exactly(span.from)} is lost in: {text}")
    }
  }

  times = told_times(day, start)
  for at in 1..times.size {
    (from, to) = (times[at - 1], times[at])
    if to - from <= settings.gap_limit or spans.any(it => it.from <= from < it.to) { continue }
    minutes = coded.minutes[from - start..to - start]
    slots = coded.slots[(from - start) / 10..(to - start).ceil_div(10)]
    if minutes.any(doing => doing != Doing {}) or slots.any(slot => slot.main is not none) {
      faults.push("the gap at {exactly(from)} is filled in: {text}")
    }
  }

  faults
}

test "from the text on, what was told stands and no long gap is filled" (
  seed: u32,
  settings: Settings,
) {
  var rng = random.new(seed)
  for _ in 0..5 {
    expect faults_in(drawn_day(edit rng, settings), settings) == []
  }
}

test "a start and an end that were told of different things leave a long gap between them" {
  expect day_of(
    each(
      "Breakfast at 7:30, lunch until 1",
      "Breakfast at 7:30 while listening to the radio until 1",
      "At 7:30 had breakfast and worked until 1",
      "Nap at 2pm, slept all night",
    )
  ) == ["04:00 Unknown"]
}

test "they still go together within the limit, on arriving, and for a night's sleep" {
  expect day_of("Breakfast at 7:30, lunch until 1", Settings { gap_limit: 360 })
    == ["04:00 Unknown", "07:30 Eating", "13:00 Unknown"]
  expect day_of("Breakfast 7-8, arrived at the office at 8:40, worked until 5")[3..]
    == ["08:40 Paid work", "17:00 Unknown"]
  expect day_of("Breakfast 7-8, bed at 10pm, slept until 6:30")[3..] == ["22:00 Sleep"]
}

fn over_slider(gap: Span) -> Overrun {
  Overrun { gap, limit: Limit { minutes: 240 }, slider_helps: true }
}

test "a start and an end that were told of different things are listed to check, if over the limit" {
  (first, link, second) = each(
    ("Breakfast at 7:30", ", ", "lunch until 1"),
    ("Breakfast at 7:30", " while ", "listening to the radio until 1"),
    ("At 7:30 had breakfast", " ", "and worked until 1"),
  )

  expect to_check("{first}{link}{second}")
    == [:unplaced(over_slider(Span { from: 210, to: 540 }), [first, second])]
  expect to_check("Nap at 2pm, slept all night")
    == [:unplaced(over_slider(Span { from: 600, to: 1440 }), ["Nap at 2pm", "slept all night"])]
}

type Minutes = Int where 1 <= it <= 800

// What becomes of the time between a start and an end, when it's over the limit.
type Outcome = gap | listed | coded

test "time over the limit is coded only if one activity was said to fill it" (
  drawn: Minutes,
  gap_limit: GapLimit,
) {
  set_time_limit(2m)
  minutes = each(drawn, max(gap_limit, 1), gap_limit + 1)
  (from, to) = (exactly(450), exactly(450 + minutes))
  (told, over_limit): (Text, Outcome) = each(
    ("breakfast at {from}, lunch until {to}", :gap),
    ("breakfast at {from}, started lunch until {to}", :gap),
    ("bus at {from} and train until {to}", :gap),
    ("nap at {from}, slept until {to}", :gap),
    ("nap at {from}, slept until {to}, up at {to}", :gap),
    ("dozed at {from}, slept until {to}", :gap),
    ("bed at {from}, napped until {to}", :gap),
    ("breakfast at {from} while listening to the radio until {to}", :gap),
    ("breakfast at {from} while listening to the radio for {minutes} minutes", :gap),
    ("breakfast at {from} while reading until {to} while minding the baby", :gap),
    ("while listening to the radio from {from}, I had lunch until {to}", :gap),
    ("lunch until {to} while listening to the radio from {from}", :gap),
    ("at {from} had breakfast and worked until {to}", :gap),
    ("at {from}, had breakfast and worked until {to}", :gap),
    ("at {from} had breakfast and worked for {minutes} minutes", :gap),
    ("at {from} woke up and had breakfast and worked until {to}", :gap),
    ("breakfast at {from}, finished lunch at {to}", :listed),
    ("worked at {from} while reading until {to}, finished work at {to}", :listed),
    ("started breakfast at {from}, lunch until {to}", :listed),
    ("began work at {from} while listening to the radio until {to}", :listed),
    ("arrived at the office at {from}, worked until {to}", :listed),
    ("at {from} got to the office and worked until {to}", :listed),
    ("at {from} went to work and worked until {to}", :listed),
    ("at {from} while minding the baby I worked until {to}", :listed),
    ("cooked and ate {from}-{to}", :coded),
    ("cooked and ate at {from} for {minutes} minutes", :coded),
    ("at {from}, worked, until {to}", :coded),
    ("worked {from}-{to} while listening to the radio", :coded),
    ("started work at {from}, worked until {to}", :coded),
    ("started work at {from}, left work at {to}", :coded),
    ("started work at {from} and finished at {to}", :coded),
    ("at {from} woke up and worked until {to}", :coded),
    ("bed at {from}, up at {to}", :coded),
    ("nap at {from}, up at {to}", :coded),
    ("nap at {from}, napped until {to}", :coded),
    ("dozed off at {from}, slept until {to}", :coded),
    ("at {from} went to bed and slept until {to}", :coded),
  )

  (text, settings) = ("swam 4am-{from}. {told}", Settings { gap_limit })
  between = code_diary(text, phrasebook, settings).day.minutes[210..210 + minutes].list()
  outcome = if minutes > gap_limit { over_limit } else { :coded }
  expect between.all(doing => if outcome == :gap {
    doing == Doing {}
  } else {
    doing.main is not none
  })

  expect (to_check(text, settings) == []) == (outcome == :coded)
}
