// Draws diaries and timings, and works out slowly from README.md where each entry should go. It
// shares no code with the stages. Times and usual lengths are whole steps, and at most four entries
// share a window, so no share has an odd minute.
import random
import ./coding/phrases { Phrasebook }
import ./diary { Settings, code_diary }
import ./diary_helpers { exactly, first_codebook }
import ./figures/bands { long_gaps }
import ./figures/doubts { doubts }

const step = 12

const doings: List<(Text, Text)> = [
  ("ate", "120"), ("showered", "130"), ("worked", "210"), ("slept", "110"), ("napped", "110"),
]

// `start` and `end` count from the day's start. `limit` is the one that the entry goes by.
data Told {
  words: Text,
  code: Text,
  start: Int? = none,
  end: Int? = none,
  usual: Int? = none,
  limit: Int = 0,
  interrupts: Bool = false,
}

fn Told.covers(self, minute: Int) -> Bool {
  @start is some(start) and @end is some(end) and start <= minute < end
}

fn Told.text(self) -> Text {
  match (@start, @end) {
    (some(start), some(end)) => "{@words} {exactly(240 + start)}-{exactly(240 + end)}"
    (some(start), none) => "{@words} at {exactly(240 + start)}"
    (none, some(end)) => "{@words} until {exactly(240 + end)}"
    (none, none) => @words
  }
}

// Neighbors never have the same code, so the reader joins none of them.
fn drawn_diary(edit rng: random.Rng) -> List<Told> {
  var day = List<Told>(), time = step * (5 + rng.below(20))
  for _ in 0..1 + rng.below(9) {
    (words, code) = doings[rng.below(doings.size)]
    if day.last()?.code == code { continue }
    is_crowded = day.last_items(3).count(it => it.end is none) == 3
    from = if day.last()?.start is some(begun) and rng.below(2) == 0 { begun } else { time }
    start = from + step * rng.below(2) * rng.below(25)
    end = max(start, time * rng.below(2))
      + step * (1 + rng.below(if rng.below(2) == 0 { 6 } else { 40 }))
    if end > 1320 { break }

    var told = Told { words, code }
    if is_crowded or rng.below(3) > 0 { told.start = start }
    if rng.below(5) < 2 and (told.start is not none or end > time) { told.end = end }
    time = told.end else told.start else time
    day.push(told)
  }

  day
}

// Gives the activities timings, in the codebook and in the diary's entries.
fn drawn_timings(edit rng: random.Rng, edit day: List<Told>, slider: Int) -> Phrasebook {
  var timed = copy first_codebook
  for code in ["120", "130", "210", "110"] {
    var activity = copy timed.activities[timed.rank_of(code) else panic("it's the starter's")]
    if rng.below(2) == 0 { activity.usual_minutes = step * (1 + rng.below(10)) }
    if rng.below(2) == 0 { activity.gap_limit = step * rng.below(61) }
    timed.save(activity, replacing: code)
    for edit told in day {
      if told.code != code { continue }
      told.usual = activity.usual_minutes
      told.limit = if told.words == "napped" { slider } else { activity.gap_limit else slider }
    }
  }

  timed.phrasebook()
}

data Shared { entries: List<Int>, from: Int, to: Int, limit: Int }

fn windows_in(day: [Told]) -> List<Shared> {
  var runs = List<List<Int>>()
  for at, told in day {
    if told.start is not none and told.end is not none { continue }
    if at > 0 and day[at - 1].end is none and told.start is none {
      runs[runs.size - 1].push(at)
    } else {
      runs.push([at])
    }
  }

  runs.map(run => window_for(run, day)).filter(it => it.from < it.to)
}

fn window_for(entries: [Int], day: [Told]) -> Shared {
  (first, last) = (entries[0], entries[entries.size - 1])
  earlier = day[..first]
  var from = day[first].start else earlier.last()?.end else 0
  if day[first].start is none {
    if day[last].end is some(to) {
      for told in earlier {
        if told.start is not none and told.end is some(end) and from < end < to { from = end }
      }
    } else {
      while earlier.any(it => it.covers(from)) { from += 1 }
    }
  }

  var to = day[last].end else day.filter_map(it => it.start).filter(it => it > from).min() else 1440
  if day[first].start is none and day[last].end is none {
    to = min(to, day.get(last + 1)?.start else to)
  }

  all = entries.map(at => day[at])
  limit =
    all.filter(it => it.usual is none).map(it => it.limit).min() else all.map(it => it.limit).min()
  Shared { entries, from, to, limit: limit else panic("a run has entries") }
}

fn with_interruptions(told: [Told]) -> List<Told> {
  var day = told.list()
  for at, own in told {
    (some(start), none, some(usual)) = (own.start, own.end, own.usual) else continue
    window = windows_in(day).first_where(it => it.entries.has(at)) else continue
    is_over = window.to - window.from > window.limit
    if told.any(it => it.covers(start) and (is_over or not it.covers(window.to - 1))) {
      times = told.filter_map(it => it.start) + told.filter_map(it => it.end) + [start + usual]
      (day[at].end, day[at].interrupts) = (times.filter(time => time > start).min(), true)
    }
  }

  day
}

// Deals the window out a minute at a time, to each entry that can take more.
fn lengths_in(window: Shared, day: [Told]) -> List<Int> {
  var lengths = List.filled(window.entries.size, 0)
  for turn in 0..1440 * lengths.size {
    at = turn % lengths.size
    is_full = lengths[at] == day[window.entries[at]].usual
    if not is_full and lengths.sum() < window.to - window.from { lengths[at] += 1 }
  }

  lengths
}

fn spans_before_stretching(day: [Told]) -> List<(Int, Int)?> {
  var spans = day.map(it => if it.start is some(from) and it.end is some(to) {
    some((from, to))
  } else {
    none
  })

  for window in windows_in(day).filter(it => it.to - it.from <= it.limit) {
    var from = window.from
    for position, length in lengths_in(window, day) {
      at = window.entries[position]
      to = day[at].end else (from + length)
      spans[at] = (to - length, to)
      from = to
    }
  }

  spans
}

// The gaps, each with its limit.
fn gaps_in(day: [Told], slider: Int) -> List<Shared> {
  times = (day.filter_map(it => it.start) + day.filter_map(it => it.end) + [0, 1440]).sorted()
  var gaps = List<Shared>()
  for at in 1..times.size {
    (from, to) = (times[at - 1], times[at])
    if from == to or day.any(it => it.covers(from)) { continue }
    around = windows_in(day).filter(it => it.from <= from < it.to)
    limit = around.map(it => it.limit).max() else slider
    gaps.push(Shared { entries: around.flat_map(it => it.entries), from, to, limit })
  }

  gaps
}

fn spans_in(day: [Told], settings: Settings) -> List<(Int, Int)?> {
  var spans = spans_before_stretching(day)
  for gap in gaps_in(day, settings.gap_limit).filter(it => it.entries.is_empty()) {
    for at, told in day {
      (from, _) = spans[at] else continue
      is_within = gap.to - gap.from <= min(told.limit, settings.gap_limit)
      if settings.stretches_ends and told.end == gap.from and not told.interrupts and is_within {
        spans[at] = (from, gap.to)
      }
    }
  }

  spans
}

// How many unknown minutes each window leaves over, of those that leave more than an hour.
fn unknown_remainders(day: [Told], spans: [(Int, Int)?]) -> List<Int> {
  windows_in(day)
    .filter(it => it.to - it.from <= it.limit)
    .map(it => {
      List.filled_by(it.to - it.from, offset => it.from + offset).count(minute => {
        not spans.any(span => span is some((from, to)) and from <= minute < to)
      })
    })
    .filter(unknown => unknown > 60)
}

test "with any timings, entries, long gaps and remainders are where README.md puts them" (
  seed: u32,
  stretches_ends: Bool,
) {
  set_time_limit(2m)
  var rng = random.new(seed)
  for _ in 0..10 {
    settings = Settings { gap_limit: step * rng.below(41), stretches_ends }
    var told = drawn_diary(edit rng)
    phrases = drawn_timings(edit rng, edit told, settings.gap_limit)
    text = told.map(it => it.text()).join(", ")
    (coded, day) = (code_diary(text, phrases, settings), with_interruptions(told))

    spans = spans_in(day, settings)
    placed = coded.day.placements.map(it => it.span().map(span => (Int(span.from), Int(span.to))))
    expect (text, placed) == (text, spans)

    long = gaps_in(day, settings.gap_limit).filter(it => it.to - it.from > it.limit)
    expect long_gaps(coded).map(it => (Int(it.span.from), Int(it.span.to), it.limit.minutes))
      == long.map(it => (it.from, it.to, it.limit))
    for gap in long {
      expect coded.day.slots[gap.from / 10..gap.to.ceil_div(10)].all(slot => slot.main is none)
    }

    listed = doubts(coded)
      .filter_map(it => if it is :left_over(_, unknown, _) { some(unknown) } else { none })
    expect listed == unknown_remainders(day, spans)
  }
}
