// Draws surveys, and works out slowly from README.md how they should be coded. It shares no code
// with the stages, and knows activities by their codes and not by their ranks.
import random
import ./diary { Account, Settings }
import ./diary_helpers { exactly }

pub const unknown = "999"

pub data Known { words: Text, code: Text, name: Text }

// These are in the starter's order of priority.
pub const known: List<Known> = [
  Known { words: "ate", code: "120", name: "Eating" },
  Known { words: "cooked", code: "310", name: "Cooking" },
  Known { words: "worked", code: "210", name: "Paid work" },
  Known { words: "music", code: "830", name: "Radio & music" },
  Known { words: "slept", code: "110", name: "Sleep" },
]

const uncoded = Known { words: "juggled", code: unknown, name: "Unknown" }

pub fn name_of(code: Str) -> Text {
  known.first_where(it => it.code == code)?.name else "Unknown"
}

// One entry with a start and an end, which count from the day's start.
data Stint { main: Known, asides: List<Known>, from: Int, to: Int }

pub data Time { main: Text, secondary: List<Text> }

pub data Day { account: Account, minutes: List<Time>, slots: List<Time>, sources: List<Text> }

// `priority` has the known codes, with the highest first. `longest_step` bounds the entries
// and the gaps between them.
pub fn drawn_day(
  edit rng: random.Rng,
  name: Str,
  priority: [Text],
  settings: Settings,
  longest_step: Int = 500,
) -> Day {
  (drawn, day_start) = (drawn_stints(edit rng, longest_step), settings.start_hour * 60)

  // A diary ends with any bedtime in the coming night, which is past the day's end.
  stints = drawn[..first_in_coming_night(drawn, day_start) else drawn.size]
  text = drawn.first_items(stints.size + 1).map(stint => told(stint, day_start)).join(". ")
  placed = stints.map(stint => stretched(stint, stints, settings))
  minutes = List.filled_by(1440, minute => time_at(minute, placed, priority))
  is_blanked = List.filled_by(144, slot => {
    any at in 0..10 { gap_length(slot * 10 + at, stints) > settings.gap_limit }
  })

  voted = List.filled_by(144, slot => winner(minutes[slot * 10..slot * 10 + 10], is_blanked[slot]))
  mains = if settings.closes_holes { with_holes_closed(voted, is_blanked, placed) } else { voted }
  slots =
    List.filled_by(144, slot => rounded(minutes[slot * 10..slot * 10 + 10], mains[slot], priority))
  sources: List<Text> = List.filled_by(144, slot => {
    if mains[slot] == voted[slot] { source(slot, mains[slot], minutes, stints) } else { "inferred" }
  })

  Day { account: Account { name, text }, minutes, slots, sources }
}

// A sleep that starts by 06:00, but is written after a time from noon on.
fn first_in_coming_night(stints: [Stint], day_start: Int) -> Int? {
  for at, stint in stints {
    follows_noon = stints[..at].any(earlier => day_start + earlier.to >= 720)
    if stint.main.words == "slept" and day_start + stint.from <= 360 and follows_noon { return at }
  }

  none
}

// Tries every run of one, two or three slots that has a slot on each side.
fn with_holes_closed(voted: [Text], is_blanked: [Bool], stints: [Stint]) -> List<Text> {
  var mains = voted.list()
  for size in 1..=3 {
    for from in 1..144 - size {
      (to, before) = (from + size, voted[from - 1])
      if before == unknown or voted[to] == unknown { continue }
      if voted[from..to].any(code => code != unknown) { continue }
      if name_of(before) == "Sleep" or is_blanked[from..to].has(true) { continue }
      if stints.any(it => it.main == uncoded and it.from < to * 10 and from * 10 < it.to) {
        continue
      }

      mains[from..to].fill(before)
    }
  }

  mains
}

// `stints` are as they were told, before any stretching.
fn source(slot: Int, code: Str, minutes: [Time], stints: [Stint]) -> Text {
  if code == unknown { return "" }
  its = List.filled_by(10, at => slot * 10 + at).filter(minute => minutes[minute].main == code)
  told = its.count(minute => stints.any(it => it.main.code == code and it.from <= minute < it.to))
  if told >= its.size - told { "stated" } else { "inferred" }
}

// Half of the steps are a few minutes long, so that several entries meet in one slot.
fn drawn_stints(edit rng: random.Rng, longest_step: Int) -> List<Stint> {
  choices = known + [uncoded]
  var stints = List<Stint>(), from = rng.below(2) * rng.below(600)
  for _ in 0..rng.below(12) {
    main = copy choices[rng.below(choices.size)]
    asides = rng.sample(choices, rng.below(2) * rng.below(3))
    to = min(from + 1 + drawn_step(edit rng, longest_step), 1440)
    stints.push(Stint { main, asides, from, to })
    from = (if rng.below(3) == 0 { from } else { to })
      + rng.below(2) * drawn_step(edit rng, longest_step)
    if from >= 1440 { break }
  }

  stints
}

fn drawn_step(edit rng: random.Rng, longest: Int) -> Int {
  rng.below(if rng.below(2) == 0 { 12 } else { longest })
}

fn told(stint: Stint, day_start: Int) -> Text {
  times = "{exactly(day_start + stint.from)}-{exactly(day_start + stint.to)}"
  "{stint.main.words} {times}" + stint.asides.map(aside => " while {aside.words}").join("")
}

// The length of the gap that this minute is in, which is 0 if it's in none.
fn gap_length(minute: Int, stints: [Stint]) -> Int {
  if stints.any(it => it.from <= minute < it.to) { return 0 }
  from = stints.map(it => it.to).filter(to => to <= minute).max() else 0
  to = stints.map(it => it.from).filter(start => start > minute).min() else 1440
  to - from
}

fn stretched(stint: Stint, stints: [Stint], settings: Settings) -> Stint {
  gap = gap_length(stint.to, stints)
  if not settings.stretches_ends or gap > settings.gap_limit { return stint }
  Stint { ..stint, to: stint.to + gap }
}

fn time_at(minute: Int, stints: [Stint], priority: [Text]) -> Time {
  now = stints.filter(it => it.from <= minute < it.to)
  main: Text = priority.first_where(code => now.any(it => it.main.code == code)) else unknown
  secondary = priority.filter(code => {
    code != main
      and now.any(it => it.main.code == code or it.asides.any(aside => aside.code == code))
  })

  Time { main, secondary }
}

fn winner(minutes: [Time], is_blanked: Bool) -> Text {
  held = minutes.map(time => minutes.count(other => other.main == time.main))
  first = held.find(held.max() else 0) else panic("a slot has minutes")
  if is_blanked { unknown } else { minutes[first].main }
}

fn rounded(minutes: [Time], main: Str, priority: [Text]) -> Time {
  secondary = priority.filter(code => {
    code != main and minutes.any(time => {
      time.secondary.has(code) or (time.main == code and time.secondary.has(main))
    })
  })

  Time { main, secondary }
}

pub data Figures {
  code: Text,
  before: Int = 0,
  gained: Int = 0,
  lost: Int = 0,
  in_slots: Int = 0,
  secondary_before: Int = 0,
  secondary_in_slots: Int = 0,
}

// The lines of the rounding report, counted a minute at a time.
pub fn figures_of(days: [Day], priority: [Text]) -> List<Figures> {
  var lines = (priority.list() + [unknown]).map(code => Figures { code })
  for day in days {
    for minute, exact in day.minutes {
      slot = day.slots[minute / 10]
      for edit line in lines {
        (was, is_now) = (exact.main == line.code, slot.main == line.code)
        line.before += Int(was)
        line.in_slots += Int(is_now)
        line.gained += Int(is_now and not was)
        line.lost += Int(was and not is_now)
        line.secondary_before += Int(exact.secondary.has(line.code))
        line.secondary_in_slots += Int(slot.secondary.has(line.code))
      }
    }
  }

  lines.filter(line => line != Figures { code: line.code })
}

// The time at which a slot begins, or with 144 the time at which the last one ends.
pub fn time_of(slot: Int, settings: Settings) -> Text {
  "{((settings.start_hour + slot / 6) % 24).zero_pad(2)}:{slot % 6}0"
}
