// Makes the entries of each part, once its times have been fitted to the day.
import ../coding/phrases { Phrasebook }
import ../rules/habits { Limit }
import ../rules/timing { Timing }
import ./clauses { Clause }
import ./entries { Entry, entry_for }
import ./fitting { PartTimes }
import ./getting_up { ends_no_sleep, getting_up_after, has_waking_in, is_repeated }
import ./mentions { also_in, mention_of }
import ./parts { Part }
import ./seams { unrelated_sides }
import ./sleep { is_sleep, tells_of_night }
import ./timeline { Fitted }

pub data Assembly {
  diary: Str,
  parts: [Part],
  times: read PartTimes,
  phrases: read Phrasebook,
  gap_limit: Int,
}

pub fn Assembly.entries(self) -> List<Entry> {
  var entries = List<Entry>()
  for at in 0..@parts.size {
    own = @own_entry(at, entries.last())
    entries.append(@entries_with(own, at))
  }

  entries
}

fn Assembly.entry(self, clause: Clause, fitted: Fitted) -> Entry {
  entry_for(clause, fitted, @diary, @phrases)
}

fn Assembly.own_entry(self, at: Int, last: read Entry?) -> Entry {
  part = @parts[at]
  var entry = @entry(part.clause, @times.own[at])
  entry.asides.append(also_in(mention_of(part.sequel, @phrases), @phrases))
  if last is some(before) and is_aside_during(entry, part.clause, before) {
    (entry.main, entry.is_nap) = (before.main, before.is_nap)
    entry.is_carried_on = true
  }

  entry.is_timed_by_waking =
    at > 0 and part.clause.said.start is none and part.waking?.context.is_only_end == true
  if is_repeated(@parts, @times.own, at) { entry.timing.may_stretch = false }
  entry
}

// In "worked at 9 while minding Tom from 10 to 11", the work has no end, so it would stop at the
// aside's start. But "while" says that it went on.
fn is_aside_during(entry: Entry, clause: Clause, last: Entry) -> Bool {
  entry.main is none
    and not entry.asides.is_empty()
    and clause.after == :comma
    and last.timing.end is none
    and last.timing.start is some(begun)
    and entry.timing.start is some(start)
    and begun < start
}

// A part's own entry, with its timed asides and any getting up that follows it.
fn Assembly.entries_with(self, take own: Entry, at: Int) -> List<Entry> {
  getting_up =
    getting_up_after(@parts, @times.own, at).map(((clause, time)) => @entry(clause, time))
  if ends_no_sleep(@parts[at], @times.own[at]) { return [without_sleep(own, getting_up)] }

  var entries = @parted_at_long_gap(own, @parts[at].clause)
  @add_timed_asides(edit entries, at)
  @hold_sleep_to_wakings(edit entries, at)
  if getting_up is some(added) { entries.push(added) }
  entries
}

// A waking that ends no sleep leaves just its asides, which go with the getting up if there's any.
fn without_sleep(take waking: Entry, take getting_up: Entry?) -> Entry {
  if getting_up is some(added) { return Entry { ..added, asides: waking.asides } }
  is_bare_waking = waking.asides.is_empty()
  Entry { ..waking, main: none, is_bare_waking }
}

// "Breakfast at 7:30, lunch until 1" is one meal only within its limit. Over it, one entry gets the
// start and another the end, so that the gap rule sees the time between them.
fn Assembly.parted_at_long_gap(self, take entry: Entry, clause: Clause) -> List<Entry> {
  span = entry.timing.span() else return [entry]
  if not clause.said.is_range() { return [entry] }
  (with_start, with_end) = unrelated_sides(clause, @phrases) else return [entry]
  limit = entry.habit(@phrases).limit(@gap_limit)
  is_joined = span.length() <= limit
  own: Limit? = if is_joined == (span.length() <= @gap_limit) {
    none
  } else {
    Limit { minutes: limit, owner: entry.main?.found?.activity }
  }

  if is_joined { return [Entry { ..entry, joining: :within_limit(own) }] }

  // In "at 10 had breakfast and slept until 5", the start is no longer a bedtime.
  lost_bedtime =
    entry.doubtful_start == :daytime_bedtime and not tells_of_night(with_start, @phrases)
  [
    Entry {
      ..@entry(with_start, Fitted { timing: Timing { start: span.from } }),
      doubtful_start: if lost_bedtime { none } else { entry.doubtful_start },
      joining: :parted(own),
    },
    Entry { ..@entry(with_end, Fitted { timing: Timing { end: span.to } }), joining: :parted(own) },
  ]
}

fn Assembly.add_timed_asides(self, edit entries: List<Entry>, at: Int) {
  for position, aside in @parts[at].timed_asides {
    time = @times.asides[at][position]
    entries.insert(if goes_first(aside, time) { 0 } else { entries.size }, @entry(aside, time))
  }
}

// What comes next should follow on from the entry, and not from its aside. But an aside with a
// later start of its own keeps its written place, or what came before would be counted back from
// it.
fn goes_first(aside: Clause, fitted: Fitted) -> Bool {
  fitted.offsets.is_put_in_entry
    and (aside.said.start is none or aside.aside_place == :before_entry)
}

// Sleep is never stretched past a waking, and nor is what went on with it.
fn Assembly.hold_sleep_to_wakings(self, edit entries: List<Entry>, at: Int) {
  for edit entry in entries {
    if has_waking_in(entry.timing, @parts, @times.own, at)
        and (is_sleep(@parts[at].clause.main, @phrases)
          or entry.mentions().any(mention => is_sleep(mention.words, @phrases))) {
      entry.timing.may_stretch = false
    }
  }
}
