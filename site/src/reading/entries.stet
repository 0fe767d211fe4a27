// Makes the entries that the stages get, each with its times and its coded phrases.
import ../coding/phrases { Phrasebook }
import ../rules/activities { Activities }
import ../rules/habits { Habit, Limit }
import ../rules/timing { Timing }
import ./clauses { Clause }
import ./events { Event }
import ./getting_up { ends_no_sleep, getting_up_after, has_waking_in, is_repeated }
import ./hints { event_for }
import ./mentions { Mention, also_in, mentions_in }
import ./parts { Part }
import ./seams { Joining, joining_if_whole, unrelated_sides }
import ./sleep { has_sleep_word, is_sleep, tells_of_nap, tells_of_night }
import ./timeline { Fitted, fit }
import ./tokens { tokens }
import ./words { promises_time }

pub data Entry {
  written: Text,
  // Where it begins in the diary, in bytes. The stages may get entries in another order.
  from: Int,
  main: Mention?,
  asides: List<Mention>,
  timing: Timing,
  is_nap: Bool,
  // It reaches outside the diary day, and was cut to fit.
  is_clipped: Bool,
  // It's none unless its start and its end were told of different things.
  joining: Joining?,
  // It's an aside that the entry before it goes on through, so its main activity is inferred.
  is_carried_on: Bool = false,
  doubtful_start: DoubtfulStart?,
  ends_as_it_starts: Bool,
  // It's a waking that ends no sleep. It takes no time, and only parts the entries on either side.
  is_bare_waking: Bool = false,
  // It's a sleep whose only clock time is a waking, which may have been from a chair.
  is_timed_by_waking: Bool = false,
}

// A start that said neither a.m. nor p.m., and was put at an unlikely hour.
pub type DoubtfulStart = small_hours | daytime_bedtime

pub fn Entry.mentions(self) -> List<Mention> {
  if @main is some(main) { [main].list() + @asides } else { @asides }
}

pub fn Entry.activities(self) -> Activities {
  Activities {
    main: @main?.found?.activity,
    asides: @asides.filter_map(aside => aside.found?.activity),
    has_main_words: @main is not none,
  }
}

// An entry goes by its main activity, but a nap doesn't have the limit that's meant for the night.
pub fn Entry.habit(self, phrases: Phrasebook) -> Habit {
  habit = phrases.habit_of(@main?.found?.activity else return Habit {})
  if @is_nap { Habit { ..habit, own_limit: none } } else { habit }
}

pub fn Entry.timing_with_habit(self, phrases: Phrasebook) -> Timing {
  Timing { ..@timing, habit: @habit(phrases) }
}

pub fn Entry.has_inferred_time(self) -> Bool {
  @timing.span() is none or @is_carried_on or @joining is some(:within_limit(_))
}

fn Entry.tells_of_sleep(self, phrases: Phrasebook) -> Bool {
  @mentions().any(mention => is_sleep(mention.words, phrases))
}

// Whether something that looks like a time, such as "7:75" or "at 25", was left among the words.
pub fn Entry.has_unread_time(self) -> Bool {
  @mentions().any(mention => {
    words = tokens(mention.words)
    for at, word in words {
      is_led = words.get(at - 1)?.text is some(lead) and promises_time(lead)
      if word.kind == :number and (is_led or word.text.has(':')) { return true }
    }

    false
  })
}

pub fn entries_from(
  diary: Str,
  parts: [Part],
  phrases: Phrasebook,
  day_start: Int,
  gap_limit: Int,
) -> List<Entry> {
  (fitted, fitted_asides) = fit_parts(parts, phrases, day_start)

  var entries = List<Entry>()
  for at, part in parts {
    var entry = entry_for(part.clause, fitted[at], diary, phrases)
    entry.asides.append(also_in(part.sequel, phrases))
    if entries.last() is some(last) and is_aside_during(entry, part.clause, last) {
      (entry.main, entry.is_nap) = (last.main, last.is_nap)
      entry.is_carried_on = true
    }

    entry.is_timed_by_waking =
      at > 0 and part.clause.said.start is none and part.waking?.context.is_only_end == true
    if is_repeated(parts, fitted, at) { entry.timing.may_stretch = false }
    getting_up = getting_up_after(parts, fitted, at)
      .map(((clause, time)) => entry_for(clause, time, diary, phrases))

    if not ends_no_sleep(part, fitted[at]) {
      own_place = entries.size
      entries.append(parted_at_long_gap(entry, part.clause, diary, phrases, gap_limit))
      for position, aside in part.timed_asides {
        time = fitted_asides[at][position]
        place = if goes_first(aside, time) { own_place } else { entries.size }
        entries.insert(place, entry_for(aside, time, diary, phrases))
      }

      // Sleep is never stretched past a waking, and nor is what went on with it.
      for edit told in entries[own_place..] {
        if has_waking_in(told.timing, parts, fitted, at)
            and (is_sleep(part.clause.main, phrases) or told.tells_of_sleep(phrases)) {
          told.timing.may_stretch = false
        }
      }

      if getting_up is some(added) { entries.push(added) }
    } else if getting_up is some(added) {
      entries.push(Entry { ..added, asides: entry.asides })
    } else {
      entries.push(Entry { ..copy entry, main: none, is_bare_waking: entry.asides.is_empty() })
    }
  }

  entries
}

// The times of each part, and those of its timed asides.
fn fit_parts(
  parts: [Part],
  phrases: Phrasebook,
  day_start: Int,
) -> (List<Fitted>, List<List<Fitted>>) {
  begins_asleep = parts.first() is some(first) and has_sleep_word(first.clause)
  events = parts.flat_map(part => {
    [event_for(part, phrases)].list()
      + part.timed_asides.map(it => Event { said: it.said, aside_place: it.aside_place })
  })

  all = fit(events, day_start, begins_asleep)

  var own = List<Fitted>(), asides = List<List<Fitted>>(), at = 0
  for part in parts {
    next = at + 1 + part.timed_asides.size
    own.push(all[at])
    asides.push(all[at + 1..next].list())
    at = next
  }

  (own, asides)
}

// What comes next should follow on from the entry, and not from its aside. But an aside with a
// later start of its own keeps its written place, or what came before would be counted back from
// it.
fn goes_first(aside: Clause, fitted: Fitted) -> Bool {
  fitted.offsets.is_put_in_entry
    and (aside.said.start is none or aside.aside_place == :before_entry)
}

// "Breakfast at 7:30, lunch until 1" is one meal only within its limit. Over it, one entry gets the
// start and another the end, so that the gap rule sees the time between them.
fn parted_at_long_gap(
  take entry: Entry,
  clause: Clause,
  diary: Str,
  phrases: Phrasebook,
  gap_limit: Int,
) -> List<Entry> {
  span = entry.timing.span() else return [entry]
  if not clause.said.is_range() { return [entry] }
  (with_start, with_end) = unrelated_sides(clause, phrases) else return [entry]
  limit = entry.habit(phrases).limit(gap_limit)
  is_joined = span.length() <= limit
  own: Limit? = if is_joined == (span.length() <= gap_limit) {
    none
  } else {
    Limit { minutes: limit, owner: entry.main?.found?.activity }
  }

  if is_joined { return [Entry { ..entry, joining: :within_limit(own) }] }

  // In "at 10 had breakfast and slept until 5", the start is no longer a bedtime.
  lost_bedtime =
    entry.doubtful_start == :daytime_bedtime and not tells_of_night(with_start, phrases)
  [
    Entry {
      ..entry_for(with_start, Fitted { timing: Timing { start: span.from } }, diary, phrases),
      doubtful_start: if lost_bedtime { none } else { entry.doubtful_start },
      joining: :parted(own),
    },
    Entry {
      ..entry_for(with_end, Fitted { timing: Timing { end: span.to } }, diary, phrases),
      joining: :parted(own),
    },
  ]
}

// In "worked at 9 while minding Tom from 10 to 11", the work has no end, so it would stop at the
// aside's start. But "while" says that it went on.
fn is_aside_during(entry: Entry, clause: Clause, last: Entry) -> Bool {
  entry.main is none
    and not entry.asides.is_empty()
    and clause.after == :comma
    and last.timing.end is none
    and last.timing.start is some(begun)
    and entry.timing.start is some(start)
    and begun < start
}

fn entry_for(clause: Clause, fitted: Fitted, diary: Str, phrases: Phrasebook) -> Entry {
  main = if clause.main == "" {
    none
  } else {
    Mention { words: clause.main, found: phrases.find(clause.main) }
  }

  Entry {
    written: diary.slice(clause.from, clause.to) else panic("tokens end between characters"),
    from: clause.from,
    main,
    asides: also_in(clause.main, phrases)
      + clause.asides.flat_map(words => mentions_in(words, phrases)),
    timing: fitted.timing,
    is_nap: tells_of_nap(clause, phrases),
    is_clipped: fitted.is_clipped,
    joining: joining_if_whole(clause, phrases),
    doubtful_start: doubtful_start(clause, fitted, phrases),
    ends_as_it_starts: clause.said.ends_as_it_starts(),
  }
}

fn doubtful_start(clause: Clause, fitted: Fitted, phrases: Phrasebook) -> DoubtfulStart? {
  match try fitted.guessed_hour {
    0..=3 if not is_sleep(clause.words(), phrases) => :small_hours
    9..=17 if tells_of_night(clause, phrases) => :daytime_bedtime
    else => none
  }
}
