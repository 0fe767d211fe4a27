// What a coder should look at in a diary before trusting its slots.
import ../coding/phrases { stems }
import ../diary { Coded }
import ../reading/entries { DoubtfulStart, Entry }
import ../rules/day { Span, day_minutes }
import ../rules/habits { Limit }
import ../rules/usual { left_over }
import ../rules/windows { limit_of }
import ./bands { long_gaps }
import ./limits { entry_limit, window_limit }

const most_taken_unlisted = 60
const most_left_unlisted = 60

// These count from midnight.
const daytime_start = 9 * 60
const daytime_end = 21 * 60

// A window that's over its limit. The slider can't help if that, or the next lowest, is an own one.
pub data Overrun { gap: Span, limit: Limit, slider_helps: Bool }

// The texts are the respondent's own words.
pub type Doubt =
  | uncoded(Text)
  | wordless(Text)
  | unread_time(Text)
  | doubtful_start(kind: DoubtfulStart, written: Text)
  | ends_as_it_starts(Text)
  | daytime_sleep(span: Span, written: Text)
  | unplaced(overrun: Overrun, written: List<Text>)
  | pieced(span: Span, limit: Limit, written: Text)
  | takes_stated_time(minutes: Int, written: Text)
  | left_over(span: Span, unknown: Int, written: List<Text>)
  | no_main(Text)
  | silence(Span)
  | no_room(Text)
  | outside_day(Text)

pub fn doubts(coded: Coded) -> List<Doubt> {
  // No entry's inferred time takes over an hour from stated activities without being listed.
  claim every at, entry in coded.entries {
    taken = minutes_taken(coded, at)
    if taken > 60 { result.has(:takes_stated_time(taken, entry.written)) }
  }

  if coded.entries.is_empty() { return [] }
  var found = uncoded_phrases(coded.entries).map(words => Doubt.uncoded(words))
  for at, entry in coded.entries {
    if is_wordless(entry) { found.push(:wordless(entry.written)) }
    if entry.has_unread_time() { found.push(:unread_time(entry.written)) }
    if entry.doubtful_start is some(kind) { found.push(:doubtful_start(kind, entry.written)) }
    if entry.ends_as_it_starts { found.push(:ends_as_it_starts(entry.written)) }
    if daytime_sleep(coded, at) is some(span) { found.push(:daytime_sleep(span, entry.written)) }
    if entry.joining is some(:at_any_length)
        and coded.timings[at].span() is some(span)
        and span.length() > entry_limit(coded, at).minutes {
      found.push(:pieced(span, entry_limit(coded, at), entry.written))
    }

    taken = minutes_taken(coded, at)
    if taken > most_taken_unlisted { found.push(:takes_stated_time(taken, entry.written)) }
    if leaves_no_main(coded, at) { found.push(:no_main(entry.written)) }
    if unknown_left_after(coded, at) is some(doubt) { found.push(doubt) }

    match coded.day.placements[at] {
      :too_long(_) => add_unplaced(edit found, overrun_of(coded, at), entry.written)
      :no_room => found.push(:no_room(entry.written))
      :stated(span) if span.length() == 0 and not entry.is_bare_waking => found.push(
        if span.to == 0 or span.from == day_minutes {
          :outside_day(entry.written)
        } else {
          :no_room(entry.written)
        }
      )
      :stated(_) | :inferred(_, _) | :stretched(_, _) => {}
    }
  }

  for gap in long_gaps(coded) {
    is_mentioned = found.any(doubt => doubt is :unplaced(other, _) and other.gap.has(gap.span.from))
    if not is_mentioned { found.push(:silence(gap.span)) }
  }

  found
}

// The sleep that a waking gives, if any of it is in the daytime.
fn daytime_sleep(coded: Coded, entry: Int) -> Span? {
  if not coded.entries[entry].is_timed_by_waking { return none }
  (span, day_start) = (try coded.day.placements[entry].span(), coded.settings.day_start())
  from = max(day_start + span.from, daytime_start)
  if from < min(day_start + span.to, daytime_end) { span } else { none }
}

fn overrun_of(coded: Coded, entry: Int) -> Overrun {
  window = coded.day.windows[entry] else panic("only an entry with a window is too long")
  length = window.span.length()
  Overrun {
    gap: window.span,
    limit: window_limit(coded, window),
    slider_helps: limit_of(window.run(coded.timings), length) >= length,
  }
}

// What usual lengths leave of the window that this entry is the last of, if much of it is unknown.
fn unknown_left_after(coded: Coded, entry: Int) -> Doubt? {
  window = try coded.day.windows[entry]
  if window.last != entry { return none }
  span = try left_over(window, coded.timings)
  unknown = coded.day.minutes[span.from..span.to].count(doing => doing.main is none)
  if unknown <= most_left_unlisted { return none }
  :left_over(span, unknown, coded.entries[window.first..=window.last].map(it => it.written))
}

fn minutes_taken(coded: Coded, entry: Int) -> Int {
  claim result == range_list(0, day_minutes).count(minute => is_taken(coded, entry, minute))

  if not coded.entries[entry].has_inferred_time() { return 0 }
  span = coded.day.placements[entry].span() else return 0
  var taken = 0
  for minute in span.from..span.to {
    invariant taken == range_list(0, minute).count(done => is_taken(coded, entry, done))

    if is_taken(coded, entry, minute) { taken += 1 }
  }

  taken
}

// Whether an entry's inferred time gives this minute its main activity, where the other entries
// with both ends would have given it another. An aside has no main activity to lose.
fn is_taken(coded: Coded, entry: Int, minute: Int) -> Bool {
  if not coded.day.placements[entry].covers(minute)
      or not coded.entries[entry].has_inferred_time() {
    return false
  }

  activity = coded.entries[entry].main?.found?.activity else return false
  if coded.day.minutes[minute].main != activity { return false }

  var is_stated = false
  for at, other in coded.entries {
    if at == entry or not coded.timings[at].covers(minute) or other.main is none { continue }
    if coded.timings[at].is_interruption { continue }
    if other.main?.found?.activity == activity { return false }
    is_stated = true
  }

  is_stated
}

// Whether an entry's aside goes on in a minute that has no main activity, and wouldn't have one
// even if the listed phrases were coded.
fn leaves_no_main(coded: Coded, entry: Int) -> Bool {
  span = coded.day.placements[entry].span() else return false
  if coded.entries[entry].asides.all(aside => aside.found is none) { return false }
  for minute in span.from..span.to {
    if coded.day.minutes[minute].main is none and not has_main_words(coded, minute) { return true }
  }

  false
}

fn has_main_words(coded: Coded, minute: Int) -> Bool {
  any at, entry in coded.entries {
    coded.day.placements[at].covers(minute)
      and entry.main is some(main)
      and not stems(main.words).is_empty()
  }
}

// It has no phrase that could be given a code, so `uncoded_phrases` doesn't list it.
fn is_wordless(entry: Entry) -> Bool {
  not entry.is_bare_waking and entry.mentions().all(mention => stems(mention.words).is_empty())
}

// Entries that wait on the same gap make one doubt, since one more time may settle them all.
fn add_unplaced(edit found: List<Doubt>, overrun: Overrun, written: Str) {
  claim every doubt in old found { doubt is :unplaced(_, _) or found.has(doubt) }

  for edit doubt in found {
    if edit doubt is :unplaced(other, waiting) and other == overrun { return waiting.push(written) }
  }

  found.push(:unplaced(overrun, [written]))
}

// Each phrase that the codebook lacks, once.
pub fn uncoded_phrases(entries: [Entry]) -> List<Text> {
  var phrases = Map<List<Text>, Text>()
  for mention in entries.flat_map(entry => entry.mentions()) {
    key = stems(mention.words)
    if mention.found is none and not key.is_empty() {
      _ = phrases.get_or_insert(key, mention.words)
    }
  }

  phrases.values()
}
