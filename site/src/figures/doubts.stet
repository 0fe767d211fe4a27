// What a coder should look at in a diary before trusting its slots.
import ../coding/phrases { stems }
import ../diary { Coded }
import ../reading/entries { Entry }
import ../rules/day { Span, day_minutes }
import ./bands { long_gaps }

// The texts are the respondent's own words.
pub type Doubt =
  | uncoded(Text)
  | wordless(Text)
  | unread_time(Text)
  | unplaced(gap: Span, written: List<Text>)
  | pieced(span: Span, written: Text)
  | silence(Span)
  | no_room(Text)
  | outside_day(Text)

pub fn doubts(coded: Coded) -> List<Doubt> {
  if coded.entries.is_empty() { return [] }
  var found = uncoded_phrases(coded.entries).map(words => Doubt.uncoded(words))
  for at, entry in coded.entries {
    if is_wordless(entry) { found.push(:wordless(entry.written)) }
    if entry.has_unread_time() { found.push(:unread_time(entry.written)) }
    if entry.is_pieced
        and coded.timings[at].span() is some(span)
        and span.length() > coded.settings.gap_limit {
      found.push(:pieced(span, entry.written))
    }

    match coded.day.placements[at] {
      :too_long(gap) => add_unplaced(edit found, gap, entry.written)
      :no_room => found.push(:no_room(entry.written))
      :stated(span) if span.length() == 0 and not entry.is_bare_waking => found.push(
        if span.to == 0 or span.from == day_minutes {
          :outside_day(entry.written)
        } else {
          :no_room(entry.written)
        }
      )
      :stated(_) | :inferred(_, _) | :stretched(_, _) => {}
    }
  }

  for gap in long_gaps(coded) {
    is_mentioned = found.any(doubt => doubt is :unplaced(other, _) and other.has(gap.from))
    if not is_mentioned { found.push(:silence(gap)) }
  }

  found
}

// It has no phrase that could be given a code, so `uncoded_phrases` doesn't list it.
fn is_wordless(entry: Entry) -> Bool {
  not entry.is_bare_waking and entry.mentions().all(mention => stems(mention.words).is_empty())
}

// Entries that wait on the same gap make one doubt, since one more time may settle them all.
fn add_unplaced(edit found: List<Doubt>, gap: Span, written: Str) {
  for edit doubt in found {
    if edit doubt is :unplaced(other, waiting) and other == gap { return waiting.push(written) }
  }

  found.push(:unplaced(gap, [written]))
}

// Each phrase that the codebook lacks, once.
pub fn uncoded_phrases(entries: [Entry]) -> List<Text> {
  var phrases = Map<List<Text>, Text>()
  for mention in entries.flat_map(entry => entry.mentions()) {
    key = stems(mention.words)
    if mention.found is none and not key.is_empty() {
      _ = phrases.get_or_insert(key, mention.words)
    }
  }

  phrases.values()
}
