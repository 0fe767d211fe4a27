// Cuts fragments into clauses, and separates each clause's times from its words.
import ../coding/phrases { denied }
import ./clauses { Clause }
import ./fragments { Fragment }
import ./handovers { handover_in }
import ./openings { opening_size }
import ./said { Said, read_said }
import ./tokens { Token }
import ./words { Meanwhile, is_dropped_from_back, is_dropped_from_front, meanwhile_at_front }

pub fn clauses_from(diary: Str, fragments: [Fragment]) -> List<Clause> {
  var found = List<Clause>()
  for at, fragment in fragments {
    leads_on = fragments.get(at + 1) is some(next) and next.goes_on_with_subject()
    found.append(clauses_in(diary, fragment, leads_on))
  }

  found.retain(clause => clause.has_words() or not clause.said.is_empty())
  found
}

// A fragment `leads_on` if its last time may be the next one's, as in "and from 1 to 5, I read".
fn clauses_in(diary: Str, fragment: Fragment, leads_on: Bool) -> List<Clause> {
  var found = List<Clause>(), at = 0, is_aside = fragment.is_aside, ends_last = false
  while at < fragment.tokens.size {
    (told, cut, handed_to) = first_clause(fragment.tokens[at..])
    is_added = told[0].text == "and" and is_all_aside(cut)
    var clause = clause_of(diary, told, cut, is_aside or is_added)
    clause.ends_last = ends_last
    if at == 0 { clause.after = fragment.after }
    if clause.is_timed_aside() and found.last()?.is_whole_entry() == true { clause.after = :comma }

    // An aside with no times stays with the entry that it follows, whatever comes next.
    is_bare_aside = clause.main == "" and clause.has_words() and not clause.is_timed_aside()
    follows_entry = at > 0 and not (fragment.is_aside and fragment.after == :stop)
    if is_added
        or (is_bare_aside and (follows_entry or refers_to_last_entry(cut.words, leads_on))) {
      clause.after = :comma
    }

    if cut.seam is some(seam) and seam > 0 {
      halves: List<Clause> =
        [told[..seam], told[seam..]].map(half => clause_of(diary, half, cut_first(half), is_aside))
      clause.is_pieced = cut.said.is_range()
      if halves.all(half => half.has_words()) { clause.halves = halves }
    }

    at += handed_to else cut.used
    ends_last = handed_to is not none
    if ends_last { is_aside = false }

    // In "worked 9-12 and 1-5", the second range is more of the same.
    is_only_range = cut.words.size == 1 and told[0].text == "and" and cut.said.is_range()
    if is_only_range
        and not (leads_on and at == fragment.tokens.size)
        and found.last() is some(before) {
      (clause.main, clause.asides) = (before.main, before.asides)
    }

    found.push(clause)
  }

  found
}

// The first clause's tokens and their cut, and where the next begins if this one lasts until it.
fn first_clause(tokens: [Token]) -> (List<Token>, Cut, Int?) {
  if handover_in(tokens) is some(handover) {
    cut = cut_first(handover.ended)
    if cut.used == handover.ended.size { return (handover.ended, cut, handover.next) }
  }

  cut = cut_first(tokens)
  (tokens[..cut.used].list(), cut, none)
}

fn clause_of(diary: Str, told: [Token], cut: Cut, is_aside: Bool) -> Clause {
  (main, asides) = split_aside(diary, trimmed(cut.words), is_aside)
  Clause { main, asides, said: cut.said, from: told[0].from, to: told[told.size - 1].to }
}

// `seam` is the place of an "and" that an end or a length follows, but no start does.
data Cut { words: List<Token> = [], said: Said = Said {}, used: Int = 0, seam: Int? = none }

// Separates the first clause's times from its words. A fragment has several clauses if it gives
// times that clash, as in "7:00 tea 8:00 bus", or goes on with "and" after a time.
fn cut_first(tokens: [Token]) -> Cut {
  texts = tokens.map(token => token.text)
  var cut = Cut {}, to_trailing_time: Cut? = none, last_and: Int? = none, last_with: Int? = none
  while cut.used < tokens.size {
    time = read_said(texts[cut.used..]) else {
      if texts[cut.used] == "and" {
        if to_trailing_time?.used == cut.used { break }
        if texts[0] == "and" and tail_of(cut.words) is not none { break }
        last_and = cut.used
      }

      cut.words.push(tokens[cut.used])
      if texts[cut.used] == "with" and cut.said.has_both_ends() and not ends_denied(cut.words) {
        last_with = cut.used
      }

      cut.used += 1
      continue
    }

    // In "worked 9-5 with the radio on for an hour", the hour is the radio's.
    if last_with is some(at)
        and texts[cut.used - 1] is "on" | "background"
        and time.value.start is none {
      return cut_first(tokens[..at])
    }

    said = cut.said.combined_with(time.value) else {
      // In "at 9 started work and finished at 5", the last time has no words but those after "and".
      is_last = texts[cut.used] is "at" | "by" and cut.used + time.used == tokens.size
      if is_last and to_trailing_time is none and last_and is some(at) {
        return cut_first(tokens[..at])
      }

      return to_trailing_time else cut
    }

    if time.value.start is not none { last_and = none }
    if not cut.said.is_range() { cut.seam = last_and }
    cut.said = said
    cut.used += time.used
    if not cut.words.is_empty() { to_trailing_time = cut }
  }

  cut
}

// Drops the words that only link one entry to the last, as in "and after lunch I walked".
fn trimmed(words: [Token]) -> List<Token> {
  var rest = words
  loop {
    rest = match rest.map(word => word.text)[..] {
      _ if opening_size(rest) is some(size) => rest[size..]
      ["after", "that"] => return []
      [first, ..] if is_dropped_from_front(first) => rest[1..]
      [.., last] if is_dropped_from_back(last) => rest[..rest.size - 1]
      else => return rest.list()
    }
  }
}

// The phrase that ends a clause's other words, and makes some of them an aside.
fn tail_of(words: [Token]) -> Meanwhile? {
  texts = words.last_items(5).map(word => word.text)
  Meanwhile.all.first_where(
    it => texts.size > it.size and meanwhile_at_front(texts.last_items(it.size)) == it
  )
}

// "Read at the same time" does, but "reading at the same time, I ate" leads up to its entry.
fn refers_to_last_entry(words: [Token], leads_on: Bool) -> Bool {
  tail_of(words) == :same_time and not (leads_on and words[0].text.ends_with("ing"))
}

// Whether all of a clause that "and" adds went on at the same time. It may instead be an entry with
// an aside of its own: "and ate with the radio on in the background".
fn is_all_aside(cut: Cut) -> Bool {
  words = trimmed(cut.words)
  tail = tail_of(words) else return false
  kept = words[..words.size - tail.size].map(word => word.text)
  has_own_aside = (kept.has("with") and (tail == :background or kept.last() == "on"))
    or (kept.has("and") and not cut.said.is_empty())
  not has_own_aside
}

// Finds the asides that have no "while", as in "ironed with the radio on".
fn split_aside(diary: Str, words: [Token], is_aside: Bool) -> (Text, List<Text>) {
  if words.is_empty() { return ("", []) }
  texts = words.map(word => word.text)
  tail = tail_of(words)?.size else 0
  kept = words[..words.size - tail]
  link =
    texts[..kept.size - 1].find_last_where(word => word == "with" or (tail > 0 and word == "and"))
  if link is some(at)
      and not is_aside
      and (tail > 0 or texts.last() == "on")
      and not ends_denied(words[..=at]) {
    return (spelled(diary, kept[..at]), [spelled(diary, kept[at + 1..])])
  }

  if is_aside or tail > 0 { ("", [spelled(diary, kept)]) } else { (spelled(diary, kept), []) }
}

// The radio in "didn't cook with the radio on" is part of what wasn't done.
fn ends_denied(words: [Token]) -> Bool { denied(words).last() == true }

fn spelled(diary: Str, words: [Token]) -> Text {
  words
    .filter(word => word.text != "-")
    .map(word => "{diary.slice(word.from, word.to) else word.text}")
    .join(" ")
}
