// Cuts fragments into clauses, and separates each clause's times from its words.
import ../coding/phrases { denied }
import ./clauses { Clause, Seam }
import ./clock { Read }
import ./fragments { Fragment }
import ./handovers { handover_in }
import ./openings { opening_size }
import ./said { Said, read_said }
import ./tokens { Token }
import ./words { Meanwhile, is_dropped_from_back, is_dropped_from_front, meanwhile_at_front }

pub fn clauses_from(diary: Str, fragments: [Fragment]) -> List<Clause> {
  var found = List<Clause>()
  for at, fragment in fragments {
    leads_on = fragments.get(at + 1) is some(next) and next.goes_on_with_subject()
    found.append(clauses_in(diary, fragment, leads_on))
  }

  found.retain(clause => clause.has_words() or not clause.said.is_empty())
  found
}

// A fragment `leads_on` if its last time may be the next one's, as in "and from 1 to 5, I read".
fn clauses_in(diary: Str, fragment: Fragment, leads_on: Bool) -> List<Clause> {
  runs = runs_in(fragment)
  var found = List<Clause>()
  for at, run in runs {
    is_added = run.is_added_aside()
    var clause = clause_of(diary, run.told, run.cut, run.is_aside or is_added)
    clause.ends_last = run.ends_last
    clause.after = if is_added or stays_with_last(clause, run, found.last(), fragment, leads_on) {
      :comma
    } else if at == 0 {
      fragment.after
    } else {
      :stop
    }

    if run.cut.seam is some(seam) and seam > 0 { clause.seam = run.seam_at(diary, seam) }

    may_be_next_ones = leads_on and at + 1 == runs.size
    if run.is_only_range() and not may_be_next_ones and found.last() is some(before) {
      (clause.main, clause.asides) = (before.main, before.asides)
    }

    found.push(clause)
  }

  found
}

// The tokens that make one clause. It `ends_last` if the one before it lasts until its start.
data Run { told: List<Token>, cut: Cut, is_aside: Bool, ends_last: Bool }

fn runs_in(fragment: Fragment) -> List<Run> {
  var runs = List<Run>(), at = 0, is_aside = fragment.is_aside, ends_last = false
  while at < fragment.tokens.size {
    (told, cut, handed_to) = first_run(fragment.tokens[at..])
    at += handed_to else cut.used
    runs.push(Run { told, cut, is_aside, ends_last })
    ends_last = handed_to is not none
    if ends_last { is_aside = false }
  }

  runs
}

// The first clause's tokens and their cut, and where the next begins if this one lasts until it.
fn first_run(tokens: [Token]) -> (List<Token>, Cut, Int?) {
  if handover_in(tokens) is some(handover) {
    cut = cut_first(handover.ended)
    if cut.used == handover.ended.size { return (handover.ended, cut, handover.next) }
  }

  cut = cut_first(tokens)
  (tokens[..cut.used].list(), cut, none)
}

fn Run.is_added_aside(self) -> Bool { @told[0].text == "and" and is_all_aside(@cut) }

// In "worked 9-12 and 1-5", the second range is more of the same.
fn Run.is_only_range(self) -> Bool {
  @cut.words.size == 1 and @told[0].text == "and" and @cut.said.is_range()
}

// A clause can come apart at an "and" only if there are words on both sides.
fn Run.seam_at(self, diary: Str, at: Int) -> Seam {
  sides: List<Clause> =
    [@told[..at], @told[at..]].map(side => clause_of(diary, side, cut_first(side), @is_aside))
  Seam {
    sides: if sides.all(side => side.has_words()) { sides } else { [] },
    has_different_words: @cut.said.is_range(),
  }
}

// Whether this is an aside of what was told just before it, whatever comes next. `last` is the
// clause before it in its own fragment.
fn stays_with_last(
  clause: Clause,
  run: Run,
  last: read Clause?,
  fragment: Fragment,
  leads_on: Bool,
) -> Bool {
  if clause.is_timed_aside() { return last?.is_whole_entry() == true }
  if clause.main != "" or not clause.has_words() { return false }
  follows_entry = last is not none and not (fragment.is_aside and fragment.after == :stop)
  follows_entry or refers_to_last_entry(run.cut.words, leads_on)
}

fn clause_of(diary: Str, told: [Token], cut: Cut, is_aside: Bool) -> Clause {
  (main, asides) = split_aside(diary, trimmed(cut.words), is_aside)
  Clause { main, asides, said: cut.said, from: told[0].from, to: told[told.size - 1].to }
}

// `seam` is the place of an "and" that an end or a length follows, but no start does.
data Cut { words: List<Token> = [], said: Said = Said {}, used: Int = 0, seam: Int? = none }

// Separates the first clause's times from its words. A fragment has several clauses if it gives
// times that clash, as in "7:00 tea 8:00 bus", or goes on with "and" after a time.
fn cut_first(tokens: [Token]) -> Cut {
  texts = tokens.map(token => token.text)
  var scan = Scan {}
  while scan.cut.used < tokens.size {
    time = read_said(texts[scan.cut.used..]) else {
      if scan.stops_at_and(texts) { break }
      scan.add_word(tokens[scan.cut.used])
      continue
    }

    if scan.aside_timed_by(time.value, texts) is some(at) { return cut_first(tokens[..at]) }
    if not scan.add_time(time) { return scan.cut_before_clash(time, tokens) }
  }

  scan.cut
}

// The cut so far, and the places that it may have to go back to.
data Scan {
  cut: Cut = Cut {},
  // The cut as it stood after the last time that followed some words.
  to_trailing_time: Cut? = none,
  last_and: Int? = none,
  last_with: Int? = none,
}

// An "and" begins another clause straight after a time that follows words, or after "and read at
// the same time".
fn Scan.stops_at_and(self, texts: [Text]) -> Bool {
  texts[@cut.used] == "and"
    and (@to_trailing_time?.used == @cut.used
      or (texts[0] == "and" and tail_of(@cut.words) is not none))
}

fn Scan.add_word(edit self, word: Token) {
  @cut.words.push(word)
  if word.text == "and" { @last_and = @cut.used }
  if word.text == "with" and @cut.said.has_both_ends() and not ends_denied(@cut.words) {
    @last_with = @cut.used
  }

  @cut.used += 1
}

// Where an aside begins, if this time is its own. In "worked 9-5 with the radio on for an hour",
// the hour is the radio's.
fn Scan.aside_timed_by(self, time: Said, texts: [Text]) -> Int? {
  at = try @last_with
  if texts[@cut.used - 1] is "on" | "background" and time.start is none { at } else { none }
}

// Returns false, and changes nothing, if the time clashes with one that the clause has.
fn Scan.add_time(edit self, time: Read<Said>) -> Bool {
  said = @cut.said.combined_with(time.value) else return false
  if time.value.start is not none { @last_and = none }
  if not @cut.said.is_range() { @cut.seam = @last_and }
  @cut.said = said
  @cut.used += time.used
  if not @cut.words.is_empty() { @to_trailing_time = @cut }
  true
}

fn Scan.cut_before_clash(take self, time: Read<Said>, tokens: [Token]) -> Cut {
  // In "at 9 started work and finished at 5", the last time has no words but those after "and".
  is_last = tokens[@cut.used].text is "at" | "by" and @cut.used + time.used == tokens.size
  if is_last and @to_trailing_time is none and @last_and is some(at) {
    return cut_first(tokens[..at])
  }

  @to_trailing_time else @cut
}

// Drops the words that only link one entry to the last, as in "and after lunch I walked".
fn trimmed(words: [Token]) -> List<Token> {
  var rest = words
  loop {
    rest = match rest.map(word => word.text)[..] {
      _ if opening_size(rest) is some(size) => rest[size..]
      ["after", "that"] => return []
      [first, ..] if is_dropped_from_front(first) => rest[1..]
      [.., last] if is_dropped_from_back(last) => rest[..rest.size - 1]
      else => return rest.list()
    }
  }
}

// The phrase that ends a clause's other words, and makes some of them an aside.
fn tail_of(words: [Token]) -> Meanwhile? {
  texts = words.last_items(5).map(word => word.text)
  Meanwhile.all.first_where(
    it => texts.size > it.size and meanwhile_at_front(texts.last_items(it.size)) == it
  )
}

// "Read at the same time" does, but "reading at the same time, I ate" leads up to its entry.
fn refers_to_last_entry(words: [Token], leads_on: Bool) -> Bool {
  tail_of(words) == :same_time and not (leads_on and words[0].text.ends_with("ing"))
}

// Whether all of a clause that "and" adds went on at the same time. It may instead be an entry with
// an aside of its own: "and ate with the radio on in the background".
fn is_all_aside(cut: Cut) -> Bool {
  words = trimmed(cut.words)
  tail = tail_of(words) else return false
  kept = words[..words.size - tail.size].map(word => word.text)
  has_own_aside = (kept.has("with") and (tail == :background or kept.last() == "on"))
    or (kept.has("and") and not cut.said.is_empty())
  not has_own_aside
}

// Finds the asides that have no "while", as in "ironed with the radio on".
fn split_aside(diary: Str, words: [Token], is_aside: Bool) -> (Text, List<Text>) {
  if words.is_empty() { return ("", []) }
  texts = words.map(word => word.text)
  tail = tail_of(words)?.size else 0
  kept = words[..words.size - tail]
  link =
    texts[..kept.size - 1].find_last_where(word => word == "with" or (tail > 0 and word == "and"))
  if link is some(at)
      and not is_aside
      and (tail > 0 or texts.last() == "on")
      and not ends_denied(words[..=at]) {
    return (spelled(diary, kept[..at]), [spelled(diary, kept[at + 1..])])
  }

  if is_aside or tail > 0 { ("", [spelled(diary, kept)]) } else { (spelled(diary, kept), []) }
}

// The radio in "didn't cook with the radio on" is part of what wasn't done.
fn ends_denied(words: [Token]) -> Bool { denied(words).last() == true }

fn spelled(diary: Str, words: [Token]) -> Text {
  words
    .filter(word => word.text != "-")
    .map(word => "{diary.slice(word.from, word.to) else word.text}")
    .join(" ")
}
