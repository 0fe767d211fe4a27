// Decides whether a start and an end that were told of different things are really one entry's. If
// a seam has `unrelated_sides`, the gap limit decides. Otherwise the entry stays whole, and if the
// seam `has_different_words`, it's listed to check when it's long.
import ../coding/phrases { Phrasebook }
import ../rules/habits { Limit }
import ./clauses { Clause }
import ./sleep { is_nap, is_sleep }
import ./tokens { tokens }

// What came of an entry's seam. `own` is the activity's own limit, if that decided otherwise than
// the slider's would have.
pub type Joining =
  // It's one entry however long it is, though the time between may really be a gap.
  | at_any_length
  // It's one entry only because it's within its limit, so its time counts as inferred.
  | within_limit(own: Limit?)
  // It was over its limit, and this entry has just the start or just the end.
  | parted(own: Limit?)

// A night is nearly always told in different words, as in "bed at 10, up at 7", so it raises no
// doubt.
pub fn joining_if_whole(clause: Clause, phrases: Phrasebook) -> Joining? {
  if clause.seam.has_different_words and not is_sleep(clause.main, phrases) {
    :at_any_length
  } else {
    none
  }
}

// What the clause's start was told of and what its end was, unless those go together.
pub fn unrelated_sides(clause: Clause, phrases: Phrasebook) -> (Clause, Clause)? {
  [earlier, later] = clause.seam.sides[..] else return none

  // The clause may have grown at either side since its sides were put together.
  first = Clause { ..copy earlier, from: clause.from }
  asides = clause.asides.filter(aside => not first.asides.has(aside))
  second = Clause { ..copy later, asides, to: clause.to }

  (with_start, with_end) = if second.said.start is none { (first, second) } else { (second, first) }
  (begun, ended) = (with_start.words(), with_end.words())
  is_same_thing = phrases.find(begun) is some(found) and phrases.find(ended) == found
  is_night = is_sleep(clause.main, phrases) and not is_nap(begun) and not is_nap(ended)
  if is_same_thing or is_night or tells_a_beginning(begun) { none } else { (with_start, with_end) }
}

fn tells_a_beginning(words: Str) -> Bool {
  spaced = " {tokens(words).map(token => token.text).join(" ")} "
  ["started", "began", "arrived", "got to"].any(phrase => spaced.contains(" {phrase} "))
}
