// Decides whether a start and an end that were told of different things are really one entry's.
import ../coding/phrases { Phrasebook }
import ./clauses { Clause }
import ./sleep { is_nap, is_sleep }
import ./tokens { tokens }

// What the clause's start was told of and what its end was, unless those go together.
pub fn separate_halves(clause: Clause, phrases: Phrasebook) -> (Clause, Clause)? {
  [earlier, later] = clause.halves[..] else return none

  // The clause may have grown at either side since its halves were put together.
  first = Clause { ..copy earlier, from: clause.from }
  asides = clause.asides.filter(aside => not first.asides.has(aside))
  second = Clause { ..copy later, asides, to: clause.to }

  (with_start, with_end) = if second.said.start is none { (first, second) } else { (second, first) }
  (begun, ended) = (with_start.words(), with_end.words())
  is_same_thing = phrases.find(begun) is some(found) and phrases.find(ended) == found
  is_night = is_sleep(clause.main, phrases) and not is_nap(begun) and not is_nap(ended)
  if is_same_thing or is_night or tells_a_beginning(begun) { none } else { (with_start, with_end) }
}

fn tells_a_beginning(words: Str) -> Bool {
  spaced = " {tokens(words).map(token => token.text).join(" ")} "
  ["started", "began", "arrived", "got to"].any(phrase => spaced.contains(" {phrase} "))
}
