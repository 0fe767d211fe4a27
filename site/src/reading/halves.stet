// Decides whether a start and an end that were told of different things are really one entry's.
import ../coding/phrases { Phrasebook, stems }
import ./clauses { Clause }
import ./entries { mentions_in }
import ./milestones { is_sleep }
import ./tokens { tokens }

// What the clause's start was told of and what its end was, unless those go together.
pub fn separate_halves(clause: Clause, phrases: Phrasebook) -> (Clause, Clause)? {
  [earlier, later] = clause.halves[..] else return none

  // The clause may have grown at either side since its halves were put together.
  first = Clause { ..copy earlier, from: clause.from }
  asides = clause.asides.filter(aside => not first.asides.has(aside))
  second = Clause { ..copy later, asides, to: clause.to }

  (with_start, with_end) = if second.said.start is none { (first, second) } else { (second, first) }
  (begun, ended) = (with_start.words(), with_end.words())
  is_same_thing = phrases.find(begun) is some(found) and phrases.find(ended) == found
  is_night = is_sleep(clause.main, phrases) and not is_nap(begun) and not is_nap(ended)
  if is_same_thing or is_night or tells_a_beginning(begun) { none } else { (with_start, with_end) }
}

pub fn tells_of_nap(clause: Clause, phrases: Phrasebook) -> Bool {
  says_nap(clause) and is_sleep(clause.main, phrases)
}

// The sleep may be a second activity, as in "brushed my teeth and went to bed".
pub fn tells_of_night(clause: Clause, phrases: Phrasebook) -> Bool {
  sleep = phrases.find("slept") else return false
  mentions_in(clause.main, phrases).any(it => it.found?.activity == sleep.activity)
    and not says_nap(clause)
}

fn says_nap(clause: Clause) -> Bool {
  is_nap(clause.main) or clause.halves.any(half => is_nap(half.words()))
}

// Dozing off may well begin a night's sleep.
fn is_nap(words: Str) -> Bool {
  roots = stems(words)
  roots.has("nap") or (roots.has("doze") and not roots.has("off"))
}

fn tells_a_beginning(words: Str) -> Bool {
  spaced = " {tokens(words).map(token => token.text).join(" ")} "
  ["started", "began", "arrived", "got to"].any(phrase => spaced.contains(" {phrase} "))
}
