// Tells a sleep from other activities, and a nap from a night's sleep. bedtimes.stet says when
// a night's sleep begins.
import ../coding/phrases { Phrasebook, stems }
import ../rules/day { Rank }
import ./clauses { Clause, Seam }
import ./mentions { mentions_in }
import ./said { Said }

// The codes may be any survey's, so sleep is whichever activity this word has.
const sleep_word = "slept"

pub fn sleep_code(phrases: Phrasebook) -> Rank? { phrases.find(sleep_word)?.activity }

pub fn is_sleep(words: Str, phrases: Phrasebook) -> Bool {
  phrases.find(words) is some(found) and found.activity == sleep_code(phrases)
}

// The sleep that ends at this waking, which the respondent may not have mentioned.
pub fn sleep_until(waking: Clause) -> Clause {
  Clause { ..copy waking, main: sleep_word, said: Said { end: waking.said.start } }
}

// Whether a diary whose first entry is this may be telling of the night before. That goes by the
// words alone, whatever their code, so "dozed off" and "lights out" don't count.
pub fn has_sleep_word(first: Clause) -> Bool {
  first.has_word([sleep_word, "sleep", "sleeping", "asleep", "bed"])
}

pub fn tells_of_nap(clause: Clause, phrases: Phrasebook) -> Bool {
  says_nap(clause) and is_sleep(clause.main, phrases)
}

// Whether it tells of a sleep that isn't a nap, so that its start is a bedtime. The sleep may be a
// second activity, as in "brushed my teeth and went to bed".
pub fn tells_of_night(clause: Clause, phrases: Phrasebook) -> Bool {
  sleep = sleep_code(phrases) else return false
  mentions_in(clause.main, phrases).any(it => it.found?.activity == sleep) and not says_nap(clause)
}

fn says_nap(clause: Clause) -> Bool {
  is_nap(clause.main) or clause.seam.sides.any(side => is_nap(side.words()))
}

// Dozing off may well begin a night's sleep.
pub fn is_nap(words: Str) -> Bool {
  roots = stems(words)
  roots.has("nap") or (roots.has("doze") and not roots.has("off"))
}

// "Put the kids to bed for the night" doesn't say when that ended. Nor does "brushed my teeth and
// went to bed for the night", though there the words still tell of a bedtime.
pub fn with_night_checked(take clause: Clause, phrases: Phrasebook) -> Clause {
  if clause.said.overnight != :for_the_night or is_sleep(clause.words(), phrases) { return clause }
  clause.said.overnight = none
  clause.said.says_for_the_night = tells_of_night(clause, phrases)
  if clause.said.has_end() { clause } else { Clause { ..clause, seam: Seam {} } }
}
