// Settles the half of the day by an entry's words, such as "lunch" or "tonight".
import ../coding/phrases { Phrasebook, stems }
import ./clauses { Clause }
import ./clock { Clock, half_day }
import ./mentions { have_same_code }
import ./said { Said, sharing_half_of_day }
import ./sleep { tells_of_night }
import ./timeline { latest_bedtime }

const earliest_lunch = 11 * 60
const latest_lunch = 15 * 60 + 59
const evening_start = 18 * 60

// `sequel` has the words of an entry that gave this one its end.
pub fn said_with_hints(clause: Clause, phrases: Phrasebook, sequel: Str = "") -> Said {
  said = Said { ..clause.said, is_night_sleep: tells_of_night(clause, phrases) }
  if evening_bedtime(clause, said) is some(start) { return Said { ..said, start } }
  says_lunch = is_lunch(clause.main, phrases)
  if says_lunch and at_lunchtime(said.start) is some(start) { return Said { ..said, start } }
  if (says_lunch or is_lunch(sequel, phrases))
      and said.start?.is_exact != true
      and at_lunchtime(said.end) is some(end) {
    start = said.start.map(clock => sharing_half_of_day(clock, end))
    return Said { ..said, start, end, ends_lunch: true }
  }

  if not is_after_noon(clause, phrases) or is_late_tonight(clause, said) { return said }
  Said { ..said, start: said.start.map(clock => clock.settled_from(half_day)) }
}

// "Bed at 10 for the night" is in the evening, even if breakfast was the last thing mentioned.
fn evening_bedtime(clause: Clause, said: Said) -> Clock? {
  if not said.is_night_sleep or not said.says_for_the_night or clause.is_first_entry { return none }
  bedtime = (try said.start).settled_from(half_day)
  if bedtime.minutes >= evening_start { bedtime } else { none }
}

fn is_lunch(words: Str, phrases: Phrasebook) -> Bool {
  stems(words).has("lunch") and have_same_code(words, "ate", phrases)
}

// A bare hour from 11 to 3, put in the daytime.
fn at_lunchtime(said: Clock?) -> Clock? {
  clock = try said
  settled = clock.settled_from(earliest_lunch)
  if not clock.is_exact and settled.minutes <= latest_lunch { settled } else { none }
}

// "Bed at 12:30 tonight" isn't in the afternoon, so it's left to the story's order.
fn is_late_tonight(clause: Clause, said: Said) -> Bool {
  said.is_night_sleep
    and clause.has_word(["tonight"])
    and said.start is some(clock)
    and clock.minutes % half_day <= latest_bedtime
}

// "Dinner at 8" is in the evening, even if breakfast at 7:30 was the last thing mentioned. Shopping
// for dinner can be at any time.
fn is_after_noon(clause: Clause, phrases: Phrasebook) -> Bool {
  clause.has_word(["afternoon", "evening", "tonight"])
    or (clause.has_word(["dinner", "supper"])
      and ["ate", "cooked"].any(verb => have_same_code(clause.main, verb, phrases)))
}
