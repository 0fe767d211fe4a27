// Settles the half of the day by an entry's words, such as "lunch" or "tonight". bedtimes.stet
// says how these rank among the rules for a bedtime.
import ../coding/phrases { Phrasebook, stems }
import ./bedtimes { for_the_night, is_late_tonight }
import ./clauses { Clause }
import ./clock { Clock, half_day }
import ./events { EndOrder, Event }
import ./mentions { have_same_code }
import ./parts { Part }
import ./said { Said, sharing_half_of_day }
import ./sleep { tells_of_night }

const earliest_lunch = 11 * 60
const latest_lunch = 15 * 60 + 59

pub fn event_for(part: Part, phrases: Phrasebook) -> Event {
  is_night_sleep = tells_of_night(part.clause, phrases)
  (said, end_order) = hinted(part, is_night_sleep, phrases)
  Event { said, is_night_sleep, end_order, waking: part.waking?.context }
}

pub fn said_with_hints(clause: Clause, phrases: Phrasebook) -> Said {
  event_for(Part { clause }, phrases).said
}

// The first hint that applies is the only one.
fn hinted(part: Part, is_night_sleep: Bool, phrases: Phrasebook) -> (Said, EndOrder) {
  (clause, said) = (part.clause, part.clause.said)
  if is_night_sleep and for_the_night(clause) is some(start) {
    return (Said { ..said, start }, part.end_order)
  }

  says_lunch = is_lunch(clause.main, phrases)
  if says_lunch and at_lunchtime(said.start) is some(start) {
    return (Said { ..said, start }, part.end_order)
  }

  if (says_lunch or is_lunch(part.sequel, phrases))
      and said.start?.is_exact != true
      and at_lunchtime(said.end) is some(end) {
    start = said.start.map(clock => sharing_half_of_day(clock, end))
    return (Said { ..said, start, end }, :lunchtime)
  }

  if not is_after_noon(clause, phrases) or (is_night_sleep and is_late_tonight(clause)) {
    return (said, part.end_order)
  }

  (Said { ..said, start: said.start.map(clock => clock.settled_from(half_day)) }, part.end_order)
}

fn is_lunch(words: Str, phrases: Phrasebook) -> Bool {
  stems(words).has("lunch") and have_same_code(words, "ate", phrases)
}

// A bare hour from 11 to 3, put in the daytime.
fn at_lunchtime(said: Clock?) -> Clock? {
  clock = try said
  settled = clock.settled_from(earliest_lunch)
  if not clock.is_exact and settled.minutes <= latest_lunch { settled } else { none }
}

// "Dinner at 8" is in the evening, even if breakfast at 7:30 was the last thing mentioned. Shopping
// for dinner can be at any time.
fn is_after_noon(clause: Clause, phrases: Phrasebook) -> Bool {
  clause.has_word(["afternoon", "evening", "tonight"])
    or (clause.has_word(["dinner", "supper"])
      and ["ate", "cooked"].any(verb => have_same_code(clause.main, verb, phrases)))
}
