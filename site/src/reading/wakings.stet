// "Up at seven" says when a sleep ended. This gives that end to the sleep, or adds one for it.
import ../coding/phrases { Phrasebook }
import ./bedtimes { before_next_day, earliest_waking }
import ./clauses { Clause, Seam }
import ./events { WakingContext }
import ./hints { said_with_hints }
import ./milestones { end_last }
import ./parts { Part, Waking, add_part }
import ./said { Said }
import ./sleep { is_sleep, sleep_until }
import ./waking_words { Day, read_waking }

// Returns whether the clause has the words of a waking, and so was taken.
pub fn add_waking(edit parts: List<Part>, clause: Clause, phrases: Phrasebook) -> Bool {
  words = read_waking(clause.main) else return false
  if words.activity is some(main) and clause.said.start is not none {
    said = on_day(said_with_hints(Clause { ..copy clause, main }, phrases), words.day)
    end_sleep(edit parts, Clause { ..copy clause, asides: [], said }, words.day, phrases)
    parts.push(Part { clause: begun_at_waking(clause, main, said) })
  } else if clause.said.is_moment() {
    said = on_day(clause.said, words.day)
    end_sleep(edit parts, Clause { ..clause, said }, words.day, phrases)
  } else {
    parts.push(Part { clause: with_bed_left(clause) })
  }

  true
}

// What a waking goes on with. The start in "at 7 woke and worked until 1" is the work's own.
fn begun_at_waking(clause: Clause, main: Str, said: Said) -> Clause {
  is_one_thing = clause.seam.sides.first() is some(first)
    and read_waking(first.main) is some(waking)
    and waking.activity is none
  sides: List<Clause> = if is_one_thing { [] } else { clause.seam.sides }
  Clause { ..clause, main, said, seam: Seam { sides } }
}

// Where getting out of bed isn't a waking, it's read as getting up, so that "bed" doesn't make it
// sleep.
pub fn with_bed_left(clause: Clause) -> Clause {
  words = clause.main.lower_ascii()
  is_left = words.starts_with("out of bed")
    or words.contains("got out of bed")
    or words.contains("get out of bed")
  if is_left { Clause { ..clause, main: words.replace("out of bed", "up") } } else { clause }
}

// A bare hour on the next morning is from 1 a.m. to noon. On the next day, "up at 1" is 1 p.m.
fn on_day(said: Said, day: Day) -> Said {
  earliest = match day {
    :unsaid => return said
    :next_morning => 60
    :next_day => earliest_waking
  }

  Said { ..said, start: said.start.map(clock => clock.settled_from(earliest)) }
}

fn end_sleep(edit parts: List<Part>, waking: Clause, day: Day, phrases: Phrasebook) {
  sleep = sleep_until(waking)
  had_end = parts.last()?.clause.said.has_end() == true
  is_alone = not end_last(edit parts, sleep, :waking, phrases)
  follows_waking = is_awake(parts, phrases)
  if is_alone { add_part(edit parts, sleep, phrases) }

  edit ended = parts[parts.size - 1]
  context = ended.waking?.context else WakingContext {
    is_alone,
    is_only_end: is_alone or not had_end,
    follows_waking,
    is_next_day: day != :unsaid,
  }

  ended.waking = Waking { told: waking, context }

  if day != :unsaid and is_sleep(ended.clause.main, phrases) {
    ended.clause.said.start = ended.clause.said.start.map(before_next_day)
  }
}

// Whether there's been a waking, and no sleep has been written since.
fn is_awake(parts: [Part], phrases: Phrasebook) -> Bool {
  for part in reverse parts {
    if part.waking is not none { return true }
    if is_sleep(part.clause.main, phrases) { return false }
  }

  false
}
